// Reads an earlier run's report, for the decisions that can be carried over and the rows that
// timed out. Its chargebacks have their ids and codes as the report printed them.
import csv
import time { Date }
import ./kept_columns
import ./lookup_failures
import ./report
import ./spreadsheet
import ./verdicts { Chargeback, Lateness, ReasonCode, TransactionId, Verdict, WindowStart }

// An accepted or rejected row.
type Decided { chargeback: Chargeback, verdict: Verdict }
  claim is_possible(@chargeback, @verdict)

// Whether it's an acceptance, or a rejection with the right day count and a deadline that was
// missed.
spec fn is_possible(chargeback: Chargeback, verdict: Verdict) -> Bool {
  match verdict {
    :accepted(_) => true
    :rejected(late, _) => late.start <= late.deadline < chargeback.filing_date
      and late.days == time.epoch_day(chargeback.filing_date) - time.epoch_day(late.start)
    :held(_) => false
  }
}

type Row = decided(Decided) | timed_out(Chargeback) | held_otherwise

// A chargeback's verdict is none if it has decisions, but they can't be carried over.
pub type EarlierReport { decisions: Map<Chargeback, Verdict?>, timeouts: Set<Chargeback> }
  // **No harm.** Nothing that's carried over is a hold, rests on a supplied date or has impossible
  // figures.
  claim every chargeback: Chargeback {
    if @decisions.get(chargeback) is some(some(verdict)) {
      is_possible(chargeback, verdict) and verdict is :accepted(none) | :rejected(_, none)
    }
  }

pub fn EarlierReport.empty() -> EarlierReport {
  claim every chargeback: Chargeback { result.verdict_on(chargeback) is none }
  claim result.has_no_timeouts()

  EarlierReport { decisions: Map(), timeouts: Set() }
}

fn EarlierReport.of(rows: [Decided], take timeouts: Set<Chargeback>) -> EarlierReport {
  // **No mix-ups.** A verdict comes from a row for that very chargeback.
  claim every chargeback: Chargeback {
    if result.verdict_on(chargeback) is not none { rows.any(row => row.chargeback == chargeback) }
  }

  // **No picking.** All of the chargeback's rows have that verdict, and can be carried over.
  claim every row in rows {
    if result.verdict_on(row.chargeback) is some(verdict) {
      row.verdict == verdict and row.can_be_carried()
    }
  }

  var decisions = Map<Chargeback, Verdict?>()
  for row in rows {
    agrees = if decisions.get(row.chargeback) is some(earlier) {
      earlier == row.verdict
    } else {
      true
    }

    decisions[row.chargeback] = if agrees and row.can_be_carried() { row.verdict } else { none }
  }

  EarlierReport { decisions, timeouts }
}

// Returns the decision to carry over, or none if the chargeback has to be screened.
pub fn EarlierReport.verdict_on(self, chargeback: Chargeback) -> Verdict? {
  try @decisions.get(chargeback)
}

pub spec fn EarlierReport.has_no_timeouts(self) -> Bool { @timeouts.is_empty() }

// Whether the report holds this chargeback for a timeout. Ids that it prints alike can't be told
// apart, but no decision rests on this.
pub fn EarlierReport.has_timeout(self, chargeback: Chargeback) -> Bool {
  printed = cells_of(report.line([chargeback.transaction_id, chargeback.reason_code]))
  as_printed = chargeback_of(printed[0], printed[1], chargeback.filing_date)
  as_printed is some(key) and @timeouts.has(key)
}

// The analyst may have corrected a supplied date since, or taken it back.
fn Decided.can_be_carried(self) -> Bool {
  @verdict is :accepted(none) | :rejected(_, none)
    and not may_stand_for_another(@chargeback.transaction_id)
    and not may_stand_for_another(@chargeback.reason_code)
}

// The report replaces a control character, and puts a ' before a formula. That may be in the middle
// of a cell, as in a;'-b.
fn may_stand_for_another(cell: Str) -> Bool {
  cell.starts_with("'") or cell.contains("\u{fffd}") or csv.unescape_formula(cell) != cell
}

table Problem      | message: Str {
  no_header        | "the header isn't this program's"
  wrong_cell_count | "a row has a different number of cells than the header"
  filing_date      | "filing_date: must be a date, such as 2026-01-02"
  unknown_decision | "decision: must be accepted, rejected or held"
  wrong_form       | "a decision isn't in the form that this program prints"
  wrong_days       | "days: doesn't match the rejection's dates"
  wrong_deadline   | "deadline: must be before the filing date, and not before the start date"
}

pub data InvalidRow { line: Int, message: Text }

pub InvalidRow is Shown {
  fn text(self) -> Text { "{@message}, on line {@line}" }
}

pub fn parse(bytes: [u8]) -> EarlierReport {
  // A run that was stopped may have left part of a row, and even part of a character.
  whole_lines = if bytes.find_last('\n') is some(at) { bytes[..at + 1] } else { bytes[..0] }
  var reader = csv.reader(spreadsheet.text_of(whole_lines), ',')
  if not reader.next() or not is_header(reader.row) {
    fail InvalidRow { line: reader.line, message: Problem.no_header.message }
  }

  column_count = reader.row.size
  var rows = List<Decided>(), timeouts = Set<Chargeback>()
  while reader.next() {
    row = read_row(reader.row, column_count) catch problem {
      fail InvalidRow { line: reader.line, message: problem.message }
    }

    match take row {
      :decided(decided) => rows.push(decided)
      :timed_out(chargeback) => _ = timeouts.add(chargeback)
      :held_otherwise => {}
    }
  }

  EarlierReport.of(rows, timeouts)
}

// The earlier run may have kept any columns. Two of their names may even have been printed alike.
fn is_header(cells: [Text]) -> Bool {
  usual = cells.first_items(report.usual_headings.size)
  exact_names = cells[usual.size..].filter(name => not may_stand_for_another(name))
  kept_columns.check_names(exact_names) catch _ { return false }
  usual == report.usual_headings
}

// Kept cells are ignored, since this run's come from its own batch.
fn read_row(row: [Text], column_count: Int) -> Row {
  if row.size != column_count { fail Problem.wrong_cell_count }

  cells = row[..report.usual_headings.size]
  [id, code, filed, decision, days, deadline, reason] = cells else panic("there are seven headings")
  filing_date = Date.parse(filed) else fail Problem.filing_date
  if decision == "held" {
    if not lookup_failures.is_timeout(reason) { return :held_otherwise }

    // A held row may have a blank id or code, but then it's for no chargeback.
    return :timed_out(chargeback_of(id, code, filing_date) else return :held_otherwise)
  }

  if decision != "accepted" and decision != "rejected" { fail Problem.unknown_decision }

  chargeback = chargeback_of(id, code, filing_date) else fail Problem.wrong_form
  verdict = read_verdict(decision, days, deadline, reason) else fail Problem.wrong_form
  if not is_printed_as(chargeback, verdict, cells) { fail Problem.wrong_form }

  if verdict is :rejected(late, _) {
    if late.days != time.days_between(late.start, filing_date) { fail Problem.wrong_days }
    if not (late.start <= late.deadline < filing_date) { fail Problem.wrong_deadline }
  }

  :decided(Decided { chargeback, verdict })
}

// Returns none if the id or the code is blank.
fn chargeback_of(id: Text, code: Text, filing_date: Date) -> Chargeback? {
  transaction_id = try TransactionId.of(id)
  reason_code = try ReasonCode.of(code)
  Chargeback { transaction_id, reason_code, filing_date }
}

// This only picks out the figures. `is_printed_as` checks all that's around them.
fn read_verdict(decision: Str, days: Str, deadline: Str, reason: Str) -> Verdict? {
  (usual, mark) = reason.cut_text("supplied delivery ")
  supplied: Date? = if mark is some(date) { try Date.parse(date) } else { none }
  if decision == "accepted" { return :accepted(supplied) }

  words = usual.trim_suffix("; ").split(' ').list()
  [_, _, _, runs_from, _, start] = words else return none
  late = Lateness {
    runs_from: try WindowStart.from_name(runs_from),
    start: try Date.parse(start),
    days: try days.to_int(),
    deadline: try Date.parse(deadline),
  }

  :rejected(late, supplied)
}

// Whether printing this decision gives these cells, so that it can be carried over unchanged. An id
// or a code that's already been marked would be marked again, but its row isn't carried over.
fn is_printed_as(chargeback: Chargeback, verdict: Verdict, cells: [Text]) -> Bool {
  printed = cells_of(report.row(chargeback, verdict))
  printed[2..] == cells[2..]
    and [0, 1].all(i => printed[i] == cells[i] or may_stand_for_another(cells[i]))
}

fn cells_of(line: Str) -> List<Text> {
  rows = csv.rows(line, ',') catch _ { panic("the report is valid CSV") }
  rows[0]
}
