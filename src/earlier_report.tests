import ./samples { Awkward, IdSpelling, day, filing, spell }

const header = "transaction_id,reason_code,filing_date,decision,days,deadline,reason\n"
const accepted = "t1,13.1,2026-04-15,accepted,,,\n"
const rejected = "t1,13.1,2026-04-15,rejected,31,2026-04-14,late from the delivery on 2026-03-15\n"
const held = "t1,13.1,2026-04-15,held,,,no delivery record\n"

// Returns the row that's carried over, or "screened", or why the report is invalid.
fn outcome(bytes: [u8], chargeback: Chargeback = filing()) -> Text {
  earlier = parse(bytes) catch e { return "{e}" }
  verdict = earlier.verdict_on(chargeback) else return "screened"
  report.row(chargeback, verdict)
}

test "a decision is carried over unchanged, beside held rows and its own repeats" {
  row = each(accepted, rejected, rejected.replace("delivery", "transaction"))
  text = "{each("", "\u{feff}")}{header}{held}{row}\n{row}{held}"
  expect outcome(text.replace("\n", each("\n", "\r\n"))) == row
  expect outcome(header + held) == "screened"
}

test "a row only matches exactly its id, code and filing date" {
  other = each(filing(id: "T1"), filing(code: "13.10"), filing(filed: day("2026-04-14")))
  expect outcome(header + accepted, other) == "screened"
}

test "decisions that differ in any cell aren't carried over, however many agree" {
  other = each(
    accepted,
    rejected.replace("04-14", "04-13"),
    rejected.replace("delivery", "transaction"),
    rejected.replace("\n", "; supplied delivery 2026-03-15\n"),
  )
  var rows: List<Text> = [rejected, rejected]
  rows.insert(each(0..3), other)
  expect outcome(header + rows.join("")) == "screened"
}

test "a decision that used a supplied record isn't carried over" {
  row = each(
    accepted.replace("\n", "supplied delivery 2026-03-20\n"),
    rejected.replace("\n", "; supplied delivery 2026-03-15\n"),
  )
  expect outcome(header + row) == "screened"
}

test "an id or a code that may stand for another isn't carried over" {
  cell = each("'-t1", "'t1", "'007", "t\u{fffd}1", "a;'-b")
  expect outcome(header + accepted.replace("t1", cell), filing(id: cell)) == "screened"
  expect outcome(header + accepted.replace("13.1", cell), filing(code: cell)) == "screened"
}

test "other odd ids are carried over" {
  chargeback = filing(id: each("O'Brien", "a,\"b\"", "a;b", "-5", "\u{feff}t1", "é"))
  row = report.row(chargeback, :accepted(none))
  expect outcome(header + row, chargeback) == row
}

test "a last row is ignored wherever it's cut short, even in a quote or a character" {
  last_row = "\"é,2\",13.1,2026-04-15,accepted,,,\r\n"
  bytes = concat([header, accepted, last_row.bytes[..each(0..last_row.size)]])
  expect outcome(bytes) == accepted
  expect outcome(bytes, filing(id: "é,2")) == "screened"
}

test "a report needs the program's own header" {
  text = each(
    "",
    accepted,
    "transaction_id,reason_code,filing_date\n",
    header.replace("days,deadline", "deadline,days"),
    header.replace("\n", each(",\n", ",days\n", ",note,note\n")),
    header.replace("reason\n", each("note\n", "note,reason\n")),
    header.trim(),
  )
  expect outcome(text) == "the header isn't this program's, on line 1"
}

fn refusal_of(row: Str) -> Text { outcome("{header}{held}{row}{held}", filing(id: "other")) }

test "any row needs its cells, its filing date and a known decision" {
  row = each(accepted, rejected, held)
  expect refusal_of(each(row.replace("\n", ",\n"), row.replace("13.1,", "")))
    == "a row has a different number of cells than the header, on line 3"
  expect refusal_of(row.replace("2026-04-15", each("", "2026-02-30", "15/04/2026")))
    == "filing_date: must be a date, such as 2026-01-02, on line 3"
  expect refusal_of(accepted.replace("accepted", each("", "Accepted", "pending")))
    == "decision: must be accepted, rejected or held, on line 3"
}

test "a quote that's never closed can't swallow the rows after it" {
  expect refusal_of(held.replace("no", "\"no")) == "a quote isn't closed, on line 3"
}

test "a decision has to be in the form that the program prints" {
  row = each(
    accepted.replace(",,,", each(",31,,", ",,2026-04-14,", ",,,fine", ",,,supplied delivery soon")),
    accepted.replace(",,,", ",,,; supplied delivery 2026-03-15"),
    accepted.replace("t1", each("", "=1+1", "t\u{1b}1")),
    accepted.replace("13.1", each("", "=1+1")),
    accepted.replace("accepted", "rejected"),
    rejected.replace(",31,", each(",,", ",031,", ",+31,", ", 31,")),
    rejected.replace("2026-04-14", each("", "2026-04-31")),
    rejected.replace("late", "early"),
    rejected.replace("delivery", "refund"),
    rejected.replace("\n", each("; \n", "supplied delivery 2026-03-15\n", "; supplied delivery\n")),
  )
  expect refusal_of(row) == "a decision isn't in the form that this program prints, on line 3"
}

test "a rejection's figures have to agree, even if it wouldn't be carried over" {
  row = each(
    rejected,
    rejected.replace("t1", "'-t1"),
    rejected.replace("\n", "; supplied delivery 2026-03-15\n"),
  )
  expect refusal_of(row.replace(",31,", each(",30,", ",32,")))
    == "days: doesn't match the rejection's dates, on line 3"
  expect refusal_of(row.replace("2026-04-14", each("2026-04-15", "2026-04-16", "2026-03-14")))
    == "deadline: must be before the filing date, and not before the start date, on line 3"
  expect refusal_of(row.replace("2026-04-14", "2026-03-15")) == "screened"
}

// ## Kept columns

fn with_cells(line: Str, cells: Str) -> Text { line.replace("\n", ",{cells}\n") }

test "a report may have kept columns, and their cells make no difference" {
  row = each(accepted, rejected)
  kept_header = with_cells(header, "case,note")
  expect outcome(kept_header + with_cells(row, `007,"a,b"`) + with_cells(row, "008,")) == row
  expect outcome(kept_header + with_cells(held, "007,")) == "screened"
}

test "a decision that used a supplied record isn't carried over beside kept cells either" {
  row = report.row(filing(), :accepted(day("2026-03-20")), [each("", "007", "=1+1")])
  expect outcome(report.header(["case"]) + row) == "screened"
}

test "a row needs a cell for each kept column, and no more" {
  row = each(accepted, held)
  expect outcome(with_cells(header, "case") + each(row, with_cells(row, "007,x")))
    == "a row has a different number of cells than the header, on line 2"
}

test "the program's own header is valid, even if it marks its names or prints two alike" {
  names: List<Text> = each(["=a", "'=a"], ["a\nb", "a\u{1b}b"], ["a;-b", "a;'-b"], ["a,b", "\"a"])
  expect outcome(report.header(names) + with_cells(accepted, "1,2")) == accepted
}

// ## Timeouts

const timeout = "can't get the delivery record: no response arrived in time"

test "a timeout is only for exactly its id, code and filing date, whatever rows are beside it" {
  row = held.replace("no delivery record", timeout)
  earlier = parse(header + each(row, held + row + held, accepted + row + rejected))
  expect earlier.has_timeout(filing())
  other = each(filing(id: "T1"), filing(code: "13.10"), filing(filed: day("2026-04-14")))
  expect not earlier.has_timeout(other)
}

test "only the reason says whether a row timed out" {
  reason = each("no delivery record", "can't get the rule: the peer responded with 504", "")
  row = with_cells(held.replace("no delivery record", reason), timeout)
  expect not parse(with_cells(header, "note") + row).has_timeout(filing())
}

test "a row that timed out is valid, even with a blank id" {
  expect outcome("{header},,2026-04-15,held,,,{timeout}\n{accepted}") == accepted
}

// ## Any ids

fn check_own_row(chargeback: Chargeback) {
  row = report.row(chargeback, :accepted(none))
  cells = cells_of(row)
  lookalike = filing(cells[0], cells[1])
  is_exact = lookalike == chargeback
    and not cells.any(cell => cell.starts_with("'") or cell.contains("\u{fffd}"))
  expect outcome(header + row, lookalike) == if is_exact { row } else { "screened" }

  timed_out = report.row(chargeback, :held(:lookup_failed(timeout)))
  expect parse(header + timed_out).has_timeout(chargeback)
}

test "the program's own row is valid, and is carried over only for the id and code that it was for" (
  spelling: IdSpelling,
) {
  cell = spell(spelling)
  check_own_row(filing(id: cell))
  check_own_row(filing(code: cell))
}

test "the same holds of every id of one or three awkward characters" {
  for first in Awkward.all {
    check_own_row(filing(id: first.text))
    for second in Awkward.all {
      for third in Awkward.all { check_own_row(filing(id: spell([first, second, third]))) }
    }
  }
}
