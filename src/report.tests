import time { Date }

fn row_for(id: Str, verdict: Verdict = :accepted(none), kept: [Text] = []) -> Text {
  filing_date = Date.of(2026, 3, 2) else panic("that's a date")
  row(Chargeback { transaction_id: id, reason_code: "13.1", filing_date }, verdict, kept)
}

test "an id can't add a cell or a row" {
  expect row_for("a,b") == "\"a,b\",13.1,2026-03-02,accepted,,,\n"
  expect row_for("a\nb").lines().size == 1
}

test "a spreadsheet won't run an id as a formula" { expect row_for("=1+1").contains("'=1+1") }

test "an id can't send a command to a terminal" {
  expect row_for("a\u{1b}[2J") == "a\u{fffd}[2J,13.1,2026-03-02,accepted,,,\n"
}

test "a hold for a delivery before the sale says so" {
  expect row_for("t1", :held(:delivered_before_transaction))
    == "t1,13.1,2026-03-02,held,,,delivery is dated before the transaction\n"
}

test "a decision that used a supplied delivery says so" {
  date = Date.of(2026, 3, 1) else panic("that's a date")
  expect row_for("t1", :accepted(date))
    == "t1,13.1,2026-03-02,accepted,,,supplied delivery 2026-03-01\n"

  late = verdicts.Lateness { runs_from: :delivery, start: date, days: 1, deadline: date }
  expect row_for("t1", :rejected(late, date))
    == "t1,13.1,2026-03-02,rejected,1,2026-03-01,"
      + "late from the delivery on 2026-03-01; supplied delivery 2026-03-01\n"
}

test "the mark is inside the reason's quotes, if its row has them" {
  date = Date.of(2026, 3, 1) else panic("that's a date")
  expect row_for("-t1", :accepted(date))
    == `"'-t1","13.1","2026-03-02","accepted","","","supplied delivery 2026-03-01"` + "\n"
}

// ## Kept columns

test "kept columns follow the reason, as text" {
  expect header(["case", "paid, in EUR"])
    == "transaction_id,reason_code,filing_date,decision,days,deadline,reason,case,\"paid, in EUR\"\n"
  expect row_for("t1", :held(:no_delivery), ["007", "", "12.50"])
    == "t1,13.1,2026-03-02,held,,,no delivery record,007,,12.50\n"

  // A sign puts its whole row in quotes, as it does in an id, but a number gets no mark.
  expect row_for("t1", kept: ["-12.50"])
    == `"t1","13.1","2026-03-02","accepted","","","","-12.50"` + "\n"
}

test "the mark for a supplied delivery stays in the reason, whatever is around it" {
  date = Date.of(2026, 3, 1) else panic("that's a date")
  late = verdicts.Lateness { runs_from: :delivery, start: date, days: 1, deadline: date }
  expect row_for("a,\"b\"", :rejected(late, date), ["007", "Smith, Jones"])
    == `"a,""b""",13.1,2026-03-02,rejected,1,2026-03-01,`
      + "late from the delivery on 2026-03-01; supplied delivery 2026-03-01,007,\"Smith, Jones\"\n"
  expect row_for("t1", :accepted(date), [""])
    == "t1,13.1,2026-03-02,accepted,,,supplied delivery 2026-03-01,\n"
  expect row_for("t1", :accepted(date), ["=1+1"])
    == `"t1","13.1","2026-03-02","accepted","","","supplied delivery 2026-03-01","'=1+1"` + "\n"
}

// Characters that the report marks, replaces or quotes.
const awkward = ["a", "7", "'", "=", "-", "@", ";", ",", "\"", " ", "\n", "\u{1b}", "\u{feff}"]

type Awkward = Int where 0 <= it < awkward.size
type Spelling = List<Awkward> where 1 <= it.size <= 5

fn cells_of(text: Str) -> List<Text> {
  rows = csv.rows(text, ',')
  expect rows.size == 1
  rows[0]
}

test "kept cells and names are written as ids are, and leave the other cells alone" (
  spellings: [Spelling; 3],
  is_supplied: Bool,
) {
  texts = spellings.map(spelling => spelling.map(at => awkward[at]).join(""))
  (id, kept) = (texts[0], texts[1..])
  verdict = Verdict.accepted(if is_supplied { Date.of(2026, 3, 1) } else { none })
  as_ids = kept.map(cell => cells_of(row_for(cell))[0])
  expect cells_of(row_for(id, verdict, kept)) == cells_of(row_for(id, verdict)) + as_ids
  expect cells_of(header(kept)) == cells_of(header()) + as_ids
}
