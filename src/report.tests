import time { Date }

fn row_for(id: Str, verdict: Verdict = :accepted(none)) -> Text {
  filing_date = Date.of(2026, 3, 2) else panic("that's a date")
  row(Chargeback { transaction_id: id, reason_code: "13.1", filing_date }, verdict)
}

test "an id can't add a cell or a row" {
  expect row_for("a,b") == "\"a,b\",13.1,2026-03-02,accepted,,,\n"
  expect row_for("a\nb").lines().size == 1
}

test "a spreadsheet won't run an id as a formula" { expect row_for("=1+1").contains("'=1+1") }

test "an id can't send a command to a terminal" {
  expect row_for("a\u{1b}[2J") == "a\u{fffd}[2J,13.1,2026-03-02,accepted,,,\n"
}

test "a hold for a delivery before the sale says so" {
  expect row_for("t1", :held(:delivered_before_transaction))
    == "t1,13.1,2026-03-02,held,,,delivery is dated before the transaction\n"
}

test "a decision that used a supplied delivery says so" {
  date = Date.of(2026, 3, 1) else panic("that's a date")
  expect row_for("t1", :accepted(date))
    == "t1,13.1,2026-03-02,accepted,,,supplied delivery 2026-03-01\n"

  late = verdicts.Lateness { runs_from: :delivery, start: date, days: 1, deadline: date }
  expect row_for("t1", :rejected(late, date))
    == "t1,13.1,2026-03-02,rejected,1,2026-03-01,"
      + "late from the delivery on 2026-03-01; supplied delivery 2026-03-01\n"
}

test "the mark is inside the reason's quotes, if its row has them" {
  date = Date.of(2026, 3, 1) else panic("that's a date")
  expect row_for("-t1", :accepted(date))
    == `"'-t1","13.1","2026-03-02","accepted","","","supplied delivery 2026-03-01"` + "\n"
}
