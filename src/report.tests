import time { Date }

fn row_for(id: Str, verdict: Verdict = :accepted) -> Text {
  filing_date = Date.of(2026, 3, 2) else panic("that's a date")
  row(Chargeback { transaction_id: id, reason_code: "13.1", filing_date }, verdict)
}

test "an id can't add a cell or a row" {
  expect row_for("a,b") == "\"a,b\",13.1,2026-03-02,accepted,,,\n"
  expect row_for("a\nb").lines().size == 1
}

test "a spreadsheet won't run an id as a formula" { expect row_for("=1+1").contains("'=1+1") }

test "an id can't send a command to a terminal" {
  expect row_for("a\u{1b}[2J") == "a\u{fffd}[2J,13.1,2026-03-02,accepted,,,\n"
}

test "a hold for a delivery before the sale says so" {
  expect row_for("t1", :held(:delivered_before_transaction))
    == "t1,13.1,2026-03-02,held,,,delivery is dated before the transaction\n"
}
