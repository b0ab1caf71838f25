fn day(text: Str) -> Date { Date.read(text) else panic("a test's date is valid") }

// An empty date stands for a record that doesn't exist.
fn verdict_on(
  runs_from: WindowStart,
  window_days: WindowDays,
  bought: Str,
  delivered: Str,
  filed: Str,
) -> Verdict {
  judge(
    Chargeback { transaction_id: "t1", reason_code: "c1", filing_date: day(filed) },
    Rule { code: "c1", window_days, runs_from },
    Records {
      transaction_id: "t1",
      transaction_date: Date.read(bought),
      delivery_date: Date.read(delivered),
    },
  )
}

fn rejection(runs_from: WindowStart, start: Str, days: Int, deadline: Str) -> Verdict {
  :rejected(Lateness { runs_from, start: day(start), days, deadline: day(deadline) })
}

test "a window admits its last day, and refuses the next" {
  expect verdict_on(:transaction, 30, "2026-01-01", "2026-01-10", "2026-01-31") == :accepted
  expect verdict_on(:transaction, 30, "2026-01-01", "2026-01-10", "2026-02-01")
    == rejection(:transaction, "2026-01-01", 31, "2026-01-31")
}

test "a non-receipt window runs from delivery" {
  expect verdict_on(:delivery, 30, "2026-01-01", "2026-01-10", "2026-02-09") == :accepted
  expect verdict_on(:delivery, 30, "2026-01-01", "2026-01-10", "2026-02-10")
    == rejection(:delivery, "2026-01-10", 31, "2026-02-09")
}

test "a leap day counts" {
  expect verdict_on(:transaction, 30, "2027-02-01", "2027-02-01", "2027-03-03") == :accepted
  expect verdict_on(:transaction, 30, "2028-02-01", "2028-02-01", "2028-03-03")
    == rejection(:transaction, "2028-02-01", 31, "2028-03-02")
}

test "a window of no days admits only its start date" {
  expect verdict_on(:transaction, 0, "2026-12-31", "2026-12-31", "2026-12-31") == :accepted
  expect verdict_on(:transaction, 0, "2026-12-31", "2026-12-31", "2027-01-01")
    == rejection(:transaction, "2026-12-31", 1, "2026-12-31")
}

test "a window may reach past the end of the calendar" {
  expect verdict_on(:delivery, Int.max_value(), "0000-01-01", "9999-12-31", "9999-12-31")
    == :accepted
}

test "a missing record holds a chargeback, however early or late it is" {
  runs_from = each(WindowStart.all)
  filed = each("2026-01-02", "2036-01-02")
  expect verdict_on(runs_from, 30, "2026-01-01", "", filed) == :held(:no_delivery)
  expect verdict_on(runs_from, 30, "", "2026-01-01", filed) == :held(:no_authorization)
}

test "a filing before the sale is held, but one before delivery is in time" {
  expect verdict_on(each(WindowStart.all), 30, "2026-01-05", "2026-01-10", "2026-01-04")
    == :held(:filed_before_transaction)
  expect verdict_on(:delivery, 30, "2026-01-05", "2026-06-10", "2026-05-01") == :accepted
}

test "a delivery before the sale can't shorten the cardholder's window" {
  expect verdict_on(:delivery, 30, "2026-01-10", "2026-01-01", "2026-01-31") == :accepted
  expect verdict_on(:delivery, 30, "2026-01-10", "2026-01-01", each("2026-02-01", "2026-02-09"))
    == :held(:delivered_before_transaction)
  expect verdict_on(:delivery, 30, "2026-01-10", "2026-01-01", "2026-02-10")
    == rejection(:delivery, "2026-01-01", 40, "2026-01-31")
}
