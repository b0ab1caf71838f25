import ./samples { day, filing }

// An empty date stands for a record that doesn't exist.
fn verdict_on(
  runs_from: WindowStart,
  window_days: WindowDays,
  bought: Str,
  delivered: Str,
  filed: Str,
  supplied: SuppliedDelivery? = none,
  today: Str = "9999-12-31",
) -> Verdict {
  judge(
    filing("t1", "c1", day(filed)),
    Rule { code: "c1", window_days, runs_from },
    Records {
      transaction_id: "t1",
      transaction_date: Date.read(bought),
      delivery_date: Date.read(delivered),
    },
    supplied,
    day(today),
  )
}

fn rejection(
  runs_from: WindowStart,
  start: Str,
  days: Int,
  deadline: Str,
  supplied: Date? = none,
) -> Verdict {
  :rejected(Lateness { runs_from, start: day(start), days, deadline: day(deadline) }, supplied)
}

test "a window admits its last day, and refuses the next" {
  expect verdict_on(:transaction, 30, "2026-01-01", "2026-01-10", "2026-01-31") == :accepted(none)
  expect verdict_on(:transaction, 30, "2026-01-01", "2026-01-10", "2026-02-01")
    == rejection(:transaction, "2026-01-01", 31, "2026-01-31")
}

test "a non-receipt window runs from delivery" {
  expect verdict_on(:delivery, 30, "2026-01-01", "2026-01-10", "2026-02-09") == :accepted(none)
  expect verdict_on(:delivery, 30, "2026-01-01", "2026-01-10", "2026-02-10")
    == rejection(:delivery, "2026-01-10", 31, "2026-02-09")
}

test "a leap day counts" {
  expect verdict_on(:transaction, 30, "2027-02-01", "2027-02-01", "2027-03-03") == :accepted(none)
  expect verdict_on(:transaction, 30, "2028-02-01", "2028-02-01", "2028-03-03")
    == rejection(:transaction, "2028-02-01", 31, "2028-03-02")
}

test "a window of no days admits only its start date" {
  expect verdict_on(:transaction, 0, "2026-12-31", "2026-12-31", "2026-12-31") == :accepted(none)
  expect verdict_on(:transaction, 0, "2026-12-31", "2026-12-31", "2027-01-01")
    == rejection(:transaction, "2026-12-31", 1, "2026-12-31")
}

test "a window may reach past the end of the calendar" {
  expect verdict_on(:delivery, Int.max_value(), "0000-01-01", "9999-12-31", "9999-12-31")
    == :accepted(none)
}

test "a missing record holds a chargeback, however early or late it is" {
  runs_from = each(WindowStart.all)
  filed = each("2026-01-02", "2036-01-02")
  expect verdict_on(runs_from, 30, "2026-01-01", "", filed) == :held(:no_delivery)
  expect verdict_on(runs_from, 30, "", "2026-01-01", filed) == :held(:no_authorization)
}

test "a filing before the sale is held, but one before delivery is in time" {
  expect verdict_on(each(WindowStart.all), 30, "2026-01-05", "2026-01-10", "2026-01-04")
    == :held(:filed_before_transaction)
  expect verdict_on(:delivery, 30, "2026-01-05", "2026-06-10", "2026-05-01") == :accepted(none)
}

test "a delivery before the sale can't shorten the cardholder's window" {
  expect verdict_on(:delivery, 30, "2026-01-10", "2026-01-01", "2026-01-31") == :accepted(none)
  filed = each("2026-02-01", "2026-02-09", "2026-02-10", "2036-02-10")
  expect verdict_on(:delivery, 30, "2026-01-10", "2026-01-01", filed)
    == :held(:delivered_before_transaction)
}

test "a window can run from a delivery that's dated tomorrow, but no later" {
  expect verdict_on(:delivery, 30, "2026-01-05", "2026-07-02", "2026-05-01", today: "2026-07-01")
    == :accepted(none)
  expect verdict_on(:delivery, 30, "2026-01-05", "2026-07-03", "2026-05-01", today: "2026-07-01")
    == :held(:delivered_in_future)
  expect verdict_on(:delivery, 30, "", "2026-07-03", "2026-05-01", today: "2026-07-01")
    == :held(:no_authorization)
}

// ## Supplied deliveries

test "a supplied date stands in for a missing delivery record" {
  date = day("2026-01-10")
  expect verdict_on(:delivery, 30, "2026-01-01", "", "2026-02-09", :on(date)) == :accepted(date)
  expect verdict_on(:delivery, 30, "2026-01-01", "", "2026-02-10", :on(date))
    == rejection(:delivery, "2026-01-10", 31, "2026-02-09", date)
  expect verdict_on(:transaction, 30, "2026-01-01", "", "2026-02-01", :on(date))
    == rejection(:transaction, "2026-01-01", 31, "2026-01-31", date)
}

test "a delivery at the sale is on the transaction date" {
  bought = day("2026-01-01")
  supplied = each(SuppliedDelivery.at_sale, :on(bought))
  expect verdict_on(:delivery, 30, "2026-01-01", "", "2026-01-31", supplied) == :accepted(bought)
  expect verdict_on(:delivery, 30, "2026-01-01", "", "2026-02-01", supplied)
    == rejection(:delivery, "2026-01-01", 31, "2026-01-31", bought)
}

test "a supplied date changes nothing if the acquirer has a delivery, or has no authorization" {
  supplied = each(SuppliedDelivery.at_sale, :on(day("2025-12-31")), :on(day("2026-02-01")))
  expect verdict_on(:delivery, 30, "2026-01-01", "2026-01-10", "2026-02-10", supplied)
    == rejection(:delivery, "2026-01-10", 31, "2026-02-09")
  expect verdict_on(:delivery, 30, "", "", "2026-02-10", supplied) == :held(:no_authorization)
}

test "a supplied date before the sale holds a chargeback, however early or late it is" {
  runs_from = each(WindowStart.all)
  supplied = SuppliedDelivery.on(day("2026-01-09"))
  expect verdict_on(runs_from, 30, "2026-01-10", "", each("2026-01-10", "2036-01-10"), supplied)
    == :held(:supplied_before_transaction)
  expect verdict_on(runs_from, 30, "2026-01-10", "", "2026-01-09", supplied)
    == :held(:filed_before_transaction)
}
