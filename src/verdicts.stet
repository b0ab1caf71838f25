// Decides whether a chargeback was filed in time. Nothing here calls the acquirer.
import csv
import json { Json }
import time { Date }

pub type TransactionId = Text where not it.is_empty(), "can't be blank"
pub type ReasonCode = Text where not it.is_empty(), "can't be blank"
pub data Chargeback { transaction_id: TransactionId, reason_code: ReasonCode, filing_date: Date }
pub Chargeback is csv.Csv

pub type WindowDays = Int where it >= 0
pub type WindowStart = transaction | delivery
pub data Rule { code: Text, window_days: WindowDays, runs_from: WindowStart }
pub Rule is Json

// What the acquirer has on one transaction. A date is none if the authorization or the delivery
// record that would give it doesn't exist.
pub data Records { transaction_id: Text, transaction_date: Date?, delivery_date: Date? }

// When the analyst says that a transaction was delivered. `:at_sale` is its transaction date.
pub type SuppliedDelivery = on(Date) | at_sale

// A decision that used a supplied delivery has the date that it used.
pub type Verdict =
  | accepted(supplied: Date?)
  | rejected(Lateness, supplied: Date?)
  | held(HoldReason)

// `days` counts from `start` to the filing, and `deadline` is the last day that the window admits.
pub data Lateness { runs_from: WindowStart, start: Date, days: Int, deadline: Date }

pub type HoldReason =
  | filed_in_future
  | unknown_reason_code
  | lookup_failed(Text)
  | not_looked_up
  | no_authorization
  | no_delivery
  | filed_before_transaction
  | delivered_before_transaction
  | delivered_in_future
  | supplied_before_transaction

// `today` is the date in UTC. Tomorrow is allowed, since it has already begun in some time zones.
pub fn is_in_future(date: Date, today: Date) -> Bool { time.days_between(today, date) > 1 }

pub spec fn is_after_tomorrow(date: Date, today: Date) -> Bool {
  time.epoch_day(date) > time.epoch_day(today) + 1
}

// The spec's wording: a window of n days admits a filing on the start date plus n, and no later.
spec fn is_in_time(filed: Date, start: Date, window_days: Int) -> Bool {
  time.epoch_day(filed) <= time.epoch_day(start) + window_days
}

// The date that stands in for the acquirer's delivery record, which it does only if there's none.
spec fn stand_in(records: Records, supplied: SuppliedDelivery?) -> Date? {
  match (records.delivery_date, supplied) {
    (none, some(:on(date))) => date
    (none, some(:at_sale)) => records.transaction_date
    else => none
  }
}

spec fn delivery_date(records: Records, supplied: SuppliedDelivery?) -> Date? {
  records.delivery_date else stand_in(records, supplied)
}

pub fn judge(
  chargeback: Chargeback,
  rule: Rule,
  records: Records,
  supplied: SuppliedDelivery?,
  today: Date,
) -> Verdict {
  proved require rule.code == chargeback.reason_code
  proved require records.transaction_id == chargeback.transaction_id
  claim never panics

  // **Missing records.** A chargeback with no delivery or no authorization record is held.
  claim if (records.delivery_date is none and supplied is none)
      or records.transaction_date is none {
    result is :held(_)
  }

  // **The window.** Unless its dates are impossible, a chargeback is accepted if it's in time, and
  // rejected otherwise.
  claim if records.transaction_date is some(bought)
      and delivery_date(records, supplied) is some(delivered) {
    if chargeback.filing_date < bought {
      result is :held(:filed_before_transaction)
    } else if records.delivery_date is none and delivered < bought {
      result is :held(:supplied_before_transaction)
    } else {
      match rule.runs_from {
        :transaction => if is_in_time(chargeback.filing_date, bought, rule.window_days) {
          result is :accepted(_)
        } else {
          result is :rejected(late, _) and late.start == bought
        }
        :delivery => if is_after_tomorrow(delivered, today) {
          result is :held(:delivered_in_future)
        } else if is_in_time(chargeback.filing_date, delivered, rule.window_days) {
          result is :accepted(_)
        } else if bought <= delivered {
          result is :rejected(late, _) and late.start == delivered
        } else {
          result is :held(:delivered_before_transaction)
        }
      }
    }
  }

  // **The mark.** A decision has a supplied date just if it used one.
  claim if result is :accepted(mark) | :rejected(_, mark) { mark == stand_in(records, supplied) }

  // **The figures.** A rejection has the right day count and deadline.
  claim if result is :rejected(late, _) {
    late.runs_from == rule.runs_from
      and late.days == time.epoch_day(chargeback.filing_date) - time.epoch_day(late.start)
      and time.epoch_day(late.deadline) == time.epoch_day(late.start) + rule.window_days
  }

  // **No overriding the acquirer.** If it has a delivery record, a supplied one leaves no trace.
  claim if records.delivery_date is not none {
    result is not :accepted(some(_)) | :rejected(_, some(_)) | :held(:supplied_before_transaction)
  }

  // **No harm to a cardholder.** Whatever the delivery record says, nobody is turned away until a
  // whole window has passed since they were charged, or with a deadline that they met.
  claim if result is :rejected(late, _) {
    late.deadline < chargeback.filing_date
      and records.transaction_date is some(bought)
      and time.days_between(bought, chargeback.filing_date) > rule.window_days
  }

  // Nor is anyone turned away on a window that began before they were charged.
  claim if result is :rejected(late, _) {
    records.transaction_date is some(bought) and bought <= late.start
  }

  // **No harm to a merchant.** Nothing is accepted once a whole window has passed since both the
  // sale and the delivery.
  claim if result is :accepted(_) {
    [records.transaction_date, delivery_date(records, supplied)].any(
      known => known is some(date)
        and time.days_between(date, chargeback.filing_date) <= rule.window_days
    )
  }

  bought = records.transaction_date else return :held(:no_authorization)
  supplied_date: Date? = match supplied {
    some(:on(date)) if records.delivery_date is none => date
    some(:at_sale) if records.delivery_date is none => bought
    else => none
  }

  delivered = records.delivery_date else supplied_date else return :held(:no_delivery)
  if chargeback.filing_date < bought { return :held(:filed_before_transaction) }
  if supplied_date is some(date) and date < bought { return :held(:supplied_before_transaction) }

  start = match rule.runs_from {
    :transaction => bought
    :delivery if is_in_future(delivered, today) => return :held(:delivered_in_future)
    :delivery => delivered
  }

  days = time.days_between(start, chargeback.filing_date)
  if days <= rule.window_days { return :accepted(supplied_date) }
  if start < bought { return :held(:delivered_before_transaction) }

  deadline = start.plus_days(rule.window_days) else panic("the deadline is before the filing date")
  :rejected(Lateness { runs_from: rule.runs_from, start, days, deadline }, supplied_date)
}
