// Reads the delivery dates that the analyst supplies.
import csv
import time { Date }
import ./spreadsheet
import ./verdicts { SuppliedDelivery, TransactionId }

pub type Deliveries = Map<Text, SuppliedDelivery>

data Row { transaction_id: TransactionId, delivery_date: Text }
Row is csv.Csv

table Problem | message: Str {
  unreadable  | `must be a date, such as 2026-01-02, or "at sale"`
  in_future   | "can't be later than tomorrow"
  conflicting | "differs from an earlier one for the same transaction"
}

pub data InvalidDate { line: Int, message: Text }

pub InvalidDate is Shown {
  fn text(self) -> Text { "delivery_date: {@message}, on line {@line}" }
}

// `today` is the date in UTC.
pub fn parse(text: Str, today: Date) -> Deliveries {
  shape = spreadsheet.Shape {
    rows_name: "deliveries",
    date_column: "delivery_date",
    fits_column: is_delivery,
  }

  rows = spreadsheet.parse<Row>(text, shape)
  by_transaction(rows, today) catch e {
    fail InvalidDate { line: spreadsheet.line_of(text, e.index), message: e.problem.message }
  }
}

data InvalidRow { index: Int, problem: Problem }

fn by_transaction(rows: [Row], today: Date) -> Deliveries {
  // **No mix-ups.** An id has just the value that all of its own rows give.
  claim if succeeds {
    every row in rows {
      result.get(row.transaction_id) == read_delivery(row.delivery_date)
    } and every id, _ in result { rows.any(row => row.transaction_id == id) }
  }

  var deliveries = Deliveries()
  for index, row in rows {
    delivery = read_delivery(row.delivery_date) else fail InvalidRow { index, problem: :unreadable }
    if delivery is :on(date) and verdicts.is_in_future(date, today) {
      fail InvalidRow { index, problem: :in_future }
    }

    if deliveries.get(row.transaction_id) is some(earlier) and earlier != delivery {
      fail InvalidRow { index, problem: :conflicting }
    }

    deliveries[row.transaction_id] = delivery
  }

  deliveries
}

fn read_delivery(cell: Str) -> SuppliedDelivery? {
  if cell == "at sale" { :at_sale } else { :on(try spreadsheet.read_date(cell)) }
}

fn is_delivery(cell: Str) -> Bool { read_delivery(cell) is not none }
