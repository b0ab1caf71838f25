// Dates, chargebacks and awkward text, for any test.
import time { Date }
import ./verdicts { Chargeback }

pub fn day(text: Str) -> Date { Date.read(text) else panic("a test's date is valid") }

pub fn days_after(start: Date, days: Int) -> Date {
  start.plus_days(days) else panic("a test's date is in the calendar")
}

pub fn filing(id: Str = "t1", code: Str = "13.1", filed: Date = day("2026-04-15")) -> Chargeback {
  Chargeback { transaction_id: id, reason_code: code, filing_date: filed }
}

// Characters that are trimmed, quoted, marked or replaced, or that mean something beside those.
pub table Awkward | text: Str {
  letter          | "a"
  digit           | "7"
  zero            | "0"
  apostrophe      | "'"
  equals          | "="
  wide_equals     | "＝"
  minus           | "-"
  at_sign         | "@"
  semicolon       | ";"
  comma           | ","
  quote           | "\""
  space           | " "
  no_break_space  | "\u{a0}"
  tab             | "\t"
  line_feed       | "\n"
  carriage_return | "\r"
  escape          | "\u{1b}"
  replacement     | "\u{fffd}"
  byte_order_mark | "\u{feff}"
}

pub type Spelling = List<Awkward> where it.size <= 6
pub type IdSpelling = Spelling where not it.is_empty()

pub fn spell(spelling: [Awkward]) -> Text { spelling.map(character => character.text).join("") }
