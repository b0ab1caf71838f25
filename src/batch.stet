// Reads the analyst's batch of chargebacks.
import csv
import system
import time { Date }
import ./verdicts { Chargeback }

// The row that begins on this line seems to have taken other chargebacks into one of its cells.
pub data StrayQuote { line: Int }

pub StrayQuote is Shown {
  fn text(self) -> Text {
    "a quote may be stray, since several lines look like chargebacks"
      + " in the row that begins on line {@line}"
  }
}

// Fails at the first invalid row, so that a damaged file is mended before any of it is screened.
pub fn parse(text: Str) -> List<Chargeback> {
  // **None left out.** The result is all that the CSV reader finds in the whole text, in order.
  claim if succeeds {
    any csv.decode_with<Chargeback>(given, _, _, _) returned rows {
      given == text and rows == result
    }
  }

  options = csv.Options {
    leniency: csv.Leniency { trim_around_quotes: true },
    header_rules: csv.HeaderRules { duplicate_names: :first },
    max_row_bytes: system.no_limit,
  }

  check_header(text, options)
  stray_quote = find_stray_quote(text, options)
  records = csv.RecordOptions { trim_cells: true }
  chargebacks = csv.decode_with<Chargeback>(text, options, records: records) catch e {
    // A stray quote may be what made this row invalid.
    line = match e {
      csv.ParseError(problem) => problem.line
      csv.RecordError(problem) => problem.line
    }

    if stray_quote is some(stray) and stray.line <= line { fail stray }
    fail e
  }

  if stray_quote is some(stray) { fail stray }
  chargebacks
}

// Other columns may share a name. If two had one of ours, there'd be no telling which is meant.
fn check_header(text: Str, options: csv.Options) {
  var reader = csv.named_line_reader_with(options)
  for line in text.split('\n') {
    if reader.add_line("{line}\n") is :invalid(kind) {
      fail csv.ParseError { line: reader.error_line(), kind }
    }

    if not reader.names.is_empty() { break }
  }

  for name in csv.column_names<Chargeback>() {
    if reader.names.count(heading => heading.trim() == name) > 1 {
      fail csv.ParseError { line: reader.line, kind: :duplicate_column }
    }
  }
}

// Two stray quotes make one cell of all that's between them. That's valid CSV, and real notes span
// lines too, so it takes two lines that look like chargebacks to tell them apart.
fn find_stray_quote(text: Str, options: csv.Options) -> StrayQuote? {
  var reader = csv.named_line_reader_with(options)
  for line in text.split('\n') {
    spans_lines = reader.is_mid_row()
    _ = reader.add_line("{line}\n")
    if not spans_lines or reader.is_mid_row() { continue }

    row = reader.raw_lines().utf8() else panic("whole lines of a text are UTF-8")
    lookalikes = row.split('\n').filter(part => looks_like_chargeback(part, reader.names))
    if lookalikes.size >= 2 { return StrayQuote { line: reader.line } }
  }

  none
}

// Quotes have no special meaning here, since they're what's in doubt.
fn looks_like_chargeback(line: Str, headings: [Text]) -> Bool {
  cells = line.split(',').list()
  if cells.size != headings.size { return false }

  date_column = headings.find_where(heading => heading.trim() == "filing_date") else return false
  is_date(cells[date_column].trim())
}

data Dated { date: Date }
Dated is csv.Csv

// `Date.parse` is too strict for this, since a filing date may also be written with a time of
// midnight. So this reads the text as the batch's cells are read, but with no quotes around it.
fn is_date(text: Str) -> Bool {
  if text.has('"') { return false }

  rows = csv.decode<Dated>("date\n{text}", ',') catch _ { return false }
  rows.size == 1
}
