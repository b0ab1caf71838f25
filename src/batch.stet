// Reads the analyst's batch of chargebacks.
import csv
import system
import ./verdicts { Chargeback }

// Fails at the first invalid row, so that a damaged file is mended before any of it is screened.
pub fn parse(text: Str) -> List<Chargeback> {
  options = csv.Options {
    leniency: csv.Leniency { trim_around_quotes: true },
    header_rules: csv.HeaderRules { duplicate_names: :first },
    max_row_bytes: system.no_limit,
  }

  check_header(text, options)
  csv.decode_with<Chargeback>(text, options, records: csv.RecordOptions { trim_cells: true })
}

// Other columns may share a name. If two had one of ours, there'd be no telling which is meant.
fn check_header(text: Str, options: csv.Options) {
  var reader = csv.named_line_reader_with(options)
  for line in text.split('\n') {
    if reader.add_line("{line}\n") is :invalid(kind) {
      fail csv.ParseError { line: reader.error_line(), kind }
    }

    if not reader.names.is_empty() { break }
  }

  for name in csv.column_names<Chargeback>() {
    if reader.names.count(heading => heading.trim() == name) > 1 {
      fail csv.ParseError { line: reader.line, kind: :duplicate_column }
    }
  }
}
