// Reads a CSV file that an analyst made. Its columns may be in any order, and other columns, blank
// rows and the spaces around a cell are ignored.
import csv
import system
import time { Date }

// The row that begins on this line seems to have taken other rows into one of its cells.
pub data StrayQuote { line: Int, rows_name: Text }

pub StrayQuote is Shown {
  fn text(self) -> Text {
    "a quote may be stray, since several lines look like {@rows_name}"
      + " in the row that begins on line {@line}"
  }
}

// How to tell a line that looks like a row: its cell in `date_column` passes `fits_column`.
// Messages call such lines `rows_name`.
pub data Shape { rows_name: Str, date_column: Str, fits_column: fn(Str) -> Bool }

// Fails with the first line that isn't UTF-8.
pub fn text_of(bytes: [u8]) -> Str {
  if bytes.utf8() is some(text) { return text }

  index = bytes.split('\n').list().find_where(line => line.utf8() is none)
    else panic("lines that are UTF-8 join into UTF-8")
  fail csv.ParseError { line: index + 1, kind: :invalid_utf8 }
}

const options = csv.Options {
  leniency: csv.Leniency { trim_around_quotes: true },
  header_rules: csv.HeaderRules { duplicate_names: :first },
  max_row_bytes: system.no_limit,
}

const records = csv.RecordOptions { trim_cells: true }

const padding = ascii_set(" \t")

// Trims a cell or a heading as `parse` does.
pub fn without_padding(cell: Str) -> Str { cell.trim_chars(padding) }

// Feeds a text to the CSV reader a line at a time, for what `csv.decode_with` doesn't tell: where
// each row is, and how it's written.
type LineFeed {
  rest: Str?,
  reader: csv.LineReader,
  result: csv.LineResult = :need_input,
  was_mid_row: Bool = false,
}

fn LineFeed.new(text: Str) -> LineFeed {
  LineFeed { rest: text, reader: csv.named_line_reader_with(options) }
}

// Feeds the next line, or returns false if there's none.
fn LineFeed.next(edit self) -> Bool {
  (line, rest) = (@rest else return false).cut('\n')
  @rest = rest
  @was_mid_row = @reader.is_mid_row()
  @result = @reader.add_line("{line}\n")
  true
}

fn LineFeed.is_at_blank_row(self) -> Bool {
  @result is :row and @reader.row.all(cell => without_padding(cell).is_empty())
}

fn LineFeed.has_ended_multiline_row(self) -> Bool { @was_mid_row and not @reader.is_mid_row() }

// Fails at the first invalid row, so that a damaged file is mended before any of it is used.
pub fn parse<T: csv.Csv + Owned>(text: Str, shape: Shape) -> List<T> {
  check_header(text, csv.column_names<T>())
  stray_quote = find_stray_quote(text, shape)
  cleared = clear_blank_rows(text)
  rows = csv.decode_with<T>(cleared else text, options, records: records) catch e {
    // A stray quote may be what made this row invalid.
    line = match e {
      csv.ParseError(problem) => problem.line
      csv.RecordError(problem) => problem.line
    }

    if stray_quote is some(stray) and stray.line <= line { fail stray }
    fail e
  }

  if stray_quote is some(stray) { fail stray }
  rows
}

const filler = ascii_set(" \t,\"\r")

// Only such a line can be a blank row. But it may also be part of a note, or a cell of commas.
fn is_filler(line: Str) -> Bool { line.bytes.all(byte => filler.has(byte)) }

// The CSV reader skips a row of empty cells, but not one with padding. So this empties the lines of
// blank rows, which leaves the others their numbers. Most files need no such copy, and get none.
fn clear_blank_rows(text: Str) -> Text? {
  // **None left out.** Each line is kept as it is, unless it has nothing to read.
  claim if result is some(cleared) {
    any empty_blank_rows(whole) returned emptied { whole == text and cleared == emptied.join("\n") }
  }

  if not text.split('\n').any(line => is_filler(line) and line.find_in(padding) is not none) {
    return none
  }

  empty_blank_rows(text).join("\n")
}

// Returns the text's lines. Any blank row is filler, but the claim rests on testing that too.
fn empty_blank_rows(text: Str) -> List<Str> {
  claim result.size == text.split('\n').list().size
  claim every i, line in text.split('\n').list() {
    result[i] == line
      or (result[i].is_empty()
        and every byte in line.bytes { byte is ' ' | '\t' | ',' | '"' | '\r' })
  }

  var feed = LineFeed(text)
  text.split('\n').list().map(line => {
    is_blank = feed.next() and feed.is_at_blank_row() and is_filler(line)
    if is_blank { line[..0] } else { line }
  })
}

// Passes `visit` a reader at each of the rows that `parse` returned for this text, in order.
pub fn each_row(text: Str, visit: fn(csv.LineReader)) {
  var feed = LineFeed(text)
  while feed.next() {
    if feed.result is :row and not feed.is_at_blank_row() { visit(feed.reader) }
  }
}

// Returns the line where a row begins, given its index in what `parse` returned for this text.
pub fn line_of(text: Str, index: Int) -> Int {
  var lines = List<Int>()
  each_row(text, reader => lines.push(reader.line))
  lines[index]
}

// Returns the headings of a text that `parse` accepted.
pub fn headings(text: Str) -> List<Text> {
  reader = read_header(text) catch _ { panic("the header is valid") }
  reader.names.map(heading => without_padding(heading))
}

fn read_header(text: Str) -> csv.LineReader {
  var feed = LineFeed(text)
  while feed.reader.names.is_empty() and feed.next() {
    if feed.result is :invalid(kind) {
      fail csv.ParseError { line: feed.reader.error_line(), kind }
    }
  }

  take feed.reader
}

// The two checks below look for a reason to refuse a file, so they ignore more than padding. A line
// break in a heading's quotes can't be seen in a spreadsheet, and mustn't hide a doubtful column.
fn passes_for(heading: Str, name: Str) -> Bool { heading.trim() == name }

// Other columns may share a name. If two had one of ours, there'd be no telling which is meant.
fn check_header(text: Str, needed: [Text]) {
  reader = read_header(text)
  for name in needed {
    if reader.names.count(heading => passes_for(heading, name)) > 1 {
      fail csv.ParseError { line: reader.line, kind: :duplicate_column }
    }
  }
}

// Two stray quotes make one cell of all that's between them. That's valid CSV, and real notes span
// lines too, so it takes two lines that look like rows to tell them apart.
fn find_stray_quote(text: Str, shape: Shape) -> StrayQuote? {
  var feed = LineFeed(text)
  while feed.next() {
    if not feed.has_ended_multiline_row() { continue }

    reader = feed.reader
    row = reader.raw_lines().utf8() else panic("whole lines of a text are UTF-8")
    lookalikes = row.split('\n').filter(part => looks_like_row(part, reader.names, shape))
    if lookalikes.size >= 2 {
      return StrayQuote { line: reader.line, rows_name: shape.rows_name }
    }
  }

  none
}

// Quotes have no special meaning here, since they're what's in doubt.
fn looks_like_row(line: Str, headings: [Text], shape: Shape) -> Bool {
  cells = line.split(',').list()
  if cells.size != headings.size { return false }

  column = headings.find_where(heading => passes_for(heading, shape.date_column)) else return false
  shape.fits_column(cells[column].trim())  // A raw line's last cell may still have its CR.
}

data Dated { date: Date }
Dated is csv.Csv

// `Date.parse` is too strict for this, since a date may also be written with a time of midnight. So
// this reads the text as a cell that holds a Date is read, but with no quotes around it.
pub fn read_date(text: Str) -> Date? {
  if text.has('"') or text.has('\n') { return none }

  rows = csv.decode<Dated>("date\n{text}", ',') catch _ { return none }
  if rows is [row] { row.date } else { none }
}
