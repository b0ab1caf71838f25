import ./spreadsheet { StrayQuote }

const header = "transaction_id,reason_code,filing_date\n"

fn summary(text: Str) -> Text {
  chargebacks = parse(text) catch e { return "{e}" }
  chargebacks.map(row => "{row.transaction_id}|{row.reason_code}|{row.filing_date}").join(" ")
}

test "rows are read in order, with their repeats" {
  expect summary(header) == ""
  expect summary("{header}007,13.10,2026-03-01\n\"a,b\",4855,2026-02-28\n007,13.10,2026-03-01")
    == "007|13.10|2026-03-01 a,b|4855|2026-02-28 007|13.10|2026-03-01"
}

test "ids and codes keep their case, and a blank line doesn't end the batch" {
  expect summary("{header}Ab1,c08,2026-03-01\n\naB1,C08,2026-03-01\n")
    == "Ab1|c08|2026-03-01 aB1|C08|2026-03-01"
}

test "a quote that's never closed can't swallow the rows after it" {
  sheet = "transaction_id,reason_code,filing_date,note\nt1,13.1,2026-03-01,\"5 inch\nt2,13.1,2026-03-01,\n"
  expect parse(sheet) fails csv.ParseError { .. }
}

test "an unclosed quote that follows a space can't swallow rows either" {
  sheet = "transaction_id,reason_code,filing_date,note\nt1,13.1,2026-03-01, \"5 inch\nt2,13.1,2026-03-01,\n"
  expect parse(sheet) fails csv.ParseError { .. }
}

test "a batch with two filing dates for each row is refused" {
  expect summary(
    "transaction_id,reason_code,filing_date,filing_date\nt1,13.1,2026-03-01,2026-09-01\n"
  ) == "two columns have the same name, on line 1"
}

test "no column that's needed may be repeated, however it's padded or quoted" {
  name = each("transaction_id", "reason_code", "filing_date")
  heading = each("{name}", " {name}\t", " \"{name}\" ", "\"{name}\n\"")
  expect summary("{each("", "\u{feff}")}{heading},{header}x,t1,13.1,2026-03-01\n")
    == "two columns have the same name, on line 1"
}

test "a spreadsheet's export is read, whatever its other columns and their order" {
  sheet =
    "\u{feff}filing_date,amount, reason_code,transaction_id\r\n2026-03-01,9.50, 13.1 ,t1\r\n,,,\r\n"
  expect summary(sheet) == "t1|13.1|2026-03-01"
}

test "columns that aren't needed may share a name" {
  sheet = "transaction_id,name,reason_code,name,filing_date\nt1,Ann,13.1,Shop,2026-03-01\n"
  expect summary(sheet) == "t1|13.1|2026-03-01"
}

test "spaces around a quoted cell are ignored" {
  expect summary("{header}\"t1\" , \"13.1\", 2026-03-01\n") == "t1|13.1|2026-03-01"
}

test "an invalid row is refused, with its line and column" {
  expect summary("{header}t1,13.1,2026-03-01\nt2,13.1,2026-02-30\n")
    == "filing_date: must be a date, such as 2026-01-02, on line 3"
  expect summary("{header} ,13.1,2026-03-01\n") == "transaction_id: can't be blank, on line 2"
  expect summary("{header}t1,,2026-03-01\n") == "reason_code: can't be blank, on line 2"
  expect summary("{header}t1,13.1\n")
    == "a row has a different number of cells than the header, on line 2"
}

test "a date whose day and month could be swapped is refused" {
  expect parse("{header}t1,13.1,03/04/2026\n") fails csv.RecordError { line: 2, .. }
}

test "a batch needs its header" {
  expect parse(each("", "t1,13.1,2026-03-01\n")) fails csv.RecordError { .. }
}

// ## Stray quotes

const noted_header = "transaction_id,reason_code,filing_date,note\n"
const stray_pair = "t1,13.1,2026-03-01,\"empty\nt2,13.1,2026-03-01,15\"\n"

test "a note's line is no chargeback without the header's cells and a valid date" {
  line = each("a,b,2026-03-02", "a,b,2026-03-02,c,d", "a,b,2026-02-30,c", "a,2026-03-02,b,c")
  expect summary("{noted_header}t1,13.1,2026-03-01,\"Called.\n{line}\nNo reply.\"\n")
    == "t1|13.1|2026-03-01"
}

test "a date that's blank or in quotes doesn't make a note's line a chargeback" {
  line = "a,b,{each("", `""2026-03-02""`)},c"
  expect summary("{noted_header}t1,13.1,2026-03-01,\"Called.\n{line}\nNo reply.\"\n")
    == "t1|13.1|2026-03-01"
}

test "the two lines that look like chargebacks needn't include the row's first" {
  sheet =
    "{noted_header}t0,13.1,2026-03-01,\"wet, torn\nt1,13.1,2026-03-01,\nt2,13.1,2026-03-01,15\""
  expect parse(sheet) fails StrayQuote { line: 2, .. }
}

test "a stray quote in the header can't hide chargebacks" {
  sheet = "{noted_header.replace("note", "\"note")}t1,13.1,2026-03-01,\nt2,13.1,2026-03-01,15\"\n"
  expect parse(sheet) fails StrayQuote { line: 1, .. }
}

test "a stray quote is blamed even if it also makes its row invalid" {
  last_line = each("t2,13.1,2026-03-01,15\" screen", "t2\",13.1,2026-03-01,")
  sheet = "{noted_header}t1,13.1,2026-03-01,\"empty\n{last_line}\n"
  expect parse(sheet) fails StrayQuote { line: 2, .. }
}

test "of a stray quote and another invalid row, the first is reported" {
  invalid = each("t0,13.1,soon,\n", "t0,13.1\n")
  expect summary("{noted_header}{invalid}{stray_pair}") == summary("{noted_header}{invalid}")
  expect parse("{noted_header}{stray_pair}{invalid}") fails StrayQuote { line: 2, .. }
}

// ## Any way of laying out a batch

table Padding | text: Str {
  nothing     | ""
  space       | " "
  mixed       | " \t "
}

data CellStyle { before: Padding, after: Padding, is_quoted: Bool }

fn CellStyle.write(self, cell: Str) -> Text {
  needs_quotes = cell.has(',') or cell.has('"') or cell.has('\n')
  written = if @is_quoted or needs_quotes {
    "\"" + cell.replace("\"", "\"\"") + "\""
  } else {
    "{cell}"
  }

  "{@before.text}{written}{@after.text}"
}

table Other | heading: Str | cell: Str {
  name      | "name"       | "Smith, Ann"
  note      | "note"       | "a 5\" pipe,\nbent"
  date      | "date"       | "2020-01-01"
  unnamed   | ""           | ""
}

type Others = List<Other> where it.size <= 4
type Place = Int where 0 <= it <= 6

test "other columns, their order, quotes and spaces never change what's read" (
  others: Others,
  places: [Place; 3],
  styles: [CellStyle; 5],
) {
  var columns: List<List<Text>> = others.map(other => [other.heading, other.cell, other.cell])
  needed: List<List<Text>> = [
    ["transaction_id", "t1", "a, \"b\""],
    ["reason_code", "13.1", "10.4"],
    ["filing_date", "2026-03-01", "2026-03-02"],
  ]
  for i, column in needed { columns.insert(places[i] % (columns.size + 1), column) }

  var sheet = "", cells = 0
  for row in 0..3 {
    for i, column in columns {
      sheet.add(styles[cells % styles.size].write(column[row]))
      sheet.add(if i + 1 < columns.size { "," } else { "\n" })
      cells += 1
    }
  }

  expect summary(sheet) == "t1|13.1|2026-03-01 a, \"b\"|10.4|2026-03-02"
}

// ## Blank rows

data BlankCell { content: Padding, style: CellStyle }

test "a row of blank cells is skipped, however they're written, if it has the header's number" (
  cells: [BlankCell; 5],
  is_crlf: Bool,
) {
  count = each(3, 4, 5)
  blank = cells[..count].map(cell => cell.style.write(cell.content.text)).join(",")
  row = "t1,13.1,2026-03-01,\n"
  sheet = "{noted_header}{row}{blank}\n{row}{blank}"
  expect summary(sheet.replace("\n", if is_crlf { "\r\n" } else { "\n" }))
    == if count == 4 {
      "t1|13.1|2026-03-01 t1|13.1|2026-03-01"
    } else {
      "a row has a different number of cells than the header, on line 3"
    }
}

test "a row isn't blank if any cell holds more than spaces and tabs" {
  note = each("x", "\u{a0}", `","`, `""""`, "\"\n\"", "\" \n, ,,\n \"")
  expect summary("{noted_header}, ,,{note}\n") == "transaction_id: can't be blank, on line 2"
}

// ## Any notes

// A pair of stray quotes has some rows between the two that have the quotes.
type Stretch = blank_line | short_note | long_note | stray_quotes(between: FewRows)
type FewRows = Int where 0 <= it <= 3
type Stretches = List<Stretch> where it.size <= 6

// Returns the note of each chargeback, as it's written in the batch.
fn Stretch.notes(self) -> List<Text> {
  match self {
    :blank_line => []
    :short_note => ["\"a 5\"\" pipe, bent\""]
    :long_note => ["\"Called twice.\n\n2026-03-01,2026-03-02\nNo reply, so filed.\""]
    :stray_quotes(between) => {
      var notes: List<Text> = ["\"box was empty"]
      notes.grow_by(between, "no reply")
      notes.push("screen is 15\"")
      notes
    }
  }
}

data Layout { note_at: Place, date_at: Place, padding: Padding, has_times: Bool, is_crlf: Bool }

fn Layout.row(self, id: Str, code: Str, date: Str, note: Str) -> Text {
  var cells: List<Text> = [id, code]
  cells.insert(@date_at % 3, date)
  cells.insert(@note_at % 4, note)
  cells.map(cell => "{@padding.text}{cell}{@padding.text}").join(",") + "\n"
}

test "every chargeback is read, or the batch is refused at its first stray quote" (
  stretches: Stretches,
  layout: Layout,
) {
  date = if layout.has_times { "2026-03-20 00:00:00" } else { "2026-03-20" }
  var sheet = layout.row("transaction_id", "reason_code", "filing_date", "note")
  var written = List<Text>(), stray_lines = List<Int>()
  for stretch in stretches {
    if stretch is :blank_line { sheet.add("\n") }
    if stretch is :stray_quotes(_) { stray_lines.push(sheet.lines().size + 1) }
    for note in stretch.notes() {
      id = "t{written.size}"
      sheet.add(layout.row(id, "13.1", date, note))
      written.push("{id}|13.1|2026-03-20")
    }
  }

  outcome = summary(sheet.replace("\n", if layout.is_crlf { "\r\n" } else { "\n" }))
  if stray_lines.first() is some(line) {
    expect outcome.starts_with("a quote may be stray") and outcome.ends_with(" line {line}")
  } else {
    expect outcome == written.join(" ")
  }
}
