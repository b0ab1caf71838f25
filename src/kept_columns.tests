import ./batch
import ./samples { Spelling, spell }

const needed = "transaction_id,reason_code,filing_date"
const filed = "t1,13.1,2026-03-01"

// Returns each column's name and cells, or why the names are refused.
fn summary(text: Str, names: [Text]) -> Text {
  _ = batch.parse(text) catch e { panic("a test's batch is valid: {e}") }
  check_names(names) catch e { return "{e}" }
  columns = read(text, names) catch e { return "{e}" }
  columns.map(column => "{column.name}={column.cells.join("|")}").join(" ")
}

test "columns are read as text, in the order that they're named" {
  sheet = "\u{feff}case,{needed}, amount\t,x,x\n007,{filed}, 12.50 ,,\n,,,,,,\n\n1e5,{filed},,,"
  expect summary(sheet.replace("\n", each("\n", "\r\n")), ["amount", "case"])
    == "amount=12.50| case=007|1e5"
  expect summary(sheet, []) == ""
  expect summary("{needed},case", ["case"]) == "case="
}

test "a note keeps a line that looks like a blank row" {
  expect summary("{needed},note\n{filed},\"a\n, ,,\nb\"\n", ["note"]) == "note=a\n, ,,\nb"
}

test "a name can't be blank, even if a heading is" {
  name = each("", " ", "\t")
  expect summary("{needed},{name}\n", [name]) == "--keep \"{name}\": a name can't be blank"
}

test "a name can't be given twice" {
  expect summary("{needed},a,b\n", ["a", "b", "a"]) == `--keep "a": this name is given twice`
  expect summary("{needed},a,A\n", ["a", "A"]) == "a= A="
}

test "a name can't be one of the report's usual headings" {
  others = "decision,days,deadline,reason"
  for name in "{needed},{others}".split(',') {
    expect summary("{needed},{others}\n", [name])
      == "--keep \"{name}\": the report already has a column with this name"
  }

  expect summary("{needed},Reason\n{filed},lost", ["Reason"]) == "Reason=lost"
}

test "a name has to match a heading exactly" {
  name = each("Case", "cas", " case", "case ", "note")
  expect summary("{needed}, case ,\"note\n\"\n", ["case", name])
    == "--keep \"{name}\": the batch has no column with this name"
}

test "a name can't match two headings, however they're padded or quoted" {
  heading = each("note", " note\t", ` "note" `, `" note "`)
  expect summary("{heading},{needed},note\n", ["note"])
    == `--keep "note": the batch has more than one column with this name`
}

// ## Any batch

type Line = blank | empty_cells(are_quoted: Bool) | spaces | chargeback(Spelling)
type Lines = List<Line> where it.size <= 8

// Each row has the same text in its id as in its kept cells, so those have to be read alike.
test "the nth cell is from the nth chargeback's row, and is trimmed as its id is" (
  lines: Lines,
  is_crlf: Bool,
  has_last_ending: Bool,
) {
  var rows: List<Text> = ["first,{needed},last"]
  for number, line in lines {
    rows.push(match line {
      :blank => ""
      :empty_cells(are_quoted) => if are_quoted { `"","", "" ,,` } else { ",,,," }
      :spaces => " ,\t,\" \",, "
      :chargeback(spelling) => {
        around = spell(spelling).replace("\"", "\"\"")
        cell = " \"{around}{number}{around}\" "
        "{cell},{cell},13.1,2026-03-01,{cell}"
      }
    })
  }

  if has_last_ending { rows.push("") }
  sheet = rows.join(if is_crlf { "\r\n" } else { "\n" })
  ids: List<Text> = batch.parse(sheet).map(chargeback => chargeback.transaction_id)
  expect ids.size == lines.count(line => line is :chargeback(_))
  expect read(sheet, ["last", "first"])
    == [Column { name: "last", cells: ids }, Column { name: "first", cells: ids }]
}
