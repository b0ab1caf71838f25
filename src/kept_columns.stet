// Reads the batch's columns that the analyst wants copied into the report. They're held apart from
// the chargebacks, so screening never sees them.
import ./report
import ./spreadsheet

// It has a cell for each chargeback, in the batch's order.
pub data Column { name: Text, cells: List<Text> }

table Problem     | message: Str {
  blank           | "a name can't be blank"
  repeated        | "this name is given twice"
  usual           | "the report already has a column with this name"
  no_column       | "the batch has no column with this name"
  several_columns | "the batch has more than one column with this name"
}

pub data InvalidName { name: Text, message: Text }

pub InvalidName is Shown {
  fn text(self) -> Text { "--keep \"{@name}\": {@message}" }
}

fn invalid(name: Str, problem: Problem) -> InvalidName {
  InvalidName { name, message: problem.message }
}

// Fails unless these names could follow the report's usual headings, given a batch that has them.
pub fn check_names(names: [Text]) {
  // **No heading twice.** A name is refused just if it's blank, or would repeat a heading.
  claim succeeds == every i, name in names {
    not name.is_blank() and not report.usual_headings.has(name) and not names[..i].has(name)
  }

  var seen = Set<Str>()
  for name in names {
    if name.is_blank() { fail invalid(name, :blank) }
    if report.usual_headings.has(name) { fail invalid(name, :usual) }
    if not seen.add(name) { fail invalid(name, :repeated) }
  }
}

// `text` is a valid batch.
pub fn read(text: Str, names: [Text]) -> List<Column> {
  claim if succeeds {
    result.size == names.size and every i, name in names { result[i].name == name }
  }

  claim if succeeds and not names.is_empty() {
    any spreadsheet.headings(given) returned found {
      given == text and every name in names { found.count(heading => heading == name) == 1 }
    }
  }

  if names.is_empty() { return [] }

  headings = spreadsheet.headings(text)
  positions = names.map(name => position_of(name, headings))
  var columns = names.map(name => Column { name, cells: [] })
  spreadsheet.each_row(text, reader => {
    for i, position in positions {
      columns[i].cells.push(spreadsheet.without_padding(reader.row[position]))
    }
  })

  columns
}

fn position_of(name: Text, headings: [Text]) -> Int {
  // **No guessing.** A name is accepted just if exactly one column has it.
  claim succeeds == (headings.count(heading => heading == name) == 1)
  claim if succeeds { headings.get(result) == name }

  position = headings.find(name) else fail invalid(name, :no_column)
  if headings[position + 1..].has(name) { fail invalid(name, :several_columns) }
  position
}
