// Generated batches, for the tests of second passes and kept columns.
import server/scenarios { CommandResult, run_command, write_file }
import ../main { deliveries_header, noted_header }

pub table Id  | cell: Str {
  delivered   | "t1"
  undelivered | "unsent"
  unknown     | "unknown"
  formula     | "a;-b"
  lookalike   | "a;'-b"
}

pub table Code | cell: Str {
  non_receipt  | "13.1"
  from_sale    | "11.3"
  unknown      | "99"
}

pub const screening_time = "2026-07-01T12:00:00Z"

// `:in_future` is just past the limit if the clock is set to `screening_time`.
pub table Filed | cell: Str {
  in_time       | "2026-04-14"
  late          | "2026-04-15"
  very_late     | "2026-06-02"
  in_future     | "2026-07-03"
}

pub table Supplied | rows: Str {
  nothing          | ""
  at_sale          | "t1,at sale\nunsent,at sale\n"
  later            | "unsent,2026-03-16\nunknown,2026-03-16\n"
}

pub table Note | written: Str            | shown: Str {
  blank        | " "                     | ""
  number       | " 007 "                 | "007"
  comma        | `"Smith, ""Jo"""`       | `Smith, "Jo"`
  lines        | "\"Called.\nNo reply\"" | "Called.\u{fffd}No reply"
  formula      | "=1+1"                  | "'=1+1"
}

pub table Keeping | names: List<Text> {
  nothing         | []
  one             | ["case"]
  both            | ["note", "case"]
}

pub data Case { id: Id, code: Code, filed: Filed, note: Note, follows_gap: Bool }
pub type Cases = List<Case> where it.size <= 6

// A row's case is its position in `cases`.
pub fn screen_cases(
  cases: [Case],
  supplied: Supplied,
  keeping: Keeping,
  arguments: Str = "",
) -> CommandResult {
  var sheet = "case,{noted_header}\n"
  for number, row in cases {
    if row.follows_gap { sheet.add(",,,,\n\n") }
    sheet.add("{number},{row.id.cell},{row.code.cell},{row.filed.cell},{row.note.written}\n")
  }

  write_file("deliveries.csv", deliveries_header + supplied.rows)
  keep = keeping.names.map(name => "--keep {name}").join(" ")
  run_command("--rate 100 --deliveries deliveries.csv {keep} {arguments}", input: sheet)
}
