import ./samples { IdSpelling, day, filing, spell }

test "an id can't add a cell or a row" {
  expect row(filing("a,b"), :accepted(none)) == "\"a,b\",13.1,2026-04-15,accepted,,,\n"
  expect row(filing("a\nb"), :accepted(none)).lines().size == 1
}

test "a spreadsheet won't run an id as a formula" {
  expect row(filing("=1+1"), :accepted(none)).contains("'=1+1")
}

test "an id can't send a command to a terminal" {
  expect row(filing("a\u{1b}[2J"), :accepted(none)) == "a\u{fffd}[2J,13.1,2026-04-15,accepted,,,\n"
}

test "a hold for a delivery before the sale says so" {
  expect row(filing("t1"), :held(:delivered_before_transaction))
    == "t1,13.1,2026-04-15,held,,,delivery is dated before the transaction\n"
}

test "a decision that used a supplied delivery says so" {
  date = day("2026-04-14")
  expect row(filing("t1"), :accepted(date))
    == "t1,13.1,2026-04-15,accepted,,,supplied delivery 2026-04-14\n"

  late = verdicts.Lateness { runs_from: :delivery, start: date, days: 1, deadline: date }
  expect row(filing("t1"), :rejected(late, date))
    == "t1,13.1,2026-04-15,rejected,1,2026-04-14,"
      + "late from the delivery on 2026-04-14; supplied delivery 2026-04-14\n"
}

test "the mark is inside the reason's quotes, if its row has them" {
  date = day("2026-04-14")
  expect row(filing("-t1"), :accepted(date))
    == `"'-t1","13.1","2026-04-15","accepted","","","supplied delivery 2026-04-14"` + "\n"
}

// ## Kept columns

test "kept columns follow the reason, as text" {
  expect header(["case", "paid, in EUR"])
    == "transaction_id,reason_code,filing_date,decision,days,deadline,reason,case,\"paid, in EUR\"\n"
  expect row(filing("t1"), :held(:no_delivery), ["007", "", "12.50"])
    == "t1,13.1,2026-04-15,held,,,no delivery record,007,,12.50\n"

  // A sign puts its whole row in quotes, as it does in an id, but a number gets no mark.
  expect row(filing("t1"), :accepted(none), ["-12.50"])
    == `"t1","13.1","2026-04-15","accepted","","","","-12.50"` + "\n"
}

test "the mark for a supplied delivery stays in the reason, whatever is around it" {
  date = day("2026-04-14")
  late = verdicts.Lateness { runs_from: :delivery, start: date, days: 1, deadline: date }
  expect row(filing("a,\"b\""), :rejected(late, date), ["007", "Smith, Jones"])
    == `"a,""b""",13.1,2026-04-15,rejected,1,2026-04-14,`
      + "late from the delivery on 2026-04-14; supplied delivery 2026-04-14,007,\"Smith, Jones\"\n"
  expect row(filing("t1"), :accepted(date), [""])
    == "t1,13.1,2026-04-15,accepted,,,supplied delivery 2026-04-14,\n"
  expect row(filing("t1"), :accepted(date), ["=1+1"])
    == `"t1","13.1","2026-04-15","accepted","","","supplied delivery 2026-04-14","'=1+1"` + "\n"
}

fn cells_of(text: Str) -> List<Text> {
  rows = csv.rows(text, ',')
  expect rows.size == 1
  rows[0]
}

test "kept cells and names are written as ids are, and leave the other cells alone" (
  spellings: [IdSpelling; 3],
  is_supplied: Bool,
) {
  texts = spellings.map(spelling => spell(spelling))
  (id, kept) = (texts[0], texts[1..])
  verdict = Verdict.accepted(if is_supplied { day("2026-04-14") } else { none })
  as_ids = kept.map(cell => cells_of(row(filing(cell), :accepted(none)))[0])
  expect cells_of(row(filing(id), verdict, kept)) == cells_of(row(filing(id), verdict)) + as_ids
  expect cells_of(header(kept)) == cells_of(header()) + as_ids
}
