import ./samples { day }

const header = "transaction_id,delivery_date\n"

fn summary(text: Str) -> Text {
  deliveries = parse(text, day("2026-07-01")) catch e { return "{e}" }
  deliveries
    .map((id, delivery) => match delivery {
      :on(date) => "{id}|{date}"
      :at_sale => "{id}|at sale"
    })
    .join(" ")
}

test "each id has its date, whatever the other columns, their order and the spaces" {
  sheet = "\u{feff}carrier, delivery_date ,carrier,transaction_id\r\n"
    + "post, 2026-03-15 ,, t1\r\n,,,\r\n, \"at sale\" ,,T1\r\n,2026-03-16 00:00:00,,01"
  expect summary(sheet) == "t1|2026-03-15 T1|at sale 01|2026-03-16"
  expect summary(header) == ""
}

test "the file needs both columns, once each" {
  expect summary(each("", "transaction_id\n", "t1,2026-03-15\n")).ends_with("on line 1")
  expect summary("delivery_date,{header}") == "two columns have the same name, on line 1"
}

test "a blank id is refused" {
  expect summary("{header} ,at sale\n") == "transaction_id: can't be blank, on line 2"
}

test "a value that's neither form is refused" {
  expect summary(
    "{header}t1,{each("", "At sale", "2026-02-30", "03/04/2026", "\"\n2026-03-15\"")}\n"
  ) == `delivery_date: must be a date, such as 2026-01-02, or "at sale", on line 2`
}

test "a date may be tomorrow, but no later" {
  expect summary("{header}t1,2026-07-02\n") == "t1|2026-07-02"
  expect summary("{header}t1,2026-07-03\n")
    == "delivery_date: can't be later than tomorrow, on line 2"
}

test "an id may repeat its value, but can't have another" {
  expect summary("{header}t1,2026-03-15\nt2,at sale\nt1, 2026-03-15 00:00:00\nt2,at sale\n")
    == "t1|2026-03-15 t2|at sale"
  expect summary("{header}t1,2026-03-15\nt2,at sale\nt1,{each("2026-03-16", "at sale")}\n")
    == "delivery_date: differs from an earlier one for the same transaction, on line 4"
}

test "the line at fault counts blank lines, empty rows and the lines of a note" {
  sheet = "note,{header}\n,,\n\"Called.\nNo reply.\",t1,at sale\n\"Left\noutside.\",t2,soon"
  expect summary(sheet.replace("\n", each("\n", "\r\n"))).ends_with("on line 6")
}

test "two stray quotes can't give one transaction another's date" {
  sheet = "transaction_id,note,delivery_date\nt1,\"box was empty,{each("2026-03-15", "at sale")}\n"
    + "t2,screen is 15\",2026-03-20\n"
  expect summary(sheet)
    == "a quote may be stray, since several lines look like deliveries"
      + " in the row that begins on line 2"
}
