// Copying the batch's columns into the report with --keep.
import csv
import server/scenarios { CommandResult, Peers, run_command, write_file }
import ../main {
  Server, answer, deliveries_header, noted_header, report_header, requested_paths, set_clock,
  with_tool,
}
import ./drawn_batches { Cases, Keeping, screen_cases, screening_time }

with scenarios
with Peers = Server {}

fn header_with(names: Str) -> Text { report_header.replace("\n", ",{names}\n") }

const batch_with_cases = """
  case,transaction_id, merchant ,reason_code,filing_date,amount,note
  007,t1,Acme,13.1,2026-04-14,12.50,x
  008,t2,"Smith, Jones",13.1,2026-04-15, 80.00 ,x
  ,,,,,,
  009,t3,,13.1,2026-04-15,5.00,x
  010,t1,Acme,13.1,2026-04-14,3.10,x
  011,t4,Birch,13.1,2062-04-15,1.00,x
  """

const report_with_cases = """
  transaction_id,reason_code,filing_date,decision,days,deadline,reason,merchant,case,amount
  t1,13.1,2026-04-14,accepted,,,,Acme,007,12.50
  t2,13.1,2026-04-15,rejected,31,2026-04-14,late from the delivery on 2026-03-15,"Smith, Jones",008,80.00
  t3,13.1,2026-04-15,held,,,no delivery record,,009,5.00
  t1,13.1,2026-04-14,accepted,,,,Acme,010,3.10
  t4,13.1,2062-04-15,held,,,filed in the future,Birch,011,1.00
  """

const keep_three = "--rate 20 --keep merchant --keep case --keep amount"

test "each row has its own kept cells, in the order given, for no more requests" {
  with_tool(() => {
    answer("/transactions/t3/delivery", :missing)
    expect run_command(keep_three, input: batch_with_cases)
      == CommandResult { stdout: "{report_with_cases}\n" }
    expect Peers.requests.size == 7

    expect run_command("--rate 20", input: batch_with_cases).exit_code == 0
    expect requested_paths()[..7].sorted() == requested_paths()[7..].sorted()
  })
}

test "a kept note can't add a row or run as a formula" {
  with_tool(() => {
    rows = "t1,13.1,2026-04-14,\"Called twice.\nNo reply.\"\nt2,13.1,2026-04-14,=1+1\n"
    expect run_command("--rate 20 --keep note", input: "{noted_header}\n{rows}") == CommandResult {
      stdout: header_with("note")
        + "t1,13.1,2026-04-14,accepted,,,,Called twice.\u{fffd}No reply.\n"
        + `"t2","13.1","2026-04-14","accepted","","","","'=1+1"`
        + "\n",
    }
  })
}

test "a batch with no chargebacks still gets the kept names" {
  with_tool(() => {
    expect run_command("--rate 20 --keep note", input: "{noted_header}\n")
      == CommandResult { stdout: header_with("note") }
    expect Peers.requests.is_empty()
  })
}

test "a second pass takes its kept cells from the batch, and not from the earlier report" {
  with_tool(() => {
    answer("/transactions/t3/delivery", :missing)
    write_file("report.csv", "{report_with_cases}\n")
    write_file("deliveries.csv", "{deliveries_header}t3,2026-03-15\n")
    arguments = "{keep_three} --resume report.csv --deliveries deliveries.csv"
    expected = report_with_cases.replace(
      "held,,,no delivery record",
      "rejected,31,2026-04-14,late from the delivery on 2026-03-15; supplied delivery 2026-03-15",
    )
    expect run_command(arguments, input: batch_with_cases.replace("Acme", "Elm"))
      == CommandResult { stdout: "{expected.replace("Acme", "Elm")}\n" }
    expect Peers.requests.size == 3
  })
}

test "keeping columns only adds each row's own cells, whatever its decision" (
  cases: Cases,
  has_outage: Bool,
) {
  with_tool(() => {
    set_clock(screening_time)
    if has_outage { answer("/reason-codes/13.1", :forbidden) }

    plain = screen_cases(cases, :later, :nothing)
    asked = requested_paths().sorted()
    Peers.requests.clear()
    run = screen_cases(cases, :later, :both)
    expect run.exit_code == plain.exit_code and run.stderr == plain.stderr
    expect requested_paths().sorted() == asked

    var expected = csv.rows(plain.stdout, ',')
    expected[0].append(["note", "case"])
    for number, row in cases { expected[1 + number].append([row.note.shown, "{number}"]) }
    expect csv.rows(run.stdout, ',') == expected
  })
}

// The first pass has the rows in another order, so its cases differ too.
test "resuming prints what a fresh run does, whichever columns either pass keeps" (
  cases: Cases,
  keeping: [Keeping; 2],
) {
  with_tool(() => {
    set_clock(screening_time)
    write_file("report.csv", screen_cases(cases.reversed(), :later, keeping[0]).stdout)
    fresh = screen_cases(cases, :later, keeping[1])
    expect fresh.exit_code == 0
    expect screen_cases(cases, :later, keeping[1], "--resume report.csv") == fresh
  })
}
