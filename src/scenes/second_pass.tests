// Finishing held chargebacks with --deliveries and --resume. timeouts.tests has the rows that time
// out again.
import csv
import server/scenarios { CommandResult, Peers, write_file }
import ../main {
  Server, answer, batch_rows_of, end_answer, report_header, requested_paths, screen, set_clock,
  with_tool,
}
import ./drawn_batches { Case, Cases, Supplied, screen_cases, screening_time }

with scenarios
with Peers = Server {}

// ## Supplied deliveries

const sample_deliveries = """
  transaction_id,delivery_date
  t1,2026-04-01
  t2,2026-03-15
  t3,at sale
  t4,2026-01-31
  T5,2026-03-15
  t6,2026-03-15
  t7,2026-03-15
  """

const supplied_report = """
  t1,13.1,2026-04-15,rejected,31,2026-04-14,late from the delivery on 2026-03-15
  t2,13.1,2026-04-14,accepted,,,supplied delivery 2026-03-15
  t2,13.1,2026-04-15,rejected,31,2026-04-14,late from the delivery on 2026-03-15; supplied delivery 2026-03-15
  t2,11.3,2026-06-02,rejected,121,2026-06-01,late from the transaction on 2026-02-01; supplied delivery 2026-03-15
  t3,13.1,2026-03-04,rejected,31,2026-03-03,late from the delivery on 2026-02-01; supplied delivery 2026-02-01
  t3,11.3,2026-06-01,accepted,,,supplied delivery 2026-02-01
  t4,11.3,2026-04-15,held,,,supplied delivery is dated before the transaction
  t4,13.1,2026-01-20,held,,,filed before the transaction date
  t5,13.1,2026-04-15,held,,,no delivery record
  t6,13.1,2026-04-15,held,,,no authorization record
  t7,13.1,2026-04-15,held,,,can't get the delivery record: the peer responded with 500
  """

test "a supplied date is used just where the acquirer answers 404, cached or not" {
  with_tool(() => {
    for number in 2..=5 { answer("/transactions/t{number}/delivery", :missing) }
    answer("/transactions/t6/", :missing)
    answer("/transactions/t7/delivery", :server_error)
    write_file("deliveries.csv", sample_deliveries)
    arguments = "--deliveries deliveries.csv --cache-size {each("0", "16M")}"
    expect screen(batch_rows_of(supplied_report), arguments) == CommandResult {
      exit_code: 1,
      stdout: "{report_header}{supplied_report}\n",
      stderr: "screen-chargebacks: 1 of 11 held because a lookup failed\n",
    }
  })
}

// ## Resuming

const late_filing = "13.1,2026-04-15,rejected,31,2026-04-14,late from the delivery on 2026-03-15"

test "decisions are carried over into a batch that has changed, and the rest are screened" {
  with_tool(() => {
    earlier = """
      t1,13.1,2026-03-20,accepted,,,
      t2,13.1,2026-04-15,held,,,no delivery record
      t2,{late_filing}
      t3,13.1,2026-04-15,held,,,no delivery record
      t4,13.1,2026-04-15,accepted,,,
      t4,{late_filing}
      '-t5,13.1,2026-04-15,accepted,,,
      t6,13.1,2062-03-20,accepted,,,
      t7,13.1,2026-04-15,accepted,,,
      """
    expected = """
      t2,{late_filing}
      t7,{late_filing}
      t6,13.1,2062-03-20,held,,,filed in the future
      '-t5,{late_filing}
      t4,{late_filing}
      t3,{late_filing}
      t1,13.1,2026-03-20,accepted,,,
      t1,{late_filing}
      """
    write_file("report.csv", report_header + earlier)
    run = screen(batch_rows_of(expected).replace("'", ""), "--resume report.csv")

    // A row whose id has a mark is printed with each cell in quotes.
    expect csv.rows(run.stdout, ',') == csv.rows(report_header + expected, ',')
    expect run.exit_code == 0 and Peers.requests.size == 11
    expect requested_paths().filter_map(path => path.strip_suffix("/delivery")?.cut_last('/').1)
      == ["t7", "-t5", "t4", "t3", "t1"]
  })
}

test "a decision that used a supplied date is made again, on what's supplied now" {
  with_tool(() => {
    answer("/transactions/t2/delivery", :missing)
    write_file("report.csv", "{report_header}{supplied_report}\n")
    write_file("deliveries.csv", sample_deliveries.replace("t2,2026-03-15", "t2,2026-03-16"))
    (arguments, decision) = each(
      ("--deliveries deliveries.csv", "accepted,,,supplied delivery 2026-03-16"),
      ("", "held,,,no delivery record"),
    )
    expect screen("t1,13.1,2026-04-15\nt2,13.1,2026-04-15", "--resume report.csv {arguments}")
      == CommandResult {
        stdout: "{report_header}t1,{late_filing}\nt2,13.1,2026-04-15,{decision}\n",
      }

    expect not requested_paths().any(path => path.contains("t1"))
  })
}

type BytesLost = Int where 0 <= it <= 100

// The first pass may have had another batch, other deliveries, failed lookups and an early end.
test "resuming from the program's own report prints what a fresh run does" (
  cases: Cases,
  is_in_first_batch: [Bool; 6],
  supplied: [Supplied; 2],
  has_outage: Bool,
  lost: BytesLost,
) {
  with_tool(() => {
    set_clock(screening_time)
    answer("/transactions/a;'-b/delivery", :missing)
    if has_outage { answer("/reason-codes/13.1", :forbidden) }

    var first_batch = List<Case>()
    for i, row in reverse cases {
      if is_in_first_batch[i] { first_batch.push(row) }
    }

    first = screen_cases(first_batch, supplied[0], :nothing).stdout
    write_file("report.csv", first.first_bytes(max(first.size - lost, report_header.size)))

    end_answer("/reason-codes/13.1")
    fresh = screen_cases(cases, supplied[1], :nothing)
    expect fresh.exit_code == 0
    expect screen_cases(cases, supplied[1], :nothing, "--resume report.csv") == fresh
  })
}
