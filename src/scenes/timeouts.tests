// Giving up on a server that stops answering.
import server/scenarios { CommandResult, Peers, run_command, write_file }
import ../main {
  Server, answer, batch_header, deliveries_header, end_answer, filings_of, report_header,
  requested_paths, screen, with_tool,
}

with scenarios
with Peers = Server {}

const not_looked_up = `held,,,"not looked up, because the acquirer stopped answering"`
const no_response = " record: no response arrived in time"

// Returns the ids of the rows that end in this way.
fn ids_ending(run: CommandResult, ending: Str) -> Text {
  run.stdout.lines().filter(row => row.ends_with(ending)).map(row => row.cut(',').0).join(" ")
}

test "after five timeouts in a row, the rest are held without a request" {
  with_tool(() => {
    answer("/transactions/t5/", :healthy)
    answer("/transactions/", :silent)
    rows = List.filled_by(12, i => "t{i + 1},13.1,2026-03-20")
    run = screen(rows.join("\n"))
    listed = run.stdout.lines()
    expect listed.size == 13
    for number in [1, 2, 3, 4, 6, 7, 8, 9, 10] {
      expect listed[number].starts_with("{rows[number - 1]},held,,,can't get the ")
      expect listed[number].ends_with(" record: no response arrived in time")
    }

    expect listed[5] == "{rows[4]},accepted,,,"
    expect listed[11..] == ["{rows[10]},{not_looked_up}", "{rows[11]},{not_looked_up}"]
    expect not requested_paths().any(path => path.contains("t11") or path.contains("t12"))
    expect run.exit_code == 1
    expect run.stderr.ends_with("screen-chargebacks: 11 of 12 held because a lookup failed\n")
  })
}

test "a row that's filed in the future starts the count again, with no request" {
  with_tool(() => {
    answer("/transactions/h", :silent)
    rows = filings_of("h1 h2 h3 h4") + "t1,13.1,2062-04-14\n" + filings_of("h5 h6 h7 h8 t2")
    run = run_command("--rate 20", input: batch_header + rows)
    expect ids_ending(run, no_response) == "h1 h2 h3 h4 h5 h6 h7 h8"
    expect ids_ending(run, "held,,,filed in the future") == "t1"
    expect ids_ending(run, "accepted,,,") == "t2"
    expect not requested_paths().any(path => path.contains("t1"))
    expect run.exit_code == 1
    expect run.stderr.ends_with("screen-chargebacks: 8 of 10 held because a lookup failed\n")
  })
}

// ## In a second pass

test "a carried row leaves the count of timeouts alone, and is carried even after giving up" {
  with_tool(() => {
    answer("/", :silent)
    rows = List.filled_by(14, i => "t{i + 1},13.1,2026-03-20")
    carried = List.filled_by(7, i => "{rows[2 * i]},accepted,,,")
    write_file("report.csv", "{report_header}{carried.join("\n")}\n")
    run = screen(rows.join("\n"), "--resume report.csv")
    timed_out = "held,,,can't get the rule: no response arrived in time"
    expected = List.filled_by(7, i => {
      "{carried[i]}\n{rows[2 * i + 1]},{if i < 5 { timed_out } else { not_looked_up }}\n"
    })

    expect run.stdout == report_header + expected.join("")
    expect run.exit_code == 1
    expect run.stderr.ends_with("screen-chargebacks: 7 of 14 held because a lookup failed\n")
  })
}

// Analysts have reports with these very words, so they have to be read as timeouts even if the
// program comes to use others.
const saved_timeouts = """
  h5,13.1,2026-04-14,held,,,"can't get the rule: it wasn't sent, because its timeout, or the time for connecting and the TLS handshake (Network.connect_timeout), ran out first: timed_out"
  h6,13.1,2026-04-14,held,,,can't get the authorization record: no response arrived in time
  h7,13.1,2026-04-14,held,,,"can't get the delivery record: the response was incomplete, because the call's timeout (10 s by default) ran out"
  """

test "each kind of timeout is recognized in a saved report" {
  with_tool(() => {
    answer("/transactions/h", :silent)
    write_file("report.csv", "{report_header}{saved_timeouts}\n")
    rows = filings_of("h1 h2 h3 h4 h5 h6 h7 t1")
    run = run_command("--rate 20 --resume report.csv", input: batch_header + rows)
    expect ids_ending(run, no_response) == "h1 h2 h3 h4 h5 h6 h7"
    for number in 1..=7 {
      expect requested_paths().has("/transactions/h{number}/delivery")
    }

    expect ids_ending(run, "accepted,,,") == "t1"
    expect run.exit_code == 1
    expect run.stderr.ends_with("screen-chargebacks: 7 of 8 held because a lookup failed\n")
  })
}

const scattered_ids = "h1 g1 h2 g2 h3 g3 h4 g4 h5 g5 t1 t3"

// The server never answers for h1 to h5, and has a passing fault for t1.
fn make_first_pass() {
  answer("/transactions/t3/delivery", :missing)
  answer("/transactions/h", :silent)
  answer("/transactions/t1/", :unavailable)
  first = screen(filings_of(scattered_ids))
  expect ids_ending(first, no_response) == "h1 h2 h3 h4 h5"
  expect ids_ending(first, "503") == "t1" and ids_ending(first, "no delivery record") == "t3"

  write_file("first.csv", first.stdout)
  end_answer("/transactions/t1/")
  Peers.requests.clear()
}

test "a second pass gets past five rows that time out again" {
  with_tool(() => {
    make_first_pass()
    write_file("deliveries.csv", "{deliveries_header}t3,2026-03-15\n")
    run = screen(filings_of(scattered_ids), "--resume first.csv --deliveries deliveries.csv")
    expect ids_ending(run, no_response) == "h1 h2 h3 h4 h5"
    expect ids_ending(run, "accepted,,,") == "g1 g2 g3 g4 g5 t1"
    expect ids_ending(run, "accepted,,,supplied delivery 2026-03-15") == "t3"
    expect not requested_paths().any(path => path.contains("/g"))
    expect run.exit_code == 1
    expect run.stderr.ends_with("screen-chargebacks: 5 of 12 held because a lookup failed\n")
  })
}

test "a second pass still gives up after five new timeouts" {
  with_tool(() => {
    make_first_pass()
    end_answer("/transactions/t3/delivery")
    answer("/transactions/", :silent)
    run = screen(filings_of("{scattered_ids} n1 n2 n3 n4"), "--resume first.csv")
    expect ids_ending(run, no_response) == "h1 h2 h3 h4 h5 t1 t3 n1 n2 n3"
    expect ids_ending(run, "accepted,,,") == "g1 g2 g3 g4 g5"
    expect ids_ending(run, not_looked_up) == "n4"
    expect not requested_paths().any(path => path.contains("/n4/"))
    expect run.exit_code == 1
  })
}
