// Dates that are impossible, and so hold a chargeback.
import server/scenarios { CommandResult, Peers, start_command, wait, write_file }
import ../main {
  Server, batch_header, batch_rows_of, deliveries_header, report_header, requested_paths, screen,
  set_clock, with_tool,
}
import ../samples { day, days_after }

with scenarios
with Peers = Server {}

// ## Filing dates in the future

const rows_around_tomorrow = "t1,13.1,2026-04-14\nt2,13.1,2026-04-15\nt3,99,2062-03-20"

test "a chargeback that's dated later than tomorrow is held, and needs no request" {
  with_tool(() => {
    set_clock("2026-04-13T23:59:00Z")
    expect screen(rows_around_tomorrow) == CommandResult {
      stdout: report_header
        + "t1,13.1,2026-04-14,accepted,,,\n"
        + "t2,13.1,2026-04-15,held,,,filed in the future\n"
        + "t3,99,2062-03-20,held,,,filed in the future\n",
    }

    expect requested_paths().sorted()
      == ["/reason-codes/13.1", "/transactions/t1/authorization", "/transactions/t1/delivery"]

    wait(2m)
    expect screen(rows_around_tomorrow).stdout.lines()[2]
      == "t2,13.1,2026-04-15,rejected,31,2026-04-14,late from the delivery on 2026-03-15"
  })
}

test "the date is the one when the run starts, even if the batch comes after midnight" {
  with_tool(() => {
    set_clock("2026-04-13T23:59:00Z")
    process = start_command("--rate 100")
    wait(2m)
    process.type_text("{batch_header}t2,13.1,2026-04-15\n")
    process.close_input()
    expect process.wait_for_exit(1m) == 0
    expect process.stdout() == "{report_header}t2,13.1,2026-04-15,held,,,filed in the future\n"
  })
}

type MinuteOfDay = Int where 0 <= it < 1440
type DaysAhead = Int where -3 <= it <= 20_000
data Filing { days_ahead: DaysAhead, has_rule: Bool }
type Filings = List<Filing> where it.size <= 4

test "a row is held as filed in the future, with no request, just if it's dated after tomorrow" (
  minute: MinuteOfDay,
  filings: Filings,
) {
  with_tool(() => {
    set_clock("2026-12-31T{(minute / 60).zero_pad(2)}:{(minute % 60).zero_pad(2)}:00Z")
    rows = List.filled_by(filings.size, i => {
      date = days_after(day("2026-12-31"), filings[i].days_ahead)
      "t{i},{if filings[i].has_rule { "13.1" } else { "99" }},{date}"
    })

    run = screen(rows.join("\n"))
    listed = run.stdout.lines()
    expect run.exit_code == 0 and listed.size == 1 + rows.size
    for i, filing in filings {
      is_future = filing.days_ahead > 1
      expect (listed[1 + i] == "{rows[i]},held,,,filed in the future") == is_future
      expect requested_paths().has("/transactions/t{i}/delivery")
        == (filing.has_rule and not is_future)
    }

    expect Peers.requests.is_empty() == filings.all(filing => filing.days_ahead > 1)
  })
}

// ## Delivery dates

const report_on_impossible_dates = """
  delivered-0001-01-01,13.1,2026-03-20,held,,,delivery is dated before the transaction
  delivered-0001-01-01,12.5,2026-03-20,rejected,47,2026-03-03,late from the transaction on 2026-02-01
  delivered-2026-01-31,13.1,2026-03-02,accepted,,,
  delivered-2026-01-31,13.1,2026-03-20,held,,,delivery is dated before the transaction
  delivered-9999-12-31,13.1,2026-02-20,held,,,delivery is dated in the future
  delivered-9999-12-31,13.1,2026-01-20,held,,,filed before the transaction date
  delivered-9999-12-31,12.5,2026-02-20,accepted,,,
  delivered-2026-07-02,13.1,2026-06-30,accepted,,,
  delivered-2026-07-03,13.1,2026-06-30,held,,,delivery is dated in the future
  """

test "an impossible delivery date holds a chargeback, even if another date is supplied" {
  with_tool(() => {
    set_clock("2026-07-01T12:00:00Z")
    write_file(
      "deliveries.csv",
      deliveries_header + "delivered-0001-01-01,2026-03-15\ndelivered-9999-12-31,2026-03-15\n",
    )
    arguments = each("", "--deliveries deliveries.csv")
    expect screen(batch_rows_of(report_on_impossible_dates), arguments)
      == CommandResult { stdout: "{report_header}{report_on_impossible_dates}\n" }
  })
}
