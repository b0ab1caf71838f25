// Runs that are refused, with exit code 2, before anything is asked of the acquirer.
import server/scenarios { CommandResult, Peers, run_command, write_file }
import ../main {
  Server, batch_header, deliveries_header, noted_header, report_header, sample_rows, screen,
  with_tool,
}

with scenarios
with Peers = Server {}

fn refusal(message: Str) -> CommandResult {
  CommandResult { exit_code: 2, stderr: "screen-chargebacks: {message}\n" }
}

// ## Options and settings

test "nothing is screened if the batch or a setting is wrong" {
  with_tool(() => {
    expect screen("t1,10.4,2026-03-02\nt2,10.4,soon")
      == refusal("the batch is invalid: filing_date: must be a date, such as 2026-01-02, on line 3")
    write_file("binary", [u8(0xff)])
    expect screen("", "binary") == refusal("the batch isn't UTF-8")
    expect screen("", "missing.csv") == refusal(`"missing.csv": no such file or folder`)
    expect screen("", "ACQUIRER_URL=") == refusal("ACQUIRER_URL isn't set")
    expect screen("", "--cache-size lots")
      == refusal("--cache-size must be a size, such as 512K or 16M")
    expect Peers.requests.is_empty()
  })
}

test "the rate has to be given, and to allow a request" {
  with_tool(() => {
    (arguments, option) = each(
      ("", "--rate"),
      ("--per 1m", "--rate"),
      ("--rate 0", "--rate"),
      ("--rate 2.5", "--rate"),
      ("--rate 10 --per 0s", "--per"),
    )
    run = run_command(arguments, input: "{batch_header}t1,13.1,2026-04-14\n")
    expect run.exit_code == 2 and run.stdout == "" and run.stderr.contains(option)
    expect Peers.requests.is_empty()
  })
}

test "nothing is screened if a name to keep is wrong, whatever ACQUIRER_URL is" {
  with_tool(() => {
    (arguments, sheet, message) = each(
      (
        "--keep merchant",
        "transaction_id,reason_code,filing_date,Merchant\nt1,13.1,2026-04-15,Acme\n",
        `--keep "merchant": the batch has no column with this name`,
      ),
      (
        "--keep case --keep note",
        "note,transaction_id,reason_code,filing_date,case, note \nx,t1,13.1,2026-04-15,007,y\n",
        `--keep "note": the batch has more than one column with this name`,
      ),
      (
        "--keep reason",
        "transaction_id,reason_code,filing_date,reason\nt1,13.1,2026-04-15,goods not received\n",
        `--keep "reason": the report already has a column with this name`,
      ),
      (
        "--keep amount --keep case --keep amount",
        "transaction_id,reason_code,filing_date,case,amount\nt1,13.1,2026-04-15,007,12.50\n",
        `--keep "amount": this name is given twice`,
      ),
      (
        "--keep=",
        "transaction_id,reason_code,filing_date,\nt1,13.1,2026-04-15,x\n",
        `--keep "": a name can't be blank`,
      ),
    )
    expect run_command("{each("", "ACQUIRER_URL=")} --rate 20 {arguments}", input: sheet)
      == refusal(message)
    expect Peers.requests.is_empty()
  })
}

test "a second file of deliveries, or a second report, is refused" {
  with_tool(() => {
    write_file("a.csv", "{deliveries_header}t3,2026-03-15\n")
    write_file("b.csv", "{deliveries_header}t3,2026-02-02\n")
    write_file("first.csv", "{report_header}t1,13.1,2026-04-14,accepted,,,\n")
    (arguments, row, option) = each(
      ("--rate 20 --deliveries a.csv --deliveries b.csv", "t3,13.1,2026-04-14", "--deliveries"),
      ("--resume first.csv --rate 20 --resume=first.csv", "t1,13.1,2026-04-14", "--resume"),
    )
    run = run_command("{each("", "ACQUIRER_URL=")} {arguments}", input: "{batch_header}{row}\n")
    expect run.exit_code == 2 and run.stdout == "" and run.stderr.contains(option)
    expect Peers.requests.is_empty()
  })
}

table Option | name_and_value: (Str, Str) | is_file: Bool {
  deliveries | ("--deliveries", "a.csv")  | true
  resume     | ("--resume", "first.csv")  | true
  rate       | ("--rate", "20")           | false
  per        | ("--per", "2s")            | false
  cache_size | ("--cache-size", "1M")     | false
}

data Use { option: Option, is_joined: Bool }
type Uses = List<Use> where it.size <= 5

// The batch's file and its kept column are named like options, but aren't any.
test "every file that's named is used, or the run is refused" (uses: Uses) {
  with_tool(() => {
    write_file("a.csv", "{deliveries_header}unsent,2026-03-15\n")
    write_file("first.csv", "{report_header}unknown,13.1,2026-04-14,accepted,,,\n")
    write_file(
      "--resume",
      "--deliveries,{batch_header},unsent,13.1,2026-04-14\n,unknown,13.1,2026-04-14",
    )
    words = uses.map(use => {
      (name, value) = use.option.name_and_value
      "{name}{if use.is_joined { "=" } else { " " }}{value}"
    })

    run = run_command("--rate 100 --keep=--deliveries {words.join(" ")} -- --resume")
    repeated = Option.all.filter(option => {
      option.is_file and uses.count(use => use.option == option) > 1
    })

    if repeated.is_empty() {
      expect run.exit_code == 0
      expect run.stdout.count("accepted") == uses.count(use => use.option.is_file)
    } else {
      expect run.exit_code == 2 and run.stdout == "" and Peers.requests.is_empty()
      expect repeated.any(option => run.stderr.contains(option.name_and_value.0))
    }
  })
}

// ## The batch

test "a batch is refused if two stray quotes would hide chargebacks" {
  with_tool(() => {
    (sheet, line) = each(
      (
        "{noted_header}\nt1,13.1,2026-03-20,\"box was empty\nt2,13.1,2026-04-15,no reply\n"
          + "t3,13.1,2026-03-20,screen is 15\"\n",
        2,
      ),
      (
        "{noted_header}\r\nt1,13.1, 2026-03-20 , \"box was empty\r\n"
          + "t2,13.1, 2026-04-15 ,screen is 15\"\r\n",
        2,
      ),
      (
        "{noted_header}\nt1,13.1,2026-03-20,\"Called twice.\nNo reply.\"\n"
          + "t2,13.1,2026-04-15,\"\nt3,13.1,2026-03-20,\"\n",
        4,
      ),
      (
        "note,{batch_header}\"box was empty,t1,13.1,2026-03-20\n"
          + "screen is 15\",t2,13.1,2026-04-15\n",
        2,
      ),
    )
    expect run_command("--rate 20", input: sheet) == refusal(
      "the batch is invalid: a quote may be stray, since several lines look like chargebacks"
        + " in the row that begins on line {line}"
    )
    expect Peers.requests.is_empty()
  })
}

test "a line of spaces isn't a blank row, and nor is one above the header" {
  with_tool(() => {
    expect screen("t1,13.1,2026-04-15\n\n , ,\n   \nt2,13.1,2026-04-15\n") == refusal(
      "the batch is invalid: a row has a different number of cells than the header, on line 5"
    )
    expect run_command("--rate 20", input: " , , \n{batch_header}t1,13.1,2026-04-15\n") == refusal(
      "the batch is invalid: transaction_id: there's no column with this name"
        + " (no field matches ' ' or ' ' or ' '), on line 1"
    )
  })
}

test "an invalid row is reported before a column to keep that the batch lacks" {
  with_tool(() => {
    expect screen("t1,13.1,2026-04-15\nt2,13.1,03/04/2026\n", "--keep case")
      == refusal("the batch is invalid: filing_date: must be a date, such as 2026-01-02, on line 3")
  })
}

test "a fault after blank rows is reported on its own line" {
  with_tool(() => {
    sheet = "{noted_header}\nt1,13.1,2026-04-14,x\n, ,,\n\" \",\t,\"\", \n, , ,called twice\n"
    expect run_command("--rate 20", input: sheet)
      == refusal("the batch is invalid: transaction_id: can't be blank, on line 5")

    write_file(
      "d.csv",
      "transaction_id,delivery_date\r\n, \r\nt3,2026-03-15\r\n \t, \r\nt3,2026-03-16\r\n",
    )
    expect screen("t3,13.1,2026-04-14\n", "--deliveries d.csv") == refusal(
      "the --deliveries file is invalid: delivery_date: differs from an earlier one"
        + " for the same transaction, on line 5"
    )
  })
}

// ## The deliveries

test "nothing is screened if the deliveries are invalid, whatever ACQUIRER_URL is" {
  with_tool(() => {
    (sheet, problem) = each(
      (
        "delivery_date,carrier,transaction_id\n2026-03-15,post,t1\nat sale,,t2\n"
          + " 2026-03-15 ,post,t1\n2026-03-16,post,t1\n",
        "differs from an earlier one for the same transaction, on line 5",
      ),
      (
        "{deliveries_header}t1,2026-03-15\nt2,2062-03-15\n",
        "can't be later than tomorrow, on line 3",
      ),
      (
        "{deliveries_header}t1,2026-02-01\nt1,2026-02-01 00:00:00\nt1,at sale\n",
        "differs from an earlier one for the same transaction, on line 4",
      ),
    )
    write_file("deliveries.csv", sheet)
    expect screen("t1,13.1,2026-04-15", "{each("", "ACQUIRER_URL=")} --deliveries deliveries.csv")
      == refusal("the --deliveries file is invalid: delivery_date: {problem}")
    expect Peers.requests.is_empty()
  })
}

test "the deliveries are refused if two stray quotes would hide one" {
  with_tool(() => {
    write_file(
      "d.csv",
      "transaction_id,note,delivery_date\r\nt1,\"left outside,at sale\r\nt2,box is 15\",at sale\r\n",
    )
    expect screen("t1,13.1,2026-04-15\n", "--deliveries d.csv") == refusal(
      "the --deliveries file is invalid: a quote may be stray, since several lines look like"
        + " deliveries in the row that begins on line 2"
    )
  })
}

test "nothing is screened if the deliveries can't be read" {
  with_tool(() => {
    expect screen(sample_rows(), "--deliveries missing.csv")
      == refusal(`--deliveries: "missing.csv": no such file or folder`)
    write_file("binary", concat([deliveries_header, "t", [u8(0xff)], ",at sale\n"]))
    expect screen(sample_rows(), "--deliveries binary")
      == refusal("the --deliveries file is invalid: the data isn't valid UTF-8, on line 2")
    expect Peers.requests.is_empty()
  })
}

// ## The earlier report

test "nothing is screened if the earlier report is invalid or can't be read" {
  with_tool(() => {
    arguments = "{each("", "ACQUIRER_URL=")} --resume report.csv"
    expect screen("t1,13.1,2026-04-15", arguments)
      == refusal(`--resume: "report.csv": no such file or folder`)

    write_file(
      "report.csv",
      "{report_header}t2,13.1,2026-03-20,accepted,,,\n"
        + "t3,13.1,2026-04-15,rejected,31,2026-04-14,late from the delivery on 2026-03-15\n"
        + "t1,13.1,2026-04-15,rejected,13,2026-04-14,late from the delivery on 2026-03-15\n",
    )
    expect screen("t1,13.1,2026-04-15", arguments) == refusal(
      "the --resume file is invalid: days: doesn't match the rejection's dates, on line 4"
    )
    expect Peers.requests.is_empty()
  })
}

test "a time of midnight is refused in the earlier report, though the batch may have one" {
  with_tool(() => {
    write_file("r.csv", "{report_header}\nt1,13.1,2026-04-15 00:00:00,accepted,,,\n")
    expect screen("t1,13.1,2026-04-15 00:00:00\n", "--resume r.csv") == refusal(
      "the --resume file is invalid: filing_date: must be a date, such as 2026-01-02, on line 3"
    )
  })
}
