// These tests run the real main against a fake acquirer, on a simulated network and clock. This
// file has the set-up and the main job, and scenes/ has a file for each other subject.
import csv
import time
import server/scenarios {
  CommandResult, FakeResponse, PeerRequest, Peers, move_clock, peer_address, run_command, set_peer,
  start_command, write_file,
}
import ./fake_acquirer { Answer }

with scenarios
with Peers = Server {}

// ## The server

// A scene's server has no say in its connections, and `answer` sets any Retry-After.
pub type SceneAnswer = Answer
  where it is not :reset | :cut_in_headers | :cut_in_body | :stalled_in_body | :asks_to_wait

pub data Script {
  path: Text,
  answer: SceneAnswer,
  delay: Duration = 0s,
  retry_after: Int? = none,
  is_once: Bool = false,
}

fn Script.response(self, path: Str) -> FakeResponse {
  if @answer is :silent { return FakeResponse { delay_ms: 1h.ms() } }

  (status, body) = @answer.response(path) else (0, "")  // A status of 0 drops the connection.
  var headers = List<(Text, Text)>()
  if @retry_after is some(seconds) { headers.push(("retry-after", "{seconds}")) }
  FakeResponse { status, headers, body, delay_ms: @delay.ms() }
}

pub shared type Server { pub requests: List<PeerRequest> = [], pub scripts: List<Script> = [] }

fn path_of(request: PeerRequest) -> Text { "/" + request.route[1..].join("/") }

pub Server is Peers {
  fn respond(edit self, request: PeerRequest) -> FakeResponse {
    @requests.push(request)
    path = path_of(request)
    at = @scripts.find_where(script => path.starts_with(script.path))
      else return Script { path, answer: :healthy }.response(path)
    response = @scripts[at].response(path)
    if @scripts[at].is_once { @scripts.remove(at) }
    response
  }
}

// Has the server give this answer for every path that begins with `path`, unless an earlier call
// covers it. The rest get what fake_acquirer has.
pub fn answer(
  path: Str,
  given: SceneAnswer,
  delay: Duration = 0s,
  retry_after: Int? = none,
  is_once: Bool = false,
) {
  Peers.scripts.push(Script { path, answer: given, delay, retry_after, is_once })
}

// Takes back what `answer` said of this path.
pub fn end_answer(path: Str) { Peers.scripts.retain(script => script.path != path) }

pub fn requested_paths() -> List<Text> { Peers.requests.map(path_of) }

// ## Running the program

pub fn with_tool(scene: fn()) {
  variables: [Str] = ["ACQUIRER_URL={peer_address("acquirer")}"]
  scenarios.run(main, autostart: false, settings: variables, scene)
}

pub fn set_clock(timestamp: Str) {
  moment = time.parse(timestamp) else panic("a test's time is valid")

  // The clock moves by whole milliseconds, and mustn't stop just short of a midnight.
  move_clock(Duration.from_ms((moment - Clock.now()).micros().ceil_div(1000)))
}

pub const batch_header = "transaction_id,reason_code,filing_date\n"
pub const noted_header = "transaction_id,reason_code,filing_date,note"
pub const deliveries_header = "transaction_id,delivery_date\n"
pub const report_header = "transaction_id,reason_code,filing_date,decision,days,deadline,reason\n"

pub fn screen(rows: Str, arguments: Str = "") -> CommandResult {
  run_command("{arguments} --rate 100", input: "{batch_header}{rows}")
}

pub fn filings_of(ids: Str) -> Text { ids.words().map(id => "{id},13.1,2026-04-14\n").join("") }

// Each row of a report begins with its row of the batch.
pub fn batch_rows_of(rows: Str) -> Text {
  rows.lines().map(row => row.split(',').list()[..3].join(",")).join("\n")
}

const sample_report = """
  early,10.4,2026-03-02,accepted,,,
  early,10.4,2026-03-03,rejected,61,2026-03-02,late from the transaction on 2026-01-01
  t2,13.1,2026-04-14,accepted,,,
  t2,13.1,2026-04-15,rejected,31,2026-04-14,late from the delivery on 2026-03-15
  undelivered,13.1,2026-12-01,held,,,no delivery record
  undelivered,10.4,2026-12-01,held,,,no delivery record
  unknown,10.4,2026-03-02,held,,,no authorization record
  early,99,2026-03-02,held,,,no rule for this reason code
  t2,10.4,2026-01-31,held,,,filed before the transaction date
  """

pub fn sample_rows() -> Text { batch_rows_of(sample_report) }

// ## Listing a batch

test "each chargeback is listed with its decision, from a file or from standard input" {
  with_tool(() => {
    expected = CommandResult { stdout: "{report_header}{sample_report}\n" }
    write_file("batch.csv", "{batch_header}{sample_rows()}")
    expect screen("", "batch.csv") == expected
    expect screen(sample_rows(), each("", "-")) == expected
    expect screen("") == CommandResult { stdout: report_header }
  })
}

test "a real note may span lines" {
  with_tool(() => {
    note = "\"Called twice.\nNo reply, so filed.\""
    sheet = each(
      "{noted_header}\nt1,13.1,2026-03-20,{note}\nt2,13.1,2026-04-15,\n",
      "note,{batch_header}{note},t1,13.1,2026-03-20\n,t2,13.1,2026-04-15\n",
    )
    expect run_command("--rate 20", input: sheet) == CommandResult {
      stdout: report_header
        + "t1,13.1,2026-03-20,accepted,,,\n"
        + "t2,13.1,2026-04-15,rejected,31,2026-04-14,late from the delivery on 2026-03-15\n",
    }
  })
}

test "a row of spaces is skipped, in the batch and in the deliveries" {
  with_tool(() => {
    answer("/transactions/t3/delivery", :missing)
    write_file("d.csv", "{deliveries_header}\" \", \nt3,2026-03-15\n")
    expect screen("t1,13.1,2026-04-14\n, ,\nt3,13.1,2026-04-14\n", "--deliveries d.csv")
      == CommandResult {
        stdout: report_header
          + "t1,13.1,2026-04-14,accepted,,,\n"
          + "t3,13.1,2026-04-14,accepted,,,supplied delivery 2026-03-15\n",
      }
  })
}

test "the run stops if nobody reads the report" {
  with_tool(() => {
    write_file("batch.csv", "{batch_header}{sample_rows()}")
    process = start_command("--rate 100 batch.csv")
    process.close_output()
    expect process.wait_for_exit(1m) == 3 and Peers.requests.is_empty()
  })
}

// ## Failed lookups

test "a failed lookup holds its chargeback, and the rest are screened" {
  with_tool(() => {
    answer("/transactions/t1/delivery", :unavailable)
    run = screen("t1,13.1,2026-12-01\nt2,13.1,2026-04-14")
    expect run == CommandResult {
      exit_code: 1,
      stdout: report_header
        + "t1,13.1,2026-12-01,held,,,can't get the delivery record: the peer responded with 503\n"
        + "t2,13.1,2026-04-14,accepted,,,\n",
      stderr: "screen-chargebacks: 1 of 2 held because a lookup failed\n",
    }
  })
}

test "once a record has failed, the other only gets a first try, and doesn't change the reason" {
  with_tool(() => {
    (forbidden, other) = each(("authorization", "delivery"), ("delivery", "authorization"))
    answer("/transactions/t1/{forbidden}", :forbidden)
    answer("/transactions/t1/{other}", each(Answer.silent, :bad_gateway), retry_after: 3600)
    run = run_command("--rate {each(100, 2, 1)}", input: batch_header + filings_of("t1"))
    paths = requested_paths()
    at = paths.find("/transactions/t1/{forbidden}") else panic("each record is asked for")
    expect paths[at + 1..].size == if paths[..at].has("/transactions/t1/{other}") { 0 } else { 1 }
    expect run.exit_code == 1 and Clock.now() - Peers.requests[at].at < 15s
    expect run.stdout.ends_with(",can't get the {forbidden} record: the peer refused it: 403\n")
  })
}

test "whatever fails, each chargeback gets its right decision or is held" {
  with_tool(() => {
    set_peer("acquirer", :flaky(30))
    run = simulate(() => screen(sample_rows()))
    lines = run.stdout.lines()
    rows = lines.last_items(max(lines.size - 1, 0))
    for i, row in rows {
      expect row == sample_report.lines()[i]
        or (row.starts_with("{sample_rows().lines()[i]},held,,,")
          and row.contains("can't get the "))
    }

    // The simulation can also end the program by a signal, which leaves only the rows above, or
    // fail standard input or output, which has to be reported.
    if run.exit_code is 137 | 143 { return }
    if run.stderr.contains(`"standard input"`) {
      expect run.exit_code == 2 and run.stdout == ""
    } else if run.stderr.contains(`the report is incomplete: "standard output"`) {
      expect run.exit_code == 3
    } else {
      expect rows.size == sample_report.lines().size
      expect run.exit_code == if run.stdout.contains("can't get the ") { 1 } else { 0 }
    }
  })
}

// ## The cache

test "the cache saves requests, and changes no decision" {
  with_tool(() => {
    (size, requests) = each(("16M", 3 + 4 * 2), ("0", 9 + 8 * 2))
    run = screen(sample_rows(), "--cache-size {size}")
    expect run == CommandResult { stdout: "{report_header}{sample_report}\n" }
    expect Peers.requests.size == requests
  })
}

// Each of these transactions is disputed twice, and all of them come up once before any comes up
// again. So no record is reused unless the cache has room for them all, which takes about 11K.
test "the cache has no more room than --cache-size gives it" {
  with_tool(() => {
    (size, requests) = each(("8K", 1 + 50 * 2), ("16K", 1 + 25 * 2))
    rows = List.filled_by(50, i => "sale{i % 25},13.1,2026-03-02").join("\n")
    expect screen(rows, "--cache-size {size}").exit_code == 0
    expect Peers.requests.size == requests
  })
}

// ## Supplied deliveries

const sample_deliveries = """
  transaction_id,delivery_date
  t1,2026-04-01
  t2,2026-03-15
  t3,at sale
  t4,2026-01-31
  T5,2026-03-15
  t6,2026-03-15
  t7,2026-03-15
  """

const supplied_report = """
  t1,13.1,2026-04-15,rejected,31,2026-04-14,late from the delivery on 2026-03-15
  t2,13.1,2026-04-14,accepted,,,supplied delivery 2026-03-15
  t2,13.1,2026-04-15,rejected,31,2026-04-14,late from the delivery on 2026-03-15; supplied delivery 2026-03-15
  t2,11.3,2026-06-02,rejected,121,2026-06-01,late from the transaction on 2026-02-01; supplied delivery 2026-03-15
  t3,13.1,2026-03-04,rejected,31,2026-03-03,late from the delivery on 2026-02-01; supplied delivery 2026-02-01
  t3,11.3,2026-06-01,accepted,,,supplied delivery 2026-02-01
  t4,11.3,2026-04-15,held,,,supplied delivery is dated before the transaction
  t4,13.1,2026-01-20,held,,,filed before the transaction date
  t5,13.1,2026-04-15,held,,,no delivery record
  t6,13.1,2026-04-15,held,,,no authorization record
  t7,13.1,2026-04-15,held,,,can't get the delivery record: the peer responded with 500
  """

test "a supplied date is used just where the acquirer answers 404, cached or not" {
  with_tool(() => {
    for number in 2..=5 { answer("/transactions/t{number}/delivery", :missing) }
    answer("/transactions/t6/", :missing)
    answer("/transactions/t7/delivery", :server_error)
    write_file("deliveries.csv", sample_deliveries)
    arguments = "--deliveries deliveries.csv --cache-size {each("0", "16M")}"
    expect screen(batch_rows_of(supplied_report), arguments) == CommandResult {
      exit_code: 1,
      stdout: "{report_header}{supplied_report}\n",
      stderr: "screen-chargebacks: 1 of 11 held because a lookup failed\n",
    }
  })
}

// ## Resuming

const late_filing = "13.1,2026-04-15,rejected,31,2026-04-14,late from the delivery on 2026-03-15"

test "decisions are carried over into a batch that has changed, and the rest are screened" {
  with_tool(() => {
    earlier = """
      t1,13.1,2026-03-20,accepted,,,
      t2,13.1,2026-04-15,held,,,no delivery record
      t2,{late_filing}
      t3,13.1,2026-04-15,held,,,no delivery record
      t4,13.1,2026-04-15,accepted,,,
      t4,{late_filing}
      '-t5,13.1,2026-04-15,accepted,,,
      t6,13.1,2062-03-20,accepted,,,
      t7,13.1,2026-04-15,accepted,,,
      """
    expected = """
      t2,{late_filing}
      t7,{late_filing}
      t6,13.1,2062-03-20,held,,,filed in the future
      '-t5,{late_filing}
      t4,{late_filing}
      t3,{late_filing}
      t1,13.1,2026-03-20,accepted,,,
      t1,{late_filing}
      """
    write_file("report.csv", report_header + earlier)
    run = screen(batch_rows_of(expected).replace("'", ""), "--resume report.csv")

    // A row whose id has a mark is printed with each cell in quotes.
    expect csv.rows(run.stdout, ',') == csv.rows(report_header + expected, ',')
    expect run.exit_code == 0 and Peers.requests.size == 11
    expect requested_paths().filter_map(path => path.strip_suffix("/delivery")?.cut_last('/').1)
      == ["t7", "-t5", "t4", "t3", "t1"]
  })
}

test "a decision that used a supplied date is made again, on what's supplied now" {
  with_tool(() => {
    answer("/transactions/t2/delivery", :missing)
    write_file("report.csv", "{report_header}{supplied_report}\n")
    write_file("deliveries.csv", sample_deliveries.replace("t2,2026-03-15", "t2,2026-03-16"))
    (arguments, decision) = each(
      ("--deliveries deliveries.csv", "accepted,,,supplied delivery 2026-03-16"),
      ("", "held,,,no delivery record"),
    )
    expect screen("t1,13.1,2026-04-15\nt2,13.1,2026-04-15", "--resume report.csv {arguments}")
      == CommandResult {
        stdout: "{report_header}t1,{late_filing}\nt2,13.1,2026-04-15,{decision}\n",
      }

    expect not requested_paths().any(path => path.contains("t1"))
  })
}

table Id      | cell: Str {
  delivered   | "t1"
  undelivered | "unsent"
  unknown     | "unknown"
  formula     | "a;-b"
  lookalike   | "a;'-b"
}

table Code    | cell: Str {
  non_receipt | "13.1"
  from_sale   | "11.3"
  unknown     | "99"
}

table Filed | cell: Str {
  in_time   | "2026-04-14"
  late      | "2026-04-15"
  very_late | "2026-06-02"
  in_future | "2026-07-03"
}

table Supplied | rows: Str {
  nothing      | ""
  at_sale      | "t1,at sale\nunsent,at sale\n"
  later        | "unsent,2026-03-16\nunknown,2026-03-16\n"
}

table Note | written: Str            | shown: Str {
  blank    | " "                     | ""
  number   | " 007 "                 | "007"
  comma    | `"Smith, ""Jo"""`       | `Smith, "Jo"`
  lines    | "\"Called.\nNo reply\"" | "Called.\u{fffd}No reply"
  formula  | "=1+1"                  | "'=1+1"
}

table Keeping | names: List<Text> {
  nothing     | []
  one         | ["case"]
  both        | ["note", "case"]
}

data Case { id: Id, code: Code, filed: Filed, note: Note, follows_gap: Bool }
type Cases = List<Case> where it.size <= 6

// A row's case is its position in `cases`.
fn screen_cases(
  cases: [Case],
  supplied: Supplied,
  keeping: Keeping,
  arguments: Str = "",
) -> CommandResult {
  var sheet = "case,{noted_header}\n"
  for number, row in cases {
    if row.follows_gap { sheet.add(",,,,\n\n") }
    sheet.add("{number},{row.id.cell},{row.code.cell},{row.filed.cell},{row.note.written}\n")
  }

  write_file("deliveries.csv", deliveries_header + supplied.rows)
  keep = keeping.names.map(name => "--keep {name}").join(" ")
  run_command("--rate 100 --deliveries deliveries.csv {keep} {arguments}", input: sheet)
}

type BytesLost = Int where 0 <= it <= 100

// The first pass may have had another batch, other deliveries, failed lookups and an early end.
test "resuming from the program's own report prints what a fresh run does" (
  cases: Cases,
  is_in_first_batch: [Bool; 6],
  supplied: [Supplied; 2],
  has_outage: Bool,
  lost: BytesLost,
) {
  with_tool(() => {
    set_clock("2026-07-01T12:00:00Z")
    answer("/transactions/a;'-b/delivery", :missing)
    if has_outage { answer("/reason-codes/13.1", :forbidden) }

    var first_batch = List<Case>()
    for i, row in reverse cases {
      if is_in_first_batch[i] { first_batch.push(row) }
    }

    first = screen_cases(first_batch, supplied[0], :nothing).stdout
    write_file("report.csv", first.first_bytes(max(first.size - lost, report_header.size)))

    end_answer("/reason-codes/13.1")
    fresh = screen_cases(cases, supplied[1], :nothing)
    expect fresh.exit_code == 0
    expect screen_cases(cases, supplied[1], :nothing, "--resume report.csv") == fresh
  })
}

// ## Kept columns

fn header_with(names: Str) -> Text { report_header.replace("\n", ",{names}\n") }

const batch_with_cases = """
  case,transaction_id, merchant ,reason_code,filing_date,amount,note
  007,t1,Acme,13.1,2026-04-14,12.50,x
  008,t2,"Smith, Jones",13.1,2026-04-15, 80.00 ,x
  ,,,,,,
  009,t3,,13.1,2026-04-15,5.00,x
  010,t1,Acme,13.1,2026-04-14,3.10,x
  011,t4,Birch,13.1,2062-04-15,1.00,x
  """

const report_with_cases = """
  transaction_id,reason_code,filing_date,decision,days,deadline,reason,merchant,case,amount
  t1,13.1,2026-04-14,accepted,,,,Acme,007,12.50
  t2,13.1,2026-04-15,rejected,31,2026-04-14,late from the delivery on 2026-03-15,"Smith, Jones",008,80.00
  t3,13.1,2026-04-15,held,,,no delivery record,,009,5.00
  t1,13.1,2026-04-14,accepted,,,,Acme,010,3.10
  t4,13.1,2062-04-15,held,,,filed in the future,Birch,011,1.00
  """

const keep_three = "--rate 20 --keep merchant --keep case --keep amount"

test "each row has its own kept cells, in the order given, for no more requests" {
  with_tool(() => {
    answer("/transactions/t3/delivery", :missing)
    expect run_command(keep_three, input: batch_with_cases)
      == CommandResult { stdout: "{report_with_cases}\n" }
    expect Peers.requests.size == 7

    expect run_command("--rate 20", input: batch_with_cases).exit_code == 0
    expect requested_paths()[..7].sorted() == requested_paths()[7..].sorted()
  })
}

test "a kept note can't add a row or run as a formula" {
  with_tool(() => {
    rows = "t1,13.1,2026-04-14,\"Called twice.\nNo reply.\"\nt2,13.1,2026-04-14,=1+1\n"
    expect run_command("--rate 20 --keep note", input: "{noted_header}\n{rows}") == CommandResult {
      stdout: header_with("note")
        + "t1,13.1,2026-04-14,accepted,,,,Called twice.\u{fffd}No reply.\n"
        + `"t2","13.1","2026-04-14","accepted","","","","'=1+1"`
        + "\n",
    }
  })
}

test "a batch with no chargebacks still gets the kept names" {
  with_tool(() => {
    expect run_command("--rate 20 --keep note", input: "{noted_header}\n")
      == CommandResult { stdout: header_with("note") }
    expect Peers.requests.is_empty()
  })
}

test "a second pass takes its kept cells from the batch, and not from the earlier report" {
  with_tool(() => {
    answer("/transactions/t3/delivery", :missing)
    write_file("report.csv", "{report_with_cases}\n")
    write_file("deliveries.csv", "{deliveries_header}t3,2026-03-15\n")
    arguments = "{keep_three} --resume report.csv --deliveries deliveries.csv"
    expected = report_with_cases.replace(
      "held,,,no delivery record",
      "rejected,31,2026-04-14,late from the delivery on 2026-03-15; supplied delivery 2026-03-15",
    )
    expect run_command(arguments, input: batch_with_cases.replace("Acme", "Elm"))
      == CommandResult { stdout: "{expected.replace("Acme", "Elm")}\n" }
    expect Peers.requests.size == 3
  })
}

test "keeping columns only adds each row's own cells, whatever its decision" (
  cases: Cases,
  has_outage: Bool,
) {
  with_tool(() => {
    set_clock("2026-07-01T12:00:00Z")
    if has_outage { answer("/reason-codes/13.1", :forbidden) }

    plain = screen_cases(cases, :later, :nothing)
    asked = requested_paths().sorted()
    Peers.requests.clear()
    run = screen_cases(cases, :later, :both)
    expect run.exit_code == plain.exit_code and run.stderr == plain.stderr
    expect requested_paths().sorted() == asked

    var expected = csv.rows(plain.stdout, ',')
    expected[0].append(["note", "case"])
    for number, row in cases { expected[1 + number].append([row.note.shown, "{number}"]) }
    expect csv.rows(run.stdout, ',') == expected
  })
}

// The first pass has the rows in another order, so its cases differ too.
test "resuming prints what a fresh run does, whichever columns either pass keeps" (
  cases: Cases,
  keeping: [Keeping; 2],
) {
  with_tool(() => {
    set_clock("2026-07-01T12:00:00Z")
    write_file("report.csv", screen_cases(cases.reversed(), :later, keeping[0]).stdout)
    fresh = screen_cases(cases, :later, keeping[1])
    expect fresh.exit_code == 0
    expect screen_cases(cases, :later, keeping[1], "--resume report.csv") == fresh
  })
}
