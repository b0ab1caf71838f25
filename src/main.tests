// These tests run the real main against a fake acquirer, on a simulated network and clock. This
// file has the set-up and the main job, and scenes/ has a file for each other subject.
import time
import server/scenarios {
  CommandResult, FakeResponse, PeerRequest, Peers, move_clock, peer_address, run_command, set_peer,
  start_command, write_file,
}
import ./fake_acquirer { Answer }

with scenarios
with Peers = Server {}

// ## The server

// A scene's server has no say in its connections, and `answer` sets any Retry-After.
pub type SceneAnswer = Answer
  where it is not :reset | :cut_in_headers | :cut_in_body | :stalled_in_body | :asks_to_wait

pub data Script {
  path: Text,
  answer: SceneAnswer,
  delay: Duration = 0s,
  retry_after: Int? = none,
  is_once: Bool = false,
}

fn Script.response(self, path: Str) -> FakeResponse {
  if @answer is :silent { return FakeResponse { delay_ms: 1h.ms() } }

  (status, body) = @answer.response(path) else (0, "")  // A status of 0 drops the connection.
  var headers = List<(Text, Text)>()
  if @retry_after is some(seconds) { headers.push(("retry-after", "{seconds}")) }
  FakeResponse { status, headers, body, delay_ms: @delay.ms() }
}

pub shared type Server { pub requests: List<PeerRequest> = [], pub scripts: List<Script> = [] }

fn path_of(request: PeerRequest) -> Text { "/" + request.route[1..].join("/") }

pub Server is Peers {
  fn respond(edit self, request: PeerRequest) -> FakeResponse {
    @requests.push(request)
    path = path_of(request)
    at = @scripts.find_where(script => path.starts_with(script.path))
      else return Script { path, answer: :healthy }.response(path)
    response = @scripts[at].response(path)
    if @scripts[at].is_once { @scripts.remove(at) }
    response
  }
}

// Has the server give this answer for every path that begins with `path`, unless an earlier call
// covers it. The rest get what fake_acquirer has.
pub fn answer(
  path: Str,
  given: SceneAnswer,
  delay: Duration = 0s,
  retry_after: Int? = none,
  is_once: Bool = false,
) {
  Peers.scripts.push(Script { path, answer: given, delay, retry_after, is_once })
}

// Takes back what `answer` said of this path.
pub fn end_answer(path: Str) { Peers.scripts.retain(script => script.path != path) }

pub fn requested_paths() -> List<Text> { Peers.requests.map(path_of) }

// ## Running the program

pub fn with_tool(scene: fn()) {
  variables: [Str] = ["ACQUIRER_URL={peer_address("acquirer")}"]
  scenarios.run(main, autostart: false, settings: variables, scene)
}

pub fn set_clock(timestamp: Str) {
  moment = time.parse(timestamp) else panic("a test's time is valid")

  // The clock moves by whole milliseconds, and mustn't stop just short of a midnight.
  move_clock(Duration.from_ms((moment - Clock.now()).micros().ceil_div(1000)))
}

pub const batch_header = "transaction_id,reason_code,filing_date\n"
pub const noted_header = "transaction_id,reason_code,filing_date,note"
pub const deliveries_header = "transaction_id,delivery_date\n"
pub const report_header = "transaction_id,reason_code,filing_date,decision,days,deadline,reason\n"

pub fn screen(rows: Str, arguments: Str = "") -> CommandResult {
  run_command("{arguments} --rate 100", input: "{batch_header}{rows}")
}

pub fn filings_of(ids: Str) -> Text { ids.words().map(id => "{id},13.1,2026-04-14\n").join("") }

// Each row of a report begins with its row of the batch.
pub fn batch_rows_of(rows: Str) -> Text {
  rows.lines().map(row => row.split(',').list()[..3].join(",")).join("\n")
}

const sample_report = """
  early,10.4,2026-03-02,accepted,,,
  early,10.4,2026-03-03,rejected,61,2026-03-02,late from the transaction on 2026-01-01
  t2,13.1,2026-04-14,accepted,,,
  t2,13.1,2026-04-15,rejected,31,2026-04-14,late from the delivery on 2026-03-15
  undelivered,13.1,2026-12-01,held,,,no delivery record
  undelivered,10.4,2026-12-01,held,,,no delivery record
  unknown,10.4,2026-03-02,held,,,no authorization record
  early,99,2026-03-02,held,,,no rule for this reason code
  t2,10.4,2026-01-31,held,,,filed before the transaction date
  """

pub fn sample_rows() -> Text { batch_rows_of(sample_report) }

// ## Listing a batch

test "each chargeback is listed with its decision, from a file or from standard input" {
  with_tool(() => {
    expected = CommandResult { stdout: "{report_header}{sample_report}\n" }
    write_file("batch.csv", "{batch_header}{sample_rows()}")
    expect screen("", "batch.csv") == expected
    expect screen(sample_rows(), each("", "-")) == expected
    expect screen("") == CommandResult { stdout: report_header }
  })
}

test "a real note may span lines" {
  with_tool(() => {
    note = "\"Called twice.\nNo reply, so filed.\""
    sheet = each(
      "{noted_header}\nt1,13.1,2026-03-20,{note}\nt2,13.1,2026-04-15,\n",
      "note,{batch_header}{note},t1,13.1,2026-03-20\n,t2,13.1,2026-04-15\n",
    )
    expect run_command("--rate 20", input: sheet) == CommandResult {
      stdout: report_header
        + "t1,13.1,2026-03-20,accepted,,,\n"
        + "t2,13.1,2026-04-15,rejected,31,2026-04-14,late from the delivery on 2026-03-15\n",
    }
  })
}

test "a row of spaces is skipped, in the batch and in the deliveries" {
  with_tool(() => {
    answer("/transactions/t3/delivery", :missing)
    write_file("d.csv", "{deliveries_header}\" \", \nt3,2026-03-15\n")
    expect screen("t1,13.1,2026-04-14\n, ,\nt3,13.1,2026-04-14\n", "--deliveries d.csv")
      == CommandResult {
        stdout: report_header
          + "t1,13.1,2026-04-14,accepted,,,\n"
          + "t3,13.1,2026-04-14,accepted,,,supplied delivery 2026-03-15\n",
      }
  })
}

test "the run stops if nobody reads the report" {
  with_tool(() => {
    write_file("batch.csv", "{batch_header}{sample_rows()}")
    process = start_command("--rate 100 batch.csv")
    process.close_output()
    expect process.wait_for_exit(1m) == 3 and Peers.requests.is_empty()
  })
}

// ## Failed lookups

test "a failed lookup holds its chargeback, and the rest are screened" {
  with_tool(() => {
    answer("/transactions/t1/delivery", :unavailable)
    run = screen("t1,13.1,2026-12-01\nt2,13.1,2026-04-14")
    expect run == CommandResult {
      exit_code: 1,
      stdout: report_header
        + "t1,13.1,2026-12-01,held,,,can't get the delivery record: the peer responded with 503\n"
        + "t2,13.1,2026-04-14,accepted,,,\n",
      stderr: "screen-chargebacks: 1 of 2 held because a lookup failed\n",
    }
  })
}

test "once a record has failed, the other only gets a first try, and doesn't change the reason" {
  with_tool(() => {
    (forbidden, other) = each(("authorization", "delivery"), ("delivery", "authorization"))
    answer("/transactions/t1/{forbidden}", :forbidden)
    answer("/transactions/t1/{other}", each(Answer.silent, :bad_gateway), retry_after: 3600)
    run = run_command("--rate {each(100, 2, 1)}", input: batch_header + filings_of("t1"))
    paths = requested_paths()
    at = paths.find("/transactions/t1/{forbidden}") else panic("each record is asked for")
    expect paths[at + 1..].size == if paths[..at].has("/transactions/t1/{other}") { 0 } else { 1 }
    expect run.exit_code == 1 and Clock.now() - Peers.requests[at].at < 15s
    expect run.stdout.ends_with(",can't get the {forbidden} record: the peer refused it: 403\n")
  })
}

test "whatever fails, each chargeback gets its right decision or is held" {
  with_tool(() => {
    set_peer("acquirer", :flaky(30))
    run = simulate(() => screen(sample_rows()))
    lines = run.stdout.lines()
    rows = lines.last_items(max(lines.size - 1, 0))
    for i, row in rows {
      expect row == sample_report.lines()[i]
        or (row.starts_with("{sample_rows().lines()[i]},held,,,")
          and row.contains("can't get the "))
    }

    // The simulation can also end the program by a signal, which leaves only the rows above, or
    // fail standard input or output, which has to be reported.
    if run.exit_code is 137 | 143 { return }
    if run.stderr.contains(`"standard input"`) {
      expect run.exit_code == 2 and run.stdout == ""
    } else if run.stderr.contains(`the report is incomplete: "standard output"`) {
      expect run.exit_code == 3
    } else {
      expect rows.size == sample_report.lines().size
      expect run.exit_code == if run.stdout.contains("can't get the ") { 1 } else { 0 }
    }
  })
}

// ## The cache

test "the cache saves requests, and changes no decision" {
  with_tool(() => {
    (size, requests) = each(("16M", 3 + 4 * 2), ("0", 9 + 8 * 2))
    run = screen(sample_rows(), "--cache-size {size}")
    expect run == CommandResult { stdout: "{report_header}{sample_report}\n" }
    expect Peers.requests.size == requests
  })
}

// Each of these transactions is disputed twice, and all of them come up once before any comes up
// again. So no record is reused unless the cache has room for them all, which takes about 11K.
test "the cache has no more room than --cache-size gives it" {
  with_tool(() => {
    (size, requests) = each(("8K", 1 + 50 * 2), ("16K", 1 + 25 * 2))
    rows = List.filled_by(50, i => "sale{i % 25},13.1,2026-03-02").join("\n")
    expect screen(rows, "--cache-size {size}").exit_code == 0
    expect Peers.requests.size == requests
  })
}
