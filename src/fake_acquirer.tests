// The acquirer's server as tests see it: what it has, and a scripted peer that serves it.
import test_peers { Step, with_peers }

pub const url: Url = "http://acquirer:80"

// Each reason code, its window in days, and what that runs from.
const rules: List<(Text, Int, Text)> = [
  ("10.4", 60, "transaction"),
  ("11.3", 120, "transaction"),
  ("12.5", 30, "transaction"),
  ("13.1", 30, "delivery"),
]

// When a transaction was made, and when it was delivered. A date is empty if it has no such record.
// An id such as delivered-2026-01-31 gives its own delivery date.
table dates_of(id: Str) -> (Str, Str) {
  "early"             => ("2026-01-01", "2026-01-10")
  "undelivered"       => ("2026-01-01", "")
  "unsent"            => ("2026-02-01", "")
  "backdated"         => ("2026-02-01", "2026-01-21")
  "postdated"         => ("2026-02-01", "2027-01-02")
  "unknown" or "13.1" => ("", "")  // That id is spelled like a code, on purpose.
  else                => ("2026-02-01", id.strip_prefix("delivered-") else "2026-03-15")
}

// Returns the body that a healthy server sends for this path, or none for a 404.
fn body_at(path: Str) -> Text? {
  match path.split('/').list() {
    ["", "reason-codes", asked] => {
      (code, days, runs_from) = try rules.first_where(rule => rule.0 == asked)
      rule_body(code, days, runs_from)
    }
    ["", "transactions", id, "authorization"] if not dates_of(id).0.is_empty() => {
      "\{\"transaction_id\":\"{id}\",\"transaction_date\":\"{dates_of(id).0}\",\"amount\":950\}"
    }
    ["", "transactions", id, "delivery"] if not dates_of(id).1.is_empty() => {
      "\{\"transaction_id\":\"{id}\",\"delivery_date\":\"{dates_of(id).1}\"\}"
    }
    else => none
  }
}

pub fn rule_body(code: Str, days: Int, runs_from: Str) -> Text {
  "\{\"code\":\"{code}\",\"window_days\":{days},\"runs_from\":\"{runs_from}\"\}"
}

pub fn reply(status: Int, body: Str = "") -> List<Step> {
  test_peers.response_steps(1, status, body)
}

// The same, but the connection stays open for another request.
pub fn open_reply(status: Int, body: Str = "") -> List<Step> {
  raw_reply("HTTP/1.1 {status} Reply\r\ncontent-length: {body.size}\r\n\r\n{body}")
}

// Sends just this text, and leaves the connection open.
pub fn raw_reply(text: Str) -> List<Step> { [test_peers.send(1, text)] }

// Closes the connection without answering.
pub fn no_reply() -> List<Step> { [Step { action: :close }] }

pub fn reply_about(path: Str) -> List<Step> { Answer.healthy.steps(path) }

pub fn healthy_reply(request: Request) -> List<Step> { reply_about(request.path) }

// A refusal that asks for a wait.
pub fn busy_reply(status: Int, seconds: Int, closes: Bool = true) -> List<Step> {
  head = "HTTP/1.1 {status} Busy\r\nretry-after: {seconds}\r\ncontent-length: 0\r\n"
  raw_reply(if closes { "{head}connection: close\r\n\r\n" } else { "{head}\r\n" })
}

// The same reply, but `ms` later.
pub fn delayed(ms: Int, take steps: List<Step>) -> List<Step> {
  if not steps.is_empty() { steps[0].after_ms += ms }
  steps
}

// The ways that the server may treat a request. Those with a status are whole responses.
pub table Answer  | status: Int? | body: Str {
  healthy         | none         | ""
  unauthorized    | 401          | ""
  forbidden       | 403          | ""
  missing         | 404          | ""
  busy            | 429          | ""
  asks_to_wait    | 429          | ""
  server_error    | 500          | ""
  bad_gateway     | 502          | ""
  unavailable     | 503          | ""
  gateway_timeout | 504          | ""
  not_json        | 200          | "<html>"
  no_fields       | 200          | `{}`
  bad_date        | 200          | `{"transaction_id":"t1","delivery_date":"2026-02-30"}`
  dropped         | none         | ""
  reset           | none         | ""
  cut_in_headers  | none         | ""
  cut_in_body     | none         | ""
  stalled_in_body | none         | ""
  silent          | none         | ""
}

// The Retry-After of `:asks_to_wait`.
pub const wait_seconds = 4

// Returns the status and the body of the response, or none if there isn't a whole one.
pub fn Answer.response(self, path: Str) -> (Int, Text)? {
  if self is not :healthy { return (try @status, @body) }
  if body_at(path) is some(body) { (200, body) } else { (404, "") }
}

// `closes` says whether the connection is closed after a whole response.
pub fn Answer.steps(self, path: Str, closes: Bool = true) -> List<Step> {
  part_of_body = raw_reply("HTTP/1.1 200 OK\r\ncontent-length: 99\r\n\r\n\{")
  match self {
    :asks_to_wait => busy_reply(429, wait_seconds)
    :dropped => no_reply()
    :reset => [Step { action: :reset }]
    :cut_in_headers => raw_reply("HTTP/1.1 200 OK\r\ncontent-le") + no_reply()
    :cut_in_body => part_of_body + no_reply()
    :stalled_in_body => part_of_body
    :silent => []
    else => {
      (status, body) = @response(path) else panic("the others are whole responses")
      if closes { reply(status, body) } else { open_reply(status, body) }
    }
  }
}

// `number` counts all requests from 1, and `attempt` counts those for this path.
pub data Request { number: Int, attempt: Int, at_ms: Int, path: Text }
pub data Exchange<R> { result: R, requests: List<Request> }

pub fn Exchange.times(self) -> List<Int> { @requests.map(request => request.at_ms) }

// Runs `program` beside a server that answers each request with the steps from `script`.
// `connect_ms` says how long each connection takes to open, and its last item covers the rest.
pub fn serve<R: Owned>(
  script: fn(Request) -> List<Step>,
  program: concurrent fn() -> R,
  connect_ms: [Int] = [],
  time_limit: Duration = 1h,
) -> Exchange<R> {
  var requests = List<Request>()
  server = test_peers.Server { port: 80, dials: connect_ms.map(ms => :delay(ms)) }
  outcome = with_peers(time_limit, [server], [], (event, received) => {
    message = test_peers.read_http_message(edit received) else return []
    path = message.split(' ').get(1) else panic("a request has a path")
    attempt = 1 + requests.count(earlier => earlier.path == path)
    request = Request { number: requests.size + 1, attempt, at_ms: event.at_ms, path }
    requests.push(request)
    script(request)
  }, program)

  Exchange { result: take outcome.result else panic("the program ends in time"), requests }
}

// A script that gives the first requests these replies, and is healthy after that.
pub fn first_replies(request: Request, replies: [List<Step>]) -> List<Step> {
  replies.get(request.number - 1) else healthy_reply(request)
}
