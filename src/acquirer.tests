import client
import fake_net
import ./fake_acquirer {
  Answer, busy_reply, first_replies, healthy_reply, no_reply, open_reply, raw_reply, reply,
  reply_about, serve,
}

with fake_net, Http = client.new_pool(quiet: true)

const ten_a_second = Rate { requests: 10, period: 1s }

fn connect() -> Acquirer {
  at(fake_acquirer.url, ten_a_second) catch e { panic("the test's URL is valid: {e}") }
}

fn failure_text(failure: LookupFailure) -> Text { failure.message() else "unauthorized" }

fn look_up_rule(code: Str) -> Text {
  found = connect().rule(code) catch e { return failure_text(e) }
  if found is some(rule) { "{rule.window_days} days from {rule.runs_from.name}" } else { "no rule" }
}

fn look_up_records(id: Str) -> Text {
  records = connect().records(id) catch e { return failure_text(e) }
  [records.transaction_date, records.delivery_date]
    .map(known => if known is some(date) { "{date}" } else { "none" })
    .join(" ")
}

test "a rule is fetched by its code" {
  expect serve(healthy_reply, () => look_up_rule("13.1")).result == "30 days from delivery"
  expect serve(healthy_reply, () => look_up_rule("10.4")).result == "60 days from transaction"
  expect serve(healthy_reply, () => look_up_rule("99")).result == "no rule"
}

test "a transaction's records are fetched by its id" {
  expect serve(healthy_reply, () => look_up_records("t1")).result == "2026-02-01 2026-03-15"
  expect serve(healthy_reply, () => look_up_records("undelivered")).result == "2026-01-01 none"
  expect serve(healthy_reply, () => look_up_records("unknown")).result == "none none"
}

test "an answer about something else is refused" {
  expect serve(_ => reply_about("/reason-codes/10.4"), () => look_up_rule("13.1")).result
    == "the rule is for another reason code"

  record = each("authorization", "delivery")
  mixed_up = serve(
    request => reply_about(request.path.replace("t1/{record}", "t2/{record}")),
    () => look_up_records("t1"),
  )
  expect mixed_up.result == "the {record} record is for another transaction"
}

// A server or a proxy may take any of these for "t1".
test "a record is refused if its id is only nearly the one that was asked for" {
  id = each("T1", "0t1", "t01", "u1", "t1 ", " t1", "t", "1", "t10", "t\u{ff11}")
  record = each("authorization", "delivery")
  exchange = serve(
    request => if request.path.ends_with(record) {
      reply_about("/transactions/t1/{record}")
    } else {
      reply(404)
    },
    () => look_up_records(id),
  )
  expect exchange.result == "the {record} record is for another transaction"
}

test "a rule is refused if its code is only nearly the one that was asked for" {
  (asked, sent) =
    each(("c08", "C08"), ("C8", "C08"), ("030", "30"), ("13.10", "13.1"), ("13", "13.1"))
  body = fake_acquirer.rule_body(sent, 30, "delivery")
  expect serve(_ => reply(200, body), () => look_up_rule(asked)).result
    == "the rule is for another reason code"
  expect serve(_ => reply(200, body), () => look_up_rule(sent)).result == "30 days from delivery"
}

test "a record that doesn't name one transaction is refused" {
  body = each(
    `{"delivery_date":"2026-01-10"}`,
    `{"transaction_id":7,"delivery_date":"2026-01-10"}`,
    `{"transaction_id":"8","transaction_id":"7","delivery_date":"2026-01-10"}`,
    `{"transaction_id":"7","transaction_id":"8","delivery_date":"2026-01-10"}`,
  )
  exchange = serve(
    request => if request.path.ends_with("/delivery") { reply(200, body) } else { reply(404) },
    () => look_up_records("7"),
  )
  expect exchange.result.starts_with("can't get the delivery record: ")
}

test "an id can't reach another path" {
  escaped = serve(_ => reply(404), () => look_up_records("t1/delivery?"))
  expect escaped.result == "none none"
  expect escaped.requests.all(
    request => request.path.starts_with("/transactions/t1%2Fdelivery%3F/")
  )

  dotted = serve(healthy_reply, () => look_up_records(each("..", "x/../t1")))
  expect dotted.result.ends_with("a URL can't hold this id or code") and dotted.requests.is_empty()
}

// The rate wouldn't count the second request.
test "a redirect isn't followed" {
  moved = "HTTP/1.1 307 Temporary Redirect\r\nlocation: /moved\r\ncontent-length: 0\r\n\r\n"
  exchange = serve(_ => raw_reply(moved), () => look_up_rule("13.1"))
  expect exchange.result.starts_with("can't get the rule: ") and exchange.requests.size == 1
}

test "a rule that makes no sense is refused" {
  body = each(
    `{"code":"13.1","window_days":-1,"runs_from":"delivery"}`,
    `{"code":"13.1","window_days":30,"runs_from":"settlement"}`,
    `{"code":"13.1","window_days":30}`,
    "<html>",
  )
  expect serve(_ => reply(200, body), () => look_up_rule("13.1")).result
    .starts_with("can't get the rule: ")
}

test "a failed lookup isn't taken for a missing record" {
  (fault, attempts) = each(
    (each(Answer.server_error, :reset, :silent, :cut_in_body), 3),
    (each(Answer.forbidden, :bad_date), 1),
  )
  exchange = serve(
    request => if request.path.ends_with("/delivery") {
      fault.steps(request.path)
    } else {
      healthy_reply(request)
    },
    () => look_up_records("t1"),
  )
  expect exchange.result.starts_with("can't get the delivery record: ")
  expect exchange.requests.count(request => request.path.ends_with("/delivery")) == attempts
}

test "a lookup gets past a fault that doesn't last" {
  fault = each(Answer.server_error, :reset, :silent, :cut_in_body)
  exchange = serve(
    request => first_replies(request, List.filled(2, fault.steps(request.path))),
    () => look_up_rule("13.1"),
  )
  expect exchange.result == "30 days from delivery"
}

test "a refused token is told apart from other failures" {
  expect serve(_ => reply(401), () => look_up_rule("13.1")).result == "unauthorized"
}

test "a 401 counts even if its body never comes, or is damaged" {
  rest = each(
    "content-length: 99\r\n\r\n\{",
    "content-length: 999999999\r\n\r\n",
    "transfer-encoding: chunked\r\n\r\nzz\r\n",
  )
  exchange = serve(_ => raw_reply("HTTP/1.1 401 No\r\n{rest}"), () => look_up_rule("13.1"))
  expect exchange.result == "unauthorized" and exchange.requests.size == 1
}

test "tasks that ask at once stay under the rate, with their retries" {
  exchange = serve(
    request => if request.number % 5 == 0 { reply(500) } else { healthy_reply(request) },
    () => tasks.map_index(15, _ => look_up_records("t1")),
  )
  times = exchange.times()
  expect exchange.result == List.filled(15, "2026-02-01 2026-03-15") and times.size == 37
  for i in 10..times.size { expect 1000 < times[i] - times[i - 10] <= 1200 }
}

test "a server that asks for a wait gets no requests until it's over" {
  exchange = serve(
    request => first_replies(request, [busy_reply(429, 30, closes: false)]),
    () => look_up_records("t1"),
  )
  expect exchange.result == "2026-02-01 2026-03-15"
  expect exchange.requests[1].at_ms - exchange.requests[0].at_ms >= 30_000
}

test "a lookup waits out a Retry-After of a minute" {
  exchange =
    serve(request => first_replies(request, [busy_reply(429, 60)]), () => look_up_rule("13.1"))
  expect exchange.result == "30 days from delivery"
  expect exchange.requests[1].at_ms - exchange.requests[0].at_ms >= 60_000
}

type WaitSeconds = Int where 0 <= it <= 86_400
data Refusal { is_rate_limit: Bool, seconds: WaitSeconds }
type Refusals = List<Refusal> where it.size <= 2  // A request gets three tries.

test "a lookup waits out any Retry-After of up to a day, while it has a try left" (
  refusals: Refusals,
) {
  record = each("authorization", "delivery")
  exchange = serve(
    request => {
      if not request.path.ends_with(record) { return healthy_reply(request) }
      refusal = refusals.get(request.attempt - 1) else return healthy_reply(request)
      busy_reply(if refusal.is_rate_limit { 429 } else { 503 }, refusal.seconds)
    },
    () => look_up_records("t1"),
    time_limit: 49h,
  )
  expect exchange.result == "2026-02-01 2026-03-15"

  tries = exchange.requests.filter(request => request.path.ends_with(record))
  for i, refusal in refusals {
    expect 0 <= tries[i + 1].at_ms - tries[i].at_ms - refusal.seconds * 1000 <= 2000
  }
}

test "a Retry-After of over a day is cut to a day" {
  status = each(429, 502, 503)
  seconds = each(86_401, Int.max_value())
  exchange = serve(_ => busy_reply(status, seconds), () => look_up_rule("13.1"), time_limit: 49h)
  expect exchange.result.starts_with("can't get the rule: ") and exchange.requests.size == 3
  expect 86_400_000 <= exchange.requests[1].at_ms - exchange.requests[0].at_ms <= 86_402_000
}

test "a request that's sent again after a kept connection drops counts toward the rate" {
  exchange = serve(
    request => if request.number % 2 == 0 { no_reply() } else { open_reply(404) },
    () => List.filled_by(10, _ => look_up_rule("99")),
  )
  times = exchange.times()
  expect exchange.result == List.filled(10, "no rule") and times.size == 19
  for i in 1..times.size { expect times[i] - times[i - 1] >= 100 }
}
