import client
import fake_net
import test_peers { Step }
import ./fake_acquirer {
  Answer, busy_reply, delayed, first_replies, healthy_reply, no_reply, open_reply, raw_reply, reply,
  serve,
}
import ./lookup_failures { LookupFailure }

with fake_net, Http = client.new_pool(quiet: true)

// Looks up each transaction's records, as one run of the program would, and returns the failures.
fn run_on(rate: Rate, ids: [Text]) -> List<LookupFailure> {
  var failures = List<LookupFailure>()
  server = acquirer.at(fake_acquirer.url, rate) catch e { panic("the test's URL is valid: {e}") }
  with Recent = RecentRequests.new(rate), Http = PacedHttp {} {
    for id in ids {
      _ = server.records(id) catch failure {
        failures.push(failure)
        continue
      }
    }

    settle()
  }

  failures
}

fn run(rate: Rate, count: Int) { _ = run_on(rate, List.filled_by(count, _ => "t1")) }

// Returns when the server got each request. It closes every connection after one answer, so each
// request is held up by the next of `connect_ms`.
fn arrivals(requests: Int, runs: [Int], connect_ms: List<Int>, fails_every: Int = 0) -> List<Int> {
  exchange = serve(
    request => {
      is_failing = fails_every > 0 and request.number % fails_every == 0
      if is_failing { reply(500) } else { healthy_reply(request) }
    },
    () => for count in runs { run(Rate { requests, period: 1s }, count) },
    connect_ms: connect_ms + [0],
  )
  exchange.times()
}

fn keeps_to(requests: Int, times: [Int]) -> Bool {
  every i in requests..times.size { times[i] - times[i - requests] >= 1000 }
}

test "a first connection that's slow to open doesn't bunch requests over the rate" {
  requests = each(1, 2, 5, 10)
  times = arrivals(requests, [8], [each(120, 200, 1100)])
  expect times.size == 16 and keeps_to(requests, times)
}

test "requests that arrive together at the end of a run don't put the next run over the rate" {
  times = arrivals(3, [1, 2], [1000, 640])
  expect times.size == 6 and keeps_to(3, times)
}

test "with a quick server, requests are only a tenth slower than the rate" {
  times = arrivals(10, [20], [])
  for i in 10..times.size { expect times[i] - times[i - 10] <= 1120 }
}

test "waiting for a turn is never a timeout, even at the lowest rate" {
  rate = Rate { requests: 1, period: 366 * 24h }
  exchange = serve(healthy_reply, () => run_on(rate, ["t1", "t2"]), time_limit: 10 * rate.period)
  expect exchange.result.is_empty() and exchange.requests.size == 4
}

// The first request spends 1.75 s in a gateway's queue, and only then reaches the server.
test "a request still counts toward the rate after the lookup beside it has failed" {
  exchange = serve(
    request => first_replies(request, [delayed(1750, healthy_reply(request)), reply(403)]),
    () => run(Rate { requests: 2, period: 1s }, 3),
  )
  var times = exchange.times()
  times[0] += 1750
  expect times.size == 6 and keeps_to(2, times.sorted())
}

test "a Retry-After is obeyed after the lookup beside it has failed" {
  exchange = serve(
    request => first_replies(request, [delayed(300, busy_reply(429, 8)), reply(403)]),
    () => run(Rate { requests: 20, period: 1s }, 2),
  )
  expect exchange.requests[2].at_ms >= exchange.requests[0].at_ms + 300 + 8000
}

test "a request that's dropped on a kept connection stays in the rate, after a failed lookup" {
  (status, body) = each((403, ""), (400, ""), (200, "<html>"))
  exchange = serve(
    request => if request.number == 1 { open_reply(status, body) } else { no_reply() },
    () => run(Rate { requests: 1, period: 1s }, 1),
  )
  expect exchange.requests[1].path != exchange.requests[0].path
  expect keeps_to(1, exchange.times())
}

// The second record is still waiting for its turn when the first is forbidden.
fn serve_second_record<R: Owned>(
  replies: [List<Step>],
  program: concurrent fn() -> R,
) -> fake_acquirer.Exchange<R> {
  all_replies = [open_reply(403)] + replies
  serve(request => all_replies.get(request.number - 1) else reply(404), program)
}

test "a 401 is still seen after a failed lookup, even if it's damaged or its first try is dropped" {
  refusal = each(open_reply(401), raw_reply("HTTP/1.1 401 No\r\ncontent-length: 99\r\n\r\n\{"))
  replies: List<List<Step>> = if each(true, false) { [no_reply(), refusal] } else { [refusal] }
  exchange = serve_second_record(replies, () => run_on(Rate { requests: 1, period: 1s }, ["t1"]))
  expect exchange.result == [LookupFailure.unauthorized]
  expect exchange.requests.size == 1 + replies.size
}

test "a Retry-After is still obeyed after a failed lookup, even if its body or its first try is dropped" {
  head = "HTTP/1.1 {each(429, 503)} Busy\r\nretry-after: 8\r\ncontent-length: {each(0, 99)}\r\n\r\n"
  busy = raw_reply(head) + no_reply()
  replies: List<List<Step>> = if each(true, false) { [no_reply(), busy] } else { [busy] }
  exchange = serve_second_record(replies, () => run(Rate { requests: 1, period: 1s }, 2))
  expect exchange.requests[replies.size + 1].at_ms >= exchange.requests[replies.size].at_ms + 8000
}

type Requests = Int where 1 <= it <= 6
type Lookups = Int where 1 <= it <= 4
type Runs = List<Lookups> where 1 <= it.size <= 3
type Tenths = Int where 0 <= it <= 25
type FailsEvery = Int where 0 <= it <= 4

test "however long each request is held up, runs and their retries stay under the rate" (
  requests: Requests,
  runs: Runs,
  delays: [Tenths; 12],
  fails_every: FailsEvery,
) {
  times =
    arrivals(requests, runs.map(count => count), delays.map(tenths => tenths * 100), fails_every)
  expect times.size >= 2 * runs.sum() and keeps_to(requests, times)
}

// After a 401 nothing more is asked for, so there'd be no rate to check.
type AnyBut401 = Answer where it is not :unauthorized

// What becomes of a request once it's sent: how long it takes to reach the server, how long the
// answer takes to come back, what that is, and whether the connection is closed after a whole one.
data Trip { outward: Tenths, back: Tenths, answer: AnyBut401, closes: Bool }

fn Trip.steps(self, path: Str) -> List<Step> {
  delayed((@outward + @back) * 100, @answer.steps(path, @closes))
}

// Whether every record was asked for, and none more often than it may be.
fn has_one_to_three_tries(ids: [Text], received: [fake_acquirer.Request]) -> Bool {
  ids.all(id => ["authorization", "delivery"].all(record => {
    1 <= received.count(request => request.path == "/transactions/{id}/{record}") <= 3
  }))
}

test "however each request ends, the server gets no more than its rate, and the waits it asks for" (
  requests: Requests,
  trips: [Trip; 12],
) {
  ids = List.filled_by(6, i => "t{i}")
  exchange = serve(
    request => trips[(request.number - 1) % trips.size].steps(request.path),
    () => run_on(Rate { requests, period: 1s }, ids),
  )

  var arrival_times = List<Int>()
  for i, request in exchange.requests {
    trip = trips[i % trips.size]
    arrival_times.push(request.at_ms + trip.outward * 100)
    if trip.answer is :asks_to_wait {
      asked_at = request.at_ms + (trip.outward + trip.back) * 100 + 1

      // A request may cross with the reply, since the fake network takes up to 1 ms each way.
      expect not exchange.requests.any(
        other => asked_at + 2 < other.at_ms < asked_at + fake_acquirer.wait_seconds * 1000
      )
    }
  }

  expect keeps_to(requests, arrival_times.sorted())
  expect has_one_to_three_tries(ids, exchange.requests)
}

// Delays hide most bursts, so here every reply is quick, and every pair of answers is tried.
test "whatever becomes of each of a transaction's records, the server gets no more than its rate" {
  answers = Answer.all.filter(answer => answer is not :unauthorized)
  (first, other) = (each(answers), each(answers))
  requests = each(1, 2)
  ids = List.filled_by(4, i => "t{i}")
  var first_paths = Map<Text, Text>()
  exchange = serve(
    request => {
      path = request.path
      is_first = first_paths.get_or_insert(path.cut_last('/').0, path) == path
      answer = if is_first { first } else { other }
      answer.steps(path, closes: false)
    },
    () => run_on(Rate { requests, period: 1s }, ids),
  )
  expect keeps_to(requests, exchange.times())
  expect has_one_to_three_tries(ids, exchange.requests)
}
