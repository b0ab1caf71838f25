import client
import fake_net
import test_peers { Step }
import ./acquirer
import ./fake_acquirer { busy_reply, delayed, healthy_reply, no_reply, open_reply, reply, serve }

with fake_net, Http = client.new_pool(quiet: true)

// Looks up a transaction's records `count` times, as one run of the program would.
fn run(rate: Rate, count: Int) {
  server = acquirer.at(fake_acquirer.url, rate) catch e { panic("the test's URL is valid: {e}") }
  with Recent = RecentRequests.new(rate), Http = PacedHttp {} {
    for _ in 0..count {
      _ = server.records("t1") catch _ { continue }
    }

    settle()
  }
}

// Returns when the server got each request. It closes every connection after one answer, so each
// request is held up by the next of `connect_ms`.
fn arrivals(requests: Int, runs: [Int], connect_ms: List<Int>, fails_every: Int = 0) -> List<Int> {
  var attempts = 0
  exchange = serve(
    path => {
      attempts += 1
      if fails_every > 0 and attempts % fails_every == 0 { reply(500) } else { healthy_reply(path) }
    },
    () => for count in runs { run(Rate { requests, period: 1s }, count) },
    connect_ms: connect_ms + [0],
  )
  exchange.requests.map(request => request.at_ms)
}

fn keeps_to(requests: Int, times: [Int]) -> Bool {
  every i in requests..times.size { times[i] - times[i - requests] >= 1000 }
}

test "a first connection that's slow to open doesn't bunch requests over the rate" {
  requests = each(1, 2, 5, 10)
  times = arrivals(requests, [8], [each(120, 200, 1100)])
  expect times.size == 16 and keeps_to(requests, times)
}

test "requests that arrive together at the end of a run don't put the next run over the rate" {
  times = arrivals(3, [1, 2], [1000, 640])
  expect times.size == 6 and keeps_to(3, times)
}

test "with a quick server, requests are only a tenth slower than the rate" {
  times = arrivals(10, [20], [])
  for i in 10..times.size { expect times[i] - times[i - 10] <= 1120 }
}

// The first request spends 1.75 s in a gateway's queue, and only then reaches the server.
test "a request still counts toward the rate after the lookup beside it has failed" {
  var attempts = 0
  exchange = serve(
    path => {
      attempts += 1
      match attempts {
        1 => delayed(1750, healthy_reply(path))
        2 => reply(403)
        else => healthy_reply(path)
      }
    },
    () => run(Rate { requests: 2, period: 1s }, 3),
  )
  var times = exchange.requests.map(request => request.at_ms)
  times[0] += 1750
  expect times.size == 6 and keeps_to(2, times.sorted())
}

test "a Retry-After is obeyed after the lookup beside it has failed" {
  var attempts = 0
  exchange = serve(
    path => {
      attempts += 1
      match attempts {
        1 => delayed(300, busy_reply(429, 8))
        2 => reply(403)
        else => healthy_reply(path)
      }
    },
    () => run(Rate { requests: 20, period: 1s }, 2),
  )
  expect exchange.requests[2].at_ms >= exchange.requests[0].at_ms + 300 + 8000
}

test "a request that's dropped on a kept connection stays in the rate, after a failed lookup" {
  (status, body) = each((403, ""), (400, ""), (200, "<html>"))
  var attempts = 0
  exchange = serve(
    _ => {
      attempts += 1
      if attempts == 1 { open_reply(status, body) } else { no_reply() }
    },
    () => run(Rate { requests: 1, period: 1s }, 1),
  )
  expect exchange.requests[1].path != exchange.requests[0].path
  expect keeps_to(1, exchange.requests.map(request => request.at_ms))
}

type Requests = Int where 1 <= it <= 6
type Lookups = Int where 1 <= it <= 4
type Runs = List<Lookups> where 1 <= it.size <= 3
type Tenths = Int where 0 <= it <= 25
type FailsEvery = Int where 0 <= it <= 4

test "however long each request is held up, runs and their retries stay under the rate" (
  requests: Requests,
  runs: Runs,
  delays: [Tenths; 12],
  fails_every: FailsEvery,
) {
  times =
    arrivals(requests, runs.map(count => count), delays.map(tenths => tenths * 100), fails_every)
  expect times.size >= 2 * runs.sum() and keeps_to(requests, times)
}

type Outcome = answered | missing | forbidden | garbled | server_error | busy

// What becomes of a request once it's sent: how long it takes to reach the server, how long the
// answer takes to come back, and what that is.
data Fate { outward: Tenths, back: Tenths, outcome: Outcome }

const busy_seconds = 4

fn Fate.steps(self, path: Str) -> List<Step> {
  steps = match @outcome {
    :answered => healthy_reply(path)
    :missing => reply(404)
    :forbidden => reply(403)
    :garbled => reply(200, "<html>")
    :server_error => reply(500)
    :busy => busy_reply(429, busy_seconds)
  }

  delayed((@outward + @back) * 100, steps)
}

test "however each request ends, the server gets no more than its rate, and the waits it asks for" (
  requests: Requests,
  fates: [Fate; 12],
) {
  var attempts = 0
  exchange = serve(
    path => {
      attempts += 1
      fates[(attempts - 1) % fates.size].steps(path)
    },
    () => run(Rate { requests, period: 1s }, 6),
  )

  var arrival_times = List<Int>()
  for i, request in exchange.requests {
    fate = fates[i % fates.size]
    arrival_times.push(request.at_ms + fate.outward * 100)
    if fate.outcome is :busy {
      asked_at = request.at_ms + (fate.outward + fate.back) * 100 + 1

      // A request may cross with the reply, since the fake network takes up to 1 ms each way.
      expect not exchange.requests.any(
        other => asked_at + 2 < other.at_ms < asked_at + busy_seconds * 1000
      )
    }
  }

  expect arrival_times.size >= 6 and keeps_to(requests, arrival_times.sorted())
}
