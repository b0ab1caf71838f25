import client
import fake_net
import time { Date }
import ./fake_acquirer { Exchange, healthy_reply, reply, serve }

with fake_net, Http = client.new_pool(quiet: true)

// Every chargeback here is filed some number of days into 2026.
fn day_of_2026(offset: Int) -> Date {
  Date.of(2026, 1, 1)?.plus_days(offset) else panic("a test's date is valid")
}

fn filing(id: Str, code: Str, day: Int) -> Chargeback {
  Chargeback { transaction_id: id, reason_code: code, filing_date: day_of_2026(day) }
}

fn summary(verdict: Verdict) -> Text {
  match verdict {
    :accepted => "accepted"
    :rejected(late) => "rejected {late.days} {late.deadline}"
    :held(_) => "held"
  }
}

fn screen_all(batch: [Chargeback], cache_bytes: Size) -> List<Text> {
  {
    server = acquirer.at(fake_acquirer.url, acquirer.Rate { requests: 100, period: 1s })
    var screener = Screener.new(server, batch, cache_bytes, today: day_of_2026(364))
    batch.map(chargeback => summary(screener.screen(chargeback)))
  } catch _ {
    panic("the URL is valid, and the server needs no token")
  }
}

fn count_requests(exchange: Exchange<List<Text>>, path: Str) -> Int {
  exchange.requests.count(request => request.path == path)
}

test "transactions that are disputed once don't push a repeated one out of the cache" {
  var batch = [filing("t1", "13.1", 20)] + List.filled_by(20, i => filing("once{i}", "13.1", 20))
  batch.push(filing("t1", "13.1", 90))
  exchange = serve(healthy_reply, () => screen_all(batch, 2000))
  expect exchange.result.last() == "rejected 81 2026-02-09"
  expect count_requests(exchange, "/transactions/t1/delivery") == 1
  expect count_requests(exchange, "/reason-codes/13.1") == 1
}

test "a failed lookup isn't kept" {
  failing =
    each("/reason-codes/13.1", "/transactions/t1/authorization", "/transactions/t1/delivery")
  var failures = 0
  exchange = serve(
    path => {
      if path != failing or failures == 3 { return healthy_reply(path) }
      failures += 1
      reply(503)
    },
    () => screen_all(List.filled(2, filing("t1", "13.1", 20)), 1 << 20),
  )
  expect exchange.result == ["held", "accepted"]
}

test "a server that ignores case can't get one id judged on another's records, cached or not" {
  batch = ["t1", "T1", "t1", "T1"].map(id => filing(id, "13.1", 90))
  exchange =
    serve(path => healthy_reply(path.lower_ascii()), () => screen_all(batch, each(0, 1 << 20)))
  expect exchange.result == ["rejected 81 2026-02-09", "held", "rejected 81 2026-02-09", "held"]
}

// ## A model, written from the spec
// These tables are what the fake acquirer has, in days from the start of 2026.

table Sale    | id: Str       | bought: Int? | delivered: Int? {
  first       | "t1"          | 0            | 9
  second      | "t2"          | 31           | 73
  undelivered | "undelivered" | 0            | none
  unknown     | "13.1"        | none         | none
}

table Reason  | code: Str | window: Int? {
  fraud       | "10.4"    | 60
  non_receipt | "13.1"    | 30
  unknown     | "t1"      | none
}

type FilingDay = Int where 0 <= it <= 120
data Dispute { sale: Sale, reason: Reason, day: FilingDay }
type Disputes = List<Dispute> where it.size <= 12
type CacheBytes = Int where 0 <= it <= 3000  // This is room for none to all of the answers.

fn expected(dispute: Dispute) -> Text {
  window = dispute.reason.window else return "held"
  bought = dispute.sale.bought else return "held"
  delivered = dispute.sale.delivered else return "held"
  if dispute.day < bought { return "held" }

  start = if dispute.reason is :non_receipt { delivered } else { bought }
  if dispute.day <= start + window { return "accepted" }
  "rejected {dispute.day - start} {day_of_2026(start + window)}"
}

test "a batch matches the model, whatever the cache has room for" (
  disputes: Disputes,
  cache_bytes: CacheBytes,
) {
  batch = disputes.map(dispute => filing(dispute.sale.id, dispute.reason.code, dispute.day))
  expect serve(healthy_reply, () => screen_all(batch, cache_bytes)).result == disputes.map(expected)
}
