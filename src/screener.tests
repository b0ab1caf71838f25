import client
import fake_net
import test_peers { Step }
import time { Date }
import ./fake_acquirer { Answer, Exchange, Request, healthy_reply, reply, reply_about, serve }
import ./report
import ./samples { day, days_after, filing }

with fake_net, Http = client.new_pool(quiet: true)

const today = day("2026-12-31")

fn summary(verdict: Verdict) -> Text {
  match verdict {
    :accepted(supplied) => "accepted{mark(supplied)}"
    :rejected(late, supplied) => "rejected {late.days} {late.deadline}{mark(supplied)}"
    :held(_) => "held"
  }
}

fn mark(supplied: Date?) -> Text {
  if supplied is some(date) { " on {date}" } else { "" }
}

fn verdicts_on(
  batch: [Chargeback],
  cache_bytes: Size,
  supplied: Deliveries = Map(),
  earlier_rows: Str = "",
) -> List<Verdict> {
  {
    earlier = earlier_report.parse(report.header() + earlier_rows)
    server = acquirer.at(fake_acquirer.url, acquirer.Rate { requests: 100, period: 1s })
    var screener = Screener.new(server, batch, cache_bytes, today, supplied, earlier)
    batch.map(chargeback => screener.screen(chargeback))
  } catch _ {
    panic("the URL and the report are valid, and the server needs no token")
  }
}

fn screen_all(batch: [Chargeback], cache_bytes: Size, supplied: Deliveries = Map()) -> List<Text> {
  verdicts_on(batch, cache_bytes, supplied).map(summary)
}

fn count_requests(exchange: Exchange<List<Text>>, path: Str) -> Int {
  exchange.requests.count(request => request.path == path)
}

test "transactions that are disputed once don't push a repeated one out of the cache" {
  var batch =
    [filing("early", "13.1", day("2026-01-21"))] + List.filled_by(20, i => filing("once{i}"))
  batch.push(filing("early", "13.1", day("2026-04-01")))
  exchange = serve(healthy_reply, () => screen_all(batch, 2000))
  expect exchange.result.last() == "rejected 81 2026-02-09"
  expect count_requests(exchange, "/transactions/early/delivery") == 1
  expect count_requests(exchange, "/reason-codes/13.1") == 1
}

test "a failed lookup isn't kept" {
  failing =
    each("/reason-codes/13.1", "/transactions/early/authorization", "/transactions/early/delivery")
  exchange = serve(
    request => {
      is_failing = request.path == failing and request.attempt <= 3
      if is_failing { reply(503) } else { healthy_reply(request) }
    },
    () => screen_all(List.filled(2, filing("early", "13.1", day("2026-01-21"))), 1 << 20),
  )
  expect exchange.result == ["held", "accepted"]
}

test "a server that ignores case can't get one id judged on another's records, cached or not" {
  batch = ["early", "EARLY", "early", "EARLY"].map(id => filing(id, "13.1", day("2026-04-01")))
  exchange = serve(
    request => reply_about(request.path.lower_ascii()),
    () => screen_all(batch, each(0, 1 << 20)),
  )
  expect exchange.result == ["rejected 81 2026-02-09", "held", "rejected 81 2026-02-09", "held"]
}

// ## A model, written from the spec
// These tables are what the fake acquirer has, in days after `new_year`.

const new_year = day("2026-01-01")
const current_day = 364

table Sale    | id: Str       | bought: Int? | delivered: Int? {
  first       | "early"       | 0            | 9
  second      | "t2"          | 31           | 73
  undelivered | "undelivered" | 0            | none
  late_sale   | "unsent"      | 31           | none
  backdated   | "backdated"   | 31           | 20
  postdated   | "postdated"   | 31           | 366
  unknown     | "13.1"        | none         | none
}

table Reason  | code: Str | window: Int? {
  fraud       | "10.4"    | 60
  non_receipt | "13.1"    | 30
  unknown     | "early"   | none
}

type FilingDay = Int where 0 <= it <= 120
data Dispute { sale: Sale, reason: Reason, day: FilingDay }
type Disputes = List<Dispute> where it.size <= 12
type CacheBytes = Int where 0 <= it <= 3000  // This is room for none to all of the answers.

type Supply = nothing | at_sale | on(FilingDay)

fn expected(dispute: Dispute, supply: Supply) -> Text {
  window = dispute.reason.window else return "held"
  bought = dispute.sale.bought else return "held"
  delivered = dispute.sale.delivered else match supply {
    :nothing => return "held"
    :at_sale => bought
    :on(days) => days
  }

  is_supplied = dispute.sale.delivered is none
  if dispute.day < bought or (is_supplied and delivered < bought) { return "held" }

  start = if dispute.reason is :non_receipt { delivered } else { bought }
  note = if is_supplied { " on {days_after(new_year, delivered)}" } else { "" }
  if start > current_day + 1 { return "held" }
  if dispute.day <= start + window { return "accepted{note}" }
  if start < bought { return "held" }
  "rejected {dispute.day - start} {days_after(new_year, start + window)}{note}"
}

test "a batch matches the model, whatever is supplied and the cache has room for" (
  disputes: Disputes,
  supplies: [Supply; 7],
  cache_bytes: CacheBytes,
) {
  batch = disputes.map(
    dispute => filing(dispute.sale.id, dispute.reason.code, days_after(new_year, dispute.day))
  )
  var supplied = Deliveries()
  for sale in Sale.all {
    match supplies[Int(sale)] {
      :nothing => {}
      :at_sale => supplied[sale.id] = :at_sale
      :on(days) => supplied[sale.id] = :on(days_after(new_year, days))
    }
  }

  expect serve(healthy_reply, () => screen_all(batch, cache_bytes, supplied)).result
    == disputes.map(dispute => expected(dispute, supplies[Int(dispute.sale)]))
}

// ## A server that stops answering

const not_looked_up = "not looked up, because the acquirer stopped answering"

fn report_rows(batch: [Chargeback], earlier_rows: Str = "") -> List<Text> {
  given = verdicts_on(batch, 1 << 20, earlier_rows: earlier_rows)
  List.filled_by(batch.size, i => report.row(batch[i], given[i]))
}

test "connections that time out count too" {
  batch = List.filled_by(7, i => filing("t{i}"))
  rows = serve(healthy_reply, () => report_rows(batch), connect_ms: [0, 60_000]).result
  expect rows[..5].all(row => row.contains("it wasn't sent, because its timeout"))
  expect rows[5..].all(row => row.contains(not_looked_up))
}

// What becomes of a chargeback while the server is still being asked: how the requests for its
// records are answered, or for its rule if it has a code of its own, and what its row then says.
table Fate        | answer: Answer   | is_timeout: Bool | says: Str {
  silent_on_rule  | :silent          | true             | "no response arrived in time"
  silent          | :silent          | true             | "no response arrived in time"
  stalled_in_body | :stalled_in_body | true             | "the call's timeout (10 s by default) ran out"
  healthy         | :healthy         | false            | "accepted"
  repeated        | :healthy         | false            | "accepted"
  missing_rule    | :missing         | false            | "no rule for this reason code"
  in_the_future   | :healthy         | false            | "filed in the future"
  forbidden       | :forbidden       | false            | "403"
  gateway_timeout | :gateway_timeout | false            | "504"
  reset           | :reset           | false            | "closed or reset"
  cut_in_body     | :cut_in_body     | false            | "closed or broken"
}

// The id or the code that a request has says which row it's for, and what's to become of it.
fn Fate.chargeback(self, number: Int) -> Chargeback {
  tag = "{@name}-{number}-"
  in_time = day("2026-03-22")
  match self {
    :silent_on_rule | :missing_rule => filing(tag, tag, in_time)
    :repeated => filing("t2", "13.1", in_time)
    :in_the_future => filing(tag, "13.1", days_after(today, 2))
    else => filing(tag, "13.1", in_time)
  }
}

fn fated_reply(request: Request) -> List<Step> {
  fate = Fate.all.first_where(fate => request.path.contains("/{fate.name}-")) else Fate.healthy
  fate.answer.steps(request.path)
}

type StreakLength = Int where 1 <= it <= 6
data Streak { fate: Fate, length: StreakLength }
type Streaks = List<Streak> where it.size <= 5

fn check_giving_up(fates: [Fate]) {
  batch = List.filled_by(fates.size, i => fates[i].chargeback(i))
  exchange = serve(fated_reply, () => report_rows(batch))
  last_asked = List
    .filled_by(fates.size, i => i)
    .find_where(i => i >= 4 and fates[i - 4..i + 1].all(fate => fate.is_timeout))
  for i, row in exchange.result {
    is_skipped = last_asked is some(last) and i > last and fates[i] is not :in_the_future
    expect row.contains(if is_skipped { not_looked_up } else { fates[i].says })
  }

  if last_asked is some(last) {
    expect exchange.requests.last() is some(request) and request.path.contains("-{last}-")
  }
}

test "the server is asked until five rows in a row have timed out, and never after" (
  streaks: Streaks,
) {
  check_giving_up(streaks.flat_map(streak => List.filled(streak.length, streak.fate)))
}

test "any other outcome starts the count again, and none ends the giving up" {
  four = List.filled(4, Fate.silent)
  fate = each(Fate.all)
  check_giving_up(
    [Fate.repeated] + four + [fate] + four + [:stalled_in_body, fate, :repeated, :healthy]
  )
}

// ## A second pass over rows that timed out

// Rows that have one fate now, and had another in the earlier pass, if they were in it.
data Rerun { earlier: Fate?, now: Streak }
type Reruns = List<Rerun> where it.size <= 4

fn check_second_pass(reruns: [Rerun]) {
  var batch = List<Chargeback>(), fates = List<Fate>(), earlier_rows = ""
  var decided = Set<Chargeback>(), timed_out = Set<Chargeback>()
  for rerun in reruns {
    first = batch.size
    fates.grow_by(rerun.now.length, rerun.now.fate)
    for i in first..fates.size { batch.push(fates[i].chargeback(i)) }

    // The earlier report has just what the program gives a row with that fate.
    earlier = rerun.earlier else continue
    verdict = serve(fated_reply, () => verdicts_on([earlier.chargeback(0)], 0)).result[0]
    for chargeback in batch[first..] {
      earlier_rows.add(report.row(chargeback, verdict))
      if verdict is :accepted(_) { decided.add(chargeback) }
      if earlier.is_timeout { timed_out.add(chargeback) }
    }
  }

  var new_timeouts = 0
  for i, row in serve(fated_reply, () => report_rows(batch, earlier_rows)).result {
    if decided.has(batch[i]) and fates[i] is not :in_the_future {
      expect row.contains("accepted")
    } else if new_timeouts == 5 {
      expect row.contains(if fates[i] is :in_the_future { fates[i].says } else { not_looked_up })
    } else {
      expect row.contains(fates[i].says)
      if not fates[i].is_timeout {
        new_timeouts = 0
      } else if not timed_out.has(batch[i]) {
        new_timeouts += 1
      }
    }
  }
}

fn rerun(earlier: Fate?, now: Fate, length: StreakLength = 1) -> Rerun {
  Rerun { earlier, now: Streak { fate: now, length } }
}

// Rows that always time out come between the drawn ones, and those at the end show the count.
test "a second pass gives up just after five timeouts in a row that are new" (
  reruns: Reruns,
  hanging: StreakLength,
) {
  var mixed = List<Rerun>()
  for drawn in reruns { mixed.append([drawn, rerun(:silent, :silent, hanging)]) }

  check_second_pass(mixed + [rerun(none, :silent_on_rule, 6)])
}

test "only a row that times out in both passes, in any way, leaves the count as it is" {
  fate = each(Fate.all)
  (earlier, now) = each((fate, Fate.silent), (Fate.silent, fate))
  check_second_pass([
    rerun(none, :silent_on_rule, 4),
    rerun(earlier, now),
    rerun(none, :silent_on_rule),
    rerun(:silent_on_rule, :healthy),
  ])
}

test "a second pass gets past rows whose connections timed out" {
  batch = List.filled_by(6, i => Fate.silent.chargeback(i))
  first = serve(healthy_reply, () => report_rows(batch[..5]), connect_ms: [60_000]).result
  expect serve(fated_reply, () => report_rows(batch, first.join(""))).result
    .all(row => row.contains(Fate.silent.says))
}
