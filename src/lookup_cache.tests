import sim
import time { Date }

fn records_of(id: Str, day: Int = 1) -> Records {
  Records { transaction_id: id, transaction_date: Date.of(2026, 1, day), delivery_date: none }
}

fn room_for(count: Int) -> Size {
  answer = Answer.records(records_of("t1"))
  count * weight(answer.key(), answer)
}

test "records come back only for their own id" {
  var cache = LookupCache.new(1 << 20)
  cache.keep_records(records_of("t1", 1))
  cache.keep_records(records_of("t2", 2))
  expect cache.records("t1") == records_of("t1", 1)
  expect cache.records("t2") == records_of("t2", 2)
  expect cache.records(each("T1", "t01", "t1 ", "t")) is none
}

test "a reason code and a transaction may be spelled alike" {
  var cache = LookupCache.new(1 << 20)
  answer = RuleAnswer {
    code: "4855",
    rule: Rule { code: "4855", window_days: 9, runs_from: :delivery },
  }

  cache.keep_rule(answer)
  expect cache.records("4855") is none

  cache.keep_records(records_of("4855"))
  expect cache.rule("4855") == answer and cache.records("4855") == records_of("4855")
}

test "a full cache drops what was used longest ago" {
  var cache = LookupCache.new(room_for(2))
  cache.keep_records(records_of("t1"))
  cache.keep_records(records_of("t2"))
  _ = cache.records("t1")
  cache.keep_records(records_of("t3"))
  expect ["t1", "t2", "t3"].map(id => cache.records(id) is not none) == [true, false, true]
}

test "a long id counts toward the limit, for each of its three copies" {
  long_id = "x".repeat(10_000)
  limit = each(30_000, 32_000)  // The allocator rounds each copy up to 10,240 bytes.
  var cache = LookupCache.new(limit)
  cache.keep_records(records_of(long_id))
  expect (cache.records(long_id) is not none) == (limit == 32_000)
}

// Returns what the heap is asked for to make a copy of the cache, which owes nothing to `weight`.
fn heap_bytes(cache: LookupCache) -> Int {
  var copies = List<LookupCache>()
  copies.reserve(1)
  sim.bytes_allocated(() => copies.push(copy cache))
}

type AnswerKind = records | rule | no_rule

// A copy leaves out spare capacity and the allocator's rounding. Measured by hand, those add up to
// 30% to the memory that's resident, so a copy has to leave a quarter of the limit for them.
test "a cache that's full of ordinary answers really fits in its limit, and uses most of it" {
  limit = each(48 << 10, 64 << 10)
  kind = each(AnswerKind.all)
  digits = if kind is :records { each(8, 23, 36) } else { 4 }
  var cache = LookupCache.new(limit)
  for number in 0..400 {
    name = number.zero_pad(digits)
    rule = Rule { code: name, window_days: 120, runs_from: :transaction }
    match kind {
      :records => cache.keep_records(records_of(name))
      :rule => cache.keep_rule(RuleAnswer { code: name, rule })
      :no_rule => cache.keep_rule(RuleAnswer { code: name, rule: none })
    }
  }

  expect limit / 2 < heap_bytes(cache) <= limit * 3 / 4
}
