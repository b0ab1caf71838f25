// Gathers the facts about a chargeback, from the cache or the acquirer, and has it judged. An
// earlier run's decision is carried over instead, if it can be.
import time { Date }
import ./acquirer { Acquirer }
import ./deliveries { Deliveries }
import ./earlier_report { EarlierReport }
import ./lookup_cache { LookupCache, RuleAnswer }
import ./verdicts { Chargeback, Records, Rule, Verdict, is_after_tomorrow }

// Once this many chargebacks in a row are held because a request timed out, no more is sent.
const max_timeouts_in_a_row = 5

// Records are kept only for the transactions in `repeated_ids`. Any others would never be asked for
// again, and would push useful ones out of the cache.
pub type Screener {
  acquirer: Acquirer,
  cache: LookupCache,
  repeated_ids: Set<Text>,
  pub readonly today: Date,
  pub readonly supplied: Deliveries,
  pub readonly earlier: EarlierReport,
  timeouts_in_a_row: Int = 0,
}
  claim every method {
    @cache.max_bytes() == old @cache.max_bytes()
      and @today == old @today
      and identical(@supplied, old @supplied)
      and identical(@earlier, old @earlier)
  }

pub spec fn Screener.cache_limit(self) -> Int { @cache.max_bytes() }

// The acquirer wants another token, so there's no use in screening anything else.
pub data Unauthorized {}

pub fn Screener.new(
  take acquirer: Acquirer,
  batch: [Chargeback],
  cache_bytes: Size,
  today: Date,
  take supplied: Deliveries,
  take earlier: EarlierReport,
) -> Screener {
  claim result.cache_limit() == cache_bytes and result.today == today
  claim result.timeouts_in_a_row == 0
  claim identical(result.supplied, old supplied) and identical(result.earlier, old earlier)

  // The cache starts empty.
  claim every code: Text {
    every rule: Rule? { not result.cache.has_rule(code, rule) }
  }

  claim every records: Records { not result.cache.has_records(records) }

  Screener {
    acquirer,
    cache: LookupCache.new(cache_bytes),
    repeated_ids: repeated_ids(batch),
    today,
    supplied,
    earlier,
  }
}

// Returns the ids of the transactions that are disputed more than once.
fn repeated_ids(batch: [Chargeback]) -> Set<Text> {
  var seen = Set<Str>(), repeated = Set<Text>()
  for chargeback in batch {
    if not seen.add(chargeback.transaction_id) { repeated.add(chargeback.transaction_id) }
  }

  repeated
}

// Whether `cache` had this answer for the code, or the acquirer has just given it.
spec fn is_known_rule(cache: LookupCache, code: Str, rule: Rule?) -> Bool {
  cache.has_rule(code, rule)
    or any Acquirer.rule(_, asked) returned given { asked == code and given == rule }
}

// The same, of a transaction's records.
spec fn is_known_records(cache: LookupCache, records: Records) -> Bool {
  cache.has_records(records) or any Acquirer.records(_, _) returned given { given == records }
}

spec fn has_lookup_failed() -> Bool { Acquirer.rule failed _ or Acquirer.records failed _ }

spec fn has_timed_out() -> Bool {
  Acquirer.rule failed :timed_out(_) or Acquirer.records failed :timed_out(_)
}

spec fn has_asked_acquirer() -> Bool { Acquirer.rule called or Acquirer.records called }

spec fn Screener.carries_over(self, chargeback: Chargeback) -> Bool {
  @earlier.verdict_on(chargeback) is not none
    and not is_after_tomorrow(chargeback.filing_date, @today)
}

// A failed lookup isn't remembered, so the next chargeback that needs it tries again.
pub fn Screener.screen(edit self, chargeback: Chargeback) -> Verdict {
  // **Carrying over.** It needs no request, and neither adds to the count of timeouts nor clears
  // it.
  claim if (old self).carries_over(chargeback) {
    succeeds
      and @earlier.verdict_on(chargeback) == result
      and not has_asked_acquirer()
      and @timeouts_in_a_row == old @timeouts_in_a_row
  }

  // **The verdict.** Any other is the one that `judge` gave this chargeback, or a hold for a true
  // reason.
  claim if succeeds and not (old self).carries_over(chargeback) {
    match result {
      :held(:filed_in_future) => is_after_tomorrow(chargeback.filing_date, @today)
      :held(:lookup_failed(_)) => has_lookup_failed()
      :held(:not_looked_up) => old @timeouts_in_a_row >= 5
      :held(:unknown_reason_code) => is_known_rule(old @cache, chargeback.reason_code, none)
      else => any verdicts.judge(judged, _, _, _, _) returned verdict {
        judged == chargeback and verdict == result
      }
    }
  }

  // **A date that hasn't come.** It's held before any other reason, and needs no request.
  claim if is_after_tomorrow(chargeback.filing_date, @today) {
    succeeds and result is :held(:filed_in_future) and not has_asked_acquirer()
  }

  // Nor is anything decided on a delivery that hasn't come.
  claim every verdicts.judge(_, rule, records, _, _) returned verdict {
    if rule.runs_from is :delivery and records.delivery_date is some(delivered) {
      verdict is :held(_) or not is_after_tomorrow(delivered, @today)
    }
  }

  // **Giving up.** After five timeouts in a row, nothing is looked up, and whatever isn't carried
  // over is held. Until then, any other outcome starts the count again, and a row that timed out in
  // the earlier report too leaves it as it is.
  claim if not (old self).carries_over(chargeback) {
    if old @timeouts_in_a_row >= 5 {
      succeeds
        and result is :held(:not_looked_up | :filed_in_future)
        and not has_asked_acquirer()
        and @timeouts_in_a_row >= 5
    } else if not has_timed_out() {
      @timeouts_in_a_row == 0
    } else if (old @earlier).has_timeout(chargeback) {
      @timeouts_in_a_row == old @timeouts_in_a_row
    } else {
      @timeouts_in_a_row == old @timeouts_in_a_row + 1
    }
  }

  // **The facts.** A chargeback is only judged on answers that were just fetched, or were kept.
  claim before verdicts.judge(_, rule, records, _, _) {
    is_known_rule(old @cache, chargeback.reason_code, rule)
      and is_known_records(old @cache, records)
  }

  claim before verdicts.judge(_, _, _, _, today) { today == old @today }

  // **No other transaction's date.** What's supplied is what the analyst gave for this very id.
  claim before verdicts.judge(judged, _, _, supplied, _) {
    supplied == (old @supplied).get(judged.transaction_id)
  }

  // **No guessing.** Nothing is accepted or rejected after a failed lookup, or without a rule.
  claim if has_lookup_failed() { fails or result is :held(:lookup_failed(_)) }
  claim if Acquirer.rule returned none { succeeds and result is :held(:unknown_reason_code) }

  // Only a refused token stops the screening.
  claim fails == (Acquirer.rule failed :unauthorized or Acquirer.records failed :unauthorized)
  claim fails == acquirer.was_token_refused()

  // **What's kept.** Only the acquirer's own answers get into the cache, and so no failure does.
  claim every code: Text {
    every rule: Rule? {
      if @cache.has_rule(code, rule) { is_known_rule(old @cache, code, rule) }
    }
  }

  claim every records: Records {
    if @cache.has_records(records) { is_known_records(old @cache, records) }
  }

  has_given_up = @timeouts_in_a_row >= max_timeouts_in_a_row
  if verdicts.is_in_future(chargeback.filing_date, @today) {
    if not has_given_up { @timeouts_in_a_row = 0 }
    return :held(:filed_in_future)
  }

  // These two leave the count as it is.
  if @earlier.verdict_on(chargeback) is some(carried) { return carried }
  if has_given_up { return :held(:not_looked_up) }

  verdict = @look_up_and_judge(chargeback) catch failure {
    if failure is not :timed_out(_) {
      @timeouts_in_a_row = 0
    } else if not @earlier.has_timeout(chargeback) {
      @timeouts_in_a_row += 1  // A row that always times out would say nothing about the server.
    }

    message = failure.message() else fail Unauthorized {}
    return :held(:lookup_failed(message))
  }

  @timeouts_in_a_row = 0
  verdict
}

fn Screener.look_up_and_judge(edit self, chargeback: Chargeback) -> Verdict {
  rule = @rule(chargeback.reason_code) else return :held(:unknown_reason_code)
  records = @records(chargeback.transaction_id)
  verdicts.judge(chargeback, rule, records, @supplied.get(chargeback.transaction_id), @today)
}

fn Screener.rule(edit self, code: Str) -> Rule? {
  if @cache.rule(code) is some(answer) { return answer.rule }

  rule = @acquirer.rule(code)
  @cache.keep_rule(RuleAnswer { code, rule })
  rule
}

fn Screener.records(edit self, id: Str) -> Records {
  if @cache.records(id) is some(kept) { return kept }

  records = @acquirer.records(id)
  if @repeated_ids.has(id) { @cache.keep_records(records) }
  records
}
