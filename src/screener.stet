// Gathers the facts about a chargeback, from the cache or the acquirer, and has it judged.
import ./acquirer { Acquirer }
import ./lookup_cache { LookupCache, RuleAnswer }
import ./verdicts { Chargeback, Records, Rule, Verdict }

// Records are kept only for the transactions in `repeated_ids`. Any others would never be asked for
// again, and would push useful ones out of the cache.
pub type Screener { acquirer: Acquirer, cache: LookupCache, repeated_ids: Set<Text> }

// The acquirer wants another token, so there's no use in screening anything else.
pub data Unauthorized {}

pub fn Screener.new(take acquirer: Acquirer, batch: [Chargeback], cache_bytes: Size) -> Screener {
  Screener { acquirer, cache: LookupCache.new(cache_bytes), repeated_ids: repeated_ids(batch) }
}

// Returns the ids of the transactions that are disputed more than once.
fn repeated_ids(batch: [Chargeback]) -> Set<Text> {
  var seen = Set<Str>(), repeated = Set<Text>()
  for chargeback in batch {
    if not seen.add(chargeback.transaction_id) { repeated.add(chargeback.transaction_id) }
  }

  repeated
}

// A failed lookup isn't remembered, so the next chargeback that needs it tries again.
pub fn Screener.screen(edit self, chargeback: Chargeback) -> Verdict {
  @look_up_and_judge(chargeback) catch failure {
    match failure {
      :no_answer(message) => :held(:lookup_failed(message))
      :unauthorized => fail Unauthorized {}
    }
  }
}

fn Screener.look_up_and_judge(edit self, chargeback: Chargeback) -> Verdict {
  rule = @rule(chargeback.reason_code) else return :held(:unknown_reason_code)
  records = @records(chargeback.transaction_id)
  verdicts.judge(chargeback, rule, records)
}

fn Screener.rule(edit self, code: Str) -> Rule? {
  if @cache.rule(code) is some(answer) { return answer.rule }

  rule = @acquirer.rule(code)
  @cache.keep_rule(RuleAnswer { code, rule })
  rule
}

fn Screener.records(edit self, id: Str) -> Records {
  if @cache.records(id) is some(kept) { return kept }

  records = @acquirer.records(id)
  if @repeated_ids.has(id) { @cache.keep_records(records) }
  records
}
