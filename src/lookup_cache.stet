// The acquirer's answers, kept for reuse. Rules and records share one memory limit.
import bytes
import lru
import ./verdicts { Records, Rule }

// That the acquirer has no rule for a code is an answer too, and is kept like any other.
pub data RuleAnswer { code: Text, rule: Rule? } where if rule is some(found) { found.code == code }

// A reason code and a transaction id may be spelled alike, so a key says which one it is.
type Key = reason_code(Text) | transaction(Text)
type Answer = rule(RuleAnswer) | records(Records)

fn Answer.key(self) -> Key {
  match self {
    :rule(answer) => :reason_code(answer.code)
    :records(records) => :transaction(records.transaction_id)
  }
}

pub type LookupCache { answers: lru.Lru<Key, Answer> }
  claim lru.is_well_formed(@answers)

  // **No mix-ups.** Each answer is filed under the code or the id that it was fetched for.
  claim every key: Key {
    if lru.value_of(@answers, key) is some(answer) { answer.key() == key }
  }

  // **The memory limit.** The entries' weights add up to no more than the limit.
  claim lru.is_within_limits(@answers)
  claim every method { @answers.max_weight == old @answers.max_weight }

pub spec fn LookupCache.max_bytes(self) -> Int { @answers.max_weight }

// Whether this is the answer that's kept for the code. A `rule` of none means "no such rule".
pub spec fn LookupCache.has_rule(self, code: Str, rule: Rule?) -> Bool {
  lru.value_of(@answers, :reason_code(code)) is some(:rule(answer)) and answer.rule == rule
}

pub spec fn LookupCache.has_records(self, records: Records) -> Bool {
  lru.value_of(@answers, :transaction(records.transaction_id)) is some(:records(kept))
    and kept == records
}

// Whether each answer that's here was in `before` too, or is the one that was `added`.
spec fn LookupCache.has_only(self, before: LookupCache, added: Answer?) -> Bool {
  every key: Key {
    if lru.value_of(@answers, key) is some(answer) {
      lru.value_of(before.answers, key) == answer or added == answer
    }
  }
}

pub fn LookupCache.new(max_bytes: Size) -> LookupCache {
  claim result.answers.max_weight == max_bytes

  LookupCache { answers: lru.Lru.new(max_entries: Int.max_value(), max_weight: max_bytes) }
}

pub fn LookupCache.rule(edit self, code: Str) -> RuleAnswer? {
  claim if result is some(answer) {
    answer.code == code and (old self).has_rule(code, answer.rule)
  }

  claim @has_only(old self, none)

  if @answers.get(:reason_code(code)) is some(:rule(answer)) { answer } else { none }
}

pub fn LookupCache.records(edit self, id: Str) -> Records? {
  claim if result is some(records) {
    records.transaction_id == id and (old self).has_records(records)
  }

  claim @has_only(old self, none)

  if @answers.get(:transaction(id)) is some(:records(records)) { records } else { none }
}

pub fn LookupCache.keep_rule(edit self, take answer: RuleAnswer) {
  claim @has_only(old self, Answer.rule(old answer))

  @keep(:rule(answer))
}

pub fn LookupCache.keep_records(edit self, take records: Records) {
  claim @has_only(old self, Answer.records(old records))

  @keep(:records(records))
}

// An answer that's larger than the whole cache isn't kept, and is fetched again when it's needed.
fn LookupCache.keep(edit self, take answer: Answer) {
  key = answer.key()
  size = weight(key, answer)
  _ = @answers.put(key, answer, weight: size)
}

// What lru says that an entry takes, besides its contents.
const entry_overhead = 160

// The cache holds each key twice: in its index, and in the entry.
fn weight(key: Key, answer: Answer) -> Int {
  key_size = bytes.memory_size(key) else panic("a key can be measured")
  answer_size = bytes.memory_size(answer) else panic("an answer can be measured")
  entry_overhead + 2 * key_size + answer_size
}
