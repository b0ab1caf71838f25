// The acquirer's server, which has the rule for each reason code and the records of each
// transaction.
import error
import json { Json }
import rate_limit
import tasks
import time { Date }
import web
import ./lookup_failures { LookupFailure }
import ./verdicts { Records, Rule }

pub type Acquirer { api: web.Client }

// The acquirer allows this many requests in any period of this length.
pub data Rate { requests: RequestCount, period: Period }
pub type RequestCount = Int where it >= 1
pub type Period = Duration where 0s < it <= 31_622_400s, "must be over 0s and at most a year"

// Returns the least time to leave between one request and the next.
pub fn Rate.gap(self) -> Period {
  // **The pace.** One request more than the rate allows doesn't fit in a period.
  claim result.micros() * @requests >= @period.micros()

  // No shorter gap would do.
  claim (result.micros() - 1) * @requests < @period.micros()

  @period.micros().ceil_div(@requests) * 1us
}

data Authorization is Json { transaction_id: Text, transaction_date: Date }
data Delivery is Json { transaction_id: Text, delivery_date: Date }

// Each run has its own count of requests, so runs that follow each other could add up to more than
// the rate. To prevent that, requests are evenly spaced, and this waits out one gap before the
// first.
pub fn at(url: Url, rate: Rate, auth: web.Auth? = none) -> Acquirer {
  max_rate = rate_limit.WindowLimit { n: 1, per: rate.gap() }
  _ = tasks.sleep(max_rate.per)

  // Every request only reads, so one that fails can be made again. Retries count toward the rate.
  // If `time_limit` were left out, a lookup would give up at a Retry-After of over half a minute.
  retry = web.Retry { max_attempts: 3, statuses: [429, 500, 502, 503, 504], time_limit: forever }
  Acquirer { api: web.Client { site: web.site(url), auth, retry, max_rate } }
}

// Only a 404 means that there's no such rule or record.
spec fn is_not_found(e: error.Error) -> Bool { e.source is :peer and e.code == "404" }

// Whether the server has answered any request with a 401.
pub spec fn was_token_refused() -> Bool {
  any web.Client.get_json(_, _) failed e { e.source is :peer and e.code == "401" }
}

// Whether the server sent `rule` and named exactly this code. If `rule` is none, it sent a 404.
spec fn sent_rule(code: Str, rule: Rule?) -> Bool {
  if rule is some(found) {
    any web.Client.get_json<Rule>(_, _) returned sent { sent.code == code and sent == found }
  } else {
    any web.Client.get_json<Rule>(_, _) failed e { is_not_found(e) }
  }
}

// Whether the server sent `date` in an authorization record that names exactly this id. If `date`
// is none, it sent a 404.
spec fn sent_transaction_date(id: Str, date: Date?) -> Bool {
  if date is some(found) {
    any web.Client.get_json<Authorization>(_, _) returned sent {
      sent.transaction_id == id and sent.transaction_date == found
    }
  } else {
    any web.Client.get_json<Authorization>(_, _) failed e { is_not_found(e) }
  }
}

// The same, of a delivery record.
spec fn sent_delivery_date(id: Str, date: Date?) -> Bool {
  if date is some(found) {
    any web.Client.get_json<Delivery>(_, _) returned sent {
      sent.transaction_id == id and sent.delivery_date == found
    }
  } else {
    any web.Client.get_json<Delivery>(_, _) failed e { is_not_found(e) }
  }
}

// Returns none if the acquirer has no rule for this code.
pub fn Acquirer.rule(self, code: Str) -> Rule? {
  claim if succeeds {
    if result is some(rule) { rule.code == code }
  }

  // **No other code's rule.** The answer is the server's, for this very code.
  claim if succeeds { sent_rule(code, result) }

  claim (fails :unauthorized) == was_token_refused()

  rule = try @fetch<Rule>("rule", "/reason-codes/{code}")
  if rule.code != code {
    fail LookupFailure.no_answer("the rule is for another reason code")
  }

  rule
}

pub fn Acquirer.records(self, id: Str) -> Records {
  claim if succeeds { result.transaction_id == id }

  // **No other transaction's records.** Each date is the server's, for this very id.
  claim if succeeds { sent_transaction_date(id, result.transaction_date) }
  claim if succeeds { sent_delivery_date(id, result.delivery_date) }

  claim (fails :unauthorized) == was_token_refused()

  outcomes = tasks.all(
    () => outcome_of(() => @transaction_date(id)),
    () => outcome_of(() => @delivery_date(id)),
  )
  match outcomes {
    (:answered(transaction_date), :answered(delivery_date)) => {
      Records { transaction_id: id, transaction_date, delivery_date }
    }
    (authorization, delivery) => fail @follow_up_failure(id, authorization, delivery)
  }
}

// How the lookup of one record ended. `:failed_second` means that the other had failed already.
type Outcome = answered(Date?) | failed(LookupFailure) | failed_second(LookupFailure)

// Runs one side of a `tasks.all`. A failure cancels the other side, as usual, but it's returned,
// since `all` would keep only the first.
fn outcome_of(look_up: fn() -> Date? fails LookupFailure) -> Outcome {
  date = look_up() catch failure {
    if tasks.is_canceled() { return :failed_second(failure) }

    tasks.cancel_siblings()
    return :failed(failure)
  }

  :answered(date)
}

fn Outcome.failure(self) -> LookupFailure? {
  if self is :failed(failure) | :failed_second(failure) { failure } else { none }
}

// Once either record has failed, the chargeback can't be decided, so the other isn't retried. All
// that still matters is whether it gets a 401, which outranks any other failure. So if it was still
// waiting for its first turn, it gets a last try, or the rate would decide whether a 401 is seen.
// Without a 401, the result is the failure that came first.
fn Acquirer.follow_up_failure(
  self,
  id: Str,
  authorization: Outcome,
  delivery: Outcome,
) -> LookupFailure {
  once = @without_retries()
  is_refused = match (authorization.failure(), delivery.failure()) {
    (some(:unauthorized), _) | (_, some(:unauthorized)) => true
    (some(:not_sent(_)), _) => is_refused_on_last_try(() => once.transaction_date(id))
    (_, some(:not_sent(_))) => is_refused_on_last_try(() => once.delivery_date(id))
    else => false
  }

  if is_refused { return :unauthorized }
  if authorization is :failed(first) { return first }
  delivery.failure() else authorization.failure() else panic("one of them failed")
}

// A kept connection may have been closed just as it was reused, which says nothing about the token.
// So a last try that's dropped is sent once more, in its turn like any other request.
fn is_refused_on_last_try(look_up: fn() -> Date? fails LookupFailure) -> Bool {
  _ = (look_up() catch :dropped(_) { look_up() }) catch failure { return failure is :unauthorized }
  false
}

fn Acquirer.without_retries(self) -> Acquirer {
  Acquirer { api: web.Client { ..@api, retry: none } }
}

// Each record names its transaction. That's checked, because a server or a proxy may take two
// different ids for the same one, as by ignoring their case or their leading zeros.
fn Acquirer.transaction_date(self, id: Str) -> Date? {
  record = try @fetch<Authorization>("authorization record", "/transactions/{id}/authorization")
  if record.transaction_id != id {
    fail LookupFailure.no_answer("the authorization record is for another transaction")
  }

  record.transaction_date
}

fn Acquirer.delivery_date(self, id: Str) -> Date? {
  record = try @fetch<Delivery>("delivery record", "/transactions/{id}/delivery")
  if record.transaction_id != id {
    fail LookupFailure.no_answer("the delivery record is for another transaction")
  }

  record.delivery_date
}

// Only a 404 means that there's no such thing. `subject` names it in a failure's message.
fn Acquirer.fetch<T: Json + Owned>(self, subject: Str, path: Url) -> T? {
  if not path.is_valid() {
    message = lookup_failures.message_for(subject, "a URL can't hold this id or code")
    fail LookupFailure.no_answer(message)
  }

  @api.get_json<T>(path) catch e {
    if e.source is :peer and e.code == "404" { return none }
    if e.source is :peer and e.code == "401" { fail LookupFailure.unauthorized }
    fail lookup_failures.of_error(subject, e)
  }
}
