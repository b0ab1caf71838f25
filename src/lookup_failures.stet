// Why a lookup failed, and the message that the report then gives.
import error
import web

// After `:unauthorized`, no other lookup would work either. The rest concern one lookup, and say
// what went wrong. `:not_sent` means that it was canceled while it waited for its first turn.
pub type LookupFailure = timed_out(Text) | no_answer(Text) | not_sent(Text) | unauthorized

// `subject` names what was asked for, such as "delivery record".
pub fn of_error(subject: Str, e: error.Error) -> LookupFailure {
  message = message_for(subject, e.operator_message())
  if is_timeout(message) { return :timed_out(message) }
  if e.code == "no_turn" { return :not_sent(message) }
  :no_answer(message)
}

// `is_timeout` reads this form back from saved reports, so it has to go on reading today's.
const opening = "can't get the "
const before_cause = ": "

pub fn message_for(subject: Str, cause: Str) -> Text { "{opening}{subject}{before_cause}{cause}" }

// A report has nothing but the message. So a timeout is always told by that, even as it happens,
// and a second pass can't disagree with the first.
pub fn is_timeout(message: Str) -> Bool {
  (lookup, some(cause)) = message.cut_text(before_cause) else return false
  lookup.starts_with(opening) and timeout_causes.has(cause)
}

// The waits that may time out: for a connection, for the response, and for the rest of its body.
const timeout_causes: List<Text> = [
  words_for(:not_sent(:timed_out)),
  words_for(:timed_out),
  words_for(:truncated(200, :timed_out)),
]

// Returns how the HTTP client describes this failure.
fn words_for(take outcome: web.SendResult) -> Text {
  _ = outcome.require_success(web.Request {}) catch e { return e.operator_message() }
  panic("it isn't a success")
}
