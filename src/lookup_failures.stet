// Why a lookup failed, and the message that the report then gives.
import error
import web

// All but the last concern one lookup, and have its message.
pub type LookupFailure =
  | timed_out(Text)
  | not_sent(Text)   // It was canceled while it waited for its first turn.
  | dropped(Text)    // Its connection was closed or reset before any of a response came.
  | no_answer(Text)  // It failed in any other way.
  | unauthorized     // The token was refused, so no other lookup would work either.

// Returns none for a refused token.
pub fn LookupFailure.message(self) -> Text? {
  match self {
    :timed_out(message) | :not_sent(message) | :dropped(message) | :no_answer(message) => message
    :unauthorized => none
  }
}

// `subject` names what was asked for, such as "delivery record".
pub fn of_error(subject: Str, e: error.Error) -> LookupFailure {
  cause = e.operator_message()
  message = message_for(subject, cause)
  if is_timeout(message) { return :timed_out(message) }
  if e.code == "no_turn" { return :not_sent(message) }
  if cause == dropped_cause { return :dropped(message) }
  :no_answer(message)
}

// `is_timeout` reads this form back from saved reports, so it has to go on reading today's.
const opening = "can't get the "
const before_cause = ": "

pub fn message_for(subject: Str, cause: Str) -> Text { "{opening}{subject}{before_cause}{cause}" }

// A report has nothing but the message. So a timeout is always told by that, even as it happens,
// and a second pass can't disagree with the first.
pub fn is_timeout(message: Str) -> Bool {
  (lookup, some(cause)) = message.cut_text(before_cause) else return false
  lookup.starts_with(opening) and timeout_causes.has(cause)
}

// The waits that may time out: for a connection, for the response, and for the rest of its body.
const timeout_causes: List<Text> = [
  words_for(:not_sent(:timed_out)),
  words_for(:timed_out),
  words_for(:truncated(200, :timed_out)),
]

const dropped_cause = words_for(:lost(:no_response))

// Returns how the HTTP client describes this failure. Its errors differ in little but their words.
fn words_for(take outcome: web.SendResult) -> Text {
  _ = outcome.require_success(web.Request {}) catch e { return e.operator_message() }
  panic("it isn't a success")
}
