// What one answer from the controller leads to: a wait, and the next step for its batch.
import web
import ./retry_after

// A wait is guessed if the controller seems to have asked for one that can't be read.
pub data Wait { length: Duration, is_guessed: Bool }

const guessed_wait = 10s

// The client gives no headers at all if they break off, are too many or too large, or have a length
// or a Transfer-Encoding that it can't use. Only a status that usually has a wait then suggests
// one.
fn may_have_asked_for_wait(response: web.Response) -> Bool {
  response.headers.has("retry-after")
    or (response.status is 429 | 503 and response.headers.raw().is_empty())
}

// The wait that the controller asked for, with a batch that it accepted or one that it didn't.
// `per` is the period over which it counts requests.
pub fn requested_wait(sent: web.SendResult, per: Duration) -> Wait? {
  // A wait that's known to be asked for is never treated as none.
  claim if sent is :response(answer)
      and (answer.status == 429 or answer.headers.has("retry-after")) {
    result is not none
  }

  // Only a value that was read can make a Retry-After count for less than 10 seconds.
  claim if sent is :response(answer) and answer.headers.has("retry-after") {
    result is some(wait)
      and (wait.length >= 10s or retry_after.named_wait returned some(wait.length))
  }

  :response(response) = sent else return none
  if retry_after.named_wait(response) is some(length) { return Wait { length, is_guessed: false } }

  // If there were too many requests, a whole period clears the controller's count.
  period = if response.status == 429 { per } else { 0s }
  if may_have_asked_for_wait(response) {
    return Wait { length: max(guessed_wait, period), is_guessed: true }
  }

  if response.status == 429 { Wait { length: period, is_guessed: false } } else { none }
}

// Whether the controller has the batch that the stream stopped at.
pub type Outcome = not_taken | unknown

pub type Step =
  | go_on                             // The batch was accepted.
  | send_again(Wait)                  // The controller put it off until after this wait.
  | reconnect(web.NotSent, Duration)  // It never left, and is tried again after this long.
  | stop(Outcome)

// How long to wait after each failure to connect in a row, before giving up.
const reconnect_delays = [1s, 2s, 4s, 8s]

// `wait` is the one that this answer asked for, and `failed_connections` counts the failures to
// connect that came straight before it.
pub fn next_step(sent: web.SendResult, wait: Wait?, failed_connections: Int) -> Step {
  if sent is :response(response) and response.ok() and not response.upload_incomplete {
    return :go_on
  }

  // A batch that may have been taken is never sent again.
  if not sent.shows_not_done() { return :stop(:unknown) }

  if wait is some(asked)
      and (sent.status() == 429 or (sent.status() == 503 and not asked.is_guessed)) {
    return :send_again(asked)
  }

  if sent is :not_sent(cause)
      and not cause.is_lasting()
      and reconnect_delays.get(failed_connections) is some(delay) {
    return :reconnect(cause, delay)
  }

  :stop(:not_taken)
}

// The answer, as the reason for stopping.
pub fn describe(sent: web.SendResult) -> Text {
  :response(response) = sent else return sent.describe()
  answer = "the controller answered {response.status} {response.lossy_text()}".trim()
  if response.upload_incomplete { "{answer}, and didn't read the whole batch" } else { answer }
}
