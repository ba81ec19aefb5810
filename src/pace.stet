// Keeps requests within the controller's limit, and out of the waits that it asks for.
import rate_limit
import web
import ./answers { Wait, requested_wait }
import ./news
import ./requests

pub type RequestCount = Int where it >= 1, "must be at least 1"
pub type Period = Duration where 0s < it <= 8760h, "must be over 0 and at most a year"

// The controller takes at most this many requests in any such period.
pub data Limit { requests: RequestCount, per: Period }

// Requests are evenly spaced, which suits a controller however it counts them. This rounds up.
pub fn Limit.spacing(self) -> Period {
  claim result.micros() * @requests >= @per.micros()
  claim (result.micros() - 1) * @requests < @per.micros()

  1us * @per.micros().ceil_div(@requests)
}

pub locked port Turns = rate_limit.Limiter

pub fn Limit.limiter(self) -> rate_limit.Limiter {
  rate_limit.Limiter.new(rate_limit.WindowLimit { n: 1, per: @spacing() })
}

// Even the first request is held back, since another run may have only just ended.
pub fn hold_back_first(limit: Limit) {
  Turns.pause(limit.spacing())
  news.spacing(limit.spacing())
}

// Holds back the request after this answer, and returns the wait that the answer asked for.
pub fn hold_back_after(sent: web.SendResult, limit: Limit) -> Wait? {
  // The controller counts a request when it arrives, which may be as late as its answer.
  Turns.pause(limit.spacing())

  wait = try requested_wait(sent, limit.per)
  Turns.pause(wait.length)
  if wait.is_guessed { news.guessed(wait) }
  wait
}

// Nothing is saved between runs, so only staying keeps the next one from calling during this wait.
pub fn stay_for(wait: Wait?) {
  if wait is some(asked) and asked.length > 0s {
    news.staying(asked)
    _ = Timer.sleep(asked.length)
  }
}

// ## The rules that a stream of requests keeps

// After each request so far, the limiter was paused for the spacing and for any wait that was asked
// for.
pub spec fn is_held_back(limit: Limit) -> Bool {
  after requests.post(_, _, _) returned sent {
    Turns.pause(limit.spacing()) called and any requested_wait(answer, per) returned wait {
      identical(answer, sent)
        and per == limit.per
        and if wait is some(asked) { Turns.pause(asked.length) called }
    }
  }
}

// The limiter has given a turn since each wait that was asked for, apart from this one.
pub spec fn is_only_wait_left(left: Wait?) -> Bool {
  after requested_wait(_, _) returned some(wait) {
    left == wait or rate_limit.wait_for_turn returned _
  }
}
