// The mount controller's HTTP interface.
import json { Json }
import rate_limit
import web
import ./interpolation { Waypoint }

pub type RequestCount = Int where it >= 1, "must be at least 1"
pub type Period = Duration where 0s < it <= 8760h, "must be over 0 and at most a year"

// The controller takes at most this many requests in any such period.
pub data Limit { requests: RequestCount, per: Period }

// Requests are evenly spaced, which suits a controller however it counts them. This rounds up.
fn Limit.spacing(self) -> Period {
  claim result.micros() * @requests >= @per.micros()

  1us * @per.micros().ceil_div(@requests)
}

locked port Turns = rate_limit.Limiter

data Body { waypoints: List<Waypoint> }
Body is Json

// With `status_only` the client never repeats a request by itself, which would bypass the limit.
// `truncate_body` makes it wait for slow headers, which may hold a Retry-After.
fn post(api: web.Client, batch: [Waypoint]) -> web.SendResult {
  body = json.encode(Body { waypoints: copy batch })
  request = web.Request {
    method: "POST",
    body: :json(body),
    status_only: true,
    truncate_body: true,
    max_body: 200,
  }

  api.send("/waypoints", request)
}

// Whether the controller has the batch that the stream stopped at.
pub type Outcome = not_taken | unknown

// The stream stopped after the controller had accepted this many batches.
pub data Stopped { accepted: Int, outcome: Outcome, reason: Text }

data Undelivered { outcome: Outcome, reason: Text }

fn describe(sent: web.SendResult) -> Text {
  :response(response) = sent else return sent.describe()
  "the controller answered {response.status} {response.lossy_text()}".trim()
}

fn deliver(api: web.Client, limit: Limit, batch: [Waypoint]) {
  rate_limit.wait_for_turn(Turns) catch _ {
    fail Undelivered { outcome: :not_taken, reason: "the wait for a turn was canceled" }
  }

  sent = post(api, batch)

  // The controller counts a request when it arrives, which may be as late as its answer.
  Turns.pause(limit.spacing())

  if sent is :response(response) and response.ok() { return }
  outcome: Outcome = if sent.shows_not_done() { :not_taken } else { :unknown }
  fail Undelivered { outcome, reason: describe(sent) }
}

// Sends the batches in order, and stops at the first that isn't accepted.
pub fn stream(site: web.Site, limit: Limit, batches: [List<Waypoint>]) {
  api = web.Client { site, timeout: 10s }
  with Turns = rate_limit.Limiter.new(rate_limit.WindowLimit { n: 1, per: limit.spacing() }) {
    // Another run may have only just ended.
    Turns.pause(limit.spacing())

    for i, batch in batches {
      deliver(api, limit, batch) catch e {
        fail Stopped { accepted: i, outcome: e.outcome, reason: e.reason }
      }

      Console.print("Batch {i + 1} of {batches.size} accepted")
    }
  }
}
