// Streams batches to the mount's controller. What each answer leads to is in answers.stet.
import rate_limit
import web
import ./answers { Outcome, Wait }
import ./batches { set_off_at }
import ./interpolation { Decimals, Waypoint }
import ./news
import ./pace { Limit, Turns, is_held_back, is_only_wait_left }
import ./requests { post }

// The stream stopped after the controller had accepted this many batches.
pub data Stopped { accepted: Int, outcome: Outcome, reason: Text }

// Each `wait` here came with the latest answer, and no request has waited it out yet.
pub data Ending { stopped: Stopped?, wait: Wait? }
data Accepted { at: Moment, wait: Wait? }
data Undelivered { outcome: Outcome, reason: Text, wait: Wait? }

// Posts a batch until it's accepted or given up. `earlier_wait` came with the batch before it.
fn deliver(
  api: web.Client,
  limit: Limit,
  batch: [Waypoint],
  decimals: Decimals,
  earlier_wait: Wait?,
) -> Accepted {
  // Every request has a turn of its own.
  claim before post(_, _, _) {
    last rate_limit.wait_for_turn returned _
      and post.calls.size < rate_limit.wait_for_turn.calls.size
  }

  // The limiter is held back after every request, before this call ends or asks for another turn.
  claim is_held_back(limit)
  claim before rate_limit.wait_for_turn(_, _) { is_held_back(limit) }
  claim before post(_, _, _) {
    after post(_, _, _) returned _ { rate_limit.wait_for_turn returned _ }
  }

  // It sends only this batch, and again only if every earlier try is known not to have been taken.
  claim before post(_, posted, places) {
    posted == batch
      and places == decimals
      and every post(_, _, _) returned earlier { earlier.shows_not_done() }
  }

  // A batch counts as accepted exactly when it gets a 2xx and wasn't cut off on its way.
  claim succeeds
    == (last post(_, _, _) returned :response(answer)
      and 200 <= answer.status <= 299
      and not answer.upload_incomplete)

  // A batch is only reported as not taken if no try can have been.
  claim if fails Undelivered(e) and e.outcome is :not_taken {
    every post(_, _, _) returned sent { sent.shows_not_done() }
  }

  // No wait is forgotten, including one from before this call.
  claim if succeeds {
    is_only_wait_left(result.wait) and rate_limit.wait_for_turn returned _
  }

  claim if fails Undelivered(e) {
    is_only_wait_left(e.wait) and (e.wait == earlier_wait or rate_limit.wait_for_turn returned _)
  }

  news.waiting(earlier_wait)
  var wait = earlier_wait, failed_connections = 0
  loop {
    rate_limit.wait_for_turn(Turns) catch _ {
      fail Undelivered { outcome: :not_taken, reason: "the wait for a turn was canceled", wait }
    }

    sent = post(api, batch, decimals)
    ended_at = Clock.now()
    wait = pace.hold_back_after(sent, limit)
    match answers.next_step(sent, wait, failed_connections) {
      :go_on => return Accepted { at: ended_at, wait }
      :stop(outcome) => fail Undelivered { outcome, reason: answers.describe(sent), wait }
      :send_again(asked) => {
        failed_connections = 0
        news.put_off(asked)
      }
      :reconnect(cause, delay) => {
        failed_connections += 1
        Turns.pause(delay)
        news.reconnecting(cause, delay)
      }
    }
  }
}

spec fn is_latest_late(batches: [List<Waypoint>]) -> Bool {
  last deliver returned accepted and accepted.at > set_off_at(batches, deliver.calls.size - 1)
}

spec fn is_latest_reported() -> Bool { news.late(i: deliver.calls.size - 1) called }

// Sends the batches in order, and stops at the first that isn't accepted. Either way, the caller
// has to stay for the wait that's left.
pub fn stream(
  site: web.Site,
  limit: Limit,
  batches: [List<Waypoint>],
  decimals: Decimals,
) -> Ending {
  claim before deliver(_, _, batch, places, _) {
    deliver never failed
      and deliver.calls.size < batches.size
      and batch == batches[deliver.calls.size]
      and places == decimals
  }

  claim if result.stopped is none { deliver never failed and deliver.calls.size == batches.size }

  // If it stops, it counts the batches that were accepted and passes on the fate of the next.
  claim if result.stopped is some(stopped) {
    stopped.accepted == deliver.calls.size - 1
      and deliver failed _
      and every deliver(_, _, _, _, _) failed e { e.outcome == stopped.outcome }
  }

  // Even the first request is held back, and each is under the controller's own limit.
  claim before deliver(_, its_limit, _, _, _) {
    its_limit == limit and rate_limit.Limiter.pause(_, limit.spacing()) called
  }

  claim is_only_wait_left(result.wait)

  // A batch that's accepted late is reported before the stream goes on or ends, and no other is.
  claim before deliver(_, _, _, _, _) { not is_latest_late(batches) or is_latest_reported() }
  claim not is_latest_late(batches) or is_latest_reported()
  claim before news.late(i, _) { i == deliver.calls.size - 1 and is_latest_late(batches) }

  api = web.Client { site, timeout: 10s }
  with Turns = limit.limiter() {
    pace.hold_back_first(limit)

    var wait: Wait? = none
    for i, batch in batches {
      invariant deliver.calls.size == i

      accepted = deliver(api, limit, batch, decimals, wait) catch e {
        stopped = Stopped { accepted: i, outcome: e.outcome, reason: e.reason }
        return Ending { stopped, wait: e.wait }
      }

      news.accepted(i, batches.size)
      if accepted.at > set_off_at(batches, i) { news.late(i, batches.size) }
      wait = accepted.wait
    }

    Ending { stopped: none, wait }
  }
}
