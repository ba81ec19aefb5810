// Chooses the waypoints for a pass.
import ./interpolation { Degrees, Waypoint, error_bound, waypoint_at }
import ./sky { Pass }
import ./track { UnixMs }

const tolerance: Degrees = 0.1

// Gaps are sized for a little less than the tolerance. That leaves room for the true turn of the
// Earth, which differs from mean sidereal time by UTC by up to 0.009 degrees.
const aim: Degrees = 0.09

pub data Plan { waypoints: List<Waypoint>, worst_error: Degrees }

// Even waypoints that are a millisecond apart can't follow the target from this time.
pub data TooFast { time_ms: UnixMs }

pub TooFast is Shown {
  fn text(self) -> LogLine {
    "at {Moment.from_ms(@time_ms)} the target moves too fast to follow within 0.1 degrees"
  }
}

fn is_within_aim(pass: Pass, from: Waypoint, gap_ms: Int) -> Bool {
  error_bound(pass, from, waypoint_at(pass, from.time_ms + gap_ms, from.azimuth_deg)) <= aim
}

// Proposes the gap after `from`, by doubling it until it misses the aim and then narrowing in. So
// gaps are long where the axes turn steadily, and short where the azimuth swings.
fn next_gap_ms(pass: Pass, from: Waypoint) -> Int {
  require from.time_ms < pass.end_ms
  claim 1 <= result <= pass.end_ms - from.time_ms

  left_ms = pass.end_ms - from.time_ms
  var good = 1, too_long = 1
  while good == too_long and good < left_ms {
    invariant 1 <= good <= too_long <= left_ms

    too_long = min(2 * good, left_ms)
    if is_within_aim(pass, from, too_long) { good = too_long }
  }

  // The last percent of a gap isn't worth the search.
  while too_long - good > max(1, good / 100) {
    invariant 1 <= good <= too_long <= left_ms

    middle = (good + too_long) / 2
    if is_within_aim(pass, from, middle) { good = middle } else { too_long = middle }
  }

  good
}

pub fn choose(pass: Pass) -> Plan {
  // The times rise strictly, from the track's start to its end.
  claim if succeeds {
    result.waypoints.size >= 2
      and result.waypoints[0].time_ms == pass.start_ms
      and result.waypoints[result.waypoints.size - 1].time_ms == pass.end_ms
  }

  claim if succeeds {
    every i in 1..result.waypoints.size {
      result.waypoints[i - 1].time_ms < result.waypoints[i].time_ms
    }
  }

  claim if succeeds {
    every waypoint in result.waypoints { pass.start_ms <= waypoint.time_ms <= pass.end_ms }
  }

  // No move's bound is over the error that's reported, and that's under a tenth of a degree.
  claim if succeeds {
    every i in 1..result.waypoints.size {
      error_bound(pass, result.waypoints[i - 1], result.waypoints[i]) <= result.worst_error
    }
  }

  claim if succeeds { result.worst_error < 0.1 }

  var from = waypoint_at(pass, pass.start_ms, near_azimuth: 180)
  var waypoints: List<Waypoint> = [from], worst_error: Degrees = 0
  while from.time_ms < pass.end_ms {
    to = waypoint_at(pass, from.time_ms + next_gap_ms(pass, from), from.azimuth_deg)
    error = error_bound(pass, from, to)
    if error >= tolerance { fail TooFast { time_ms: from.time_ms } }

    worst_error = max(worst_error, error)
    waypoints.push(to)
    from = to
  }

  Plan { waypoints, worst_error }
}
