// Chooses the waypoints for a pass.
import ./interpolation { Decimals, Degrees, Waypoint, error_bound, is_rounded, waypoint_at }
import ./sky { Pass }
import ./track { UnixMs }

// Every move is held to a little less than a tenth of a degree. That leaves room for the true turn
// of the Earth, which differs from mean sidereal time by UTC by up to 0.009 degrees.
const aim: Degrees = 0.09

// The waypoints are rounded to `decimals` places as they're chosen, so the worst error counts that.
// A plan that's flipped goes over the top, with its altitudes beyond the zenith.
pub data Plan {
  waypoints: List<Waypoint>,
  decimals: Decimals,
  worst_error: Degrees,
  is_flipped: Bool = false,
}

// Even waypoints that are a millisecond apart can't follow the target from this time.
pub data TooFast { time_ms: UnixMs }

pub TooFast is Shown {
  fn text(self) -> LogLine {
    "at {Moment.from_ms(@time_ms)} the target moves too fast to follow within 0.1 degrees"
  }
}

fn is_within_aim(pass: Pass, from: Waypoint, gap_ms: Int, decimals: Decimals) -> Bool {
  error_bound(pass, from, waypoint_at(pass, from.time_ms + gap_ms, from.azimuth_deg, decimals))
    <= aim
}

// Proposes the gap after `from`, by doubling it until it misses the aim and then narrowing in. So
// gaps are long where the axes turn steadily, and short where the azimuth swings.
fn next_gap_ms(pass: Pass, from: Waypoint, until_ms: UnixMs, decimals: Decimals) -> Int {
  require from.time_ms < until_ms
  claim 1 <= result <= until_ms - from.time_ms
  claim result == 1 or is_within_aim(pass, from, result, decimals)

  left_ms = until_ms - from.time_ms
  var good = 1, too_long = 1
  while good == too_long and good < left_ms {
    too_long = min(2 * good, left_ms)
    if is_within_aim(pass, from, too_long, decimals) { good = too_long }
  }

  // The last percent of a gap isn't worth the search.
  while too_long - good > max(1, good / 100) {
    invariant 1 <= good <= too_long <= left_ms

    middle = (good + too_long) / 2
    if is_within_aim(pass, from, middle, decimals) { good = middle } else { too_long = middle }
  }

  good
}

// Whether a very short move may be left at the end of a track, or just before an eased swing. Any
// sudden turn in one asks for a high rate: a tenth of a degree in a millisecond is 100 a second.
pub type ShortMoves = kept | avoided

// A rounded angle turns in sudden steps, but those of six places are too small to matter.
pub fn short_moves_for(decimals: Decimals) -> ShortMoves {
  if decimals == Degrees.places { :kept } else { :avoided }
}

// The shortest move to leave beside one of `gap_ms`. With a quarter, a sudden turn adds at most
// four times as much to its rate as to its neighbor's. A larger share would rework more moves that
// do no harm. Nothing needs exactly a quarter, but any other share would move some plans'
// waypoints.
pub fn ShortMoves.shortest_beside_ms(self, gap_ms: Int) -> Int {
  match self {
    :kept => 0
    :avoided => gap_ms / 4
  }
}

// The waypoint on the target that comes after `from`, and no later than `until_ms`.
pub fn next_waypoint(
  pass: Pass,
  from: Waypoint,
  until_ms: UnixMs,
  decimals: Decimals,
  short_moves: ShortMoves,
) -> Waypoint {
  claim from.time_ms < result.time_ms <= until_ms and is_rounded(result, decimals)

  left_ms = until_ms - from.time_ms
  var gap_ms = next_gap_ms(pass, from, until_ms, decimals)
  if 0 < left_ms - gap_ms < short_moves.shortest_beside_ms(gap_ms) {
    gap_ms = next_gap_ms(pass, from, from.time_ms + left_ms / 2, decimals)
  }

  waypoint_at(pass, from.time_ms + gap_ms, from.azimuth_deg, decimals)
}

spec fn is_sound_move(
  pass: Pass,
  from: Waypoint,
  to: Waypoint,
  worst_error: Degrees,
  decimals: Decimals,
) -> Bool {
  pass.start_ms <= from.time_ms < to.time_ms <= pass.end_ms
    and to == waypoint_at(pass, to.time_ms, from.azimuth_deg, decimals)
    and error_bound(pass, from, to) <= worst_error
}

spec fn misses_in_one_ms(pass: Pass, from: Waypoint, decimals: Decimals) -> Bool {
  pass.start_ms <= from.time_ms < pass.end_ms
    and error_bound(pass, from, waypoint_at(pass, from.time_ms + 1, from.azimuth_deg, decimals))
      > 0.09
}

// The times rise strictly from the track's start, and none is past its end.
pub spec fn rises_from_start(pass: Pass, waypoints: [Waypoint]) -> Bool {
  waypoints.size >= 1
    and waypoints[0].time_ms == pass.start_ms
    and (every i in 1..waypoints.size { waypoints[i - 1].time_ms < waypoints[i].time_ms })
    and every waypoint in waypoints { pass.start_ms <= waypoint.time_ms <= pass.end_ms }
}

pub spec fn spans(pass: Pass, waypoints: [Waypoint]) -> Bool {
  rises_from_start(pass, waypoints)
    and waypoints.size >= 2
    and waypoints[waypoints.size - 1].time_ms == pass.end_ms
}

pub spec fn is_rounded_to(plan: Plan, decimals: Decimals) -> Bool {
  plan.decimals == decimals and every waypoint in plan.waypoints { is_rounded(waypoint, decimals) }
}

// What holds of an upright plan, whether or not it was eased. It runs from the track's start to its
// end, and no move's bound is over the error that's reported.
pub spec fn is_sound(pass: Pass, plan: Plan) -> Bool {
  spans(pass, plan.waypoints)
    and not plan.is_flipped
    and plan.worst_error <= 0.09
    and every i in 1..plan.waypoints.size {
      error_bound(pass, plan.waypoints[i - 1], plan.waypoints[i]) <= plan.worst_error
    }
}

pub fn choose(pass: Pass, decimals: Decimals) -> Plan {
  claim if succeeds { is_sound(pass, result) }
  claim if succeeds { is_rounded_to(result, decimals) }

  // Each waypoint is the path's own at its time, and its azimuth carries on from the one before.
  claim if succeeds {
    result.waypoints[0] == waypoint_at(pass, pass.start_ms, 180, decimals)
      and every i in 1..result.waypoints.size {
        result.waypoints[i] == waypoint_at(
          pass,
          result.waypoints[i].time_ms,
          result.waypoints[i - 1].azimuth_deg,
          decimals,
        )
      }
  }

  // The error is under a tenth of a degree even with the most that the Earth's true turn can add.
  claim if succeeds { result.worst_error + 0.009 < 0.1 }

  // A track is refused only if the millisecond that's named has a bound of over 0.09 degrees.
  claim if fails TooFast(refusal) {
    any near: Degrees {
      misses_in_one_ms(pass, waypoint_at(pass, refusal.time_ms, near, decimals), decimals)
    }
  }

  var from = waypoint_at(pass, pass.start_ms, near_azimuth: 180, decimals: decimals)
  var waypoints: List<Waypoint> = [from], worst_error: Degrees = 0
  spec var near: Degrees = 180
  while from.time_ms < pass.end_ms {
    invariant waypoints.size >= 1 and from == waypoints[waypoints.size - 1]

    // Nothing is left to round once the moves have been checked.
    invariant every waypoint in waypoints { is_rounded(waypoint, decimals) }

    // This names the azimuth that the claim about a refusal says there is.
    invariant from == waypoint_at(pass, from.time_ms, near, decimals)

    // Every move so far keeps all the rules, and a larger worst error can't undo that.
    invariant every i in 1..waypoints.size {
      is_sound_move(pass, waypoints[i - 1], waypoints[i], worst_error, decimals)
    }

    to = next_waypoint(pass, from, pass.end_ms, decimals, short_moves_for(decimals))
    error = error_bound(pass, from, to)
    if error > aim { fail TooFast { time_ms: from.time_ms } }

    worst_error = max(worst_error, error)
    waypoints.push(to)
    spec near = from.azimuth_deg
    from = to
  }

  // The span follows from the rules that each move kept.
  prove every i in 1..waypoints.size { waypoints[i - 1].time_ms < waypoints[i].time_ms }
  prove spans(pass, waypoints)

  Plan { waypoints, decimals, worst_error }
}

// The plan through waypoints that may lie off the target, or none if a move misses the aim.
pub fn through(pass: Pass, take waypoints: List<Waypoint>, decimals: Decimals) -> Plan? {
  proved require spans(pass, waypoints)
  claim if result is some(plan) {
    plan.waypoints == old waypoints and plan.decimals == decimals and is_sound(pass, plan)
  }

  var worst_error: Degrees = 0
  for i in 1..waypoints.size {
    worst_error = max(worst_error, error_bound(pass, waypoints[i - 1], waypoints[i]))
    if worst_error > aim { return none }
  }

  Plan { waypoints, decimals, worst_error }
}
