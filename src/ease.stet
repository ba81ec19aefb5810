// Plans a pass for a mount whose azimuth is too slow for the swing at the keyhole.
//
// Close to the zenith, even a large error in azimuth is a small one on the sky. So the mount can
// start its swing early and end it late, at one steady rate. For a star straight overhead, half a
// turn at 2 degrees a second strays by 0.072 degrees, and a star that misses the zenith needs less.
import ./interpolation { Decimals, Waypoint, is_rounded, waypoint_at }
import ./mount_limits { Rate, azimuth_rate }
import ./plan { Plan, ShortMoves, rises_from_start }
import ./sky { Pass }
import ./track { UnixMs }

// The choices that a try at easing makes. A swing is centered where the target is as steep
// `reach_ms` before as it is that long after, so with 0 it's at the steepest instant.
data Method { reach_ms: Size, short_moves: ShortMoves }

// This treats short moves as the plain plan does.
fn first_method(decimals: Decimals) -> Method {
  Method { reach_ms: 0, short_moves: plan.short_moves_for(decimals) }
}

// A star's listed position may jump, when its last digit changes. That can make it approach the
// zenith twice, or put a sudden turn into a very short move, even with six places. The reach is
// half of the longest swing at 2 degrees a second. A star goes up to 0.19 degrees in that time, so
// a jump of a hundredth hardly changes how near it seems to be on either side.
const second_method = Method { reach_ms: 45_000, short_moves: :avoided }

fn steepness(pass: Pass, time_ms: UnixMs) -> F64 {
  sky.angles_of(pass.direction_at(time_ms)).altitude.abs()
}

// When the target is nearest the zenith or the nadir, judged from `reach_ms` away on either side.
// Seen that way, it has to approach only once in that time.
fn closest_approach_ms(pass: Pass, from_ms: UnixMs, to_ms: UnixMs, reach_ms: Size) -> UnixMs {
  var early = from_ms, late = to_ms
  while early < late {
    middle = early + (late - early) / 2
    before = steepness(pass, max(middle - reach_ms, pass.start_ms))
    after = steepness(pass, min(middle + 1 + reach_ms, pass.end_ms))
    if before < after { early = middle + 1 } else { late = middle }
  }

  early
}

// The two waypoints after `start` in a swing. The end is on the target. The middle has the target's
// altitude, but an azimuth that's halfway, so that the rate is the same on both sides of it.
fn swing_from(
  pass: Pass,
  start: Waypoint,
  half_ms: Int,
  decimals: Decimals,
) -> (Waypoint, Waypoint) {
  claim is_rounded(result.0, decimals) and is_rounded(result.1, decimals)

  middle = waypoint_at(pass, start.time_ms + half_ms, start.azimuth_deg, decimals)
  end = waypoint_at(pass, middle.time_ms + half_ms, start.azimuth_deg, decimals)
  halfway = (start.azimuth_deg + end.azimuth_deg).div_to_places(2, decimals, :floor)
    else panic("an angle is far from overflowing")
  (Waypoint { ..middle, azimuth_deg: halfway }, end)
}

fn is_slow_enough(
  pass: Pass,
  middle_ms: UnixMs,
  half_ms: Int,
  rate: Rate,
  decimals: Decimals,
) -> Bool {
  start = waypoint_at(pass, middle_ms - half_ms, near_azimuth: 180, decimals: decimals)
  (middle, end) = swing_from(pass, start, half_ms, decimals)
  azimuth_rate(start, middle) <= rate and azimuth_rate(middle, end) <= rate
}

// Half the length of the shortest swing that keeps the rate, since that one strays least. It's none
// if that would be over `room_ms`.
fn half_swing_ms(
  pass: Pass,
  middle_ms: UnixMs,
  room_ms: Int,
  rate: Rate,
  decimals: Decimals,
) -> Int? {
  claim if result is some(half_ms) { 1 <= half_ms <= room_ms }

  if room_ms < 1 or not is_slow_enough(pass, middle_ms, room_ms, rate, decimals) { return none }

  var too_short = 0, good = room_ms
  while good - too_short > 1 {
    half_ms = (too_short + good) / 2
    if is_slow_enough(pass, middle_ms, half_ms, rate, decimals) {
      good = half_ms
    } else {
      too_short = half_ms
    }
  }

  good
}

// Makes the waypoints end at that time, on the target, by taking back any after `kept_ms`.
fn end_at(
  pass: Pass,
  edit waypoints: List<Waypoint>,
  kept_ms: UnixMs,
  time_ms: UnixMs,
  decimals: Decimals,
  short_moves: ShortMoves,
) {
  proved require rises_from_start(pass, waypoints),
    pass.start_ms <= kept_ms <= time_ms <= pass.end_ms
  proved require every waypoint in waypoints { is_rounded(waypoint, decimals) }
  claim rises_from_start(pass, waypoints) and waypoints[waypoints.size - 1].time_ms == time_ms
  claim every waypoint in waypoints { is_rounded(waypoint, decimals) }

  while waypoints[waypoints.size - 1].time_ms > kept_ms { _ = waypoints.pop() }
  while waypoints[waypoints.size - 1].time_ms < time_ms {
    from = waypoints[waypoints.size - 1]
    waypoints.push(plan.next_waypoint(pass, from, time_ms, decimals, short_moves))
  }
}

// Follows the target as `plan.choose` does, but puts a swing in place of each move that's too fast.
// It's none if a swing would run into the one before it, or off an end of the track.
fn propose(pass: Pass, rate: Rate, decimals: Decimals, method: Method) -> List<Waypoint>? {
  claim if result is some(proposed) {
    plan.spans(pass, proposed) and every waypoint in proposed { is_rounded(waypoint, decimals) }
  }

  var waypoints: List<Waypoint> = [
    waypoint_at(pass, pass.start_ms, near_azimuth: 180, decimals: decimals),
  ]
  var last_swing_end_ms = pass.start_ms
  while waypoints[waypoints.size - 1].time_ms < pass.end_ms {
    invariant rises_from_start(pass, waypoints) and pass.start_ms <= last_swing_end_ms

    from = waypoints[waypoints.size - 1]
    to = plan.next_waypoint(pass, from, pass.end_ms, decimals, method.short_moves)
    if azimuth_rate(from, to) <= rate {
      waypoints.push(to)
      continue
    }

    middle_ms = closest_approach_ms(pass, from.time_ms, to.time_ms, method.reach_ms)
    room_ms = min(middle_ms - last_swing_end_ms, pass.end_ms - middle_ms)
    half_ms = try half_swing_ms(pass, middle_ms, room_ms, rate, decimals)
    start_ms = middle_ms - half_ms
    kept_ms = max(last_swing_end_ms, start_ms - method.short_moves.shortest_beside_ms(half_ms))
    end_at(pass, edit waypoints, kept_ms, start_ms, decimals, method.short_moves)

    (middle, end) = swing_from(pass, waypoints[waypoints.size - 1], half_ms, decimals)
    waypoints.push(middle)
    waypoints.push(end)
    last_swing_end_ms = end.time_ms
  }

  waypoints
}

spec fn is_eased(pass: Pass, eased: Plan, rate: Rate, decimals: Decimals) -> Bool {
  plan.is_sound(pass, eased)
    and plan.is_rounded_to(eased, decimals)
    and mount_limits.is_enough(:max_az_rate, rate, eased.waypoints)
}

fn try_easing(pass: Pass, rate: Rate, decimals: Decimals, method: Method) -> Plan? {
  claim if result is some(eased) { is_eased(pass, eased, rate, decimals) }

  waypoints = try propose(pass, rate, decimals, method)
  if mount_limits.Kind.max_az_rate.need(waypoints).value > rate { return none }
  plan.through(pass, waypoints, decimals)
}

// A plan whose azimuth keeps the rate, or none if the swings don't keep the target in view.
pub fn plan_at(pass: Pass, rate: Rate, decimals: Decimals) -> Plan? {
  claim if result is some(eased) { is_eased(pass, eased, rate, decimals) }

  // The second method moves the waypoints, so it's kept for tracks that would have no plan at all.
  try_easing(pass, rate, decimals, first_method(decimals))
    else try_easing(pass, rate, decimals, second_method)
}
