// Waypoints, and how far from the true path a mount strays when it moves each axis at a steady rate
// from one to the next.
import ./sky { Pass }
import ./track { UnixMs }

// An exact decimal, so that the angles that are checked here are the ones that are sent.
pub type Degrees = Decimal(6)

// How many decimal places the angles in a plan have.
pub type Decimals = Int where 1 <= it <= 6, "must be 1 to 6"

// The azimuth carries on past 360 and below 0, so a straight line never goes the long way around.
pub data Waypoint { time_ms: UnixMs, azimuth_deg: Degrees, altitude_deg: Degrees }

// What one in the last decimal place is worth, in millionths of a degree.
spec fn step_of(decimals: Decimals) -> Int {
  match decimals {
    1 => 100_000
    2 => 10_000
    3 => 1000
    4 => 100
    5 => 10
    else => 1
  }
}

pub spec fn has_places(angle: Degrees, decimals: Decimals) -> Bool {
  angle.units % step_of(decimals) == 0
}

// Neither angle needs more decimal places than that.
pub spec fn is_rounded(waypoint: Waypoint, decimals: Decimals) -> Bool {
  opaque
  has_places(waypoint.azimuth_deg, decimals) and has_places(waypoint.altitude_deg, decimals)
}

fn rounded(degrees: F64, rounding: Round) -> Degrees {
  Degrees.from_float(degrees, rounding) else panic("an angle on the path is finite")
}

fn nearest(degrees: F64, decimals: Decimals) -> Degrees {
  claim has_places(result, decimals)

  if decimals == Degrees.places { return rounded(degrees, :half_even) }

  // Rounding to six places first could turn an angle into a tie, and so round it twice. Cutting it
  // to six never takes it back across one.
  rounded(degrees, :down).round(decimals, :half_up) else panic("an angle is far from overflowing")
}

// An angle as it's printed and sent. This only drops zeros, since rounding here would move the
// mount off the plan that was checked.
pub fn angle_text(angle: Degrees, decimals: Decimals) -> Text {
  require angle.round(decimals, :down) == angle

  // It's the whole angle, with exactly that many places, and a minus sign only if it's below zero.
  claim result.bytes == fixed_point_text(angle.units / step_of(decimals), decimals)

  text = angle.text()
  text[..text.size - (Degrees.places - decimals)]
}

// The waypoint nearest the true path at that time, of those with that many decimal places. Its
// azimuth is within half a turn of `near_azimuth`.
pub fn waypoint_at(
  pass: Pass,
  time_ms: UnixMs,
  near_azimuth: Degrees,
  decimals: Decimals,
) -> Waypoint {
  claim result.time_ms == time_ms and is_rounded(result, decimals)

  angles = sky.angles_of(pass.direction_at(time_ms))
  turns = ((F64(near_azimuth) - angles.azimuth) / 360.0).round()
  Waypoint {
    time_ms,
    azimuth_deg: nearest(angles.azimuth + 360.0 * turns, decimals),
    altitude_deg: nearest(angles.altitude, decimals),
  }
}

// The most that the bound adds, in radians, for what may happen between two samples. It's about a
// thousandth of a degree.
const max_allowance = 0.000_017

// Covers the rounding of floats, which is largest for dates that are thousands of years away.
const rounding_allowance: Degrees = 0.000_001

// Returns an angle on the sky that the error doesn't exceed at any instant between two waypoints.
//
// Samples alone could step over the keyhole. But a unit vector that's carried by two steady
// rotations accelerates by at most the square of the sum of their rates. That describes the mount,
// and also the target within one leg. And a vector whose acceleration is at most A is within
// A h^2 / 8 of the line between two samples that are h apart. So the distance from the mount's
// direction to the target's is at most its largest sample, plus that allowance.
pub fn error_bound(pass: Pass, from: Waypoint, to: Waypoint) -> Degrees {
  require from.time_ms < to.time_ms
  claim Pass.legs_between(_, from.time_ms, to.time_ms) called

  gap_ms = F64(to.time_ms - from.time_ms)
  azimuth_rate = F64(to.azimuth_deg - from.azimuth_deg) / gap_ms
  altitude_rate = F64(to.altitude_deg - from.altitude_deg) / gap_ms
  mount_turn_per_ms = (azimuth_rate.abs() + altitude_rate.abs()).to_radians()

  var distance = 0.0
  for leg in pass.legs_between(from.time_ms, to.time_ms) {
    start_ms = max(leg.start_ms, from.time_ms)
    length_ms = F64(min(leg.end_ms, to.time_ms) - start_ms)
    acceleration = mount_turn_per_ms.powi(2) + leg.turn_per_ms().powi(2)
    steps = (length_ms * (acceleration / (8.0 * max_allowance)).sqrt()).ceil().to_int()
      else panic("a leg turns by a finite angle")
    step_ms = length_ms / F64(steps)
    allowance = acceleration * step_ms.powi(2) / 8.0

    for step in 0..=steps {
      offset_ms = step_ms * F64(step)
      elapsed_ms = F64(start_ms - from.time_ms) + offset_ms
      mount = sky.Angles {
        azimuth: F64(from.azimuth_deg) + azimuth_rate * elapsed_ms,
        altitude: F64(from.altitude_deg) + altitude_rate * elapsed_ms,
      }

      target = pass.direction_on(leg, F64(start_ms - leg.start_ms) + offset_ms)
      distance = max(distance, (mount.direction() - target).length() + allowance)
    }
  }

  // No two unit vectors are more than 2 apart, whatever the allowance adds.
  angle = 2.0 * (min(distance, 2.0) / 2.0).asin()
  rounded(angle.to_degrees(), :ceiling) + rounding_allowance
}
