// What the mount's axes can do, and whether a list of waypoints asks for more.
import cli
import ./interpolation { Degrees, Waypoint }
import ./track { UnixMs }

// In degrees a second.
pub type Rate = Degrees where it > 0, "must be over 0"
pub type Azimuth = Degrees where -720 <= it <= 720, "must be -720 to 720 degrees"
pub type Altitude = Degrees where -90 <= it <= 180, "must be -90 to 180 degrees"

pub data Limits {
  max_az_rate: Rate? = none,   // the most degrees a second that the azimuth can turn
  max_alt_rate: Rate? = none,  // the most degrees a second that the altitude can turn
  min_az: Azimuth? = none,     // the lowest azimuth that the cables allow
  max_az: Azimuth? = none,     // the highest azimuth that the cables allow
  min_alt: Altitude = -90,     // the lowest that the altitude axis goes
  max_alt: Altitude = 90,      // the highest that the altitude axis goes
}
  where is_in_order(min_az, max_az), "--min-az must be below --max-az",
    min_alt < max_alt, "--min-alt must be below --max-alt"

fn is_in_order(lowest: Azimuth?, highest: Azimuth?) -> Bool {
  if lowest is some(low) and highest is some(high) { low < high } else { true }
}

pub Limits is cli.Cli {
  max_az_rate as "--max-az-rate RATE",
  max_alt_rate as "--max-alt-rate RATE",
  min_az as "--min-az DEGREES",
  max_az as "--max-az DEGREES",
  min_alt as "--min-alt DEGREES",
  max_alt as "--max-alt DEGREES"
}

// ## The rule, on the angles and times exactly as they're printed and sent
// Angles are in millionths of a degree here.

pub spec fn is_in_travel(limits: Limits, azimuth: Int, altitude: Int) -> Bool {
  limits.min_alt.units <= altitude <= limits.max_alt.units
    and (if limits.min_az is some(lowest) { lowest.units <= azimuth })
    and (if limits.max_az is some(highest) { azimuth <= highest.units })
}

spec fn is_in_time(rate: Degrees, turn: Int, gap_ms: Int) -> Bool {
  gap_ms >= 1 and max(turn, -turn) * 1000 <= rate.units * gap_ms
}

// Whether waypoint `i`, and the move that starts there, would keep one limit if it had that value.
pub spec fn is_enough_at(kind: Kind, value: Degrees, waypoints: [Waypoint], i: Int) -> Bool {
  from = waypoints.get(i) else return true
  match kind {
    :max_az_rate => value >= 0
      and if waypoints.get(i + 1) is some(to) {
        is_in_time(value, to.azimuth_deg.units - from.azimuth_deg.units, to.time_ms - from.time_ms)
      }
    :max_alt_rate => value >= 0
      and if waypoints.get(i + 1) is some(to) {
        is_in_time(
          value,
          to.altitude_deg.units - from.altitude_deg.units,
          to.time_ms - from.time_ms,
        )
      }
    :min_alt => value <= from.altitude_deg
    :max_alt => from.altitude_deg <= value
    :min_az => value <= from.azimuth_deg
    :max_az => from.azimuth_deg <= value
  }
}

pub spec fn is_enough(kind: Kind, value: Degrees, waypoints: [Waypoint]) -> Bool {
  every i in 0..waypoints.size { is_enough_at(kind, value, waypoints, i) }
}

pub spec fn keeps_rates(limits: Limits, waypoints: [Waypoint]) -> Bool {
  (if limits.max_az_rate is some(rate) { is_enough(:max_az_rate, rate, waypoints) })
    and (if limits.max_alt_rate is some(rate) { is_enough(:max_alt_rate, rate, waypoints) })
}

pub spec fn keeps(limits: Limits, waypoints: [Waypoint]) -> Bool {
  keeps_rates(limits, waypoints) and every waypoint in waypoints {
    is_in_travel(limits, waypoint.azimuth_deg.units, waypoint.altitude_deg.units)
  }
}

// Moving steadily between two waypoints, the mount doesn't reach past a stop either. Each angle is
// where it is `part` / `whole` of the way along, times `whole`.
pub proof fn no_move_passes_a_stop(
  limits: Limits,
  waypoints: [Waypoint],
  i: Int,
  part: Int,
  whole: Int,
) {
  require keeps(limits, waypoints), 0 <= i < waypoints.size - 1, 0 <= part <= whole

  spec from = waypoints[i]
  spec to = waypoints[i + 1]
  spec azimuth = from.azimuth_deg.units * (whole - part) + to.azimuth_deg.units * part
  spec altitude = from.altitude_deg.units * (whole - part) + to.altitude_deg.units * part

  claim limits.min_alt.units * whole <= altitude <= limits.max_alt.units * whole
  claim if limits.min_az is some(lowest) { lowest.units * whole <= azimuth }
  claim if limits.max_az is some(highest) { azimuth <= highest.units * whole }
}

// ## Judging a plan

// The limits, in the order that they're judged.
pub table Kind | option: LogLine  | is_minimum: Bool {
  max_az_rate  | "--max-az-rate"  | false
  max_alt_rate | "--max-alt-rate" | false
  min_alt      | "--min-alt"      | true
  max_alt      | "--max-alt"      | false
  min_az       | "--min-az"       | true
  max_az       | "--max-az"       | false
}

fn Limits.value(self, kind: Kind) -> Degrees? {
  match kind {
    :max_az_rate => @max_az_rate
    :max_alt_rate => @max_alt_rate
    :min_alt => @min_alt
    :max_alt => @max_alt
    :min_az => @min_az
    :max_az => @max_az
  }
}

fn Kind.is_past(self, value: Degrees, limit: Degrees) -> Bool {
  if @is_minimum { value < limit } else { value > limit }
}

// Rounding up keeps the comparison with a limit exact, since a limit has no more decimal places.
fn rate_of(turn: Degrees, gap_ms: Int) -> Degrees {
  require gap_ms >= 1
  claim result >= 0
  claim every rate: Degrees { (result <= rate) == is_in_time(rate, turn.units, gap_ms) }

  (turn.abs() * 1000).div(gap_ms, :ceiling)
}

pub fn azimuth_rate(from: Waypoint, to: Waypoint) -> Degrees {
  rate_of(to.azimuth_deg - from.azimuth_deg, to.time_ms - from.time_ms)
}

fn altitude_rate(from: Waypoint, to: Waypoint) -> Degrees {
  rate_of(to.altitude_deg - from.altitude_deg, to.time_ms - from.time_ms)
}

// What waypoint `i` asks of a limit. For a rate, that's the move that starts there.
fn Kind.asked_at(self, waypoints: [Waypoint], i: Int) -> Degrees {
  require 0 <= i < waypoints.size
  claim every limit: Degrees {
    is_enough_at(self, limit, waypoints, i) == not @is_past(result, limit)
  }

  match self {
    :max_az_rate | :max_alt_rate if i == waypoints.size - 1 => 0
    :max_az_rate => azimuth_rate(waypoints[i], waypoints[i + 1])
    :max_alt_rate => altitude_rate(waypoints[i], waypoints[i + 1])
    :min_alt | :max_alt => waypoints[i].altitude_deg
    :min_az | :max_az => waypoints[i].azimuth_deg
  }
}

// The most that a plan asks of one limit, and when it first does.
pub data Need { kind: Kind, value: Degrees, time_ms: UnixMs }

pub Need is Shown {
  fn text(self) -> LogLine {
    at = Moment.from_ms(@time_ms)
    need: LogLine = "the track doesn't fit the mount: at {at} it needs {@kind.option} {@value}"
    if @kind is :min_az | :max_az and Azimuth.of(@value) is none {
      return "{need}, which is out of range, so that option would have to be left out"
    }

    need
  }
}

pub fn Kind.need(self, waypoints: [Waypoint]) -> Need {
  claim result.kind == self

  // A limit is enough just if it reaches this value.
  claim is_enough(self, result.value, waypoints)
  claim every limit: Degrees {
    is_enough(self, limit, waypoints) == not @is_past(result.value, limit)
  }

  claim any i in 0..waypoints.size {
    @asked_at(waypoints, i) == result.value and waypoints[i].time_ms == result.time_ms
  }

  var most = Need { kind: self, value: @asked_at(waypoints, 0), time_ms: waypoints[0].time_ms }
  for i in 1..waypoints.size {
    invariant every j in 0..i { is_enough_at(self, most.value, waypoints, j) }

    value = @asked_at(waypoints, i)
    if @is_past(value, most.value) {
      most = Need { kind: self, value, time_ms: waypoints[i].time_ms }
    }
  }

  most
}

fn Limits.is_broken(self, kind: Kind, waypoints: [Waypoint]) -> Bool {
  claim result == (@value(kind) is some(limit) and not is_enough(kind, limit, waypoints))

  @value(kind) is some(limit) and kind.is_past(kind.need(waypoints).value, limit)
}

pub spec fn is_in_the_way(limits: Limits, need: Need, waypoints: [Waypoint]) -> Bool {
  limits.value(need.kind) is some(limit)
    and not is_enough(need.kind, limit, waypoints)
    and is_enough(need.kind, need.value, waypoints)
}

// The first limit that's in the way of these waypoints, if any is.
pub fn Limits.obstacle(self, waypoints: [Waypoint]) -> Need? {
  claim (result is none) == keeps(self, waypoints)

  // The limit that's named isn't enough, and the value that's named would be.
  claim if result is some(need) { is_in_the_way(self, need, waypoints) }

  kind = try Kind.all.first_where(kind => @is_broken(kind, waypoints))
  kind.need(waypoints)
}
