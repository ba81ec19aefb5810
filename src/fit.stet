// Fits a pass's plan to what the mount can do.
import ./ease
import ./interpolation { Degrees, Waypoint }
import ./mount_limits { Kind, Limits, Rate }
import ./plan { Plan }
import ./sky { Pass }

const whole_turn: Degrees = 360

fn turned(waypoints: [Waypoint], turns: Int) -> List<Waypoint> {
  waypoints.map(waypoint => {
    Waypoint { ..waypoint, azimuth_deg: waypoint.azimuth_deg + whole_turn * turns }
  })
}

// The same directions on the sky, reached over the top.
fn flipped(waypoints: [Waypoint]) -> List<Waypoint> {
  waypoints.map(waypoint => Waypoint {
    time_ms: waypoint.time_ms,
    azimuth_deg: waypoint.azimuth_deg + 180,
    altitude_deg: 180 - waypoint.altitude_deg,
  })
}

// Of the numbers of turns that keep the azimuth within its limits, this is the one that starts
// nearest 180. If there are none, it's one that doesn't fit.
fn best_turns(waypoints: [Waypoint], limits: Limits) -> Int {
  // This starts from 0 up to just under 360, so a tie goes to the lower.
  var turns = -waypoints[0].azimuth_deg.units.floor_div(whole_turn.units)
  if limits.min_az is some(limit) {
    shortfall = limit - Kind.min_az.need(waypoints).value
    turns = max(turns, shortfall.units.ceil_div(whole_turn.units))
  }

  if limits.max_az is some(limit) {
    room = limit - Kind.max_az.need(waypoints).value
    turns = min(turns, room.units.floor_div(whole_turn.units))
  }

  turns
}

// None if no number of turns makes these waypoints fit.
fn unwound(waypoints: [Waypoint], limits: Limits) -> List<Waypoint>? {
  best = turned(waypoints, best_turns(waypoints, limits))
  if limits.obstacle(best) is none { best } else { none }
}

// The plain plan, unless its azimuth is too fast and can be eased. No other limit has a say, so
// changing one to the value in a refusal doesn't change the plan that it's judged on.
fn upright_plan(pass: Pass, plain: Plan, max_az_rate: Rate?) -> Plan {
  rate = max_az_rate else return plain
  if Kind.max_az_rate.need(plain.waypoints).value <= rate { return plain }
  ease.plan_at(pass, rate) else plain
}

// If nothing fits, it fails with what the upright plan needs before any unwinding.
pub fn plan_within(pass: Pass, limits: Limits) -> Plan {
  plain = plan.choose(pass)
  if limits.obstacle(plain.waypoints) is none { return plain }

  upright = upright_plan(pass, plain, limits.max_az_rate)
  if unwound(upright.waypoints, limits) is some(waypoints) { return Plan { ..upright, waypoints } }
  if unwound(flipped(upright.waypoints), limits) is some(waypoints) {
    return Plan { ..upright, waypoints, is_flipped: true }
  }

  need = limits.obstacle(upright.waypoints) else panic("with no obstacle, it fits with no turns")
  fail need
}
