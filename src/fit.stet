// Fits a pass's plan to what the mount can do.
import ./ease
import ./interpolation { Decimals, Degrees, Waypoint, is_rounded }
import ./mount_limits { Kind, Limits, Need, Rate, is_in_travel, keeps, keeps_rates }
import ./plan { Plan }
import ./sky { Pass }

const whole_turn: Degrees = 360

// ## The rules, with angles in millionths of a degree

spec fn azimuth_after(waypoint: Waypoint, is_flipped: Bool, turns: Int) -> Int {
  waypoint.azimuth_deg.units + 360_000_000 * turns + if is_flipped { 180_000_000 } else { 0 }
}

spec fn altitude_after(waypoint: Waypoint, is_flipped: Bool) -> Int {
  if is_flipped { 180_000_000 - waypoint.altitude_deg.units } else { waypoint.altitude_deg.units }
}

// Every waypoint was flipped or none was, and all got the same turns.
spec fn is_moved(before: [Waypoint], after: [Waypoint], is_flipped: Bool, turns: Int) -> Bool {
  after.size == before.size and every i in 0..before.size {
    after[i].time_ms == before[i].time_ms
      and after[i].azimuth_deg.units == azimuth_after(before[i], is_flipped, turns)
      and after[i].altitude_deg.units == altitude_after(before[i], is_flipped)
  }
}

// Neither turning nor flipping changes a rate.
spec fn would_fit(limits: Limits, waypoints: [Waypoint], is_flipped: Bool, turns: Int) -> Bool {
  keeps_rates(limits, waypoints) and every waypoint in waypoints {
    is_in_travel(
      limits,
      azimuth_after(waypoint, is_flipped, turns),
      altitude_after(waypoint, is_flipped),
    )
  }
}

// If any number of turns fits, this one does, and starts nearer 180 or is the lower of a tie.
spec fn is_best(limits: Limits, waypoints: [Waypoint], is_flipped: Bool, turns: Int) -> Bool {
  first = waypoints.first() else return false
  every other: Int {
    if would_fit(limits, waypoints, is_flipped, other) {
      mine = azimuth_after(first, is_flipped, turns) - 180_000_000
      theirs = azimuth_after(first, is_flipped, other) - 180_000_000
      would_fit(limits, waypoints, is_flipped, turns)
        and max(mine, -mine) <= max(theirs, -theirs)
        and if mine == -theirs { turns <= other }
    }
  }
}

spec fn is_best_move(
  limits: Limits,
  before: [Waypoint],
  after: [Waypoint],
  is_flipped: Bool,
  turns: Int,
) -> Bool {
  is_moved(before, after, is_flipped, turns) and is_best(limits, before, is_flipped, turns)
}

proof fn flipping_first_is_the_same(
  limits: Limits,
  upright: [Waypoint],
  facing: [Waypoint],
  is_flipped: Bool,
) {
  require is_moved(upright, facing, is_flipped, 0)
  claim every turns: Int {
    would_fit(limits, upright, is_flipped, turns) == would_fit(limits, facing, false, turns)
  }
}

proof fn moving_adds_no_places(
  before: [Waypoint],
  after: [Waypoint],
  is_flipped: Bool,
  turns: Int,
  decimals: Decimals,
) {
  require is_moved(before, after, is_flipped, turns)
  require every waypoint in before { is_rounded(waypoint, decimals) }
  claim every waypoint in after { is_rounded(waypoint, decimals) }
}

// ## Fitting

fn turned(waypoints: [Waypoint], turns: Int) -> List<Waypoint> {
  claim is_moved(waypoints, result, false, turns)

  waypoints.map(waypoint => {
    Waypoint { ..waypoint, azimuth_deg: waypoint.azimuth_deg + whole_turn * turns }
  })
}

// The same directions on the sky, reached over the top.
fn flipped(waypoints: [Waypoint]) -> List<Waypoint> {
  claim is_moved(waypoints, result, true, 0)

  waypoints.map(waypoint => Waypoint {
    time_ms: waypoint.time_ms,
    azimuth_deg: waypoint.azimuth_deg + 180,
    altitude_deg: 180 - waypoint.altitude_deg,
  })
}

// Of the numbers of turns that keep the azimuth within its limits, this is the one that starts
// nearest 180. If there are none, it's one that doesn't fit.
fn best_turns(waypoints: [Waypoint], limits: Limits) -> Int {
  claim is_best(limits, waypoints, false, result)

  // This starts from 0 up to just under 360, so a tie goes to the lower.
  var turns = -waypoints[0].azimuth_deg.units.floor_div(whole_turn.units)
  if limits.min_az is some(limit) {
    shortfall = limit - Kind.min_az.need(waypoints).value
    turns = max(turns, shortfall.units.ceil_div(whole_turn.units))
  }

  if limits.max_az is some(limit) {
    room = limit - Kind.max_az.need(waypoints).value
    turns = min(turns, room.units.floor_div(whole_turn.units))
  }

  turns
}

// None if no number of turns makes these waypoints fit.
fn unwound(waypoints: [Waypoint], limits: Limits) -> List<Waypoint>? {
  claim if result is some(best) {
    keeps(limits, best) and is_moved(waypoints, best, false, best_turns(waypoints, limits))
  }

  claim if result is none {
    every turns: Int { not would_fit(limits, waypoints, false, turns) }
  }

  best = turned(waypoints, best_turns(waypoints, limits))
  if limits.obstacle(best) is none { best } else { none }
}

// The upright plan, or the same one over the top, with the best turns. It's none if no turns fit.
fn moved(upright: Plan, limits: Limits, is_flipped: Bool) -> Plan? {
  proved require plan.is_rounded_to(upright, upright.decimals)
  claim if result is some(fitted) {
    keeps(limits, fitted.waypoints)
      and plan.is_rounded_to(fitted, upright.decimals)
      and fitted.worst_error == upright.worst_error
      and fitted.is_flipped == is_flipped
      and any turns: Int {
        is_best_move(limits, upright.waypoints, fitted.waypoints, is_flipped, turns)
      }
  }

  claim if result is none {
    every turns: Int { not would_fit(limits, upright.waypoints, is_flipped, turns) }
  }

  facing = if is_flipped { flipped(upright.waypoints) } else { upright.waypoints }
  proof flipping_first_is_the_same(limits, upright.waypoints, facing, is_flipped)
  waypoints = try unwound(facing, limits)

  spec turns = best_turns(facing, limits)

  // This names the turns that the claim says there are.
  prove is_best_move(limits, upright.waypoints, waypoints, is_flipped, turns)
  proof moving_adds_no_places(upright.waypoints, waypoints, is_flipped, turns, upright.decimals)

  Plan { ..upright, waypoints, is_flipped }
}

// The plain plan, unless its azimuth is too fast and can be eased. No other limit has a say, so
// changing one to the value in a refusal doesn't change the plan that it's judged on.
fn upright_plan(pass: Pass, plain: Plan, max_az_rate: Rate?) -> Plan {
  claim result == plain
    or plan.is_sound(pass, result) and plan.is_rounded_to(result, plain.decimals)
  claim result == plain
    or max_az_rate is some(rate) and not mount_limits.is_enough(:max_az_rate, rate, plain.waypoints)

  rate = max_az_rate else return plain
  if Kind.max_az_rate.need(plain.waypoints).value <= rate { return plain }
  ease.plan_at(pass, rate, plain.decimals) else plain
}

// If nothing fits, it fails with what the upright plan needs before any unwinding.
pub fn plan_within(pass: Pass, limits: Limits, decimals: Decimals) -> Plan {
  // The mount is never asked to go past a limit.
  claim if succeeds { keeps(limits, result.waypoints) }

  // However it was fitted, no angle has more decimal places than were asked for.
  claim if succeeds { plan.is_rounded_to(result, decimals) }

  // The plain plan is used as it is if it can be, and a track is never refused if turning or
  // flipping that plan would do.
  claim every plan.choose(_, _) returned plain {
    if keeps(limits, plain.waypoints) { succeeds and result == plain }
  }

  claim every plan.choose(_, _) returned plain {
    every is_flipped: Bool, turns: Int {
      if would_fit(limits, plain.waypoints, is_flipped, turns) { succeeds }
    }
  }

  // Limits don't make a track too fast to follow.
  claim if fails plan.TooFast(_) { plan.choose failed _ }
  claim before plan.choose(chosen_for, places) {
    identical(chosen_for, pass) and places == decimals
  }

  // The result points where an upright plan that was checked does, at the same times. If the plain
  // plan didn't fit as it was, the turns are the best ones.
  claim if succeeds {
    plain = plan.choose(pass, decimals)
    upright = upright_plan(pass, plain, limits.max_az_rate)
    plan.is_sound(pass, upright)
      and result.worst_error == upright.worst_error
      and (keeps(limits, plain.waypoints) and result == upright or any turns: Int {
        is_best_move(limits, upright.waypoints, result.waypoints, result.is_flipped, turns)
      })
  }

  // It's flipped only if no turns would fit that plan.
  claim if succeeds and result.is_flipped {
    upright = upright_plan(pass, plan.choose(pass, decimals), limits.max_az_rate)
    every turns: Int { not would_fit(limits, upright.waypoints, false, turns) }
  }

  // A refusal names a limit that stops that plan, and a value for it that wouldn't.
  claim if fails Need(need) {
    upright = upright_plan(pass, plan.choose(pass, decimals), limits.max_az_rate)
    mount_limits.is_in_the_way(limits, need, upright.waypoints)
  }

  plain = plan.choose(pass, decimals)
  if limits.obstacle(plain.waypoints) is none { return plain }

  upright = upright_plan(pass, plain, limits.max_az_rate)
  if moved(upright, limits, is_flipped: false) is some(fitted) { return fitted }
  if moved(upright, limits, is_flipped: true) is some(fitted) { return fitted }

  need = limits.obstacle(upright.waypoints) else panic("with no obstacle, it fits with no turns")
  fail need
}
