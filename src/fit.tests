import ./model
import ./mount_limits { Need }
import ./sky

// The first azimuth after unwinding a move between two azimuths.
fn start_within(from: Degrees, to: Degrees, min_az: Degrees?, max_az: Degrees?) -> Degrees? {
  move = [
    Waypoint { time_ms: 0, azimuth_deg: from, altitude_deg: 45 },
    Waypoint { time_ms: 1000, azimuth_deg: to, altitude_deg: 45 },
  ]
  (try unwound(move, Limits { min_az, max_az }))[0].azimuth_deg
}

test start_within {
  10, -10, 0, 450           => 370
  10, -10, 0, 360           => none
  10, -10, 350, 370         => 370
  10, -10, 350.000_001, 720 => none
  10, -10, 0, 369.999_999   => none
  10, -10, -720, 0          => -350
  10, -10, none, -720       => -1070
  10, -10, 720, none        => 1090
  -350, -340, -720, 720     => 10
  360, 350, -720, 720       => 0
  360, 350, 0, 720          => 360
}

test "a plan that fits as it is stays at 360, though 0 is as near to 180" {
  points = [0, 60_000].map(ms => model.point(ms, model.meridian, 0.0))
  scene = model.Scene { points, site: sky.Site { latitude: -30.0, longitude: 0.000_000_1 } }
  fitted = plan_within(scene.pass(), Limits { min_az: -720, max_az: 720 }, 6)
  expect fitted == plan.choose(scene.pass(), 6) and fitted.waypoints[0].azimuth_deg == 360
}

test "a plan is flipped if the altitude alone needs it" {
  scene = model.star(5.0)
  fitted = plan_within(scene.pass(), Limits { min_alt: 90, max_alt: 180 }, 6)
  expect fitted.is_flipped and fitted.waypoints.all(waypoint => waypoint.altitude_deg > 90)
  scene.expect_in_view(fitted.waypoints, F64(fitted.worst_error))
}

test "a refusal is about the upright plan, whatever stops the flipped one" {
  pass = model.star(5.0).pass()
  expect plan_within(pass, Limits { min_az: 0, max_az: 360, max_alt: 95 }, 6) fails Need {
    kind: :min_az,
    ..,
  }

  expect plan_within(
    pass,
    Limits { min_az: 0, max_az: 90, min_alt: 90, max_alt: 180 },
    6,
  ) fails Need { kind: :min_alt, .. }
}

// The rule for unwinding and flipping, by trying every number of turns that could matter.
fn slowly_fitted(plain: Plan, limits: Limits) -> Plan? {
  if model.keeps(limits, plain.waypoints) { return plain }

  for is_flipped in [false, true] {
    var fitting = List<List<Waypoint>>()
    for turns in -9..=9 {
      waypoints = plain.waypoints.map(waypoint => Waypoint {
        time_ms: waypoint.time_ms,
        azimuth_deg: waypoint.azimuth_deg + Degrees(360 * turns + if is_flipped { 180 } else { 0 }),
        altitude_deg: if is_flipped { 180 - waypoint.altitude_deg } else { waypoint.altitude_deg },
      })

      if model.keeps(limits, waypoints) { fitting.push(waypoints) }
    }

    nearest = fitting.min_by(waypoints => (waypoints[0].azimuth_deg.units - 180_000_000).abs())
      else continue
    return Plan { ..plain, waypoints: nearest, is_flipped }
  }

  none
}

// A mount whose cables allow `width` quarter turns, starting from `start` of them.
data Travel { start: Quarters, width: Width, has_min: Bool, has_max: Bool, tilt: Tilt }
type Quarters = Int where -8 <= it <= 7
type Width = Int where 1 <= it <= 6

table Tilt    | lowest: Degrees | highest: Degrees {
  all_the_way | -90             | 180
  upright     | -90             | 90
  far_side    | 90              | 180
  high        | 60              | 120
}

fn Travel.limits(self) -> Limits {
  Limits {
    min_az: if @has_min { Degrees(90 * @start) } else { none },
    max_az: if @has_max { Degrees(90 * min(@start + @width, 8)) } else { none },
    min_alt: @tilt.lowest,
    max_alt: @tilt.highest,
  }
}

test "any track is fitted as the slow rule would, or refused if that finds nothing" (
  recipe: model.Recipe,
  travel: Travel,
  decimals: Decimals,
) {
  pass = recipe.scene().pass()
  limits = travel.limits()
  if slowly_fitted(plan.choose(pass, decimals), limits) is some(expected) {
    expect plan_within(pass, limits, decimals) == expected
  } else {
    expect plan_within(pass, limits, decimals) fails Need { .. }
  }
}

// ## With rates

fn checked_fit(scene: model.Scene, limits: Limits, decimals: Decimals = 6) -> Plan {
  fitted = plan_within(scene.pass(), limits, decimals)
  expect model.keeps(limits, fitted.waypoints) and fitted.worst_error <= 0.09
  scene.expect_in_view(fitted.waypoints, F64(fitted.worst_error), decimals)
  fitted
}

test "an eased plan is unwound or flipped like any other" {
  scene = model.star(0.01)
  limits = Limits { max_az_rate: 2, max_alt_rate: 2, min_az: 0, max_alt: 180 }
  expect not model.keeps(Limits { max_az_rate: 2 }, plan.choose(scene.pass(), 6).waypoints)

  upright = checked_fit(scene, Limits { ..limits, max_az: 450 })
  expect not upright.is_flipped and upright.waypoints[0].azimuth_deg > 360
  expect checked_fit(scene, Limits { ..limits, max_az: 360 }).is_flipped
}

test "a plan that's slow enough isn't eased, even if it has to be unwound" {
  pass = model.star(0.01).pass()
  plain = plan.choose(pass, 6)
  max_az_rate = Kind.max_az_rate.need(plain.waypoints).value
  expect plan_within(pass, Limits { max_az_rate, min_az: 0 }, 6).waypoints
    == turned(plain.waypoints, 1)
}

test "a rate that easing would keep isn't blamed for a refusal" {
  pass = model.star(0.0).pass()
  expect plan_within(pass, Limits { max_az_rate: 2, max_alt_rate: 0.001 }, 6) fails Need {
    kind: :max_alt_rate,
    ..,
  }

  expect plan_within(pass, Limits { max_az_rate: 2, min_alt: 85 }, 6) fails Need {
    kind: :min_alt,
    ..,
  }

  expect plan_within(pass, Limits { max_az_rate: 1, min_alt: 85 }, 6) fails Need {
    kind: :max_az_rate,
    ..,
  }
}

// The limits with the value that a refusal gave, or without the option if that's out of range.
fn relaxed(limits: Limits, need: Need) -> Limits {
  match need.kind {
    :max_az_rate => Limits { ..limits, max_az_rate: need.value }
    :max_alt_rate => Limits { ..limits, max_alt_rate: need.value }
    :min_alt => Limits { ..limits, min_alt: need.value }
    :max_alt => Limits { ..limits, max_alt: need.value }
    :min_az => Limits { ..limits, min_az: mount_limits.Azimuth.of(need.value) }
    :max_az => Limits { ..limits, max_az: mount_limits.Azimuth.of(need.value) }
  }
}

table Speed | rate: Rate {
  brisk     | 2
  slow      | 0.05
  crawling  | 0.000_001
  fast      | 30
}

test "taking each refusal's advice leads to a plan, and no option is named twice" (
  recipe: model.Recipe,
  travel: Travel,
  azimuth: Speed,
  altitude: Speed,
  decimals: Decimals,
) {
  scene = recipe.scene()
  var limits = Limits { ..travel.limits(), max_az_rate: azimuth.rate, max_alt_rate: altitude.rate }
  var named = List<Kind>()
  loop {
    _ = checked_fit(scene, limits, decimals) catch Need(need) {
      expect named.all(kind => Int(kind) < Int(need.kind))
      named.push(need.kind)
      limits = relaxed(limits, need)
      continue
    }

    return
  }
}
