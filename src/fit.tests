import ./model
import ./mount_limits { Need }
import ./sky

// The first azimuth after unwinding a move between two azimuths.
fn start_within(from: Degrees, to: Degrees, min_az: Degrees?, max_az: Degrees?) -> Degrees? {
  move = [
    Waypoint { time_ms: 0, azimuth_deg: from, altitude_deg: 45 },
    Waypoint { time_ms: 1000, azimuth_deg: to, altitude_deg: 45 },
  ]
  (try unwound(move, Limits { min_az, max_az }))[0].azimuth_deg
}

test start_within {
  10, -10, 0, 450           => 370
  10, -10, 0, 360           => none
  10, -10, 350, 370         => 370
  10, -10, 350.000_001, 720 => none
  10, -10, 0, 369.999_999   => none
  10, -10, -720, 0          => -350
  10, -10, none, -720       => -1070
  10, -10, 720, none        => 1090
  -350, -340, -720, 720     => 10
  360, 350, -720, 720       => 0
  360, 350, 0, 720          => 360
}

test "a plan that fits as it is stays at 360, though 0 is as near to 180" {
  points = [0, 60_000].map(ms => model.point(ms, model.meridian, 0.0))
  scene = model.Scene { points, site: sky.Site { latitude: -30.0, longitude: 0.000_000_1 } }
  fitted = plan_within(scene.pass(), Limits { min_az: -720, max_az: 720 })
  expect fitted == plan.choose(scene.pass()) and fitted.waypoints[0].azimuth_deg == 360
}

// The ticket's rule, by trying every number of turns that could matter.
fn slowly_fitted(plain: Plan, limits: Limits) -> Plan? {
  if model.keeps(limits, plain.waypoints) { return plain }

  var fitting = List<List<Waypoint>>()
  for turns in -9..=9 {
    waypoints = plain.waypoints.map(waypoint => {
      Waypoint { ..waypoint, azimuth_deg: waypoint.azimuth_deg + Degrees(360 * turns) }
    })

    if model.keeps(limits, waypoints) { fitting.push(waypoints) }
  }

  nearest = try fitting.min_by(waypoints => (waypoints[0].azimuth_deg.units - 180_000_000).abs())
  Plan { ..plain, waypoints: nearest }
}

// Cables that allow `width` quarter turns, starting from `start` of them.
data Cables { start: Quarters, width: Width, has_min: Bool, has_max: Bool }
type Quarters = Int where -8 <= it <= 7
type Width = Int where 1 <= it <= 6

fn Cables.limits(self) -> Limits {
  Limits {
    min_az: if @has_min { Degrees(90 * @start) } else { none },
    max_az: if @has_max { Degrees(90 * min(@start + @width, 8)) } else { none },
  }
}

test "any track is fitted as the slow rule would, or refused if that finds nothing" (
  recipe: model.Recipe,
  cables: Cables,
) {
  pass = recipe.scene().pass()
  limits = cables.limits()
  if slowly_fitted(plan.choose(pass), limits) is some(expected) {
    expect plan_within(pass, limits) == expected
  } else {
    expect plan_within(pass, limits) fails Need { .. }
  }
}
