import random
import ./model { meridian, noon_ms, point }
import ./mount_limits { Limits }
import ./track

// Plans a scene, and checks the plan against the model.
fn checked_plan(scene: model.Scene, decimals: Decimals = 6) -> Plan {
  plan = choose(scene.pass(), decimals)
  scene.expect_followed(plan.waypoints, F64(plan.worst_error), decimals)
  plan
}

test "any track is followed within a tenth of a degree" (recipe: model.Recipe) {
  _ = checked_plan(recipe.scene())
}

// Generated scenes have at most five points, and seconds between them. Here a move spans many legs,
// some as short as a millisecond.
test "a dense track that wanders around the zenith is followed" (seed: u16) {
  var rng = random.new(Int(seed)), time_ms = 0, east = 0.0, north = 0.0
  var points: List<track.Point> = [point(0, meridian, 40.0)]
  for _ in 0..300 {
    time_ms += 1 + rng.below(rng.choice([1, 3, 200]) else panic("there are three"))
    east += (rng.float() - 0.5) * 0.1
    north += (rng.float() - 0.5) * 0.1
    points.push(point(time_ms, meridian + east, 40.0 + north))
  }

  _ = checked_plan(model.scene(points))
}

test "a star or a satellite is followed however close it comes to the zenith" {
  miss = each(0.0, 1e-9, 0.001, -0.05, 0.09, 0.1, -0.5, 3.0)
  expect checked_plan(model.star(miss)).waypoints.size < 40
  expect checked_plan(model.satellite(miss)).waypoints.size < 40
}

// Sidereal time and UT1 can put the Earth's true turn 0.009 degrees either side of the program's.
test "the mount stays within a tenth of a degree, whatever the Earth's true turn" {
  miss = each(0.0, 0.05, -0.5, 3.0)
  scene = each(model.star(miss), model.satellite(miss))
  plan = checked_plan(scene)
  expect 0.089 < plan.worst_error <= 0.09

  turned = model.Scene { ..scene, site: sky.Site { ..scene.site, longitude: each(-0.009, 0.009) } }
  for i in 1..plan.waypoints.size {
    expect turned.worst_error(plan.waypoints[i - 1], plan.waypoints[i], 101) < 0.1
  }
}

test "gaps are shorter where the azimuth swings than where it's slow" {
  waypoints = checked_plan(each(model.star(0.3), model.satellite(0.3))).waypoints
  var moves = List<(F64, Int)>()
  for i in 1..waypoints.size {
    gap_ms = waypoints[i].time_ms - waypoints[i - 1].time_ms
    swing = F64(waypoints[i].azimuth_deg - waypoints[i - 1].azimuth_deg).abs()
    moves.push((swing / F64(gap_ms), gap_ms))
  }

  moves.sort_by(((rate, _)) => rate)
  expect moves[moves.size - 1].1 * 10 < moves[0].1
}

test "the azimuth carries on through north instead of jumping" {
  waypoints = checked_plan(model.star(5.0)).waypoints
  expect waypoints[0].azimuth_deg > 0 and waypoints[waypoints.size - 1].azimuth_deg < 0
}

test "the nadir is a keyhole too" {
  under_foot = model.scene([-3_600_000, 3_600_000].map(ms => point(ms, meridian - 180.0, -40.0)))
  expect checked_plan(under_foot).waypoints.all(waypoint => waypoint.altitude_deg < 0)
}

test "a target that stays at the zenith needs only its ends" {
  points = [point(0, 0.0, 90.0), point(86_400_000, 0.0, 90.0)]
  at_the_pole = model.Scene { points, site: sky.Site { latitude: 90.0, longitude: 0.0 } }
  expect checked_plan(at_the_pole).waypoints.size == 2
}

test "a track of one millisecond has two waypoints" {
  expect checked_plan(model.scene([point(0, 10.0, 10.0), point(1, 10.0, 10.0)])).waypoints.size == 2
}

test "dates far from now are followed too" {
  shift_ms = each(-63_000_000_000_000, 252_000_000_000_000)
  _ = checked_plan(model.scene([0, 86_400_000].map(ms => point(shift_ms + ms, meridian, 40.0))))
}

// The error of this move is half of the distance moved.
fn across_zenith_in_one_ms(error: F64) -> model.Scene {
  model.scene([point(0, meridian, 40.0 - error), point(1, meridian, 40.0 + error)])
}

test "a move of one millisecond leaves room for the Earth's true turn too" {
  scene = across_zenith_in_one_ms(0.088)
  plan = checked_plan(scene)
  expect plan.worst_error > 0.088

  turned = model.Scene { ..scene, site: sky.Site { ..scene.site, longitude: each(-0.009, 0.009) } }
  expect turned.worst_error(plan.waypoints[0], plan.waypoints[1], 101) < 0.1
}

test "a move of one millisecond that would use that room is refused" {
  scene = across_zenith_in_one_ms(each(0.090_1, 0.098, 0.101))
  expect choose(scene.pass(), 6) fails TooFast { time_ms: noon_ms }
}

test "a waypoint that's off the target counts in the error, up to the aim" {
  pass = model.scene([point(0, meridian, 10.0), point(2, meridian, 10.0)]).pass()
  var waypoints: List<Waypoint> = [0, 1, 2].map(ms => waypoint_at(pass, noon_ms + ms, 180, 6))
  waypoints[1].altitude_deg += 0.089
  expect through(pass, waypoints, 6) is some(plan) and 0.089 <= plan.worst_error <= 0.09
  waypoints[1].altitude_deg += 0.001_001
  expect through(pass, waypoints, 6) is none
}

// ## Fewer decimal places

test "any track is followed within a tenth of a degree, however it's rounded" (
  recipe: model.Recipe,
  decimals: Decimals,
) {
  _ = checked_plan(recipe.scene(), 1)
  _ = checked_plan(recipe.scene(), decimals)
}

test "tenths and hundredths follow a star or a satellite however close it comes to the zenith" {
  miss = each(0.0, 1e-9, 0.001, -0.05, 0.09, 0.1, -0.5, 3.0)
  scene = each(model.star(miss), model.satellite(miss))
  plan = checked_plan(scene, each(1, 2))
  expect plan.waypoints.size < 40 and plan.worst_error <= 0.09
}

test "rounding a six-place plan to tenths would lose the target, so they get their own" {
  scene = model.star(3.0)
  cheap = checked_plan(scene).waypoints.map(waypoint => Waypoint {
    ..waypoint,
    altitude_deg: waypoint.altitude_deg.round(1, :half_even) else panic("it's small"),
  })

  errors = List.filled_by(cheap.size - 1, i => scene.worst_error(cheap[i], cheap[i + 1], 101))
  expect errors.any(error => error > 0.1)
  _ = checked_plan(scene, 1)
}

test "a move of one millisecond is refused if rounding takes it past the aim" {
  scene = across_zenith_in_one_ms(0.06)
  expect checked_plan(scene, 2).waypoints.size == 2
  expect choose(scene.pass(), 1) fails TooFast { time_ms: noon_ms }
}

// This once ended with a tenth of a degree in 16 milliseconds, which is over 6 degrees a second.
test "no sliver of a last move makes a rounded step look like a high rate" {
  scene = model.scene([point(0, 294.46, 10.0), point(41_060, 294.46, 51.06)])
  expect model.keeps(Limits { max_alt_rate: 1 }, checked_plan(scene, 1).waypoints)
}
