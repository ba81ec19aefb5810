import time
import ./model { meridian, noon_ms, point }

// Meeus, Astronomical Algorithms, example 13.b. It measures azimuth from the south, and uses
// apparent sidereal time, which that day was 0.001 degrees from the mean.
test "Venus from Washington is where the textbook has it" {
  time_ms = (time.parse("1987-04-10T19:21:00Z") else panic("that's a time")).ms()
  venus = track.Point { time_ms, right_ascension: 347.319_337, declination: -6.719_892 }
  target = Track.new([venus, track.Point { ..venus, time_ms: time_ms + 1 }])
  pass = Pass.new(target, Site { latitude: 38.921_389, longitude: -77.065_556 })

  angles = angles_of(pass.direction_at(time_ms))
  expect (angles.azimuth - (68.0337 - 180.0)).abs() < 0.002
  expect (angles.altitude - 15.1249).abs() < 0.002
}

test "a star at the site's latitude goes from the east through the zenith to the west" {
  pass = model.star(0.0).pass()
  expect (angles_of(pass.direction_at(noon_ms - 1000)).azimuth - 90.0).abs() < 0.01
  expect angles_of(pass.direction_at(noon_ms)).altitude > 89.999_999
  expect (angles_of(pass.direction_at(noon_ms + 1000)).azimuth + 90.0).abs() < 0.01
}

test "the path agrees with the model's" (recipe: model.Recipe) {
  scene = recipe.scene()
  pass = scene.pass()
  for step in 0..=20 {
    time_ms = pass.start_ms + (pass.end_ms - pass.start_ms) * step / 20
    direction = pass.direction_at(time_ms)
    expect model.separation(angles_of(direction), scene.target_at(time_ms)) < 1e-7
    expect (angles_of(direction).direction() - direction).length() < 1e-12
  }
}

test "a track that crosses right ascension 0 takes the short way" {
  crossing = model.scene([point(0, 359.0, 0.0), point(2000, 1.0, 0.0)]).pass()
  still = model.scene([point(0, 0.0, 0.0), point(2000, 360.0, 0.0)]).pass()
  expect (crossing.direction_at(noon_ms + 1000) - still.direction_at(noon_ms + 1000)).length()
    < 1e-12
}

test "opposite points are refused" {
  expect model.scene([point(0, 10.0, 20.0), point(5, 190.0, -20.0)]).pass() fails OppositePoints {
    time_ms: 946_728_000_005,
  }
}

// Two points that are this far apart, along the equator or over the pole.
fn far_apart(degrees: F64) -> model.Scene {
  each(
    model.scene([point(0, 10.0, 0.0), point(600_000, 10.0 + degrees, 0.0)]),
    model.scene([point(0, 10.0, -20.0), point(600_000, 190.0, 200.0 - degrees)]),
  )
}

test "points up to 179.999 degrees apart are joined the short way" {
  scene = far_apart(each(160.1, 179.0, 179.998_99))
  time_ms = noon_ms + each(1, 300_000, 600_000)
  expect model.separation(angles_of(scene.pass().direction_at(time_ms)), scene.target_at(time_ms))
    < 1e-7
}

test "points over 179.999 degrees apart are refused" {
  expect far_apart(each(179.999_01, 179.999_999_9)).pass() fails OppositePoints { .. }
}

test "points that are a hair apart aren't taken for the same" {
  apart = each(1e-6, 1e-4, 0.01)
  scene = model.scene([point(0, 10.0, 20.0), point(1, 10.0, 20.0 + apart)])
  end = angles_of(scene.pass().direction_at(noon_ms + 1))
  expect model.separation(end, scene.target_at(noon_ms + 1)) < 1e-9
}

test "the legs between two times leave out those that only touch them" {
  pass = model.scene([0, 10, 20, 30].map(ms => point(ms, meridian, 0.0))).pass()
  expect pass.legs_between(noon_ms + 10, noon_ms + 20).map(leg => leg.start_ms - noon_ms) == [10]
  expect pass.legs_between(noon_ms + 9, noon_ms + 21).size == 3
}

// The bound on the error between two samples rests on this (see `interpolation.error_bound`).
fn expect_within_turn_rate(scene: model.Scene) {
  pass = scene.pass()
  for leg in pass.legs {
    step_ms = F64(leg.end_ms - leg.start_ms) / 16.0
    turn = leg.turn_per_ms() * step_ms
    for step in 1..16 {
      [before, at, after] = [-1, 0, 1].map(i => pass.direction_on(leg, F64(step + i) * step_ms))
        else panic("there are three")
      expect (after - at).length() <= turn + 1e-12
      expect ((after - at) - (at - before)).length() <= turn * turn + 1e-12
    }
  }
}

test "no target moves or accelerates faster than its leg's rate allows" (recipe: model.Recipe) {
  expect_within_turn_rate(recipe.scene())
}

// Going west along the equator, the target's own turn and the Earth's add up in full.
test "a leg's rate has both the target's own turn and the Earth's" {
  own_degrees = each(0.0, 15.0, 170.0)
  scene = model.scene([point(0, 180.0, 0.0), point(3_600_000, 180.0 - own_degrees, 0.0)])
  expect_within_turn_rate(scene)

  degrees_an_hour = scene.pass().legs[0].turn_per_ms().to_degrees() * 3_600_000.0
  expect (degrees_an_hour - (own_degrees + 15.041_069)).abs() < 0.000_001
}
