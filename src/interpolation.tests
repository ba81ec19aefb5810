import ./model { meridian, noon_ms, point }

// The bound and the model's worst error, for one move between two times.
fn bound_and_real(scene: model.Scene, from_ms: UnixMs, to_ms: UnixMs) -> (F64, F64) {
  pass = scene.pass()
  from = waypoint_at(pass, from_ms, 180)
  to = waypoint_at(pass, to_ms, from.azimuth_deg)
  (F64(error_bound(pass, from, to)), scene.worst_error(from, to, 2003))
}

test "the azimuth is given in the turn that's nearest" {
  pass = model.star(0.0).pass()
  turns = each(-2..=2)
  west =
    waypoint_at(pass, noon_ms + 1, Degrees.units(300_000_000) + Degrees.units(360_000_000) * turns)
  expect (F64(west.azimuth_deg) - (270.0 + 360.0 * F64(turns))).abs() < 0.01
}

test "the bound is never below the real error, and is close to it" (
  recipe: model.Recipe,
  start: u8,
  shortening: u8,
) {
  scene = recipe.scene()
  pass = scene.pass()
  from_ms = pass.start_ms + (pass.end_ms - pass.start_ms) * Int(start) / 256
  to_ms = from_ms + max(1, (pass.end_ms - from_ms) / (1 + Int(shortening)))
  (bound, real) = bound_and_real(scene, from_ms, to_ms)
  expect real <= bound <= real * 1.001 + 0.002
}

// The mount sweeps half a turn at a steady altitude, while the target goes straight over the top.
test "a move across the keyhole is as wrong as its ends are far from the zenith" {
  (bound, real) = bound_and_real(model.satellite(0.0), noon_ms - 5000, noon_ms + 5000)
  expect 4.999 < real <= bound < 5.002
}

test "a swerve that lasts two milliseconds isn't missed" {
  scene = model.scene([
    point(0, meridian, 10.0),
    point(777, meridian, 10.0),
    point(778, meridian, 11.0),
    point(779, meridian, 10.0),
    point(60_000, meridian, 10.0),
  ])
  (bound, real) = bound_and_real(scene, noon_ms, noon_ms + 60_000)
  expect 0.999 < real <= bound < 1.002
}

test "a whole day between two waypoints in the same place isn't taken for standing still" {
  day_ms = 86_164_091
  scene = model.scene([point(0, meridian, 60.0), point(day_ms, meridian, 60.0)])
  (bound, real) = bound_and_real(scene, noon_ms, noon_ms + day_ms)
  expect 59.99 < real <= bound < 60.01
}
