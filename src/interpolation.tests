import ./model { meridian, noon_ms, point }

// The bound and the model's worst error, for one move between two times.
fn bound_and_real(scene: model.Scene, from_ms: UnixMs, to_ms: UnixMs) -> (F64, F64) {
  pass = scene.pass()
  from = waypoint_at(pass, from_ms, 180, 6)
  to = waypoint_at(pass, to_ms, from.azimuth_deg, 6)
  (F64(error_bound(pass, from, to)), scene.worst_error(from, to, 2003))
}

test "the azimuth is given in the turn that's nearest" {
  pass = model.star(0.0).pass()
  turns = each(-2..=2)
  west = waypoint_at(
    pass,
    noon_ms + 1,
    Degrees.units(300_000_000) + Degrees.units(360_000_000) * turns,
    6,
  )
  expect (F64(west.azimuth_deg) - (270.0 + 360.0 * F64(turns))).abs() < 0.01
}

test nearest {
  74.245_597, 1   => 74.2
  52.392_056, 1   => 52.4
  -0.171_317, 3   => -0.171
  -0.02, 1        => 0
  359.98, 1       => 360
  1.234_567_89, 6 => 1.234_568
  1.234_567_89, 5 => 1.234_57

  // Each of these is a tie at six places, but not before.
  0.149_999_9, 1  => 0.1
  0.250_000_1, 1  => 0.3
  -0.149_999_9, 1 => -0.1
  -0.250_000_1, 1 => -0.3
  1.000_014_6, 5  => 1.000_01
}

test "an angle's text has just its places, and reads back as the angle" (
  thousandths: i32,
  decimals: Decimals,
) {
  angle = nearest(F64(thousandths) / 1000.0 / 7.0, decimals)
  text = angle_text(angle, decimals)
  expect text.cut('.').1?.size == decimals and Degrees.read(text) == angle
  expect text.starts_with("-") == (angle < 0)
}

test "the bound is never below the real error, and is close to it" (
  recipe: model.Recipe,
  start: u8,
  shortening: u8,
) {
  scene = recipe.scene()
  pass = scene.pass()
  from_ms = pass.start_ms + (pass.end_ms - pass.start_ms) * Int(start) / 256
  to_ms = from_ms + max(1, (pass.end_ms - from_ms) / (1 + Int(shortening)))
  (bound, real) = bound_and_real(scene, from_ms, to_ms)
  expect real <= bound <= real * 1.001 + 0.002
}

// The mount sweeps half a turn at a steady altitude, while the target goes straight over the top.
test "a move across the keyhole is as wrong as its ends are far from the zenith" {
  (bound, real) = bound_and_real(model.satellite(0.0), noon_ms - 5000, noon_ms + 5000)
  expect 4.999 < real <= bound < 5.002
}

test "a swerve that lasts two milliseconds isn't missed" {
  scene = model.scene([
    point(0, meridian, 10.0),
    point(777, meridian, 10.0),
    point(778, meridian, 11.0),
    point(779, meridian, 10.0),
    point(60_000, meridian, 10.0),
  ])
  (bound, real) = bound_and_real(scene, noon_ms, noon_ms + 60_000)
  expect 0.999 < real <= bound < 1.002
}

test "a whole day between two waypoints in the same place isn't taken for standing still" {
  day_ms = 86_164_091
  scene = model.scene([point(0, meridian, 60.0), point(day_ms, meridian, 60.0)])
  (bound, real) = bound_and_real(scene, noon_ms, noon_ms + day_ms)
  expect 59.99 < real <= bound < 60.01
}

// ## Errors that peak between samples

fn pointing(after_noon_ms: Int, azimuth_deg: Degrees, altitude_deg: Degrees) -> Waypoint {
  Waypoint { time_ms: noon_ms + after_noon_ms, azimuth_deg, altitude_deg }
}

// In each of these, just one thing turns, and the error is largest partway through the move. So the
// bound only finds it by allowing for that turn.
test "the bound allows for the target's own turn, the Earth's, and each of the mount's axes" {
  pole = [point(0, 0.0, 90.0), point(1000, 0.0, 90.0)]
  (points, from, to, peak) = each(
    // The mount rests on the pole, and the target cuts across the far side of the sky.
    (
      [point(0, 0.0, -30.0), point(1000, 90.0, -30.0)],
      pointing(0, 0, 40),
      pointing(1000, 0, 40),
      129.231,
    ),
    // The mount rests at the zenith, and a star goes under the pole.
    (
      [point(0, meridian, 60.0), point(80_000_000, meridian, 60.0)],
      pointing(0, 0, 90),
      pointing(80_000_000, 0, 90),
      80.0,
    ),
    // The target rests on the pole, and the mount goes around by the south.
    (pole, pointing(0, 0, 40), pointing(1000, 300, 40), 100.0),
    // The target rests on the pole, and the mount climbs the far side of the sky.
    (pole, pointing(0, 120, -90), pointing(1000, 120, 20), 138.439),
  )
  scene = model.scene(points)
  real = scene.worst_error(from, to, 20_003)
  expect (real - peak).abs() < 0.001
  expect real <= F64(error_bound(scene.pass(), from, to)) <= real + 0.003
}

// The mount and the target rise side by side, straight up or at a slant, from almost opposite
// points of the horizon. So their accelerations add up. With each length of move, the peak in the
// middle falls either on a sample or between two.
test "the whole allowance is there when it's needed" {
  rise = F64(each(1..=12))
  slant = each(0.0, 1.0)
  scene = model.Scene {
    points: [point(0, meridian - slant * rise, -rise), point(10, meridian + slant * rise, rise)],
    site: sky.Site { latitude: 90.0, longitude: 0.0 },
  }

  move = [0, 10].map(ms => {
    target = scene.target_at(noon_ms + ms)
    azimuth = 190.0 - target.azimuth.floor_mod(360.0)
    pointing(ms, rounded(azimuth, :half_even), rounded(target.altitude - 10.0 * slant, :half_even))
  })

  real = scene.worst_error(move[0], move[1], 2000)
  expect 165.0 < real <= F64(error_bound(scene.pass(), move[0], move[1])) < real + 0.02
}

// A mount that follows the target hides the target's turn, since it's sampled for its own.
test "the bound is never below the real error, even if the mount doesn't follow the target" (
  recipe: model.Recipe,
  azimuth: model.Turn,
  altitude: model.Tilt,
  swing: i8,
) {
  scene = recipe.scene()
  pass = scene.pass()
  degree: Degrees = 1
  from = pointing(0, degree * azimuth, degree * altitude)
  to = Waypoint { ..from, time_ms: pass.end_ms, azimuth_deg: degree * (azimuth + Int(swing)) }
  expect scene.worst_error(from, to, 2003) <= F64(error_bound(pass, from, to))
}
