import random
import ./model { meridian, point }
import ./mount_limits { Limits }

// Eases a scene, and checks the plan against the model.
fn checked_plan(scene: model.Scene, rate: Rate, decimals: Decimals = 6) -> Plan {
  eased = plan_at(scene.pass(), rate, decimals) else panic("the scene is refused")
  expect model.keeps(Limits { max_az_rate: rate, max_alt_rate: 2 }, eased.waypoints)
  expect eased.worst_error <= 0.09
  scene.expect_in_view(eased.waypoints, F64(eased.worst_error), decimals)
  eased
}

// A star that passes `miss` degrees north of the zenith at noon.
fn star_over(latitude: F64, miss: F64, times_ms: [Int]) -> model.Scene {
  model.Scene {
    points: times_ms.map(ms => point(ms, meridian, latitude + miss)),
    site: sky.Site { latitude, longitude: 0.0 },
  }
}

// About how long a star that's overhead takes to go half a degree.
fn half_degree_ms(latitude: F64) -> Int {
  (119_680.0 / latitude.to_radians().cos()).to_int() else panic("the site isn't at a pole")
}

// Stars move fastest over the equator, where one straight overhead has no side to pass on.
test "a star is followed however near the zenith it passes" {
  latitude = each(0.0, 40.0, -70.0)
  miss = each(0.0, 1e-9, -0.000_1, 0.01, -0.03, 0.06, 0.09, -0.12)
  span_ms = each(half_degree_ms(latitude), 3_600_000)
  _ = checked_plan(star_over(latitude, miss, [-span_ms, span_ms]), each(2, 3.5), each(1, 2, 6))
}

// Where the moves fall around the zenith depends on when the track starts.
test "a star is followed from any start, at any rate of 2 or more" (seed: u16) {
  var rng = random.new(Int(seed))
  for _ in 0..10 {
    latitude = (rng.float() - 0.5) * 150.0
    miss = (rng.float() - 0.5).powi(3)
    before_ms = half_degree_ms(latitude) + rng.below(600_000)
    after_ms = half_degree_ms(latitude) + rng.below(600_000)
    rate = interpolation.Degrees.units(2_000_000 + rng.below(2) * rng.below(4_000_000))
    for decimals in [1, 2, 6] {
      _ = checked_plan(star_over(latitude, miss, [-before_ms, after_ms]), rate, decimals)
    }
  }
}

// A waypoint falls 57 milliseconds before this swing starts, and a tenth of a degree from there.
test "no sliver of a move before a swing makes a rounded step too fast" {
  _ = checked_plan(star_over(12.265_619_364, -0.046_822_541, [-325_007, 352_752]), 2, 1)
}

test "a star that never sets is followed through the zenith night after night" {
  _ = checked_plan(star_over(46.0, each(0.0, -0.02), [-3_600_000, 10 * 86_400_000]), 2)
}

test "a star that's given by many rows is eased too" {
  times_ms = List.filled_by(601, i => (i - 300) * 1000)
  _ = checked_plan(star_over(0.0, 0.0, times_ms), 2)
}

// The same star, with its listed position changed by that much in every row after `after_ms`.
fn jumping(star: model.Scene, after_ms: Int, east: F64, north: F64) -> model.Scene {
  points = star.points.map(row => {
    ms = row.time_ms - model.noon_ms
    if ms > after_ms {
      point(ms, row.right_ascension + east, row.declination + north)
    } else {
      row
    }
  })

  model.Scene { ..star, points }
}

// A waypoint falls just before this swing starts, and the jump comes between the two.
test "no sliver of a move before a swing makes a jump too fast" {
  star = star_over(4.1572, 0.0155, [-609_185, -44_131, -43_131, 683_246])
  _ = checked_plan(jumping(star, -44_131, -0.01, 0.01), 2)
}

// What goes wrong depends on the very second of the jump, so this tries each one around the swing.
test "a star is followed whenever its position jumps by a hundredth, and whichever way" {
  (latitude, miss) = each((0.0, 0.0), (11.42, 0.016), (-30.0, -0.04))
  (east, north) = (each(-0.01, 0.01), each(-0.01, 0.0, 0.01))
  decimals = each(1, 6)
  for ms in -50_000..50_000 by 1000 {
    star = star_over(latitude, miss, [-320_000, ms, ms + 1000, 340_000])
    _ = checked_plan(jumping(star, ms, east, north), 2, decimals)
  }
}

test "a star whose position jumps once is followed from any site, however often it's listed" (
  seed: u16,
) {
  var rng = random.new(Int(seed))
  for _ in 0..10 {
    latitude = (rng.float() - 0.5) * 178.0
    miss = (rng.float() - 0.5).powi(3)
    before_ms = half_degree_ms(latitude) * 11 / 10 + rng.below(600_000)
    after_ms = half_degree_ms(latitude) * 11 / 10 + rng.below(600_000)
    ms = rng.below(120_000) - 60_000
    gap_ms = 100 + rng.below(2) * rng.below(10_000)
    star = star_over(latitude, miss, [-before_ms, ms, ms + gap_ms, after_ms])
    scene = jumping(star, ms, (rng.float() - 0.5) / 50.0, (rng.float() - 0.5) / 50.0)
    rate = interpolation.Degrees.units(2_000_000 + rng.below(2) * rng.below(4_000_000))
    decimals = 1 + rng.below(6)
    _ = checked_plan(scene, rate, decimals)

    // Few draws come to need the second try, so check that it would do for any of them.
    expect try_easing(scene.pass(), rate, decimals, second_method) is not none
  }
}

test "a star that jumps is followed at ten rows a second" {
  star = star_over(11.42, 0.0, List.filled_by(2601, i => (i - 1300) * 100))
  scene = jumping(star, each(-44_100, 0, 7500), 0.01, 0.01)
  _ = checked_plan(scene, 2, each(1, 6))
  expect try_easing(scene.pass(), 2, 6, second_method) is not none
}

test "the nadir is eased too" {
  _ = checked_plan(
    model.scene([-600_000, 600_000].map(ms => point(ms, meridian - 180.0, -40.0))),
    2,
  )
}

test "a swing that would lose the target is given up" {
  expect plan_at(star_over(0.0, 0.0, [-600_000, 600_000]).pass(), 1.5, 6) is none
  expect plan_at(model.satellite(each(0.0, 1.0)).pass(), 2, 6) is none
}

test "a swing that would run off an end of the track is given up" {
  times_ms = each([-20_000, 600_000], [-600_000, 20_000])
  expect plan_at(star_over(0.0, 0.0, times_ms).pass(), 2, 6) is none
}
