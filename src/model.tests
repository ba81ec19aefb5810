// A plain model of the sky, from the textbook's spherical trigonometry, and passes to try on it.
// It calls none of the program's geometry, so that one slip can't change both.
import ./interpolation { Decimals, Waypoint }
import ./mount_limits { Limits }
import ./sky
import ./track

fn sin(degrees: F64) -> F64 { degrees.to_radians().sin() }
fn cos(degrees: F64) -> F64 { degrees.to_radians().cos() }
fn atan2(y: F64, x: F64) -> F64 { y.atan2(x).to_degrees() }

// The angle on the sky between two pointings, in degrees, by Vincenty's formula.
pub fn separation(a: sky.Angles, b: sky.Angles) -> F64 {
  turn = b.azimuth - a.azimuth
  across = cos(b.altitude) * sin(turn)
  along = cos(a.altitude) * sin(b.altitude) - sin(a.altitude) * cos(b.altitude) * cos(turn)
  atan2(
    across.hypot(along),
    sin(a.altitude) * sin(b.altitude) + cos(a.altitude) * cos(b.altitude) * cos(turn),
  )
}

// The right ascension and declination that are `part` of the way along a great circle.
fn along_great_circle(a: track.Point, b: track.Point, part: F64) -> (F64, F64) {
  arc = separation(
    sky.Angles { azimuth: a.right_ascension, altitude: a.declination },
    sky.Angles { azimuth: b.right_ascension, altitude: b.declination },
  )
  if arc == 0.0 { return (a.right_ascension, a.declination) }

  weight_a = sin((1.0 - part) * arc)
  weight_b = sin(part * arc)
  flat_a = weight_a * cos(a.declination)
  flat_b = weight_b * cos(b.declination)
  x = flat_a * cos(a.right_ascension) + flat_b * cos(b.right_ascension)
  y = flat_a * sin(a.right_ascension) + flat_b * sin(b.right_ascension)
  (atan2(y, x), atan2(weight_a * sin(a.declination) + weight_b * sin(b.declination), x.hypot(y)))
}

pub data Scene { points: List<track.Point>, site: sky.Site }

pub fn Scene.pass(self) -> sky.Pass { sky.Pass.new(track.Track.new(@points), @site) }

// Where the target is `extra_ms` after `time_ms`.
pub fn Scene.target_at(self, time_ms: Int, extra_ms: F64 = 0.0) -> sky.Angles {
  var i = 1
  while i < @points.size - 1 and F64(@points[i].time_ms - time_ms) < extra_ms { i += 1 }
  (a, b) = (@points[i - 1], @points[i])
  part = (F64(time_ms - a.time_ms) + extra_ms) / F64(b.time_ms - a.time_ms)
  (right_ascension, declination) = along_great_circle(a, b, part)

  days = (F64(time_ms) + extra_ms) / 86_400_000.0 - 10_957.5
  sidereal_hours = 18.697_374_558 + 24.065_709_824_419_08 * days
  hour_angle = 15.0 * sidereal_hours + @site.longitude - right_ascension

  latitude = @site.latitude
  up = sin(latitude) * sin(declination) + cos(latitude) * cos(declination) * cos(hour_angle)
  north = cos(latitude) * sin(declination) - sin(latitude) * cos(declination) * cos(hour_angle)
  east = -cos(declination) * sin(hour_angle)
  sky.Angles { azimuth: atan2(east, north), altitude: atan2(up, north.hypot(east)) }
}

// How far from the target a mount points, `elapsed_ms` into its move between two waypoints.
fn Scene.error_at(self, from: Waypoint, to: Waypoint, elapsed_ms: F64) -> F64 {
  part = elapsed_ms / F64(to.time_ms - from.time_ms)
  mount = sky.Angles {
    azimuth: F64(from.azimuth_deg) * (1.0 - part) + F64(to.azimuth_deg) * part,
    altitude: F64(from.altitude_deg) * (1.0 - part) + F64(to.altitude_deg) * part,
  }

  separation(mount, @target_at(from.time_ms, elapsed_ms))
}

// The worst error between two waypoints, at evenly spaced times and at the track's own points.
pub fn Scene.worst_error(self, from: Waypoint, to: Waypoint, steps: Int) -> F64 {
  var worst = 0.0
  for step in 0..=steps {
    elapsed_ms = F64(to.time_ms - from.time_ms) * F64(step) / F64(steps)
    worst = max(worst, @error_at(from, to, elapsed_ms))
  }

  for corner in @points {
    if from.time_ms < corner.time_ms < to.time_ms {
      worst = max(worst, @error_at(from, to, F64(corner.time_ms - from.time_ms)))
    }
  }

  worst
}

// Whether the mount points at the target, to within one in the last decimal place. With fewer than
// six, the model is also close enough to tell that each angle was rounded to the nearest.
fn Scene.is_on_target(self, waypoint: Waypoint, decimals: Decimals) -> Bool {
  mount = sky.Angles { azimuth: F64(waypoint.azimuth_deg), altitude: F64(waypoint.altitude_deg) }
  target = @target_at(waypoint.time_ms)
  step = 1.0 / F64(10.pow(decimals))
  if separation(mount, target) >= step { return false }
  if decimals == 6 { return true }

  // The model and the program differ by far less than this, on the sky.
  slack = 0.000_000_1
  is_flipped = mount.altitude > 90.0
  altitude = if is_flipped { 180.0 - mount.altitude } else { mount.altitude }
  turn = (mount.azimuth - target.azimuth + 90.0).floor_mod(180.0) - 90.0
  (altitude - target.altitude).abs() <= step / 2.0 + slack
    and (turn.abs() - step / 2.0) * cos(target.altitude) <= slack
}

// Checks the waypoints of a plan with no limits, and its reported error, against the model.
pub fn Scene.expect_followed(
  self,
  waypoints: [Waypoint],
  reported_error: F64,
  decimals: Decimals = 6,
) {
  expect 0 <= waypoints[0].azimuth_deg <= 360
  for waypoint in waypoints {
    expect @is_on_target(waypoint, decimals)
    expect -90 <= waypoint.altitude_deg <= 90
  }

  @expect_in_view(waypoints, reported_error, decimals)
}

// The part of that check which holds however a plan was fitted.
pub fn Scene.expect_in_view(
  self,
  waypoints: [Waypoint],
  reported_error: F64,
  decimals: Decimals = 6,
) {
  expect waypoints[0].time_ms == @points[0].time_ms
  expect waypoints[waypoints.size - 1].time_ms == @points[@points.size - 1].time_ms
  expect @is_on_target(waypoints[0], decimals)
  expect @is_on_target(waypoints[waypoints.size - 1], decimals)
  for waypoint in waypoints {
    expect waypoint.azimuth_deg.units % 10.pow(6 - decimals) == 0
    expect waypoint.altitude_deg.units % 10.pow(6 - decimals) == 0
  }

  var real = 0.0
  for i in 1..waypoints.size {
    expect waypoints[i - 1].time_ms < waypoints[i].time_ms
    expect (waypoints[i].azimuth_deg - waypoints[i - 1].azimuth_deg).abs() <= 180
    real = max(real, @worst_error(waypoints[i - 1], waypoints[i], 101))
  }

  expect real <= reported_error <= real + 0.002
  expect real < 0.1
}

// Whether waypoints keep a mount's limits, by exact arithmetic on millionths of a degree.
pub fn keeps(limits: Limits, waypoints: [Waypoint]) -> Bool {
  for i, to in waypoints {
    if not (limits.min_alt <= to.altitude_deg <= limits.max_alt) { return false }
    if limits.min_az is some(lowest) and to.azimuth_deg < lowest { return false }
    if limits.max_az is some(highest) and to.azimuth_deg > highest { return false }
    if i == 0 { continue }

    from = waypoints[i - 1]
    for (limit, turn) in [
      (limits.max_az_rate, to.azimuth_deg - from.azimuth_deg),
      (limits.max_alt_rate, to.altitude_deg - from.altitude_deg),
    ] {
      rate = limit else continue
      if i128(turn.units.abs()) * 1000 > i128(rate.units) * i128(to.time_ms - from.time_ms) {
        return false
      }
    }
  }

  true
}

// At noon on 2000-01-01, this right ascension is on the meridian of Greenwich.
pub const noon_ms = 946_728_000_000
pub const meridian = 280.460_618_37

pub fn point(after_noon_ms: Int, right_ascension: F64, declination: F64) -> track.Point {
  track.Point { time_ms: noon_ms + after_noon_ms, right_ascension, declination }
}

// A site at latitude 40 on the meridian of Greenwich.
pub fn scene(take points: List<track.Point>) -> Scene {
  Scene { points, site: sky.Site { latitude: 40.0, longitude: 0.0 } }
}

// Two hours of a star that passes `miss` degrees north of the zenith at noon.
pub fn star(miss: F64) -> Scene {
  scene([point(-3_600_000, meridian, 40.0 + miss), point(3_600_000, meridian, 40.0 + miss)])
}

// A satellite that goes north at a degree a second, and is about `miss` degrees of right ascension
// east of the zenith at noon.
pub fn satellite(miss: F64) -> Scene {
  scene([point(-45_000, meridian + miss, -5.0), point(45_000, meridian + miss, 85.0)])
}

// The recipe for a generated scene. Its points are scattered around the zenith, by anything from a
// hundredth of a degree to much of the sky.
pub data Recipe { latitude: Tilt, longitude: Turn, spread: Spread, first: Hop, hops: Hops }
pub data Hop { length: Length, east: i8, north: i8 }
pub type Hops = List<Hop> where 1 <= it.size <= 4
pub type Tilt = Int where -90 <= it <= 90
pub type Turn = Int where -180 <= it <= 180

pub table Spread | degrees_per_unit: F64 {
  wide           | 0.4
  near           | 0.02
  keyhole        | 0.000_1
}

pub table Length | ms: Int {
  minutes        | 300_000
  seconds        | 3001
  hours          | 7_200_000
}

pub fn Recipe.scene(self) -> Scene {
  var points = List<track.Point>(), elapsed_ms = 0
  for hop in [@first] + @hops {
    if not points.is_empty() { elapsed_ms += hop.length.ms }
    overhead = meridian + F64(@longitude) + F64(elapsed_ms) / 239_344.7
    right_ascension = (overhead + F64(hop.east) * @spread.degrees_per_unit).floor_mod(360.0)
    declination = (F64(@latitude) + F64(hop.north) * @spread.degrees_per_unit).clamp(-90.0, 90.0)
    points.push(point(elapsed_ms, right_ascension, declination))
  }

  Scene { points, site: sky.Site { latitude: F64(@latitude), longitude: F64(@longitude) } }
}
