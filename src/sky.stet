// The true path: where the target is in a site's sky at any instant of its track.
import vectors { vec3 }
import extra/space
import ./track { Track, UnixMs }

// A unit vector. In the mount's frame, x is north, y is west and z is up.
pub type Direction = vectors.Vec3<F64>

pub type Latitude = F64 where -90.0 <= it <= 90.0, "must be -90 to 90 degrees"
pub type Longitude = F64 where -180.0 <= it <= 180.0, "must be -180 to 180 degrees"
pub data Site { latitude: Latitude, longitude: Longitude }

// In degrees. Azimuth runs from north through east.
pub data Angles { azimuth: F64, altitude: F64 }

pub fn Angles.direction(self) -> Direction {
  azimuth = space.direction_from_degrees(@azimuth)
  altitude = space.direction_from_degrees(@altitude)
  vec3(altitude.x * azimuth.x, -altitude.x * azimuth.y, altitude.y)
}

// The azimuth is from -180 to 180.
pub fn angles_of(direction: Direction) -> Angles {
  Angles {
    azimuth: (-direction.y).atan2(direction.x).to_degrees(),
    altitude: direction.z.atan2(direction.xy().length()).to_degrees(),
  }
}

// Greenwich mean sidereal time, counted from noon on 2000-01-01.
const epoch_ms = 946_728_000_000
const sidereal_degrees_at_epoch = 280.460_618_37
const sidereal_degrees_per_ms = 360.985_647_366_286_2 / 86_400_000.0

// The stretch between two of a track's points, along which the target turns steadily among the
// stars. `turn` is the axis of that rotation, times its angle in radians.
pub type Leg {
  pub readonly start_ms: UnixMs,
  pub readonly end_ms: UnixMs,
  start: vectors.Vec3<F64>,
  turn: vectors.Vec3<F64>,
}

// No one great circle joins two opposite points, so the path between them is unknown.
pub data OppositePoints { time_ms: UnixMs }

pub OppositePoints is Shown {
  fn text(self) -> LogLine {
    "the point at {Moment.from_ms(@time_ms)} is opposite the one before it, so add one between them"
  }
}

// Closer to 180 degrees than this, rounding would choose which way around the target goes.
const max_leg_degrees = 179.999

// Here x is at right ascension 0 on the equator, and z is the north celestial pole.
fn among_stars(point: track.Point) -> vectors.Vec3<F64> {
  around = space.direction_from_degrees(point.right_ascension)
  up = space.direction_from_degrees(point.declination)
  vec3(up.x * around.x, up.x * around.y, up.y)
}

fn Leg.new(from: track.Point, to: track.Point) -> Leg {
  start = among_stars(from)
  rotation = space.Quat.rotation_between(start, among_stars(to)) else panic("both are unit vectors")
  turn = rotation.to_rotation_vector()
  if turn.length().to_degrees() > max_leg_degrees { fail OppositePoints { time_ms: to.time_ms } }
  Leg { start_ms: from.time_ms, end_ms: to.time_ms, start, turn }
}

// The rate of the target's own turn and the Earth's, added together, in radians.
pub fn Leg.turn_per_ms(self) -> F64 {
  @turn.length() / F64(@end_ms - @start_ms) + sidereal_degrees_per_ms.to_radians()
}

// A track as it's seen from a site.
pub type Pass {
  pub readonly start_ms: UnixMs,
  pub readonly end_ms: UnixMs,
  legs: List<Leg>,
  longitude: Longitude,
  pole_to_zenith: space.Quat<F64>,
}
  claim @start_ms < @end_ms

  // The legs follow one another from the start to the end, with no gap or overlap.
  claim @legs.size >= 1
    and @legs[0].start_ms == @start_ms
    and @legs[@legs.size - 1].end_ms == @end_ms
  claim every leg in @legs { leg.start_ms < leg.end_ms }
  claim every i in 1..@legs.size { @legs[i - 1].end_ms == @legs[i].start_ms }

pub fn Pass.new(target: Track, site: Site) -> Pass {
  claim if succeeds {
    result.start_ms == target.points[0].time_ms
      and result.end_ms == target.points[target.points.size - 1].time_ms
  }

  // No point is passed over: each is joined to the next by a leg.
  claim if succeeds {
    result.legs.size == target.points.size - 1 and every i, leg in result.legs {
      identical(leg, Leg.new(target.points[i], target.points[i + 1]))
    }
  }

  var legs = List<Leg>()
  for i in 1..target.points.size { legs.push(Leg.new(target.points[i - 1], target.points[i])) }

  Pass {
    start_ms: target.start_ms(),
    end_ms: target.end_ms(),
    legs,
    longitude: site.longitude,
    pole_to_zenith: space.Quat.from_rotation_vector(
      vec3(0.0, (90.0 - site.latitude).to_radians(), 0.0)
    ),
  }
}

// Where two legs meet, this is the earlier one.
fn Pass.leg_index(self, time_ms: UnixMs) -> Int {
  require @start_ms <= time_ms <= @end_ms
  claim 0 <= result < @legs.size and time_ms <= @legs[result].end_ms
  claim @legs[result].start_ms < time_ms or result == 0

  @legs.partition_point(leg => leg.end_ms < time_ms)
}

// The legs that together cover the time from `from_ms` to `to_ms`.
pub fn Pass.legs_between(self, from_ms: UnixMs, to_ms: UnixMs) -> [Leg] {
  require @start_ms <= from_ms < to_ms <= @end_ms

  // No instant is left out, so none escapes the bound on the error.
  claim result.size >= 1
    and result[0].start_ms <= from_ms
    and to_ms <= result[result.size - 1].end_ms
  claim every i in 1..result.size { result[i - 1].end_ms == result[i].start_ms }

  // Each has some of that time, so none is sampled outside its own stretch.
  claim every leg in result { max(leg.start_ms, from_ms) < min(leg.end_ms, to_ms) }

  @legs[@leg_index(from_ms + 1)..@leg_index(to_ms) + 1]
}

// Where the target is `offset_ms` after the start of `leg`. An offset keeps the fractions of a
// millisecond that a float counted from 1970 would lose.
pub fn Pass.direction_on(self, leg: Leg, offset_ms: F64) -> Direction {
  progress = offset_ms / F64(leg.end_ms - leg.start_ms)
  target = space.Quat.from_rotation_vector(leg.turn.scale(progress)).rotate(leg.start)

  since_epoch_ms = F64(leg.start_ms - epoch_ms) + offset_ms
  sidereal = sidereal_degrees_at_epoch + sidereal_degrees_per_ms * since_epoch_ms + @longitude

  // This brings the meridian to -x, which the tilt then makes the south.
  spin = space.Quat.from_rotation_vector(vec3(0.0, 0.0, (180.0 - sidereal).to_radians()))
  @pole_to_zenith.rotate(spin.rotate(target))
}

pub fn Pass.direction_at(self, time_ms: UnixMs) -> Direction {
  leg = @legs[@leg_index(time_ms)]
  @direction_on(leg, F64(time_ms - leg.start_ms))
}
