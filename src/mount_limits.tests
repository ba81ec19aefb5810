import ./model

fn pointing(time_ms: UnixMs, azimuth_deg: Degrees, altitude_deg: Degrees) -> Waypoint {
  Waypoint { time_ms, azimuth_deg, altitude_deg }
}

// Each axis is fastest going backward, and no extreme is the first that's past the limits below.
const zigzag = [
  pointing(0, 10, 40),
  pointing(1000, 20, 42),
  pointing(2000, 30, 45),
  pointing(5000, -10, 30),
  pointing(9000, -15, 25),
  pointing(12_000, -15, 25),
]

test "the limits are judged in order, and each need is the most that's asked" {
  var limits = Limits {
    max_az_rate: 1,
    max_alt_rate: 1,
    min_alt: 35,
    max_alt: 41,
    min_az: 0,
    max_az: 15,
  }

  expect limits.obstacle(zigzag) == Need { kind: :max_az_rate, value: 13.333_334, time_ms: 2000 }
  limits = Limits { ..limits, max_az_rate: 13.333_334 }
  expect limits.obstacle(zigzag) == Need { kind: :max_alt_rate, value: 5, time_ms: 2000 }
  limits = Limits { ..limits, max_alt_rate: 5 }
  expect limits.obstacle(zigzag) == Need { kind: :min_alt, value: 25, time_ms: 9000 }
  limits = Limits { ..limits, min_alt: 25 }
  expect limits.obstacle(zigzag) == Need { kind: :max_alt, value: 45, time_ms: 2000 }
  limits = Limits { ..limits, max_alt: 45 }
  expect limits.obstacle(zigzag) == Need { kind: :min_az, value: -15, time_ms: 9000 }
  limits = Limits { ..limits, min_az: -15 }
  expect limits.obstacle(zigzag) == Need { kind: :max_az, value: 30, time_ms: 2000 }
  limits = Limits { ..limits, max_az: 30 }
  expect limits.obstacle(zigzag) is none
}

test "a rate that's over its limit by less than a millionth is still over it" {
  expect Limits { max_az_rate: 13.333_333 }.obstacle(zigzag) is not none
}

test "a need that the option can't be set to says so" {
  expect "{Need { kind: :max_az, value: 720, time_ms: 0 }}".ends_with("needs --max-az 720.000000")
  expect "{Need { kind: :max_az_rate, value: 721, time_ms: 0 }}".ends_with("721.000000")
  expect "{Need { kind: :min_az, value: -720.5, time_ms: 0 }}".ends_with(
    "-720.500000, which is out of range, so that option would have to be left out"
  )
}

test "there's an obstacle just when the model finds a limit broken" (limits: Limits) {
  expect (limits.obstacle(zigzag) is none) == model.keeps(limits, zigzag)
}
