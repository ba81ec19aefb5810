const first = Waypoint { time_ms: 0, azimuth_deg: 10, altitude_deg: 0 }
const second = Waypoint { time_ms: 500, azimuth_deg: -0.25, altitude_deg: 80 }
const third = Waypoint { time_ms: 2500, azimuth_deg: 20, altitude_deg: -0.000_001 }

test "the summary has the error and the fastest swing in either direction" {
  expect summary(Plan { waypoints: [first, second], decimals: 6, worst_error: 0.089_123 })
    == "Waypoints: 2\nWorst expected error: 0.089123 degrees\nFastest azimuth rate: 20.500 degrees a second"
}

test "the summary warns of waypoints below the horizon" {
  expect summary(Plan { waypoints: [first, second, third], decimals: 6, worst_error: 0.05 })
    .ends_with("20.500 degrees a second\nWarning: 1 waypoint is below the horizon")
}

expect csv_row(second, 6) == "1970-01-01T00:00:00.500Z,-0.250000,80.000000"
expect csv_row(second, 2) == "1970-01-01T00:00:00.500Z,-0.25,80.00"
