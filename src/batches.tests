fn batch_times(count: Int, batch_size: BatchSize) -> List<List<Int>> {
  var waypoints = List<Waypoint>()
  for time_ms in 0..count {
    waypoints.push(Waypoint { time_ms, azimuth_deg: 0, altitude_deg: 0 })
  }

  split(waypoints, batch_size).map(batch => batch.map(waypoint => Int(waypoint.time_ms)))
}

test batch_times {
  0, 3               => []
  2, 1               => [[0], [1]]
  4, 2               => [[0, 1], [2, 3]]
  5, 2               => [[0, 1], [2, 3], [4]]
  3, Int.max_value() => [[0, 1, 2]]
}
