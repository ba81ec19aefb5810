// Splits waypoints into batches that fit the controller.
import ./interpolation { Waypoint }

pub type BatchSize = Int where it >= 1, "must be at least 1"

pub fn split(waypoints: [Waypoint], batch_size: BatchSize) -> List<List<Waypoint>> {
  // End to end, the batches are the waypoints: each of them once, in order.
  claim result.flat_map(batch => batch) == waypoints
  claim every batch in result { 1 <= batch.size <= batch_size }

  // No request is wasted, since only the last batch has room to spare.
  claim every i in 0..result.size - 1 { result[i].size == batch_size }

  var batches = List<List<Waypoint>>(), done = 0
  while done < waypoints.size {
    end = done + min(batch_size, waypoints.size - done)
    batches.push(copy waypoints[done..end])
    done = end
  }

  batches
}

// When the mount should set off for the first waypoint of batch `i`. That's the time of the
// waypoint before it, or the track's start.
pub fn set_off_at(batches: [List<Waypoint>], i: Int) -> Moment {
  before = if i == 0 { batches[0][0] } else { batches[i - 1][batches[i - 1].size - 1] }
  Moment.from_ms(before.time_ms)
}
