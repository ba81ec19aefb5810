// A plan, as the observer reads it.
import ./interpolation { Decimals, Waypoint, angle_text }
import ./plan { Plan }

// In degrees a second, for the observer to compare with what the mount can do.
fn fastest_azimuth_rate(waypoints: [Waypoint]) -> F64 {
  var fastest = 0.0
  for i in 1..waypoints.size {
    (from, to) = (waypoints[i - 1], waypoints[i])
    swing = F64(to.azimuth_deg - from.azimuth_deg).abs()
    fastest = max(fastest, swing * 1000.0 / F64(to.time_ms - from.time_ms))
  }

  fastest
}

pub fn summary(chosen: Plan) -> Text {
  var text = """
    Waypoints: {chosen.waypoints.size}
    Worst expected error: {chosen.worst_error} degrees
    Fastest azimuth rate: {fastest_azimuth_rate(chosen.waypoints).to_fixed(3)} degrees a second
    """
  below = chosen.waypoints.count(waypoint => waypoint.altitude_deg < 0)
  if below > 0 {
    text.add("\nWarning: {below.with_noun("waypoint is", "waypoints are")} below the horizon")
  }

  if chosen.is_flipped { text.add("\nNote: the mount goes over the top") }
  text
}

pub const csv_header = "time,azimuth_deg,altitude_deg"

pub fn csv_row(waypoint: Waypoint, decimals: Decimals) -> Text {
  azimuth = angle_text(waypoint.azimuth_deg, decimals)
  altitude = angle_text(waypoint.altitude_deg, decimals)
  "{Moment.from_ms(waypoint.time_ms)},{azimuth},{altitude}"
}
