// These tests run the real main on a simulated machine.
import time
import server/scenarios { CommandResult, run_command, write_file }
import ./interpolation { Degrees, Waypoint }
import ./model

with scenarios

// The same pass as `model.star(0.25)`.
const overhead = """
  time,ra_deg,dec_deg
  2000-01-01T11:00:00Z,280.46061837,40.25
  2000-01-01T13:00:00Z,280.46061837,40.25
  """

// This crosses the zenith at a degree a millisecond.
const too_fast = """
  time,ra_deg,dec_deg
  2000-01-01T12:00:00.000Z,280.46061837,39.5
  2000-01-01T12:00:00.001Z,280.46061837,40.5
  """

const plan_overhead = "plan overhead.csv --lat 40 --lon 0"

fn with_tool(scene: fn()) {
  files: [(Str, [u8])] = [("overhead.csv", overhead), ("too-fast.csv", too_fast)]
  scenarios.run(main, autostart: false, files: files, scene)
}

fn printed_waypoints(output: Str) -> List<Waypoint> {
  lines = output.lines()
  expect lines[0] == "time,azimuth_deg,altitude_deg"
  lines[1..].map(line => {
    cells = line.split(',').list()
    Waypoint {
      time_ms: (time.parse(cells[0]) else panic("not a time")).ms(),
      azimuth_deg: Degrees.read(cells[1]) else panic("not an angle"),
      altitude_deg: Degrees.read(cells[2]) else panic("not an angle"),
    }
  })
}

// ## Planning

test "the printed waypoints follow the target within the printed error" {
  with_tool(() => {
    outcome = run_command(plan_overhead)
    expect outcome.exit_code == 0
    waypoints = printed_waypoints(outcome.stdout)
    expect waypoints[0].time_ms == model.noon_ms - 3_600_000
    expect waypoints[waypoints.size - 1].time_ms == model.noon_ms + 3_600_000

    summary = outcome.stderr.lines()
    expect summary[0] == "Waypoints: {waypoints.size}"
    expected = summary[1].trim_prefix("Worst expected error: ").trim_suffix(" degrees").to_float()
      else panic("not a number")
    for i in 1..waypoints.size {
      expect model.star(0.25).worst_error(waypoints[i - 1], waypoints[i], 500) <= expected < 0.1
    }
  })
}

test "a target that can't be followed is refused" {
  with_tool(() => {
    expect run_command("plan too-fast.csv --lat 40 --lon 0") == CommandResult {
      exit_code: 1,
      stderr: "keyhole: at 2000-01-01T12:00:00.000Z the target moves too fast to follow within 0.1 degrees\n",
    }
  })
}

test "a track that can't be used is refused, with the reason" {
  (rows, reason) = each(
    ("", "a track needs at least two points"),
    ("2027-01-07T00:00:00Z,1,91", "must be -90 to 90 degrees"),
    ("2027-01-07T00:00:00.0001Z,1,1", "line 2: the time isn't a whole number of milliseconds"),
    ("2027-01-07T00:00:01Z,1,1\n2027-01-07T00:00:00Z,1,1", "00:00:00.000Z isn't later"),
    ("2027-01-07T00:00:00Z,0,90\n2027-01-07T00:00:01Z,0,-90", "00:00:01.000Z is opposite"),
  )
  with_tool(() => {
    write_file("bad.csv", "time,ra_deg,dec_deg\n{rows}")
    outcome = run_command("plan bad.csv --lat 40 --lon 0")
    expect outcome.exit_code == 2 and outcome.stdout == "" and outcome.stderr.contains(reason)
  })
}

test "a missing file or a site that's off the Earth is refused" {
  (arguments, reason) = each(
    ("missing.csv --lat 40 --lon 0", "no such file or folder"),
    ("overhead.csv --lat 90.1 --lon 0", "--lat"),
    ("overhead.csv --lat nan --lon 0", "--lat"),
    ("overhead.csv --lat 40 --lon -181", "--lon"),
    ("overhead.csv --lat 40", "--lon"),
  )
  with_tool(() => {
    outcome = run_command("plan {arguments}")
    expect outcome.exit_code == 2 and outcome.stdout == "" and outcome.stderr.contains(reason)
  })
}
