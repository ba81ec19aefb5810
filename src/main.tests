// These tests run the real main on a simulated machine. This file has what they share, and the
// tests of the command line. The rest are in main_plan.tests, main_send.tests and
// main_timing.tests.
import time
import server/scenarios { Peers, run_command, write_file }
import ./fake_mount { FakeMount }
import ./interpolation { Degrees, Waypoint }
import ./model

with scenarios, Peers = FakeMount { batch_size: 4, max_requests: 2 }

// ## Tracks

// The same pass as `model.star(0.25)`.
pub const overhead = """
  time,ra_deg,dec_deg
  2000-01-01T11:00:00Z,280.46061837,40.25
  2000-01-01T13:00:00Z,280.46061837,40.25
  """

// This crosses the zenith at a degree a millisecond.
const too_fast = """
  time,ra_deg,dec_deg
  2000-01-01T12:00:00.000Z,280.46061837,39.5
  2000-01-01T12:00:00.001Z,280.46061837,40.5
  """

const vega: [u8] = embed "../examples/vega.csv"

// These name a track and the site that it's seen from. Vega has 8 waypoints, and is still to come.
pub const overhead_pass = "overhead.csv --lat 40 --lon 0"
pub const vega_pass = "vega.csv --lat 38.92 --lon -77.07"

pub const plan_overhead: Text = "plan {overhead_pass}"

pub const one_second = "2027-07-15T01:00:00Z,279.5,38.8\n2027-07-15T01:00:01Z,280.2,39.3\n"

// This goes from an azimuth of 0.160851 to -0.171317.
pub const through_north = "2027-07-15T04:14:00Z,279.47,70\n2027-07-15T04:16:00Z,279.47,70\n"

pub fn with_tool(scene: fn()) {
  files: [(Str, [u8])] = [
    ("overhead.csv", overhead),
    ("too-fast.csv", too_fast),
    ("vega.csv", vega),
  ]
  scenarios.run(main, autostart: false, files: files, scene)
}

// Saves a scene's track, and returns the arguments that name it and its site.
pub fn scene_arguments(scene: model.Scene) -> Text {
  rows = scene.points.map(point => {
    "{Moment.from_ms(point.time_ms)},{point.right_ascension},{point.declination}\n"
  })

  write_file("scene.csv", "time,ra_deg,dec_deg\n{rows.join("")}")
  "scene.csv --lat {scene.site.latitude} --lon {scene.site.longitude}"
}

// Saves a track, and returns the arguments that name it and a site in Washington.
pub fn from_washington(rows: Str) -> Text {
  write_file("t.csv", "time,ra_deg,dec_deg\n{rows}")
  "t.csv --lat 38.92 --lon -77.07"
}

// ## What the commands print

pub const vega_summary = "Waypoints: 8\nWorst expected error: 0.089551 degrees\nFastest azimuth rate: 1.030 degrees a second\n"

pub const over_the_top = "Note: the mount goes over the top\n"

pub fn late_lines(numbers: [Int], batch_count: Int) -> Text {
  numbers
    .map(n => "keyhole: batch {n} of {batch_count} was late, so the mount may be off the target\n")
    .join("")
}

pub fn printed_waypoints(output: Str) -> List<Waypoint> {
  lines = output.lines()
  expect lines[0] == "time,azimuth_deg,altitude_deg"
  lines[1..].map(line => {
    cells = line.split(',').list()
    Waypoint {
      time_ms: (time.parse(cells[0]) else panic("not a time")).ms(),
      azimuth_deg: Degrees.read(cells[1]) else panic("not an angle"),
      altitude_deg: Degrees.read(cells[2]) else panic("not an angle"),
    }
  })
}

pub fn printed_error(summary: Str) -> F64 {
  summary.lines()[1].trim_prefix("Worst expected error: ").trim_suffix(" degrees").to_float()
    else panic("not a number")
}

// ## The command line

test "a missing file or a site that's off the Earth is refused" {
  (arguments, reason) = each(
    ("missing.csv --lat 40 --lon 0", "no such file or folder"),
    ("overhead.csv --lat 90.1 --lon 0", "--lat"),
    ("overhead.csv --lat nan --lon 0", "--lat"),
    ("overhead.csv --lat 40 --lon -181", "--lon"),
    ("overhead.csv --lat 40", "--lon"),
  )
  with_tool(() => {
    outcome = run_command("plan {arguments}")
    expect outcome.exit_code == 2 and outcome.stdout == "" and outcome.stderr.contains(reason)
  })
}

test "a limit has to make sense" {
  limits = each(
    "--max-az-rate 0",
    "--max-alt-rate -1",
    "--max-az-rate 1.0000001",
    "--max-az-rate nan",
    "--max-alt-rate inf",
    "--min-az -720.000001",
    "--max-az 720.000001",
    "--min-az 10 --max-az 10",
    "--min-az 10 --max-az -10",
    "--min-alt -90.000001",
    "--max-alt 180.000001",
    "--min-alt 90",
    "--max-alt -90",
    "--min-alt 20 --max-alt 10",
  )
  with_tool(() => {
    outcome = run_command("plan {from_washington(through_north)} {limits}")
    expect outcome.exit_code == 2 and outcome.stdout == ""
    expect outcome.stderr.contains(limits.cut(' ').0)
  })
}

test "the widest limits are allowed" {
  rates = "--max-az-rate 9000000000000 --max-alt-rate 9000000000000"
  with_tool(() => {
    expect run_command(
      "{plan_overhead} {rates} --min-az -720 --max-az 720 --min-alt -90 --max-alt 180"
    ) == run_command(plan_overhead)
  })
}

test "the number of places has to be from 1 to 6" {
  value = each("0", "7", "-1", "1.5", "two", "99999999999999999999")
  with_tool(() => {
    for command in [plan_overhead, Peers.send_command(overhead_pass)] {
      outcome = run_command("{command} --decimals {value}")
      expect outcome.exit_code == 2
        and outcome.stdout == ""
        and outcome.stderr.contains("--decimals")
    }

    expect Peers.requests.is_empty()
  })
}

test "the help describes the number of places" {
  with_tool(() => {
    expect run_command(each("--help", "plan --help", "send --help")).stdout.contains("--decimals N")
  })
}

test "a controller's settings have to make sense" {
  (arguments, reason) = each(
    ("--mount mount --batch-size 4 --requests 2 --per 1s", "--mount"),
    ("--mount http://mount/../api --batch-size 4 --requests 2 --per 1s", "--mount"),
    ("--mount http://mount --batch-size 0 --requests 2 --per 1s", "--batch-size"),
    ("--mount http://mount --batch-size 4 --requests 0 --per 1s", "--requests"),
    ("--mount http://mount --batch-size 4 --requests 2 --per 0s", "--per"),
    ("--mount http://mount --batch-size 4 --requests 2", "--per"),
  )
  with_tool(() => {
    outcome = run_command("send {overhead_pass} {arguments}")
    expect outcome.exit_code == 2 and outcome.stdout == "" and outcome.stderr.contains(reason)
  })
}

test "a second value can't override a limit, a site or any other option" {
  (arguments, option) = each(
    ("plan {vega_pass} --max-alt 80 --max-alt 90", "--max-alt"),
    ("--lat 38.92 plan vega.csv --lat 38.92 --lon -77.07", "--lat"),
    ("plan {vega_pass} --decimals=1 --decimals 6", "--decimals"),
  )
  with_tool(() => {
    outcome = run_command(arguments)
    expect outcome.exit_code == 2 and outcome.stdout == "" and outcome.stderr.contains(option)
  })
}

test "every option is refused if it's given twice, even with the same value, and nothing is sent" {
  rates = "--max-az-rate 2 --max-alt-rate 2"
  travel = "--min-az -720 --max-az 720 --min-alt 0 --max-alt 90"
  with_tool(() => {
    command = "{Peers.send_command(overhead_pass)} --decimals 3 {rates} {travel}"
    words = command.words().list()
    for i in 2..words.size by 2 {
      outcome = run_command("{command} {words[i]} {words[i + 1]}")
      expect outcome.exit_code == 2 and outcome.stdout == ""
      expect outcome.stderr.contains("{words[i]} was given twice")
    }

    expect Peers.requests.is_empty()
    expect run_command(command).exit_code == 0
  })
}
