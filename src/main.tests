// These tests run the real main on a simulated machine.
import time
import server/scenarios {
  CommandResult, FakeResponse, Peers, becomes_true, move_clock, run_command, set_peer,
  start_command, write_file,
}
import ./fake_mount { FakeMount, answer_with_wait }
import ./interpolation { Decimals, Degrees, Waypoint }
import ./model
import ./sky
import ./track

with scenarios

// The same pass as `model.star(0.25)`.
const overhead = """
  time,ra_deg,dec_deg
  2000-01-01T11:00:00Z,280.46061837,40.25
  2000-01-01T13:00:00Z,280.46061837,40.25
  """

// This crosses the zenith at a degree a millisecond.
const too_fast = """
  time,ra_deg,dec_deg
  2000-01-01T12:00:00.000Z,280.46061837,39.5
  2000-01-01T12:00:00.001Z,280.46061837,40.5
  """

const vega: [u8] = embed "../examples/vega.csv"

const vega_summary = "Waypoints: 8\nWorst expected error: 0.089551 degrees\nFastest azimuth rate: 1.030 degrees a second\n"

// These name a track and the site that it's seen from. Vega has 8 waypoints, and is still to come.
const overhead_pass = "overhead.csv --lat 40 --lon 0"
const vega_pass = "vega.csv --lat 38.92 --lon -77.07"

const plan_overhead: Text = "plan {overhead_pass}"

fn with_tool(scene: fn()) {
  files: [(Str, [u8])] = [
    ("overhead.csv", overhead),
    ("too-fast.csv", too_fast),
    ("vega.csv", vega),
  ]
  scenarios.run(main, autostart: false, files: files, scene)
}

fn printed_waypoints(output: Str) -> List<Waypoint> {
  lines = output.lines()
  expect lines[0] == "time,azimuth_deg,altitude_deg"
  lines[1..].map(line => {
    cells = line.split(',').list()
    Waypoint {
      time_ms: (time.parse(cells[0]) else panic("not a time")).ms(),
      azimuth_deg: Degrees.read(cells[1]) else panic("not an angle"),
      altitude_deg: Degrees.read(cells[2]) else panic("not an angle"),
    }
  })
}

fn printed_error(summary: Str) -> F64 {
  summary.lines()[1].trim_prefix("Worst expected error: ").trim_suffix(" degrees").to_float()
    else panic("not a number")
}

// Saves a scene's track, and returns the arguments that name it and its site.
fn scene_arguments(scene: model.Scene) -> Text {
  rows = scene.points.map(point => {
    "{Moment.from_ms(point.time_ms)},{point.right_ascension},{point.declination}\n"
  })

  write_file("scene.csv", "time,ra_deg,dec_deg\n{rows.join("")}")
  "scene.csv --lat {scene.site.latitude} --lon {scene.site.longitude}"
}

// ## Planning

test "the printed waypoints follow the target within the printed error" {
  with_tool(() => {
    outcome = run_command(plan_overhead)
    expect outcome.exit_code == 0
    waypoints = printed_waypoints(outcome.stdout)
    expect waypoints[0].time_ms == model.noon_ms - 3_600_000
    expect waypoints[waypoints.size - 1].time_ms == model.noon_ms + 3_600_000

    summary = outcome.stderr.lines()
    expect summary[0] == "Waypoints: {waypoints.size}"
    expected = printed_error(outcome.stderr)
    for i in 1..waypoints.size {
      expect model.star(0.25).worst_error(waypoints[i - 1], waypoints[i], 500) <= expected < 0.1
    }
  })
}

test "the printed waypoints follow any track from any site" (recipe: model.Recipe) {
  scene = recipe.scene()
  with_tool(() => {
    outcome = run_command("plan {scene_arguments(scene)}")
    expect outcome.exit_code == 0
    scene.expect_followed(printed_waypoints(outcome.stdout), printed_error(outcome.stderr))
  })
}

// These answers don't come from the model, so they'd show a sign that's wrong in both. At noon, a
// star on the equator over Greenwich is due west of a site to the east, and due north of one to the
// south.
test "north and east are positive" {
  (site, azimuth) = each(
    ("--lat 0 --lon 30", "270.000000"),
    ("--lat 0 --lon -30", "90.000000"),
    ("--lat 30 --lon 0", "180.000000"),
    ("--lat -30 --lon 0.0000001", "360.000000"),  // Exactly north could be 0 or 360.
  )
  with_tool(() => {
    write_file("equator.csv", overhead.replace("40.25", "0").replace("T11", "T12"))
    expect run_command("plan equator.csv {site}").stdout.lines()[1]
      == "2000-01-01T12:00:00.000Z,{azimuth},60.000000"
  })
}

test "the example in README.md prints what it says" {
  with_tool(() => {
    expect run_command("plan {vega_pass}").stderr == vega_summary
  })
}

test "a plan is printed exactly, with a leap second as the second after it" {
  (rows, printed) = each(
    (
      "2027-07-15T01:00:00Z,279.5,38.8\n2027-07-15T01:01:00Z,279.5,38.8\n",
      "2027-07-15T01:00:00.000Z,74.245597,52.392056\n2027-07-15T01:01:00.000Z,74.334297,52.579809\n",
    ),
    (
      "2016-12-31T23:59:50Z,30,10\n2016-12-31T23:59:60Z,30,10\n",
      "2016-12-31T23:59:50.000Z,167.359772,60.540895\n2017-01-01T00:00:00.000Z,167.442193,60.547986\n",
    ),
  )
  with_tool(() => {
    write_file("short.csv", "time,ra_deg,dec_deg\n{rows}")
    outcome = run_command("plan short.csv --lat 38.92 --lon -77.07")
    expect outcome.exit_code == 0 and outcome.stderr.contains("Worst")
    expect outcome.stdout == "time,azimuth_deg,altitude_deg\n{printed}"
  })
}

test "a track's columns can come in any order among others, with CR LF and offsets from UTC" {
  rows = [
    "dec_deg,name,time,ra_deg",
    "-52.71,Canopus,2027-01-20T22:00:00+11:00,96.14",
    "-52.71,Canopus,2027-01-20T11:05:00Z,96.14",
  ]
  with_tool(() => {
    write_file("t.csv", "{rows.join("\r\n")}\r\n")
    outcome = run_command("plan t.csv --lat -33.86 --lon 151.21")
    expect outcome.exit_code == 0 and outcome.stderr.starts_with("Waypoints: 2\n")
    expect outcome.stdout.lines()[1..] == [
      "2027-01-20T11:00:00.000Z,148.548247,66.210247",
      "2027-01-20T11:05:00.000Z,149.904441,66.742886",
    ]
  })
}

test "a target below the horizon is planned, with a warning" {
  rows = "2027-07-15T15:00:00Z,279.47,38.81\n2027-07-15T15:10:00Z,279.47,38.81\n"
  with_tool(() => {
    outcome = run_command("plan {from_washington(rows)}")
    expect outcome.exit_code == 0
    expect outcome.stderr.ends_with("Warning: 2 waypoints are below the horizon\n")
    expect outcome.stdout.lines()[1..] == [
      "2027-07-15T15:00:00.000Z,345.591772,-10.477857",
      "2027-07-15T15:10:00.000Z,347.525426,-10.931254",
    ]
  })
}

test "a target that can't be followed is refused" {
  with_tool(() => {
    expect run_command("plan too-fast.csv --lat 40 --lon 0") == CommandResult {
      exit_code: 1,
      stderr: "keyhole: at 2000-01-01T12:00:00.000Z the target moves too fast to follow within 0.1 degrees\n",
    }
  })
}

test "a track that can't be used is refused, with the reason" {
  (rows, reason) = each(
    ("", "a track needs at least two points"),
    ("2027-01-07T00:00:00Z,1,91", "must be -90 to 90 degrees"),
    ("2027-01-07T00:00:00.0001Z,1,1", "line 2: the time isn't a whole number of milliseconds"),
    ("2027-01-07T00:00:01Z,1,1\n2027-01-07T00:00:00Z,1,1", "00:00:00.000Z isn't later"),
    ("2027-01-07T00:00:00Z,0,90\n2027-01-07T00:00:01Z,0,-90", "00:00:01.000Z is opposite"),
    ("2027-07-15T03:00:00Z,10,20\n2027-07-15T04:00:00Z,190,-20", "04:00:00.000Z is opposite"),
  )
  with_tool(() => {
    write_file("bad.csv", "time,ra_deg,dec_deg\n{rows}")
    outcome = run_command("plan bad.csv --lat 40 --lon 0")
    expect outcome.exit_code == 2 and outcome.stdout == "" and outcome.stderr.contains(reason)
  })
}

test "a missing file or a site that's off the Earth is refused" {
  (arguments, reason) = each(
    ("missing.csv --lat 40 --lon 0", "no such file or folder"),
    ("overhead.csv --lat 90.1 --lon 0", "--lat"),
    ("overhead.csv --lat nan --lon 0", "--lat"),
    ("overhead.csv --lat 40 --lon -181", "--lon"),
    ("overhead.csv --lat 40", "--lon"),
  )
  with_tool(() => {
    outcome = run_command("plan {arguments}")
    expect outcome.exit_code == 2 and outcome.stdout == "" and outcome.stderr.contains(reason)
  })
}

// ## The mount's limits

const one_second = "2027-07-15T01:00:00Z,279.5,38.8\n2027-07-15T01:00:01Z,280.2,39.3\n"

// This goes from an azimuth of 0.160851 to -0.171317.
const through_north = "2027-07-15T04:14:00Z,279.47,70\n2027-07-15T04:16:00Z,279.47,70\n"

// Saves a track, and returns the arguments that name it and a site in Washington.
fn from_washington(rows: Str) -> Text {
  write_file("t.csv", "time,ra_deg,dec_deg\n{rows}")
  "t.csv --lat 38.92 --lon -77.07"
}

test "a plan that just reaches every limit is left as it is" {
  rates = "--max-az-rate 1.0262 --max-alt-rate 0.382658"
  travel = "--min-az 73.219397 --max-az 74.245597 --min-alt 52.009398 --max-alt 52.392056"
  with_tool(() => {
    command = "plan {from_washington(one_second)}"
    outcome = run_command("{command} {rates} {travel}")
    expect outcome == run_command(command) and outcome.exit_code == 0
    expect outcome.stdout.lines()[1..] == [
      "2027-07-15T01:00:00.000Z,74.245597,52.392056",
      "2027-07-15T01:00:01.000Z,73.219397,52.009398",
    ]
  })
}

test "a plan that's a millionth past a limit is refused, with what it needs and when" {
  (limits, second, need) = each(
    ("--max-az-rate 1.026199", 0, "--max-az-rate 1.026200"),
    ("--max-alt-rate 0.382657 --min-alt 60", 0, "--max-alt-rate 0.382658"),
    ("--min-alt 52.009399", 1, "--min-alt 52.009398"),
    ("--max-alt 52.392055", 0, "--max-alt 52.392056"),
    ("--min-az 73.219398 --max-az 360", 1, "--min-az 73.219397"),
    ("--min-az 0 --max-az 74.245596", 0, "--max-az 74.245597"),
  )
  with_tool(() => {
    expect run_command("plan {from_washington(one_second)} {limits}") == CommandResult {
      exit_code: 1,
      stderr: "keyhole: the track doesn't fit the mount: at 2027-07-15T01:00:0{second}.000Z it needs {need}\n",
    }
  })
}

test "an azimuth that no limit could allow is refused, with the advice to leave the option out" {
  rows = "2027-07-15T03:00:00Z,279.47,38.81\n2027-07-18T03:00:00Z,279.47,38.81\n"
  with_tool(() => {
    outcome = run_command("plan {from_washington(rows)} --min-az -270 --max-az 720")
    expect outcome.exit_code == 1 and outcome.stdout == ""
    expect outcome.stderr.ends_with("so that option would have to be left out\n")
  })
}

test "the cables are unwound by whole turns, and the summary stays the same" {
  (rows, limits, first, last) = each(
    (
      through_north,
      "--min-az 0 --max-az 450",
      "2027-07-15T04:14:00.000Z,360.160851,58.919735",
      "2027-07-15T04:16:00.000Z,359.828683,58.919699",
    ),
    (
      "2027-07-15T04:16:00Z,279.47,70\n2027-07-15T04:18:00Z,279.47,70\n",
      "--min-az -720 --max-az 180 --max-alt 180",
      "2027-07-15T04:16:00.000Z,-0.171317,58.919699",
      "2027-07-15T04:18:00.000Z,-0.503444,58.917402",
    ),
  )
  with_tool(() => {
    command = "plan {from_washington(rows)}"
    expect run_command("{command} {limits}") == CommandResult {
      stdout: "time,azimuth_deg,altitude_deg\n{first}\n{last}\n",
      stderr: run_command(command).stderr,
    }
  })
}

const over_the_top = "Note: the mount goes over the top\n"

test "a plan that can't fit upright goes over the top" {
  with_tool(() => {
    command = "plan {from_washington(through_north)}"
    outcome = run_command("{command} --min-az 0 --max-az 360 --max-alt 180")
    expect outcome.exit_code == 0 and outcome.stderr == run_command(command).stderr + over_the_top
    expect outcome.stdout.lines()[1..] == [
      "2027-07-15T04:14:00.000Z,180.160851,121.080265",
      "2027-07-15T04:16:00.000Z,179.828683,121.080301",
    ]
  })
}

test "a plan that's flipped is unwound too" {
  limits = "--max-az-rate 2 --max-alt-rate 2 --min-az -270 --max-az 270 --max-alt 180"
  with_tool(() => {
    outcome = run_command("plan {vega_pass} {limits}")
    expect outcome.exit_code == 0 and outcome.stderr == vega_summary + over_the_top
    expect outcome.stdout.lines()[1..] == [
      "2027-07-15T03:00:00.000Z,-95.501689,104.607493",
      "2027-07-15T04:00:04.480Z,-89.005496,92.908996",
      "2027-07-15T04:12:01.280Z,-79.406541,90.585675",
      "2027-07-15T04:14:33.856Z,-35.682691,90.135371",
      "2027-07-15T04:16:12.160Z,65.554557,90.264824",
      "2027-07-15T04:21:33.696Z,85.633357,91.291581",
      "2027-07-15T04:48:11.136Z,91.645076,96.482316",
      "2027-07-15T06:00:00.000Z,98.047710,110.429476",
    ]
  })
}

test "the example with limits in README.md prints what it says" {
  limits = "--max-az-rate 2 --max-alt-rate 2 --min-az 0 --max-az 360"
  command = "plan vega.csv --lat 38.8 --lon -77.07 {limits}"
  with_tool(() => {
    flipped = run_command("{command} --max-alt 180")
    expect flipped.exit_code == 0
      and flipped.stdout.lines()[1..] == [
        "2027-07-15T03:00:00.000Z,264.040367,104.619476",
        "2027-07-15T04:12:38.144Z,268.559702,90.455823",
        "2027-07-15T04:14:15.183Z,265.851319,90.140121",
        "2027-07-15T04:14:58.109Z,180.000035,90.010000",
        "2027-07-15T04:15:41.035Z,94.148752,90.140119",
        "2027-07-15T04:42:02.091Z,92.235764,95.286323",
        "2027-07-15T06:00:00.000Z,98.366428,110.446606",
      ]

    expect flipped.stderr
      == "Waypoints: 7\nWorst expected error: 0.089973 degrees\nFastest azimuth rate: 2.000 degrees a second\n{over_the_top}"
    expect run_command(command) == CommandResult {
      exit_code: 1,
      stderr: "keyhole: the track doesn't fit the mount: at 2027-07-15T04:42:02.091Z it needs --min-az -87.764236\n",
    }
  })
}

// A star whose last digit changes 8 seconds after it passes the zenith.
fn relisted_star() -> model.Scene {
  rows = [("24:00", 55.84), ("29:28", 55.84), ("29:29", 55.85), ("35:00", 55.85)]
  points = rows.map(((clock, right_ascension)) => track.Point {
    time_ms: (time.parse("2027-08-09T00:{clock}Z") else panic("not a time")).ms(),
    right_ascension,
    declination: 11.42,
  })

  model.Scene { points, site: sky.Site { latitude: 11.42, longitude: 91.22 } }
}

test "a star is followed even if its last digit changes near the zenith" {
  decimals: Decimals = each(6, 2)
  scene = relisted_star()
  with_tool(() => {
    rates = "--max-az-rate 2 --max-alt-rate 2"
    outcome = run_command("plan {scene_arguments(scene)} {rates} --decimals {decimals}")
    expect outcome.exit_code == 0 and printed_error(outcome.stderr) <= 0.09

    waypoints = printed_waypoints(outcome.stdout)
    expect model.keeps(Limits { max_az_rate: 2, max_alt_rate: 2 }, waypoints)
    scene.expect_in_view(waypoints, printed_error(outcome.stderr), decimals)
  })
}

test "that star has one plan at 2 degrees a second, another at 2.05, and none at 0.2" {
  with_tool(() => {
    command = "plan {scene_arguments(relisted_star())} --max-alt-rate 2"
    second_try = run_command("{command} --max-az-rate 2")
    expect second_try.stderr.contains("0.069800")
      and second_try.stdout.lines()[1..] == [
        "2027-08-09T00:24:00.000Z,89.867430,88.687480",
        "2027-08-09T00:28:36.696Z,89.981886,89.820648",
        "2027-08-09T00:29:21.687Z,0.000000,89.995098",
        "2027-08-09T00:30:06.678Z,-89.981885,89.820645",
        "2027-08-09T00:35:00.000Z,-89.860552,88.619388",
      ]

    expect run_command("{command} --max-az-rate 2.05").stdout.lines()[1..] == [
      "2027-08-09T00:24:00.000Z,89.867430,88.687480",
      "2027-08-09T00:28:45.106Z,89.985364,89.855090",
      "2027-08-09T00:29:29.000Z,0.003025,89.974950",
      "2027-08-09T00:30:12.894Z,-89.979314,89.795189",
      "2027-08-09T00:35:00.000Z,-89.860552,88.619388",
    ]

    refused = run_command("{command} --max-az-rate 0.2")
    expect refused.exit_code == 1 and refused.stdout == ""
    expect refused.stderr.contains("--max-az-rate")
  })
}

test "a limit has to make sense" {
  limits = each(
    "--max-az-rate 0",
    "--max-alt-rate -1",
    "--max-az-rate 1.0000001",
    "--max-az-rate nan",
    "--max-alt-rate inf",
    "--min-az -720.000001",
    "--max-az 720.000001",
    "--min-az 10 --max-az 10",
    "--min-az 10 --max-az -10",
    "--min-alt -90.000001",
    "--max-alt 180.000001",
    "--min-alt 90",
    "--max-alt -90",
    "--min-alt 20 --max-alt 10",
  )
  with_tool(() => {
    outcome = run_command("plan {from_washington(through_north)} {limits}")
    expect outcome.exit_code == 2 and outcome.stdout == ""
    expect outcome.stderr.contains(limits.cut(' ').0)
  })
}

test "the widest limits are allowed" {
  rates = "--max-az-rate 9000000000000 --max-alt-rate 9000000000000"
  with_tool(() => {
    expect run_command(
      "{plan_overhead} {rates} --min-az -720 --max-az 720 --min-alt -90 --max-alt 180"
    ) == run_command(plan_overhead)
  })
}

// ## Sending

with Peers = FakeMount { batch_size: 4, max_requests: 2 }

test "the controller gets the waypoints that plan prints" {
  with_tool(() => {
    planned = run_command(plan_overhead)
    progress = "Batch 1 of 3 accepted\nBatch 2 of 3 accepted\nBatch 3 of 3 accepted\n"
    expect run_command(Peers.send_command(overhead_pass))
      == CommandResult { stdout: planned.stderr + progress, stderr: late_lines([1, 2, 3], 3) }
    expect Peers.waypoints() == printed_waypoints(planned.stdout)
  })
}

test "the waypoints that are sent follow the target from each quarter of the Earth" {
  site = sky.Site {
    latitude: each(38.921_389, -33.856_784),
    longitude: each(151.215_297, -77.065_556),
  }

  right_ascension = (model.meridian + site.longitude).floor_mod(360.0)
  points = [-3_600_000, 3_600_000].map(ms => model.point(ms, right_ascension, site.latitude + 0.25))
  scene = model.Scene { points, site }
  with_tool(() => {
    outcome = run_command(Peers.send_command(scene_arguments(scene)))
    expect outcome.exit_code == 0
    scene.expect_followed(Peers.waypoints(), printed_error(outcome.stdout))
  })
}

test "one run straight after another keeps to the limit" {
  with_tool(() => {
    for _ in 0..3 {
      expect run_command(Peers.send_command(overhead_pass)).exit_code == 0
    }

    expect Peers.requests.size == 9
  })
}

test "nothing is sent for a target that can't be followed" {
  with_tool(() => {
    expect run_command(Peers.send_command("too-fast.csv --lat 40 --lon 0")).exit_code == 1
    expect Peers.requests.is_empty()
  })
}

test "nothing is sent or printed for a track that's refused" {
  (rows, exit_code, reason) = each(
    ("2016-12-31T23:59:60Z,30,10\n2017-01-01T00:00:00Z,30,10\n", 2, "track"),
    (
      "2027-07-15T03:00:00Z,260.676563,38.42\n2027-07-15T03:00:00.001Z,260.676563,39.42\n",
      1,
      "too fast",
    ),
  )
  with_tool(() => {
    outcome = run_command(Peers.send_command(from_washington(rows)))
    expect outcome.exit_code == exit_code
      and outcome.stdout == ""
      and outcome.stderr.contains(reason)
    expect Peers.requests.is_empty()
  })
}

test "the controller gets the plan that's printed when it's eased and flipped" {
  scene = model.star(0.01)
  limits = "--max-az-rate 2 --max-alt-rate 2 --min-az 0 --max-az 360 --max-alt 180"
  with_tool(() => {
    planned = run_command("plan {scene_arguments(scene)} {limits}")
    expect planned.stderr.ends_with("rate: 2.000 degrees a second\n{over_the_top}")

    sent = run_command(Peers.send_command("{scene_arguments(scene)} {limits}"))
    expect sent.exit_code == 0 and sent.stdout.starts_with(planned.stderr)
    expect Peers.waypoints() == printed_waypoints(planned.stdout)
    scene.expect_in_view(Peers.waypoints(), printed_error(sent.stdout))
    expect model.keeps(
      Limits { max_az_rate: 2, max_alt_rate: 2, min_az: 0, max_az: 360, max_alt: 180 },
      Peers.waypoints(),
    )
  })
}

test "nothing is sent for a track that doesn't fit the mount" {
  with_tool(() => {
    limits = "--min-az 0 --max-az 360"
    outcome = run_command(Peers.send_command("{from_washington(through_north)} {limits}"))
    expect outcome.exit_code == 1 and outcome.stdout == ""
    expect outcome.stderr.ends_with("04:16:00.000Z it needs --min-az -0.171317\n")
    expect Peers.requests.is_empty()
  })
}

test "a refused batch is named" {
  Peers.script = [FakeResponse { status: 202 }, FakeResponse { status: 409, body: "full" }]
  with_tool(() => {
    outcome = run_command(Peers.send_command(overhead_pass))
    expect outcome.exit_code == 3 and Peers.requests.size == 2
    expect outcome.stderr
      == "{late_lines([1], 3)}keyhole: batch 2 of 3 wasn't accepted: the controller answered 409 full\n"
  })
}

test "a batch that's in doubt has an exit code of its own" {
  with_tool(() => {
    command = Peers.send_command(overhead_pass)
    set_peer("mount", :status(500))
    outcome = run_command(command)
    expect outcome.exit_code == 4 and outcome.stderr.contains("batch 1 of 3 may have been accepted")
  })
}

test "a controller that can't be reached is reported once for each try" {
  with_tool(() => {
    command = Peers.send_command(overhead_pass)
    set_peer("mount", :down)
    outcome = run_command(command)
    expect outcome.exit_code == 3 and outcome.stderr.lines().size == 5
    expect outcome.stderr.contains("batch 1 of 3 wasn't accepted")
  })
}

test "a controller's settings have to make sense" {
  (arguments, reason) = each(
    ("--mount mount --batch-size 4 --requests 2 --per 1s", "--mount"),
    ("--mount http://mount/../api --batch-size 4 --requests 2 --per 1s", "--mount"),
    ("--mount http://mount --batch-size 0 --requests 2 --per 1s", "--batch-size"),
    ("--mount http://mount --batch-size 4 --requests 0 --per 1s", "--requests"),
    ("--mount http://mount --batch-size 4 --requests 2 --per 0s", "--per"),
    ("--mount http://mount --batch-size 4 --requests 2", "--per"),
  )
  with_tool(() => {
    outcome = run_command("send {overhead_pass} {arguments}")
    expect outcome.exit_code == 2 and outcome.stdout == "" and outcome.stderr.contains(reason)
  })
}

test "a second value can't override a limit, a site or any other option" {
  (arguments, option) = each(
    ("plan {vega_pass} --max-alt 80 --max-alt 90", "--max-alt"),
    ("--lat 38.92 plan vega.csv --lat 38.92 --lon -77.07", "--lat"),
    ("plan {vega_pass} --decimals=1 --decimals 6", "--decimals"),
  )
  with_tool(() => {
    outcome = run_command(arguments)
    expect outcome.exit_code == 2 and outcome.stdout == "" and outcome.stderr.contains(option)
  })
}

test "every option is refused if it's given twice, even with the same value, and nothing is sent" {
  rates = "--max-az-rate 2 --max-alt-rate 2"
  travel = "--min-az -720 --max-az 720 --min-alt 0 --max-alt 90"
  with_tool(() => {
    command = "{Peers.send_command(overhead_pass)} --decimals 3 {rates} {travel}"
    words = command.words().list()
    for i in 2..words.size by 2 {
      outcome = run_command("{command} {words[i]} {words[i + 1]}")
      expect outcome.exit_code == 2 and outcome.stdout == ""
      expect outcome.stderr.contains("{words[i]} was given twice")
    }

    expect Peers.requests.is_empty()
    expect run_command(command).exit_code == 0
  })
}

test "whatever fails, no waypoint is repeated or skipped, and the observer is told the truth" {
  with_tool(() => {
    planned = printed_waypoints(run_command(plan_overhead).stdout)
    command = Peers.send_command(overhead_pass)
    outcome = simulate(() => run_command(command))

    got = Peers.waypoints()
    expect got == planned.first_items(got.size)
    confirmed = min(4 * outcome.stdout.count("accepted"), planned.size)
    match outcome.exit_code {
      0 => expect got == planned
      2 => expect got.is_empty()
      3 => expect got.size == confirmed < planned.size
      else => expect confirmed <= got.size <= confirmed + 4
    }
  })
}

// ## Fewer decimal places

test "angles are rounded to the places that are asked for, and printed with just that many" {
  (rows, decimals, first, last) = each(
    (one_second, 1, "01:00:00.000Z,74.2,52.4", "01:00:01.000Z,73.2,52.0"),
    (through_north, 3, "04:14:00.000Z,0.161,58.920", "04:16:00.000Z,-0.171,58.920"),
    (one_second, 6, "01:00:00.000Z,74.245597,52.392056", "01:00:01.000Z,73.219397,52.009398"),
    // Zero has no minus sign.
    (
      through_north.replace("16:00", "15:05"),
      1,
      "04:14:00.000Z,0.2,58.9",
      "04:15:05.000Z,0.0,58.9",
    ),
    // A first azimuth that rounds up to 360 stays there.
    (
      through_north.replace("14:00", "15:05"),
      1,
      "04:15:05.000Z,360.0,58.9",
      "04:16:00.000Z,359.8,58.9",
    ),
  )
  with_tool(() => {
    outcome = run_command("plan {from_washington(rows)} --decimals {decimals}")
    expect outcome.exit_code == 0
    expect outcome.stdout
      == "time,azimuth_deg,altitude_deg\n2027-07-15T{first}\n2027-07-15T{last}\n"
  })
}

test "a first azimuth of 360 stays only in a plan that fits as it is" {
  with_tool(() => {
    write_file(
      "t.csv",
      "time,ra_deg,dec_deg\n2027-07-15T01:00:00Z,127.69,60\n2027-07-15T14:00:00Z,127.69,60\n",
    )

    command = "plan t.csv --lat 60 --lon 0 --decimals 1"
    expect run_command(command).stdout.lines()[1] == "2027-07-15T01:00:00.000Z,360.0,30.0"

    eased = run_command("{command} --max-az-rate 2").stdout.lines()
    expect eased.size == 16 and eased[1] == "2027-07-15T01:00:00.000Z,0.0,30.0"
    expect eased[12..] == [
      "2027-07-15T12:57:23.216Z,89.9,89.9",
      "2027-07-15T12:58:08.166Z,0.0,90.0",
      "2027-07-15T12:58:53.116Z,-89.9,89.9",
      "2027-07-15T14:00:00.000Z,-83.3,82.3",
    ]
  })
}

test "a plan that goes over the top has the places that are asked for too" {
  options = "--min-az 0 --max-az 360 --max-alt 180 --decimals 2"
  with_tool(() => {
    outcome = run_command("plan {from_washington(through_north)} {options}")
    expect outcome.exit_code == 0 and outcome.stderr.ends_with(over_the_top)
    expect outcome.stdout.lines()[1..] == [
      "2027-07-15T04:14:00.000Z,180.16,121.08",
      "2027-07-15T04:16:00.000Z,179.83,121.08",
    ]
  })
}

test "the example with tenths in README.md prints what it says" {
  with_tool(() => {
    expect run_command("plan {vega_pass} --decimals 1").stdout.lines() == [
      "time,azimuth_deg,altitude_deg",
      "2027-07-15T03:00:00.000Z,84.5,75.4",
      "2027-07-15T04:00:04.480Z,91.0,87.1",
      "2027-07-15T04:12:01.280Z,100.6,89.4",
      "2027-07-15T04:14:34.880Z,145.5,89.9",
      "2027-07-15T04:16:07.040Z,244.0,89.8",
      "2027-07-15T04:21:08.096Z,265.3,88.8",
      "2027-07-15T04:45:50.848Z,271.4,84.0",
      "2027-07-15T06:00:00.000Z,278.0,69.6",
    ]
  })
}

test "six places keep a short last move, and fewer avoid it" {
  rows = "2027-07-15T03:00:00Z,279.47,38.81\n2027-07-15T04:00:30Z,279.47,38.81\n"
  with_tool(() => {
    command = "plan {from_washington(rows)}"
    expect run_command(command).stdout.lines()[1..] == [
      "2027-07-15T03:00:00.000Z,84.498311,75.392507",
      "2027-07-15T04:00:06.049Z,91.000371,87.096103",
      "2027-07-15T04:00:30.000Z,91.091638,87.173947",
    ]

    expect run_command("{command} --decimals 1").stdout.lines()[1..] == [
      "2027-07-15T03:00:00.000Z,84.5,75.4",
      "2027-07-15T03:30:15.000Z,87.2,81.3",
      "2027-07-15T04:00:30.000Z,91.1,87.2",
    ]
  })
}

test "six places are the same as leaving the option out" {
  with_tool(() => {
    expect run_command("{plan_overhead} --decimals 6") == run_command(plan_overhead)
  })
}

test "the limits judge the angles as they're rounded" {
  // Six places keep each of these.
  (limit, second, need) = each(
    ("--max-alt 52.395", 0, "--max-alt 52.400000"),
    ("--min-alt 52.005", 1, "--min-alt 52.000000"),
    ("--max-alt-rate 0.39", 0, "--max-alt-rate 0.400000"),
    ("--min-az 73.21 --max-az 360", 1, "--min-az 73.200000"),
  )
  with_tool(() => {
    command = "plan {from_washington(one_second)}"
    expect run_command("{command} {limit}").exit_code == 0
    expect run_command("{command} {limit} --decimals 1") == CommandResult {
      exit_code: 1,
      stderr: "keyhole: the track doesn't fit the mount: at 2027-07-15T01:00:0{second}.000Z it needs {need}\n",
    }

    // Only tenths keep these.
    expect run_command("{command} --max-az 74.2 --min-az 0 --max-az-rate 1 --decimals 1")
      == run_command("{command} --decimals 1")
  })
}

test "the number of places has to be from 1 to 6" {
  value = each("0", "7", "-1", "1.5", "two", "99999999999999999999")
  with_tool(() => {
    for command in [plan_overhead, Peers.send_command(overhead_pass)] {
      outcome = run_command("{command} --decimals {value}")
      expect outcome.exit_code == 2
        and outcome.stdout == ""
        and outcome.stderr.contains("--decimals")
    }

    expect Peers.requests.is_empty()
  })
}

test "the help describes the number of places" {
  with_tool(() => {
    expect run_command(each("--help", "plan --help", "send --help")).stdout.contains("--decimals N")
  })
}

test "angles are sent as numbers with just the places that are asked for"
    with Peers = FakeMount { path: "" } {
  with_tool(() => {
    expect run_command(Peers.send_command("{from_washington(one_second)} --decimals 1")).exit_code
      == 0
    expect Peers.bodies() == [
      `{"waypoints":[{"time_ms":1815613200000,"azimuth_deg":74.2,"altitude_deg":52.4},{"time_ms":1815613201000,"azimuth_deg":73.2,"altitude_deg":52.0}]}`,
    ]
  })
}

test "the controller gets the very digits that are printed, however the plan was fitted"
    with Peers = FakeMount {} {
  decimals: Decimals = each(1..=6)
  limits = each("", "--max-az-rate 2 --max-alt-rate 2 --min-az 0 --max-az 360 --max-alt 180")
  scene = model.star(0.01)
  with_tool(() => {
    options = "{scene_arguments(scene)} --decimals {decimals} {limits}".trim()
    planned = run_command("plan {options}")
    waypoints = printed_waypoints(planned.stdout)
    scene.expect_in_view(waypoints, printed_error(planned.stderr), decimals)

    var objects = List<Text>()
    for i, line in planned.stdout.lines()[1..] {
      [_, azimuth, altitude] = line.split(',').list() else panic("not a row")
      expect [azimuth, altitude].all(angle => angle.cut('.').1?.size == decimals)
      objects.push(
        "\{\"time_ms\":{waypoints[i].time_ms},\"azimuth_deg\":{azimuth},\"altitude_deg\":{altitude}}"
      )
    }

    expect run_command(Peers.send_command(options)) == CommandResult {
      stdout: "{planned.stderr}Batch 1 of 1 accepted\n",
      stderr: late_lines([1], 1),
    }

    expect Peers.bodies() == ["\{\"waypoints\":[{objects.join(",")}]}"]
  })
}

// ## Waits

test "a run reports its outcome at once, and then stays for its last answer's wait"
    with Peers = FakeMount {} {
  (status, exit_code, progress, failure) = each(
    (200, 0, "Batch 1 of 1 accepted\n", ""),
    (400, 3, "", "keyhole: batch 1 of 1 wasn't accepted: the controller answered 400\n"),
    (
      500,
      4,
      "",
      "keyhole: batch 1 of 1 may have been accepted, so check the controller before you send again: the controller answered 500\n",
    ),
  )
  Peers.script = [answer_with_wait(status, "2")]
  with_tool(() => {
    tool = start_command(Peers.send_command(vega_pass))
    expect becomes_true(500ms, () => tool.stderr().contains("staying"))
    expect tool.stdout() == vega_summary + progress
    expect tool.stderr() == "{failure}keyhole: the controller asked for a wait, so staying for 2s\n"

    expect tool.wait_for_exit(3s) == exit_code and Peers.requests.size == 1
    expect 2s <= Peers.since_last_request() <= 2.1s
  })
}

test "a run exits at once if its last answer has no wait, or one of zero"
    with Peers = FakeMount {} {
  Peers.script = [each(FakeResponse {}, answer_with_wait(200, "0"))]
  with_tool(() => {
    expect run_command(Peers.send_command(vega_pass))
      == CommandResult { stdout: "{vega_summary}Batch 1 of 1 accepted\n" }
    expect Peers.requests.size == 1 and Peers.since_last_request() < 50ms
  })
}

test "a run doesn't stay for a wait that it has already kept"
    with Peers = FakeMount { batch_size: 4 } {
  Peers.script = [answer_with_wait(each(200, 429, 503), "2")]
  with_tool(() => {
    outcome = run_command(Peers.send_command(vega_pass))
    expect outcome.exit_code == 0 and not outcome.stderr.contains("staying")
    expect Peers.since_last_request() < 50ms
  })
}

table DrawnStatus | code: Int {
  accepted        | 200
  refused         | 400
  too_many        | 429
  broken          | 500
  unavailable     | 503
}

data DrawnAnswer { status: DrawnStatus, wait_seconds: WaitSeconds? }
type WaitSeconds = Int where 0 <= it <= 5
type DrawnAnswers = List<DrawnAnswer> where it.size <= 6

fn DrawnAnswer.response(self) -> FakeResponse {
  seconds = @wait_seconds else return FakeResponse { status: @status.code }
  answer_with_wait(@status.code, "{seconds}")
}

test "however runs end, one straight after another never calls during a wait" (
  answers: DrawnAnswers,
) with Peers = FakeMount { batch_size: 4 } {
  Peers.script = answers.map(answer => answer.response())
  with_tool(() => {
    while Peers.requests.size <= answers.size { _ = run_command(Peers.send_command(vega_pass)) }

    for i, answer in answers {
      if answer.wait_seconds is some(seconds) { expect Peers.gap_after(i) >= 1s * seconds }
    }
  })
}

test "each value in a list of waits or dates counts" with Peers = FakeMount {} {
  (status, date, retry_after, wait) = each(
    (429, "", "1, 3", 3s),
    (503, "", "3,1", 3s),
    (429, "", "soon, 2", 2s),
    (503, "Thu, 07 Jan 2027 12:00:00 GMT", "1, Thu, 07 Jan 2027 12:00:03 GMT, 2", 3s),
    (
      429,
      "Thu, 07 Jan 2027 12:00:02 GMT, Thu, 07 Jan 2027 12:00:00 GMT",
      "Thu, 07 Jan 2027 12:00:03 GMT",
      3s,
    ),
  )
  var answer = answer_with_wait(status, retry_after)
  if date != "" { answer.headers.push(("Date", date)) }
  Peers.script = [answer]
  with_tool(() => {
    expect run_command(Peers.send_command(vega_pass)) == CommandResult {
      stdout: "{vega_summary}Batch 1 of 1 accepted\n",
      stderr: "keyhole: the controller is busy, so waiting {wait}\n",
    }

    expect wait <= Peers.gap_after(0) <= wait + 50ms
  })
}

test "a run stays for 10 seconds if its last batch is accepted with a wait that can't be read"
    with Peers = FakeMount {} {
  Peers.script = [answer_with_wait(200, "soon")]
  with_tool(() => {
    outcome = run_command(Peers.send_command(vega_pass))
    expect outcome.exit_code == 0 and outcome.stdout == "{vega_summary}Batch 1 of 1 accepted\n"
    expect outcome.stderr.lines() == [
      "keyhole: couldn't read the wait in the controller's answer, so counting it as 10s",
      "keyhole: the controller asked for a wait, so staying for 10s",
    ]

    expect Peers.requests.size == 1 and 10s <= Peers.since_last_request() <= 10.1s
  })
}

test "a 429 waits 10 seconds if it has a Retry-After, but no value in it can be read"
    with Peers = FakeMount { batch_size: 3 } {
  (answer, wait) = each(
    (answer_with_wait(429, "3s"), 10s),
    (answer_with_wait(429, "Mon, 01 Mar 2027 09:00:06 +0000"), 10s),
    (answer_with_wait(429, "3s, 2"), 2s),
    (FakeResponse { status: 429 }, 1s),
  )
  Peers.script = [answer]
  with_tool(() => {
    outcome = run_command(Peers.send_command(vega_pass))
    expect outcome.exit_code == 0 and Peers.requests.size == 4
    expect wait <= Peers.gap_after(0) <= wait + 50ms
    expect outcome.stderr.count("couldn't read the wait") == if wait == 10s { 1 } else { 0 }
  })
}

test "a 503 whose wait can't be read stops the run, which then stays for 10 seconds"
    with Peers = FakeMount { batch_size: 3 } {
  Peers.script = [answer_with_wait(503, each("soon", "soon, later"))]
  with_tool(() => {
    tool = start_command(Peers.send_command(vega_pass))
    expect becomes_true(500ms, () => tool.stderr().contains("staying"))
    expect tool.stderr().lines() == [
      "keyhole: couldn't read the wait in the controller's answer, so counting it as 10s",
      "keyhole: batch 1 of 3 wasn't accepted: the controller answered 503",
      "keyhole: the controller asked for a wait, so staying for 10s",
    ]

    expect tool.wait_for_exit(11s) == 3 and Peers.requests.size == 1
    expect 10s <= Peers.since_last_request() <= 10.1s
  })
}

// The simulated clock starts just after 09:00.
test "a controller's clock that's an hour fast doesn't stretch a wait" with Peers = FakeMount {} {
  var answer = answer_with_wait(429, "Mon, 01 Mar 2027 10:00:02 GMT")
  answer.headers.push(("Date", "Mon, 01 Mar 2027 10:00:00 GMT"))
  Peers.script = [answer]
  with_tool(() => {
    expect run_command(Peers.send_command(vega_pass)).stderr
      == "keyhole: the controller is busy, so waiting 2s\n"
    expect 2s <= Peers.gap_after(0) <= 2050ms
  })
}

// ## Late batches

fn set_clock(to: Str) {
  move_clock((time.parse(to) else panic("not a time")) - Clock.now())
}

fn late_lines(numbers: [Int], batch_count: Int) -> Text {
  numbers
    .map(n => "keyhole: batch {n} of {batch_count} was late, so the mount may be off the target\n")
    .join("")
}

// Batch 2 begins with 04:14:33.856, but the waypoint before it is at 04:12:01.280.
test "a batch is late if the mount should already have set off for it"
    with Peers = FakeMount { batch_size: 3 } {
  (now, late) = each(("2027-07-15T02:00:00Z", ""), ("2027-07-15T04:14:00Z", late_lines([1, 2], 3)))
  with_tool(() => {
    set_clock(now)
    progress = "Batch 1 of 3 accepted\nBatch 2 of 3 accepted\nBatch 3 of 3 accepted\n"
    expect run_command(Peers.send_command(vega_pass))
      == CommandResult { stdout: vega_summary + progress, stderr: late }
    expect run_command("plan {vega_pass}").stderr == vega_summary
  })
}

// An answer that takes a while, and may put the batch off or ask for a wait after it.
data SlowAnswer { is_put_off: Bool, delay_tenths: Tenths, wait_seconds: WaitSeconds }
type Tenths = Int where 0 <= it <= 50
type SlowAnswers = List<SlowAnswer> where it.size <= 6
type SmallBatch = Int where 1 <= it <= 4
type LeadSeconds = Int where -30 <= it <= 10

fn SlowAnswer.response(self) -> FakeResponse {
  status = if @is_put_off { 429 } else { 200 }
  FakeResponse { ..answer_with_wait(status, "{@wait_seconds}"), delay_ms: 100 * @delay_tenths }
}

test "every batch that's accepted late is reported, and no other is" (
  answers: SlowAnswers,
  batch_size: SmallBatch,
  lead_seconds: LeadSeconds,
) with Peers = FakeMount { max_requests: 1, per: 2s } {
  Peers.batch_size = batch_size
  Peers.script = answers.map(answer => answer.response())
  with_tool(() => {
    // This is a satellite's pass of 30 seconds, wherever the sky has turned to.
    start = Moment.from_seconds(Clock.now().seconds() + lead_seconds)
    overhead_deg =
      (model.meridian + F64(start.ms() - model.noon_ms) / 239_344.696_6).floor_mod(360.0)
    write_file(
      "pass.csv",
      "time,ra_deg,dec_deg\n{start},{overhead_deg},25\n{start + 30s},{overhead_deg},55\n",
    )

    pass = "pass.csv --lat 40 --lon 1"
    waypoints = printed_waypoints(run_command("plan {pass}").stdout)
    outcome = run_command(Peers.send_command(pass))
    batch_count = waypoints.size.ceil_div(batch_size)
    expect outcome.exit_code == 0 and Peers.accepted().size == batch_count > 1

    for i, request in Peers.accepted() {
      set_off_at = Moment.from_ms(waypoints[max(i * batch_size - 1, 0)].time_ms)
      reports = outcome.stderr.count(late_lines([i + 1], batch_count))

      // The answer takes a few milliseconds to get back.
      if request.answered_at > set_off_at { expect reports == 1 }
      if request.answered_at + 10ms <= set_off_at { expect reports == 0 }
    }
  })
}

// ## Announcing pauses

fn wait_line(wait: Duration) -> Text {
  "keyhole: the controller asked for a wait, so waiting {wait}\n"
}

fn spacing_line(spacing: Duration) -> Text {
  "keyhole: keeping to the controller's limit, so waiting {spacing} before each request\n"
}

test "a wait that comes with an acceptance is announced as it begins"
    with Peers = FakeMount { batch_size: 3 } {
  Peers.script = [answer_with_wait(200, "30")]
  with_tool(() => {
    tool = start_command(Peers.send_command(vega_pass))
    expect becomes_true(500ms, () => tool.stderr() == wait_line(30s))
    expect tool.wait_for_exit(31s) == 0 and tool.stderr() == wait_line(30s)
    expect Peers.gap_after(0) >= 30s
  })
}

test "each answer's lines come in order, and only the last one's wait is a stay"
    with Peers = FakeMount { batch_size: 4 } {
  Peers.script = [
    answer_with_wait(200, "soon"),
    answer_with_wait(429, "0"),
    answer_with_wait(503, "2"),
    answer_with_wait(200, "3"),
  ]
  with_tool(() => {
    set_clock("2027-07-16T00:00:00Z")
    outcome = run_command(Peers.send_command(vega_pass))
    expect outcome.exit_code == 0
      and outcome.stderr.lines() == [
        "keyhole: couldn't read the wait in the controller's answer, so counting it as 10s",
        "keyhole: batch 1 of 2 was late, so the mount may be off the target",
        "keyhole: the controller asked for a wait, so waiting 10s",
        "keyhole: the controller is busy, so waiting 0s",
        "keyhole: the controller is busy, so waiting 2s",
        "keyhole: batch 2 of 2 was late, so the mount may be off the target",
        "keyhole: the controller asked for a wait, so staying for 3s",
      ]
  })
}

test "a spacing of 5 seconds or more is announced once, before the first request"
    with Peers = FakeMount { batch_size: 3, max_requests: 1 } {
  (per, announced) = each((4s, ""), (5s, spacing_line(5s)), (1h, spacing_line(1h)))
  Peers.per = per
  with_tool(() => {
    began = Clock.monotonic()
    tool = start_command(Peers.send_command(vega_pass))
    expect becomes_true(500ms, () => tool.stdout() == vega_summary and tool.stderr() == announced)
    expect tool.wait_for_exit(per * 4) == 0 and tool.stderr() == announced
    expect Peers.requests[0].arrived_at - began >= per
  })
}

type PerSeconds = Int where 1 <= it <= 16
type FewRequests = Int where 1 <= it <= 3

test "whatever the answers, each wait and a long spacing get one line as they begin" (
  answers: DrawnAnswers,
  requests: FewRequests,
  per_seconds: PerSeconds,
) with Peers = FakeMount { batch_size: 3 } {
  Peers.script = answers.map(answer => answer.response())
  per = 1s * per_seconds
  Peers.max_requests = requests
  Peers.per = per
  with_tool(() => {
    tool = start_command(Peers.send_command(vega_pass))
    scenarios.wait(100ms)
    expect tool.stderr().lines().size == if per >= 5s * requests { 1 } else { 0 }

    for i, answer in answers {
      if tool.exit_code() is not none or tool.stderr().contains("staying") { break }

      said = tool.stderr().size

      // Requests can be a third of a second apart, and `becomes_true` may look less often than
      // that.
      while Peers.requests.size <= i {
        expect tool.exit_code() is none
        scenarios.wait(200ms)
      }

      scenarios.wait(20ms)
      expect Peers.requests.size == i + 1
      lines = tool.stderr()[said..]
        .lines()
        .filter(line => line.contains(", so waiting") or line.contains(", so staying"))

      seconds = answer.wait_seconds else if answer.status is :too_many { per_seconds } else { 0 }
      if seconds > 0 {
        expect lines.size == 1 and lines[0].ends_with(" {1s * seconds}")
      } else if answer.status is :accepted {
        expect lines.is_empty()
      }
    }

    _ = tool.wait_for_exit(2m)
    expect tool.stderr().count("before each request") <= 1
  })
}
