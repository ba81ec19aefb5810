// The tests of `keyhole plan`.
import time
import server/scenarios { CommandResult, run_command, write_file }
import ./interpolation { Decimals }
import ./main {
  from_washington, one_second, over_the_top, overhead, plan_overhead, printed_error,
  printed_waypoints, scene_arguments, through_north, vega_pass, vega_summary, with_tool,
}
import ./model
import ./mount_limits { Limits }
import ./sky
import ./track

with scenarios

// ## The examples in README.md

test "the first example in README.md prints what it says" {
  with_tool(() => {
    outcome = run_command("plan {vega_pass}")
    expect outcome.stderr == vega_summary
      and outcome.stdout.lines() == [
        "time,azimuth_deg,altitude_deg",
        "2027-07-15T03:00:00.000Z,84.498311,75.392507",
        "2027-07-15T04:00:04.480Z,90.994504,87.091004",
        "2027-07-15T04:12:01.280Z,100.593459,89.414325",
        "2027-07-15T04:14:33.856Z,144.317309,89.864629",
        "2027-07-15T04:16:12.160Z,245.554557,89.735176",
        "2027-07-15T04:21:33.696Z,265.633357,88.708419",
        "2027-07-15T04:48:11.136Z,271.645076,83.517684",
        "2027-07-15T06:00:00.000Z,278.047710,69.570524",
      ]
  })
}

test "the example with tenths in README.md prints what it says" {
  with_tool(() => {
    expect run_command("plan {vega_pass} --decimals 1").stdout.lines() == [
      "time,azimuth_deg,altitude_deg",
      "2027-07-15T03:00:00.000Z,84.5,75.4",
      "2027-07-15T04:00:04.480Z,91.0,87.1",
      "2027-07-15T04:12:01.280Z,100.6,89.4",
      "2027-07-15T04:14:34.880Z,145.5,89.9",
      "2027-07-15T04:16:07.040Z,244.0,89.8",
      "2027-07-15T04:21:08.096Z,265.3,88.8",
      "2027-07-15T04:45:50.848Z,271.4,84.0",
      "2027-07-15T06:00:00.000Z,278.0,69.6",
    ]
  })
}

test "the example with limits in README.md prints what it says" {
  limits = "--max-az-rate 2 --max-alt-rate 2 --min-az 0 --max-az 360"
  command = "plan vega.csv --lat 38.8 --lon -77.07 {limits}"
  with_tool(() => {
    flipped = run_command("{command} --max-alt 180")
    expect flipped.exit_code == 0
      and flipped.stdout.lines()[1..] == [
        "2027-07-15T03:00:00.000Z,264.040367,104.619476",
        "2027-07-15T04:12:38.144Z,268.559702,90.455823",
        "2027-07-15T04:14:15.183Z,265.851319,90.140121",
        "2027-07-15T04:14:58.109Z,180.000035,90.010000",
        "2027-07-15T04:15:41.035Z,94.148752,90.140119",
        "2027-07-15T04:42:02.091Z,92.235764,95.286323",
        "2027-07-15T06:00:00.000Z,98.366428,110.446606",
      ]

    expect flipped.stderr
      == "Waypoints: 7\nWorst expected error: 0.089973 degrees\nFastest azimuth rate: 2.000 degrees a second\n{over_the_top}"
    expect run_command(command) == CommandResult {
      exit_code: 1,
      stderr: "keyhole: the track doesn't fit the mount: at 2027-07-15T04:42:02.091Z it needs --min-az -87.764236\n",
    }
  })
}

// ## Following a track

test "the printed waypoints follow the target within the printed error" {
  with_tool(() => {
    outcome = run_command(plan_overhead)
    expect outcome.exit_code == 0
    waypoints = printed_waypoints(outcome.stdout)
    expect waypoints[0].time_ms == model.noon_ms - 3_600_000
    expect waypoints[waypoints.size - 1].time_ms == model.noon_ms + 3_600_000

    summary = outcome.stderr.lines()
    expect summary[0] == "Waypoints: {waypoints.size}"
    expected = printed_error(outcome.stderr)
    for i in 1..waypoints.size {
      expect model.star(0.25).worst_error(waypoints[i - 1], waypoints[i], 500) <= expected < 0.1
    }
  })
}

test "the printed waypoints follow any track from any site" (recipe: model.Recipe) {
  scene = recipe.scene()
  with_tool(() => {
    outcome = run_command("plan {scene_arguments(scene)}")
    expect outcome.exit_code == 0
    scene.expect_followed(printed_waypoints(outcome.stdout), printed_error(outcome.stderr))
  })
}

// These answers don't come from the model, so they'd show a sign that's wrong in both. At noon, a
// star on the equator over Greenwich is due west of a site to the east, and due north of one to the
// south.
test "north and east are positive" {
  (site, azimuth) = each(
    ("--lat 0 --lon 30", "270.000000"),
    ("--lat 0 --lon -30", "90.000000"),
    ("--lat 30 --lon 0", "180.000000"),
    ("--lat -30 --lon 0.0000001", "360.000000"),  // Exactly north could be 0 or 360.
  )
  with_tool(() => {
    write_file("equator.csv", overhead.replace("40.25", "0").replace("T11", "T12"))
    expect run_command("plan equator.csv {site}").stdout.lines()[1]
      == "2000-01-01T12:00:00.000Z,{azimuth},60.000000"
  })
}

test "a plan is printed exactly, with a leap second as the second after it" {
  (rows, printed) = each(
    (
      "2027-07-15T01:00:00Z,279.5,38.8\n2027-07-15T01:01:00Z,279.5,38.8\n",
      "2027-07-15T01:00:00.000Z,74.245597,52.392056\n2027-07-15T01:01:00.000Z,74.334297,52.579809\n",
    ),
    (
      "2016-12-31T23:59:50Z,30,10\n2016-12-31T23:59:60Z,30,10\n",
      "2016-12-31T23:59:50.000Z,167.359772,60.540895\n2017-01-01T00:00:00.000Z,167.442193,60.547986\n",
    ),
  )
  with_tool(() => {
    write_file("short.csv", "time,ra_deg,dec_deg\n{rows}")
    outcome = run_command("plan short.csv --lat 38.92 --lon -77.07")
    expect outcome.exit_code == 0 and outcome.stderr.contains("Worst")
    expect outcome.stdout == "time,azimuth_deg,altitude_deg\n{printed}"
  })
}

test "a track's columns can come in any order among others, with CR LF and offsets from UTC" {
  rows = [
    "dec_deg,name,time,ra_deg",
    "-52.71,Canopus,2027-01-20T22:00:00+11:00,96.14",
    "-52.71,Canopus,2027-01-20T11:05:00Z,96.14",
  ]
  with_tool(() => {
    write_file("t.csv", "{rows.join("\r\n")}\r\n")
    outcome = run_command("plan t.csv --lat -33.86 --lon 151.21")
    expect outcome.exit_code == 0 and outcome.stderr.starts_with("Waypoints: 2\n")
    expect outcome.stdout.lines()[1..] == [
      "2027-01-20T11:00:00.000Z,148.548247,66.210247",
      "2027-01-20T11:05:00.000Z,149.904441,66.742886",
    ]
  })
}

test "a target below the horizon is planned, with a warning" {
  rows = "2027-07-15T15:00:00Z,279.47,38.81\n2027-07-15T15:10:00Z,279.47,38.81\n"
  with_tool(() => {
    outcome = run_command("plan {from_washington(rows)}")
    expect outcome.exit_code == 0
    expect outcome.stderr.ends_with("Warning: 2 waypoints are below the horizon\n")
    expect outcome.stdout.lines()[1..] == [
      "2027-07-15T15:00:00.000Z,345.591772,-10.477857",
      "2027-07-15T15:10:00.000Z,347.525426,-10.931254",
    ]
  })
}

test "a target that can't be followed is refused" {
  with_tool(() => {
    expect run_command("plan too-fast.csv --lat 40 --lon 0") == CommandResult {
      exit_code: 1,
      stderr: "keyhole: at 2000-01-01T12:00:00.000Z the target moves too fast to follow within 0.1 degrees\n",
    }
  })
}

test "a track that can't be used is refused, with the reason" {
  (rows, reason) = each(
    ("", "a track needs at least two points"),
    ("2027-01-07T00:00:00Z,1,91", "must be -90 to 90 degrees"),
    ("2027-01-07T00:00:00.0001Z,1,1", "line 2: the time isn't a whole number of milliseconds"),
    ("2027-01-07T00:00:01Z,1,1\n2027-01-07T00:00:00Z,1,1", "00:00:00.000Z isn't later"),
    ("2027-01-07T00:00:00Z,0,90\n2027-01-07T00:00:01Z,0,-90", "00:00:01.000Z is opposite"),
    ("2027-07-15T03:00:00Z,10,20\n2027-07-15T04:00:00Z,190,-20", "04:00:00.000Z is opposite"),
  )
  with_tool(() => {
    write_file("bad.csv", "time,ra_deg,dec_deg\n{rows}")
    outcome = run_command("plan bad.csv --lat 40 --lon 0")
    expect outcome.exit_code == 2 and outcome.stdout == "" and outcome.stderr.contains(reason)
  })
}

// ## The mount's limits

test "a plan that just reaches every limit is left as it is" {
  rates = "--max-az-rate 1.0262 --max-alt-rate 0.382658"
  travel = "--min-az 73.219397 --max-az 74.245597 --min-alt 52.009398 --max-alt 52.392056"
  with_tool(() => {
    command = "plan {from_washington(one_second)}"
    outcome = run_command("{command} {rates} {travel}")
    expect outcome == run_command(command) and outcome.exit_code == 0
    expect outcome.stdout.lines()[1..] == [
      "2027-07-15T01:00:00.000Z,74.245597,52.392056",
      "2027-07-15T01:00:01.000Z,73.219397,52.009398",
    ]
  })
}

test "a plan that's a millionth past a limit is refused, with what it needs and when" {
  (limits, second, need) = each(
    ("--max-az-rate 1.026199", 0, "--max-az-rate 1.026200"),
    ("--max-alt-rate 0.382657 --min-alt 60", 0, "--max-alt-rate 0.382658"),
    ("--min-alt 52.009399", 1, "--min-alt 52.009398"),
    ("--max-alt 52.392055", 0, "--max-alt 52.392056"),
    ("--min-az 73.219398 --max-az 360", 1, "--min-az 73.219397"),
    ("--min-az 0 --max-az 74.245596", 0, "--max-az 74.245597"),
  )
  with_tool(() => {
    expect run_command("plan {from_washington(one_second)} {limits}") == CommandResult {
      exit_code: 1,
      stderr: "keyhole: the track doesn't fit the mount: at 2027-07-15T01:00:0{second}.000Z it needs {need}\n",
    }
  })
}

test "an azimuth that no limit could allow is refused, with the advice to leave the option out" {
  rows = "2027-07-15T03:00:00Z,279.47,38.81\n2027-07-18T03:00:00Z,279.47,38.81\n"
  with_tool(() => {
    outcome = run_command("plan {from_washington(rows)} --min-az -270 --max-az 720")
    expect outcome.exit_code == 1 and outcome.stdout == ""
    expect outcome.stderr.ends_with("so that option would have to be left out\n")
  })
}

// ## Unwinding and flipping

test "the cables are unwound by whole turns, and the summary stays the same" {
  (rows, limits, first, last) = each(
    (
      through_north,
      "--min-az 0 --max-az 450",
      "2027-07-15T04:14:00.000Z,360.160851,58.919735",
      "2027-07-15T04:16:00.000Z,359.828683,58.919699",
    ),
    (
      "2027-07-15T04:16:00Z,279.47,70\n2027-07-15T04:18:00Z,279.47,70\n",
      "--min-az -720 --max-az 180 --max-alt 180",
      "2027-07-15T04:16:00.000Z,-0.171317,58.919699",
      "2027-07-15T04:18:00.000Z,-0.503444,58.917402",
    ),
  )
  with_tool(() => {
    command = "plan {from_washington(rows)}"
    expect run_command("{command} {limits}") == CommandResult {
      stdout: "time,azimuth_deg,altitude_deg\n{first}\n{last}\n",
      stderr: run_command(command).stderr,
    }
  })
}

test "a first azimuth of 360 stays only in a plan that fits as it is" {
  with_tool(() => {
    write_file(
      "t.csv",
      "time,ra_deg,dec_deg\n2027-07-15T01:00:00Z,127.69,60\n2027-07-15T14:00:00Z,127.69,60\n",
    )

    command = "plan t.csv --lat 60 --lon 0 --decimals 1"
    expect run_command(command).stdout.lines()[1] == "2027-07-15T01:00:00.000Z,360.0,30.0"

    eased = run_command("{command} --max-az-rate 2").stdout.lines()
    expect eased.size == 16 and eased[1] == "2027-07-15T01:00:00.000Z,0.0,30.0"
    expect eased[12..] == [
      "2027-07-15T12:57:23.216Z,89.9,89.9",
      "2027-07-15T12:58:08.166Z,0.0,90.0",
      "2027-07-15T12:58:53.116Z,-89.9,89.9",
      "2027-07-15T14:00:00.000Z,-83.3,82.3",
    ]
  })
}

test "a plan that can't fit upright goes over the top" {
  with_tool(() => {
    command = "plan {from_washington(through_north)}"
    outcome = run_command("{command} --min-az 0 --max-az 360 --max-alt 180")
    expect outcome.exit_code == 0 and outcome.stderr == run_command(command).stderr + over_the_top
    expect outcome.stdout.lines()[1..] == [
      "2027-07-15T04:14:00.000Z,180.160851,121.080265",
      "2027-07-15T04:16:00.000Z,179.828683,121.080301",
    ]
  })
}

test "a plan that's flipped is unwound too" {
  limits = "--max-az-rate 2 --max-alt-rate 2 --min-az -270 --max-az 270 --max-alt 180"
  with_tool(() => {
    outcome = run_command("plan {vega_pass} {limits}")
    expect outcome.exit_code == 0 and outcome.stderr == vega_summary + over_the_top
    expect outcome.stdout.lines()[1..] == [
      "2027-07-15T03:00:00.000Z,-95.501689,104.607493",
      "2027-07-15T04:00:04.480Z,-89.005496,92.908996",
      "2027-07-15T04:12:01.280Z,-79.406541,90.585675",
      "2027-07-15T04:14:33.856Z,-35.682691,90.135371",
      "2027-07-15T04:16:12.160Z,65.554557,90.264824",
      "2027-07-15T04:21:33.696Z,85.633357,91.291581",
      "2027-07-15T04:48:11.136Z,91.645076,96.482316",
      "2027-07-15T06:00:00.000Z,98.047710,110.429476",
    ]
  })
}

// ## Easing

// A star whose last digit changes 8 seconds after it passes the zenith.
fn relisted_star() -> model.Scene {
  rows = [("24:00", 55.84), ("29:28", 55.84), ("29:29", 55.85), ("35:00", 55.85)]
  points = rows.map(((clock, right_ascension)) => track.Point {
    time_ms: (time.parse("2027-08-09T00:{clock}Z") else panic("not a time")).ms(),
    right_ascension,
    declination: 11.42,
  })

  model.Scene { points, site: sky.Site { latitude: 11.42, longitude: 91.22 } }
}

test "a star is followed even if its last digit changes near the zenith" {
  decimals: Decimals = each(6, 2)
  scene = relisted_star()
  with_tool(() => {
    rates = "--max-az-rate 2 --max-alt-rate 2"
    outcome = run_command("plan {scene_arguments(scene)} {rates} --decimals {decimals}")
    expect outcome.exit_code == 0 and printed_error(outcome.stderr) <= 0.09

    waypoints = printed_waypoints(outcome.stdout)
    expect model.keeps(Limits { max_az_rate: 2, max_alt_rate: 2 }, waypoints)
    scene.expect_in_view(waypoints, printed_error(outcome.stderr), decimals)
  })
}

test "that star has one plan at 2 degrees a second, another at 2.05, and none at 0.2" {
  with_tool(() => {
    command = "plan {scene_arguments(relisted_star())} --max-alt-rate 2"
    second_try = run_command("{command} --max-az-rate 2")
    expect second_try.stderr.contains("0.069800")
      and second_try.stdout.lines()[1..] == [
        "2027-08-09T00:24:00.000Z,89.867430,88.687480",
        "2027-08-09T00:28:36.696Z,89.981886,89.820648",
        "2027-08-09T00:29:21.687Z,0.000000,89.995098",
        "2027-08-09T00:30:06.678Z,-89.981885,89.820645",
        "2027-08-09T00:35:00.000Z,-89.860552,88.619388",
      ]

    expect run_command("{command} --max-az-rate 2.05").stdout.lines()[1..] == [
      "2027-08-09T00:24:00.000Z,89.867430,88.687480",
      "2027-08-09T00:28:45.106Z,89.985364,89.855090",
      "2027-08-09T00:29:29.000Z,0.003025,89.974950",
      "2027-08-09T00:30:12.894Z,-89.979314,89.795189",
      "2027-08-09T00:35:00.000Z,-89.860552,88.619388",
    ]

    refused = run_command("{command} --max-az-rate 0.2")
    expect refused.exit_code == 1 and refused.stdout == ""
    expect refused.stderr.contains("--max-az-rate")
  })
}

// ## Fewer decimal places

test "angles are rounded to the places that are asked for, and printed with just that many" {
  (rows, decimals, first, last) = each(
    (one_second, 1, "01:00:00.000Z,74.2,52.4", "01:00:01.000Z,73.2,52.0"),
    (through_north, 3, "04:14:00.000Z,0.161,58.920", "04:16:00.000Z,-0.171,58.920"),
    (one_second, 6, "01:00:00.000Z,74.245597,52.392056", "01:00:01.000Z,73.219397,52.009398"),
    // Zero has no minus sign.
    (
      through_north.replace("16:00", "15:05"),
      1,
      "04:14:00.000Z,0.2,58.9",
      "04:15:05.000Z,0.0,58.9",
    ),
    // A first azimuth that rounds up to 360 stays there.
    (
      through_north.replace("14:00", "15:05"),
      1,
      "04:15:05.000Z,360.0,58.9",
      "04:16:00.000Z,359.8,58.9",
    ),
  )
  with_tool(() => {
    outcome = run_command("plan {from_washington(rows)} --decimals {decimals}")
    expect outcome.exit_code == 0
    expect outcome.stdout
      == "time,azimuth_deg,altitude_deg\n2027-07-15T{first}\n2027-07-15T{last}\n"
  })
}

test "a plan that goes over the top has the places that are asked for too" {
  options = "--min-az 0 --max-az 360 --max-alt 180 --decimals 2"
  with_tool(() => {
    outcome = run_command("plan {from_washington(through_north)} {options}")
    expect outcome.exit_code == 0 and outcome.stderr.ends_with(over_the_top)
    expect outcome.stdout.lines()[1..] == [
      "2027-07-15T04:14:00.000Z,180.16,121.08",
      "2027-07-15T04:16:00.000Z,179.83,121.08",
    ]
  })
}

test "six places keep a short last move, and fewer avoid it" {
  rows = "2027-07-15T03:00:00Z,279.47,38.81\n2027-07-15T04:00:30Z,279.47,38.81\n"
  with_tool(() => {
    command = "plan {from_washington(rows)}"
    expect run_command(command).stdout.lines()[1..] == [
      "2027-07-15T03:00:00.000Z,84.498311,75.392507",
      "2027-07-15T04:00:06.049Z,91.000371,87.096103",
      "2027-07-15T04:00:30.000Z,91.091638,87.173947",
    ]

    expect run_command("{command} --decimals 1").stdout.lines()[1..] == [
      "2027-07-15T03:00:00.000Z,84.5,75.4",
      "2027-07-15T03:30:15.000Z,87.2,81.3",
      "2027-07-15T04:00:30.000Z,91.1,87.2",
    ]
  })
}

test "six places are the same as leaving the option out" {
  with_tool(() => {
    expect run_command("{plan_overhead} --decimals 6") == run_command(plan_overhead)
  })
}

test "the limits judge the angles as they're rounded" {
  // Six places keep each of these.
  (limit, second, need) = each(
    ("--max-alt 52.395", 0, "--max-alt 52.400000"),
    ("--min-alt 52.005", 1, "--min-alt 52.000000"),
    ("--max-alt-rate 0.39", 0, "--max-alt-rate 0.400000"),
    ("--min-az 73.21 --max-az 360", 1, "--min-az 73.200000"),
  )
  with_tool(() => {
    command = "plan {from_washington(one_second)}"
    expect run_command("{command} {limit}").exit_code == 0
    expect run_command("{command} {limit} --decimals 1") == CommandResult {
      exit_code: 1,
      stderr: "keyhole: the track doesn't fit the mount: at 2027-07-15T01:00:0{second}.000Z it needs {need}\n",
    }

    // Only tenths keep these.
    expect run_command("{command} --max-az 74.2 --min-az 0 --max-az-rate 1 --decimals 1")
      == run_command("{command} --decimals 1")
  })
}
