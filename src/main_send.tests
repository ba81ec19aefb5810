// The tests of what `keyhole send` gets to the controller, and of how it ends.
import server/scenarios { CommandResult, FakeResponse, Peers, run_command, set_peer }
import ./fake_mount { FakeMount }
import ./interpolation { Decimals }
import ./main {
  from_washington, late_lines, one_second, over_the_top, overhead_pass, plan_overhead,
  printed_error, printed_waypoints, scene_arguments, through_north, with_tool,
}
import ./model
import ./mount_limits { Limits }
import ./sky

with scenarios, Peers = FakeMount { batch_size: 4, max_requests: 2 }

// ## What the controller gets

test "the controller gets the waypoints that plan prints" {
  with_tool(() => {
    planned = run_command(plan_overhead)
    progress = "Batch 1 of 3 accepted\nBatch 2 of 3 accepted\nBatch 3 of 3 accepted\n"
    expect run_command(Peers.send_command(overhead_pass))
      == CommandResult { stdout: planned.stderr + progress, stderr: late_lines([1, 2, 3], 3) }
    expect Peers.waypoints() == printed_waypoints(planned.stdout)
  })
}

test "the waypoints that are sent follow the target from each quarter of the Earth" {
  site = sky.Site {
    latitude: each(38.921_389, -33.856_784),
    longitude: each(151.215_297, -77.065_556),
  }

  right_ascension = (model.meridian + site.longitude).floor_mod(360.0)
  points = [-3_600_000, 3_600_000].map(ms => model.point(ms, right_ascension, site.latitude + 0.25))
  scene = model.Scene { points, site }
  with_tool(() => {
    outcome = run_command(Peers.send_command(scene_arguments(scene)))
    expect outcome.exit_code == 0
    scene.expect_followed(Peers.waypoints(), printed_error(outcome.stdout))
  })
}

test "the controller gets the plan that's printed when it's eased and flipped" {
  scene = model.star(0.01)
  limits = "--max-az-rate 2 --max-alt-rate 2 --min-az 0 --max-az 360 --max-alt 180"
  with_tool(() => {
    planned = run_command("plan {scene_arguments(scene)} {limits}")
    expect planned.stderr.ends_with("rate: 2.000 degrees a second\n{over_the_top}")

    sent = run_command(Peers.send_command("{scene_arguments(scene)} {limits}"))
    expect sent.exit_code == 0 and sent.stdout.starts_with(planned.stderr)
    expect Peers.waypoints() == printed_waypoints(planned.stdout)
    scene.expect_in_view(Peers.waypoints(), printed_error(sent.stdout))
    expect model.keeps(
      Limits { max_az_rate: 2, max_alt_rate: 2, min_az: 0, max_az: 360, max_alt: 180 },
      Peers.waypoints(),
    )
  })
}

test "angles are sent as numbers with just the places that are asked for"
    with Peers = FakeMount { path: "" } {
  with_tool(() => {
    expect run_command(Peers.send_command("{from_washington(one_second)} --decimals 1")).exit_code
      == 0
    expect Peers.bodies() == [
      `{"waypoints":[{"time_ms":1815613200000,"azimuth_deg":74.2,"altitude_deg":52.4},{"time_ms":1815613201000,"azimuth_deg":73.2,"altitude_deg":52.0}]}`,
    ]
  })
}

test "the controller gets the very digits that are printed, however the plan was fitted"
    with Peers = FakeMount {} {
  decimals: Decimals = each(1..=6)
  limits = each("", "--max-az-rate 2 --max-alt-rate 2 --min-az 0 --max-az 360 --max-alt 180")
  scene = model.star(0.01)
  with_tool(() => {
    options = "{scene_arguments(scene)} --decimals {decimals} {limits}".trim()
    planned = run_command("plan {options}")
    waypoints = printed_waypoints(planned.stdout)
    scene.expect_in_view(waypoints, printed_error(planned.stderr), decimals)

    var objects = List<Text>()
    for i, line in planned.stdout.lines()[1..] {
      [_, azimuth, altitude] = line.split(',').list() else panic("not a row")
      expect [azimuth, altitude].all(angle => angle.cut('.').1?.size == decimals)
      objects.push(
        "\{\"time_ms\":{waypoints[i].time_ms},\"azimuth_deg\":{azimuth},\"altitude_deg\":{altitude}}"
      )
    }

    expect run_command(Peers.send_command(options)) == CommandResult {
      stdout: "{planned.stderr}Batch 1 of 1 accepted\n",
      stderr: late_lines([1], 1),
    }

    expect Peers.bodies() == ["\{\"waypoints\":[{objects.join(",")}]}"]
  })
}

// ## Tracks that are refused

test "nothing is sent for a target that can't be followed" {
  with_tool(() => {
    expect run_command(Peers.send_command("too-fast.csv --lat 40 --lon 0")).exit_code == 1
    expect Peers.requests.is_empty()
  })
}

test "nothing is sent or printed for a track that's refused" {
  (rows, exit_code, reason) = each(
    ("2016-12-31T23:59:60Z,30,10\n2017-01-01T00:00:00Z,30,10\n", 2, "track"),
    (
      "2027-07-15T03:00:00Z,260.676563,38.42\n2027-07-15T03:00:00.001Z,260.676563,39.42\n",
      1,
      "too fast",
    ),
  )
  with_tool(() => {
    outcome = run_command(Peers.send_command(from_washington(rows)))
    expect outcome.exit_code == exit_code
      and outcome.stdout == ""
      and outcome.stderr.contains(reason)
    expect Peers.requests.is_empty()
  })
}

test "nothing is sent for a track that doesn't fit the mount" {
  with_tool(() => {
    limits = "--min-az 0 --max-az 360"
    outcome = run_command(Peers.send_command("{from_washington(through_north)} {limits}"))
    expect outcome.exit_code == 1 and outcome.stdout == ""
    expect outcome.stderr.ends_with("04:16:00.000Z it needs --min-az -0.171317\n")
    expect Peers.requests.is_empty()
  })
}

// ## Controllers that fail

test "a refused batch is named" {
  Peers.script = [FakeResponse { status: 202 }, FakeResponse { status: 409, body: "full" }]
  with_tool(() => {
    outcome = run_command(Peers.send_command(overhead_pass))
    expect outcome.exit_code == 3 and Peers.requests.size == 2
    expect outcome.stderr
      == "{late_lines([1], 3)}keyhole: batch 2 of 3 wasn't accepted: the controller answered 409 full\n"
  })
}

test "a batch that's in doubt has an exit code of its own" {
  with_tool(() => {
    command = Peers.send_command(overhead_pass)
    set_peer("mount", :status(500))
    outcome = run_command(command)
    expect outcome.exit_code == 4 and outcome.stderr.contains("batch 1 of 3 may have been accepted")
  })
}

test "a controller that can't be reached is reported once for each try" {
  with_tool(() => {
    command = Peers.send_command(overhead_pass)
    set_peer("mount", :down)
    outcome = run_command(command)
    expect outcome.exit_code == 3 and outcome.stderr.lines().size == 5
    expect outcome.stderr.contains("batch 1 of 3 wasn't accepted")
  })
}

test "whatever fails, no waypoint is repeated or skipped, and the observer is told the truth" {
  with_tool(() => {
    planned = printed_waypoints(run_command(plan_overhead).stdout)
    command = Peers.send_command(overhead_pass)
    outcome = simulate(() => run_command(command))

    got = Peers.waypoints()
    expect got == planned.first_items(got.size)
    confirmed = min(4 * outcome.stdout.count("accepted"), planned.size)
    match outcome.exit_code {
      0 => expect got == planned
      2 => expect got.is_empty()
      3 => expect got.size == confirmed < planned.size
      else => expect confirmed <= got.size <= confirmed + 4
    }
  })
}
