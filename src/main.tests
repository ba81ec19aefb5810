// These tests run the real main on a simulated machine.
import server/scenarios { CommandResult, run_command }

with scenarios

const overhead = """
  time,ra_deg,dec_deg
  2000-01-01T11:30:00Z,280.46,40.2
  2000-01-01T12:30:00Z,280.46,40.2
  """

fn with_tool(scene: fn()) {
  scenarios.run(main, autostart: false, files: [("overhead.csv", overhead)], scene)
}

test "a track is read from the named file" {
  with_tool(() => {
    expect run_command("overhead.csv") == CommandResult { stdout: "The track has 2 points.\n" }
    expect run_command("missing.csv").exit_code == 2
  })
}
