// keyhole TRACK
import cli
import io
import system
import ./track

// Checks a target's track.
data Options { file: cli.File }

Options is cli.Cli { file as "TRACK" }

fn main() -> u8 {
  options = cli.read<Options>("keyhole") catch e { return cli.report(e) }
  target = track.parse(io.read_text(options.file.path())) catch e {
    return io.report(2, "keyhole: {system.unquoted_line("{e}")}")
  }

  Console.print("The track has {target.points.size} points.")
  0
}
