// keyhole plan TRACK --lat DEGREES --lon DEGREES
import cli
import io
import system
import ./plan { Plan }
import ./report
import ./sky
import ./track

// Follows a target past the zenith with an altitude-azimuth mount.
data Options {
  latitude: sky.Latitude,    // the site's latitude, with north positive
  longitude: sky.Longitude,  // the site's longitude, with east positive
  command: Command,
}

type Command =
  | plan(track: cli.File)  // print the waypoints for a CSV of time, ra_deg and dec_deg

Options is cli.Cli {
  latitude as "--lat DEGREES", longitude as "--lon DEGREES", command as "COMMAND"
}

// The ways that a run can fail. Each one holds the message for the user.
type Failure = cannot_follow(Text) | bad_input(Text)

table exit_code(failure: Failure) -> u8 {
  :cannot_follow(_) => 1
  :bad_input(_)     => 2
}

fn read_plan(file: Path, site: sky.Site) -> Plan {
  pass = sky.Pass.new(track.parse(io.read_text(file)), site) catch e {
    fail Failure.bad_input("can't use the track: {e}")
  }

  plan.choose(pass) catch e { fail Failure.cannot_follow("{e}") }
}

fn print_plan(chosen: Plan) {
  Console.print(report.csv_header)
  for waypoint in chosen.waypoints { Console.print(report.csv_row(waypoint)) }
  io.print_error(report.summary(chosen))
}

fn run(options: Options) {
  site = sky.Site { latitude: options.latitude, longitude: options.longitude }
  match options.command {
    :plan(file) => print_plan(read_plan(file.path(), site))
  }
}

fn main() -> u8 {
  options = cli.read<Options>("keyhole") catch e { return cli.report(e) }
  run(options) catch failure {
    message = match failure {
      :cannot_follow(text) | :bad_input(text) => text
    }

    return io.report(exit_code(failure), "keyhole: {system.unquoted_line(message)}")
  }

  0
}
