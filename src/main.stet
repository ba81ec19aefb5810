// keyhole plan TRACK --lat DEGREES --lon DEGREES
// keyhole send TRACK --lat DEGREES --lon DEGREES --mount URL --batch-size N --requests N --per TIME
import cli
import client
import io
import settings
import system
import web
import ./batches
import ./mount
import ./plan { Plan }
import ./report
import ./sky
import ./track

// Follows a target past the zenith with an altitude-azimuth mount.
data Options {
  latitude: sky.Latitude,    // the site's latitude, with north positive
  longitude: sky.Longitude,  // the site's longitude, with east positive
  command: Command,
}

type Command =
  | plan(track: cli.File)              // print the waypoints for a CSV of time, ra_deg and dec_deg
  | send(track: cli.File, Controller)  // stream those waypoints to a mount controller

data Controller {
  url: cli.Setting,               // the controller's address
  batch_size: batches.BatchSize,  // the most waypoints that it takes in a request
  requests: mount.RequestCount,   // the most requests that it takes in a period
  per: mount.Period,              // that period, such as 1s
}

Controller is cli.Cli { url as "--mount URL", per as "--per TIME" }

Options is cli.Cli {
  latitude as "--lat DEGREES", longitude as "--lon DEGREES", command as "COMMAND"
}

// The ways that a run can fail. Each one holds the message for the user.
type Failure = cannot_follow(Text) | bad_input(Text) | not_taken(Text) | perhaps_taken(Text)

table exit_code(failure: Failure) -> u8 {
  :cannot_follow(_) => 1
  :bad_input(_)     => 2
  :not_taken(_)     => 3
  :perhaps_taken(_) => 4
}

fn read_plan(file: Path, site: sky.Site) -> Plan {
  pass = sky.Pass.new(track.parse(io.read_text(file)), site) catch e {
    fail Failure.bad_input("can't use the track: {e}")
  }

  plan.choose(pass) catch e { fail Failure.cannot_follow("{e}") }
}

fn print_plan(chosen: Plan) {
  Console.print(report.csv_header)
  for waypoint in chosen.waypoints { Console.print(report.csv_row(waypoint)) }
  io.print_error(report.summary(chosen))
}

fn failure_of(stopped: mount.Stopped, batch_count: Int) -> Failure {
  batch = "batch {stopped.accepted + 1} of {batch_count}"
  match stopped.outcome {
    :not_taken => :not_taken("{batch} wasn't accepted: {stopped.reason}")
    :unknown => :perhaps_taken(
      "{batch} may have been accepted, so check the controller before you send again: {stopped.reason}"
    )
  }
}

fn send_plan(chosen: Plan, controller: Controller, address: web.Site) {
  // The whole plan is streamed, in batches that fit and under the controller's own limit.
  claim before mount.stream(_, limit, sent) {
    sent.flat_map(batch => batch) == chosen.waypoints
      and sent.all(batch => batch.size <= controller.batch_size)
      and limit.requests == controller.requests
      and limit.per == controller.per
  }

  claim if succeeds { mount.stream returned _ }

  Console.print(report.summary(chosen))
  limit = mount.Limit { requests: controller.requests, per: controller.per }
  parts = batches.split(chosen.waypoints, controller.batch_size)

  // The stream reports its own failures, so the client needn't log them too.
  with Http = client.new_pool(quiet: true) {
    mount.stream(address, limit, parts) catch stopped { fail failure_of(stopped, parts.size) }
  }
}

fn controller_address(controller: Controller) -> web.Site {
  url = settings.parse_url(controller.url.setting())
    else fail Failure.bad_input("--mount must be an http or https URL")
  web.site(url) catch e { fail Failure.bad_input("--mount: {e}") }
}

fn run(options: Options) {
  site = sky.Site { latitude: options.latitude, longitude: options.longitude }
  match options.command {
    :plan(file) => print_plan(read_plan(file.path(), site))
    :send(file, controller) => {
      address = controller_address(controller)
      send_plan(read_plan(file.path(), site), controller, address)
    }
  }
}

fn main() -> u8 {
  options = cli.read<Options>("keyhole") catch e { return cli.report(e) }
  run(options) catch failure {
    message = match failure {
      :cannot_follow(text) | :bad_input(text) | :not_taken(text) | :perhaps_taken(text) => text
    }

    return io.report(exit_code(failure), "keyhole: {system.unquoted_line(message)}")
  }

  0
}
