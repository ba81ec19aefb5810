// keyhole plan TRACK --lat DEGREES --lon DEGREES [--decimals N] [LIMITS]
// keyhole send TRACK --lat DEGREES --lon DEGREES --mount URL --batch-size N --requests N --per TIME
//   [--decimals N] [LIMITS]
import cli
import client
import io
import rate_limit
import settings
import system
import web
import ./answers
import ./batches
import ./fit
import ./interpolation { Decimals }
import ./mount
import ./mount_limits { Limits }
import ./pace
import ./plan { Plan }
import ./report
import ./requests
import ./sky
import ./track

// There's one way to the controller, so the claims along it cover every request.
claim never uses network except [requests.post]
claim never uses requests.post except [mount.deliver]
claim never uses mount.deliver except [mount.stream]
claim never uses mount.stream except [send_plan]

// Follows a target past the zenith with an altitude-azimuth mount.
data Options {
  latitude: sky.Latitude,    // the site's latitude, with north positive
  longitude: sky.Longitude,  // the site's longitude, with east positive
  decimals: Decimals = 6,    // how many decimal places each angle has, from 1 to 6
  limits: Limits,
  command: Command,
}

type Command =
  | plan(track: cli.File)              // print the waypoints for a CSV of time, ra_deg and dec_deg
  | send(track: cli.File, Controller)  // stream those waypoints to a mount controller

data Controller {
  url: cli.Setting,               // the controller's address
  batch_size: batches.BatchSize,  // the most waypoints that it takes in a request
  requests: pace.RequestCount,    // the most requests that it takes in a period
  per: pace.Period,               // that period, such as 1s
}

Controller is cli.Cli { url as "--mount URL", per as "--per TIME" }

Options is cli.Cli {
  latitude as "--lat DEGREES",
  longitude as "--lon DEGREES",
  decimals as "--decimals N",
  command as "COMMAND"
}

// The ways that a run can fail. Each one holds the message for the user.
type Failure = cannot_follow(Text) | bad_input(Text) | not_taken(Text) | perhaps_taken(Text)

table exit_code(failure: Failure) -> u8 {
  :cannot_follow(_) => 1
  :bad_input(_)     => 2
  :not_taken(_)     => 3
  :perhaps_taken(_) => 4
}

fn report_failure(failure: Failure) -> u8 {
  message = match failure {
    :cannot_follow(text) | :bad_input(text) | :not_taken(text) | :perhaps_taken(text) => text
  }

  io.report(exit_code(failure), "keyhole: {system.unquoted_line(message)}")
}

fn read_plan(file: Path, site: sky.Site, limits: Limits, decimals: Decimals) -> Plan {
  // The plan is the one for the file's track, this site and these options, with nothing changed.
  claim if succeeds {
    any io.read_text(path, _) returned text {
      path == file
        and result == fit.plan_within(sky.Pass.new(track.parse(text), site), limits, decimals)
    }
  }

  pass = sky.Pass.new(track.parse(io.read_text(file)), site) catch e {
    fail Failure.bad_input("can't use the track: {e}")
  }

  fit.plan_within(pass, limits, decimals) catch e { fail Failure.cannot_follow("{e}") }
}

fn print_plan(chosen: Plan) {
  // Each waypoint gets one row, in order.
  claim io.printed()
    == "{report.csv_header}\n".bytes
      + chosen.waypoints.flat_map(waypoint => "{report.csv_row(waypoint, chosen.decimals)}\n".bytes)

  Console.print(report.csv_header)
  for waypoint in chosen.waypoints { Console.print(report.csv_row(waypoint, chosen.decimals)) }
  io.print_error(report.summary(chosen))
}

fn failure_of(stopped: mount.Stopped, batch_count: Int) -> Failure {
  batch = "batch {stopped.accepted + 1} of {batch_count}"
  match stopped.outcome {
    :not_taken => :not_taken("{batch} wasn't accepted: {stopped.reason}")
    :unknown => :perhaps_taken(
      "{batch} may have been accepted, so check the controller before you send again: {stopped.reason}"
    )
  }
}

// Returns the exit code. It reports a failure itself, so that the news comes before any stay.
fn send_plan(chosen: Plan, controller: Controller, address: web.Site) -> u8 {
  // The whole plan is streamed, in batches that fit and under the controller's own limit.
  claim before mount.stream(_, limit, sent, decimals) {
    sent.flat_map(batch => batch) == chosen.waypoints
      and decimals == chosen.decimals
      and sent.all(batch => batch.size <= controller.batch_size)
      and limit.requests == controller.requests
      and limit.per == controller.per
  }

  // How the stream ended decides the exit code, whatever the stay.
  claim last mount.stream returned ending
    and result == match ending.stopped?.outcome {
      none => 0
      some(:not_taken) => 3
      some(:unknown) => 4
    }

  Console.print(report.summary(chosen))
  limit = pace.Limit { requests: controller.requests, per: controller.per }
  parts = batches.split(chosen.waypoints, controller.batch_size)

  // The stream reports its own failures, so the client needn't log them too.
  ending = with Http = client.new_pool(quiet: true) {
    mount.stream(address, limit, parts, chosen.decimals)
  }

  var code: u8 = 0
  if ending.stopped is some(stopped) { code = report_failure(failure_of(stopped, parts.size)) }
  pace.stay_for(ending.wait)
  code
}

fn controller_address(controller: Controller) -> web.Site {
  url = settings.parse_url(controller.url.setting())
    else fail Failure.bad_input("--mount must be an http or https URL")
  web.site(url) catch e { fail Failure.bad_input("--mount: {e}") }
}

// The plan was read for the track, the site, the limits and the places that the observer gave.
spec fn is_plan_for(options: Options, chosen: Plan) -> Bool {
  file = match options.command {
    :plan(named) | :send(named, _) => named
  }

  any read_plan(path, site, limits, decimals) returned planned {
    planned == chosen
      and path == file.path()
      and site.latitude == options.latitude
      and site.longitude == options.longitude
      and limits == options.limits
      and decimals == options.decimals
  }
}

fn run(options: Options) -> u8 {
  claim before print_plan(chosen) { is_plan_for(options, chosen) }
  claim before send_plan(chosen, controller, _) {
    is_plan_for(options, chosen)
      and options.command is :send(_, given)
      and identical(controller, given)
  }

  // Nothing that's printed or sent goes past a limit that the observer gave.
  claim before print_plan(chosen) { mount_limits.keeps(options.limits, chosen.waypoints) }
  claim before send_plan(chosen, _, _) { mount_limits.keeps(options.limits, chosen.waypoints) }

  // Every angle that's printed or sent has just the decimal places that the observer asked for.
  claim before print_plan(chosen) { plan.is_rounded_to(chosen, options.decimals) }
  claim before send_plan(chosen, _, _) { plan.is_rounded_to(chosen, options.decimals) }

  claim if succeeds {
    if options.command is :plan(_) {
      print_plan called and result == 0
    } else {
      send_plan returned result
    }
  }

  site = sky.Site { latitude: options.latitude, longitude: options.longitude }
  match options.command {
    :plan(file) => {
      print_plan(read_plan(file.path(), site, options.limits, options.decimals))
      0
    }
    :send(file, controller) => {
      address = controller_address(controller)
      chosen = read_plan(file.path(), site, options.limits, options.decimals)
      send_plan(chosen, controller, address)
    }
  }
}

fn main() -> u8 {
  claim before run(options) {
    any cli.read<Options>(_, _, _, _, _) returned given { identical(options, given) }
  }

  // Nothing is streamed twice.
  claim mount.stream.calls.size <= 1

  // What the exit code says about the controller is true. Without a run, 0 is for --help.
  claim if result == 0 { run returned 0 or cli.report returned 0 }
  claim if result == 1 or result == 2 { mount.stream never called }
  claim if result == 3 {
    any mount.stream(_, _, _, _) returned ending { ending.stopped?.outcome == :not_taken }
  }

  // No wait outlasts the run. Each is slept through, unless the limiter has given a turn since.
  claim after answers.requested_wait(_, _) returned some(wait) {
    wait.length <= 0s or rate_limit.wait_for_turn returned _ or Timer.sleep(wait.length) called
  }

  // Staying comes after every request and after the news, and the run alone decides the exit code.
  claim before mount.stream(_, _, _, _) { pace.stay_for never called }
  claim before pace.stay_for(_) {
    last mount.stream returned ending and (ending.stopped is none or io.report returned _)
  }

  claim every run(_) returned code { result == code }
  claim every run(_) failed failure { result == exit_code(failure) }

  options = cli.read<Options>("keyhole", reject_repeats: true) catch e { return cli.report(e) }
  run(options) catch failure { report_failure(failure) }
}
