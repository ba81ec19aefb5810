// The controller that `send` talks to in main's tests.
import json { Json }
import server/scenarios { FakeResponse, PeerRequest, Peers, peer_address }
import ./interpolation { Degrees, Waypoint }

pub data Request {
  body: Text,
  waypoints: List<Waypoint>,
  is_accepted: Bool,
  arrived_at: MonotonicTime,
  answered_at: Moment,  // by the clock of the program's machine
}

// It answers from `script`, and accepts once that's used. It notes every request, and fails the
// test if one goes to the wrong place or breaks its limits.
pub shared type FakeMount {
  pub path: Text = "/api",
  pub batch_size: Int = 100,
  pub max_requests: Int = 10,
  pub per: Duration = 1s,
  pub script: List<FakeResponse> = [],
  pub requests: List<Request> = [],
}

data Received { time_ms: Int, azimuth_deg: Degrees, altitude_deg: Degrees }
Received is Json

fn waypoints_in(body: Str) -> List<Waypoint> {
  batch = json.parse(body).at("waypoints").decode<List<Received>>() catch _ {
    panic("the body isn't a batch")
  }

  batch.map(got => Waypoint {
    time_ms: got.time_ms,
    azimuth_deg: got.azimuth_deg,
    altitude_deg: got.altitude_deg,
  })
}

pub FakeMount is Peers {
  fn respond(edit self, request: PeerRequest) -> FakeResponse {
    expect request.route.join("/") == "POST{@path}/waypoints"
    waypoints = waypoints_in(request.body)
    expect 1 <= waypoints.size <= @batch_size

    now = Clock.monotonic()  // A simulation may set the date back.
    expect @requests.count(earlier => now - earlier.arrived_at <= @per) < @max_requests

    answer = @script.get(@requests.size) else FakeResponse { status: 202 }
    @requests.push(Request {
      body: request.body,
      waypoints,
      is_accepted: 200 <= answer.status <= 299,
      arrived_at: now,
      answered_at: Clock.now() + 1ms * answer.delay_ms,
    })

    answer
  }
}

// The command that sends to this controller under its limits. `arguments` name a track and a site.
pub fn FakeMount.send_command(self, arguments: Str) -> Text {
  limits = "--batch-size {@batch_size} --requests {@max_requests} --per {@per}"
  "send {arguments} --mount {peer_address("mount")}{@path} {limits}"
}

pub fn FakeMount.accepted(self) -> List<Request> {
  @requests.filter(request => request.is_accepted)
}

pub fn FakeMount.waypoints(self) -> List<Waypoint> {
  @accepted().flat_map(request => request.waypoints)
}

pub fn FakeMount.bodies(self) -> List<Text> { @requests.map(request => request.body) }

// The time from request `i` to the next.
pub fn FakeMount.gap_after(self, i: Int) -> Duration {
  @requests[i + 1].arrived_at - @requests[i].arrived_at
}

pub fn FakeMount.since_last_request(self) -> Duration {
  Clock.monotonic() - @requests[@requests.size - 1].arrived_at
}

pub fn answer_with_wait(status: Int, retry_after: Str) -> FakeResponse {
  FakeResponse { status, headers: [("Retry-After", retry_after)], body: "" }
}
