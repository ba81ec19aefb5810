// The tests of when `keyhole send` calls the controller, and of what it says about that.
import time
import server/scenarios {
  CommandResult, FakeResponse, Peers, becomes_true, move_clock, run_command, start_command,
  write_file,
}
import ./fake_mount { FakeMount, answer_with_wait }
import ./main { late_lines, overhead_pass, printed_waypoints, vega_pass, vega_summary, with_tool }
import ./model

with scenarios, Peers = FakeMount {}

table DrawnStatus | code: Int {
  accepted        | 200
  refused         | 400
  too_many        | 429
  broken          | 500
  unavailable     | 503
}

data DrawnAnswer { status: DrawnStatus, wait_seconds: WaitSeconds? }
type WaitSeconds = Int where 0 <= it <= 5
type DrawnAnswers = List<DrawnAnswer> where it.size <= 6

fn DrawnAnswer.response(self) -> FakeResponse {
  seconds = @wait_seconds else return FakeResponse { status: @status.code }
  answer_with_wait(@status.code, "{seconds}")
}

// ## One run after another

test "one run straight after another keeps to the limit"
    with Peers = FakeMount { batch_size: 4, max_requests: 2 } {
  with_tool(() => {
    for _ in 0..3 {
      expect run_command(Peers.send_command(overhead_pass)).exit_code == 0
    }

    expect Peers.requests.size == 9
  })
}

test "however runs end, one straight after another never calls during a wait" (
  answers: DrawnAnswers,
) with Peers = FakeMount { batch_size: 4 } {
  Peers.script = answers.map(answer => answer.response())
  with_tool(() => {
    while Peers.requests.size <= answers.size { _ = run_command(Peers.send_command(vega_pass)) }

    for i, answer in answers {
      if answer.wait_seconds is some(seconds) { expect Peers.gap_after(i) >= 1s * seconds }
    }
  })
}

test "a run reports its outcome at once, and then stays for its last answer's wait" {
  (status, exit_code, progress, failure) = each(
    (200, 0, "Batch 1 of 1 accepted\n", ""),
    (400, 3, "", "keyhole: batch 1 of 1 wasn't accepted: the controller answered 400\n"),
    (
      500,
      4,
      "",
      "keyhole: batch 1 of 1 may have been accepted, so check the controller before you send again: the controller answered 500\n",
    ),
  )
  Peers.script = [answer_with_wait(status, "2")]
  with_tool(() => {
    tool = start_command(Peers.send_command(vega_pass))
    expect becomes_true(500ms, () => tool.stderr().contains("staying"))
    expect tool.stdout() == vega_summary + progress
    expect tool.stderr() == "{failure}keyhole: the controller asked for a wait, so staying for 2s\n"

    expect tool.wait_for_exit(3s) == exit_code and Peers.requests.size == 1
    expect 2s <= Peers.since_last_request() <= 2.1s
  })
}

test "a run exits at once if its last answer has no wait, or one of zero" {
  Peers.script = [each(FakeResponse {}, answer_with_wait(200, "0"))]
  with_tool(() => {
    expect run_command(Peers.send_command(vega_pass))
      == CommandResult { stdout: "{vega_summary}Batch 1 of 1 accepted\n" }
    expect Peers.requests.size == 1 and Peers.since_last_request() < 50ms
  })
}

test "a run doesn't stay for a wait that it has already kept"
    with Peers = FakeMount { batch_size: 4 } {
  Peers.script = [answer_with_wait(each(200, 429, 503), "2")]
  with_tool(() => {
    outcome = run_command(Peers.send_command(vega_pass))
    expect outcome.exit_code == 0 and not outcome.stderr.contains("staying")
    expect Peers.since_last_request() < 50ms
  })
}

// ## Reading a wait

test "each value in a list of waits or dates counts" {
  (status, date, retry_after, wait) = each(
    (429, "", "1, 3", 3s),
    (503, "", "3,1", 3s),
    (429, "", "soon, 2", 2s),
    (503, "Thu, 07 Jan 2027 12:00:00 GMT", "1, Thu, 07 Jan 2027 12:00:03 GMT, 2", 3s),
    (
      429,
      "Thu, 07 Jan 2027 12:00:02 GMT, Thu, 07 Jan 2027 12:00:00 GMT",
      "Thu, 07 Jan 2027 12:00:03 GMT",
      3s,
    ),
  )
  var answer = answer_with_wait(status, retry_after)
  if date != "" { answer.headers.push(("Date", date)) }
  Peers.script = [answer]
  with_tool(() => {
    expect run_command(Peers.send_command(vega_pass)) == CommandResult {
      stdout: "{vega_summary}Batch 1 of 1 accepted\n",
      stderr: "keyhole: the controller is busy, so waiting {wait}\n",
    }

    expect wait <= Peers.gap_after(0) <= wait + 50ms
  })
}

// The simulated clock starts just after 09:00.
test "a controller's clock that's an hour fast doesn't stretch a wait" {
  var answer = answer_with_wait(429, "Mon, 01 Mar 2027 10:00:02 GMT")
  answer.headers.push(("Date", "Mon, 01 Mar 2027 10:00:00 GMT"))
  Peers.script = [answer]
  with_tool(() => {
    expect run_command(Peers.send_command(vega_pass)).stderr
      == "keyhole: the controller is busy, so waiting 2s\n"
    expect 2s <= Peers.gap_after(0) <= 2050ms
  })
}

test "a run stays for 10 seconds if its last batch is accepted with a wait that can't be read" {
  Peers.script = [answer_with_wait(200, "soon")]
  with_tool(() => {
    outcome = run_command(Peers.send_command(vega_pass))
    expect outcome.exit_code == 0 and outcome.stdout == "{vega_summary}Batch 1 of 1 accepted\n"
    expect outcome.stderr.lines() == [
      "keyhole: couldn't read the wait in the controller's answer, so counting it as 10s",
      "keyhole: the controller asked for a wait, so staying for 10s",
    ]

    expect Peers.requests.size == 1 and 10s <= Peers.since_last_request() <= 10.1s
  })
}

test "a 429 waits 10 seconds if it has a Retry-After, but no value in it can be read"
    with Peers = FakeMount { batch_size: 3 } {
  (answer, wait) = each(
    (answer_with_wait(429, "3s"), 10s),
    (answer_with_wait(429, "Mon, 01 Mar 2027 09:00:06 +0000"), 10s),
    (answer_with_wait(429, "3s, 2"), 2s),
    (FakeResponse { status: 429 }, 1s),
  )
  Peers.script = [answer]
  with_tool(() => {
    outcome = run_command(Peers.send_command(vega_pass))
    expect outcome.exit_code == 0 and Peers.requests.size == 4
    expect wait <= Peers.gap_after(0) <= wait + 50ms
    expect outcome.stderr.count("couldn't read the wait") == if wait == 10s { 1 } else { 0 }
  })
}

test "a 503 whose wait can't be read stops the run, which then stays for 10 seconds"
    with Peers = FakeMount { batch_size: 3 } {
  Peers.script = [answer_with_wait(503, each("soon", "soon, later"))]
  with_tool(() => {
    tool = start_command(Peers.send_command(vega_pass))
    expect becomes_true(500ms, () => tool.stderr().contains("staying"))
    expect tool.stderr().lines() == [
      "keyhole: couldn't read the wait in the controller's answer, so counting it as 10s",
      "keyhole: batch 1 of 3 wasn't accepted: the controller answered 503",
      "keyhole: the controller asked for a wait, so staying for 10s",
    ]

    expect tool.wait_for_exit(11s) == 3 and Peers.requests.size == 1
    expect 10s <= Peers.since_last_request() <= 10.1s
  })
}

// ## Late batches

fn set_clock(to: Str) {
  move_clock((time.parse(to) else panic("not a time")) - Clock.now())
}

// Batch 2 begins with 04:14:33.856, but the waypoint before it is at 04:12:01.280.
test "a batch is late if the mount should already have set off for it"
    with Peers = FakeMount { batch_size: 3 } {
  (now, late) = each(("2027-07-15T02:00:00Z", ""), ("2027-07-15T04:14:00Z", late_lines([1, 2], 3)))
  with_tool(() => {
    set_clock(now)
    progress = "Batch 1 of 3 accepted\nBatch 2 of 3 accepted\nBatch 3 of 3 accepted\n"
    expect run_command(Peers.send_command(vega_pass))
      == CommandResult { stdout: vega_summary + progress, stderr: late }
    expect run_command("plan {vega_pass}").stderr == vega_summary
  })
}

// An answer that takes a while, and may put the batch off or ask for a wait after it.
data SlowAnswer { is_put_off: Bool, delay_tenths: Tenths, wait_seconds: WaitSeconds }
type Tenths = Int where 0 <= it <= 50
type SlowAnswers = List<SlowAnswer> where it.size <= 6
type SmallBatch = Int where 1 <= it <= 4
type LeadSeconds = Int where -30 <= it <= 10

fn SlowAnswer.response(self) -> FakeResponse {
  status = if @is_put_off { 429 } else { 200 }
  FakeResponse { ..answer_with_wait(status, "{@wait_seconds}"), delay_ms: 100 * @delay_tenths }
}

test "every batch that's accepted late is reported, and no other is" (
  answers: SlowAnswers,
  batch_size: SmallBatch,
  lead_seconds: LeadSeconds,
) with Peers = FakeMount { max_requests: 1, per: 2s } {
  Peers.batch_size = batch_size
  Peers.script = answers.map(answer => answer.response())
  with_tool(() => {
    // This is a satellite's pass of 30 seconds, wherever the sky has turned to.
    start = Moment.from_seconds(Clock.now().seconds() + lead_seconds)
    overhead_deg =
      (model.meridian + F64(start.ms() - model.noon_ms) / 239_344.696_6).floor_mod(360.0)
    write_file(
      "pass.csv",
      "time,ra_deg,dec_deg\n{start},{overhead_deg},25\n{start + 30s},{overhead_deg},55\n",
    )

    pass = "pass.csv --lat 40 --lon 1"
    waypoints = printed_waypoints(run_command("plan {pass}").stdout)
    outcome = run_command(Peers.send_command(pass))
    batch_count = waypoints.size.ceil_div(batch_size)
    expect outcome.exit_code == 0 and Peers.accepted().size == batch_count > 1

    for i, request in Peers.accepted() {
      set_off_at = Moment.from_ms(waypoints[max(i * batch_size - 1, 0)].time_ms)
      reports = outcome.stderr.count(late_lines([i + 1], batch_count))

      // The answer takes a few milliseconds to get back.
      if request.answered_at > set_off_at { expect reports == 1 }
      if request.answered_at + 10ms <= set_off_at { expect reports == 0 }
    }
  })
}

// ## Announcing pauses

fn wait_line(wait: Duration) -> Text {
  "keyhole: the controller asked for a wait, so waiting {wait}\n"
}

fn spacing_line(spacing: Duration) -> Text {
  "keyhole: keeping to the controller's limit, so waiting {spacing} before each request\n"
}

test "a wait that comes with an acceptance is announced as it begins"
    with Peers = FakeMount { batch_size: 3 } {
  Peers.script = [answer_with_wait(200, "30")]
  with_tool(() => {
    tool = start_command(Peers.send_command(vega_pass))
    expect becomes_true(500ms, () => tool.stderr() == wait_line(30s))
    expect tool.wait_for_exit(31s) == 0 and tool.stderr() == wait_line(30s)
    expect Peers.gap_after(0) >= 30s
  })
}

test "each answer's lines come in order, and only the last one's wait is a stay"
    with Peers = FakeMount { batch_size: 4 } {
  Peers.script = [
    answer_with_wait(200, "soon"),
    answer_with_wait(429, "0"),
    answer_with_wait(503, "2"),
    answer_with_wait(200, "3"),
  ]
  with_tool(() => {
    set_clock("2027-07-16T00:00:00Z")
    outcome = run_command(Peers.send_command(vega_pass))
    expect outcome.exit_code == 0
      and outcome.stderr.lines() == [
        "keyhole: couldn't read the wait in the controller's answer, so counting it as 10s",
        "keyhole: batch 1 of 2 was late, so the mount may be off the target",
        "keyhole: the controller asked for a wait, so waiting 10s",
        "keyhole: the controller is busy, so waiting 0s",
        "keyhole: the controller is busy, so waiting 2s",
        "keyhole: batch 2 of 2 was late, so the mount may be off the target",
        "keyhole: the controller asked for a wait, so staying for 3s",
      ]
  })
}

test "a spacing of 5 seconds or more is announced once, before the first request"
    with Peers = FakeMount { batch_size: 3, max_requests: 1 } {
  (per, announced) = each((4s, ""), (5s, spacing_line(5s)), (1h, spacing_line(1h)))
  Peers.per = per
  with_tool(() => {
    began = Clock.monotonic()
    tool = start_command(Peers.send_command(vega_pass))
    expect becomes_true(500ms, () => tool.stdout() == vega_summary and tool.stderr() == announced)
    expect tool.wait_for_exit(per * 4) == 0 and tool.stderr() == announced
    expect Peers.requests[0].arrived_at - began >= per
  })
}

type PerSeconds = Int where 1 <= it <= 16
type FewRequests = Int where 1 <= it <= 3

test "whatever the answers, each wait and a long spacing get one line as they begin" (
  answers: DrawnAnswers,
  requests: FewRequests,
  per_seconds: PerSeconds,
) with Peers = FakeMount { batch_size: 3 } {
  Peers.script = answers.map(answer => answer.response())
  per = 1s * per_seconds
  Peers.max_requests = requests
  Peers.per = per
  with_tool(() => {
    tool = start_command(Peers.send_command(vega_pass))
    scenarios.wait(100ms)
    expect tool.stderr().lines().size == if per >= 5s * requests { 1 } else { 0 }

    for i, answer in answers {
      if tool.exit_code() is not none or tool.stderr().contains("staying") { break }

      said = tool.stderr().size

      // Requests can be a third of a second apart, and `becomes_true` may look less often than
      // that.
      while Peers.requests.size <= i {
        expect tool.exit_code() is none
        scenarios.wait(200ms)
      }

      scenarios.wait(20ms)
      expect Peers.requests.size == i + 1
      lines = tool.stderr()[said..]
        .lines()
        .filter(line => line.contains(", so waiting") or line.contains(", so staying"))

      seconds = answer.wait_seconds else if answer.status is :too_many { per_seconds } else { 0 }
      if seconds > 0 {
        expect lines.size == 1 and lines[0].ends_with(" {1s * seconds}")
      } else if answer.status is :accepted {
        expect lines.is_empty()
      }
    }

    _ = tool.wait_for_exit(2m)
    expect tool.stderr().count("before each request") <= 1
  })
}
