// These tests play the controller byte by byte, on a simulated network and clock.
import client
import fake_net
import json { Json }
import test_peers { Step, response_steps, with_peers }
import time

with fake_net, Http = client.new_pool(quiet: true)

data Arrival { at_ms: Int, message: Text }
data Session { arrivals: List<Arrival>, stopped: Stopped?, length_ms: Int, wait: Wait? }

const two_a_second = Limit { requests: 2, per: 1s }

// The one waypoint in each batch has the batch's position as its time.
fn numbered_batches(count: Int) -> List<List<Waypoint>> {
  List.filled_by(count, i => [Waypoint { time_ms: i, azimuth_deg: -1.5, altitude_deg: 89.000_001 }])
}

data Numbered { time_ms: Int }
Numbered is Json

fn Session.batch_numbers(self) -> List<Int> {
  @arrivals.map(arrival => {
    (_, some(body)) = arrival.message.cut_text("\r\n\r\n") else panic("there's no body")
    json.parse(body).at("waypoints").decode<List<Numbered>>()[0].time_ms
  })
}

fn Session.gap_ms(self, i: Int) -> Int { @arrivals[i].at_ms - @arrivals[i - 1].at_ms }

// Streams `count` batches to a controller that answers from `script`, and accepts once that's used.
fn play(
  count: Int,
  script: [List<Step>],
  limit: Limit = two_a_second,
  server: test_peers.Server = test_peers.Server { port: 80 },
) -> Session {
  site = web.site("http://mount:80")
  var arrivals = List<Arrival>()
  run = with_peers(
    100h,
    [server],
    [],
    (event, received) => {
      message = test_peers.read_http_message(edit received) else return []
      arrivals.push(Arrival { at_ms: event.at_ms, message })
      script.get(arrivals.size - 1) else response_steps(0, 200, "")
    },
    () => {
      start = Clock.monotonic()
      Ending { stopped, wait } = stream(site, limit, numbered_batches(count), 6)
      Session { arrivals: [], stopped, length_ms: (Clock.monotonic() - start).ms(), wait }
    },
  )
  expect run.unfinished_steps.is_empty()
  Session { ..run.result else panic("the stream never ended"), arrivals }
}

// Sends these very bytes, and closes the connection.
fn raw_answer(bytes: [u8]) -> List<Step> {
  [Step { action: :send(bytes) }, Step { action: :close }]
}

// A whole answer that has these lines as its headers, and no body.
fn answer_with(status: Int, headers: [Text]) -> List<Step> {
  lines = headers.map(header => "{header}\r\n").join("")
  raw_answer("HTTP/1.1 {status} X\r\n{lines}content-length: 0\r\n\r\n")
}

// ## Acceptances and refusals

test "a batch is posted as JSON" {
  message = play(1, []).arrivals[0].message
  expect message.starts_with("POST /waypoints HTTP/1.1\r\n")
  expect message.lower_ascii().contains("content-type: application/json")
  expect message.ends_with(
    `{"waypoints":[{"time_ms":0,"azimuth_deg":-1.500000,"altitude_deg":89.000001}]}`
  )
}

test "batches arrive in order, as fast as the limit allows and no faster" {
  requests = each(1, 3, 7)
  session = play(20, [], Limit { requests, per: 1s })
  expect session.stopped is none and session.batch_numbers() == List.filled_by(20, i => i)
  expect session.arrivals[0].at_ms * requests >= 1000
  for i in 1..20 { expect 1000 <= session.gap_ms(i) * requests <= 1150 }
}

test "a request that's slow to arrive doesn't bunch up with the next" {
  server = test_peers.Server { port: 80, dials: [:delay(3000), :delay(0)] }
  session = play(3, [], server: server)
  expect session.arrivals[0].at_ms >= 3500
  expect session.gap_ms(1) >= 500 and session.gap_ms(2) >= 500
}

test "a refusal stops the stream, and gives the controller's reason" {
  session = play(3, [response_steps(5, 202, ""), response_steps(5, 422, "below the horizon")])
  expect session.batch_numbers() == [0, 1]
  expect session.stopped == Stopped {
    accepted: 1,
    outcome: :not_taken,
    reason: "the controller answered 422 below the horizon",
  }
}

test "a batch that may have been taken is never sent again" {
  answer = each(
    response_steps(5, 500, ""),
    response_steps(5, 503, ""),
    response_steps(5, 302, ""),
    [Step { action: :close }],
    [Step { action: :reset }],
    [test_peers.send(0, "not HTTP\r\n\r\n")],
    [],
  )
  session = play(3, [response_steps(5, 200, ""), answer])
  expect session.batch_numbers() == [0, 1]
  expect session.stopped is some(Stopped { accepted: 1, outcome: :unknown, .. })
}

test "a stream that stops late counts every batch before it" {
  session = play(9, List.filled(6, response_steps(0, 200, "")) + [response_steps(0, 409, "")])
  expect session.stopped is some(Stopped { accepted: 6, outcome: :not_taken, .. })
}

test "any 2xx accepts a batch" {
  session = play(2, [response_steps(0, each(200, 201, 202, 204, 299), "")])
  expect session.stopped is none and session.batch_numbers() == [0, 1]
}

test "a 2xx accepts a batch even if its body is too long or breaks off" {
  answer = each(
    response_steps(0, 200, "x".repeat(100_000)),
    raw_answer("HTTP/1.1 200 OK\r\ncontent-length: 50\r\n\r\nab"),
  )
  session = play(2, [answer])
  expect session.stopped is none and session.batch_numbers() == [0, 1]
}

// Streams one batch, far larger than the network's buffers, to a controller that answers with these
// steps as soon as the request starts to arrive.
fn play_hasty(answer: [Step]) -> Stopped? {
  site = web.site("http://mount:80")
  batch = numbered_batches(20_000).flat_map(one => one)
  var has_answered = false
  run = with_peers(
    1h,
    [test_peers.Server { port: 80 }],
    [],
    (event, _received) => {
      if event.kind is not :bytes or replace(edit has_answered, true) { return [] }
      copy answer
    },
    () => stream(site, two_a_second, [batch], 6),
  )
  (run.result else panic("the stream never ended")).stopped
}

const hasty_ok = test_peers.send(0, "HTTP/1.1 200 OK\r\ncontent-length: 0\r\n\r\n")

test "a 2xx doesn't accept a batch that the controller stopped reading" {
  stop_reading = Step { action: :limit_reads(limit: 0, every: 1000) }
  expect play_hasty([stop_reading, hasty_ok]) == Stopped {
    accepted: 0,
    outcome: :unknown,
    reason: "the controller answered 200, and didn't read the whole batch",
  }

  // Closing with bytes unread resets the connection, which loses the answer too.
  expect play_hasty([stop_reading, hasty_ok, Step { after_ms: 50, action: :close }])
    is some(Stopped { accepted: 0, outcome: :unknown, .. })
}

test "a 2xx that comes early accepts a batch that the controller goes on to read" {
  read_slowly = Step { action: :limit_reads(limit: 50_000, every: 100) }
  expect play_hasty([read_slowly, hasty_ok]) is none
}

test "a redirect isn't followed" {
  status = each(301, 302, 303, 307, 308)
  session = play(2, [answer_with(status, ["location: /waypoints/new"])])
  expect session.arrivals.size == 1
  expect session.stopped is some(Stopped { accepted: 0, outcome: :unknown, .. })
}

test "a request times out after 10 seconds, and no sooner" {
  expect play(1, [response_steps(9900, 200, "")]).stopped is none

  silent = play(1, [[]])
  expect silent.stopped is some(Stopped { accepted: 0, outcome: :unknown, .. })
  expect 9950 <= silent.length_ms - silent.arrivals[0].at_ms <= 10_050
}

// ## Waits

fn asks_to_wait(status: Int, retry_after: Str) -> List<Step> {
  answer_with(status, ["retry-after: {retry_after}"])
}

test "a batch that's put off is sent again after the wait, however long that is" {
  seconds = each(7, 200_000)
  session = play(2, [asks_to_wait(each(429, 503), "{seconds}")])
  expect session.stopped is none and session.batch_numbers() == [0, 0, 1]
  expect 0 <= session.gap_ms(1) - seconds * 1000 <= 50
  expect 500 <= session.gap_ms(2) <= 600
}

test "a wait that comes with an acceptance holds back the next batch" {
  session = play(2, [asks_to_wait(200, "7")])
  expect session.batch_numbers() == [0, 1] and session.gap_ms(1) >= 7000
}

// The simulated clock starts just after 09:00.
test "a wait may be given as a date" {
  session = play(1, [asks_to_wait(429, "Mon, 01 Mar 2027 09:10:00 GMT")])
  expect session.batch_numbers() == [0, 0] and 590_000 <= session.gap_ms(1) <= 601_000
}

fn asks_to_wait_until(until: Str, its_dates: [Text]) -> List<Step> {
  answer_with(429, ["retry-after: {until}"] + its_dates.map(date => "date: {date}"))
}

test "a wait until a date lasts until the controller's clock gets there, if that's behind" {
  hour = each("Mon, 01 Mar 2027 08", "Thu, 01 Jan 1970 00")
  session = play(1, [asks_to_wait_until("{hour}:10:00 GMT", ["{hour}:00:00 GMT"])])
  expect session.batch_numbers() == [0, 0] and 600_000 <= session.gap_ms(1) <= 600_050
}

test "a wait until a date ends when the controller's clock gets there, if that's ahead" {
  session = play(1, [
    asks_to_wait_until("Mon, 01 Mar 2027 09:10:00 GMT", ["Mon, 01 Mar 2027 09:09:00 GMT"]),
  ])
  expect session.batch_numbers() == [0, 0] and 60_000 <= session.gap_ms(1) <= 60_050
}

test "a controller's clock that's unreadable doesn't shorten a wait" {
  session = play(1, [asks_to_wait_until("Mon, 01 Mar 2027 09:10:00 GMT", ["today"])])
  expect session.batch_numbers() == [0, 0] and 590_000 <= session.gap_ms(1) <= 601_000
}

test "an answer that names two waits is held to the longer" {
  first = each("1", "soon")
  session = play(1, [answer_with(each(429, 503), ["retry-after: {first}", "retry-after: 30"])])
  expect session.batch_numbers() == [0, 0] and 30_000 <= session.gap_ms(1) <= 30_050
}

test "an answer that has two dates waits for the clock that's further behind" {
  dates: List<Text> = ["Mon, 01 Mar 2027 09:00:00 GMT", "Mon, 01 Mar 2027 08:00:00 GMT"]
  session = play(1, [asks_to_wait_until("Mon, 01 Mar 2027 08:10:00 GMT", dates)])
  expect session.batch_numbers() == [0, 0] and 600_000 <= session.gap_ms(1) <= 600_050
}

test "a byte that isn't text doesn't hide the rest of a list" {
  head = concat(["HTTP/1.1 429 X\r\nretry-after: ", [0xff], ", 30\r\ncontent-length: 0\r\n\r\n"])
  session = play(1, [raw_answer(head)])
  expect 30_000 <= session.gap_ms(1) <= 30_050
}

test "a wait is heard even if its header comes well after the status" {
  slow = [
    test_peers.send(0, "HTTP/1.1 429 X\r\n"),
    test_peers.send(900, "retry-after: 30\r\ncontent-length: 0\r\n\r\n"),
    Step { action: :close },
  ]
  expect play(1, [slow]).gap_ms(1) >= 30_900
}

test "a 429 whose wait is missing or can't be read waits for a period that's over 10 seconds" {
  broken_off = raw_answer("HTTP/1.1 429 X\r\nretry-after: 3")
  answer = each(response_steps(0, 429, ""), asks_to_wait(429, "soon"), broken_off)
  session = play(1, [answer], Limit { requests: 100, per: 60s })
  expect session.batch_numbers() == [0, 0] and 60_000 <= session.gap_ms(1) <= 60_050
}

test "a wait of nothing doesn't lift the limit, even if the request was slow to arrive" {
  server = test_peers.Server { port: 80, dials: [:delay(3000), :delay(0)] }
  session = play(2, [asks_to_wait(each(200, 429, 503), "0")], server: server)
  expect session.stopped is none and session.gap_ms(1) >= 500
}

test "only a 429, or a 503 with a usable wait, puts a batch off" {
  session = play(1, [each(asks_to_wait(503, "soon"), asks_to_wait(507, "1"))])
  expect session.batch_numbers() == [0]
  expect session.stopped is some(Stopped { accepted: 0, outcome: :not_taken, .. })
}

test "a refusal is final even if it names a wait" {
  session = play(1, [asks_to_wait(400, "1")])
  expect session.batch_numbers() == [0]
  expect session.stopped is some(Stopped { accepted: 0, outcome: :not_taken, .. })
}

// The three ways to write an HTTP date.
type DateForm = usual | long_weekday | no_comma

// The hour that an answer's dates are in, on a Monday. Our clock starts just after 09:00.
table Hour     | start: Str {
  years_behind | "2000-01-03T00:00:00Z"
  behind       | "2027-03-01T08:00:00Z"
  ours         | "2027-03-01T09:00:00Z"
  ahead        | "2027-03-01T10:00:00Z"
}

data Date { seconds: u8, form: DateForm }

fn Date.moment(self, hour: Hour) -> Moment {
  (time.parse(hour.start) else panic("not a time")) + 1s * Int(@seconds)
}

fn Date.text(self, hour: Hour) -> Text {
  usual = time.format_http(@moment(hour))
  [_, day, month, year, clock, _] = usual.words().list() else panic("not a date")
  match @form {
    :usual => usual
    :long_weekday => "Monday, {day}-{month}-{year[2..]} {clock} GMT"
    :no_comma => "Mon {month} {day.trim_prefix("0").pad_start(2)} {clock} {year}"
  }
}

table Unreadable | text: Str {
  word           | "soon"
  empty          | ""
  weekday        | "Sat"
  other_zone     | "Sat, 01 Jan 2000 01:00:00 EST"
}

type Value =
  | wait_for(u8)
  | wait_until(Date)
  | date(Date)
  | unreadable_wait(Unreadable)
  | unreadable_date(Unreadable)

fn Value.header(self, hour: Hour) -> (Text, Text) {
  match self {
    :wait_for(seconds) => ("Retry-After", "{seconds}")
    :wait_until(date) => ("retry-after", date.text(hour))
    :date(date) => ("Date", date.text(hour))
    :unreadable_wait(junk) => ("retry-after", junk.text)
    :unreadable_date(junk) => ("date", junk.text)
  }
}

table Comma | text: Str {
  usual     | ", "
  tight     | ","
  padded    | " \t, \t"
}

// With a comma, a value is joined to the latest header of its name, if there is one.
data Listed { value: Value, comma: Comma? }
type ListedValues = List<Listed> where it.size <= 8

fn header_lines(values: [Listed], hour: Hour) -> List<Text> {
  var lines = List<Text>()
  for listed in values {
    (name, text) = listed.value.header(hour)
    if listed.comma is some(comma)
        and lines.find_last_where(line => line.lower_ascii().starts_with(name.lower_ascii()))
          is some(at) {
      lines[at].add("{comma.text}{text}")
    } else {
      lines.push("{name}: {text}")
    }
  }

  lines
}

test "the next request comes as soon as every wait is over, by the answer's clocks or else ours" (
  values: ListedValues,
  hour: Hour,
) {
  answer = answer_with(each(200, 429), header_lines(values, hour))
  began = Clock.now()
  session = play(2, [answer], Limit { requests: 1, per: 1s })

  var clocks = List<Moment>()
  for listed in values {
    if listed.value is :date(date) { clocks.push(date.moment(hour)) }
  }

  if clocks.is_empty() { clocks.push(began + 1ms * session.arrivals[0].at_ms) }

  var longest = 1s
  for listed in values {
    if listed.value is :wait_for(seconds) { longest = max(longest, 1s * Int(seconds)) }
    if listed.value is :wait_until(end) {
      for clock in clocks { longest = max(longest, end.moment(hour) - clock) }
    }
  }

  if values.any(listed => listed.value is :unreadable_wait(_))
      and not values.any(listed => listed.value is :wait_for(_) | :wait_until(_)) {
    longest = 10s
  }

  expect session.stopped is none and 0 <= session.gap_ms(1) - longest.ms() <= 150
}

// How an answer's head ends, and whether the client can then read any of its headers.
table HeadEnd   | text: Str                             | hides_all: Bool {
  with_length   | "content-length: 0\r\n\r\n"           | false
  with_nothing  | "\r\n"                                | false
  chunked       | "transfer-encoding: chunked\r\n\r\n0\r\n\r\n" | false
  gzipped       | "transfer-encoding: gzip, chunked\r\n\r\n0\r\n\r\n" | true
  identity      | "transfer-encoding: identity\r\n\r\n" | true
  chunked_twice | "transfer-encoding: chunked, chunked\r\n\r\n0\r\n\r\n" | true
  two_encodings | "transfer-encoding: chunked\r\ntransfer-encoding: chunked\r\n\r\n0\r\n\r\n" | true
  bad_length    | "content-length: x\r\n\r\n"           | true
  broken_off    | ""                                    | true
  too_many      | many_headers                          | true
  too_large     | large_header                          | true
}

const many_headers: Text = "a: b\r\n".repeat(1100) + "\r\n"
const large_header: Text = "a: {"b".repeat(300_000)}\r\n\r\n"

table RetryAfter | header: [u8]             | wait: Duration? {
  absent         | ""                       | none
  zero           | "retry-after: 0\r\n"     | 0s
  long           | "Retry-After: 30\r\n"    | 30s
  half_readable  | "retry-after: 3s, 2\r\n" | 2s
  with_unit      | "RETRY-AFTER: 3s\r\n"    | none
  other_zone     | "retry-after: Mon, 01 Mar 2027 09:00:06 +0000\r\n" | none
  empty          | "retry-after:\r\n"       | none
  not_text       | not_text_header          | none
}

const not_text_header: List<u8> = concat(["retry-after: ", [0xff], "\r\n"])

test "every kind of answer gets its wait, or 10 seconds if that can't be read" {
  status = each(200, 400, 429, 500, 503)
  (retry_after, ending) = (each(RetryAfter.all), each(HeadEnd.all))
  per = if status == 429 { each(1s, 60s) } else { 60s }
  head = concat(["HTTP/1.1 {status} X\r\n", retry_after.header, ending.text])
  session = play(2, [raw_answer(head)], Limit { requests: 1000, per })

  has_retry_after = retry_after is not :absent and not ending.hides_all
  has_no_header = ending.hides_all or (retry_after is :absent and ending is :with_nothing)
  named = if has_retry_after { retry_after.wait } else { none }
  guessed = if has_retry_after or (has_no_header and status is 429 | 503) { 10s } else { 0s }
  wait = named else if status == 429 { max(guessed, per) } else { guessed }

  is_put_off = status == 429 or (status == 503 and named is not none)
  if status == 200 or is_put_off {
    expect session.stopped is none
    expect session.batch_numbers() == if is_put_off { [0, 0, 1] } else { [0, 1] }
    expect 0 <= session.gap_ms(1) - wait.ms() <= 150
  } else {
    is_refused = status == 400 or (status == 503 and has_retry_after)
    expect session.stopped?.outcome == if is_refused { :not_taken } else { :unknown }
    expect session.batch_numbers() == [0] and (session.wait?.length else 0s) == wait
  }
}

data Reply { wait_seconds: WaitSeconds?, delay_ms: u8 }
type WaitSeconds = Int where 0 <= it <= 3
type Replies = List<Reply> where it.size <= 24
type FewRequests = Int where 1 <= it <= 5

test "whatever waits are asked for, each batch is accepted once and the limit is kept" (
  replies: Replies,
  requests: FewRequests,
) {
  script = replies.map(reply => {
    var steps = if reply.wait_seconds is some(seconds) {
      asks_to_wait(429, "{seconds}")
    } else {
      response_steps(0, 200, "")
    }

    steps[0].after_ms = Int(reply.delay_ms)
    steps
  })

  session = play(8, script, Limit { requests, per: 2s })
  expect session.stopped is none

  var accepted = List<Int>()
  for i, number in session.batch_numbers() {
    if replies.get(i)?.wait_seconds is some(seconds) {
      expect session.gap_ms(i + 1) >= Int(replies[i].delay_ms) + seconds * 1000
    } else {
      accepted.push(number)
    }

    if i >= requests {
      expect session.arrivals[i].at_ms - session.arrivals[i - requests].at_ms > 2000
    }
  }

  expect accepted == [0, 1, 2, 3, 4, 5, 6, 7]
}

// ## Failures to connect

test "a controller that starts late is tried again, and one that never starts is given up" {
  late = play(2, [], server: test_peers.Server { port: 80, opens_at_ms: 15_000 })
  expect late.stopped is none and late.batch_numbers() == [0, 1]

  absent = play(2, [], server: test_peers.Server { port: 80, opens_at_ms: 16_000 })
  expect absent.arrivals.is_empty()
  expect absent.stopped is some(Stopped { accepted: 0, outcome: :not_taken, .. })
}

fn refusals(count: Int) -> List<fake_net.ConnectOutcome> {
  List.filled(count, :refused(:not_listening))
}

test "a failure to connect is tried again after 1, 2, 4 and 8 seconds" {
  (count, waited_ms) = each((1, 1000), (2, 3000), (3, 7000), (4, 15_000))
  session =
    play(1, [], server: test_peers.Server { port: 80, dials: refusals(count) + [:delay(0)] })
  expect session.stopped is none and 0 <= session.arrivals[0].at_ms - (500 + waited_ms) <= 50
}

test "the count of failures to connect starts again once the controller has answered" {
  answer = each(asks_to_wait(429, "1"), asks_to_wait(503, "1"), asks_to_wait(200, "1"))
  before_answer = refusals(4) + [:delay(0)]

  four =
    play(2, [answer], server: test_peers.Server { port: 80, dials: before_answer + before_answer })
  expect four.stopped is none and 16_000 <= four.gap_ms(1) <= 16_050

  five = play(2, [answer], server: test_peers.Server {
    port: 80,
    dials: before_answer + refusals(1) + before_answer,
  })

  expect five.arrivals.size == 1 and five.stopped is some(Stopped { outcome: :not_taken, .. })
}

test "a failure that won't pass by itself isn't tried again" {
  var http = web.FakeHttp {
    replies: [each(:not_sent(:denied), :not_sent(:tls_mismatch)), web.reply(200)],
  }

  with Http = edit http {
    ending = stream(web.site("http://mount"), two_a_second, numbered_batches(1), 6)
    expect ending.stopped is some(Stopped { accepted: 0, outcome: :not_taken, .. })
  }

  expect http.sent.size == 1
}
