// Reads the wait that an answer names, from its Retry-After and Date headers.
import time
import web

// Splits a header at its commas, apart from those that are inside a date.
fn split_list(list: [u8], now: Moment) -> List<List<u8>> {
  var values = List<List<u8>>()
  for part in list.split(',') {
    if edit values.last() is some(previous) {
      joined = concat([previous, ",", part.trim_end()])
      if time.parse_http(joined, now) is not none {
        previous = joined
        continue
      }
    }

    values.push(copy part.trim())
  }

  values
}

// A proxy may join the headers that share a name into one list. They're read as bytes, since
// `Headers.all` would drop a whole list for one value that isn't UTF-8.
fn header_values(response: web.Response, name: Str, now: Moment) -> List<List<u8>> {
  response.headers.raw().flat_map(((header, list)) => {
    if header.equals_no_case_ascii(name) { split_list(list, now) } else { [] }
  })
}

// When the controller answered, by its own clock, or by ours if it doesn't say. Of several dates,
// the earliest gives the longest wait.
fn answered_at(response: web.Response, now: Moment) -> Moment {
  dates = header_values(response, "date", now).filter_map(date => time.parse_http(date, now))
  dates.min() else now
}

// The longest wait that can be read in an answer.
pub fn named_wait(response: web.Response) -> Duration? {
  now = answered_at(response, Clock.now())
  header_values(response, "retry-after", now)
    .filter_map(value => time.parse_retry_after(value, now, limit: forever))
    .max()
}
