// A target's track: where it is among the stars at a series of times.
import csv
import time

pub type RightAscension = F64 where 0.0 <= it <= 360.0, "must be 0 to 360 degrees"
pub type Declination = F64 where -90.0 <= it <= 90.0, "must be -90 to 90 degrees"

// Milliseconds since the start of 1970, in UTC. The range is that of a Moment.
pub type UnixMs = Int where -576_460_752_303_424 <= it <= 576_460_752_303_423

pub data Point { time_ms: UnixMs, right_ascension: RightAscension, declination: Declination }

pub type Track { pub readonly points: List<Point> }
  claim @points.size >= 2
  claim every i in 1..@points.size { @points[i - 1].time_ms < @points[i].time_ms }

pub type Invalid = too_short | out_of_order(UnixMs) | finer_than_ms(line: Int)

pub Invalid is Shown {
  fn text(self) -> LogLine {
    match self {
      :too_short => "a track needs at least two points"
      :out_of_order(ms) => "the point at {Moment.from_ms(ms)} isn't later than the one before it"
      :finer_than_ms(line) => "line {line}: the time isn't a whole number of milliseconds"
    }
  }
}

pub fn Track.new(take points: List<Point>) -> Track {
  // Any two or more points in order are a track, and all of them are kept.
  claim succeeds
    == (old points.size >= 2
      and every i in 1..(old points).size { (old points)[i - 1].time_ms < (old points)[i].time_ms })
  claim if succeeds { identical(result.points, old points) }

  if points.size < 2 { fail Invalid.too_short }
  for i in 1..points.size {
    if points[i].time_ms <= points[i - 1].time_ms { fail Invalid.out_of_order(points[i].time_ms) }
  }

  Track { points }
}

pub fn Track.start_ms(self) -> UnixMs { @points[0].time_ms }
pub fn Track.end_ms(self) -> UnixMs { @points[@points.size - 1].time_ms }

data Row { time: time.Timestamp, ra_deg: RightAscension, dec_deg: Declination }
Row is csv.Csv

// Reads CSV that has the columns time, ra_deg and dec_deg.
pub fn parse(text: Str) -> Track {
  // It reads to the end, and every row gives a point. The other two reads are the header and the
  // end.
  claim if succeeds {
    last csv.Reader.next returned false and result.points.size == csv.Reader.next.calls.size - 2
  }

  var rows = csv.named_reader(text, ','), points = List<Point>()
  while rows.next() {
    invariant points.size == csv.Reader.next.calls.size - 1

    row = rows.decode<Row>()
    time_ms = row.time.moment().ms()
    if time.Timestamp.of(Moment.from_ms(time_ms)) != row.time {
      fail Invalid.finer_than_ms(rows.line)
    }

    points.push(Point { time_ms, right_ascension: row.ra_deg, declination: row.dec_deg })
  }

  Track.new(points)
}
