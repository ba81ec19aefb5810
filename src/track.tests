fn parse_rows(rows: Str) -> Track { parse("time,ra_deg,dec_deg\n{rows}") }

test "columns are found by name, and times may have any offset" {
  track = parse(
    "dec_deg,note,time,ra_deg\r\n-90,a,1970-01-01T00:00:00Z,360\r\n12.5,,1970-01-01T01:00:01.25+01:00,0"
  )
  expect track.points == [
    Point { time_ms: 0, right_ascension: 360.0, declination: -90.0 },
    Point { time_ms: 1250, right_ascension: 0.0, declination: 12.5 },
  ]
  expect track.start_ms() == 0 and track.end_ms() == 1250
}

test "a track needs two points" {
  expect parse_rows(each("", "2027-01-07T00:00:00Z,1,2")) fails Invalid.too_short
}

test "a time that repeats or goes back is refused" {
  expect parse_rows(
    "1970-01-01T00:00:02Z,1,2\n1970-01-01T00:00:02Z,1,2"
  ) fails Invalid.out_of_order(2000)
  expect parse_rows(
    "1970-01-01T00:00:02Z,1,2\n1970-01-01T00:00:01Z,1,2"
  ) fails Invalid.out_of_order(1000)
}

test "a time between two milliseconds is refused" {
  fraction = each("0005", "000000001")
  expect parse_rows("2027-01-07T00:00:00.{fraction}Z,1,2") fails Invalid.finer_than_ms(2)
}

test "a leap second is read as the second after it" {
  leap = "2016-12-31T23:59:60Z,1,2"
  expect parse_rows("2016-12-31T23:59:59Z,1,2\n{leap}").end_ms() == 1_483_228_800_000
  expect parse_rows("{leap}\n2017-01-01T00:00:00Z,1,2") fails Invalid.out_of_order(
    1_483_228_800_000
  )
}

test "a time with no offset is refused, since its zone is unknown" {
  expect parse_rows("2027-01-07T00:00:00,1,2") fails csv.RecordError { column: "time", line: 2, .. }
}

test "a damaged row is refused, and isn't taken for the end of the track" {
  last = each("2027-01-07T00:00:02Z,1", "2027-01-07T00:00:02Z,1,2,3", `2027-01-07T00:00:02Z,1,"2`)
  expect parse_rows("2027-01-07T00:00:00Z,1,2\n2027-01-07T00:00:01Z,1,2\n{last}") fails _
}

test "an angle that's out of range or isn't a number is refused" {
  bad = each("nan", "inf", "", "12h")
  expect parse_rows("2027-01-07T00:00:00Z,{each(bad, "-0.1", "360.1")},0") fails csv.RecordError {
    column: "ra_deg",
    line: 2,
    ..,
  }

  expect parse_rows("2027-01-07T00:00:00Z,0,{each(bad, "-90.1", "90.1")}") fails csv.RecordError {
    column: "dec_deg",
    line: 2,
    ..,
  }
}
