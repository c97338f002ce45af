expect time_text(0) == "1970-01-01T00:00Z"
expect time_text(units.last_minute) == "9999-12-31T23:59Z"
expect memory_text(2048) == "2G" and memory_text(1500) == "1500M"
expect [1, 59, 60, 150].map(hours_text) == ["0.02", "0.98", "1.00", "2.50"]

expect parse_duration("1d2h3m") == 1_563
  and parse_duration("90M") == 90
  and parse_duration("0m") == 0

test "a duration needs a number for each unit, in order" {
  expect parse_duration(
    each("", "5", "h", "1m1h", "1h1h", "1.5h", "-1h", "+1h", "1h5", "9999999999999999d")
  ) is none
}

test "memory reads back as it's written" (memory: Megabytes) {
  expect parse_memory(memory_text(memory)) == memory
}

expect parse_time("1970-01-01t03:00+01:00") == 120 and parse_time("1970-01-01t00:05z") == 5

test "a time reads back as it's written" (minute: Minute) {
  expect parse_time(time_text(minute)) == minute
}

test "a time needs a zone, and has to be in the calendar" {
  expect parse_time(
    each(
      "",
      "noon",
      "2027-03-01T09:00",
      "2027-02-30T09:00Z",
      "1969-12-31T23:59Z",
      "9999-12-31T23:59-01:00",
    )
  ) is none
}

test "only a zone may follow the minutes, and it moves the time by its offset" {
  offsets = Map.of_pairs([
    ("Z", 0),
    ("+01", 60),
    ("+0130", 90),
    ("+01:30", 90),
    ("-01", -60),
    ("-0130", -90),
    ("-01:30", -90),
  ])

  parts = ["", "Z", "+01", "-01", "30", ":30", ".5", ",5"]
  ending = List.filled_by(3, _ => parts[each(0..parts.size)]).join("")
  expect parse_time("1970-01-01T10:00{ending}") == offsets.get(ending).map(offset => 600 - offset)
}

expect [0, 1, 60, 1_441].map(duration_text) == ["0m", "1m", "1h", "1d1m"]

test "a duration reads back as it's written" (minutes: units.RunningTime) {
  expect parse_duration(duration_text(minutes)) == minutes
}
