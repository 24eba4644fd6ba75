import tzdata

fn sao_paulo() -> Zone {
  tzdata.load("America/Sao_Paulo") else panic("the zone is built in")
}

fn day_length(text: Str) -> Int? { day_span(sao_paulo(), try time.Date.parse(text))?.size() }

// Brazil changed its clocks at midnight until 2019.
test day_length {
  "2027-01-06" => 86_400
  "2018-11-04" => 82_800
  "2019-02-16" => 90_000
  "1969-06-01" => none
  "9999-12-31" => none
}

test "the repeated hour has the same clock times twice" {
  first = parse_instant(sao_paulo(), "2019-02-16T23:30-02:00")
  second = parse_instant(sao_paulo(), "2019-02-16 23:30:00-03:00")
  expect second - first == 3600
  expect hours(clock_time(sao_paulo(), first)) == "23:30:00"
  expect hours(clock_time(sao_paulo(), second)) == "23:30:00"
  expect show(sao_paulo(), first) == "2019-02-16 23:30:00-02:00"
}

test "a time is on the court's clock, and is never guessed" {
  expect parse_instant(sao_paulo(), "1970-01-01T00:00") == 10_800
  expect parse_instant(sao_paulo(), "1970-01-01T24:00") == 97_200
  expect parse_instant(sao_paulo(), "2019-02-16T23:30") fails :ambiguous
  expect parse_instant(sao_paulo(), "2018-11-04T00:30") fails :skipped
  for text in ["", "noon", "1969-01-01T00:00", "2027-01-06T10:00:00.5"] {
    expect parse_instant(sao_paulo(), text) fails :unreadable
  }
}

test parse_clock_time {
  "06:00"      => 21_600
  "23:59:59"   => 86_399
  "24:00"      => 86_400
  "24:01"      => none
  "06:00:00.5" => none
}
