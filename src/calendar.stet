// Days and times as the court's clock shows them.
import time
import zone { Zone }
import ./thresholds { ClockTime }
import ./timelines { Instant, Span }

// The seconds of a date, which last 23 or 25 hours when the clocks change. Returns none for a date
// that instants don't reach.
pub fn day_span(time_zone: Zone, date: time.Date) -> Span? {
  from = try Instant.of(time_zone.start_of_day(date).seconds())
  until = try Instant.of(time_zone.start_of_day(try date.plus_days(1)).seconds())
  Span { from, until }
}

pub fn utc_date(second: Int) -> time.Date { time.date(Moment.from_seconds(second)) }

pub fn utc_dates(span: Span) -> List<time.Date> {
  utc_date(span.from).through(utc_date(span.until - 1))
}

pub fn clock_time(time_zone: Zone, instant: Instant) -> ClockTime {
  time_zone.to_local(Moment.from_seconds(instant)).time.ms_since_midnight() / 1000
}

// Reads HH:MM or HH:MM:SS, where 24:00 is the end of the day.
pub fn parse_clock_time(text: Str) -> ClockTime? {
  if text is "24:00" | "24:00:00" { return 86_400 }
  parsed = try time.TimeOfDay.parse(text)
  if parsed.ms != 0 { return none }
  parsed.ms_since_midnight() / 1000
}

// Writes a time of day or a length of time as HH:MM:SS.
pub fn hours(seconds: Size) -> Text {
  "{(seconds / 3600).zero_pad(2)}:{(seconds / 60 % 60).zero_pad(2)}:{(seconds % 60).zero_pad(2)}"
}

// The offset tells apart the two times that look alike when the clocks go back. This form is
// READ BACK from issued documents, by read_back/entry_list.stet, so it can never change.
pub fn show(time_zone: Zone, instant: Instant) -> Text {
  time_zone.format("%F %T%:z", Moment.from_seconds(instant))
}

pub fn show_span(time_zone: Zone, span: Span) -> Text {
  "{show(time_zone, span.from)} to {show(time_zone, span.until)}"
}

pub table BadTime | message: Str {
  unreadable      | "isn't a time such as 2027-01-06T22:30, in whole seconds since 1970"
  ambiguous       | "happens twice, as the clocks go back, so add its offset, such as -03:00"
  skipped         | "doesn't happen, as the clocks go forward"
}

// Reads a time that staff typed. Without an offset, it's on the court's clock.
pub fn parse_instant(time_zone: Zone, text: Str) -> Instant {
  parsed = zone.parse_iso8601(text) else fail BadTime.unreadable
  moment = match parsed.moment_in(time_zone) {
    :unique(only) => only
    :ambiguous(_, _) => fail BadTime.ambiguous
    :skipped(_, _) => fail BadTime.skipped
  }

  if moment != moment.round_down(1s) { fail BadTime.unreadable }
  Instant.of(moment.seconds()) else fail BadTime.unreadable
}
