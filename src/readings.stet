// What a probe's answer proves, and for which seconds.
import ./timelines { Instant, Span }

// The date, and the time on a steady clock. That one isn't moved when the date is set, and stops
// while the machine sleeps, so either event makes the two drift apart.
pub data Stamp { wall: Moment, steady: Duration }

const max_drift = 1s

// Whether `later` came less than `limit` after `earlier`, with no jump in the date between them.
pub fn follows_without_jump(earlier: Stamp, later: Stamp, limit: Duration) -> Bool {
  elapsed = later.steady - earlier.steady
  elapsed < limit and elapsed - max_drift < later.wall - earlier.wall < elapsed + max_drift
}

// What the journal keeps: a probe's answer, with the seconds that it stands for.
pub data Reading { span: Span, works: Bool }

// A probe's answer. It's dated by when the probe began, since one that hung shows that the
// component didn't serve a request made then, and not that it was still down at the timeout.
pub data ProbeResult { works: Bool, began: Stamp }

// The seconds that a probe is evidence for: its own, and those since the previous probe if
// that one agrees and no probe was missed. Returns none if the date is before 1970 or after 9999.
pub fn proven_span(previous: ProbeResult?, current: ProbeResult, interval: Duration) -> Span? {
  claim if 0 <= current.began.wall.seconds() < 253_402_300_800 { result is not none }
  claim if result is some(span) {
    span.size() >= 1 and span.until == current.began.wall.seconds() + 1
  }

  // Nothing is assumed about the time before the first probe, or across a change or a long gap.
  claim if result is some(span) and span.size() > 1 {
    previous is some(earlier)
      and earlier.works == current.works
      and span.from == earlier.began.wall.seconds() + 1
      and current.began.steady - earlier.began.steady < interval * 2
      and current.began.wall - earlier.began.wall < interval * 2 + 1s
  }

  second = try Instant.of(current.began.wall.seconds())
  until = try Instant.of(second + 1)
  if previous is some(earlier)
      and earlier.works == current.works
      and follows_without_jump(earlier.began, current.began, interval * 2)
      and Instant.of(earlier.began.wall.seconds()) is some(earlier_second)
      and earlier_second < second {
    return Span { from: earlier_second + 1, until }
  }

  Span { from: second, until }
}
