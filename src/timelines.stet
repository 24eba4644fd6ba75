// A timeline has a state for each second of a day, or of its controls' reach. A second has only
// one, so nothing that's worked out from a timeline can count it twice.
import ./needs { Evidence, Need, State }

// Seconds since 1970, up to the end of the year 9999.
pub type Instant = Int where 0 <= it <= end_of_time
pub const end_of_time = 253_402_300_800

// The seconds from `from` up to, but not including, `until`.
pub data Span { from: Instant, until: Instant } where from <= until

pub fn Span.size(self) -> Size { @until - @from }

pub fn Span.overlaps(self, other: Span) -> Bool {
  max(@from, other.from) < min(@until, other.until)
}

// The span with `margin` seconds on each side, as far as there are instants.
pub fn Span.widened(self, margin: Size) -> Span {
  claim every instant in 0..end_of_time {
    (result.from <= instant < result.until) == (@from - margin <= instant < @until + margin)
  }

  Span { from: max(@from - margin, 0), until: min(@until + margin, end_of_time) }
}

pub spec fn covers(spans: [Span], instant: Int) -> Bool {
  any span in spans { span.from <= instant < span.until }
}

// For each second of `within`, whether any of the spans includes it.
pub fn coverage(spans: [Span], within: Span) -> List<Bool> {
  claim result.size == within.size()
  claim every second in 0..within.size() { result[second] == covers(spans, within.from + second) }

  var covered = List.filled(within.size(), false)
  for span in spans {
    for instant in max(span.from, within.from)..min(span.until, within.until) {
      covered[instant - within.from] = true
    }
  }

  covered
}

// A component's timeline, given when it was seen to work and to fail. A second can be in both after
// the clock has been set back, and then neither is trusted.
pub fn of_component(worked: [Span], failed: [Span], within: Span) -> List<State> {
  claim result.size == within.size()
  claim every second, state in result {
    (state is :available)
      == (covers(worked, within.from + second) and not covers(failed, within.from + second))
  }

  claim every second, state in result {
    (state is :unavailable)
      == (covers(failed, within.from + second) and not covers(worked, within.from + second))
  }

  has_worked = coverage(worked, within)
  has_failed = coverage(failed, within)
  List.filled_by(within.size(), second => seen_state(has_worked[second], has_failed[second]))
}

table seen_state(has_worked: Bool, has_failed: Bool) -> State {
  true  | false => :available
  false | true  => :unavailable
  _     | _     => :unobserved
}

pub fn of_service(need: Need, evidence: Evidence, day: Span) -> List<State> {
  claim result.size == day.size()
  claim every second, state in result { state == need.state_at(evidence, second) }

  List.filled_by(day.size(), second => need.state_at(evidence, second))
}

pub data Totals { available: Size, unavailable: Size, unobserved: Size }

pub fn totals(timeline: [State]) -> Totals {
  claim result.available + result.unavailable + result.unobserved == timeline.size
  claim result.available == timeline.count_of(:available)
  claim result.unavailable == timeline.count_of(:unavailable)
  claim result.unobserved == timeline.count_of(:unobserved)

  Totals {
    available: timeline.count(state => state is :available),
    unavailable: timeline.count(state => state is :unavailable),
    unobserved: timeline.count(state => state is :unobserved),
  }
}

// An unbroken stretch of a timeline, by its positions there.
pub data Period { from: Size, until: Size }

// Lists the periods that the timeline spends in this state.
pub fn periods<T: Equal + Plain>(timeline: [T], state: T) -> List<Period> {
  // They have only seconds of that state, and never overlap or touch.
  claim every period in result { period.from < period.until <= timeline.size }
  claim every period in result {
    every second in period.from..period.until { timeline[second] == state }
  }

  claim every i in 1..result.size { result[i - 1].until < result[i].from }

  // None is left out.
  claim every second, current in timeline {
    if current == state {
      any period in result { period.from <= second < period.until }
    }
  }

  claim result.sum(period => period.until - period.from) == timeline.count_of(state)

  var found = List<Period>()
  for second, current in timeline {
    if current != state { continue }
    if found.last() is some(last) and last.until == second {
      found[found.size - 1].until = second + 1
    } else {
      found.push(Period { from: second, until: second + 1 })
    }
  }

  found
}
