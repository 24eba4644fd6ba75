// Whether a day's downtime reached what the court requires.
import ./needs { State }
import ./stretches

// Seconds after midnight, as the court's clock shows them.
pub type ClockTime = Int where 0 <= it <= 86_400

// Reached by `seconds` of downtime from `from` up to `until`. If it's unbroken, they all have to be
// in one outage.
pub data Threshold { from: ClockTime, until: ClockTime, seconds: Int, is_unbroken: Bool = false }

// One second of a day. When the clocks go back, two of them have the same `clock`.
pub data Second { state: State, clock: ClockTime, is_excused: Bool }

pub type Verdict = reached | not_reached | undetermined

// `unavailable` and `unobserved` leave out the seconds that are excused. For an unbroken threshold,
// `unavailable` is the most that any one outage counted.
pub data Assessment { unavailable: Size, unobserved: Size, verdict: Verdict }

fn Threshold.counts(self, second: Second) -> Bool {
  claim result == (@from <= second.clock and second.clock < @until and not second.is_excused)

  @from <= second.clock < @until and not second.is_excused
}

// What filing is supposed to have done while it was unobserved.
pub type Gaps = worked | failed

table is_down(state: State, gaps: Gaps) -> Bool {
  :unavailable | _       => true
  :unobserved  | :failed => true
  _            | _       => false
}

pub spec fn down_seconds(day: [Second], gaps: Gaps) -> [Bool] {
  day.map(second => is_down(second.state, gaps))
}

pub spec fn Threshold.counted_seconds(self, day: [Second]) -> [Bool] {
  day.map(second => @counts(second))
}

// The most seconds that count in any one outage. A second that doesn't count still ends the outage
// if filing worked in it, and carries it on if it didn't.
fn Threshold.most_in_one_outage(self, day: [Second], gaps: Gaps) -> Size {
  spec down = down_seconds(day, gaps)
  spec counts = @counted_seconds(day)
  claim stretches.is_most(down, counts, result)

  var most = 0, current = 0
  spec var start = 0
  spec var best_from = 0
  spec var best_until = 0
  for at, second in day {
    invariant 0 <= start <= at and (start == 0 or not down[start - 1])
    invariant every inside in start..at { down[inside] }
    invariant current == counts[start..at].count_of(true) and current <= most
    invariant stretches.is_outage(down, counts, most, best_from, best_until)
    invariant every from: Int, until: Int {
      if until <= at { not stretches.is_outage(down, counts, most + 1, from, until) }
    }

    current = if is_down(second.state, gaps) { current + Int(@counts(second)) } else { 0 }
    spec start = if down[at] { start } else { at + 1 }
    spec best_from = if current > most { start } else { best_from }
    spec best_until = if current > most { at + 1 } else { best_until }
    most = max(most, current)
  }

  most
}

pub fn Threshold.assess(self, day: [Second]) -> Assessment {
  claim result.unobserved == day.count(second => @counts(second) and second.state is :unobserved)
  claim (result.verdict is :reached) == (result.unavailable >= @seconds)
  claim if not @is_unbroken {
    result.unavailable == day.count(second => @counts(second) and second.state is :unavailable)
      and (result.verdict is :not_reached) == (result.unavailable + result.unobserved < @seconds)
  }

  claim if @is_unbroken {
    stretches.is_most(down_seconds(day, :worked), @counted_seconds(day), result.unavailable)
      and (result.verdict is :not_reached)
        == not stretches.has_outage(down_seconds(day, :failed), @counted_seconds(day), @seconds)
  }

  unobserved = day.count(second => @counts(second) and second.state is :unobserved)
  (proven, possible) = if @is_unbroken {
    (@most_in_one_outage(day, :worked), @most_in_one_outage(day, :failed))
  } else {
    unavailable = day.count(second => @counts(second) and second.state is :unavailable)
    (unavailable, unavailable + unobserved)
  }

  proof stretches.outage_remains(
    down_seconds(day, :worked),
    down_seconds(day, :failed),
    @counted_seconds(day),
    @seconds,
  )

  verdict: Verdict = if proven >= @seconds {
    :reached
  } else if possible < @seconds {
    :not_reached
  } else {
    :undetermined
  }

  Assessment { unavailable: proven, unobserved, verdict }
}

// Had the gaps been watched, nothing that was seen in them could have overturned a verdict.
// Unlike `facts.verdict_is_true`, this is about each threshold, and gaps that are only partly
// filled.
pub proof fn verdict_stands(threshold: Threshold, seen: [Second], real: [Second]) {
  require real.size == seen.size
  require every i in 0..seen.size {
    real[i].clock == seen[i].clock
      and real[i].is_excused == seen[i].is_excused
      and (seen[i].state is :unobserved or real[i].state == seen[i].state)
  }

  claim if threshold.assess(seen).verdict is not :undetermined {
    threshold.assess(real).verdict == threshold.assess(seen).verdict
  }

  if threshold.is_unbroken {
    spec counts = threshold.counted_seconds(seen)
    prove threshold.counted_seconds(real) == counts
    stretches.outage_remains(
      down_seconds(seen, :worked),
      down_seconds(real, :worked),
      counts,
      threshold.seconds,
    )
    stretches.outage_remains(
      down_seconds(real, :failed),
      down_seconds(seen, :failed),
      counts,
      threshold.seconds,
    )
  }
}

// A court may have several thresholds, and reaching any one of them is enough.
pub fn overall(verdicts: [Verdict]) -> Verdict {
  claim (result is :reached) == any verdict in verdicts { verdict is :reached }
  claim (result is :not_reached) == every verdict in verdicts { verdict is :not_reached }

  if verdicts.has(:reached) {
    :reached
  } else if verdicts.has(:undetermined) {
    :undetermined
  } else {
    :not_reached
  }
}
