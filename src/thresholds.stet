// Whether a day's downtime reached what the court requires.
import ./needs { State }

// Seconds after midnight, as the court's clock shows them.
pub type ClockTime = Int where 0 <= it <= 86_400

// Reached by `seconds` of downtime, unbroken or not, from `from` up to `until`.
pub data Threshold { from: ClockTime, until: ClockTime, seconds: Int }

// One second of a day. When the clocks go back, two of them have the same `clock`.
pub data Second { state: State, clock: ClockTime, is_excused: Bool }

pub type Verdict = reached | not_reached | undetermined

// `unavailable` and `unobserved` leave out the seconds that are excused.
pub data Assessment { unavailable: Size, unobserved: Size, verdict: Verdict }

fn Threshold.counts(self, second: Second) -> Bool {
  claim result == (@from <= second.clock and second.clock < @until and not second.is_excused)

  @from <= second.clock < @until and not second.is_excused
}

pub fn Threshold.assess(self, day: [Second]) -> Assessment {
  claim result.unavailable == day.count(second => @counts(second) and second.state is :unavailable)
  claim result.unobserved == day.count(second => @counts(second) and second.state is :unobserved)
  claim (result.verdict is :reached) == (result.unavailable >= @seconds)
  claim (result.verdict is :not_reached) == (result.unavailable + result.unobserved < @seconds)

  unavailable = day.count(second => @counts(second) and second.state is :unavailable)
  unobserved = day.count(second => @counts(second) and second.state is :unobserved)
  verdict: Verdict = if unavailable >= @seconds {
    :reached
  } else if unavailable + unobserved < @seconds {
    :not_reached
  } else {
    :undetermined
  }

  Assessment { unavailable, unobserved, verdict }
}

// Had the gaps been watched, nothing that was seen in them could have overturned a verdict.
pub proof fn verdict_stands(threshold: Threshold, seen: [Second], real: [Second]) {
  require real.size == seen.size
  require every i in 0..seen.size {
    real[i].clock == seen[i].clock
      and real[i].is_excused == seen[i].is_excused
      and (seen[i].state is :unobserved or real[i].state == seen[i].state)
  }

  claim if threshold.assess(seen).verdict is not :undetermined {
    threshold.assess(real).verdict == threshold.assess(seen).verdict
  }
}

// A court may have several thresholds, and reaching any one of them is enough.
pub fn overall(verdicts: [Verdict]) -> Verdict {
  claim (result is :reached) == any verdict in verdicts { verdict is :reached }
  claim (result is :not_reached) == every verdict in verdicts { verdict is :not_reached }

  if verdicts.has(:reached) {
    :reached
  } else if verdicts.has(:undetermined) {
    :undetermined
  } else {
    :not_reached
  }
}
