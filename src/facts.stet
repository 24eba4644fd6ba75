// What a day is judged by, and what its findings have to say, second by second. Only claims use the
// functions here. They call none of the code that works the findings out, apart from the court's
// clock. The harm that these rules can never do is in promises.stet.
part promises, proofs/promises

import zone { Zone }
import ./calendar
import ./config { Rules }
import ./controls { Around }
import ./entries { Entry }
import ./needs { Evidence, Need, State }
import ./stretches
import ./thresholds { Threshold, Verdict }
import ./timelines { Span }

// All that a day is judged by. `probed` has the services' components for the day. The large parts
// are shared, since a corrected day is judged again with another ledger.
pub data Facts {
  day: Span,
  time_zone: Zone,
  rules: Rules,
  probed: Frozen<Evidence>,
  around: Frozen<Around>,
  ledger: [Entry],
}

// Here a second may be before the day or after it.
pub spec fn Facts.holds(self, control: Need, second: Int) -> Bool {
  match control {
    :component(name) => {
      timeline = @around.states.get(name) else return false
      state = timeline.get(@day.from + second - @around.reach.from) else return false
      entries.corrected_at(state, name, @ledger, @day.from + second) is :available
    }
    :at_least(count, parts) => parts.count(part => @holds(part, second)) >= count
  }
}

pub spec fn Facts.could_see(self, name: Text, second: Int) -> Bool {
  control = @rules.control_of(name) else return true
  every near in second - @rules.margin_seconds..second + @rules.margin_seconds + 1 {
    @around.reach.from <= @day.from + near < @around.reach.until and @holds(control, near)
  }
}

// A failed reading stands for its own probe, which began in its last second, and for the time since
// the probe before, which began in the second before its first.
pub spec fn Facts.failure_counts(self, name: Text, second: Int) -> Bool {
  if @rules.control_of(name) is none { return true }
  failures = @around.failures.get(name) else return false
  @could_see(name, second) and any failed in failures {
    failed.from <= @day.from + second < failed.until
      and @could_see(name, failed.until - 1 - @day.from)
      and (@day.from + second == failed.until - 1 or @could_see(name, failed.from - 1 - @day.from))
  }
}

pub spec fn Facts.component(self, name: Text, second: Int) -> State {
  timeline = @probed.get(name) else return :unobserved
  state = timeline.get(second) else return :unobserved
  seen = if state is :unavailable and not @failure_counts(name, second) {
    State.unobserved
  } else {
    state
  }

  entries.corrected_at(seen, name, @ledger, @day.from + second)
}

// Whether the probe failed while the recorder may have been blind, and staff haven't said
// otherwise.
pub spec fn Facts.is_set_aside(self, name: Text, second: Int) -> Bool {
  timeline = @probed.get(name) else return false
  timeline.get(second) == :unavailable
    and not @failure_counts(name, second)
    and not entries.is_corrected_at(name, @ledger, @day.from + second)
}

// A group is down only if it would be even with all of its unobserved parts working.
pub spec fn Facts.state(self, need: Need, second: Int) -> State {
  match need {
    :component(name) => @component(name, second)
    :at_least(count, parts) => if parts.count(part => @state(part, second) is :available) >= count {
      :available
    } else if parts.count(part => @state(part, second) is not :unavailable) >= count {
      :unobserved
    } else {
      :unavailable
    }
  }
}

pub spec fn Facts.filing(self, second: Int) -> State {
  if any service in @rules.services { @state(service.need, second) is :unavailable } {
    :unavailable
  } else if every service in @rules.services { @state(service.need, second) is :available } {
    :available
  } else {
    :unobserved
  }
}

pub spec fn Facts.total(self, state: State) -> Int {
  range_list(0, @day.until - @day.from).count(second => @filing(second) == state)
}

pub spec fn Facts.service_total(self, need: Need, state: State) -> Int {
  range_list(0, @day.until - @day.from).count(second => @state(need, second) == state)
}

// Whether the second is in the threshold's hours, and isn't excused.
pub spec fn Facts.counts(self, threshold: Threshold, second: Int) -> Bool {
  instant = @day.from + second
  @day.from <= instant < @day.until
    and threshold.from <= calendar.clock_time(@time_zone, instant) < threshold.until
    and not entries.is_excused_at(@ledger, @rules, instant)
}

pub spec fn Facts.counted(self, threshold: Threshold, state: State) -> Int {
  range_list(0, @day.until - @day.from)
    .count(second => @counts(threshold, second) and @filing(second) == state)
}

pub spec fn Facts.counted_seconds(self, threshold: Threshold) -> [Bool] {
  range_list(0, @day.until - @day.from).map(second => @counts(threshold, second))
}

pub spec fn Facts.surely_down(self) -> [Bool] {
  range_list(0, @day.until - @day.from).map(second => @filing(second) is :unavailable)
}

pub spec fn Facts.possibly_down(self) -> [Bool] {
  range_list(0, @day.until - @day.from).map(second => @filing(second) is not :available)
}

pub spec fn Facts.verdict_of(self, threshold: Threshold) -> Verdict {
  if threshold.is_unbroken { return @unbroken_verdict_of(threshold) }

  proven = @counted(threshold, :unavailable)
  if proven >= threshold.seconds {
    :reached
  } else if proven + @counted(threshold, :unobserved) >= threshold.seconds {
    :undetermined
  } else {
    :not_reached
  }
}

pub spec fn Facts.unbroken_verdict_of(self, threshold: Threshold) -> Verdict {
  counts = @counted_seconds(threshold)
  if stretches.has_outage(@surely_down(), counts, threshold.seconds) {
    :reached
  } else if stretches.has_outage(@possibly_down(), counts, threshold.seconds) {
    :undetermined
  } else {
    :not_reached
  }
}

pub spec fn Facts.verdict(self) -> Verdict {
  if any threshold in @rules.thresholds { @verdict_of(threshold) is :reached } {
    :reached
  } else if every threshold in @rules.thresholds { @verdict_of(threshold) is :not_reached } {
    :not_reached
  } else {
    :undetermined
  }
}
