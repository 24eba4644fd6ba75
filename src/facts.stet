// What a day's findings have to say, second by second. Only claims use this. It calls none of the
// code that works the findings out, apart from the court's clock.
import zone { Zone }
import ./calendar
import ./config { Rules }
import ./entries { Entry }
import ./needs { Evidence, Need, State }
import ./thresholds { Threshold, Verdict }
import ./timelines { Span }

// All that a day is judged by.
pub spec data Facts { day: Span, court: Zone, rules: Rules, probed: Evidence, ledger: [Entry] }

pub spec fn Facts.component(self, name: Text, second: Int) -> State {
  timeline = @probed.get(name) else return :unobserved
  state = timeline.get(second) else return :unobserved
  entries.corrected_at(state, name, @ledger, @day.from + second)
}

// A group is down only if it would be even with all of its unobserved parts working.
pub spec fn Facts.state(self, need: Need, second: Int) -> State {
  match need {
    :component(name) => @component(name, second)
    :at_least(count, parts) => if parts.count(part => @state(part, second) is :available) >= count {
      :available
    } else if parts.count(part => @state(part, second) is not :unavailable) >= count {
      :unobserved
    } else {
      :unavailable
    }
  }
}

pub spec fn Facts.filing(self, second: Int) -> State {
  if any service in @rules.services { @state(service.need, second) is :unavailable } {
    :unavailable
  } else if every service in @rules.services { @state(service.need, second) is :available } {
    :available
  } else {
    :unobserved
  }
}

pub spec fn Facts.total(self, state: State) -> Int {
  range_list(0, @day.until - @day.from).count(second => @filing(second) == state)
}

// Whether the second is in the threshold's hours, and isn't excused.
pub spec fn Facts.counts(self, threshold: Threshold, second: Int) -> Bool {
  instant = @day.from + second
  @day.from <= instant < @day.until
    and threshold.from <= calendar.clock_time(@court, instant) < threshold.until
    and not entries.is_excused_at(@ledger, @rules, instant)
}

pub spec fn Facts.counted(self, threshold: Threshold, state: State) -> Int {
  range_list(0, @day.until - @day.from)
    .count(second => @counts(threshold, second) and @filing(second) == state)
}

pub spec fn Facts.verdict_of(self, threshold: Threshold) -> Verdict {
  proven = @counted(threshold, :unavailable)
  if proven >= threshold.seconds {
    :reached
  } else if proven + @counted(threshold, :unobserved) >= threshold.seconds {
    :undetermined
  } else {
    :not_reached
  }
}

pub spec fn Facts.verdict(self) -> Verdict {
  if any threshold in @rules.thresholds { @verdict_of(threshold) is :reached } {
    :reached
  } else if every threshold in @rules.thresholds { @verdict_of(threshold) is :not_reached } {
    :not_reached
  } else {
    :undetermined
  }
}
