// What a day is judged by, and what its findings have to say, second by second. Only claims use the
// functions here. They call none of the code that works the findings out, apart from the court's
// clock.
import zone { Zone }
import ./calendar
import ./config { Rules }
import ./controls { Around }
import ./entries { Entry }
import ./needs { Evidence, Need, State }
import ./stretches
import ./thresholds { Threshold, Verdict }
import ./timelines { Span }

// All that a day is judged by. `probed` has the services' components for the day. The large parts
// are shared, since a corrected day is judged again with another ledger.
pub data Facts {
  day: Span,
  time_zone: Zone,
  rules: Rules,
  probed: Frozen<Evidence>,
  around: Frozen<Around>,
  ledger: [Entry],
}

// Here a second may be before the day or after it.
pub spec fn Facts.holds(self, control: Need, second: Int) -> Bool {
  match control {
    :component(name) => {
      timeline = @around.states.get(name) else return false
      state = timeline.get(@day.from + second - @around.reach.from) else return false
      entries.corrected_at(state, name, @ledger, @day.from + second) is :available
    }
    :at_least(count, parts) => parts.count(part => @holds(part, second)) >= count
  }
}

pub spec fn Facts.could_see(self, name: Text, second: Int) -> Bool {
  control = @rules.control_of(name) else return true
  every near in second - @rules.margin_seconds..second + @rules.margin_seconds + 1 {
    @around.reach.from <= @day.from + near < @around.reach.until and @holds(control, near)
  }
}

// A failed reading stands for its own probe, which began in its last second, and for the time since
// the probe before, which began in the second before its first.
pub spec fn Facts.failure_counts(self, name: Text, second: Int) -> Bool {
  if @rules.control_of(name) is none { return true }
  failures = @around.failures.get(name) else return false
  @could_see(name, second) and any failed in failures {
    failed.from <= @day.from + second < failed.until
      and @could_see(name, failed.until - 1 - @day.from)
      and (@day.from + second == failed.until - 1 or @could_see(name, failed.from - 1 - @day.from))
  }
}

pub spec fn Facts.component(self, name: Text, second: Int) -> State {
  timeline = @probed.get(name) else return :unobserved
  state = timeline.get(second) else return :unobserved
  seen = if state is :unavailable and not @failure_counts(name, second) {
    State.unobserved
  } else {
    state
  }

  entries.corrected_at(seen, name, @ledger, @day.from + second)
}

// Whether the probe failed while the recorder may have been blind, and staff haven't said
// otherwise.
pub spec fn Facts.is_set_aside(self, name: Text, second: Int) -> Bool {
  timeline = @probed.get(name) else return false
  timeline.get(second) == :unavailable
    and not @failure_counts(name, second)
    and not entries.is_corrected_at(name, @ledger, @day.from + second)
}

// A group is down only if it would be even with all of its unobserved parts working.
pub spec fn Facts.state(self, need: Need, second: Int) -> State {
  match need {
    :component(name) => @component(name, second)
    :at_least(count, parts) => if parts.count(part => @state(part, second) is :available) >= count {
      :available
    } else if parts.count(part => @state(part, second) is not :unavailable) >= count {
      :unobserved
    } else {
      :unavailable
    }
  }
}

pub spec fn Facts.filing(self, second: Int) -> State {
  if any service in @rules.services { @state(service.need, second) is :unavailable } {
    :unavailable
  } else if every service in @rules.services { @state(service.need, second) is :available } {
    :available
  } else {
    :unobserved
  }
}

pub spec fn Facts.total(self, state: State) -> Int {
  range_list(0, @day.until - @day.from).count(second => @filing(second) == state)
}

pub spec fn Facts.service_total(self, need: Need, state: State) -> Int {
  range_list(0, @day.until - @day.from).count(second => @state(need, second) == state)
}

// Whether the second is in the threshold's hours, and isn't excused.
pub spec fn Facts.counts(self, threshold: Threshold, second: Int) -> Bool {
  instant = @day.from + second
  @day.from <= instant < @day.until
    and threshold.from <= calendar.clock_time(@time_zone, instant) < threshold.until
    and not entries.is_excused_at(@ledger, @rules, instant)
}

pub spec fn Facts.counted(self, threshold: Threshold, state: State) -> Int {
  range_list(0, @day.until - @day.from)
    .count(second => @counts(threshold, second) and @filing(second) == state)
}

pub spec fn Facts.counted_seconds(self, threshold: Threshold) -> [Bool] {
  range_list(0, @day.until - @day.from).map(second => @counts(threshold, second))
}

pub spec fn Facts.surely_down(self) -> [Bool] {
  range_list(0, @day.until - @day.from).map(second => @filing(second) is :unavailable)
}

pub spec fn Facts.possibly_down(self) -> [Bool] {
  range_list(0, @day.until - @day.from).map(second => @filing(second) is not :available)
}

pub spec fn Facts.verdict_of(self, threshold: Threshold) -> Verdict {
  if threshold.is_unbroken { return @unbroken_verdict_of(threshold) }

  proven = @counted(threshold, :unavailable)
  if proven >= threshold.seconds {
    :reached
  } else if proven + @counted(threshold, :unobserved) >= threshold.seconds {
    :undetermined
  } else {
    :not_reached
  }
}

pub spec fn Facts.unbroken_verdict_of(self, threshold: Threshold) -> Verdict {
  counts = @counted_seconds(threshold)
  if stretches.has_outage(@surely_down(), counts, threshold.seconds) {
    :reached
  } else if stretches.has_outage(@possibly_down(), counts, threshold.seconds) {
    :undetermined
  } else {
    :not_reached
  }
}

pub spec fn Facts.verdict(self) -> Verdict {
  if any threshold in @rules.thresholds { @verdict_of(threshold) is :reached } {
    :reached
  } else if every threshold in @rules.thresholds { @verdict_of(threshold) is :not_reached } {
    :not_reached
  } else {
    :undetermined
  }
}

// What follows is about the harm that those rules mustn't do. A `history` has the components that
// really worked in each second of the day, whether or not anyone saw them.

pub spec fn Facts.allows(self, history: [Set<Text>]) -> Bool {
  history.size == @day.until - @day.from and every second, working in history {
    every name: Text { needs.allows(@component(name, second), working.has(name)) }
  }
}

pub spec fn Facts.could_file(self, working: Set<Text>) -> Bool {
  every service in @rules.services { needs.is_met(service.need, working) }
}

pub spec fn Facts.really_down(self, history: [Set<Text>]) -> [Bool] {
  history.map(working => not @could_file(working))
}

pub spec fn Facts.was_reached(self, threshold: Threshold, history: [Set<Text>]) -> Bool {
  if threshold.is_unbroken {
    return stretches.has_outage(
      @really_down(history),
      @counted_seconds(threshold),
      threshold.seconds,
    )
  }

  downtime = range_list(0, history.size)
    .count(second => @counts(threshold, second) and not @could_file(history[second]))
  downtime >= threshold.seconds
}

// Nobody could file during an outage, by any substitute, and anyone could during available time.
pub proof fn filing_is_true(facts: Facts, history: [Set<Text>], second: Int) {
  require facts.allows(history), 0 <= second < history.size
  claim needs.allows(facts.filing(second), facts.could_file(history[second]))

  prove every service in facts.rules.services {
    needs.allows(facts.state(service.need, second), needs.is_met(service.need, history[second]))
  } by {
    need_is_true(facts, service.need, history, second)
  }
}

proof fn need_is_true(facts: Facts, need: Need, history: [Set<Text>], second: Int) {
  require facts.allows(history), 0 <= second < history.size
  claim needs.allows(facts.state(need, second), needs.is_met(need, history[second]))

  if need is :at_least(_, parts) {
    prove every part in parts {
      needs.allows(facts.state(part, second), needs.is_met(part, history[second]))
    } by {
      need_is_true(facts, part, history, second)
    }
  }
}

// No lawyer is granted or denied more time by a verdict that the unobserved seconds could overturn.
pub proof fn verdict_is_true(facts: Facts, history: [Set<Text>]) {
  require facts.allows(history)
  claim if facts.verdict() is not :undetermined {
    (facts.verdict() is :reached)
      == any threshold in facts.rules.thresholds { facts.was_reached(threshold, history) }
  }

  prove every second in 0..history.size {
    needs.allows(facts.filing(second), facts.could_file(history[second]))
  } by {
    filing_is_true(facts, history, second)
  }

  prove every threshold in facts.rules.thresholds {
    if threshold.is_unbroken and facts.verdict_of(threshold) is not :undetermined {
      (facts.verdict_of(threshold) is :reached) == facts.was_reached(threshold, history)
    }
  } by {
    spec counts = facts.counted_seconds(threshold)
    stretches.outage_remains(
      facts.surely_down(),
      facts.really_down(history),
      counts,
      threshold.seconds,
    )
    stretches.outage_remains(
      facts.really_down(history),
      facts.possibly_down(),
      counts,
      threshold.seconds,
    )
  }
}

// Outages with working service between them never add up to an unbroken threshold: there really was
// a time at least that long in which nobody could file.
pub proof fn unbroken_is_true(facts: Facts, history: [Set<Text>], threshold: Threshold) {
  require facts.allows(history), threshold.is_unbroken, facts.verdict_of(threshold) is :reached
  claim any from: Int, until: Int {
    0 <= from <= until <= history.size
      and until - from >= threshold.seconds
      and every second in from..until { not facts.could_file(history[second]) }
  }

  prove every second in 0..history.size {
    needs.allows(facts.filing(second), facts.could_file(history[second]))
  } by {
    filing_is_true(facts, history, second)
  }
}

// A lawyer who sat through one long enough outage isn't denied it, however much was excused in it.
pub proof fn one_outage_is_enough(facts: Facts, threshold: Threshold, from: Int, until: Int) {
  require threshold.is_unbroken, 0 <= from <= until <= facts.day.size()
  require every second in from..until { facts.filing(second) is :unavailable }
  require range_list(from, until).count(second => facts.counts(threshold, second))
    >= threshold.seconds
  claim facts.verdict_of(threshold) is :reached

  prove stretches.is_outage(
    facts.surely_down(),
    facts.counted_seconds(threshold),
    threshold.seconds,
    from,
    until,
  )
}

// Whether a probe failed in this second, or two in a row did on either side of it, and none of them
// was set aside.
spec fn Facts.rests_on_seen_probes(self, name: Text, second: Int) -> Bool {
  failures = @around.failures.get(name) else return false
  @could_see(name, second) and any failed in failures {
    (earlier, later) = (failed.from - 1 - @day.from, failed.until - 1 - @day.from)
    second == later
      or (earlier < second < later and @could_see(name, earlier) and @could_see(name, later))
  }
}

// Whether the need fails on nothing but staff's corrections, and probes that failed with no control
// or with one that held throughout the margin.
pub spec fn Facts.is_seen_down(self, need: Need, second: Int) -> Bool {
  match need {
    :component(name) => entries.corrected_at(:unobserved, name, @ledger, @day.from + second)
        is :unavailable
      or (needs.component_state(@probed, name, second) is :unavailable
        and (@rules.control_of(name) is none or @rests_on_seen_probes(name, second)))
    :at_least(count, parts) => parts.count(part => not @is_seen_down(part, second)) < count
  }
}

// The recorder's own blindness is never certified as an outage.
pub proof fn outage_was_seen(facts: Facts, second: Int) {
  require facts.filing(second) is :unavailable
  claim any service in facts.rules.services { facts.is_seen_down(service.need, second) }

  prove every service in facts.rules.services {
    if facts.state(service.need, second) is :unavailable {
      facts.is_seen_down(service.need, second)
    }
  } by {
    failure_was_seen(facts, service.need, second)
  }
}

proof fn failure_was_seen(facts: Facts, need: Need, second: Int) {
  claim if facts.state(need, second) is :unavailable { facts.is_seen_down(need, second) }

  match need {
    :component(name) => entries.correction_overrides(name, facts.ledger, facts.day.from + second)
    :at_least(_, parts) => prove every part in parts {
      if facts.state(part, second) is :unavailable { facts.is_seen_down(part, second) }
    } by {
      failure_was_seen(facts, part, second)
    }
  }
}

spec fn only_adds_doubt(without: State, checked: State) -> Bool {
  checked == without or (without is :unavailable and checked is :unobserved)
}

spec fn Facts.without_controls(self) -> Facts {
  Facts { ..self, rules: Rules { ..@rules, controls: [], margin_seconds: 0 } }
}

// Controls can't give a lawyer more time, and can't be what denies it.
pub proof fn controls_only_add_doubt(facts: Facts) {
  spec bare = facts.without_controls()
  claim every second in 0..facts.day.size() {
    only_adds_doubt(bare.filing(second), facts.filing(second))
  }

  claim if facts.verdict() is :reached { bare.verdict() is :reached }
  claim if facts.verdict() is :not_reached { bare.verdict() is :not_reached }

  prove every second in 0..facts.day.size() {
    every service in facts.rules.services {
      only_adds_doubt(bare.state(service.need, second), facts.state(service.need, second))
    }
  } by {
    need_only_gains_doubt(facts, service.need, second)
  }

  prove every threshold in facts.rules.thresholds {
    facts.verdict_of(threshold) is :undetermined
      or bare.verdict_of(threshold) == facts.verdict_of(threshold)
  } by {
    doubt_settles_nothing(bare, facts, threshold)
  }
}

proof fn doubt_settles_nothing(bare: Facts, facts: Facts, threshold: Threshold) {
  require bare.day == facts.day
  require every second in 0..facts.day.size() {
    only_adds_doubt(bare.filing(second), facts.filing(second))
      and bare.counts(threshold, second) == facts.counts(threshold, second)
  }

  claim facts.verdict_of(threshold) is :undetermined
    or bare.verdict_of(threshold) == facts.verdict_of(threshold)

  if threshold.is_unbroken {
    spec counts = facts.counted_seconds(threshold)
    stretches.outage_remains(facts.surely_down(), bare.surely_down(), counts, threshold.seconds)
    stretches.outage_remains(bare.surely_down(), bare.possibly_down(), counts, threshold.seconds)
    stretches.outage_remains(bare.possibly_down(), facts.possibly_down(), counts, threshold.seconds)
  }
}

proof fn need_only_gains_doubt(facts: Facts, need: Need, second: Int) {
  spec bare = facts.without_controls()
  claim only_adds_doubt(bare.state(need, second), facts.state(need, second))

  match need {
    :component(name) => entries.correction_overrides(name, facts.ledger, facts.day.from + second)
    :at_least(_, parts) => prove every part in parts {
      only_adds_doubt(bare.state(part, second), facts.state(part, second))
    } by {
      need_only_gains_doubt(facts, part, second)
    }
  }
}

// Whether these are the earlier facts, once this maintenance has been declared.
pub spec fn Facts.adds_maintenance(self, before: Facts, entry: Entry) -> Bool {
  entry.kind is :maintenance
    and @ledger == before.ledger + [entry]
    and identical(self, Facts { ..before, ledger: @ledger })
}

// Declaring maintenance hides no outage. It takes nothing from the thresholds that had happened by
// then, and nothing at all if the maintenance had already begun.
pub proof fn maintenance_takes_nothing_back(before: Facts, after: Facts, entry: Entry) {
  require after.adds_maintenance(before, entry)
  claim every second in 0..before.day.size() { after.filing(second) == before.filing(second) }
  claim every threshold in before.rules.thresholds {
    every second in 0..before.day.size() {
      if before.day.from + second <= entry.made.at {
        after.counts(threshold, second) == before.counts(threshold, second)
      }
    }
  }

  claim if entry.span.from <= entry.made.at { after.verdict() == before.verdict() }

  prove every second in 0..before.day.size() {
    every service in before.rules.services {
      after.state(service.need, second) == before.state(service.need, second)
    }
  } by {
    maintenance_hides_nothing(before, after, entry, service.need, second)
  }

  if entry.span.from <= entry.made.at {
    prove after.surely_down() == before.surely_down()
    prove after.possibly_down() == before.possibly_down()
    prove every threshold in before.rules.thresholds {
      after.verdict_of(threshold) == before.verdict_of(threshold)
    } by {
      prove after.counted_seconds(threshold) == before.counted_seconds(threshold)
    }
  }
}

proof fn maintenance_hides_nothing(
  before: Facts,
  after: Facts,
  entry: Entry,
  need: Need,
  second: Int,
) {
  require after.adds_maintenance(before, entry)
  claim after.state(need, second) == before.state(need, second)

  if need is :at_least(_, parts) {
    prove every part in parts { after.state(part, second) == before.state(part, second) } by {
      maintenance_hides_nothing(before, after, entry, part, second)
    }
  }

  if need is :component(name) and before.rules.control_of(name) is some(control) {
    prove every near: Int { after.holds(control, near) == before.holds(control, near) } by {
      maintenance_leaves_controls(before, after, entry, control, near)
    }

    prove every near: Int { after.could_see(name, near) == before.could_see(name, near) }
  }
}

proof fn maintenance_leaves_controls(
  before: Facts,
  after: Facts,
  entry: Entry,
  control: Need,
  second: Int,
) {
  require after.adds_maintenance(before, entry)
  claim after.holds(control, second) == before.holds(control, second)

  if control is :at_least(_, parts) {
    prove every part in parts { after.holds(part, second) == before.holds(part, second) } by {
      maintenance_leaves_controls(before, after, entry, part, second)
    }
  }
}
