// The harm that the rules in facts.stet can never do. Each promise is its `require` and `claim`
// lines. The calls under them only name the proof's steps, which are in proofs/promises.stet.
//
// A `history` has the components that really worked in each second of the day, whether or not
// anyone saw them. The other terms are defined after the promises.
part of facts

// Nobody could file during an outage, by any substitute, and anyone could during available time.
// The same goes for each service.
pub proof fn filing_is_true(facts: Facts, history: [Set<Text>], second: Int) {
  require facts.allows(history), 0 <= second < history.size
  claim needs.allows(facts.filing(second), facts.could_file(history[second]))
  claim every service in facts.rules.services {
    needs.allows(facts.state(service.need, second), needs.is_met(service.need, history[second]))
  }

  services_are_true(facts, history, second)
}

// No lawyer is granted or denied more time by a verdict that the unobserved seconds could overturn.
pub proof fn verdict_is_true(facts: Facts, history: [Set<Text>]) {
  require facts.allows(history)
  claim if facts.verdict() is not :undetermined {
    (facts.verdict() is :reached)
      == any threshold in facts.rules.thresholds { facts.was_reached(threshold, history) }
  }

  each_second_is_true(facts, history)
  unbroken_verdicts_are_true(facts, history)
}

// Outages with working service between them never add up to an unbroken threshold: there really was
// a time at least that long in which nobody could file.
pub proof fn unbroken_is_true(facts: Facts, history: [Set<Text>], threshold: Threshold) {
  require facts.allows(history), threshold.is_unbroken, facts.verdict_of(threshold) is :reached
  claim any from: Int, until: Int {
    0 <= from <= until <= history.size
      and until - from >= threshold.seconds
      and every second in from..until { not facts.could_file(history[second]) }
  }

  each_second_is_true(facts, history)
}

// A lawyer who sat through one long enough outage isn't denied it, however much was excused in it.
pub proof fn one_outage_is_enough(facts: Facts, threshold: Threshold, from: Int, until: Int) {
  require threshold.is_unbroken, 0 <= from <= until <= facts.day.size()
  require every second in from..until { facts.filing(second) is :unavailable }
  require range_list(from, until).count(second => facts.counts(threshold, second))
    >= threshold.seconds
  claim facts.verdict_of(threshold) is :reached

  period_is_an_outage(facts, threshold, from, until)
}

// The recorder's own blindness is never certified as an outage.
pub proof fn outage_was_seen(facts: Facts, second: Int) {
  require facts.filing(second) is :unavailable
  claim any service in facts.rules.services { facts.is_seen_down(service.need, second) }

  failed_services_were_seen(facts, second)
}

// Controls can't give a lawyer more time, and can't be what denies it.
pub proof fn controls_only_add_doubt(facts: Facts) {
  spec bare = facts.without_controls()
  claim every second in 0..facts.day.size() {
    only_adds_doubt(bare.filing(second), facts.filing(second))
  }

  claim if facts.verdict() is :reached { bare.verdict() is :reached }
  claim if facts.verdict() is :not_reached { bare.verdict() is :not_reached }

  filing_only_gains_doubt(facts)
  verdicts_only_gain_doubt(facts)
}

// Declaring maintenance hides no outage. It takes nothing from the thresholds that had happened by
// then, and nothing at all if the maintenance had already begun.
pub proof fn maintenance_takes_nothing_back(before: Facts, after: Facts, entry: Entry) {
  require after.adds_maintenance(before, entry)
  claim every second in 0..before.day.size() { after.filing(second) == before.filing(second) }
  claim every threshold in before.rules.thresholds {
    every second in 0..before.day.size() {
      if before.day.from + second <= entry.made.at {
        after.counts(threshold, second) == before.counts(threshold, second)
      }
    }
  }

  claim if entry.span.from <= entry.made.at { after.verdict() == before.verdict() }

  maintenance_leaves_filing(before, after, entry)
  if entry.span.from <= entry.made.at { late_maintenance_leaves_verdicts(before, after, entry) }
}

// The terms that the promises use.

// Whether this could be what really happened, given what was seen of each component.
pub spec fn Facts.allows(self, history: [Set<Text>]) -> Bool {
  history.size == @day.until - @day.from and every second, working in history {
    every name: Text { needs.allows(@component(name, second), working.has(name)) }
  }
}

pub spec fn Facts.could_file(self, working: Set<Text>) -> Bool {
  every service in @rules.services { needs.is_met(service.need, working) }
}

pub spec fn Facts.really_down(self, history: [Set<Text>]) -> [Bool] {
  history.map(working => not @could_file(working))
}

pub spec fn Facts.was_reached(self, threshold: Threshold, history: [Set<Text>]) -> Bool {
  if threshold.is_unbroken {
    return stretches.has_outage(
      @really_down(history),
      @counted_seconds(threshold),
      threshold.seconds,
    )
  }

  downtime = range_list(0, history.size)
    .count(second => @counts(threshold, second) and not @could_file(history[second]))
  downtime >= threshold.seconds
}

// Whether a probe failed in this second, or two in a row did on either side of it, and none of them
// was set aside.
spec fn Facts.rests_on_seen_probes(self, name: Text, second: Int) -> Bool {
  failures = @around.failures.get(name) else return false
  @could_see(name, second) and any failed in failures {
    (earlier, later) = (failed.from - 1 - @day.from, failed.until - 1 - @day.from)
    second == later
      or (earlier < second < later and @could_see(name, earlier) and @could_see(name, later))
  }
}

// Whether the need fails on nothing but staff's corrections, and probes that failed with no control
// or with one that held throughout the margin.
pub spec fn Facts.is_seen_down(self, need: Need, second: Int) -> Bool {
  match need {
    :component(name) => entries.corrected_at(:unobserved, name, @ledger, @day.from + second)
        is :unavailable
      or (needs.component_state(@probed, name, second) is :unavailable
        and (@rules.control_of(name) is none or @rests_on_seen_probes(name, second)))
    :at_least(count, parts) => parts.count(part => not @is_seen_down(part, second)) < count
  }
}

spec fn only_adds_doubt(without: State, checked: State) -> Bool {
  checked == without or (without is :unavailable and checked is :unobserved)
}

spec fn Facts.without_controls(self) -> Facts {
  Facts { ..self, rules: Rules { ..@rules, controls: [], margin_seconds: 0 } }
}

// Whether these are the earlier facts, once this maintenance has been declared.
pub spec fn Facts.adds_maintenance(self, before: Facts, entry: Entry) -> Bool {
  entry.kind is :maintenance
    and @ledger == before.ledger + [entry]
    and identical(self, Facts { ..before, ledger: @ledger })
}
