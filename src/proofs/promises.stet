// The steps that prove promises.stet, in its order. Nothing here is a promise.
part of facts

proof fn need_is_true(facts: Facts, need: Need, history: [Set<Text>], second: Int) {
  require facts.allows(history), 0 <= second < history.size
  claim needs.allows(facts.state(need, second), needs.is_met(need, history[second]))

  if need is :at_least(_, parts) {
    prove every part in parts {
      needs.allows(facts.state(part, second), needs.is_met(part, history[second]))
    } by {
      need_is_true(facts, part, history, second)
    }
  }
}

proof fn services_are_true(facts: Facts, history: [Set<Text>], second: Int) {
  require facts.allows(history), 0 <= second < history.size
  claim every service in facts.rules.services {
    needs.allows(facts.state(service.need, second), needs.is_met(service.need, history[second]))
  } by {
    need_is_true(facts, service.need, history, second)
  }
}

proof fn each_second_is_true(facts: Facts, history: [Set<Text>]) {
  require facts.allows(history)
  claim every second in 0..history.size {
    needs.allows(facts.filing(second), facts.could_file(history[second]))
  } by {
    filing_is_true(facts, history, second)
  }
}

proof fn unbroken_verdicts_are_true(facts: Facts, history: [Set<Text>]) {
  require facts.allows(history)
  require every second in 0..history.size {
    needs.allows(facts.filing(second), facts.could_file(history[second]))
  }

  claim every threshold in facts.rules.thresholds {
    if threshold.is_unbroken and facts.verdict_of(threshold) is not :undetermined {
      (facts.verdict_of(threshold) is :reached) == facts.was_reached(threshold, history)
    }
  } by {
    spec counts = facts.counted_seconds(threshold)
    stretches.outage_remains(
      facts.surely_down(),
      facts.really_down(history),
      counts,
      threshold.seconds,
    )
    stretches.outage_remains(
      facts.really_down(history),
      facts.possibly_down(),
      counts,
      threshold.seconds,
    )
  }
}

proof fn period_is_an_outage(facts: Facts, threshold: Threshold, from: Int, until: Int) {
  require 0 <= from <= until <= facts.day.size()
  require every second in from..until { facts.filing(second) is :unavailable }
  require range_list(from, until).count(second => facts.counts(threshold, second))
    >= threshold.seconds
  claim stretches.is_outage(
    facts.surely_down(),
    facts.counted_seconds(threshold),
    threshold.seconds,
    from,
    until,
  )
}

proof fn failure_was_seen(facts: Facts, need: Need, second: Int) {
  claim if facts.state(need, second) is :unavailable { facts.is_seen_down(need, second) }

  match need {
    :component(name) => entries.correction_overrides(name, facts.ledger, facts.day.from + second)
    :at_least(_, parts) => prove every part in parts {
      if facts.state(part, second) is :unavailable { facts.is_seen_down(part, second) }
    } by {
      failure_was_seen(facts, part, second)
    }
  }
}

proof fn failed_services_were_seen(facts: Facts, second: Int) {
  claim every service in facts.rules.services {
    if facts.state(service.need, second) is :unavailable {
      facts.is_seen_down(service.need, second)
    }
  } by {
    failure_was_seen(facts, service.need, second)
  }
}

proof fn need_only_gains_doubt(facts: Facts, need: Need, second: Int) {
  spec bare = facts.without_controls()
  claim only_adds_doubt(bare.state(need, second), facts.state(need, second))

  match need {
    :component(name) => entries.correction_overrides(name, facts.ledger, facts.day.from + second)
    :at_least(_, parts) => prove every part in parts {
      only_adds_doubt(bare.state(part, second), facts.state(part, second))
    } by {
      need_only_gains_doubt(facts, part, second)
    }
  }
}

proof fn filing_only_gains_doubt(facts: Facts) {
  spec bare = facts.without_controls()
  claim every second in 0..facts.day.size() {
    only_adds_doubt(bare.filing(second), facts.filing(second))
  }

  prove every second in 0..facts.day.size() {
    every service in facts.rules.services {
      only_adds_doubt(bare.state(service.need, second), facts.state(service.need, second))
    }
  } by {
    need_only_gains_doubt(facts, service.need, second)
  }
}

proof fn doubt_settles_nothing(bare: Facts, facts: Facts, threshold: Threshold) {
  require bare.day == facts.day
  require every second in 0..facts.day.size() {
    only_adds_doubt(bare.filing(second), facts.filing(second))
      and bare.counts(threshold, second) == facts.counts(threshold, second)
  }

  claim facts.verdict_of(threshold) is :undetermined
    or bare.verdict_of(threshold) == facts.verdict_of(threshold)

  if threshold.is_unbroken {
    spec counts = facts.counted_seconds(threshold)
    stretches.outage_remains(facts.surely_down(), bare.surely_down(), counts, threshold.seconds)
    stretches.outage_remains(bare.surely_down(), bare.possibly_down(), counts, threshold.seconds)
    stretches.outage_remains(bare.possibly_down(), facts.possibly_down(), counts, threshold.seconds)
  }
}

proof fn verdicts_only_gain_doubt(facts: Facts) {
  spec bare = facts.without_controls()

  require every second in 0..facts.day.size() {
    only_adds_doubt(bare.filing(second), facts.filing(second))
  }

  claim every threshold in facts.rules.thresholds {
    facts.verdict_of(threshold) is :undetermined
      or bare.verdict_of(threshold) == facts.verdict_of(threshold)
  } by {
    doubt_settles_nothing(bare, facts, threshold)
  }
}

proof fn maintenance_leaves_controls(
  before: Facts,
  after: Facts,
  entry: Entry,
  control: Need,
  second: Int,
) {
  require after.adds_maintenance(before, entry)
  claim after.holds(control, second) == before.holds(control, second)

  if control is :at_least(_, parts) {
    prove every part in parts { after.holds(part, second) == before.holds(part, second) } by {
      maintenance_leaves_controls(before, after, entry, part, second)
    }
  }
}

proof fn maintenance_hides_nothing(
  before: Facts,
  after: Facts,
  entry: Entry,
  need: Need,
  second: Int,
) {
  require after.adds_maintenance(before, entry)
  claim after.state(need, second) == before.state(need, second)

  if need is :at_least(_, parts) {
    prove every part in parts { after.state(part, second) == before.state(part, second) } by {
      maintenance_hides_nothing(before, after, entry, part, second)
    }
  }

  if need is :component(name) and before.rules.control_of(name) is some(control) {
    prove every near: Int { after.holds(control, near) == before.holds(control, near) } by {
      maintenance_leaves_controls(before, after, entry, control, near)
    }
  }
}

proof fn maintenance_leaves_filing(before: Facts, after: Facts, entry: Entry) {
  require after.adds_maintenance(before, entry)
  claim every second in 0..before.day.size() { after.filing(second) == before.filing(second) }

  prove every second in 0..before.day.size() {
    every service in before.rules.services {
      after.state(service.need, second) == before.state(service.need, second)
    }
  } by {
    maintenance_hides_nothing(before, after, entry, service.need, second)
  }
}

proof fn late_maintenance_leaves_verdicts(before: Facts, after: Facts, entry: Entry) {
  require after.adds_maintenance(before, entry), entry.span.from <= entry.made.at
  require every second in 0..before.day.size() { after.filing(second) == before.filing(second) }
  claim every threshold in before.rules.thresholds {
    after.verdict_of(threshold) == before.verdict_of(threshold)
  }

  prove after.surely_down() == before.surely_down()
  prove after.possibly_down() == before.possibly_down()
  prove every threshold in before.rules.thresholds {
    after.verdict_of(threshold) == before.verdict_of(threshold)
  } by {
    prove after.counted_seconds(threshold) == before.counted_seconds(threshold)
  }
}
