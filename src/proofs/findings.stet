// Why the timelines that `of_day` works with agree with the facts.
part of findings

spec fn holds_components(evidence: Evidence, facts: Facts) -> Bool {
  every name: Text {
    every second in 0..facts.day.size() {
      needs.component_state(evidence, name, second) == facts.component(name, second)
    }
  }
}

spec fn holds_controls(around: Around, facts: Facts) -> Bool {
  around.reach == facts.around.reach
    and identical(around.failures, facts.around.failures)
    and every name: Text {
      every instant in around.reach.from..around.reach.until {
        controls.holds_at(:component(name), around, instant)
          == facts.holds(:component(name), instant - facts.day.from)
      }
    }
}

proof fn control_agrees(facts: Facts, around: Around, control: Need, instant: Int) {
  require holds_controls(around, facts), around.reach.from <= instant < around.reach.until
  claim controls.holds_at(control, around, instant)
    == facts.holds(control, instant - facts.day.from)

  if control is :at_least(_, parts) {
    prove every part in parts {
      controls.holds_at(part, around, instant) == facts.holds(part, instant - facts.day.from)
    } by {
      control_agrees(facts, around, part, instant)
    }
  }
}

proof fn view_agrees(facts: Facts, around: Around, name: Text, control: Need, instant: Int) {
  require holds_controls(around, facts), facts.rules.control_of(name) == control
  claim controls.holds_around(control, around, facts.rules.margin_seconds, instant)
    == facts.could_see(name, instant - facts.day.from)

  prove every near in around.reach.from..around.reach.until {
    controls.holds_at(control, around, near) == facts.holds(control, near - facts.day.from)
  } by {
    control_agrees(facts, around, control, near)
  }
}

proof fn backing_agrees(facts: Facts, around: Around) {
  spec margin = facts.rules.margin_seconds

  require holds_controls(around, facts)

  claim every name: Text {
    every second in 0..facts.day.size() {
      if facts.rules.control_of(name) is some(control) {
        facts.failure_counts(name, second)
          == (around.failures.get(name) is some(failures)
            and controls.backs_up(control, around, margin, failures, facts.day.from + second))
      }
    }
  } by {
    if facts.rules.control_of(name) is some(control) {
      prove every instant: Int {
        controls.holds_around(control, around, margin, instant)
          == facts.could_see(name, instant - facts.day.from)
      } by {
        view_agrees(facts, around, name, control, instant)
      }
    }
  }
}

spec fn differs(facts: Facts, evidence: Evidence, name: Text, second: Int) -> Bool {
  facts.probed.has(name)
    and needs.component_state(evidence, name, second) != entries.corrected_at(
      needs.component_state(facts.probed, name, second),
      name,
      facts.ledger,
      facts.day.from + second,
    )
}

proof fn set_aside_agrees(facts: Facts, evidence: Evidence) {
  require holds_components(evidence, facts)
  require every _, timeline in facts.probed { timeline.size == facts.day.size() }
  claim every name: Text {
    every second in 0..facts.day.size() {
      facts.is_set_aside(name, second) == differs(facts, evidence, name, second)
    }
  } by {
    entries.correction_overrides(name, facts.ledger, facts.day.from + second)
  }
}

spec fn follows(timeline: [State], evidence: Evidence, need: Need, day: Span) -> Bool {
  timeline.size == day.size()
    and every second, state in timeline { state == need.state_at(evidence, second) }
}

proof fn need_agrees(facts: Facts, evidence: Evidence, need: Need, second: Int) {
  require holds_components(evidence, facts), 0 <= second < facts.day.size()
  claim need.state_at(evidence, second) == facts.state(need, second)

  if need is :at_least(_, parts) {
    prove every part in parts { part.state_at(evidence, second) == facts.state(part, second) } by {
      need_agrees(facts, evidence, part, second)
    }
  }
}

proof fn filing_agrees(facts: Facts, evidence: Evidence, filing: [State]) {
  require holds_components(evidence, facts)
  require follows(filing, evidence, facts.rules.filing(), facts.day)
  claim every second, state in filing { state == facts.filing(second) }
  claim every state: State { filing.count_of(state) == facts.total(state) }

  prove every second, state in filing { state == facts.filing(second) } by {
    need_agrees(facts, evidence, facts.rules.filing(), second)
  }
}

proof fn service_agrees(facts: Facts, evidence: Evidence, need: Need, timeline: [State]) {
  require holds_components(evidence, facts), follows(timeline, evidence, need, facts.day)
  claim sums_up(timelines.totals(timeline), facts, need)

  prove every second, state in timeline { state == facts.state(need, second) } by {
    need_agrees(facts, evidence, need, second)
  }

  prove every state: State { timeline.count_of(state) == facts.service_total(need, state) }
}

proof fn services_agree(facts: Facts, evidence: Evidence, services: Evidence) {
  require holds_components(evidence, facts)
  require every name, timeline in services {
    any service in facts.rules.services {
      service.name == name and follows(timeline, evidence, service.need, facts.day)
    }
  }

  claim every name, timeline in services {
    any service in facts.rules.services {
      service.name == name and sums_up(timelines.totals(timeline), facts, service.need)
    }
  }

  prove every _, timeline in services {
    every service in facts.rules.services {
      if follows(timeline, evidence, service.need, facts.day) {
        sums_up(timelines.totals(timeline), facts, service.need)
      }
    }
  } by {
    service_agrees(facts, evidence, service.need, timeline)
  }
}

proof fn assessments_agree(facts: Facts, seconds: [Second]) {
  require seconds.size == facts.day.size()
  require every second, seen in seconds {
    seen.state == facts.filing(second)
      and seen.clock == calendar.clock_time(facts.time_zone, facts.day.from + second)
      and seen.is_excused
        == entries.is_excused_at(facts.ledger, facts.rules, facts.day.from + second)
  }

  claim every threshold in facts.rules.thresholds {
    assesses(threshold.assess(seconds), facts, threshold)
  }

  prove thresholds.down_seconds(seconds, :worked) == facts.surely_down()
  prove thresholds.down_seconds(seconds, :failed) == facts.possibly_down()
  prove every threshold in facts.rules.thresholds {
    threshold.counted_seconds(seconds) == facts.counted_seconds(threshold)
  }
}
