// Works out a day's facts from the evidence and the court's rules.
part proofs/findings

import ./calendar
import ./controls { Around }
import ./entries { Entry }
import ./facts { Facts }
import ./needs { Evidence, Need, State }
import ./stretches
import ./thresholds { Assessment, Second, Threshold, Verdict }
import ./timelines { Period, Span, Totals }

pub data Findings {
  day: Span,
  totals: Totals,
  outages: List<Incident>,
  gaps: List<Incident>,
  // By start, and then by name.
  set_aside: List<SetAside>,
  services: List<(Text, Totals)>,
  assessments: List<(Threshold, Assessment)>,
  verdict: Verdict,
  // The staff's entries that touch this day, or correct a control's component within its reach.
  entries: List<Entry>,
}

// A time when filing was unavailable, or unobserved, with the services and the components that were
// in that state for any of it.
pub data Incident { span: Span, services: List<Text>, components: List<Text> }

// An unbroken period in which a component's probe failed, but its control didn't back that up.
pub data SetAside { component: Text, span: Span }

// Whether each second in this state is in just one of the incidents, and no other second is in any.
pub spec fn lists(found: [Incident], facts: Facts, state: State) -> Bool {
  (every incident in found {
    facts.day.from <= incident.span.from < incident.span.until <= facts.day.until
  })
    and (every i in 1..found.size { found[i - 1].span.until < found[i].span.from })
    and every second in 0..facts.day.size() {
      (facts.filing(second) == state) == any incident in found {
        incident.span.from <= facts.day.from + second < incident.span.until
      }
    }
}

pub spec fn is_listed(found: [SetAside], component: Text, instant: Int) -> Bool {
  any period in found {
    period.component == component and period.span.from <= instant < period.span.until
  }
}

pub spec fn assesses(found: Assessment, facts: Facts, threshold: Threshold) -> Bool {
  is_counted = if threshold.is_unbroken {
    stretches.is_most(facts.surely_down(), facts.counted_seconds(threshold), found.unavailable)
  } else {
    found.unavailable == facts.counted(threshold, :unavailable)
  }

  is_counted
    and found.unobserved == facts.counted(threshold, :unobserved)
    and found.verdict == facts.verdict_of(threshold)
}

pub spec fn touches(entry: Entry, facts: Facts) -> Bool {
  is_of_control =
    entry.kind is :correction(fact) and facts.rules.control_components().has(fact.component)
  span = if is_of_control { facts.around.reach } else { facts.day }
  entry.span.from < entry.span.until
    and span.from < span.until
    and entry.span.from < span.until
    and span.from < entry.span.until
}

pub spec fn sums_up(found: Totals, facts: Facts, need: Need) -> Bool {
  found.available == facts.service_total(need, :available)
    and found.unavailable == facts.service_total(need, :unavailable)
    and found.unobserved == facts.service_total(need, :unobserved)
}

// Whether the totals, the periods and the verdicts are the ones that follow from the facts.
pub spec fn reports(found: Findings, facts: Facts) -> Bool {
  found.day == facts.day
    and found.totals.available == facts.total(:available)
    and found.totals.unavailable == facts.total(:unavailable)
    and found.totals.unobserved == facts.total(:unobserved)
    and lists(found.outages, facts, :unavailable)
    and lists(found.gaps, facts, :unobserved)
    and found.assessments.size == facts.rules.thresholds.size
    and (every i, threshold in facts.rules.thresholds {
      found.assessments[i].0 == threshold and assesses(found.assessments[i].1, facts, threshold)
    })
    and found.verdict == facts.verdict()
}

pub fn of_day(facts: Facts) -> Findings {
  claim result.totals.available + result.totals.unavailable + result.totals.unobserved
    == facts.day.size()
  claim result.outages.sum(outage => outage.span.size()) == result.totals.unavailable
  claim result.gaps.sum(gap => gap.span.size()) == result.totals.unobserved

  claim reports(result, facts)
  claim every name: Text {
    every second in 0..facts.day.size() {
      is_listed(result.set_aside, name, facts.day.from + second) == facts.is_set_aside(name, second)
    }
  }

  claim every service in facts.rules.services {
    any named in result.services { named.0 == service.name }
  }

  claim every named in result.services {
    any service in facts.rules.services {
      service.name == named.0 and sums_up(named.1, facts, service.need)
    }
  }

  claim result.entries == facts.ledger.filter(entry => touches(entry, facts))

  Facts { day, time_zone, rules, probed, around, ledger } = facts
  corrected_around = Around {
    failures: around.failures,
    reach: around.reach,
    states: Map.of_pairs(around.states.map((name, timeline) => {
      (copy name, entries.corrected(timeline, name, ledger, around.reach))
    })),
  }

  // Corrections come last, so that none is set aside.
  evidence: Evidence = Map.of_pairs(probed.map((name, timeline) => {
    seen = controls.applied(timeline, name, rules, corrected_around, day)
    (copy name, entries.corrected(seen, name, ledger, day))
  }))

  proof backing_agrees(facts, corrected_around)

  aside = set_aside(facts, evidence)
  proof set_aside_agrees(facts, evidence)

  filing = timelines.of_service(rules.filing(), evidence, day)
  proof filing_agrees(facts, evidence, filing)

  services: Evidence = Map.of(
    rules.services,
    service => (service.name, timelines.of_service(service.need, evidence, day)),
  )

  excused = entries.excused_seconds(ledger, rules, day)
  seconds = List.filled_by(day.size(), second => Second {
    state: filing[second],
    clock: calendar.clock_time(time_zone, day.from + second),
    is_excused: excused[second],
  })

  proof assessments_agree(facts, seconds)
  proof services_agree(facts, evidence, services)
  assessments = rules.thresholds.map(threshold => (threshold, threshold.assess(seconds)))
  control_components = rules.control_components()

  Findings {
    day,
    totals: timelines.totals(filing),
    outages: incidents(day, filing, :unavailable, services, evidence),
    gaps: incidents(day, filing, :unobserved, services, evidence),
    set_aside: aside,
    services: services.map((name, timeline) => (copy name, timelines.totals(timeline))),
    verdict: thresholds.overall(assessments.map(((_, assessment)) => assessment.verdict)),
    assessments,
    entries: ledger.filter(entry => entry.bears_on(day, control_components, around.reach)),
  }
}

// What the probes showed by themselves, or none if staff haven't corrected this day.
pub fn uncorrected(facts: Facts) -> Findings? {
  claim (result is none) == every entry in facts.ledger {
    entry.kind is :maintenance or entry.withdrawn is not none or not touches(entry, facts)
  }

  // Maintenance is excused here just as it is in the corrected result.
  claim if result is some(found) {
    reports(found, Facts {
      ..facts,
      ledger: facts.ledger.filter(entry => entry.kind is :maintenance),
    })
  }

  control_components = facts.rules.control_components()
  is_corrected = facts.ledger.any(entry => {
    entry.kind is :correction(_)
      and entry.withdrawn is none
      and entry.bears_on(facts.day, control_components, facts.around.reach)
  })

  if not is_corrected { return none }
  of_day(Facts { ..facts, ledger: facts.ledger.filter(entry => entry.kind is not :correction(_)) })
}

// The seconds in which `evidence` differs from what it would be with no controls.
fn set_aside(facts: Facts, evidence: Evidence) -> List<SetAside> {
  claim every name: Text {
    every second in 0..facts.day.size() {
      is_listed(result, name, facts.day.from + second)
        == (facts.rules.control_of(name) is not none and differs(facts, evidence, name, second))
    }
  }

  var found = List<SetAside>()
  for component, timeline in facts.probed {
    invariant every name: Text {
      every second in 0..facts.day.size() {
        is_listed(found, name, facts.day.from + second)
          == (not _rest.has(name)
            and facts.rules.control_of(name) is not none
            and differs(facts, evidence, name, second))
      }
    }

    if facts.rules.control_of(component) is none { continue }
    unchecked = entries.corrected(timeline, component, facts.ledger, facts.day)
    found.append(differences(component, unchecked, evidence[component], facts.day))
  }

  found.sort_by(period => (period.span.from, period.component[..]))
  found
}

fn differences(component: Text, unchecked: [State], checked: [State], day: Span) -> List<SetAside> {
  require unchecked.size == day.size(), checked.size == day.size()
  claim every period in result { period.component == component }
  claim every second in 0..day.size() {
    is_listed(result, component, day.from + second) == (unchecked[second] != checked[second])
  }

  is_different = List.filled_by(day.size(), second => unchecked[second] != checked[second])
  timelines.periods(is_different, true).map(period => SetAside {
    component,
    span: Span { from: day.from + period.from, until: day.from + period.until },
  })
}

fn incidents(
  day: Span,
  filing: [State],
  state: State,
  services: Evidence,
  components: Evidence,
) -> List<Incident> {
  require filing.size == day.size()
  claim result.sum(incident => incident.span.size()) == filing.count_of(state)
  claim every incident in result {
    day.from <= incident.span.from < incident.span.until <= day.until
  }

  claim every i in 1..result.size { result[i - 1].span.until < result[i].span.from }
  claim every second in 0..day.size() {
    (filing[second] == state) == any incident in result {
      incident.span.from <= day.from + second < incident.span.until
    }
  }

  timelines.periods(filing, state).map(period => Incident {
    span: Span { from: day.from + period.from, until: day.from + period.until },
    services: names_in_state(services, period, state),
    components: names_in_state(components, period, state),
  })
}

fn names_in_state(named: Evidence, period: Period, state: State) -> List<Text> {
  named.filter_map((name, timeline) => {
    if timeline[period.from..period.until].has(state) { some(copy name) } else { none }
  })
}
