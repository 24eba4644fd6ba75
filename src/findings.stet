// Works out a day's facts from the evidence and the court's rules.
import zone { Zone }
import ./calendar
import ./config { Rules }
import ./entries { Entry }
import ./needs { Evidence, State }
import ./thresholds { Assessment, Second, Threshold, Verdict }
import ./timelines { Period, Span, Totals }

pub data Findings {
  day: Span,
  totals: Totals,
  outages: List<Incident>,
  gaps: List<Incident>,
  services: List<(Text, Totals)>,
  assessments: List<(Threshold, Assessment)>,
  verdict: Verdict,
  // The staff's entries that touch this day.
  entries: List<Entry>,
}

// A time when filing was unavailable, or unobserved, with the services and the components that were
// in that state for any of it.
pub data Incident { span: Span, services: List<Text>, components: List<Text> }

pub fn of_day(day: Span, court: Zone, rules: Rules, probed: Evidence, ledger: [Entry]) -> Findings {
  claim result.totals.available + result.totals.unavailable + result.totals.unobserved == day.size()
  claim result.outages.sum(outage => outage.span.size()) == result.totals.unavailable
  claim result.gaps.sum(gap => gap.span.size()) == result.totals.unobserved

  evidence: Evidence = Map.of_pairs(
    probed.map((name, timeline) => (copy name, entries.corrected(timeline, name, ledger, day)))
  )
  filing = timelines.of_service(rules.filing(), evidence, day)
  services: Evidence = Map.of(
    rules.services,
    service => (service.name, timelines.of_service(service.need, evidence, day)),
  )

  excused = entries.excused_seconds(ledger, rules, day)
  seconds = List.filled_by(day.size(), second => Second {
    state: filing[second],
    clock: calendar.clock_time(court, day.from + second),
    is_excused: excused[second],
  })

  assessments = rules.thresholds.map(threshold => (threshold, threshold.assess(seconds)))

  Findings {
    day,
    totals: timelines.totals(filing),
    outages: incidents(day, filing, :unavailable, services, evidence),
    gaps: incidents(day, filing, :unobserved, services, evidence),
    services: services.map((name, timeline) => (copy name, timelines.totals(timeline))),
    verdict: thresholds.overall(assessments.map(((_, assessment)) => assessment.verdict)),
    assessments,
    entries: ledger.filter(entry => entry.span.overlaps(day)),
  }
}

// What the probes showed by themselves, or none if staff haven't corrected this day.
pub fn uncorrected(
  day: Span,
  court: Zone,
  rules: Rules,
  probed: Evidence,
  ledger: [Entry],
) -> Findings? {
  is_corrected = ledger.any(entry => {
    entry.kind is :correction(_) and entry.withdrawn is none and entry.span.overlaps(day)
  })

  if not is_corrected { return none }
  of_day(day, court, rules, probed, ledger.filter(entry => entry.kind is not :correction(_)))
}

fn incidents(
  day: Span,
  filing: [State],
  state: State,
  services: Evidence,
  components: Evidence,
) -> List<Incident> {
  require filing.size == day.size()
  claim result.sum(incident => incident.span.size()) == filing.count_of(state)

  timelines.periods(filing, state).map(period => Incident {
    span: Span { from: day.from + period.from, until: day.from + period.until },
    services: names_in_state(services, period, state),
    components: names_in_state(components, period, state),
  })
}

fn names_in_state(named: Evidence, period: Period, state: State) -> List<Text> {
  named.filter_map((name, timeline) => {
    if timeline[period.from..period.until].has(state) { some(copy name) } else { none }
  })
}
