// Gathers the readings that a day rests on, and lays them out for it to be judged.
import time
import zone { Zone }
import ./calendar
import ./config { Config, Rules }
import ./controls { Around }
import ./entries { Entry }
import ./facts { Facts }
import ./inventory { Inventory, Scope }
import ./journal { Journal }
import ./needs { Evidence }
import ./protocol { refusal }
import ./timelines { Span }

// All that was found, and how far past the day it was looked for.
pub data DayReadings { inventory: Inventory, scope: Scope }

pub fn DayReadings.day(self) -> Span { @inventory.span }

// Whether the day is this date's, and the scope is the one that its rules give these readings.
pub spec fn DayReadings.are_of(self, court: Config, date: time.Date) -> Bool {
  calendar.day_span(court.time_zone, date) == @inventory.span
    and if court.rules_on(date) is some(rules) {
      @scope.reach == reach_of(@inventory, rules)
        and @scope.control_components == rules.control_components()
    }
}

pub fn day_span(court: Config, date: time.Date) -> Span {
  calendar.day_span(court.time_zone, date) else fail refusal("{date} is out of range")
}

// The readings of every component, or `only` of these.
pub fn gather(
  log: Journal,
  court: Config,
  date: time.Date,
  only: Set<Text>? = none,
) -> DayReadings {
  claim if succeeds { result.are_of(court, date) }
  claim if succeeds {
    any Journal.inventory(_, searched, within, named) returned found {
      found == result.inventory
        and searched == result.day()
        and within == result.scope
        and named == only
    }
  }

  // A day whose rules have been removed can still lose readings.
  day = day_span(court, date)
  rules = court.rules_on(date) else {
    bare = Scope { reach: day, control_components: Set() }
    return DayReadings { inventory: log.inventory(day, bare, only), scope: bare }
  }

  // A failure that crosses midnight takes the controls' reach with it. Then all is read again, so
  // that the scope is the one for the very readings that are judged.
  var reach = day.widened(rules.margin_seconds)
  loop {
    scope = Scope { reach, control_components: rules.control_components() }
    readings = log.inventory(day, scope, only)
    reach = reach_of(readings, rules)
    if reach == scope.reach { return DayReadings { inventory: readings, scope } }
  }
}

pub fn reach_of(readings: Inventory, rules: Rules) -> Span {
  // No failure is set aside just because its control's readings weren't looked for.
  spec margin = rules.margin_seconds
  claim result.from <= readings.span.widened(margin).from
  claim result.until >= readings.span.widened(margin).until
  claim every control in rules.controls {
    every failed in readings.failures(control.component) {
      result.until >= failed.widened(margin).until
        and (failed.size() <= 1 or result.from <= max(failed.from - 1 - margin, 0))
    }
  }

  failures = rules.controls.flat_map(control => readings.failures(control.component))
  controls.reach(readings.span, failures, rules.margin_seconds)
}

// What the day is judged by, if these are its rules and the staff's entries.
pub fn DayReadings.facts(self, time_zone: Zone, rules: Rules, ledger: [Entry]) -> Facts {
  from ledger

  probed = evidence_of(@inventory, rules.filing().components(), @day())
  around = Around {
    failures: Map.of(
      rules.controls,
      control => (control.component, @inventory.failures(control.component)),
    ),
    reach: @scope.reach,
    states: evidence_of(@inventory, rules.control_components(), @scope.reach),
  }

  Facts {
    day: @day(),
    time_zone,
    rules,
    probed: Frozen.of(probed),
    around: Frozen.of(around),
    ledger,
  }
}

fn evidence_of(readings: Inventory, components: Set<Text>, span: Span) -> Evidence {
  claim every name in components { result.get(name) == readings.timeline(name, span) }

  var evidence: Evidence = Map()
  for component in components { evidence[component] = readings.timeline(component, span) }
  evidence
}
