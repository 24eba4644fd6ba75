// What staff have declared, and how it bears on a day.
import ./config { Line, Rules }
import ./needs { State }
import ./timelines { Instant, Span }

// Who did something, when and why.
pub data Signature { at: Instant, user: Int, reason: Line }

pub type Kind = maintenance | correction(Correction)

// Says what state a component was really in, whatever its probe said. The court's definition then
// applies as usual, so a correction can't make an outage of a component that had a substitute.
pub data Correction { component: Text, state: State }

// Says that maintenance lasts only until this time, which is inside the period that was declared.
pub data Ending { until: Instant, made: Signature }

// An entry that was withdrawn has no effect, but statements still show it.
pub data Entry {
  number: Int,
  kind: Kind,
  span: Span,
  made: Signature,
  withdrawn: Signature? = none,
  ended: Ending? = none,
}
  where if ended is some(ending) {
    kind is :maintenance and span.from < ending.until < span.until
  }

// The period that was declared, up to any new end.
pub fn Entry.period(self) -> Span {
  ending = @ended else return @span
  Span { from: @span.from, until: ending.until }
}

// Whether the entry stands, and its period includes this instant.
pub spec fn applies(entry: Entry, instant: Int) -> Bool {
  entry.withdrawn is none
    and entry.span.from <= instant < entry.span.until
    and if entry.ended is some(ending) { instant < ending.until }
}

// Whether it's maintenance that was declared with more than the notice that the rules ask for.
pub spec fn gave_notice(entry: Entry, rules: Rules) -> Bool {
  entry.kind is :maintenance and entry.span.from - entry.made.at > rules.notice_seconds
}

pub spec fn is_excused_at(entries: [Entry], rules: Rules, instant: Int) -> Bool {
  rules.excuses_maintenance
    and any entry in entries { applies(entry, instant) and gave_notice(entry, rules) }
}

// Ending maintenance excuses nothing new, and takes nothing from before its new end.
pub proof fn ending_only_takes_the_rest(
  before: [Entry],
  after: [Entry],
  ending: Ending,
  rules: Rules,
  instant: Int,
) {
  require after.size == before.size
  require every i, entry in before { after[i] == entry or after[i].is_ending_of(entry, ending) }
  claim if is_excused_at(after, rules, instant) { is_excused_at(before, rules, instant) }
  claim if is_excused_at(before, rules, instant) and instant < ending.until {
    is_excused_at(after, rules, instant)
  }
}

// Whether this is `earlier`, which stood in full, with nothing changed but that it has this ending.
pub spec fn Entry.is_ending_of(self, earlier: Entry, ending: Ending) -> Bool {
  (@number, @kind, @span, @made) == (earlier.number, earlier.kind, earlier.span, earlier.made)
    and @withdrawn is none
    and earlier.withdrawn is none
    and earlier.ended is none
    and @ended == ending
}

pub spec fn is_corrected_at(component: Str, entries: [Entry], instant: Int) -> Bool {
  any entry in entries {
    applies(entry, instant) and entry.kind is :correction(fact) and fact.component == component
  }
}

// A component's state by the latest correction that applies to it, or else by its probe.
pub spec fn corrected_at(probed: State, component: Str, entries: [Entry], instant: Int) -> State {
  latest = entries.last() else return probed
  if applies(latest, instant) and latest.kind is :correction(fact) and fact.component == component {
    fact.state
  } else {
    corrected_at(probed, component, entries[..entries.size - 1], instant)
  }
}

// Where a correction applies, what the probe said makes no difference. Elsewhere it stands.
pub proof fn correction_overrides(component: Str, entries: [Entry], instant: Int) {
  claim every probed: State {
    corrected_at(probed, component, entries, instant)
      == if is_corrected_at(component, entries, instant) {
        corrected_at(:unobserved, component, entries, instant)
      } else {
        probed
      }
  }

  if not entries.is_empty() {
    correction_overrides(component, entries[..entries.size - 1], instant)
  }
}

pub fn Entry.is_excused(self, rules: Rules) -> Bool {
  claim result == (rules.excuses_maintenance and @withdrawn is none and gave_notice(self, rules))

  @kind is :maintenance
    and @withdrawn is none
    and rules.excuses_maintenance
    and @made.at + rules.notice_seconds < @span.from
}

// A correction of a control's component matters in all of the controls' reach.
pub fn Entry.bears_on(self, day: Span, control_components: Set<Text>, reach: Span) -> Bool {
  is_of_control = @kind is :correction(fact) and control_components.has(fact.component)
  @span.overlaps(if is_of_control { reach } else { day })
}

// For each second of the day, whether it's left out of the thresholds.
pub fn excused_seconds(entries: [Entry], rules: Rules, day: Span) -> List<Bool> {
  claim result.size == day.size()
  claim every second in 0..day.size() {
    result[second] == is_excused_at(entries, rules, day.from + second)
  }

  timelines.coverage(
    entries.filter(entry => entry.is_excused(rules)).map(entry => entry.period()),
    day,
  )
}

// The state that this entry gives the component, if it gives one.
pub fn Entry.corrects(self, component: Str) -> State? {
  claim if result is some(state) {
    @withdrawn is none
      and @kind is :correction(fact)
      and fact.component == component
      and fact.state == state
  }

  :correction(correction) = @kind else return none
  if @withdrawn is none and correction.component == component { correction.state } else { none }
}

// A timeline for `span`, which is a day or its controls' reach, once staff have corrected it. Where
// corrections overlap, the later entry wins.
pub fn corrected(probed: [State], component: Str, entries: [Entry], span: Span) -> List<State> {
  require probed.size == span.size()
  claim result.size == span.size()
  claim every second in 0..span.size() {
    result[second] == corrected_at(probed[second], component, entries, span.from + second)
  }

  var timeline = copy probed
  for entry in entries {
    state = entry.corrects(component) else continue
    for instant in max(entry.span.from, span.from)..min(entry.span.until, span.until) {
      timeline[instant - span.from] = state
    }
  }

  timeline
}
