// Whether the recorder could see a component. If it couldn't, a failed probe proves nothing.
import ./config { Margin, Rules }
import ./needs { Evidence, Need, State }
import ./timelines { Span }

// What a day's controls go by. `failures` has the failed readings of the components that they're
// for, and `states` has their own components' timelines, for the seconds of `reach`.
pub data Around { failures: Map<Text, List<Span>>, reach: Span, states: Evidence }

// A reading rests on one or two probes. Its own began in its last second.
fn own_probe(reading: Span) -> Int { reading.until - 1 }

// A reading of more than a second also rests on the probe before, which began in the second before
// its first.
fn previous_probe(reading: Span) -> Int? {
  if reading.size() > 1 { reading.from - 1 } else { none }
}

// The seconds in which controls bear on a day that has these failed readings. The claims here and
// in `backs_up` work the two probes out for themselves, so that they check the functions above.
pub fn reach(day: Span, failures: [Span], margin: Margin) -> Span {
  claim result.from <= max(day.from - margin, 0)
  claim result.until >= min(day.until + margin, timelines.end_of_time)
  claim every failed in failures {
    result.until >= min(failed.until + margin, timelines.end_of_time)
      and (failed.size() <= 1 or result.from <= max(failed.from - 1 - margin, 0))
  }

  // It goes no further than that.
  claim result.from == max(day.from - margin, 0) or any failed in failures {
    failed.size() > 1 and result.from == max(failed.from - 1 - margin, 0)
  }

  claim result.until == min(day.until + margin, timelines.end_of_time) or any failed in failures {
    result.until == min(failed.until + margin, timelines.end_of_time)
  }

  var probed = day
  for failed in failures {
    if previous_probe(failed) is some(began) { probed.from = min(probed.from, max(began, 0)) }
    probed.until = max(probed.until, own_probe(failed) + 1)
  }

  probed.widened(margin)
}

pub spec fn holds_at(control: Need, around: Around, instant: Int) -> Bool {
  around.reach.from <= instant < around.reach.until
    and control.state_at(around.states, instant - around.reach.from) is :available
}

pub spec fn holds_around(control: Need, around: Around, margin: Margin, instant: Int) -> Bool {
  every near in instant - margin..instant + margin + 1 { holds_at(control, around, near) }
}

pub spec fn backs_up(
  control: Need,
  around: Around,
  margin: Margin,
  failures: [Span],
  instant: Int,
) -> Bool {
  holds_around(control, around, margin, instant) and any failed in failures {
    failed.from <= instant < failed.until
      and holds_around(control, around, margin, failed.until - 1)
      and (instant == failed.until - 1 or holds_around(control, around, margin, failed.from - 1))
  }
}

// A component's timeline with the failures set aside that its control doesn't back up.
pub fn applied(
  probed: [State],
  component: Str,
  rules: Rules,
  around: Around,
  day: Span,
) -> List<State> {
  require probed.size == day.size()
  claim result.size == day.size()
  claim every second, state in result {
    state
      == if probed[second] is :unavailable
          and rules.control_of(component) is some(control)
          and not (around.failures.get(component) is some(failures)
            and backs_up(control, around, rules.margin_seconds, failures, day.from + second)) {
              State.unobserved
            } else {
              probed[second]
            }
  }

  control = rules.control_of(component) else return probed
  sight = sight_of(control, around, rules.margin_seconds)
  failures = around.failures.get(component) else []
  counts = timelines.coverage(failures.filter_map(failed => sight.counted_part(failed)), day)

  List.filled_by(day.size(), second => {
    if probed[second] is :unavailable and not (counts[second] and sight.has(day.from + second)) {
      :unobserved
    } else {
      probed[second]
    }
  })
}

// For each second of `reach`, whether a control held then and for the margin on both sides.
data Sight { reach: Span, held: List<Bool> } where held.size == reach.size()

fn sight_of(control: Need, around: Around, margin: Margin) -> Sight {
  claim every instant: Int {
    result.has(instant) == holds_around(control, around, margin, instant)
  }

  size = around.reach.size()
  holds = List.filled_by(size + 2 * margin, at => {
    0 <= at - margin < size and control.state_at(around.states, at - margin) is :available
  })

  Sight { reach: around.reach, held: throughout(holds, margin) }
}

fn Sight.has(self, instant: Int) -> Bool {
  @reach.from <= instant < @reach.until and @held[instant - @reach.from]
}

// The seconds of a failed reading that rest only on probes that count.
fn Sight.counted_part(self, failed: Span) -> Span? {
  if failed.size() == 0 or not @has(own_probe(failed)) { return none }
  if previous_probe(failed) is some(began) and not @has(began) {
    return Span { from: own_probe(failed), until: failed.until }
  }

  failed
}

// For each second that has a whole margin on both sides, whether it and all of those hold.
fn throughout(holds: [Bool], margin: Margin) -> List<Bool> {
  require holds.size >= 2 * margin
  claim result.size == holds.size - 2 * margin
  claim every first, all_held in result {
    all_held == every at in first..first + 2 * margin + 1 { holds[at] }
  }

  var found = List<Bool>(), held_from = 0
  for at, held in holds {
    invariant found.size == max(at - 2 * margin, 0)
    invariant 0 <= held_from <= at and (held_from == 0 or not holds[held_from - 1])
    invariant every earlier in held_from..at { holds[earlier] }

    if not held { held_from = at + 1 }
    if at >= 2 * margin { found.push(held_from <= at - 2 * margin) }
  }

  found
}
