// Whether the recorder could see a component. If it couldn't, a failed probe proves nothing.
import ./config { Margin, Rules }
import ./needs { Evidence, Need, State }
import ./timelines { Span }

// The second is counted from the start of the day, and may be outside it.
pub spec fn holds_at(control: Need, around: Evidence, margin: Int, day: Span, second: Int) -> Bool {
  -margin <= second < day.size() + margin
    and control.state_at(around, second + min(margin, day.from)) is :available
}

pub spec fn holds_around(
  control: Need,
  around: Evidence,
  margin: Margin,
  day: Span,
  second: Int,
) -> Bool {
  every near in second - margin..second + margin + 1 {
    holds_at(control, around, margin, day, near)
  }
}

// A component's timeline with the failures set aside that its control doesn't back up. `around` has
// the states of the controls' components, for the day with its margins.
pub fn applied(
  probed: [State],
  component: Str,
  rules: Rules,
  around: Evidence,
  day: Span,
) -> List<State> {
  require probed.size == day.size()
  claim result.size == day.size()
  claim every second, state in result {
    state
      == if probed[second] is :unavailable
          and rules.control_of(component) is some(control)
          and not holds_around(control, around, rules.margin_seconds, day, second) {
            State.unobserved
          } else {
            probed[second]
          }
  }

  control = rules.control_of(component) else return probed
  margin = rules.margin_seconds

  // This is negative if the margin begins before the first instant.
  start = day.from - margin - day.widened(margin).from
  holds = List.filled_by(day.size() + 2 * margin, at => {
    control.state_at(around, start + at) is :available
  })

  could_see = throughout(holds, margin)

  List.filled_by(day.size(), second => {
    if probed[second] is :unavailable and not could_see[second] {
      :unobserved
    } else {
      probed[second]
    }
  })
}

// For each second that has a whole margin on both sides, whether it and all of those hold.
fn throughout(holds: [Bool], margin: Margin) -> List<Bool> {
  require holds.size >= 2 * margin
  claim result.size == holds.size - 2 * margin
  claim every first, all_held in result {
    all_held == every at in first..first + 2 * margin + 1 { holds[at] }
  }

  var found = List<Bool>(), unbroken_from = 0
  for at, held in holds {
    invariant found.size == max(at - 2 * margin, 0)
    invariant 0 <= unbroken_from <= at and (unbroken_from == 0 or not holds[unbroken_from - 1])
    invariant every earlier in unbroken_from..at { holds[earlier] }

    if not held { unbroken_from = at + 1 }
    if at >= 2 * margin { found.push(unbroken_from <= at - 2 * margin) }
  }

  found
}
