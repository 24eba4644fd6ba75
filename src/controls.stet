// Whether the recorder could see a component. If it couldn't, a failed probe proves nothing.
import ./config { Margin, Rules }
import ./needs { Evidence, State }
import ./timelines { Span }

// A component's timeline with the failures set aside that its control doesn't back up. `around` has
// the states of the controls' components, for the day with its margins.
pub fn applied(
  probed: [State],
  component: Str,
  rules: Rules,
  around: Evidence,
  day: Span,
) -> List<State> {
  require probed.size == day.size()

  control = rules.control_of(component) else return probed
  margin = rules.margin_seconds

  // This is negative if the margin begins before the first instant.
  start = day.from - margin - day.widened(margin).from
  holds = List.filled_by(day.size() + 2 * margin, at => {
    control.state_at(around, start + at) is :available
  })

  could_see = throughout(holds, margin)
  List.filled_by(day.size(), second => {
    if probed[second] is :unavailable and not could_see[second] {
      :unobserved
    } else {
      probed[second]
    }
  })
}

// For each second that has a whole margin on both sides, whether it and all of those hold.
fn throughout(holds: [Bool], margin: Margin) -> List<Bool> {
  require holds.size >= 2 * margin
  claim result.size == holds.size - 2 * margin
  claim every first, found in result {
    found == every at in first..first + 2 * margin + 1 { holds[at] }
  }

  var found = List<Bool>(), unbroken_from = 0
  for at, held in holds {
    if not held { unbroken_from = at + 1 }
    if at >= 2 * margin { found.push(unbroken_from <= at - 2 * margin) }
  }

  found
}
