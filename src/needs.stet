// The court's definition of a working service, and what partial evidence proves under it.

// What's known of a component, or of a service, during one second.
pub type State = available | unavailable | unobserved

// What has to work. `at_least` covers both a chain, where every part is needed, and redundant
// parts, where one or a quorum will do.
pub type Need = component(Text) | at_least(Int, List<Need>)

// Whether the need is met when exactly these components work.
pub spec fn is_met(need: Need, working: Set<Text>) -> Bool {
  match need {
    :component(name) => working.has(name)
    :at_least(count, parts) => parts.count(part => is_met(part, working)) >= count
  }
}

// Whether a thing that did or didn't work could have been reported in this state.
pub spec fn allows(state: State, works: Bool) -> Bool {
  match state {
    :available => works
    :unavailable => not works
    :unobserved => true
  }
}

// The state of each component, by name, for each second of a day.
pub type Evidence = Map<Text, List<State>>

// A component that there's no evidence about was unobserved.
pub fn component_state(evidence: Evidence, name: Str, second: Int) -> State {
  timeline = evidence.get(name) else return :unobserved
  timeline.get(second) else :unobserved
}

// The state of a group that needs `count` of its parts. It's only an outage if there wouldn't be
// enough even with all the unobserved ones working.
pub fn group_state(count: Int, parts: [State]) -> State {
  // One working substitute is enough, whatever happened to the others.
  claim if count == 1 and parts.has(:available) { result is :available }

  // An unobserved part doesn't hide the failure of another that's needed.
  claim if count == parts.size and parts.has(:unavailable) { result is :unavailable }

  if parts.count(part => part is :available) >= count {
    :available
  } else if parts.count(part => part is not :unavailable) < count {
    :unavailable
  } else {
    :unobserved
  }
}

pub fn Need.state_at(self, evidence: Evidence, second: Int) -> State {
  match self {
    :component(name) => component_state(evidence, name, second)
    :at_least(count, parts) =>
      group_state(count, parts.map(part => part.state_at(evidence, second)))
  }
}

// The names of the components that this mentions, each once.
pub fn Need.components(self) -> Set<Text> {
  match self {
    :component(name) => Set.of([name])
    :at_least(_, parts) => Set.of(parts.flat_map(part => part.components().keys()))
  }
}

pub spec fn is_watched(need: Need, evidence: Evidence, second: Int) -> Bool {
  match need {
    :component(name) => component_state(evidence, name, second) is not :unobserved
    :at_least(_, parts) => every part in parts { is_watched(part, evidence, second) }
  }
}

// If all of its components were observed, so was the service.
pub proof fn watched_is_observed(need: Need, evidence: Evidence, second: Int) {
  require is_watched(need, evidence, second)
  claim need.state_at(evidence, second) is not :unobserved

  if need is :at_least(_, parts) {
    prove every part in parts { part.state_at(evidence, second) is not :unobserved } by {
      watched_is_observed(part, evidence, second)
    }
  }
}

// However many of its redundant parts have failed, one that works keeps a group available.
pub proof fn substitute_is_enough(parts: List<Need>, evidence: Evidence, second: Int) {
  require any part in parts { part.state_at(evidence, second) is :available }
  claim Need.at_least(1, parts).state_at(evidence, second) is :available
}
