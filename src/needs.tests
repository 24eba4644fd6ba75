// The portal, and either of two databases.
fn filing() -> Need {
  :at_least(2, [:component("portal"), :at_least(1, [:component("main"), :component("standby")])])
}

fn filing_state(portal: State, main: State, standby: State) -> State {
  evidence: Evidence =
    Map.of_pairs([("portal", [portal]), ("main", [main]), ("standby", [standby])])
  filing().state_at(evidence, 0)
}

test filing_state {
  :available, :available, :available      => :available
  :available, :unavailable, :available    => :available
  :available, :unobserved, :available     => :available
  :available, :unavailable, :unobserved   => :unobserved
  :available, :unavailable, :unavailable  => :unavailable
  :unavailable, :unobserved, :unobserved  => :unavailable
  :unobserved, :available, :available     => :unobserved
  :unobserved, :unavailable, :unavailable => :unavailable
}

test "a quorum is lost only when too many have failed" {
  expect group_state(2, [:available, :available, :unavailable]) == :available
  expect group_state(2, [:available, :unobserved, :unavailable]) == :unobserved
  expect group_state(2, [:unobserved, :unavailable, :unavailable]) == :unavailable
}

expect filing().state_at(Map(), 0) == :unobserved
expect filing().components().keys() == ["portal", "main", "standby"]
