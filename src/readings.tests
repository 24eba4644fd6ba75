fn probed(works: Bool, wall: Duration, steady: Duration) -> ProbeResult {
  ProbeResult { works, began: Stamp { wall: Moment.epoch() + wall, steady } }
}

// What a probe proves when it follows a failure at second 100, with a probe every 30 s.
fn proven(works: Bool, wall: Duration, steady: Duration) -> (Int, Int)? {
  span = try proven_span(probed(false, 100s, 0s), probed(works, wall, steady), 30s)
  (span.from, span.until)
}

test proven {
  false, 130s, 30s     => (101, 131)
  false, 159.9s, 59.9s => (101, 160)  // A late probe.
  false, 160s, 60s     => (160, 161)  // A missed probe.
  true, 130s, 30s      => (130, 131)  // It recovered, and nobody saw when.
  false, 140s, 30s     => (140, 141)  // The date was set forward, or the machine slept.
  false, 120s, 30s     => (120, 121)  // The date was set back.
  false, 50s, 30s      => (50, 51)
  false, 100.5s, 0.5s  => (100, 101)
  false, -5s, 30s      => none
}

expect proven_span(none, probed(true, 130s, 30s), 30s) == Span { from: 130, until: 131 }
