fn span(from: Instant, until: Instant) -> Span { Span { from, until } }

// Draws a timeline with + for available, - for unavailable and ? for unobserved.
fn drawn(timeline: [State]) -> Text {
  timeline.map(state => "+-?"[Int(state)..Int(state) + 1]).join("")
}

test "overlapping and unsorted failures are counted once, and cut to the day" {
  failed = [span(14, 17), span(5, 12), span(15, 30), span(14, 17), span(13, 13)]
  timeline = of_component([span(12, 13)], failed, span(10, 20))
  expect drawn(timeline) == "--+?------"
  expect totals(timeline) == Totals { available: 1, unavailable: 8, unobserved: 1 }
  expect periods(timeline, :unavailable)
    == [Period { from: 0, until: 2 }, Period { from: 4, until: 10 }]
}

test "a second that was seen both working and failed is unobserved" {
  expect drawn(of_component([span(0, 4)], [span(2, 6)], span(0, 6))) == "++??--"
}

test "a day with no readings is one unobserved period" {
  timeline = of_component([], [], span(0, 86_400))
  expect periods(timeline, :unobserved) == [Period { from: 0, until: 86_400 }]
  expect periods(timeline, :unavailable).is_empty()
}

test "two components that fail together make one outage" {
  day = span(0, 8)
  evidence: Evidence = Map.of_pairs([
    ("a", of_component([span(0, 1), span(5, 8)], [span(1, 5)], day)),
    ("b", of_component([span(0, 3), span(7, 8)], [span(3, 7)], day)),
  ])
  both: List<Need> = [:component("a"), :component("b")]
  expect drawn(of_service(:at_least(2, both), evidence, day)) == "+------+"
  expect drawn(of_service(:at_least(1, both), evidence, day)) == "+++--+++"
}
