import time
import tzdata
import zone { Zone }
import ./config { Rules, Service }

fn sao_paulo() -> Zone {
  tzdata.load("America/Sao_Paulo") else panic("the zone is built in")
}

fn date(text: Str) -> time.Date { time.Date.parse(text) else panic("the test's date is valid") }

// Filing needs a, and either b or c.
fn rules_with(threshold: Threshold) -> Rules {
  Rules {
    since: date("2000-01-01"),
    services: [
      Service { name: "petitions", need: :component("a") },
      Service { name: "records", need: :at_least(1, [:component("b"), :component("c")]) },
    ],
    thresholds: [threshold],
    excuses_maintenance: true,
  }
}

// There are no controls.
fn facts_of(day: Span, rules: Rules, probed: Evidence, ledger: [Entry] = []) -> Facts {
  from ledger

  around = Around { failures: Map(), reach: Span { from: 0, until: 0 }, states: Map() }
  Facts {
    day,
    time_zone: sao_paulo(),
    rules,
    probed: Frozen.of(probed),
    around: Frozen.of(around),
    ledger,
  }
}

type Moments = List<(State, State, State)> where it.size <= 40

test "a short day agrees with the spec's own words" (moments: Moments) {
  evidence: Evidence = Map.of_pairs([
    ("a", moments.map(m => m.0)),
    ("b", moments.map(m => m.1)),
    ("c", moments.map(m => m.2)),
  ])
  rules = rules_with(Threshold { from: 0, until: 86_400, seconds: 3 })
  found = of_day(facts_of(Span { from: 500, until: 500 + moments.size }, rules, evidence))

  var down = 0, unknown = 0
  for second, (a, b, c) in moments {
    is_down = a is :unavailable or (b is :unavailable and c is :unavailable)
    is_up = a is :available and (b is :available or c is :available)
    down += Int(is_down)
    unknown += Int(not is_down and not is_up)
    expect found.outages.count(outage => outage.span.from <= 500 + second < outage.span.until)
      == Int(is_down)
    expect found.gaps.count(gap => gap.span.from <= 500 + second < gap.span.until)
      == Int(not is_down and not is_up)
  }

  expect found.totals
    == Totals { available: moments.size - down - unknown, unavailable: down, unobserved: unknown }
  expect (found.verdict is :reached) == (down >= 3)
  expect (found.verdict is :not_reached) == (down + unknown < 3)
}

// The seconds from 23:00 to 24:00 and from 00:00 to 06:00, on a day when filing never worked.
fn late_and_early(text: Str) -> List<Int> {
  day = calendar.day_span(sao_paulo(), date(text)) else panic("the test's date is in range")
  evidence: Evidence = Map.of_pairs([("a", List.filled(day.size(), State.unavailable))])
  rules = Rules {
    ..rules_with(Threshold { from: 0, until: 1, seconds: 1 }),
    thresholds: [
      Threshold { from: 82_800, until: 86_400, seconds: 1 },
      Threshold { from: 0, until: 21_600, seconds: 1 },
    ],
  }

  found = of_day(facts_of(day, rules, evidence))
  found.assessments.map(((_, assessment)) => Int(assessment.unavailable))
}

test "a threshold's hours follow the court's clock when it changes" {
  expect late_and_early("2019-02-16") == [7200, 21_600]
  expect late_and_early("2018-11-04") == [3600, 18_000]
}

// A few seconds from midnight in São Paulo, in which only `a` is ever in doubt.
const midnight = 10_800

fn short_day(a: [State], rules: Rules, ledger: [Entry] = []) -> Facts {
  from ledger

  probed: Evidence = Map.of_pairs([("a", copy a), ("b", List.filled(a.size, State.available))])
  facts_of(Span { from: midnight, until: midnight + a.size }, rules, probed, ledger)
}

// An entry for these seconds after midnight, which was made well before them.
fn entry_of(kind: entries.Kind, from: u8, until: u8) -> Entry {
  span = Span { from: midnight + Int(from), until: midnight + Int(until) }
  Entry { number: 1, kind, span, made: entries.Signature { at: 0, user: 1000, reason: "upgrade" } }
}

// The verdict of two thresholds, which each look at one second.
fn verdict_of_two(first: State, second: State) -> Verdict {
  var rules = rules_with(Threshold { from: 0, until: 1, seconds: 1 })
  rules.thresholds.push(Threshold { from: 1, until: 2, seconds: 1 })
  of_day(short_day([first, second], rules)).verdict
}

test verdict_of_two {
  :unavailable, :available  => :reached
  :available, :unavailable  => :reached
  :unobserved, :unavailable => :reached
  :available, :unobserved   => :undetermined
  :available, :available    => :not_reached
}

test "unobserved time in excused maintenance can't leave the verdict open" {
  a: List<State> = [:unobserved, :unavailable, :available]
  rules = rules_with(Threshold { from: 0, until: 3, seconds: 1 })
  found = of_day(short_day(a, rules, [entry_of(:maintenance, 0, 2)]))
  expect found.assessments[0].1
    == Assessment { unavailable: 0, unobserved: 0, verdict: :not_reached }
  expect found.totals == Totals { available: 1, unavailable: 1, unobserved: 1 }
}

test "the probes' own result leaves out corrections, but not excused maintenance" {
  a: List<State> = [:unavailable, :available]
  rules = rules_with(Threshold { from: 0, until: 2, seconds: 1 })
  ledger = [
    entry_of(:maintenance, 0, 1),
    entry_of(:correction(entries.Correction { component: "a", state: :unavailable }), 1, 2),
  ]
  expect of_day(short_day(a, rules, ledger)).verdict == :reached

  alone = uncorrected(short_day(a, rules, ledger))
  expect alone?.verdict == :not_reached and alone?.totals.unavailable == 1
}
