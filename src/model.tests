// Compares what a lawyer reads with a slow model, on days of a few seconds. The model follows
// SPEC.md and NOTES.md, and calls none of the code that it checks.
import random
import time
import tzdata
import ./config { Control, Rules, Service }
import ./controls
import ./entries { Correction, Ending, Entry, Signature }
import ./facts { Facts }
import ./findings
import ./needs { Evidence, State }
import ./thresholds { Threshold }
import ./timelines { Span }
import ./wording

const example: Str = embed "../court.example.json"
const midnight = 10_800  // 1970-01-01 in São Paulo
const day_size = 6

// Filing needs a, and either b or c. With controls, a's is either x or y, b's is x, and c has none.
type Part = a | b | c | x | y
const needed: List<Part> = [:a, :b, :c]

// The widest margin, around a probe that began just outside the day.
const max_reach = 3

type Few = Int where 0 <= it <= 7
type Wide = Int where 0 <= it <= 11
type Small = Int where 0 <= it <= 2
type Act = maintenance | correction(Part, State)

// It may start outside the day and its margins, and was declared `lead` seconds before it starts.
// Maintenance is ended `cut` seconds early, if that leaves any of it.
data Declared { act: Act, from: Wide, size: Few, lead: Small, is_withdrawn: Bool, cut: Small }

data Limit { from: Small, size: Few, tolerated: Small, is_unbroken: Bool }
type Declarations = List<Declared> where it.size <= 5
type Seconds = List<[State; 3]> where it.size == day_size
type Around = List<[State; 2]> where it.size == day_size + 2 * max_reach
type Skips = List<[Bool; 2]> where it.size == day_size
type Limits = List<Limit> where it.size == 2

data Day {
  probed: Seconds,
  declared: Declarations,
  limits: Limits,
  counts_maintenance: Bool,
  notice: Small,
  // It's none if there are no controls.
  margin: Small?,
  around: Around,
  // The seconds in which no probe of a, or of b, began, if it failed then and on both sides.
  skips: Skips,
}

fn Declared.start(self) -> Int { @from - 3 }

fn Declared.new_end(self) -> Int? {
  if @act is :maintenance and 1 <= @cut <= @size { @start() + @size + 1 - @cut } else { none }
}

fn Declared.applies(self, second: Int) -> Bool {
  if @new_end() is some(end) and second >= end { return false }
  not @is_withdrawn and @start() <= second <= @start() + @size
}

fn Day.correction(self, part: Part, second: Int) -> State? {
  for declared in reverse @declared {
    if declared.act is :correction(named, state) and named == part and declared.applies(second) {
      return state
    }
  }

  none
}

fn Day.control_probe(self, part: Part, second: Int) -> State {
  @around[max_reach + second][Int(part is :y)]
}

fn Day.control_holds(self, part: Part, second: Int) -> Bool {
  any_of: List<Part> = if part is :a { [:x, :y] } else { [:x] }
  any_of.any(other => (@correction(other, second) else @control_probe(other, second)) is :available)
}

fn Day.is_between_failures(self, part: Part, second: Int) -> Bool {
  0 <= second < day_size
    and @skips[second][Int(part)]
    and every near in max(second - 1, 0)..min(second + 2, day_size) {
      @probed[near][Int(part)] is :unavailable
    }
}

// When the nearest probe began, going back or forward from this second.
fn Day.nearest_probe(self, part: Part, second: Int, step: Int) -> Int {
  var at = second
  while @is_between_failures(part, at) { at += step }
  at
}

fn Day.is_set_aside(self, part: Part, second: Int) -> Bool {
  margin = @margin else return false
  part is not :c
    and @probed[second][Int(part)] is :unavailable
    and @correction(part, second) is none
    and any at in [@nearest_probe(part, second, -1), second, @nearest_probe(part, second, 1)] {
      any near in at - margin..=at + margin { not @control_holds(part, near) }
    }
}

// The first and the last second in which the controls matter.
fn Day.reach(self) -> (Int, Int) {
  margin = @margin else return (0, day_size - 1)
  (
    min(@nearest_probe(:a, 0, -1), @nearest_probe(:b, 0, -1)) - margin,
    max(@nearest_probe(:a, day_size - 1, 1), @nearest_probe(:b, day_size - 1, 1)) + margin,
  )
}

// The reading of each failed probe that bears on the day.
fn Day.failures(self, part: Part) -> List<Span> {
  var found = List<Span>()
  for second in 0..day_size {
    if @probed[second][Int(part)] is not :unavailable { continue }
    if @is_between_failures(part, second - 1) { continue }
    until = midnight + @nearest_probe(part, second, 1) + 1
    found.push(Span { from: midnight + second, until })
  }

  found
}

fn Day.part_state(self, part: Part, second: Int) -> State {
  if @is_set_aside(part, second) { return :unobserved }
  @correction(part, second) else @probed[second][Int(part)]
}

fn Day.is_touched_by(self, declared: Declared) -> Bool {
  (first, last) = if declared.act is :correction(:x | :y, _) { @reach() } else { (0, day_size - 1) }
  declared.start() <= last and declared.start() + declared.size >= first
}

// Filing is in doubt if it matters what the unobserved parts were doing.
fn Day.state(self, second: Int) -> State {
  parts = needed.map(part => @part_state(part, second))
  at_worst = parts[0] is :available and parts[1..].has(:available)
  at_best = parts[0] is not :unavailable and parts[1..].any(state => state is not :unavailable)
  if at_worst { :available } else if at_best { :unobserved } else { :unavailable }
}

fn Day.is_excused(self, second: Int) -> Bool {
  not @counts_maintenance and @declared.any(declared => {
    declared.act is :maintenance and declared.applies(second) and declared.lead > @notice
  })
}

fn Day.counted(self, limit: Limit, state: State) -> Int {
  var count = 0
  for second in limit.from..min(limit.end(), day_size) {
    count += Int(@state(second) == state and not @is_excused(second))
  }

  count
}

fn Limit.end(self) -> Size { @from + @size + 1 }
fn Limit.needed(self) -> Size { @tolerated + 1 }

// What counts toward the limit, if filing was down in just these seconds.
fn Day.downtime(self, limit: Limit, down: [Int]) -> Int {
  counted = down.filter(second => limit.from <= second < limit.end() and not @is_excused(second))
  if not limit.is_unbroken { return counted.size }

  // Two seconds are in one outage if filing was down in all of those between them.
  var most = 0
  for first in counted {
    joined = counted.filter(last => every second in first..last { down.has(second) })
    most = max(most, joined.count(last => last >= first))
  }

  most
}

fn Day.seconds_in(self, state: State) -> List<Int> {
  List.filled_by(day_size, second => second).filter(second => @state(second) == state)
}

// Tries everything that filing could have done while it was unobserved.
fn Day.verdict(self, limits: [Limit]) -> Str {
  var histories: List<List<Int>> = [@seconds_in(:unavailable)]
  for second in @seconds_in(:unobserved) {
    histories.append(histories.map(down => down + [second]))
  }

  reaching = histories.count(down => limits.any(limit => @downtime(limit, down) >= limit.needed()))
  if reaching == histories.size {
    "REACHED"
  } else if reaching > 0 {
    "UNDETERMINED (not proven, but the unobserved time could reach it)"
  } else {
    "NOT REACHED"
  }
}

fn clock(seconds: Int) -> Text { "00:00:{seconds.zero_pad(2)}" }
fn length(seconds: Int) -> Text { "{seconds} s ({clock(seconds)})" }

fn period(from: Int, until: Int) -> Text {
  "1970-01-01 {clock(from)}-03:00 to 1970-01-01 {clock(until)}-03:00, {length(until - from)}"
}

fn Day.outcome(self) -> List<Text> {
  states = List.filled_by(day_size, second => @state(second))
  [
    "Threshold: {@verdict(@limits)}",
    "Available: {length(states.count(state => state is :available))}",
    "Unavailable: {length(states.count(state => state is :unavailable))}",
    "Unobserved: {length(states.count(state => state is :unobserved))}",
  ]
}

fn Day.threshold_lines(self, limit: Limit) -> List<Text> {
  if limit.is_unbroken {
    return [
      "{limit.needed()} s unbroken from {clock(limit.from)} to {clock(limit.end())}: "
        + @verdict([limit]),
      "  counted {@downtime(limit, @seconds_in(:unavailable))} s unavailable in one outage, "
        + "with {@counted(limit, :unobserved)} s unobserved",
    ]
  }

  [
    "{limit.needed()} s from {clock(limit.from)} to {clock(limit.end())}: {@verdict([limit])}",
    "  counted {@counted(limit, :unavailable)} s unavailable, "
      + "with {@counted(limit, :unobserved)} s unobserved",
  ]
}

// The services and the components that were in this state for any of a period.
fn Day.blame_lines(self, from: Int, until: Int, state: State) -> List<Text> {
  seconds = List.filled_by(until - from, i => from + i)
  parts = needed.filter(part => seconds.any(second => @part_state(part, second) == state))
  var services = List<Text>()
  if parts.has(:a) { services.push("petitions") }
  if seconds.any(second => @records_state(second) == state) { services.push("records") }

  condition = if state is :unavailable { "failed" } else { "unobserved" }
  [
    "  services: {services.join(", ")}",
    "  {condition} components: {parts.map(part => copy part.name).join(", ")}",
  ]
}

fn Day.records_state(self, second: Int) -> State {
  both = [@part_state(:b, second), @part_state(:c, second)]
  if both.has(:available) {
    :available
  } else if both.has(:unobserved) {
    :unobserved
  } else {
    :unavailable
  }
}

fn Day.period_lines(self, state: State) -> List<Text> {
  var lines = List<Text>(), from = 0
  for until in 0..=day_size {
    if until < day_size and @state(until) == state { continue }
    if from < until {
      lines.push(period(from, until))
      lines.append(@blame_lines(from, until, state))
    }

    from = until + 1
  }

  if lines.is_empty() { ["None."] } else { lines }
}

fn Day.set_aside_lines(self) -> List<Text>? {
  if @margin is none { return none }

  var lines = List<Text>()
  for from in 0..day_size {
    for part in needed {
      if from > 0 and @is_set_aside(part, from - 1) { continue }
      var until = from
      while until < day_size and @is_set_aside(part, until) { until += 1 }
      if from < until { lines.push("{part.name}: {period(from, until)}") }
    }
  }

  if lines.is_empty() { lines.push("None.") }
  lines
}

fn Declared.entry(self, number: Int) -> Entry {
  from = midnight + @start()
  made = Signature { at: from - @lead, user: 1000, reason: "upgrade" }
  Entry {
    number,
    kind: match @act {
      :maintenance => :maintenance
      :correction(part, state) => :correction(Correction { component: part.name, state })
    },
    span: Span { from, until: from + @size + 1 },
    made,
    withdrawn: if @is_withdrawn { made } else { none },
    ended: @new_end().map(end => Ending { until: midnight + end, made }),
  }
}

// What the real code writes about this day.
fn Day.written(self) -> Text {
  court = config.parse(example, tzdata.load, Moment.epoch())
  date = time.Date { year: 1970, month: 1, day: 1 }
  rules = Rules {
    since: date,
    services: [
      Service { name: "petitions", need: :component("a") },
      Service { name: "records", need: :at_least(1, [:component("b"), :component("c")]) },
    ],
    thresholds: @limits.map(limit => Threshold {
      from: limit.from,
      until: limit.end(),
      seconds: limit.needed(),
      is_unbroken: limit.is_unbroken,
    }),
    excuses_maintenance: not @counts_maintenance,
    notice_seconds: @notice,
    controls: if @margin is none {
      []
    } else {
      [
        Control { component: "b", need: :component("x") },
        Control { component: "a", need: :at_least(1, [:component("x"), :component("y")]) },
      ]
    },
    margin_seconds: @margin else 0,
  }

  day = Span { from: midnight, until: midnight + day_size }
  probed: Evidence =
    Map.of(needed, part => (copy part.name, @probed.map(states => states[Int(part)])))
  failures = if @margin is none { [] } else { @failures(:a) + @failures(:b) }
  reach = controls.reach(day, failures, rules.margin_seconds)
  around = controls.Around {
    failures: Map.of([Part.a, Part.b], part => (copy part.name, @failures(part))),
    reach,
    states: Map.of(
      [Part.x, Part.y],
      part => (
        copy part.name,
        List.filled_by(reach.size(), at => @control_probe(part, reach.from + at - midnight)),
      ),
    ),
  }

  ledger = List.filled_by(@declared.size, i => @declared[i].entry(i + 1))
  facts = Facts {
    day,
    time_zone: court.time_zone,
    rules,
    probed: Frozen.of(probed),
    around: Frozen.of(around),
    ledger,
  }

  wording.of_findings(court, date, rules, findings.of_day(facts), findings.uncorrected(facts))
}

fn section(text: Str, title: Str) -> List<Text>? {
  (_, rest) = text.cut_text("\n\n{title}\n")
  (try rest).cut_text("\n\n").0.lines().map(line => copy line[2..])
}

// Takes what's said under each maintenance at its word, for each of its seconds.
fn check_what_counts(day: Day, lines: [Text]) {
  var subject: Declared? = none
  for line in lines {
    if not line.starts_with(" ") { subject = named_in(day, line.cut(':').0).first() }
    declared = subject else continue
    if not line.contains("toward the thresholds") { continue }

    exceptions = named_in(day, line)
    for second in max(declared.start(), 0)..min(declared.start() + declared.size + 1, day_size) {
      if line.contains("only until its new end")
          and declared.new_end() is some(end)
          and second >= end {
        break
      }

      is_said_to_count =
        line.contains("this time counts") and not exceptions.any(other => other.applies(second))
      expect is_said_to_count == not day.is_excused(second)
    }
  }

  expect lines.count(line => line.contains("toward the thresholds"))
    == lines.count(line => line.starts_with("maintenance"))
}

// The maintenance that a text mentions. There are fewer than ten entries.
fn named_in(day: Day, text: Str) -> List<Declared> {
  var named = List<Declared>()
  for i, declared in day.declared {
    if text.contains("maintenance {i + 1}") { named.push(declared) }
  }

  named
}

fn check_statement(day: Day) {
  text = day.written()
  is_corrected = day.declared.any(declared => {
    declared.act is not :maintenance and not declared.is_withdrawn and day.is_touched_by(declared)
  })

  if is_corrected {
    alone = Day { ..day, declared: day.declared.filter(declared => declared.act is :maintenance) }
    expect section(text, "Result, with corrections by staff") == day.outcome()
    expect section(text, "By the probes alone") == alone.outcome()
  } else {
    expect section(text, "Result") == day.outcome()
    expect section(text, "By the probes alone") is none
  }

  expect section(text, "Thresholds") == day.limits.flat_map(limit => day.threshold_lines(limit))
  for (title, state) in [("Outages", State.unavailable), ("Unobserved periods", State.unobserved)] {
    expect section(text, title)?.filter(line => not line.starts_with("  see:"))
      == day.period_lines(state)
  }

  expect section(text, "Failures set aside") == day.set_aside_lines()

  listed = section(text, "Entries by staff") else panic("it's always there")
  check_what_counts(day, listed)
  for i, declared in day.declared {
    kind = if declared.act is :maintenance { "maintenance" } else { "correction" }
    expect listed.any(line => line.starts_with("{kind} {i + 1}")) == day.is_touched_by(declared)
  }
}

test "a statement's verdicts, totals and periods are the model's" (day: Day) {
  check_statement(day)
}

fn any_state(edit rng: random.Rng) -> State { State.all[rng.below(3)] }

fn mostly_available(edit rng: random.Rng) -> State {
  if rng.below(3) == 0 { any_state(edit rng) } else { :available }
}

// Generated days lean toward small numbers, and seldom have maintenance that's excused.
test "so are those of days that are full of entries" (seed: u64) {
  var rng = random.new(seed)
  for _ in 0..10 {
    declared = List.filled_by(5, _ => Declared {
      act: if rng.below(2) == 0 {
        :maintenance
      } else {
        :correction(Part.all[rng.below(5)], any_state(edit rng))
      },
      from: rng.below(12),
      size: rng.below(4),
      lead: rng.below(3),
      is_withdrawn: rng.below(4) == 0,
      cut: rng.below(3),
    })

    check_statement(Day {
      probed: List.filled_by(day_size, _ => [
        any_state(edit rng),
        any_state(edit rng),
        any_state(edit rng),
      ]),
      declared,
      limits: List.filled_by(2, _ => Limit {
        from: rng.below(3),
        size: rng.below(6),
        tolerated: rng.below(3),
        is_unbroken: rng.below(2) == 0,
      }),
      counts_maintenance: rng.below(4) == 0,
      notice: rng.below(2),
      margin: if rng.below(3) == 0 { none } else { rng.below(3) },
      around: List.filled_by(day_size + 2 * max_reach, _ => [
        mostly_available(edit rng),
        any_state(edit rng),
      ]),
      skips: List.filled_by(day_size, _ => [rng.below(4) > 0, rng.below(4) > 0]),
    })
  }
}
