// The operator's configuration: how to probe, and the court's rules.
import json { Node }
import time
import zone { Zone }
import ./calendar
import ./needs { Need }
import ./thresholds { ClockTime, Threshold }

// Text from a person that goes in a statement, where it mustn't be able to forge a line.
pub type Line = Text
  where not it.is_blank() and not it.char_list().any(c => c.is_unsafe_to_print()),
    "has to be one line of text"

pub data Config {
  name: Line,
  time_zone_name: Text,
  time_zone: Zone,
  staff_group: Int?,
  schedule: Schedule,
  probes: List<Probe>,
  // The components that have probes, and the retired ones that earlier rules may still name.
  components: Set<Text>,
  rules: List<Rules>,
}

pub data Schedule { interval: Duration, timeout: Duration } where 0s < timeout <= interval
pub type Program = Text where it.size > 0
pub data Probe { component: Text, program: Program, arguments: List<Text> }
pub data Service { name: Line, need: Need }

// What shows that the recorder could see a component.
pub data Control { component: Text, need: Need }

const max_margin_seconds = 3600

pub type Margin = Int where 0 <= it <= max_margin_seconds

// The court's rules, from the day `since` until a later set takes over.
pub data Rules {
  since: time.Date,
  services: List<Service>,
  thresholds: List<Threshold>,
  excuses_maintenance: Bool,
  // How far ahead maintenance has to be declared, to be excused.
  notice_seconds: Size = 0,
  controls: List<Control> = [],
  // For how long before and after a probe's failure its control has to hold.
  margin_seconds: Margin = 0,
} where margin_seconds == 0 or not controls.is_empty()

pub fn Config.rules_on(self, date: time.Date) -> Rules? {
  claim (result is none) == every rules in @rules { rules.since.is_after(date) }
  claim if result is some(chosen) {
    @rules.has(chosen) and not chosen.since.is_after(date) and every rules in @rules {
      rules.since.is_after(date) or not rules.since.is_after(chosen.since)
    }
  }

  @rules.filter(rules => not rules.since.is_after(date)).max_by(rules => rules.since)
}

// Filing works only while all of its services do.
pub fn Rules.filing(self) -> Need {
  :at_least(@services.size, @services.map(service => service.need))
}

pub fn Rules.control_of(self, component: Str) -> Need? {
  claim (result is none) == every control in @controls { control.component != component }
  claim if result is some(need) {
    any control in @controls { control.component == component and control.need == need }
  }

  @controls.first_where(control => control.component == component)?.need
}

// The components that the controls name.
pub fn Rules.control_components(self) -> Set<Text> {
  Set.of(@controls.flat_map(control => control.need.components().keys()))
}

// The components that the services or the controls name.
pub fn Rules.components(self) -> Set<Text> { @filing().components().union(@control_components()) }

const seconds_in_day = 86_400

pub fn parse(source: [u8], find_zone: fn(Str) -> Zone?, now: Moment) -> Config {
  document = json.parse(source)
  top = document.root()
  top.deny_unknown_names([
    "court", "time_zone", "staff_group", "interval_seconds", "timeout_seconds", "probes", "retired",
    "rules",
  ])

  time_zone_name = top.at("time_zone").text()
  interval = top.at("interval_seconds").int(1, seconds_in_day)
  timeout = top.at("timeout_seconds").int(1, interval)

  var probes = List<Probe>()
  for member in top.at("probes").entries() { probes.push(parse_probe(member.name, member.value)) }
  probed = Set.of(probes.map(probe => probe.component))
  retired = top.at("retired").opt_list(f: node => component_name(node.text(), node)) else []
  components = probed.union(Set.of(retired))

  name = line(top.at("court").text(), top.at("court"))
  time_zone =
    find_zone(time_zone_name) else fail top.at("time_zone").error("isn't a known time zone")

  Config {
    name,
    time_zone,
    time_zone_name,
    staff_group: top.at("staff_group").opt_int(0, 0xffff_fffe),
    schedule: Schedule {
      interval: Duration.from_seconds(interval),
      timeout: Duration.from_seconds(timeout),
    },
    probes,
    rules: parse_history(top.at("rules"), components, probed, today: time_zone.to_local(now).date),
    components,
  }
}

fn line(text: Str, at: Node) -> Line {
  Line.of(text) else fail at.error("has to be one line of text")
}

// A component's name is also the name of its files.
fn component_name(name: Str, at: Node) -> Text {
  is_plain = name.bytes.all(byte => byte.is_letter() or byte.is_digit() or byte is '-' | '_')
  if not is_plain or not 1 <= name.size <= 200 {
    fail at.error("a component's name has 1 to 200 ASCII letters, digits, - or _")
  }

  name
}

fn parse_probe(name: Str, command: Node) -> Probe {
  words = command.list(min_items: 1, f: word => word.text())
  program = Program.of(words[0]) else fail command.error("has to begin with a program's name")
  Probe { component: component_name(name, command), program, arguments: words[1..] }
}

fn parse_history(
  list: Node,
  components: Set<Text>,
  probed: Set<Text>,
  today: time.Date,
) -> List<Rules> {
  history = list.list(min_items: 1, f: node => parse_rules(node, components))
  for i in 1..history.size {
    if not history[i].since.is_after(history[i - 1].since) {
      fail list.item(i).at("since").error("has to be later than the one before it")
    }
  }

  for i, rules in history {
    if history.get(i + 1) is some(next) and not next.since.is_after(today) { continue }
    check_probed(rules.filing(), probed, list.item(i))
    for control in rules.controls {
      check_probed(control.need, probed, list.item(i).at("controls").at(control.component))
    }
  }

  history
}

fn check_probed(need: Need, probed: Set<Text>, at: Node) {
  name = need.components().difference(probed).keys().first() else return
  error = at.error("names a retired component")
  fail json.Error {
    ..error,
    reason: "{name} is retired, but these rules are in force today or later",
  }
}

fn parse_rules(node: Node, components: Set<Text>) -> Rules {
  node.deny_unknown_names([
    "since", "services", "thresholds", "excuses_maintenance", "notice_seconds", "controls",
    "margin_seconds",
  ])
  var services = List<Service>()
  for member in node.at("services").entries() {
    name = line(member.name, member.value)
    services.push(Service { name, need: parse_need(member.value, components) })
  }

  if services.is_empty() { fail node.at("services").error("needs at least one service") }

  excuses_maintenance = node.at("excuses_maintenance").opt_bool() else false
  notice = node.at("notice_seconds").opt_int(0, Size.largest())
  if excuses_maintenance and notice is none {
    fail node.at("notice_seconds").error("has to be stated, since these rules excuse maintenance")
  }

  controls = parse_controls(node.at("controls"), services, components)
  margin = node.at("margin_seconds").opt_int(0, max_margin_seconds)
  if not controls.is_empty() and margin is none {
    fail node.at("margin_seconds").error("has to be stated, since these rules have controls")
  }

  Rules {
    since: node.at("since").decode<time.Date>(),
    services,
    thresholds: node.at("thresholds").list(min_items: 1, f: parse_threshold),
    excuses_maintenance,
    notice_seconds: notice else 0,
    margin_seconds: if controls.is_empty() { 0 } else { margin else 0 },
    controls,
  }
}

fn parse_controls(node: Node, services: [Service], components: Set<Text>) -> List<Control> {
  if not node.has_value() { return [] }

  needed = Set.of(services.flat_map(service => service.need.components().keys()))
  var controls = List<Control>()
  for member in node.entries() {
    if not needed.has(member.name) {
      fail member.value.error("isn't a component that a service in these rules needs")
    }

    // Otherwise the court's own failure would be what sets itself aside.
    need = parse_need(member.value, components)
    if needed.has_any(need.components()) {
      fail member.value.error("can't name a component that a service in these rules needs")
    }

    controls.push(Control { component: member.name, need })
  }

  controls
}

// allow(may-not-terminate): each call goes deeper into the JSON, whose parser limits its depth.
fn parse_need(node: Node, components: Set<Text>) -> Need {
  if node.as_text() is some(name) {
    if not components.has(name) { fail node.error("isn't in probes or in retired") }
    return :component(name)
  }

  if node.get("all") is some(list) {
    node.deny_unknown_names(["all"])
    parts = parse_parts(list, components)
    return :at_least(parts.size, parts)
  }

  if node.get("any") is some(list) {
    node.deny_unknown_names(["any"])
    return :at_least(1, parse_parts(list, components))
  }

  count = node.get("at_least")
    else fail node.error("has to be a component's name, or an object with all, any or at_least")

  node.deny_unknown_names(["at_least", "of"])
  parts = parse_parts(node.at("of"), components)
  :at_least(count.int(1, parts.size), parts)
}

fn parse_parts(list: Node, components: Set<Text>) -> List<Need> {
  parts = list.list(min_items: 1, f: part => parse_need(part, components))

  // A part that's listed twice would pass for its own substitute.
  if parts.any(part => parts.count(other => other == part) > 1) {
    fail list.error("has the same part twice")
  }

  parts
}

fn parse_threshold(node: Node) -> Threshold {
  node.deny_unknown_names(["from", "until", "seconds", "unbroken"])
  from = parse_clock_time(node.at("from"))
  until = parse_clock_time(node.at("until"))
  if until <= from { fail node.at("until").error("has to be later than from") }
  Threshold {
    from,
    until,
    seconds: node.at("seconds").int(1, until - from),
    is_unbroken: node.get("unbroken").map(true_or_false) else false,
  }
}

// `Node.bool` would take a null for a value that's missing.
fn true_or_false(node: Node) -> Bool {
  node.as_bool() else fail node.error("must be true or false")
}

fn parse_clock_time(node: Node) -> ClockTime {
  calendar.parse_clock_time(node.text()) else fail node.error("has to be from 00:00 to 24:00")
}
