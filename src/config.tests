import tzdata
import ./support/courts {
  Court, Limit, RuleSet, controlled_court, controlled_rules, court_with_notice, database_court,
  database_rules, over_an_hour,
}

const example: Str = embed "../court.example.json"

// The example's rules are in force by then.
const march_2027 = Moment.from_seconds(1_803_891_600)

fn parsed(source: Str) -> Config { parse(source, tzdata.load, march_2027) }

// Where a configuration goes wrong.
fn fault_in(source: Str) -> Text {
  _ = parsed(source) catch e { return e.path }
  "nowhere"
}

fn fault_after(before: Str, after: Str) -> Text { fault_in(example.replace(before, after)) }

test "the example is read" {
  config = parsed(example)
  expect config.schedule == Schedule { interval: 30s, timeout: 10s }
  expect config.probes[1]
    == Probe { component: "database-a", program: "pg_isready", arguments: ["-h", "db-a.example"] }
  expect config.rules[0].services[0].need == :at_least(2, [
    :component("portal"),
    :at_least(1, [:component("database-a"), :component("database-b")]),
  ])
  expect config.rules[0].thresholds[1] == Threshold { from: 82_800, until: 86_400, seconds: 1 }
  expect config.rules[0].controls.map(control => copy control.component).sorted()
    == config.rules[0].filing().components().keys().sorted()
}

test "maintenance counts unless the rules excuse it" {
  unsaid = parsed(Court { rules: [RuleSet { notice_seconds: 60 }] }.json()).rules[0]
  expect not unsaid.excuses_maintenance and unsaid.notice_seconds == 60
  expect parsed(court_with_notice(0).json()).rules[0].excuses_maintenance
}

test fault_after {
  "Sao_Paulo", "Atlantis"                          => "time_zone"
  "de Exemplo", `\nde Exemplo`                     => "court"
  `"timeout_seconds": 10`, `"timeout_seconds": 31` => "timeout_seconds"
  `"portal": [`, `"../portal": [`                  => "probes.../portal"
  `["pg_isready", "-h", "db-a.example"]`, "[]"     => "probes.database-a"
  `"at_least": 2`, `"at_least": 4`                 => "rules[0].services.petitions.all[1].at_least"
  `"signer-3"]`, `"signer-4"]`                     => "rules[0].services.petitions.all[1].of[2]"
  `"signer-3"]`, `"signer-2"]`                     => "rules[0].services.petitions.all[1].of"
  `"at_least"`, `"most"`                           => "rules[0].services.petitions.all[1]"
  `"until": "23:00"`, `"until": "05:00"`           => "rules[0].thresholds[0].until"
  `"seconds": 1}`, `"seconds": 3601}`              => "rules[0].thresholds[1].seconds"
  `"seconds": 1}`, `"seconds": 0}`                 => "rules[0].thresholds[1].seconds"
  "excuses_maintenance", "excuse"                  => "rules[0].excuse"
}

// Its first set of rules names a component that has no probe. The second begins on 2027-01-01.
fn with_earlier_rules(since: Str, later_services: Str = `{"filing": "portal"}`) -> Text {
  earlier = RuleSet { since, services: `{"filing": "mainframe"}` }
  later = RuleSet { since: "2027-01-01", services: later_services }
  Court { retired: ["mainframe"], rules: [earlier, later] }.json()
}

fn rules_since(date: Str) -> Text? {
  rules = try parsed(with_earlier_rules("2020-06-01")).rules_on(try time.Date.parse(date))
  "{rules.since}"
}

test "a day is judged by the rules of its own date" {
  expect rules_since("2020-05-31") is none
  expect rules_since("2020-06-01") == "2020-06-01" and rules_since("2026-12-31") == "2020-06-01"
  expect rules_since("2027-01-01") == "2027-01-01" and rules_since("9999-01-01") == "2027-01-01"
}

test "the rules come in order, and the latest have all their probes" {
  expect parsed(with_earlier_rules("2027-01-01")) fails json.Error { path: "rules[1].since", .. }
  services = `{"records": "portal", "petitions": {"all": ["portal", {"any": ["mainframe"]}]}}`
  retired = with_earlier_rules("2020-06-01", services)
  expect parsed(retired) fails json.Error { path: "rules[1]", .. }
}

// With no service, threshold or part, a day would seem to be judged though nothing was looked at.
fn fault_with(services: Str, thresholds: [Limit]) -> Text {
  fault_in(Court { rules: [RuleSet { services, thresholds }] }.json())
}

test fault_with {
  `{"filing": "portal"}`, [over_an_hour]    => "nowhere"
  `{}`, [over_an_hour]                      => "rules[0].services"
  `{"filing": {"all": []}}`, [over_an_hour] => "rules[0].services.filing.all"
  `{"filing": {"any": []}}`, [over_an_hour] => "rules[0].services.filing.any"
  `{"filing": "portal"}`, []                => "rules[0].thresholds"
}

test "a service or a probe can't be named twice" {
  expect parsed(example.replace("petitions", "case records")) fails json.Error { .. }
  expect parsed(example.replace(`"probes": {`, `"probes": {"portal": ["true"],`)) fails json.Error {
    ..,
  }
}

test "all needs each of its parts" {
  three = parsed(example.replace(`"at_least": 2, "of"`, `"all"`)).rules[0].services[1].need
  expect three is :at_least(2, [_, :at_least(3, [_, _, _])])
}

test "wherever rules excuse maintenance, its notice is one that the court stated" {
  excuses: Text? = each(none, "null", "false", "true")
  notice: Text? = each(none, "null", "0", "60")
  var fields = ""
  if excuses is some(value) { fields.add(`"excuses_maintenance": ` + "{value}, ") }
  if notice is some(value) { fields.add(`"notice_seconds": ` + "{value}, ") }

  (at, since) = each((0, `"since": "2020-06-01"`), (1, `"since": "2027-01-01"`))
  source = with_earlier_rules("2020-06-01").replace(since, fields + since)

  stated = notice?.to_int()
  config = parsed(source) catch e {
    expect excuses == "true" and stated is none and e.path == "rules[{at}].notice_seconds"
    return
  }

  expect config.rules[at].excuses_maintenance == (excuses == "true")
  if excuses == "true" { expect stated == config.rules[at].notice_seconds }
}

test "controls are read with their margin" {
  read = parsed(controlled_court.json()).rules[0]
  expect read.margin_seconds == 10
    and read.controls == [
      Control {
        component: "portal",
        need: :at_least(1, [:component("out-1"), :component("out-2")]),
      },
      Control { component: "db-b", need: :component("switch") },
      Control { component: "db-a", need: :component("switch") },
    ]
}

test "an empty controls means none, with or without a margin" {
  rules = each(
    RuleSet { ..database_rules, controls: `{}` },
    RuleSet { ..database_rules, controls: `{}`, margin_seconds: 10 },
    RuleSet { ..database_rules, margin_seconds: 10 },
  )
  expect parsed(database_court([rules]).json()).rules == parsed(database_court().json()).rules
}

fn fault_in_controls(given: Str, margin: Str) -> Text {
  // The margin is edited in as text, since a RuleSet can't give it a null.
  source = database_court([RuleSet { ..database_rules, controls: given, margin_seconds: 0 }]).json()
  fault_in(source.replace(`"margin_seconds": 0`, `"margin_seconds": ` + margin))
}

test fault_in_controls {
  `{"portal": "out-1"}`, "0"                    => "nowhere"
  `{"portal": "out-1"}`, "3600"                 => "nowhere"
  `{"portal": "out-1"}`, "3601"                 => "rules[0].margin_seconds"
  `{"portal": "out-1"}`, "-1"                   => "rules[0].margin_seconds"
  `{"portal": "out-1"}`, "null"                 => "rules[0].margin_seconds"
  `{}`, "3601"                                  => "rules[0].margin_seconds"
  `["out-1"]`, "10"                             => "rules[0].controls"
  `{"portal": "db-a"}`, "10"                    => "rules[0].controls.portal"
  `{"portal": "portal"}`, "10"                  => "rules[0].controls.portal"
  `{"portal": {"any": ["out-1", "db-b"]}}`, "0" => "rules[0].controls.portal"
  `{"out-1": "out-2"}`, "10"                    => "rules[0].controls.out-1"
  `{"nope": "out-2"}`, "10"                     => "rules[0].controls.nope"
  `{"portal": "nope"}`, "10"                    => "rules[0].controls.portal"
}

fn with_out_1_retired(history: [RuleSet]) -> Text {
  court = database_court(history)
  Court { ..court, probes: court.probes.filter(name => name != "out-1"), retired: ["out-1"] }.json()
}

test "only an older set's control can name a retired component" {
  later = RuleSet {
    ..controlled_rules,
    since: "2026-06-01",
    controls: `{"portal": {"any": ["switch", "out-2"]}, "db-b": "switch", "db-a": "switch"}`,
  }

  expect fault_in(with_out_1_retired([controlled_rules])) == "rules[0].controls.portal"
  expect fault_in(with_out_1_retired([controlled_rules, later])) == "nowhere"
}
