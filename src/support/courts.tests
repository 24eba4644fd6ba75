// The configuration of every court in the tests. Start from `Court {}`, whose filing needs only the
// portal, and name the settings that differ. For substitutes, start from `database_court`.

pub data Court {
  time_zone: Text = "America/Sao_Paulo",
  interval_seconds: Int = 30,
  timeout_seconds: Int = 10,
  // Each component is probed by a program of the same name.
  probes: List<Text> = ["portal", "outside"],
  retired: List<Text> = [],
  rules: List<RuleSet> = [RuleSet {}],
}

// `services` and `controls` are JSON. A setting that's none is left out.
pub data RuleSet {
  since: Text = "2026-01-01",
  services: Text = `{"filing": "portal"}`,
  thresholds: List<Limit> = [over_an_hour, any_late_second],
  excuses_maintenance: Bool? = none,
  notice_seconds: Int? = none,
  controls: Text? = none,
  margin_seconds: Int? = none,
}

// A threshold, as the operator writes it.
pub data Limit { from: Text, until: Text, seconds: Int, unbroken: Bool? = none }

pub const over_an_hour = Limit { from: "06:00", until: "23:00", seconds: 3601 }
const any_late_second = Limit { from: "23:00", until: "24:00", seconds: 1 }

// The portal's control is `outside`.
pub fn court_with_margin(margin_seconds: Int) -> Court {
  Court { rules: [RuleSet { controls: `{"portal": "outside"}`, margin_seconds }] }
}

pub fn court_with_notice(notice_seconds: Int) -> Court {
  Court { rules: [RuleSet { excuses_maintenance: true, notice_seconds }] }
}

// Filing needs the portal, and either database.
pub const database_rules = RuleSet {
  services: `{"filing": {"all": ["portal", {"any": ["db-a", "db-b"]}]}}`,
}

pub const controlled_rules = RuleSet {
  ..database_rules,
  controls: `{"portal": {"any": ["out-1", "out-2"]}, "db-b": "switch", "db-a": "switch"}`,
  margin_seconds: 10,
}

// It probes all that those two sets of rules name.
pub fn database_court(rules: [RuleSet] = [database_rules]) -> Court {
  Court { probes: ["out-1", "out-2", "switch", "portal", "db-a", "db-b"], rules }
}

pub const controlled_court = database_court([controlled_rules])

// For tests in which the probes really run, so three minutes are enough to reach its threshold.
pub const live_court = Court {
  interval_seconds: 60,
  probes: ["portal", "db-a", "db-b"],
  rules: [live_rules],
}

pub const live_rules = RuleSet {
  since: "2027-02-01",
  services: `{"records": {"any": ["db-a", "db-b"]}, "petitions": "portal"}`,
  thresholds: [Limit { ..over_an_hour, seconds: 180 }],
  excuses_maintenance: true,
  notice_seconds: 0,
}

// The contents of its configuration file.
pub fn Court.json(self) -> Text {
  object([
    ("court", quoted("Tribunal de Teste")),
    ("time_zone", quoted(@time_zone)),
    ("interval_seconds", "{@interval_seconds}"),
    ("timeout_seconds", "{@timeout_seconds}"),
    ("probes", object(@probes.map(name => (copy name, some(array([quoted(name)])))))),
    ("retired", if @retired.is_empty() { none } else { array(@retired.map(quoted)) }),
    ("rules", array(@rules.map(rules => rules.json()))),
  ])
}

fn RuleSet.json(self) -> Text {
  object([
    ("since", quoted(@since)),
    ("services", @services),
    ("thresholds", array(@thresholds.map(limit => limit.json()))),
    ("excuses_maintenance", @excuses_maintenance.map(excuses => "{excuses}")),
    ("notice_seconds", @notice_seconds.map(seconds => "{seconds}")),
    ("controls", @controls),
    ("margin_seconds", @margin_seconds.map(seconds => "{seconds}")),
  ])
}

fn Limit.json(self) -> Text {
  object([
    ("from", quoted(@from)),
    ("until", quoted(@until)),
    ("seconds", "{@seconds}"),
    ("unbroken", @unbroken.map(unbroken => "{unbroken}")),
  ])
}

fn object(members: [(Text, Text?)]) -> Text {
  given = members.filter_map(((name, value)) => some("{quoted(name)}: {try value}"))
  "\{{given.join(", ")}}"
}

fn array(items: [Text]) -> Text { "[{items.join(", ")}]" }
fn quoted(text: Str) -> Text { "\"{text}\"" }
