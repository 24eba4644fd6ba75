// The text of a statement.
import time
import zone { Zone }
import ./archive
import ./calendar
import ./config { Config, Rules }
import ./entries { Ending, Entry, Signature }
import ./findings { Findings, Incident }
import ./needs { Need }
import ./thresholds { Assessment, Threshold, Verdict }
import ./timelines { Instant, Totals }

pub fn preview_heading(spacing: Size?) -> Text {
  "PREVIEW, NOT AN ISSUED STATEMENT{spacing_line(spacing)}"
}

pub fn statement_heading(
  time_zone: Zone,
  date: time.Date,
  inventory: Str,
  at: Instant,
  user: Int,
  spacing: Size?,
) -> Text {
  """
    {archive.title(date, 0)}
      Issued {signed(time_zone, at, user)}
      {archive.inventory_label}{inventory}{spacing_line(spacing)}
    """
}

pub fn amendment_heading(
  time_zone: Zone,
  date: time.Date,
  number: Int,
  previous_checksum: Str,
  inventory: Str,
  made: Signature,
  spacing: Size?,
) -> Text {
  previous = if number == 1 { "the original statement" } else { "amendment {number - 1}" }
  """
    {archive.title(date, number)}
      Issued {signed(time_zone, made.at, made.user)}
      Reason: {made.reason}
      {archive.inventory_label}{inventory}
      Takes the place of {previous}, whose SHA-256 is {previous_checksum}{spacing_line(spacing)}
    """
}

// `spacing` is the length of the day's longest reading, if it has any.
fn spacing_line(spacing: Size?) -> Text {
  seconds = spacing else return ""
  "\n  {archive.spacing_label}{seconds} s apart. "
    + "A shorter outage, or a shorter recovery, may have gone unseen."
}

fn signed(time_zone: Zone, at: Instant, user: Int) -> Text {
  "{calendar.show(time_zone, at)} by user {user}"
}

// The same facts always give the same text, which is how the need for an amendment is noticed. So
// after a change to this wording, every issued statement will seem to need one.
pub fn of_findings(
  court: Config,
  date: time.Date,
  rules: Rules,
  found: Findings,
  uncorrected: Findings?,
) -> Text {
  var sections: List<Text> = [
    section("Day", [
      "Court: {court.name}",
      "Date: {date} in {court.time_zone_name}, {length(found.day.size())}",
    ]),
    result_sections(found, uncorrected),
    section(
      "Thresholds",
      found.assessments.flat_map(
        ((threshold, assessment)) => threshold_lines(threshold, assessment)
      ),
    ),
    section(
      "Outages",
      found.outages.flat_map(outage => incident(court.time_zone, outage, "failed", found.entries)),
    ),
    section(
      "Unobserved periods",
      found.gaps.flat_map(gap => incident(court.time_zone, gap, "unobserved", found.entries)),
    ),
  ]

  if not rules.controls.is_empty() { sections.push(set_aside_section(court.time_zone, found)) }
  sections.append([
    section(
      entries_title,
      found.entries.flat_map(entry => entry_on_day(court.time_zone, entry, rules, found.entries)),
    ),
    section("Services", found.services.map(((name, totals)) => "{name}: {in_brief(totals)}")),
    section(
      "Definition in force since {rules.since}",
      rules.services.map(service => "{service.name} needs {need_words(service.need)}")
        + control_lines(rules),
    ),
    section("How to read this", explanation(rules)),
  ])

  sections.join("\n")
}

fn threshold_lines(threshold: Threshold, found: Assessment) -> List<Text> {
  (kind, scope) = if threshold.is_unbroken { (" unbroken", " in one outage") } else { ("", "") }
  [
    "{threshold.seconds} s{kind} from {calendar.hours(threshold.from)} to "
      + "{calendar.hours(threshold.until)}: {verdict_words(found.verdict)}",
    "  counted {found.unavailable} s unavailable{scope}, with {found.unobserved} s unobserved",
  ]
}

fn set_aside_section(time_zone: Zone, found: Findings) -> Text {
  section("Failures set aside", found.set_aside.map(period => {
    "{period.component}: {calendar.show_span(time_zone, period.span)}, {length(period.span.size())}"
  }))
}

fn control_lines(rules: Rules) -> List<Text> {
  if rules.controls.is_empty() { return [] }
  rules.controls.map(control => "the control for {control.component} is {need_words(control.need)}")
    + ["the margin is {rules.margin_seconds} s"]
}

fn explanation(rules: Rules) -> List<Text> {
  var lines: List<Text> = [
    "Filing is unavailable while any of its services is.",
    "Unobserved time is neither an outage nor working service: nobody saw which it was.",
    "A period includes its start, but not its end.",
  ]

  if not rules.controls.is_empty() {
    lines.append([
      "A control shows that the recorder could see a component. A failed probe counts only if the",
      "  control was available in that second, and for the margin before and after it.",
      "Otherwise the failure is set aside, since the fault may have been the recorder's own, and the",
      "  component is unobserved. Each such period is listed, even if a substitute kept filing up.",
      "A correction by staff is never set aside.",
    ])
  }

  lines
}

fn result_sections(found: Findings, uncorrected: Findings?) -> Text {
  probed = uncorrected else return outcome("Result", found)
  outcome("Result, with corrections by staff", found)
    + "\n"
    + outcome("By the probes alone", probed)
}

fn outcome(title: Str, found: Findings) -> Text {
  section(title, [
    "Threshold: {verdict_words(found.verdict)}",
    "Available: {length(found.totals.available)}",
    "Unavailable: {length(found.totals.unavailable)}",
    "Unobserved: {length(found.totals.unobserved)}",
  ])
}

fn section(title: Str, lines: [Text]) -> Text {
  if lines.is_empty() { return "{title}\n  None.\n" }
  "{title}\n{lines.map(line => "  {line}\n").join("")}"
}

fn incident(time_zone: Zone, it: Incident, condition: Str, declared: [Entry]) -> List<Text> {
  var lines: List<Text> = [
    "{calendar.show_span(time_zone, it.span)}, {length(it.span.size())}",
    "  services: {it.services.join(", ")}",
    "  {condition} components: {it.components.join(", ")}",
  ]

  related = declared.filter(entry => entry.withdrawn is none and entry.period().overlaps(it.span))
  if not related.is_empty() { lines.push("  see: {related.map(entry_title).join(", ")}") }
  lines
}

// `listed_in` reads this section of issued documents, so its title and the lines that `entry_lines`
// writes can never be reworded.
const entries_title = "Entries by staff"

pub fn of_entries(time_zone: Zone, all: [Entry]) -> Text {
  section(entries_title, all.flat_map(entry => entry_lines(time_zone, entry)))
}

fn entry_title(entry: Entry) -> Text {
  match entry.kind {
    :maintenance => "maintenance {entry.number}"
    :correction(fact) => "correction {entry.number} ({fact.component} was {fact.state.name})"
  }
}

fn entry_lines(time_zone: Zone, entry: Entry) -> List<Text> {
  var lines: List<Text> = [
    "{entry_title(entry)}: {calendar.show_span(time_zone, entry.span)}",
    "  declared {signed(time_zone, entry.made.at, entry.made.user)}: {entry.made.reason}",
  ]

  if entry.ended is some(Ending { until, made }) {
    lines.push("  ENDED {signed(time_zone, made.at, made.user)}: {made.reason}")
    lines.push("  its new end is {calendar.show(time_zone, until)}")
  }

  if entry.withdrawn is some(withdrawn) {
    lines.push("  WITHDRAWN {signed(time_zone, withdrawn.at, withdrawn.user)}: {withdrawn.reason}")
  }

  lines
}

// The titles of the entries whose declaration, ending or withdrawal is in these findings, but isn't
// in the ledger.
pub fn lost_entries(issued: Str, time_zone: Zone, ledger: [Entry]) -> List<Text> {
  listed = listed_in(issued)
  titles = Set.of(listed.map(line => line.title))
  still_there = ledger.filter(entry => titles.has(entry_title(entry)))
  kept = Set.of(listed_in("\n{of_entries(time_zone, still_there)}"))
  Set.of(listed.filter(line => not kept.has(line)).map(line => line.title)).keys()
}

// One of an entry's lines, with its times in UTC, since the court's time zone may have changed.
data Listed { title: Text, words: Text }

fn listed_in(text: Str) -> List<Listed> {
  (_, some(rest)) = text.cut_text("\n{entries_title}\n") else return []
  var found = List<Listed>(), title = ""
  for line in rest.cut_text("\n\n").0.lines() {
    if not line.starts_with("    ") and line.trim_start().cut_text(": ") is (named, some(period)) {
      title = named
      found.push(Listed { title, words: period.split_text(" to ").map(in_utc).join(" to ") })
    }

    for label in ["declared", "ENDED", "its new end is", "WITHDRAWN"] {
      (at, signer) = (line.strip_prefix("    {label} ") else continue).cut_text(" by user ")
      found.push(Listed { title, words: "{label} {in_utc(at)} {signer else ""}" })
    }
  }

  found
}

// The very end of the year 9999 has no date in UTC, so it's compared as it's written.
fn in_utc(shown: Str) -> Text { time.parse(shown).map(moment => "{moment}") else shown }

fn entry_on_day(time_zone: Zone, entry: Entry, rules: Rules, declared: [Entry]) -> List<Text> {
  var lines = entry_lines(time_zone, entry)
  if entry.is_excused(rules) {
    limit = if entry.ended is none { "" } else { ", but only until its new end" }
    lines.push("  excused, so this time doesn't count toward the thresholds{limit}")
  } else if entry.kind is :maintenance {
    excused =
      declared.filter(other => other.is_excused(rules) and other.period().overlaps(entry.span))
    var line = "  not excused, so this time counts toward the thresholds"
    if not excused.is_empty() {
      line.add(", except during {excused.map(entry_title).join(", ")}")
    }

    lines.push(line)
  }

  lines
}

fn length(seconds: Size) -> Text { "{seconds} s ({calendar.hours(seconds)})" }

fn in_brief(totals: Totals) -> Text {
  "{totals.available} s available, {totals.unavailable} s unavailable, "
    + "{totals.unobserved} s unobserved"
}

table verdict_words(verdict: Verdict) -> Str {
  :reached      => "REACHED"
  :not_reached  => "NOT REACHED"
  :undetermined => "UNDETERMINED (not proven, but the unobserved time could reach it)"
}

fn need_words(need: Need) -> Text {
  match need {
    :component(name) => name
    :at_least(count, parts) => {
      how_many = if count == parts.size { "all" } else { "at least {count}" }
      "{how_many} of ({parts.map(need_words).join(", ")})"
    }
  }
}
