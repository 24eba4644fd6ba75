// Puts a day's findings into words.
//
// Nothing here is parsed again. The text that is, such as the lines of an entry, is in read_back/.
// But the findings are compared whole with those that were issued, which is how the need for an
// amendment is noticed. So after any change here, every issued day will seem to need one.
import time
import zone { Zone }
import ./calendar
import ./config { Config, Rules }
import ./entries { Entry }
import ./findings { Findings, Incident }
import ./needs { Need }
import ./read_back/entry_list
import ./read_back/layout { section }
import ./thresholds { Assessment, Threshold, Verdict }
import ./timelines { Totals }

pub fn of_findings(
  court: Config,
  date: time.Date,
  rules: Rules,
  found: Findings,
  uncorrected: Findings?,
) -> Text {
  var sections: List<Text> = [
    section("Day", [
      "Court: {court.name}",
      "Date: {date} in {court.time_zone_name}, {length(found.day.size())}",
    ]),
    result_sections(found, uncorrected),
    section(
      "Thresholds",
      found.assessments.flat_map(
        ((threshold, assessment)) => threshold_lines(threshold, assessment)
      ),
    ),
    section(
      "Outages",
      found.outages.flat_map(outage => incident(court.time_zone, outage, "failed", found.entries)),
    ),
    section(
      "Unobserved periods",
      found.gaps.flat_map(gap => incident(court.time_zone, gap, "unobserved", found.entries)),
    ),
  ]

  if not rules.controls.is_empty() { sections.push(set_aside_section(court.time_zone, found)) }
  sections.append([
    section(
      entry_list.section_title,
      found.entries.flat_map(entry => entry_on_day(court.time_zone, entry, rules, found.entries)),
    ),
    section("Services", found.services.map(((name, totals)) => "{name}: {in_brief(totals)}")),
    section(
      "Definition in force since {rules.since}",
      rules.services.map(service => "{service.name} needs {need_words(service.need)}")
        + control_lines(rules),
    ),
    section("How to read this", explanation(rules)),
  ])

  layout.join_sections(sections)
}

fn threshold_lines(threshold: Threshold, found: Assessment) -> List<Text> {
  (kind, scope) = if threshold.is_unbroken { (" unbroken", " in one outage") } else { ("", "") }
  [
    "{threshold.seconds} s{kind} from {calendar.hours(threshold.from)} to "
      + "{calendar.hours(threshold.until)}: {verdict_words(found.verdict)}",
    "  counted {found.unavailable} s unavailable{scope}, with {found.unobserved} s unobserved",
  ]
}

fn set_aside_section(time_zone: Zone, found: Findings) -> Text {
  section("Failures set aside", found.set_aside.map(period => {
    "{period.component}: {calendar.show_span(time_zone, period.span)}, {length(period.span.size())}"
  }))
}

fn control_lines(rules: Rules) -> List<Text> {
  if rules.controls.is_empty() { return [] }
  rules.controls.map(control => "the control for {control.component} is {need_words(control.need)}")
    + ["the margin is {rules.margin_seconds} s"]
}

fn explanation(rules: Rules) -> List<Text> {
  var lines: List<Text> = [
    "Filing is unavailable while any of its services is.",
    "Unobserved time is neither an outage nor working service: nobody saw which it was.",
    "A period includes its start, but not its end.",
  ]

  if not rules.controls.is_empty() {
    lines.append([
      "A control shows that the recorder could see a component. A failed probe counts only if the",
      "  control was available in that second, and for the margin before and after it.",
      "Otherwise the failure is set aside, since the fault may have been the recorder's own, and the",
      "  component is unobserved. Each such period is listed, even if a substitute kept filing up.",
      "A correction by staff is never set aside.",
    ])
  }

  lines
}

fn result_sections(found: Findings, uncorrected: Findings?) -> Text {
  probed = uncorrected else return outcome("Result", found)
  layout.join_sections([
    outcome("Result, with corrections by staff", found),
    outcome("By the probes alone", probed),
  ])
}

fn outcome(title: Str, found: Findings) -> Text {
  section(title, [
    "Threshold: {verdict_words(found.verdict)}",
    "Available: {length(found.totals.available)}",
    "Unavailable: {length(found.totals.unavailable)}",
    "Unobserved: {length(found.totals.unobserved)}",
  ])
}

fn incident(time_zone: Zone, it: Incident, condition: Str, declared: [Entry]) -> List<Text> {
  var lines: List<Text> = [
    "{calendar.show_span(time_zone, it.span)}, {length(it.span.size())}",
    "  services: {it.services.join(", ")}",
    "  {condition} components: {it.components.join(", ")}",
  ]

  related = declared.filter(entry => entry.withdrawn is none and entry.period().overlaps(it.span))
  if not related.is_empty() {
    lines.push("  see: {related.map(entry_list.title_of).join(", ")}")
  }

  lines
}

fn entry_on_day(time_zone: Zone, entry: Entry, rules: Rules, declared: [Entry]) -> List<Text> {
  var lines = entry_list.lines_of(time_zone, entry)
  if entry.is_excused(rules) {
    limit = if entry.ended is none { "" } else { ", but only until its new end" }
    lines.push("  excused, so this time doesn't count toward the thresholds{limit}")
  } else if entry.kind is :maintenance {
    excused =
      declared.filter(other => other.is_excused(rules) and other.period().overlaps(entry.span))
    var line = "  not excused, so this time counts toward the thresholds"
    if not excused.is_empty() {
      line.add(", except during {excused.map(entry_list.title_of).join(", ")}")
    }

    lines.push(line)
  }

  lines
}

fn length(seconds: Size) -> Text { "{seconds} s ({calendar.hours(seconds)})" }

fn in_brief(totals: Totals) -> Text {
  "{totals.available} s available, {totals.unavailable} s unavailable, "
    + "{totals.unobserved} s unobserved"
}

table verdict_words(verdict: Verdict) -> Str {
  :reached      => "REACHED"
  :not_reached  => "NOT REACHED"
  :undetermined => "UNDETERMINED (not proven, but the unobserved time could reach it)"
}

fn need_words(need: Need) -> Text {
  match need {
    :component(name) => name
    :at_least(count, parts) => {
      how_many = if count == parts.size { "all" } else { "at least {count}" }
      "{how_many} of ({parts.map(need_words).join(", ")})"
    }
  }
}
