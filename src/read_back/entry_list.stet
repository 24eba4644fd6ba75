// Writes the list of staff's entries, and reads it again to find those that the ledger has lost.
//
// READ BACK. Every word that this file writes is compared with issued documents, so none can ever
// be reworded.
import time
import zone { Zone }
import ../calendar
import ../entries { Entry, Signature }
import ./layout { indent }

pub const section_title = "Entries by staff"

// An entry's first line is its title and its period.
const after_title = ": "
const between_times = " to "

// Each line under that is a label and a time, and then who signed it and why, if anyone did.
table Detail | label: Str {
  declared   | "declared"
  ended      | "ENDED"
  new_end    | "its new end is"
  withdrawn  | "WITHDRAWN"
}

const before_signer = " by user "

pub fn of_entries(time_zone: Zone, all: [Entry]) -> Text {
  layout.section(section_title, all.flat_map(entry => lines_of(time_zone, entry)))
}

pub fn title_of(entry: Entry) -> Text {
  match entry.kind {
    :maintenance => "maintenance {entry.number}"
    :correction(fact) => "correction {entry.number} ({fact.component} was {fact.state.name})"
  }
}

// Indented lines that a caller adds aren't read back, unless they begin with a label.
pub fn lines_of(time_zone: Zone, entry: Entry) -> List<Text> {
  from = calendar.show(time_zone, entry.span.from)
  until = calendar.show(time_zone, entry.span.until)
  var lines: List<Text> = [
    "{title_of(entry)}{after_title}{from}{between_times}{until}",
    signed_line(:declared, time_zone, entry.made),
  ]

  if entry.ended is some(ending) {
    lines.push(signed_line(:ended, time_zone, ending.made))
    lines.push("{indent}{Detail.new_end.label} {calendar.show(time_zone, ending.until)}")
  }

  if entry.withdrawn is some(made) { lines.push(signed_line(:withdrawn, time_zone, made)) }
  lines
}

fn signed_line(detail: Detail, time_zone: Zone, made: Signature) -> Text {
  at = calendar.show(time_zone, made.at)
  "{indent}{detail.label} {at}{before_signer}{made.user}: {made.reason}"
}

// The titles of the entries whose declaration, ending or withdrawal is in these findings, but isn't
// in the ledger.
pub fn lost_entries(issued: Str, time_zone: Zone, ledger: [Entry]) -> List<Text> {
  listed = listed_in(issued)
  titles = Set.of(listed.map(line => line.title))
  still_there = ledger.filter(entry => titles.has(title_of(entry)))
  kept = Set.of(listed_in("\n{of_entries(time_zone, still_there)}"))
  Set.of(listed.filter(line => not kept.has(line)).map(line => line.title)).keys()
}

// One of an entry's lines, with its times in UTC, since the court's time zone may have changed.
data Listed { title: Text, words: Text }

const detail_indent = "{indent}{indent}"

fn listed_in(findings: Str) -> List<Listed> {
  var found = List<Listed>(), title = ""
  for line in layout.lines_under(findings, section_title) {
    if not line.starts_with(detail_indent)
        and line.trim_start().cut_text(after_title) is (named, some(period)) {
      title = named
      words = period.split_text(between_times).map(in_utc).join(between_times)
      found.push(Listed { title, words })
    }

    for detail in Detail.all {
      rest = line.strip_prefix("{detail_indent}{detail.label} ") else continue
      (at, signer) = rest.cut_text(before_signer)
      found.push(Listed { title, words: "{detail.label} {in_utc(at)} {signer else ""}" })
    }
  }

  found
}

// The very end of the year 9999 has no date in UTC, so it's compared as it's written.
fn in_utc(shown: Str) -> Text { time.parse(shown).map(moment => "{moment}") else shown }
