// Reads the parts of a document that staff were given.
import ../read_back/layout { Document }

pub const corrected_title = "Result, with corrections by staff"
pub const probes_alone_title = "By the probes alone"
pub const set_aside_title = "Failures set aside"

// The lines under one of a document's titles.
pub fn section(text: Str, title: Str) -> List<Text> {
  (_, some(rest)) = text.cut_text("\n\n{title}\n") else panic("there's no section {title}")
  rest.cut_text("\n\n").0.lines().map(line => copy line[2..])
}

pub fn spacing_line(seconds: Int) -> Text {
  "  Probes were up to {seconds} s apart. A shorter outage, or a shorter recovery, may have gone unseen."
}

// A document from before headings had that line, as it would be issued now.
pub fn with_spacing(early: Str, seconds: Int) -> Text {
  (heading, some(rest)) = early.cut_text("\n\n") else panic("it has findings")
  findings = rest.cut_text("\nSHA-256 of all").0
  Document { heading: "{heading}\n{spacing_line(seconds)}", findings }.text()
}

// The verdict, and the seconds that were available, unavailable and unobserved.
pub fn outcome(text: Str, title: Str = "Result") -> Text {
  values = section(text, title).map(line => line.split(' ').list()[1..].join(" "))
  totals = values[1..].map(value => copy value.cut(' ').0)
  "{values[0].cut_text(" (").0}, {totals.join(" / ")}"
}

// The unavailable seconds that each threshold counted.
pub fn counted(text: Str) -> List<Int> {
  section(text, "Thresholds")
    .filter_map(line => (try line.strip_prefix("  counted ")).cut(' ').0.to_int())
}
