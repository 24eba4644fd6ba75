// The layout of a document: a heading, the findings in sections, and a checksum.
//
// READ BACK. The files in this folder write the text that the program reads again from issued
// documents. Those never change, so this layout and its constants can never be reworded.
import codec
import sha256

// The heading has no blank line, since one separates it from the findings.
pub data Document { heading: Text, findings: Text }

const seal_label = "SHA-256 of all the lines above: "

fn Document.body(self) -> Text { "{@heading}\n\n{@findings}\n" }
pub fn Document.checksum(self) -> Text { codec.hex(sha256.sha256(@body())) }
pub fn Document.text(self) -> Text { "{@body()}{seal_label}{@checksum()}\n" }

// Returns none unless the document would be written as exactly this text.
pub fn parse(text: Str) -> Document? {
  claim if result is some(document) { document.text() == text }

  (heading, rest) = text.cut_text("\n\n")
  (findings, _) = (try rest).cut_text("\n{seal_label}")
  document = Document { heading, findings }
  if document.text() == text { document } else { none }
}

// What sets a line under its section's title, or a detail under its line.
pub const indent = "  "

pub fn section(title: Str, lines: [Text]) -> Text {
  if lines.is_empty() { return "{title}\n{indent}None.\n" }
  "{title}\n{lines.map(line => "{indent}{line}\n").join("")}"
}

// A blank line separates each section from the next.
pub fn join_sections(sections: [Text]) -> Text { sections.join("\n") }

// The lines of a section that isn't the first, with their indents.
pub fn lines_under(findings: Str, title: Str) -> List<Str> {
  from findings

  (_, some(rest)) = findings.cut_text("\n{title}\n") else return []
  rest.cut_text("\n\n").0.lines()
}
