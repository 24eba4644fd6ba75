// Writes the journal's lines. This calls none of src/journal.stet, so that a change to the format
// there is noticed.
import crc
import time
import zone
import server/scenarios { write_file }

with scenarios

// `answer` is "worked" or "failed".
pub fn journal_line(component: Str, from: Moment, until: Moment, answer: Str) -> Text {
  code = if answer == "worked" { 0 } else { 7 }
  fields = "{zone.format("%FT%TZ", from)} {zone.format("%FT%TZ", until)} {answer} exit {code}"
  "{crc.crc32(crc.crc32(0, component), fields).hex(8)} {fields}\n"
}

// Changes one letter, so that the line no longer matches its checksum.
pub fn damaged(line: Str) -> Text { line.replace("exit", "exot") }

// Replaces the component's file for each date that these readings touch. Each has its start, its
// end and its answer, and an empty answer leaves a gap.
pub fn write_readings(component: Str, readings: [(Moment, Moment, Str)]) {
  var files = Map<time.Date, Text>()
  for (from, until, answer) in readings {
    line = if answer == "" { "" } else { journal_line(component, from, until, answer) }
    for date in time.date(from).through(time.date(until - 1s)) {
      files.get_or_insert(date, "").add(line)
    }
  }

  for date, lines in files { write_file("data/readings/{date}/{component}.log", lines) }
}
