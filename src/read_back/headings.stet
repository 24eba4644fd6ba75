// Writes a document's heading, and reads it again.
//
// READ BACK. The title and the two labels can never be reworded, and an amendment's last line
// before the spacing has to end with a checksum. The rest of a heading is only for people.
import time
import zone { Zone }
import ../calendar
import ../entries { Signature }
import ../timelines { Instant }
import ./layout { Document }

const inventory_label = "  Inventory of readings: "
const spacing_label = "  Probes were up to "

pub fn title(date: time.Date, number: Int) -> Text {
  statement = "STATEMENT OF FILING AVAILABILITY FOR {date}"
  if number == 0 { statement } else { "AMENDMENT {number} TO THE {statement}" }
}

// A preview is never saved, so nothing reads its title.
pub fn of_preview(spacing: Size?) -> Text {
  with_spacing(["PREVIEW, NOT AN ISSUED STATEMENT"], spacing)
}

pub fn of_statement(
  time_zone: Zone,
  date: time.Date,
  inventory: Str,
  at: Instant,
  user: Int,
  spacing: Size?,
) -> Text {
  lines = [title(date, 0), issued_line(time_zone, at, user), "{inventory_label}{inventory}"]
  with_spacing(lines, spacing)
}

pub fn of_amendment(
  time_zone: Zone,
  date: time.Date,
  number: Int,
  previous_checksum: Str,
  inventory: Str,
  made: Signature,
  spacing: Size?,
) -> Text {
  previous = if number == 1 { "the original statement" } else { "amendment {number - 1}" }
  lines = [
    title(date, number),
    issued_line(time_zone, made.at, made.user),
    "  Reason: {made.reason}",
    "{inventory_label}{inventory}",
    "  Takes the place of {previous}, whose SHA-256 is {previous_checksum}",
  ]

  with_spacing(lines, spacing)
}

fn issued_line(time_zone: Zone, at: Instant, user: Int) -> Text {
  "  Issued {calendar.show(time_zone, at)} by user {user}"
}

// A heading ends by saying how far apart the probes were, if the day has any readings. `spacing` is
// the length of the longest.
fn with_spacing(lines: [Text], spacing: Size?) -> Text {
  seconds = spacing else return lines.join("\n")
  "{lines.join("\n")}\n{spacing_label}{seconds} s apart. "
    + "A shorter outage, or a shorter recovery, may have gone unseen."
}

// The lines that `with_spacing` was given. They're the whole of an earlier version's heading.
fn without_spacing(heading: Str) -> Str { heading.cut_text("\n{spacing_label}").0 }

// Whether the document can be the day's next, after these.
pub fn comes_after(document: Document, earlier: [Document], date: time.Date) -> Bool {
  if not document.heading.starts_with("{title(date, earlier.size)}\n") { return false }
  previous = earlier.last() else return true
  without_spacing(document.heading).ends_with(previous.checksum())
}

// The checksum of the inventory that it rests on, or none if it's from before there were any.
pub fn cited_inventory(document: Document) -> Text? {
  line = try document.heading.lines().first_where(line => line.starts_with(inventory_label))
  line.trim_prefix(inventory_label)
}
