// Finds the readings and the entries that have been lost since a document was issued.
part of desk

// The ledger's entries, if all that a document rests on is still there, or else what to restore.
type Records = intact(List<Entry>) | lost(Text)

fn Desk.check_records(self, date: time.Date, document: Document, readings: DayReadings) -> Records {
  claim if succeeds and result is :intact(declared) {
    last Ledger.entries returned declared
      and Desk.lost_readings(_, date, document, readings) returned none
      and Desk.lost_entries(_, date, document, declared) returned none
  }

  of_readings = @lost_readings(date, document, readings)
  declared = @ledger.entries() catch e {
    // A ledger that can't be used mustn't hide lost readings. Other requests report the ledger, but
    // only this check reports them.
    if of_readings is some(advice) { return :lost(advice) }
    fail e
  }

  match (of_readings, @lost_entries(date, document, declared)) {
    (none, none) => :intact(declared)
    (some(advice), none) | (none, some(advice)) => :lost(advice)
    (some(first), some(second)) => :lost("{first}, and {second}")
  }
}

// Says what to restore, if the document lists something that the ledger no longer has.
fn Desk.lost_entries(self, date: time.Date, document: Document, declared: List<Entry>) -> Text? {
  claim if succeeds {
    (result is none)
      == entry_list.lost_entries(document.findings, @court.time_zone, declared).is_empty()
  }

  time_zone = @court.time_zone
  lost = background.compute(() => entry_list.lost_entries(document.findings, time_zone, declared))
  if lost.is_empty() { return none }
  "records of {lost.join(", ")} have been lost since {date} was last issued, so restore the ledger, "
    + "{@ledger.file().display()}, with its seals"
}

// Says what to restore, if the document rests on a reading that the day no longer has.
fn Desk.lost_readings(self, date: time.Date, document: Document, readings: DayReadings) -> Text? {
  claim if succeeds and result is none and headings.cited_inventory(document) is some(cited) {
    Inventory.checksum(readings.inventory) returned cited
      or any split(earlier, day, scope) returned parts {
        Inventories.load(_, date, cited) returned earlier
          and day == readings.day()
          and scope == readings.scope
          and (any lost_between(had, later) returned lost {
            lost.is_empty() and had == parts.inside and later == readings.inventory
          })
          and any lost_between(had, later) returned lost {
            lost.is_empty() and had == parts.outside and Journal.reread(_, had) returned later
          }
      }
  }

  checksum = try headings.cited_inventory(document)
  if checksum == background.compute(() => readings.inventory.checksum()) { return none }

  // If the controls, the margin or the time zone have changed, the day's scope may not have all
  // that the document rests on. Only the rest is read afresh, so what's judged is what's checked.
  parts = split(@inventories.load(date, checksum), readings.day(), readings.scope)
  lost = lost_between(parts.inside, readings.inventory)
    + lost_between(parts.outside, @journal.reread(parts.outside))

  if lost.is_empty() { return none }
  files = Set.of(lost)
    .map(source => "{@journal.file(source.date, source.component).display()}")
    .join(", ")
  "readings have been lost or damaged since {date} was last issued, so restore {files}"
}

// An earlier inventory's readings, by whether they're in the day's scope as it is now.
data Parts { inside: Inventory, outside: Inventory }

fn split(earlier: Inventory, day: Span, scope: Scope) -> Parts {
  claim if succeeds {
    result.inside == earlier.part(day, scope, true)
      and result.outside == earlier.part(day, scope, false)
  }

  background.compute(() => Parts {
    inside: earlier.part(day, scope, true),
    outside: earlier.part(day, scope, false),
  })
}

fn lost_between(earlier: Inventory, later: Inventory) -> List<inventory.Source> {
  claim if succeeds { result == later.lost_since(earlier) }

  background.compute(() => later.lost_since(earlier))
}
