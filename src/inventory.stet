// The readings that a day has. Each document names the inventory that it rests on by its checksum,
// so that a reading that's lost afterward can be told from time when nobody was watching.
import bytes { Bytes }
import codec
import error
import io
import sha256
import time
import ./background
import ./calendar
import ./needs { State }
import ./timelines { Span, covers }

// Every sound reading in the scope of the day `span`, with a sheet for each file that has any.
pub data Inventory { span: Span, sheets: List<Sheet> }
pub data Sheet { source: Source, worked: List<Span>, failed: List<Span> }

// One of the journal's files.
pub data Source { date: time.Date, component: Text }

Inventory is Bytes { is_saved = true }

// A day rests on any reading that overlaps it. Its scope adds those of its controls' components
// that overlap `reach`, which is the day and its failed probes, with their margins.
pub data Scope { reach: Span, control_components: Set<Text> }

// The seconds whose readings are wanted from this file, if any are.
pub fn Scope.span_in(self, day: Span, source: Source) -> Span? {
  span = if @control_components.has(source.component) { @reach } else { day }
  if calendar.utc_dates(span).has(source.date) { span } else { none }
}

spec fn Sheet.readings(self, works: Bool) -> [Span] {
  if works { @worked } else { @failed }
}

pub fn Sheet.is_empty(self) -> Bool { @worked.is_empty() and @failed.is_empty() }

// Just the readings that are in the day's scope, or just those that aren't.
pub fn Inventory.part(self, day: Span, scope: Scope, is_inside: Bool) -> Inventory {
  claim every had in @sheets {
    every works: Bool {
      every seen in had.readings(works) {
        if is_wanted(seen, scope.span_in(day, had.source)) == is_inside {
          any sheet in result.sheets {
            sheet.source == had.source and sheet.readings(works).has(seen)
          }
        }
      }
    }
  }

  sheets = @sheets.map(sheet => sheet.part(scope.span_in(day, sheet.source), is_inside))
  Inventory { span: @span, sheets: sheets.filter(sheet => not sheet.is_empty()) }
}

fn Sheet.part(self, wanted: Span?, is_inside: Bool) -> Sheet {
  Sheet {
    source: @source,
    worked: @worked.filter(seen => is_wanted(seen, wanted) == is_inside),
    failed: @failed.filter(seen => is_wanted(seen, wanted) == is_inside),
  }
}

fn is_wanted(seen: Span, wanted: Span?) -> Bool { wanted is some(span) and seen.overlaps(span) }

// Whether one of the component's readings gives this answer for the instant.
spec fn Inventory.says(self, component: Str, works: Bool, instant: Int) -> Bool {
  any sheet in @sheets {
    sheet.source.component == component
      and covers(if works { sheet.worked } else { sheet.failed }, instant)
  }
}

pub fn Inventory.timeline(self, component: Str, span: Span) -> List<State> {
  claim result.size == span.size()
  claim every second, state in result {
    (state is :unavailable)
      == (@says(component, false, span.from + second)
        and not @says(component, true, span.from + second))
  }

  claim every second, state in result {
    (state is :available)
      == (@says(component, true, span.from + second)
        and not @says(component, false, span.from + second))
  }

  own = @sheets.filter(sheet => sheet.source.component == component)
  worked = own.flat_map(sheet => sheet.worked)
  failed = own.flat_map(sheet => sheet.failed)
  timelines.of_component(worked, failed, span)
}

pub fn Inventory.failures(self, component: Str) -> List<Span> {
  claim every failed: Span {
    result.has(failed) == any sheet in @sheets {
      sheet.source.component == component and sheet.failed.has(failed)
    }
  }

  @sheets.filter(sheet => sheet.source.component == component).flat_map(sheet => sheet.failed)
}

// The length of the longest of these components' readings that overlaps the day, if any does.
pub fn Inventory.longest_reading(self, components: Set<Text>) -> Size? {
  claim every sheet in @sheets {
    every works: Bool {
      every seen in sheet.readings(works) {
        if components.has(sheet.source.component) and seen.overlaps(@span) {
          result is some(longest) and seen.size() <= longest
        }
      }
    }
  }

  claim if result is some(longest) {
    any sheet in @sheets {
      components.has(sheet.source.component) and any seen in sheet.worked + sheet.failed {
        seen.overlaps(@span) and seen.size() == longest
      }
    }
  }

  @sheets
    .filter(sheet => components.has(sheet.source.component))
    .filter_map(sheet => sheet.longest_reading(@span))
    .max()
}

fn Sheet.longest_reading(self, day: Span) -> Size? {
  (@worked + @failed).filter(seen => seen.overlaps(day)).map(seen => seen.size()).max()
}

spec fn Inventory.still_has(self, had: Sheet) -> Bool {
  any sheet in @sheets {
    sheet.source == had.source
      and (every span in had.worked { sheet.worked.has(span) })
      and every span in had.failed { sheet.failed.has(span) }
  }
}

// The files that no longer have all the readings that they had in `earlier`.
pub fn Inventory.lost_since(self, earlier: Inventory) -> List<Source> {
  claim every had in earlier.sheets { @still_has(had) or result.has(had.source) }
  claim every source in result {
    any had in earlier.sheets { had.source == source and not @still_has(had) }
  }

  earlier.sheets.filter_map(had => {
    if @sheets.any(sheet => sheet.includes(had)) { none } else { some(copy had.source) }
  })
}

fn Sheet.includes(self, other: Sheet) -> Bool {
  @source == other.source and has_all(@worked, other.worked) and has_all(@failed, other.failed)
}

fn has_all(spans: [Span], wanted: [Span]) -> Bool {
  present = Set.of(spans)
  wanted.all(span => present.has(span))
}

pub fn Inventory.checksum(self) -> Text { checksum_of(bytes.encode(self)) }
fn checksum_of(contents: [u8]) -> Text { codec.hex(sha256.sha256(contents)) }

// Each file is named by its checksum, so one that a crash left without a document is in no one's
// way.
pub type Inventories { data_folder: Path }

pub fn Inventories.new(data_folder: Path) -> Inventories { Inventories { data_folder } }

// Returns the inventory's checksum, once it's durable.
pub fn Inventories.keep(self, date: time.Date, inventory: Inventory) -> Text {
  (contents, checksum) = background.compute(() => {
    encoded = bytes.encode(inventory)
    (encoded, checksum_of(encoded))
  })

  file = @file(date, checksum)
  if not io.exists(file) {
    io.make_folders(@folder(date))
    io.save_new(file, contents)
  } else if io.read(file) != contents {
    fail error.other("{file.display()} is damaged, so remove it and try again")
  }

  // An earlier try may have made any of these, and failed to sync it.
  io.sync_all([@folder(date), @top(), @data_folder])
  checksum
}

pub fn Inventories.load(self, date: time.Date, checksum: Str) -> Inventory {
  file = @file(date, checksum)
  contents = io.read(file) catch io.Error { reason: :missing, .. } { fail unusable(file) }
  inventory = background.compute(() => {
    if checksum_of(contents) == checksum { bytes.try_decode<Inventory>(contents) } else { none }
  })

  inventory else fail unusable(file)
}

fn unusable(file: Path) -> error.Error {
  problem: LogLine = "is missing or damaged, so restore it from a backup"
  error.other("readings may have been lost, and their inventory {file.display()} {problem}")
}

fn Inventories.top(self) -> Path { "{@data_folder}/inventories" }
fn Inventories.folder(self, date: time.Date) -> Path { "{@top()}/{date}" }
fn Inventories.file(self, date: time.Date, checksum: Str) -> Path { "{@folder(date)}/{checksum}" }
