// What the probes have proved. There's a file for each component and each date in UTC, which only
// grows. Each line stands alone and has a checksum, so one that's lost or damaged only makes its
// own seconds unobserved:
//
//     5f0e9a11 2027-01-06T12:00:01Z 2027-01-06T12:00:31Z failed exit 7
import crc
import io
import time
import zone
import ./background
import ./calendar { utc_date, utc_dates }
import ./folders { names_in }
import ./inventory { Inventory, Scope, Sheet, Source }
import ./readings { Reading }
import ./tenure
import ./timelines { Instant, Span }

pub type Journal { data_folder: Path, folder: Path }

pub fn Journal.open(data_folder: Path) -> Journal {
  folder: Path = "{data_folder}/readings"
  io.make_folders(folder)
  Journal { data_folder, folder }
}

// The reading is durable when this returns. `detail` is only for people who read the file.
pub fn Journal.add(self, component: Str, reading: Reading, detail: Str) {
  claim never uses files except [files.read, io.make_folders, io.append_lines]
  claim before io.append_lines(path, _, _, _) {
    any date: time.Date { path == @file(date, component) }
  }

  // If the data folder has gone, a reading would make whatever is there pass for it at next start.
  if not tenure.is_prepared(@data_folder) { fail io.error(@data_folder, :missing) }

  line = encode(component, reading, detail)
  for date in utc_dates(reading.span) {
    io.make_folders("{@folder}/{date}")
    io.append_lines(@file(date, component), line)
  }
}

// The readings in a day's scope, of every component or `only` of these.
pub fn Journal.inventory(self, day: Span, scope: Scope, only: Set<Text>? = none) -> Inventory {
  var sheets = List<Sheet>()
  for source in @sources(utc_dates(scope.reach)) {
    if only is some(wanted) and not wanted.has(source.component) { continue }
    span = scope.span_in(day, source) else continue
    sheet = @sheet(source, span)
    if not sheet.is_empty() { sheets.push(sheet) }
  }

  Inventory { span: day, sheets }
}

// All the readings that an earlier inventory's files have now.
pub fn Journal.reread(self, earlier: Inventory) -> Inventory {
  wanted = earlier.sheets.map(sheet => sheet.source)
  present = @sources(Set.of(wanted.map(source => source.date)).keys())
  span = Span { from: 0, until: timelines.end_of_time }
  sheets = wanted.filter(source => present.has(source)).map(source => @sheet(source, span))
  Inventory { span, sheets }
}

// The last second of the span that any component has a reading for, if it's later than `after`.
pub fn Journal.last_probed(self, span: Span, after: Instant) -> Instant? {
  from = max(span.from, after + 1)
  if from >= span.until { return none }

  // The span may last for centuries, so this goes by the dates that have readings.
  dates = names_in(@folder).filter_map(name => time.Date.parse(name)).filter(date => {
    not utc_date(from).is_after(date) and not date.is_after(utc_date(span.until - 1))
  })

  var ends = List<Instant>()
  for source in @sources(dates) {
    sheet = @sheet(source, Span { from, until: span.until })
    if (sheet.worked + sheet.failed).map(seen => seen.until).max() is some(end) { ends.push(end) }
  }

  min(try ends.max(), span.until) - 1
}

// A run that was killed as it added a reading may have left it visible but not durable.
pub fn Journal.sync(self, found: Inventory) {
  for sheet in found.sheets { io.sync(@file(sheet.source.date, sheet.source.component)) }
  for date in Set.of(found.sheets.map(sheet => sheet.source.date)) {
    io.sync_all(["{@folder}/{date}", @folder])
  }
}

fn Journal.sources(self, dates: [time.Date]) -> List<Source> {
  dates.flat_map(date => names_in("{@folder}/{date}").filter_map(name => {
    some(Source { date, component: try name.strip_suffix(".log") })
  }))
}

// A file that can't be read is a failure, since it may well hold an outage.
fn Journal.sheet(self, source: Source, span: Span) -> Sheet {
  contents = io.read(@file(source.date, source.component))
  (sheet, damaged) = background.compute(() => replay(source, contents, span))
  if damaged > 0 {
    Log.line("{source.component}: skipped {damaged} damaged lines of its readings")
  }

  sheet
}

pub fn Journal.file(self, date: time.Date, component: Str) -> Path {
  "{@folder}/{date}/{component}.log"
}

// Also returns the number of damaged lines.
fn replay(source: Source, contents: [u8], span: Span) -> (Sheet, Int) {
  var worked = List<Span>(), failed = List<Span>(), damaged = 0
  for line in contents.split('\n') {
    if line.is_empty() { continue }
    match decode(source.component, line) {
      some(seen) if not seen.span.overlaps(span) => {}
      some(seen) => if seen.works { worked.push(seen.span) } else { failed.push(seen.span) }
      none => damaged += 1
    }
  }

  (Sheet { source, worked, failed }, damaged)
}

// The name is included because a power cut can leave another file's old bytes in this one.
fn checksum(component: Str, fields: [u8]) -> Text {
  crc.crc32(crc.crc32(0, component), fields).hex(8)
}

fn encode(component: Str, reading: Reading, detail: Str) -> Text {
  answer = if reading.works { "worked" } else { "failed" }
  fields = "{utc(reading.span.from)} {utc(reading.span.until)} {answer} {detail}"
  "{checksum(component, fields)} {fields}\n"
}

fn utc(instant: Instant) -> Text { zone.format("%FT%TZ", Moment.from_seconds(instant)) }

fn decode(component: Str, line: [u8]) -> Reading? {
  (sum, some(fields)) = line.cut(' ') else return none
  if sum != checksum(component, fields).bytes { return none }

  [start, end, answer, ..] = fields.split(' ').list() else return none
  from = try Instant.of((try time.parse(start)).seconds())
  until = try Instant.of((try time.parse(end)).seconds())
  if until < from or answer is not "worked" | "failed" { return none }
  Reading { span: Span { from, until }, works: answer is "worked" }
}
