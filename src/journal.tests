import system { FakeDisk, FakeLog }
import ./needs { State }

with Fs, Disk, FileInfo, FileControl = FakeDisk.new(), Log = FakeLog.new()

const file = "data/readings/1970-01-01/portal.log"

fn add_failure(from: Instant, until: Instant) {
  Journal.open("data").add("portal", Reading { span: Span { from, until }, works: false }, "exit 7")
}

fn timeline(from: Instant, until: Instant, component: Str = "portal") -> List<State> {
  day = Span { from, until }
  Journal.open("data")
    .inventory(day, Scope { reach: day, control_components: Set() })
    .timeline(component, day)
}

fn seconds_down(from: Instant, until: Instant, component: Str = "portal") -> Int {
  timeline(from, until, component).count(state => state is :unavailable)
}

test "a line reads back" (from: u32, size: u16, works: Bool) {
  reading = Reading { span: Span { from, until: Int(from) + size }, works }
  expect decode("portal", encode("portal", reading, "exit 0").trim_end()) == reading
}

test "a reading that crosses midnight in UTC is found from either side, and counted once" {
  add_failure(86_390, 86_420)
  expect seconds_down(0, 86_400) == 10 and seconds_down(86_400, 172_800) == 20
  expect seconds_down(10_800, 97_200) == 30
}

test "a torn line loses only its own seconds" {
  add_failure(0, 30)
  add_failure(30, 60)
  kept = Fs.files[file].size - each(2..60)
  Fs.files[file].truncate(kept)
  add_failure(60, 90)
  expect seconds_down(0, 30) == 30 and seconds_down(30, 60) == 0 and seconds_down(60, 90) == 30
  expect Log.lines.any(line => line.contains("skipped 1 damaged"))
}

test "a changed byte is never believed" {
  add_failure(0, 30)
  at = each(0..64)
  Fs.files[file][at] ^= 1
  expect timeline(0, 100).all(state => state is :unobserved)
}

test "another component's lines aren't believed" {
  add_failure(0, 30)
  Fs.files["data/readings/1970-01-01/signer.log"] = Fs.files[file]
  expect seconds_down(0, 30, "signer") == 0
}

test "a file that can't be read isn't taken for an empty one" {
  add_failure(0, 30)
  Fs.denied = [file]
  expect seconds_down(0, 30) fails io.Error { reason: :denied, .. }
}

test "a line with the right checksum still has to make sense" {
  fields = each(
    "1970-01-01T00:00:00Z 1970-01-01T00:00:30Z unknown exit 3",
    "1970-01-01T00:00:30Z 1970-01-01T00:00:00Z failed exit 7",
    "1970-01-01T00:00:00Z 1970-01-01T00:00:30Z",
  )
  expect decode("portal", "{checksum("portal", fields)} {fields}") is none
}
