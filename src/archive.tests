import sim
import system { FakeDisk, FakeLog }
import ./read_back/headings { title }

with Fs, Disk, FileInfo, FileControl = FakeDisk.new(), Log = FakeLog.new()

const date = time.Date { year: 2027, month: 1, day: 6 }
const statement_file = "data/statements/2027-01-06/statement.txt"

// These documents quote the words that their own last line begins with.
const seal_label = "SHA-256 of all the lines above: "

fn numbered(number: Int) -> Document {
  previous = if number > 0 { numbered(number - 1).checksum() } else { "" }
  Document {
    heading: "{title(date, number)}\n  Reason: {seal_label}\n  Follows {previous}",
    findings: "One\n\nTwo\n  {seal_label}\n",
  }
}

fn problem() -> Text {
  _ = Archive("data").documents(date) catch e { return "{e}".replace("\"", "") }
  "none"
}

test "documents come back in order" {
  expect Archive("data").documents(date).is_empty()
  for number in 0..12 { Archive("data").issue(date, number, numbered(number)) }
  expect Archive("data").documents(date) == List.filled_by(12, numbered)
}

test "a number can't be issued twice" {
  Archive("data").issue(date, 0, numbered(0))
  expect Archive("data").issue(date, 0, numbered(1)) fails io.Error { reason: :exists, .. }
  expect Archive("data").documents(date) == [numbered(0)]
}

test "any change to a document is noticed" {
  text = numbered(0).text()
  var changed = copy text.bytes
  changed[each(0..text.size)] ^= 1
  Fs.files[statement_file] = changed
  expect Archive("data").documents(date) fails error.Error { .. }
}

test "a statement that's missing from before its amendment is noticed" {
  for number in 0..2 { Archive("data").issue(date, number, numbered(number)) }
  io.remove(statement_file)
  if each(false, true) { io.remove_tree("data/register") }
  expect problem().contains("statement.txt was issued but is missing")
}

test "a whole document that's in the wrong place is noticed" {
  for number in 0..3 { Archive("data").issue(date, number, numbered(number)) }
  another_day = time.Date { ..date, day: 7 }
  (number, document) = each(
    (0, Document { ..numbered(0), heading: "{title(another_day, 0)}\n  Issued" }),
    (0, numbered(1)),
    (2, numbered(0)),
    (2, numbered(1)),
    (2, Document { ..numbered(2), heading: numbered(2).heading.replace("-06", "-07") }),
    // This one has the right title, but isn't what the next one follows.
    (1, Document { ..numbered(1), findings: "Other" }),
  )
  io.save(Archive("data").file(:statements, date, number), document.text())
  if each(false, true) { io.remove_tree("data/register") }
  expect Archive("data").documents(date) fails error.Error { .. }
}

test "the latest document is missed, even if its whole folder is lost" {
  for number in 0..2 { Archive("data").issue(date, number, numbered(number)) }
  match each(0..3) {
    0 => io.remove("data/statements/2027-01-06/amendment-1.txt")
    1 => io.remove_tree("data/statements/2027-01-06")
    else => io.remove_tree("data/statements")
  }

  expect problem().contains("was issued but is missing")
}

test "a day whose whole folder is lost is logged at the start" {
  Archive("data").issue(date, 0, numbered(0))
  io.remove_tree("data/statements/2027-01-06")
  Archive("data").reconcile()
  expect Log.lines.any(line => line.contains("the documents of 2027-01-06 can't be used"))
}

test "at the start, whatever one shelf has lost is either made again or logged" {
  archive = Archive("data")
  for number in 0..3 { archive.issue(date, number, numbered(number)) }
  whole = Fs.files.keys().sorted()
  shelf = each(Shelf.all)
  match each(0..5) {
    3 => io.remove_tree(archive.folder(shelf, date))
    4 => io.remove_tree(archive.top(shelf))
    number => io.remove(archive.file(shelf, date, number))
  }

  archive.reconcile()
  if shelf is :register {
    expect Fs.files.keys().sorted() == whole and Log.lines.is_empty()
  } else {
    expect Log.lines.count(line => line.contains("was issued but is missing")) == 1
  }
}

test "another version of the latest document is noticed" {
  Archive("data").issue(date, 0, numbered(0))
  io.save(statement_file, Document { ..numbered(0), findings: "Other" }.text())
  expect problem().contains("doesn't match data/register/2027-01-06/statement.seal")
}

test "a document that the register lacks is entered before it's shown" {
  for number in 0..2 { Archive("data").issue(date, number, numbered(number)) }
  io.remove_tree("data/register")
  expect Archive("data").documents(date) == [numbered(0), numbered(1)]
  io.remove("data/statements/2027-01-06/amendment-1.txt")
  expect problem().contains("amendment-1.txt was issued but is missing")
}

test "a document that's refused isn't entered, so the right one can still be restored" {
  for number in 0..2 { Archive("data").issue(date, number, numbered(number)) }
  io.remove_tree("data/register")
  io.save(statement_file, Document { ..numbered(0), findings: "Other" }.text())
  expect problem().contains("doesn't follow")
  io.save(statement_file, numbered(0).text())
  expect Archive("data").documents(date) == [numbered(0), numbered(1)]
}

test "a register that can't be read isn't taken for an empty one" {
  Archive("data").issue(date, 0, numbered(0))
  if each(false, true) {
    io.remove(statement_file)
    Fs.denied = ["data/register/2027-01-06"]
  } else {
    Fs.denied = ["data/register/2027-01-06/statement.seal"]
  }

  expect Archive("data").documents(date) fails io.Error { reason: :denied, .. }
}

// This is short, so it gets far more of its faults tried than the whole recorder's simulations do.
test "whatever fails as it's issued, an amendment is either absent or guarded by the register" {
  archive = Archive("data")
  archive.issue(date, 0, numbered(0))
  is_issued = simulate(() => sim.with_crashes(() => {
    {
      if archive.documents(date).size == 1 { archive.issue(date, 1, numbered(1)) }
      true
    } catch _ {
      false
    }
  }))

  Disk.restart(Sim.below(9))
  seen = archive.documents(date)
  expect seen == [numbered(0), numbered(1)] or (seen == [numbered(0)] and not is_issued)

  Disk.restart(Sim.below(9))
  io.remove(archive.file(:statements, date, seen.size - 1))
  expect problem().contains("was issued but is missing")
}

test "whichever file is changed, and however, the advice covers that file" {
  archive = Archive("data")
  for number in 0..2 { archive.issue(date, number, numbered(number)) }
  file = archive.file(each(Shelf.all), date, each(0..2))
  had = io.read(file)
  io.save(file, each(List<u8>(), had + [0], copy had[1..]))

  name = "{file.display()}".replace("\"", "")
  advice = problem()
  expect advice.starts_with(name) or (advice.contains(name) and advice.contains("either file"))
}
