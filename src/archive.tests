import system { FakeDisk }

with Fs, Disk, FileInfo, FileControl = FakeDisk.new()

const date = time.Date { year: 2027, month: 1, day: 6 }
const statement_file = "data/statements/2027-01-06/statement.txt"

fn numbered(number: Int) -> Document {
  previous = if number > 0 { numbered(number - 1).checksum() } else { "" }
  Document {
    heading: "{title(date, number)}\n  Reason: {seal_label}\n  Follows {previous}",
    findings: "One\n\nTwo\n  {seal_label}\n",
  }
}

test "documents come back in order" {
  expect Archive("data").documents(date).is_empty()
  for number in 0..12 { Archive("data").issue(date, number, numbered(number)) }
  expect Archive("data").documents(date) == List.filled_by(12, numbered)
}

test "a number can't be issued twice" {
  Archive("data").issue(date, 0, numbered(0))
  expect Archive("data").issue(date, 0, numbered(1)) fails io.Error { reason: :exists, .. }
  expect Archive("data").documents(date) == [numbered(0)]
}

test "any change to a document is noticed" {
  text = numbered(0).text()
  var changed = copy text.bytes
  changed[each(0..text.size)] ^= 1
  Fs.files[statement_file] = changed
  expect Archive("data").documents(date) fails error.Error { .. }
}

test "a statement that's missing from before its amendment is noticed" {
  for number in 0..2 { Archive("data").issue(date, number, numbered(number)) }
  io.remove(statement_file)
  expect Archive("data").documents(date) fails io.Error { reason: :missing, .. }
}

test "a whole document that's in the wrong place is noticed" {
  for number in 0..3 { Archive("data").issue(date, number, numbered(number)) }
  another_day = time.Date { ..date, day: 7 }
  (number, document) = each(
    (0, Document { ..numbered(0), heading: "{title(another_day, 0)}\n  Issued" }),
    (0, numbered(1)),
    (2, numbered(0)),
    (2, numbered(1)),
    (2, Document { ..numbered(2), heading: numbered(2).heading.replace("-06", "-07") }),
    // This one has the right title, but isn't what the next one follows.
    (1, Document { ..numbered(1), findings: "Other" }),
  )
  io.save("data/statements/2027-01-06/{file_name(number)}", document.text())
  expect Archive("data").documents(date) fails error.Error { .. }
}
