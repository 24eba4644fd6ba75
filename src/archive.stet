// The documents that have been issued for each day: number 0 is its statement, and the rest are
// its amendments. Each is a text file that's created once, and ends with its own checksum.
// The register keeps that checksum in another folder, so that a document that's lost or replaced is
// noticed. It's written once the document is durable, and before anyone sees the document.
import error
import io
import time
import ./damage
import ./folders { names_in }
import ./read_back/layout { Document }
import ./read_back/headings { comes_after }

// A folder with a file for each document. Their names differ too, so that one slip can't hit both.
table Shelf  | extension: Str {
  statements | "txt"
  register   | "seal"
}

pub type Archive { data_folder: Path }

pub fn Archive.new(data_folder: Path) -> Archive { Archive { data_folder } }

// Fails if one is missing, damaged, replaced or out of place, so that it's never issued afresh.
pub fn Archive.documents(self, date: time.Date) -> List<Document> {
  // There are as many as either shelf has a trace of, and each is in its place.
  claim if succeeds {
    every shelf: Shelf {
      any Archive.count(_, counted, day) returned found {
        counted == shelf and day == date and found <= result.size
      }
    }
  }

  claim if succeeds {
    every i, document in result { comes_after(document, result[..i], date) }
  }

  // None is returned unless it matched the register, or has just been entered there.
  claim if succeeds {
    every i, document in result {
      Archive.is_registered(_, date, i, document) returned true
        or Archive.register(_, date, i, document) returned _
    }
  }

  count = max(@count(:statements, date), @count(:register, date))
  if count == 0 { return [] }

  var documents = List<Document>(), unregistered = List<Size>()
  for number in 0..count {
    invariant documents.size == number

    document = @next_document(date, documents)
    if not @is_registered(date, number, document) { unregistered.push(number) }
    documents.push(document)
  }

  // A run that was killed as it issued one may have left it unregistered, or visible but not
  // durable. Nobody may see a document that a power cut or a slip could still take back unnoticed.
  @sync(:statements, date)
  for at, number in unregistered {
    invariant every i, document in documents {
      unregistered[at..].has(i)
        or Archive.is_registered(_, date, i, document) returned true
        or Archive.register(_, date, i, document) returned _
    }

    @register(date, number, documents[number])
  }

  @sync(:register, date)
  documents
}

// Registers the documents that were issued before there was a register, or since it was lost, and
// logs any day that has lost one.
pub fn Archive.reconcile(self) {
  for name in Set.of(names_in(@top(:statements)) + names_in(@top(:register))) {
    date = time.Date.parse(name) else continue
    {
      if @numbers(:statements, date) != @numbers(:register, date) { _ = @documents(date) }
    } catch e {
      Log.line("the documents of {date} can't be used: {e}")
    }
  }
}

fn Archive.next_document(self, date: time.Date, earlier: [Document]) -> Document {
  file = @file(:statements, date, earlier.size)
  text = io.read_text(file) catch io.Error { reason: :missing, .. } {
    fail unusable(file, "was issued but is missing")
  }

  document = layout.parse(text) else fail unusable(file, "has been damaged or edited")
  if not comes_after(document, earlier, date) {
    fail unusable(file, "is another day's or number's, or doesn't follow the one before it")
  }

  document
}

// Fails if the register has some other document under this number.
fn Archive.is_registered(self, date: time.Date, number: Size, document: Document) -> Bool {
  file = @file(:register, date, number)
  seal = io.read(file) catch io.Error { reason: :missing, .. } { return false }
  if seal != seal_of(document).bytes {
    fail damage.mismatch(@file(:statements, date, number), file)
  }

  true
}

fn seal_of(document: Document) -> Text { "{document.checksum()}\n" }

fn unusable(file: Path, problem: LogLine) -> error.Error {
  error.other("{file.display()} {problem}, so restore it from a backup")
}

// Fails if that number has been issued already.
pub fn Archive.issue(self, date: time.Date, number: Size, document: Document) {
  claim if succeeds { io.save_new returned _ }
  claim if succeeds { Archive.register(_, date, number, document) returned _ }

  // In the other order, a crash could leave the register waiting for a document that never was.
  claim before Archive.register(_, _, _, _) {
    any Archive.create(_, shelf, day, created, text) returned _ {
      shelf is :statements and day == date and created == number and text == document.text()
    }
  }

  @create(:statements, date, number, document.text())
  @register(date, number, document)
}

fn Archive.register(self, date: time.Date, number: Size, document: Document) {
  @create(:register, date, number, seal_of(document))
}

fn Archive.create(self, shelf: Shelf, date: time.Date, number: Size, text: Str) {
  claim if succeeds {
    any io.save_new(path, saved, _) returned _ {
      path == @file(shelf, date, number) and saved == text.bytes
    }
  }

  // If an earlier try made these and failed to sync them, each call only makes up for its deepest.
  io.make_folders(@top(shelf))
  io.make_folders(@folder(shelf, date))
  io.save_new(@file(shelf, date, number), text)
}

fn Archive.sync(self, shelf: Shelf, date: time.Date) {
  io.sync_all([@folder(shelf, date), @top(shelf), @data_folder])
}

// How many documents the day has had, going by the highest number on this shelf.
fn Archive.count(self, shelf: Shelf, date: time.Date) -> Int {
  claim if succeeds {
    any names_in(folder) returned names {
      folder == @folder(shelf, date) and every name in names {
        if shelf.number_of(name) is some(number) { number < result }
      }
    }
  }

  names = names_in(@folder(shelf, date))
  latest = names.filter_map(name => shelf.number_of(name)).max() else return 0
  Int(latest) + 1
}

fn Archive.numbers(self, shelf: Shelf, date: time.Date) -> Set<Size> {
  Set.of(names_in(@folder(shelf, date)).filter_map(name => shelf.number_of(name)))
}

fn Archive.top(self, shelf: Shelf) -> Path { "{@data_folder}/{shelf.name}" }
fn Archive.folder(self, shelf: Shelf, date: time.Date) -> Path { "{@top(shelf)}/{date}" }

fn Archive.file(self, shelf: Shelf, date: time.Date, number: Int) -> Path {
  "{@folder(shelf, date)}/{shelf.file_name(number)}"
}

fn Shelf.file_name(self, number: Int) -> Text {
  if number == 0 { "statement.{@extension}" } else { "amendment-{number}.{@extension}" }
}

fn Shelf.number_of(self, name: Str) -> Size? {
  if name == @file_name(0) { return 0 }
  digits = try (try name.strip_prefix("amendment-")).strip_suffix(".{@extension}")
  Size.of(try digits.parse_digits(10))
}
