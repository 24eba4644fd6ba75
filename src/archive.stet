// The documents that have been issued for each day: number 0 is its statement, and the rest are
// its amendments. Each is a text file that's created once, and ends with its own checksum.
import codec
import error
import io
import sha256
import time

// The heading has no blank line, since one separates it from the findings.
pub data Document { heading: Text, findings: Text }

const seal_label = "SHA-256 of all the lines above: "

fn Document.body(self) -> Text { "{@heading}\n\n{@findings}\n" }
pub fn Document.checksum(self) -> Text { codec.hex(sha256.sha256(@body())) }
pub fn Document.text(self) -> Text { "{@body()}{seal_label}{@checksum()}\n" }

// The first line of a heading. Issued documents are recognized by it, so it can never be reworded.
pub fn title(date: time.Date, number: Int) -> Text {
  statement = "STATEMENT OF FILING AVAILABILITY FOR {date}"
  if number == 0 { statement } else { "AMENDMENT {number} TO THE {statement}" }
}

// Whether this can be the day's next document. An amendment's heading ends with the checksum of the
// document that it follows.
fn Document.comes_after(self, earlier: [Document], date: time.Date) -> Bool {
  if not @heading.starts_with("{title(date, earlier.size)}\n") { return false }
  previous = earlier.last() else return true
  @heading.ends_with(previous.checksum())
}

// Returns none unless the document would be written as exactly this text.
fn parse(text: Str) -> Document? {
  claim if result is some(document) { document.text() == text }

  (heading, rest) = text.cut_text("\n\n")
  (findings, _) = (try rest).cut_text("\n{seal_label}")
  document = Document { heading, findings }
  if document.text() == text { document } else { none }
}

pub type Archive { data_folder: Path }

pub fn Archive.new(data_folder: Path) -> Archive { Archive { data_folder } }

// Fails if one is damaged, out of place, or missing from before a later one, so that it's never
// issued afresh.
pub fn Archive.documents(self, date: time.Date) -> List<Document> {
  folder = @folder(date)
  names = io.list_names(folder) catch io.Error { reason: :missing, .. } { [] }
  latest = names.filter_map(name => number_of(name)).max() else return []

  // A run that was killed as it issued one may have left it visible but not durable. Nobody may see
  // a document that a power cut could still take back.
  io.sync_all([folder, "{@data_folder}/statements", @data_folder])

  var documents = List<Document>()
  for number in 0..=latest {
    file: Path = "{folder}/{file_name(number)}"
    document = parse(io.read_text(file)) else fail unusable(file, "has been damaged or edited")
    if not document.comes_after(documents, date) {
      fail unusable(file, "is another day's or number's, or doesn't follow the one before it")
    }

    documents.push(document)
  }

  documents
}

fn unusable(file: Path, problem: Str) -> error.Error {
  error.other("{file.display()} {problem}, so restore it from a backup")
}

// Fails if that number has been issued already.
pub fn Archive.issue(self, date: time.Date, number: Size, document: Document) {
  claim if succeeds { io.save_new returned _ }

  // If an earlier try made these and failed to sync them, each call only makes up for its deepest.
  io.make_folders("{@data_folder}/statements")
  io.make_folders(@folder(date))
  io.save_new("{@folder(date)}/{file_name(number)}", document.text())
}

fn Archive.folder(self, date: time.Date) -> Path { "{@data_folder}/statements/{date}" }

fn file_name(number: Int) -> Text {
  if number == 0 { "statement.txt" } else { "amendment-{number}.txt" }
}

fn number_of(name: Str) -> Int? {
  if name == file_name(0) { return 0 }
  (try (try name.strip_prefix("amendment-")).strip_suffix(".txt")).parse_digits(10)
}
