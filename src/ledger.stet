// The file of everything that staff have declared. Each version of it has its checksum kept in a
// seal, so that a file that's lost, damaged or out of date is noticed.
import codec
import error
import io
import json { Json }
import sha256
import ./damage
import ./entries { Ending, Entry, Kind, Signature }
import ./folders { names_in }
import ./protocol { refusal }
import ./timelines { Span }

data Saved { entries: List<Entry> = [] }
Saved is Json { is_saved = true }

pub type Ledger { data_folder: Path }

pub fn Ledger.new(data_folder: Path) -> Ledger { Ledger { data_folder } }

pub fn Ledger.entries(self) -> List<Entry> {
  claim if succeeds and not result.is_empty() { io.sync_all returned _ }

  // No version is believed that's older than one that has been sealed.
  claim if succeeds {
    last Ledger.sealed_version returned sealed and version_of(result) >= sealed
  }

  // There are no entries only if there's no file. Otherwise they're the file's, and it's sealed.
  claim if succeeds and result.is_empty() { io.read failed _ }
  claim if succeeds and not result.is_empty() {
    any io.read(path, _) returned contents {
      path == @file()
        and Ledger.decode(_, contents) returned result
        and Ledger.seal(_, version_of(result), contents) returned _
    }
  }

  sealed = @sealed_version()
  contents = io.read(@file()) catch io.Error { reason: :missing, .. } {
    // Before there were seals, has-entries said that there was a ledger.
    if sealed == 0 and not io.exists("{@data_folder}/has-entries") { return [] }
    fail @unusable("is missing")
  }

  all = @decode(contents)
  if all.is_empty() { fail @unusable("has lost its entries") }
  if version_of(all) < sealed {
    fail @unusable("is older than {@seal_file(sealed).display()}")
  }

  // A run that was killed as it saved may have left the file visible but not durable, and a
  // statement mustn't cite an entry that a power cut could take back.
  io.sync_all([@data_folder])
  @seal(version_of(all), contents)
  all
}

fn Ledger.decode(self, contents: [u8]) -> List<Entry> {
  saved = json.decode_saved<Saved>(contents) catch e { fail @unusable("is damaged ({e})") }
  saved.entries
}

fn Ledger.unusable(self, problem: LogLine) -> error.Error {
  error.other("{@file().display()} {problem}, so restore it from a backup")
}

// Repeating the latest entry returns that one, so it's safe to try again after a failure.
pub fn Ledger.add(self, kind: Kind, span: Span, made: Signature) -> Entry {
  // What's acknowledged stands, is what was declared, and is in the ledger.
  claim if succeeds {
    result.withdrawn is none
      and result.ended is none
      and result.kind == kind
      and result.span == span
      and result.made.user == made.user
      and result.made.reason == made.reason
  }

  claim if succeeds {
    (any Ledger.save(_, saved) returned _ { saved.last() == result })
      or (last Ledger.entries returned had and had.last() == result)
  }

  // Earlier entries are left as they were, and a new one can't be backdated.
  claim before Ledger.save(_, saved) {
    last Ledger.entries returned had
      and saved.size == had.size + 1
      and saved[..had.size] == had
      and saved[had.size].number == saved.size
      and saved[had.size].made == made
  }

  var all = @entries()
  if all.last() is some(last)
      and last.withdrawn is none
      and last.ended is none
      and (last.kind, last.span, last.made.user) == (kind, span, made.user)
      and last.made.reason == made.reason {
    return last
  }

  entry = Entry { number: all.size + 1, kind, span, made }
  all.push(entry)
  @save(all)
  entry
}

pub fn Ledger.withdraw(self, number: Int, withdrawn: Signature) -> Entry {
  claim if succeeds {
    result.number == number
      and result.withdrawn == withdrawn
      and any Ledger.save(_, saved) returned _ { saved.has(result) }
  }

  // Nothing changes but that entry's withdrawal, and only if it had none.
  claim before Ledger.save(_, saved) {
    last Ledger.entries returned had and saved.size == had.size and every i, entry in had {
      saved[i] == entry
        or (entry.number == number
          and entry.withdrawn is none
          and saved[i] == Entry { ..entry, withdrawn })
    }
  }

  var all = @entries()
  at = find_standing(all, number)
  all[at].withdrawn = withdrawn
  @save(all)
  all[at]
}

pub fn Ledger.end(self, number: Int, ending: Ending) -> Entry {
  claim if succeeds {
    result.number == number
      and result.ended == ending
      and any Ledger.save(_, saved) returned _ { saved.has(result) }
  }

  // Nothing changes but that entry's ending, and only if it stood and had none.
  claim before Ledger.save(_, saved) {
    last Ledger.entries returned had and saved.size == had.size and every i, entry in had {
      saved[i] == entry or (entry.number == number and saved[i].is_ending_of(entry, ending))
    }
  }

  var all = @entries()
  at = find_standing(all, number)
  entry = all[at]
  if entry.kind is not :maintenance { fail refusal("entry {number} isn't maintenance") }
  if entry.ended is not none { fail refusal("entry {number} has already been ended") }
  if not entry.span.from < ending.until < entry.span.until {
    fail refusal("the new end has to be after the start of entry {number}, and before its end")
  }

  all[at] = Entry { ..entry, ended: ending }
  @save(all)
  all[at]
}

fn find_standing(all: [Entry], number: Int) -> Size {
  at = all.find_where(entry => entry.number == number)
    else fail refusal("there's no entry {number}")
  if all[at].withdrawn is not none { fail refusal("entry {number} has already been withdrawn") }
  at
}

fn Ledger.save(self, all: [Entry]) {
  claim never uses files except [io.save, Ledger.seal]
  claim before io.save(path, _, _) { path == @file() }

  // In the other order, a crash could leave a seal waiting for a version that never was.
  claim before Ledger.seal(_, _, contents) { io.save(_, contents) returned _ }
  claim if succeeds { Ledger.seal(_, version_of(all)) returned _ }

  text = "{json.pretty(json.encode(Saved { entries: all }))}\n"
  io.save(@file(), text)
  @seal(version_of(all), text)
}

pub fn Ledger.file(self) -> Path { "{@data_folder}/ledger.json" }

// Each change adds an entry, a withdrawal or an ending.
fn version_of(all: [Entry]) -> Int {
  all.size
    + all.count(entry => entry.withdrawn is not none)
    + all.count(entry => entry.ended is not none)
}

// Fails if this version was sealed with other contents. Otherwise its seal is durable on return.
fn Ledger.seal(self, version: Int, contents: [u8]) {
  file = @seal_file(version)
  checksum = "{codec.hex(sha256.sha256(contents))}\n"
  if not io.exists(file) {
    io.make_folders(@seals())
    io.save_new(file, checksum)
  } else if io.read(file) == checksum.bytes {
    io.sync_all([@seals()])
  } else {
    fail damage.mismatch(@file(), file)
  }
}

// The latest version that has a seal, or else 0.
fn Ledger.sealed_version(self) -> Int {
  names_in(@seals()).filter_map(name => Size.of(try name.parse_digits(10))).max() else 0
}

fn Ledger.seals(self) -> Path { "{@data_folder}/ledger-seals" }
fn Ledger.seal_file(self, version: Int) -> Path { "{@seals()}/{version}" }
