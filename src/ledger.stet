// The file of everything that staff have declared.
import error
import io
import json { Json }
import ./entries { Entry, Kind, Signature }
import ./protocol { refusal }
import ./timelines { Span }

data Saved { entries: List<Entry> = [] }
Saved is Json { is_saved = true }

pub type Ledger { data_folder: Path }

pub fn Ledger.new(data_folder: Path) -> Ledger { Ledger { data_folder } }

pub fn Ledger.entries(self) -> List<Entry> {
  contents = io.read(@file()) catch io.Error { reason: :missing, .. } { return [] }

  // A run that was killed as it saved may have left the file visible but not durable, and a
  // statement mustn't cite an entry that a power cut could take back.
  io.sync_all([@data_folder])
  saved = json.decode_saved<Saved>(contents) catch e {
    fail error.other("{@file().display()} is damaged: {e}")
  }

  saved.entries
}

// Repeating the latest entry returns that one, so it's safe to try again after a failure.
pub fn Ledger.add(self, kind: Kind, span: Span, made: Signature) -> Entry {
  var all = @entries()
  if all.last() is some(last)
      and last.withdrawn is none
      and (last.kind, last.span, last.made.user) == (kind, span, made.user)
      and last.made.reason == made.reason {
    return last
  }

  entry = Entry { number: all.size + 1, kind, span, made }
  all.push(entry)
  @save(all)
  entry
}

pub fn Ledger.withdraw(self, number: Int, withdrawn: Signature) -> Entry {
  var all = @entries()
  at = all.find_where(entry => entry.number == number)
    else fail refusal("there's no entry {number}")
  if all[at].withdrawn is not none { fail refusal("entry {number} has already been withdrawn") }
  all[at].withdrawn = withdrawn
  @save(all)
  all[at]
}

fn Ledger.save(self, all: [Entry]) {
  claim never uses files except [io.save]
  claim before io.save(path, _, _) { path == @file() }

  io.save(@file(), "{json.pretty(json.encode(Saved { entries: all }))}\n")
}

fn Ledger.file(self) -> Path { "{@data_folder}/ledger.json" }
