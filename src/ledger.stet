// The file of everything that staff have declared.
import error
import io
import json { Json }
import ./entries { Entry, Kind, Signature }
import ./protocol { refusal }
import ./timelines { Span }

data Saved { entries: List<Entry> = [] }
Saved is Json { is_saved = true }

pub type Ledger { data_folder: Path }

pub fn Ledger.new(data_folder: Path) -> Ledger { Ledger { data_folder } }

pub fn Ledger.entries(self) -> List<Entry> {
  claim if succeeds and not result.is_empty() { io.sync_all returned _ }

  contents = io.read(@file()) catch io.Error { reason: :missing, .. } {
    if not io.exists(@marker()) { return [] }
    fail error.other("{@file().display()} is missing, so restore it from a backup")
  }

  // A run that was killed as it saved may have left the file visible but not durable, and a
  // statement mustn't cite an entry that a power cut could take back.
  io.sync_all([@data_folder])
  @mark_begun()
  saved = json.decode_saved<Saved>(contents) catch e {
    fail error.other("{@file().display()} is damaged: {e}")
  }

  saved.entries
}

// Repeating the latest entry returns that one, so it's safe to try again after a failure.
pub fn Ledger.add(self, kind: Kind, span: Span, made: Signature) -> Entry {
  // What's acknowledged stands, is what was declared, and is in the ledger.
  claim if succeeds {
    result.withdrawn is none
      and result.kind == kind
      and result.span == span
      and result.made.user == made.user
      and result.made.reason == made.reason
  }

  claim if succeeds {
    (any Ledger.save(_, saved) returned _ { saved.last() == result })
      or (last Ledger.entries returned had and had.last() == result)
  }

  // Earlier entries are left as they were, and a new one can't be backdated.
  claim before Ledger.save(_, saved) {
    last Ledger.entries returned had
      and saved.size == had.size + 1
      and saved[..had.size] == had
      and saved[had.size].number == saved.size
      and saved[had.size].made == made
  }

  var all = @entries()
  if all.last() is some(last)
      and last.withdrawn is none
      and (last.kind, last.span, last.made.user) == (kind, span, made.user)
      and last.made.reason == made.reason {
    return last
  }

  entry = Entry { number: all.size + 1, kind, span, made }
  all.push(entry)
  @save(all)
  @mark_begun()
  entry
}

pub fn Ledger.withdraw(self, number: Int, withdrawn: Signature) -> Entry {
  claim if succeeds {
    result.number == number
      and result.withdrawn == withdrawn
      and any Ledger.save(_, saved) returned _ { saved.has(result) }
  }

  // Nothing changes but that entry's withdrawal, and only if it had none.
  claim before Ledger.save(_, saved) {
    last Ledger.entries returned had and saved.size == had.size and every i, entry in had {
      saved[i] == entry
        or (entry.number == number
          and entry.withdrawn is none
          and saved[i] == Entry { ..entry, withdrawn })
    }
  }

  var all = @entries()
  at = all.find_where(entry => entry.number == number)
    else fail refusal("there's no entry {number}")
  if all[at].withdrawn is not none { fail refusal("entry {number} has already been withdrawn") }
  all[at].withdrawn = withdrawn
  @save(all)
  all[at]
}

fn Ledger.save(self, all: [Entry]) {
  claim never uses files except [io.save]
  claim before io.save(path, _, _) { path == @file() }

  io.save(@file(), "{json.pretty(json.encode(Saved { entries: all }))}\n")
}

fn Ledger.file(self) -> Path { "{@data_folder}/ledger.json" }

// This tells a ledger that's lost from one that's empty, so it's made once the ledger is durable.
fn Ledger.mark_begun(self) {
  if not io.exists(@marker()) {
    io.save_new(@marker(), "Staff have made entries in ledger.json.\n")
  }
}

fn Ledger.marker(self) -> Path { "{@data_folder}/has-entries" }
