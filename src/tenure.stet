// The recorder's hold on its data folder. Files are reached by their paths, so if the folder were
// moved or unmounted, whatever took its place would pass for the records.
import error
import io
import ./folders { names_in }

pub type Tenure { data_folder: Path, lock_file: io.Stat }

// `prepare` only makes the lock. The rest vouch for a folder that has lost it, as a copy may have.
const own_names: List<Text> = [
  "lock", "readings", "inventories", "statements", "register", "ledger.json", "ledger-seals",
  "has-entries",
]

pub fn is_prepared(data_folder: Path) -> Bool {
  own_names.any(name => io.exists("{data_folder}/{name}"))
}

// Makes a missing or empty folder into a new recorder's.
pub fn prepare(data_folder: Path) {
  if is_prepared(data_folder) {
    fail error.other("{data_folder.display()} is already a recorder's folder, so it was left alone")
  }

  // A new disk comes with lost+found.
  if names_in(data_folder).any(name => name != "lost+found") {
    fail error.other("{data_folder.display()} isn't empty, so it was left alone")
  }

  io.make_private_folders(data_folder)
  _lock = io.lock(lock_path(data_folder), 0s)
  io.sync_all([lock_path(data_folder), data_folder])
}

// The caller keeps the lock. The system releases it however this process ends, so it's never stale.
pub fn begin(data_folder: Path) -> (io.Lock, Tenure) {
  if not is_prepared(data_folder) { fail unprepared(data_folder) }

  // The folder is there, so this only checks who else can reach it.
  io.make_private_folders(data_folder)
  lock = io.lock(lock_path(data_folder), 0s) catch io.Error { reason: :busy, .. } {
    fail error.other("another recorder is using {data_folder.display()}")
  }

  lock_file = io.stat(lock_path(data_folder)) else fail lost(data_folder)
  (lock, Tenure { data_folder, lock_file })
}

// Fails unless the folder at that path is the one that was locked.
pub fn Tenure.check(self) {
  found = io.stat(lock_path(@data_folder)) else fail lost(@data_folder)
  if not found.is_same_file(@lock_file) { fail lost(@data_folder) }
}

fn lock_path(data_folder: Path) -> Path { "{data_folder}/lock" }

fn lost(data_folder: Path) -> error.Error {
  error.other("{data_folder.display()} or its lock was moved or replaced while the recorder ran")
}

fn unprepared(data_folder: Path) -> error.Error {
  advice: LogLine = "check that its disk is mounted or, for a new recorder, run `outages init`"
  error.other("{data_folder.display()} is missing or hasn't been prepared, so {advice}")
}
