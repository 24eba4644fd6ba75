// The recorder's hold on its data folder. Files are reached by their paths, so if the folder were
// moved or unmounted, whatever took its place would pass for the records.
import error
import io

pub type Tenure { data_folder: Path, lock_file: io.Stat }

// The caller keeps the lock. The system releases it however this process ends, so it's never stale.
pub fn begin(data_folder: Path) -> (io.Lock, Tenure) {
  io.make_private_folders(data_folder)
  lock = io.lock(lock_path(data_folder), 0s) catch io.Error { reason: :busy, .. } {
    fail error.other("another recorder is using {data_folder.display()}")
  }

  lock_file = io.stat(lock_path(data_folder)) else fail lost(data_folder)
  (lock, Tenure { data_folder, lock_file })
}

// Fails unless the folder at that path is the one that was locked.
pub fn Tenure.check(self) {
  found = io.stat(lock_path(@data_folder)) else fail lost(@data_folder)
  if not found.is_same_file(@lock_file) { fail lost(@data_folder) }
}

fn lock_path(data_folder: Path) -> Path { "{data_folder}/lock" }

fn lost(data_folder: Path) -> error.Error {
  error.other("{data_folder.display()} or its lock was moved or replaced while the recorder ran")
}
