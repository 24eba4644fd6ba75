// Starts the recorder's tasks, and stops them at a signal.
import error
import io
import sockets
import tasks
import ./config { Config }
import ./journal { Journal }
import ./probes

pub fn run(court: Config, data_folder: Path) {
  io.make_private_folders(data_folder)

  // The system releases the lock however this process ends, so it's never left stale.
  _lock = io.lock("{data_folder}/lock", 0s) catch io.Error { reason: :busy, .. } {
    fail error.other("another recorder is using {data_folder.display()}")
  }

  log = Journal(data_folder)
  _ = sockets.until_signal([:term, :int, :hup], 15s, () => {
    tasks.each_index(court.probes.size, i => probes.watch(court.probes[i], court.schedule, log))
  })
}
