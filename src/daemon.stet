// Starts the recorder's tasks, and stops them at a signal.
import error
import io
import net
import semaphore
import serving
import sockets
import tasks
import ./archive { Archive }
import ./config { Config }
import ./control
import ./desk { Desk, Turns }
import ./journal { Journal }
import ./ledger { Ledger }
import ./probes

pub fn run(court: Config, data_folder: Path, socket: Path) {
  io.make_private_folders(data_folder)

  // The system releases the lock however this process ends, so it's never left stale.
  _lock = io.lock("{data_folder}/lock", 0s) catch io.Error { reason: :busy, .. } {
    fail error.other("another recorder is using {data_folder.display()}")
  }

  listener = control.listen(socket, court.staff_group)
  log = Journal.open(data_folder)
  office = Desk { court, journal: log, ledger: Ledger(data_folder), archive: Archive(data_folder) }

  _ = sockets.until_signal([:term, :int, :hup], 15s, () => {
    _ = tasks.all(
      () => tasks.each_index(court.probes.size, i => {
        probes.watch(court.probes[i], court.schedule, log)
      }),
      () => {
        // From here on, a log that isn't read loses lines and holds nothing up. This is kept out of
        // the probes' task, where it would take away their right to use sudo.
        _serving = serving.begin()
        Log.line("recording in {data_folder.display()}, and listening at {socket.display()}")
        serve_staff(listener, office)
      },
    )
  })
}

fn serve_staff(listener: net.Conn, office: Desk) {
  office.archive.reconcile() catch e { Log.line("couldn't check the issued documents: {e}") }
  with Turns = semaphore.Semaphore.new(1) {
    control.serve(listener, (request, user) => office.respond(request, user))
  }
}
