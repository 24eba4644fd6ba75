// Starts the recorder's tasks, and stops them at a signal.
import net
import semaphore
import serving
import sockets
import tasks
import ./archive { Archive }
import ./config { Config }
import ./desk { Desk, Turns }
import ./inventory { Inventories }
import ./journal { Journal }
import ./ledger { Ledger }
import ./probes
import ./staff_socket
import ./tenure

pub fn run(court: Config, data_folder: Path, socket: Path) {
  (_lock, held) = tenure.begin(data_folder)
  listener = staff_socket.listen(socket, court.staff_group)
  log = Journal.open(data_folder)
  office = Desk {
    court,
    tenure: held,
    journal: log,
    inventories: Inventories(data_folder),
    ledger: Ledger(data_folder),
    archive: Archive(data_folder),
  }

  _ = sockets.until_signal([:term, :int, :hup], 15s, () => {
    _ = tasks.all(
      () => tasks.each_index(court.probes.size, i => {
        probes.watch(court.probes[i], court.schedule, log)
      }),
      () => {
        // From here on, a log that isn't read loses lines and holds nothing up. This is kept out of
        // the probes' task, where it would take away their right to use sudo.
        _serving = serving.begin()
        Log.line("recording in {data_folder.display()}, and listening at {socket.display()}")
        serve_staff(listener, office)
      },
    )
  })
}

fn serve_staff(listener: net.Conn, office: Desk) {
  office.archive.reconcile() catch e { Log.line("couldn't check the issued documents: {e}") }

  // Reading the ledger seals it, if that hasn't been done.
  _ = office.ledger.entries() catch e { Log.line("the ledger can't be used: {e}") }
  with Turns = semaphore.Semaphore.new(1) {
    staff_socket.serve(listener, (request, user) => office.respond(request, user))
  }
}
