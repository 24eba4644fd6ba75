// A ledger that has lost entries along with its seals, so that it looks sound.
import io
import server/scenarios { CommandResult, main_host, power_loss, write_file }
import ./controlled_day { record_working }
import ./probed_day { court }
import ./scenes { contents_of, outcome, printed, refused, staff, start_recorder, with_court }

with scenarios

const show = "statement 2026-03-10"
const amend = "amend 2026-03-10 --reason advised"

const correct =
  "correct portal unavailable --from 2026-03-10T10:00 --until 2026-03-10T12:00 --reason log"

const corrected = "Result, with corrections by staff"

// The paths and contents of the ledger and its seals.
type Backup = List<(Text, List<u8>)>

fn back_up() -> Backup {
  ledger = scenarios.read_file_bytes("data/ledger.json") else return []
  var files: Backup = [("data/ledger.json", ledger)]
  for (name, seal) in contents_of("data/ledger-seals") else [] {
    files.push(("data/ledger-seals/{name}", seal))
  }

  files
}

fn restart_from(backup: Backup) {
  power_loss()
  main_host()
    .run_function(
      () => {
        io.remove("data/ledger.json")
        io.remove_tree("data/ledger-seals")
      } catch e {
        panic("{e}")
      }
    )

  for (path, contents) in backup { write_file(path, contents) }
  _ = start_recorder()
}

// `issued` is all of the day's documents so far.
fn expect_loss(issued: Str) {
  shown = staff(show)
  expect shown.exit_code == 0 and shown.stdout == issued and not shown.stderr.contains("amend")
  expect shown.stderr.contains("lost") and shown.stderr.contains("restore the ledger")
  expect refused(amend).contains("restore the ledger")
}

test "a lost ledger doesn't amend an outage away" {
  with_court(court(""), _ => {
    record_working(["portal"])
    ninth = printed("statement 2026-03-09")
    _ = printed(correct)
    statement = printed(show)
    expect outcome(statement, corrected) == "REACHED, 79200 / 7200 / 0"

    backup = back_up()
    restart_from([])
    expect_loss(statement)
    _ = printed(correct)
    expect_loss(statement)
    expect staff("statement 2026-03-09") == CommandResult { stdout: ninth }

    restart_from(backup)
    expect staff(show) == CommandResult { stdout: statement }
    _ = printed("withdraw 1 --reason mistake")
    first = printed(amend)
    expect outcome(first) == "NOT REACHED, 86400 / 0 / 0"

    restart_from(backup)
    expect_loss("{statement}\n{first}")
  })
}
