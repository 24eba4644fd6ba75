import server/scenarios { power_loss, run_command, wait, write_file }
import ./support/disk { contents_of, make_folder, move }
import ./support/recorder { period, printed, staff, start_recorder, with_recorder }

with scenarios

type StandIn = nothing | empty_folder | new_disk | other_files

fn StandIn.put_at(self, folder: Path) {
  if self is not :nothing { make_folder(folder) }
  if self is :new_disk { make_folder("{folder}/lost+found") }
  if self is :other_files {
    write_file("{folder.display()}/README", "Mount the disk here.")
  }
}

test "whatever stands in for the data folder, it's left alone and the daemon won't start on it" {
  with_recorder(recorder => {
    statement = printed("statement 2027-02-27")

    // A recorder that's still running mustn't make it look like its own.
    if each(true, false) { recorder.signal(:kill) }
    move("data", "disk")
    stand_in = each(StandIn.all)
    stand_in.put_at("data")
    before = contents_of("data")
    wait(1m)
    recorder.signal(:kill)

    again = start_recorder()
    expect again.exit_code() == 1 and contents_of("data") == before
    expect again.stderr().contains("disk") and again.stderr().contains("init")

    if stand_in is not :nothing { move("data", "stand-in") }
    move("disk", "data")
    _ = start_recorder()
    expect staff("statement 2027-02-27") == scenarios.CommandResult { stdout: statement }
  })
}

test "a folder that a recorder has used starts and is refused by init, whichever part of it is left" {
  with_recorder(recorder => {
    _ = printed("statement 2027-02-27")
    _ = printed("maintenance {period("07:00", "08:00")}")
    recorder.signal(:kill)
    write_file("data/has-entries", "")

    move("data", "used")
    names = (contents_of("used") else []).map(((path, _)) => path).filter(path => not path.has('/'))
    name = names[each(0..names.size)]
    make_folder("data")
    move("used/{name}", "data/{name}")
    before = contents_of("data")
    expect run_command("init --data data").exit_code == 1 and contents_of("data") == before
    expect start_recorder().exit_code() is none
  })
}

test "init prepares a missing or empty folder, for good, and leaves any other alone" {
  with_recorder(recorder => {
    recorder.signal(:kill)
    move("data", "disk")
    stand_in = each(StandIn.all)
    stand_in.put_at("data")
    before = contents_of("data")
    prepared = run_command("init --data data")
    if stand_in is :other_files {
      expect prepared.exit_code == 1 and contents_of("data") == before
      return
    }

    expect prepared.exit_code == 0
    power_loss()
    _ = start_recorder()
    expect printed("preview 2027-03-01").contains("Available: 1 s")

    recorded = contents_of("data")
    expect run_command("init --data data").exit_code == 1 and contents_of("data") == recorded
  })
}
