import exec { Script }
import server/scenarios { main_host, move_clock, read_file, run_command, set_disk_fault, wait }
import ./support/disk { make_folder, move }
import ./support/recorder { printed, refused, set_exit_code, start_recorder, with_recorder }

with scenarios

// The portal's journal, with only the minutes and seconds of each time.
fn recorded() -> List<Text> {
  file = read_file("data/readings/2027-03-01/portal.log") else ""
  file.lines().map(line => "{line[23..28]} {line[44..49]} {line[51..]}")
}

test "probes that agree prove the time between them" {
  with_recorder(recorder => {
    wait(1m)
    set_exit_code("portal", 7)
    wait(1m)
    Exec.register("portal", Script { steps: [:sleep(1h)], ignores_signals: true })
    wait(1m + 15s)
    expect recorded() == [
      "00:00 00:01 worked exit 0",
      "00:01 01:01 worked exit 0",
      "02:00 02:01 failed exit 7",
      "02:01 03:01 failed timeout",
    ]
    recorder.signal(:term)
    expect recorder.wait_for_exit(5s) == 0
  })
}

test "a probe that can't tell is no evidence" {
  with_recorder(_ => {
    script = each(
      Script { code: 3 },
      Script { code: 126 },
      Script { code: 127 },
      Script { runnable: false },
    )
    Exec.register("portal", script)
    wait(1m)
    set_exit_code("portal", 0)
    wait(1m)
    expect recorded() == ["00:00 00:01 worked exit 0", "02:00 02:01 worked exit 0"]
  })
}

test "nothing is assumed across a restart" {
  with_recorder(recorder => {
    recorder.signal(:kill)
    wait(9s)
    _ = start_recorder()
    expect recorded() == ["00:00 00:01 worked exit 0", "00:10 00:11 worked exit 0"]
  })
}

test "nothing is assumed across a jump in the date" {
  with_recorder(_ => {
    move_clock(20s)
    wait(1m)
    expect recorded() == ["00:00 00:01 worked exit 0", "01:20 01:21 worked exit 0"]
  })
}

test "a probe during which the date jumped is no evidence" {
  with_recorder(_ => {
    Exec.register("portal", Script { steps: [:sleep(5s)], code: each(0, 7) })
    wait(1m)
    move_clock(each(-20s, 20s))
    wait(10s)
    expect recorded() == ["00:00 00:01 worked exit 0"]
  })
}

test "a success counts even if the recorder was held up" {
  with_recorder(_ => {
    Exec.register("portal", Script { steps: [:sleep(5s)] })
    wait(1m)
    main_host().pause(2s)
    wait(10s)
    expect recorded() == ["00:00 00:01 worked exit 0", "00:01 01:01 worked exit 0"]
  })
}

test "a timeout while the recorder was frozen isn't a failure" {
  with_recorder(_ => {
    Exec.register("portal", Script { steps: [:sleep(1h)] })
    wait(1m)
    main_host().pause(each(10s, 12s, 30s))
    wait(45s)
    expect recorded() == ["00:00 00:01 worked exit 0"]
  })
}

// The machine freezes `count` times while a probe runs, for at least half a second in all. Times
// are in tenths of a second, and the first freeze begins `lead` after the probe does.
data Freezes { lead: Tenths, count: Few, length: Tenths }
type Tenths = Int where 0 <= it <= 80
type Few = Int where 0 <= it <= 3

fn Freezes.happen(self) {
  wait(100ms * @lead)
  each_lasts = 100ms * @length + if @count == 1 { 500ms } else { 250ms }
  for _ in 0..@count {
    main_host().pause(each_lasts)
    wait(each_lasts + 50ms)
  }
}

// A probe may fail by a time limit of its own, which a freeze uses up just as it does the timeout.
test "a failure counts just if the recorder was running while it was probed" (
  freezes: Freezes,
  gives_up: Bool,
) {
  with_recorder(_ => {
    Exec.register("portal", Script { steps: [:sleep(if gives_up { 9s } else { 1h })], code: 28 })
    wait(59s + 50ms)
    freezes.happen()
    wait(15s)
    expect recorded().count(line => line.contains("failed")) == Int(freezes.count == 0)

    // The next probe is judged afresh.
    wait(1m)
    expect recorded().last() is some(line) and line.contains("02:01 failed")
  })
}

test "a stop in the middle of a probe isn't a failure" {
  with_recorder(recorder => {
    Exec.register("portal", Script { steps: [:sleep(1h)] })
    wait(1m)
    recorder.signal(:term)
    expect recorder.wait_for_exit(5s) == 0
    expect recorded() == ["00:00 00:01 worked exit 0"]
  })
}

test "a full disk is logged, and loses only the time that it lasts" {
  with_recorder(recorder => {
    set_disk_fault(:full)
    wait(1m)
    set_disk_fault(:ok)
    wait(1m)
    expect recorded() == ["00:00 00:01 worked exit 0", "01:01 02:01 worked exit 0"]
    expect recorder.stderr().contains("couldn't be recorded")
  })
}

test "a second recorder can't use the same folder" {
  with_recorder(_ => {
    second = run_command("daemon --config court.json --data data")
    expect second.exit_code == 1 and second.stderr.contains("another recorder")
  })
}

test "a day isn't issued again after a restart on an empty folder" {
  with_recorder(recorder => {
    _ = printed("statement 2027-02-27")
    recorder.signal(:kill)
    move("data", "disk")
    make_folder("data")

    expect start_recorder().exit_code() == 1
    expect refused("statement 2027-02-27").contains("connect")
  })
}
