// Runs the real main on a simulated machine, whose clock starts at 2027-03-01 06:00 in São Paulo.
import exec { Script }
import io
import sim
import server/scenarios {
  CommandResult, HostProcess, main_host, move_clock, run_command, start_command, wait, write_file,
}
import ./archive { Document }
import ./main
import ./support/courts { Court, live_court }

with scenarios

pub fn set_exit_code(component: Str, code: Int) { Exec.register(component, Script { code }) }

pub fn start_recorder() -> HostProcess {
  recorder = start_command("--socket socket daemon --config court.json --data data")
  wait(1s)
  recorder
}

// The recorder goes by this from its next start.
pub fn configure(court: Court) { write_file("court.json", court.json()) }

pub fn with_recorder(scene: fn(HostProcess)) { with_court(live_court, scene) }

// Every component works at first.
pub fn with_court(court: Court, scene: fn(HostProcess)) {
  scenarios.run(main.main, autostart: false, files: [("court.json", court.json())], () => {
    sim.set_max_delay(0ms)
    for component in court.probes { set_exit_code(component, 0) }
    expect run_command("init --data data").exit_code == 0
    scene(start_recorder())
  })
}

pub fn staff(arguments: Str) -> CommandResult { run_command("--socket socket {arguments}") }

// The output of a command that has to succeed.
pub fn printed(arguments: Str) -> Text {
  result = staff(arguments)
  expect result.exit_code == 0
  result.stdout
}

// The message of a command that has to be refused.
pub fn refused(arguments: Str) -> Text {
  result = staff(arguments)
  expect result.exit_code == 1 and result.stdout == ""
  result.stderr
}

// The lines under one of a document's titles.
pub fn section(text: Str, title: Str) -> List<Text> {
  (_, some(rest)) = text.cut_text("\n\n{title}\n") else panic("there's no section {title}")
  rest.cut_text("\n\n").0.lines().map(line => copy line[2..])
}

pub fn spacing_line(seconds: Int) -> Text {
  "  Probes were up to {seconds} s apart. A shorter outage, or a shorter recovery, may have gone unseen."
}

// A document from before headings had that line, as it would be issued now.
pub fn with_spacing(early: Str, seconds: Int) -> Text {
  (heading, some(rest)) = early.cut_text("\n\n") else panic("it has findings")
  findings = rest.cut_text("\nSHA-256 of all").0
  Document { heading: "{heading}\n{spacing_line(seconds)}", findings }.text()
}

// The verdict, and the seconds that were available, unavailable and unobserved.
pub fn outcome(text: Str, title: Str = "Result") -> Text {
  values = section(text, title).map(line => line.split(' ').list()[1..].join(" "))
  totals = values[1..].map(value => copy value.cut(' ').0)
  "{values[0].cut_text(" (").0}, {totals.join(" / ")}"
}

// The portal fails from 06:01:00 to 06:04:01. This returns just after the probe at 06:05:00.
pub fn record_outage() {
  set_exit_code("portal", 7)
  wait(4m)
  set_exit_code("portal", 0)
  wait(1m)
}

// Moves on to 2027-03-02 06:00 or so, with the rest of the first day unobserved.
pub fn skip_to_next_day() { move_clock(24h) }

// The options of a declaration for 2027-03-01.
pub fn period(from: Str, until: Str) -> Text {
  "--from 2027-03-01T{from} --until 2027-03-01T{until} --reason upgrade"
}

pub fn lose(file: Path) {
  main_host().run_function(() => io.remove(file) catch e { panic("{e}") })
}

pub fn move(from: Path, to: Path) {
  main_host().run_function(() => io.rename(from, to) catch e { panic("{e}") })
}

pub fn make_folder(folder: Path) {
  main_host().run_function(() => io.make_private_folders(folder) catch e { panic("{e}") })
}

// The path and contents of everything in a folder, or none if it's missing.
pub fn contents_of(folder: Path) -> List<(Text, List<u8>)>? {
  main_host()
    .run_function(
      () => {
        if not io.exists(folder) { return none }
        some(io.walk(folder, _ => true).map(entry => {
          (copy entry.name, if entry.stat.kind is :file { io.read(entry.path) } else { [] })
        }))
      } catch e {
        panic("{e}")
      }
    )
}
