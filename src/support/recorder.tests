// Runs the real main on a simulated machine, whose clock starts at 2027-03-01 06:00 in São Paulo.
import exec { Script }
import sim
import server/scenarios {
  CommandResult, HostProcess, main_host, move_clock, power_loss, run_command, start_command, wait,
  write_file,
}
import ../main
import ./courts { Court, live_court }

with scenarios

pub fn set_exit_code(component: Str, code: Int) { Exec.register(component, Script { code }) }

pub fn start_recorder() -> HostProcess {
  recorder = start_command("--socket socket daemon --config court.json --data data")
  wait(1s)
  recorder
}

// The recorder goes by this from its next start.
pub fn configure(court: Court) { write_file("court.json", court.json()) }

pub fn restart_with(court: Court) {
  power_loss()
  configure(court)
  _ = start_recorder()
}

pub fn with_recorder(scene: fn(HostProcess)) { with_court(live_court, scene) }

// Every component works at first.
pub fn with_court(court: Court, scene: fn(HostProcess)) {
  scenarios.run(main.main, autostart: false, files: [("court.json", court.json())], () => {
    sim.set_max_delay(0ms)
    for component in court.probes { set_exit_code(component, 0) }
    expect run_command("init --data data").exit_code == 0
    scene(start_recorder())
  })
}

pub fn staff(arguments: Str) -> CommandResult { run_command("--socket socket {arguments}") }

// The output of a command that has to succeed.
pub fn printed(arguments: Str) -> Text {
  result = staff(arguments)
  expect result.exit_code == 0
  result.stdout
}

// The message of a command that has to be refused.
pub fn refused(arguments: Str) -> Text {
  result = staff(arguments)
  expect result.exit_code == 1 and result.stdout == ""
  result.stderr
}

// The recorder's clock goes on from there.
pub fn set_clock(to: Moment) { move_clock(to - main_host().run_function(() => Clock.now())) }

// The portal fails from 06:01:00 to 06:04:01. This returns just after the probe at 06:05:00.
pub fn record_outage() {
  set_exit_code("portal", 7)
  wait(4m)
  set_exit_code("portal", 0)
  wait(1m)
}

// Moves on to 2027-03-02 06:00 or so, with the rest of the first day unobserved.
pub fn skip_to_next_day() { move_clock(24h) }

// The options of a declaration for 2027-03-01.
pub fn period(from: Str, until: Str) -> Text {
  "--from 2027-03-01T{from} --until 2027-03-01T{until} --reason upgrade"
}
