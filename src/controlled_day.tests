// A court whose components have controls, and its readings around 2026-03-10.
import crc
import time
import zone
import server/scenarios { HostProcess, write_file }
import ./scenes { configure, start_recorder, with_court }
import ./support/courts { Court }

with scenarios

const midnight = 1_773_111_600

// Reads HH:MM or HH:MM:SS on the day's clock. Hours below 0 or from 24 on are in the days around
// it.
pub fn moment(clock: Str) -> Moment {
  parts = clock.split(':').map(part => part.to_int() else panic("the test's time is valid"))
  Moment.from_seconds(midnight + parts[0] * 3600 + parts[1] * 60 + (parts.get(2) else 0))
}

// Replaces a component's readings with ones that each last from their time until the next's. The
// last ends at 06:00 on the 11th, and an empty answer leaves a gap.
pub fn record(component: Str, answers: [(Str, Str)]) {
  write_readings(component, List.filled_by(answers.size, i => {
    (moment(answers[i].0), moment(answers.get(i + 1)?.0 else "30:00"), answers[i].1)
  }))
}

// Each reading has its start, its end and its answer.
pub fn write_readings(component: Str, readings: [(Moment, Moment, Str)]) {
  var files = Map<time.Date, Text>()
  for (from, until, answer) in readings {
    fields = "{zone.format("%FT%TZ", from)} {zone.format("%FT%TZ", until)} {answer} exit"
    line = "{crc.crc32(crc.crc32(0, component), fields).hex(8)} {fields}\n"
    for date in time.date(from).through(time.date(until - 1s)) {
      files.get_or_insert(date, "").add(if answer == "" { "" } else { line })
    }
  }

  for date, lines in files { write_file("data/readings/{date}/{component}.log", lines) }
}

pub fn record_failure(components: [Str], from: Str, until: Str, answer: Str = "failed") {
  for component in components {
    record(component, [("-6:00", "worked"), (from, answer), (until, "worked")])
  }
}

pub fn record_working(components: [Str]) {
  for component in components { record(component, [("-6:00", "worked")]) }
}

// The recorder's own link was down for five minutes, while the portal stayed up.
pub fn record_cut() {
  record_failure(["portal", "out-1", "out-2"], "23:10", "23:15")
}

// Every component's readings work at first.
pub fn with_day(court: Court, scene: fn(HostProcess)) {
  with_court(court, recorder => {
    for component in court.probes { record_working([component]) }
    scene(recorder)
  })
}

pub fn restart_with(court: Court) {
  scenarios.power_loss()
  configure(court)
  _ = start_recorder()
}
