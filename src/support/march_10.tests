// 2026-03-10, the past day that most tests judge. Its readings are written straight to the disk.
import server/scenarios { HostProcess }
import ./courts { Court }
import ./journal_lines { write_readings }
import ./recorder { printed, with_court }

with scenarios

pub const show = "statement 2026-03-10"
pub const preview = "preview 2026-03-10"
pub const amend = "amend 2026-03-10 --reason advised"

// Enters a correction, such as "portal unavailable". The times are in March 2026, as in 10T14:00.
pub fn correct(what: Str, from: Str, until: Str) {
  _ = printed("correct {what} --from 2026-03-{from} --until 2026-03-{until} --reason log")
}

const midnight = 1_773_111_600

// Reads HH:MM or HH:MM:SS on the day's clock. Hours below 0 or from 24 on are in the days around
// it.
pub fn moment(clock: Str) -> Moment {
  parts = clock.split(':').map(part => part.to_int() else panic("the test's time is valid"))
  Moment.from_seconds(midnight + parts[0] * 3600 + parts[1] * 60 + (parts.get(2) else 0))
}

// Replaces a component's readings with ones that each last from their time until the next's. The
// last ends at 06:00 on the 11th, and an empty answer leaves a gap.
pub fn record(component: Str, answers: [(Str, Str)]) {
  write_readings(component, List.filled_by(answers.size, i => {
    (moment(answers[i].0), moment(answers.get(i + 1)?.0 else "30:00"), answers[i].1)
  }))
}

pub fn record_failure(components: [Str], from: Str, until: Str, answer: Str = "failed") {
  for component in components {
    record(component, [("-6:00", "worked"), (from, answer), (until, "worked")])
  }
}

pub fn record_working(components: [Str]) {
  for component in components { record(component, [("-6:00", "worked")]) }
}

// The recorder's own link was down for five minutes, while the portal stayed up.
pub fn record_cut() {
  record_failure(["portal", "out-1", "out-2"], "23:10", "23:15")
}

// Every component's readings work at first.
pub fn with_working_day(court: Court, scene: fn(HostProcess)) {
  with_court(court, recorder => {
    for component in court.probes { record_working([component]) }
    scene(recorder)
  })
}
