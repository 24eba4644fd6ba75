// 2026-03-10 with the portal down from 10:00 to 12:00, line by line, for tests that lose or damage
// some of its readings.
import server/scenarios { HostProcess, write_file }
import ./courts { Court, RuleSet, over_an_hour }
import ./journal_lines { journal_line }
import ./march_10 { moment }
import ./recorder { with_court }

with scenarios

// The second has the day's last three hours.
pub const first_file = "data/readings/2026-03-10/portal.log"
pub const second_file = "data/readings/2026-03-11/portal.log"

// A line of the journal, with its times as `moment` reads them.
pub fn reading(from: Str, until: Str, answer: Str, component: Str = "portal") -> Text {
  journal_line(component, moment(from), moment(until), answer)
}

pub const morning = reading("00:00", "10:00", "worked")
pub const outage = reading("10:00", "12:00", "failed")
pub const afternoon = reading("12:00", "21:00", "worked")
pub const evening = reading("21:00", "24:00", "worked")

pub fn restore_readings() {
  write_file(first_file, morning + outage + afternoon)
  write_file(second_file, evening)
}

// With fewer probes and thresholds each run is shorter, so a simulation tries more of its faults.
pub const lean_court = Court {
  interval_seconds: 60,
  probes: ["portal"],
  rules: [RuleSet { thresholds: [over_an_hour] }],
}

pub fn with_two_hour_outage(court: Court = lean_court, scene: fn(HostProcess)) {
  with_court(court, recorder => {
    restore_readings()
    scene(recorder)
  })
}
