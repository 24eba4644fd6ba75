// A court whose filing needs only the portal, and a day on which that failed from 10:00 to 12:00.
import crc
import server/scenarios { HostProcess, write_file }
import ./scenes { with_court }
import ./support/courts { Court }

with scenarios

// The second has the day's last three hours.
pub const first_file = "data/readings/2026-03-10/portal.log"
pub const second_file = "data/readings/2026-03-11/portal.log"

// A line of the journal. The times are a day and an hour of March 2026, in UTC.
pub fn reading(from: Str, until: Str, answer: Str, component: Str = "portal") -> Text {
  fields = "2026-03-{from}:00:00Z 2026-03-{until}:00:00Z {answer}"
  "{crc.crc32(crc.crc32(0, component), fields).hex(8)} {fields}\n"
}

pub const morning = reading("10T03", "10T13", "worked exit 0")
pub const outage = reading("10T13", "10T15", "failed exit 7")
pub const afternoon = reading("10T15", "11T00", "worked exit 0")
pub const evening = reading("11T00", "11T03", "worked exit 0")

pub fn restore_readings() {
  write_file(first_file, morning + outage + afternoon)
  write_file(second_file, evening)
}

pub fn with_the_day(court: Court = Court {}, scene: fn(HostProcess)) {
  with_court(court, recorder => {
    restore_readings()
    scene(recorder)
  })
}
