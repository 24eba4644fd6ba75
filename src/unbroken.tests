// Thresholds that ask for one unbroken outage, from the readings to the statement.
import server/scenarios
import ./controlled_day { court_with, record, with_day }
import ./scenes { printed }

with scenarios

const ordinary = `{"from": "06:00", "until": "23:00", "seconds": 3601}`

fn court(thresholds: Str) -> Text {
  court_with(
    `
      {
        "since": "2026-01-01",
        "services": {"filing": {"all": ["portal", {"any": ["db-a", "db-b"]}]}},
        "thresholds": [THRESHOLDS]
      }
      `.replace("THRESHOLDS", thresholds)
  )
}

const show = "statement 2026-03-10"

fn record_outages(periods: [(Str, Str)]) {
  changes = periods.flat_map(((from, until)) => [(from, "failed"), (until, "worked")])
  record("portal", [("-6:00", "worked")] + changes)
}

fn record_two_outages() { record_outages([("10:00", "10:40"), ("11:00", "11:40")]) }

// The program issued this before there were unbroken thresholds.
const early: Str = embed "golden/before-unbroken.txt"

test "a day with no unbroken threshold comes out as it did before there were any" {
  with_day(court(ordinary), _ => {
    record_two_outages()
    expect printed(show) == early
  })
}
