// The seconds between two failed probes, when either of those is set aside.
import server/scenarios
import ./probed_day { court_with_margin, record_two_cuts }
import ./scenes { outcome, printed, section, with_court }

with scenarios

const controlled = court_with_margin(10)
const show = "statement 2026-03-10"
const aside = "Failures set aside"

test "probes that were all set aside make no outage" {
  with_court(controlled, _ => {
    record_two_cuts()
    text = printed(show)
    expect outcome(text) == "UNDETERMINED, 86251 / 0 / 149"
      and section(text, "Outages") == ["None."]
    expect section(text, aside)
      == ["portal: 2026-03-10 23:10:30-03:00 to 2026-03-10 23:12:01-03:00, 91 s (00:01:31)"]
  })
}
