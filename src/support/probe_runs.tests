// The readings that the daemon would record of single probes around 2026-03-10, for tests in which
// it matters when each probe began.
import ./journal_lines { write_readings }
import ./march_10 { moment }

pub data Probe { began: Moment, works: Bool }

// A reading reaches back to the probe before it, if that one agreed.
pub fn record_probes(component: Str, probes: [Probe]) {
  write_readings(component, List.filled_by(probes.size, i => {
    probe = probes[i]
    agrees = i > 0 and probes[i - 1].works == probe.works
    from = if agrees { probes[i - 1].began + 1s } else { probe.began }
    (from, probe.began + 1s, if probe.works { "worked" } else { "failed" })
  }))
}

// A probe every 30 s, from `offset` past the minute, on the 10th and the 11th and an hour each
// side.
pub fn every_30s(failing: [Str], offset: Duration = 0s) -> List<Probe> {
  (first, failures) = (moment("-1:00") + offset, failing.map(moment))
  List.filled_by(50 * 120, i => {
    began = first + 30s * i
    Probe { began, works: not failures.has(began) }
  })
}

// The recorder's link was cut twice, and the portal was never down.
pub fn record_two_cuts() {
  record_probes("portal", every_30s(["23:10:30", "23:11:00", "23:11:30", "23:12:00"]))
  record_probes("outside", every_30s(["23:10:30", "23:12:00"]))
}
