// The seconds between two failed probes, when either of those is set aside.
import random
import time
import server/scenarios
import ./controlled_day { moment }
import ./probed_day { Probe, court_with_margin, record_probes, record_two_cuts }
import ./scenes { outcome, printed, section, with_court }

with scenarios

const controlled = court_with_margin(10)
const show = "statement 2026-03-10"
const aside = "Failures set aside"

test "probes that were all set aside make no outage" {
  with_court(controlled, _ => {
    record_two_cuts()
    text = printed(show)
    expect outcome(text) == "UNDETERMINED, 86251 / 0 / 149"
      and section(text, "Outages") == ["None."]
    expect section(text, aside)
      == ["portal: 2026-03-10 23:10:30-03:00 to 2026-03-10 23:12:01-03:00, 91 s (00:01:31)"]
  })
}

// What follows works from the probes as they were made, and knows nothing of readings.
data Night { portal: List<Probe>, outside: List<Probe>, margin: Int }

// The probe that began in this second, twice, or else those on either side of it if they agree.
fn evidence_for(probes: [Probe], second: Moment) -> (Probe, Probe)? {
  earlier = try probes.last_where(probe => probe.began <= second)
  later = try probes.first_where(probe => probe.began >= second)
  if earlier.works == later.works { (earlier, later) } else { none }
}

fn Night.could_see(self, second: Moment) -> Bool {
  every near in -@margin..=@margin {
    evidence_for(@outside, second + 1s * near) is some((probe, _)) and probe.works
  }
}

// The seconds of an outage, and those that are set aside.
fn Night.failures(self) -> (List<Moment>, List<Moment>) {
  var counted = List<Moment>(), set_aside = List<Moment>()
  for from_midnight in -60..60 {
    second = moment("24:00") + 1s * from_midnight
    (earlier, later) = evidence_for(@portal, second) else continue
    if earlier.works { continue }
    if [earlier.began, second, later.began].all(at => @could_see(at)) {
      counted.push(second)
    } else {
      set_aside.push(second)
    }
  }

  (counted, set_aside)
}

// Probes from 1 s to 6 s apart, for half a minute on each side of midnight.
fn draw_probes(edit rng: random.Rng, works_in_ten: Int) -> List<Probe> {
  var probes = List<Probe>(), began = moment("23:59:30")
  while began < moment("24:00:30") {
    probes.push(Probe { began, works: rng.below(10) < works_in_ten })
    began += 1s * (1 + rng.below(6))
  }

  probes
}

fn seconds_listed(text: Str, title: Str) -> List<Moment> {
  section(text, title).flat_map(line => {
    period = line.trim_prefix("portal: ").cut(',').0
    (start, some(end)) = period.cut_text(" to ") else return []
    [from, until] = [start, end].filter_map(at => time.parse(at)) else panic("it has two times")
    List.filled_by((until - from).seconds(), i => from + 1s * i)
  })
}

test "a failed second counts just if the recorder could see then, and at each probe it rests on" (
  seed: u64,
) {
  var rng = random.new(seed)
  night = Night {
    portal: draw_probes(edit rng, works_in_ten: 2),
    outside: draw_probes(edit rng, works_in_ten: 9),
    margin: rng.below(4),
  }

  with_court(court_with_margin(night.margin), _ => {
    record_probes("portal", night.portal)
    record_probes("outside", night.outside)
    days = [printed(show), printed("preview 2026-03-11")]
    (counted, set_aside) = night.failures()
    expect days.flat_map(text => seconds_listed(text, "Outages")) == counted
    expect days.flat_map(text => seconds_listed(text, aside)) == set_aside
  })
}
