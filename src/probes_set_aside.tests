// The seconds between two failed probes, when either of those is set aside.
import random
import time
import server/scenarios { CommandResult, move_clock, write_file }
import ./support/courts { Court, court_with_margin }
import ./support/documents {
  corrected_title, outcome, probes_alone_title, section, set_aside_title,
}
import ./support/march_10 { amend, correct, moment, preview, show }
import ./support/probe_runs { Probe, every_30s, record_probes, record_two_cuts }
import ./support/recorder { printed, refused, restart_with, set_clock, staff, with_court }

with scenarios

const controlled = court_with_margin(10)

test "probes that were all set aside make no outage" {
  with_court(controlled, _ => {
    record_two_cuts()
    text = printed(show)
    expect outcome(text) == "UNDETERMINED, 86251 / 0 / 149"
      and section(text, "Outages") == ["None."]
    expect section(text, set_aside_title)
      == ["portal: 2026-03-10 23:10:30-03:00 to 2026-03-10 23:12:01-03:00, 91 s (00:01:31)"]
  })
}

// The program issued these while it went by each second alone.
const early_two_cuts: Str = embed "golden/two-cuts.txt"
const early_no_cut: Str = embed "golden/no-cut.txt"

const statement_file = "data/statements/2026-03-10/statement.txt"

test "a statement with an outage between such probes needs an amendment, and has lost nothing" {
  with_court(controlled, _ => {
    record_two_cuts()
    write_file(statement_file, early_two_cuts)
    shown = staff(show)
    expect shown.stdout == early_two_cuts and shown.stderr.contains("needs an amendment")
    expect outcome(printed(amend)) == "UNDETERMINED, 86251 / 0 / 149"
  })
}

test "a probe that's set aside doesn't lengthen a real outage" {
  with_court(controlled, _ => {
    record_probes("portal", every_30s(["23:11:00", "23:11:30", "23:12:00"]))
    record_probes("outside", every_30s(["23:12:00"]))
    text = printed(preview)
    expect outcome(text) == "REACHED, 86281 / 1 / 118"
    expect section(text, set_aside_title)
      == ["portal: 2026-03-10 23:11:01-03:00 to 2026-03-10 23:12:01-03:00, 60 s (00:01:00)"]

    record_probes("outside", every_30s([]))
    expect outcome(printed(preview)) == "REACHED, 86281 / 61 / 58"
    write_file(statement_file, early_no_cut)
    expect staff(show) == CommandResult { stdout: early_no_cut }
  })
}

fn record_midnight_failure(outside_fails: [Str]) {
  record_probes("portal", every_30s(["23:59:55", "24:00:25"], offset: 25s))
  record_probes("outside", every_30s(outside_fails, offset: 25s))
}

test "a probe on the other side of midnight has to count too" {
  with_court(controlled, _ => {
    record_midnight_failure([])
    expect outcome(printed(preview)) == "REACHED, 86366 / 5 / 29"
    record_midnight_failure(["24:00:55"])
    expect outcome(printed(show)) == "REACHED, 86366 / 1 / 33"

    record_midnight_failure(["23:59:25"])
    next = printed("statement 2026-03-11")
    expect outcome(next) == "NOT REACHED, 86345 / 1 / 54"
    expect section(next, "Outages")[0].starts_with("2026-03-11 00:00:25-03:00 to")
  })
}

test "a day rests on its control's readings around such a probe, whatever the interval is now" {
  with_court(controlled, _ => {
    record_midnight_failure([])
    statement = printed(show)
    restart_with(Court { ..controlled, interval_seconds: 10 })
    expect staff(show) == CommandResult { stdout: statement }

    // The margin around 00:00:25 ends in the reading from 00:00:26 to 00:00:56.
    (last, is_lost) = each(("24:00:25", true), ("24:00:55", false))
    kept = every_30s([], offset: 25s).filter(probe => probe.began <= moment(last))
    record_probes("outside", kept)
    expect refused(amend)
      .contains(if is_lost { "2026-03-11/outside.log" } else { "haven't changed" })
  })
}

test "a correction of the control around such a probe is listed, and no later one" {
  with_court(controlled, _ => {
    record_midnight_failure([])
    statement = printed(show)
    correct("outside unobserved", "11T00:00:36", "11T00:05")
    expect staff(show) == CommandResult { stdout: statement }

    correct("outside unobserved", "11T00:00:35", "11T00:05")
    first = printed(amend)
    expect outcome(first, corrected_title) == "REACHED, 86366 / 1 / 33"
    expect outcome(first, probes_alone_title) == "REACHED, 86366 / 5 / 29"
    expect first.contains("correction 2") and not first.contains("correction 1")
  })
}

test "a statement waits for the margin around such a probe" {
  with_court(controlled, _ => {
    record_midnight_failure([])
    set_clock(moment("24:01:50"))
    expect refused(show).contains("until 2026-03-11 00:01:51-03:00")
    move_clock(1s)
    expect outcome(printed(show)) == "REACHED, 86366 / 5 / 29"
  })
}

// What follows works from the probes as they were made, and knows nothing of readings.
data Night { portal: List<Probe>, outside: List<Probe>, margin: Int }

// The probe that began in this second, twice, or else those on either side of it if they agree.
fn evidence_for(probes: [Probe], second: Moment) -> (Probe, Probe)? {
  earlier = try probes.last_where(probe => probe.began <= second)
  later = try probes.first_where(probe => probe.began >= second)
  if earlier.works == later.works { (earlier, later) } else { none }
}

fn Night.could_see(self, second: Moment) -> Bool {
  every near in -@margin..=@margin {
    evidence_for(@outside, second + 1s * near) is some((probe, _)) and probe.works
  }
}

// The seconds of an outage, and those that are set aside.
fn Night.failures(self) -> (List<Moment>, List<Moment>) {
  var counted = List<Moment>(), set_aside = List<Moment>()
  for from_midnight in -60..60 {
    second = moment("24:00") + 1s * from_midnight
    (earlier, later) = evidence_for(@portal, second) else continue
    if earlier.works { continue }
    if [earlier.began, second, later.began].all(at => @could_see(at)) {
      counted.push(second)
    } else {
      set_aside.push(second)
    }
  }

  (counted, set_aside)
}

// Probes from 1 s to 6 s apart, for half a minute on each side of midnight.
fn draw_probes(edit rng: random.Rng, works_in_ten: Int) -> List<Probe> {
  var probes = List<Probe>(), began = moment("23:59:30")
  while began < moment("24:00:30") {
    probes.push(Probe { began, works: rng.below(10) < works_in_ten })
    began += 1s * (1 + rng.below(6))
  }

  probes
}

fn seconds_listed(text: Str, title: Str) -> List<Moment> {
  section(text, title).flat_map(line => {
    period = line.trim_prefix("portal: ").cut(',').0
    (start, some(end)) = period.cut_text(" to ") else return []
    [from, until] = [start, end].filter_map(at => time.parse(at)) else panic("it has two times")
    List.filled_by((until - from).seconds(), i => from + 1s * i)
  })
}

test "a failed second counts just if the recorder could see then, and at each probe it rests on" (
  seed: u64,
) {
  var rng = random.new(seed)
  night = Night {
    portal: draw_probes(edit rng, works_in_ten: 2),
    outside: draw_probes(edit rng, works_in_ten: 9),
    margin: rng.below(4),
  }

  with_court(court_with_margin(night.margin), _ => {
    record_probes("portal", night.portal)
    record_probes("outside", night.outside)
    days = [printed(show), printed("preview 2026-03-11")]
    (counted, set_aside) = night.failures()
    expect days.flat_map(text => seconds_listed(text, "Outages")) == counted
    expect days.flat_map(text => seconds_listed(text, set_aside_title)) == set_aside
  })
}
