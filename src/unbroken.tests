// Thresholds that ask for one unbroken outage, from the readings to the statement.
import server/scenarios { CommandResult, move_clock, write_file }
import ./support/courts { Court, Limit, RuleSet, database_court, database_rules, over_an_hour }
import ./support/documents { corrected_title, outcome, probes_alone_title, section, with_spacing }
import ./support/march_10 {
  amend, correct, preview, record, record_failure, record_working, show, with_working_day,
}
import ./support/recorder { printed, restart_with, staff }

with scenarios

const unbroken = Limit { ..over_an_hour, unbroken: true }
const not_unbroken = Limit { ..over_an_hour, unbroken: false }

fn court_with(thresholds: [Limit]) -> Court {
  database_court([RuleSet { ..database_rules, thresholds }])
}

fn record_outages(periods: [(Str, Str)]) {
  changes = periods.flat_map(((from, until)) => [(from, "failed"), (until, "worked")])
  record("portal", [("-6:00", "worked")] + changes)
}

fn record_two_outages() { record_outages([("10:00", "10:40"), ("11:00", "11:40")]) }

// The program issued this before there were unbroken thresholds.
const early: Str = embed "golden/before-unbroken.txt"

test "a day with no unbroken threshold comes out as it did before there were any" {
  with_working_day(court_with([each(over_an_hour, not_unbroken)]), _ => {
    record_two_outages()
    expect printed(show) == with_spacing(early, 129_600)
  })
}

// How a document shows the unbroken threshold.
fn shown(verdict: Str, seconds: Int, unobserved: Int = 0) -> List<Text> {
  [
    "3601 s unbroken from 06:00:00 to 23:00:00: {verdict}",
    "  counted {seconds} s unavailable in one outage, with {unobserved} s unobserved",
  ]
}

fn previewed() -> List<Text> { section(printed(preview), "Thresholds") }

test "separate outages aren't added together" {
  with_working_day(court_with([unbroken]), _ => {
    record_two_outages()
    text = printed(each(show, preview))
    expect outcome(text) == "NOT REACHED, 81600 / 4800 / 0"
    expect section(text, "Outages") == section(early, "Outages")
    expect section(text, "Thresholds") == [
      "3601 s unbroken from 06:00:00 to 23:00:00: NOT REACHED",
      "  counted 2400 s unavailable in one outage, with 0 s unobserved",
    ]
  })
}

test "one outage has to last for all of the threshold's seconds" {
  with_working_day(court_with([unbroken]), _ => {
    expect previewed() == shown("NOT REACHED", 0)
    record_outages([("10:00:00", "11:00:00")])
    expect previewed() == shown("NOT REACHED", 3600)
    record_outages([("10:00:00", "11:00:01")])
    expect previewed() == shown("REACHED", 3601)
  })
}

test "it's one outage though the failed component changes" {
  with_working_day(court_with([unbroken]), _ => {
    record_outages([("10:00", "10:40")])
    record_failure(["db-a", "db-b"], "10:40", "11:10")
    expect previewed() == shown("REACHED", 4200)
    record_working(["db-b"])
    expect previewed() == shown("NOT REACHED", 2400)
  })
}

test "only the threshold's hours count, and either kind of threshold is enough" {
  with_working_day(court_with([unbroken]), _ => {
    record_outages([("04:00", "06:30"), ("12:00", "12:45"), ("22:40", "23:30")])
    expect previewed() == shown("NOT REACHED", 2700)

    restart_with(court_with([unbroken, over_an_hour]))
    expect outcome(printed(preview)) == "REACHED, 71700 / 14700 / 0"
    expect previewed()
      == shown("NOT REACHED", 2700) + [
        "3601 s from 06:00:00 to 23:00:00: REACHED",
        "  counted 5700 s unavailable, with 0 s unobserved",
      ]
  })
}

// The day's readings come after excused maintenance from 10:30 has been declared.
fn with_maintenance(until: Str, scene: fn()) {
  court = database_court([
    RuleSet {
      ..database_rules,
      thresholds: [unbroken],
      excuses_maintenance: true,
      notice_seconds: 0,
    },
  ])
  with_working_day(court, _ => {
    for component in court.probes { record(component, [("-6:00", "")]) }
    move_clock(-24h * 357)
    _ = printed("maintenance --from 2026-03-10T10:30 --until 2026-03-10T{until} --reason upgrade")
    move_clock(24h * 357)
    record_working(["db-a", "db-b"])
    scene()
  })
}

test "excused maintenance isn't counted, but doesn't split an outage" {
  (until, verdict, seconds) = each(("10:50", "REACHED", 4200), ("11:10", "NOT REACHED", 3000))
  with_maintenance(until, () => {
    record_outages([("10:00", "11:30")])
    expect previewed() == shown(verdict, seconds)
  })
}

const undetermined = "UNDETERMINED (not proven, but the unobserved time could reach it)"

// The portal fails from 10:00 to 11:30, but has another answer from 10:30 until this time.
fn record_interruption(answer: Str, until: Str) {
  record("portal", [
    ("-6:00", "worked"),
    ("10:00", "failed"),
    ("10:30", answer),
    (until, "failed"),
    ("11:30", "worked"),
  ])
}

test "excused maintenance doesn't join outages if filing worked in it, or may have" {
  with_maintenance("10:50", () => {
    record_interruption("worked", "10:50")
    expect previewed() == shown("NOT REACHED", 2400)
    record_interruption("", "10:50")
    expect previewed() == shown(undetermined, 2400)
  })
}

test "unobserved time leaves the verdict open only if it could complete one outage" {
  with_working_day(court_with([unbroken]), _ => {
    record_interruption("", "10:30:01")
    expect previewed() == shown(undetermined, 3599, unobserved: 1)

    record_two_outages()
    record_failure(["db-a", "db-b"], "15:00", "16:00", answer: "")
    expect previewed() == shown("NOT REACHED", 2400, unobserved: 3600)
  })
}

test "a correction can join two outages" {
  with_working_day(court_with([unbroken]), _ => {
    record_two_outages()
    _ = printed(show)
    correct("portal unavailable", "10T10:40", "10T11:00")

    first = printed(amend)
    expect first.starts_with("AMENDMENT 1 TO")
    expect section(first, "Thresholds") == shown("REACHED", 6000)
    expect outcome(first, corrected_title) == "REACHED, 80400 / 6000 / 0"
    expect outcome(first, probes_alone_title) == "NOT REACHED, 81600 / 4800 / 0"
  })
}

test "an issued day needs an amendment once its threshold is made unbroken" {
  with_working_day(court_with([over_an_hour]), _ => {
    record_two_outages()
    write_file("data/statements/2026-03-10/statement.txt", early)
    restart_with(court_with([not_unbroken]))
    expect staff(show) == CommandResult { stdout: early }

    restart_with(court_with([unbroken]))
    expect staff(show).stderr.contains("needs an amendment")
    expect section(printed(amend), "Thresholds") == shown("NOT REACHED", 2400)
  })
}
