// Maintenance that's ended before the time that was declared.
import tasks
import time
import server/scenarios { move_clock, power_loss, read_file }
import ./support/courts { Court, Limit, RuleSet, court_with_notice }
import ./support/documents { counted, outcome, section }
import ./support/journal_lines { write_readings }
import ./support/march_10 { amend, correct, moment, preview, record, record_failure, show }
import ./support/recorder { printed, refused, set_clock, staff, start_recorder, with_court }

with scenarios

const declare = "maintenance --from 2026-03-10T18:00 --until 2026-03-11T02:00 --reason Upgrade"

fn end(at: Str, number: Int = 1) -> Text { "end {number} --at 2026-03-{at} --reason Done" }

// Entry 1 was declared in time. The portal is down for the work, and again by itself at 23:30.
fn with_maintenance(scene: fn()) {
  with_court(court_with_notice(3600), _ => {
    move_clock(-24h * 357)
    _ = printed(declare)
    move_clock(24h * 357)
    record("portal", [
      ("-6:00", "worked"),
      ("18:00", "failed"),
      ("20:00", "worked"),
      ("23:30", "failed"),
      ("23:40", "worked"),
    ])

    scene()
  })
}

test "maintenance that has been ended doesn't excuse a later outage" {
  with_maintenance(() => {
    expect outcome(printed(show)) == "NOT REACHED, 78600 / 7800 / 0"
    receipt = printed(end("10T20:00"))
    expect receipt == """
      Entries by staff
        maintenance 1: 2026-03-10 18:00:00-03:00 to 2026-03-11 02:00:00-03:00
          declared 2026-03-09 06:00:01-03:00 by user 0: Upgrade
          ENDED 2027-03-01 06:00:01-03:00 by user 0: Done
          its new end is 2026-03-10 20:00:00-03:00

      """

    power_loss()
    _ = start_recorder()
    first = printed(amend)
    expect outcome(first) == "REACHED, 78600 / 7800 / 0" and counted(first) == [0, 600]
    expect section(first, "Outages").find("  see: maintenance 1") == 3 and first.count("see:") == 1

    listed = receipt
      + "    excused, so this time doesn't count toward the thresholds, but only until its new end\n"
    expect printed("entries") == receipt
    expect first.contains(listed) and printed("preview 2026-03-11").contains(listed)
  })
}

test "only standing maintenance can be ended, and only inside its period" {
  with_maintenance(() => {
    correct("portal available", "10T18:00", "10T22:00")
    _ = printed(declare)
    _ = printed("withdraw 3 --reason twice")
    saved = read_file("data/ledger.json")
    for at in ["10T17:00", "10T18:00", "11T02:00", "11T03:00"] {
      expect refused(end(at)).contains("after the start of entry 1, and before its end")
    }

    expect refused(end("noon")).contains("the new end isn't a time")
    expect refused(end("10T20:00", 9)).contains("no entry 9")
    expect refused(end("10T20:00", 2)).contains("isn't maintenance")
    expect refused(end("10T20:00", 3)).contains("withdrawn")
    expect read_file("data/ledger.json") == saved
    expect printed(end(each("10T18:00:01", "11T01:59:59"))).contains("ENDED")
  })
}

test "maintenance is ended just once, and can still be withdrawn" {
  with_maintenance(() => {
    receipt = printed(end("10T20:00"))
    for at in ["10T19:00", "10T20:00", "10T21:00"] {
      expect refused(end(at)).contains("already been ended")
    }

    expect printed("withdraw 1 --reason mistake").starts_with("{receipt}    WITHDRAWN")
    expect counted(printed(preview)) == [7200, 600]
  })
}

test "an end can be in the future" {
  with_maintenance(() => {
    move_clock(-24h * 357)
    _ = printed(end("10T19:00"))
    expect counted(printed(preview)) == [3600, 600]
  })
}

test "what was just ended can be declared again, with its own notice" {
  with_maintenance(() => {
    _ = printed(end("10T19:00"))
    expect printed(declare).contains("maintenance 2")
    expect counted(printed(preview)) == [3600, 600]
  })
}

test "of staff who end an entry at the same time, just one does" {
  with_maintenance(() => {
    results = simulate(only: [], () => tasks.map_index(2, i => staff(end("10T2{i}:00"))))
    expect results.count(result => result.exit_code == 0) == 1
    expect printed("entries") == results[0].stdout + results[1].stdout
  })
}

test "whatever fails, an ending that's acknowledged is kept" {
  with_maintenance(() => {
    first = simulate(() => staff(end("10T20:00")))
    power_loss()
    _ = start_recorder()
    kept = printed("entries")
    expect first.exit_code != 0 or kept == first.stdout
  })
}

test "late maintenance only names ended maintenance as an exception up to its new end" {
  with_court(court_with_notice(0), _ => {
    set_clock(moment("-12:00"))
    _ = printed("maintenance --from 2026-03-10T10:00 --until 2026-03-10T14:00 --reason Upgrade")
    _ = printed(end("10T11:00"))
    set_clock(moment("36:00"))
    record_failure(["portal"], "10:00", "13:00")
    for from in ["10:30", "11:00"] {
      _ = printed("maintenance --from 2026-03-10T{from} --until 2026-03-10T13:00 --reason Overran")
    }

    text = printed(show)
    expect outcome(text) == "REACHED, 75600 / 10800 / 0" and counted(text) == [7200, 0]
    expect section(text, "Outages").last() == "  see: maintenance 1, maintenance 2, maintenance 3"
    expect section(text, "Entries by staff").filter(line => line.contains("not excused")) == [
      "  not excused, so this time counts toward the thresholds, except during maintenance 1",
      "  not excused, so this time counts toward the thresholds",
    ]
  })
}

test "an end in the hour that comes twice needs its offset" {
  last_hour = Limit { from: "23:00", until: "24:00", seconds: 3600, unbroken: true }
  rules = RuleSet {
    since: "2019-01-01",
    thresholds: [last_hour],
    excuses_maintenance: true,
    notice_seconds: 0,
  }

  with_court(Court { rules: [rules] }, _ => {
    start = time.parse("2019-02-16T00:00:00-02:00") else panic("the test's time is valid")
    set_clock(start - 12h)
    _ = printed("maintenance --from 2019-02-16T22:00 --until 2019-02-17T01:00 --reason Upgrade")
    set_clock(start + 72h)
    write_readings("portal", [(start, start + 23h, "worked"), (start + 23h, start + 25h, "failed")])
    before = printed("preview 2019-02-16")
    expect outcome(before) == "NOT REACHED, 82800 / 7200 / 0" and counted(before) == [0]

    expect refused("end 1 --at 2019-02-16T23:30 --reason Done").contains("happens twice")
    _ = printed("end 1 --at 2019-02-16T23:30-02:00 --reason Done")
    statement = printed("statement 2019-02-16")
    expect outcome(statement) == "REACHED, 82800 / 7200 / 0"
    expect statement.contains("counted 5400 s unavailable in one outage")
  })
}
