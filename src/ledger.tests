import tasks
import server/scenarios { power_loss, read_file, write_file }
import ./support/courts { Court, live_court }
import ./support/disk { lose }
import ./support/documents { corrected_title, outcome, probes_alone_title, section }
import ./support/march_10 { amend, correct, show, with_working_day }
import ./support/recorder {
  configure, period, printed, record_outage, refused, staff, start_recorder, with_recorder,
}

with scenarios

test "maintenance that's declared ahead is still an outage, but is excused until it's withdrawn" {
  with_recorder(_ => {
    expect printed("maintenance {period("06:01", "06:03")}") == """
      Entries by staff
        maintenance 1: 2027-03-01 06:01:00-03:00 to 2027-03-01 06:03:00-03:00
          declared 2027-03-01 06:00:01-03:00 by user 0: upgrade

      """
    record_outage()
    excused = printed("preview 2027-03-01")
    expect excused.contains("Unavailable: 181 s") and excused.contains("counted 61 s unavailable")
    expect excused.contains("see: maintenance 1") and excused.contains("  excused, so")
    expect not printed("preview 2027-03-02").contains("maintenance 1")

    _ = printed("withdraw 1 --reason canceled")
    withdrawn = printed("preview 2027-03-01")
    expect withdrawn.contains("Threshold: REACHED") and withdrawn.contains("WITHDRAWN")
    expect refused("withdraw 1 --reason again").contains("already been withdrawn")
  })
}

test "maintenance that's declared afterward takes nothing away" {
  with_recorder(_ => {
    record_outage()
    _ = printed("maintenance {period("06:00", "07:00")}")
    preview = printed("preview 2027-03-01")
    expect preview.contains("Threshold: REACHED") and preview.contains("not excused")
  })
}

test "time that one entry excuses isn't said to count because of another" {
  with_recorder(_ => {
    _ = printed("maintenance {period("06:01", "06:03")}")
    record_outage()

    // The work overran, and staff declare all of it afterward.
    _ = printed("maintenance {period("06:01", "06:05")}")
    preview = printed("preview 2027-03-01")
    expect preview.contains("counted 61 s unavailable")
    expect not preview.contains("this time counts toward the thresholds\n")
    expect preview.contains("counts toward the thresholds, except during maintenance 1\n")
  })
}

test "a bad declaration changes nothing" {
  with_recorder(_ => {
    expect refused("maintenance {period("07:00", "07:00")}").contains("later than the start")
    expect refused("maintenance {period("noon", "13:00")}").contains("the start isn't a time")
    expect refused("withdraw 1 --reason typo").contains("no entry 1")
    expect staff("maintenance {period("07:00", "08:00")}\u{202e}").exit_code == 2
    expect printed("entries") == "Entries by staff\n  None.\n"
  })
}

test "a damaged ledger isn't taken for an empty one" {
  with_recorder(_ => {
    write_file("data/ledger.json", `{"entries":[`)
    expect refused("maintenance {period("07:00", "08:00")}").contains("damaged")
    expect refused("statement 2027-02-27").contains("damaged")
    expect read_file("data/ledger.json") == `{"entries":[`
  })
}

test "a lost ledger isn't taken for an empty one, which would amend its corrections away" {
  with_recorder(_ => {
    _ = printed(
      "correct portal unavailable --from 2027-02-27T10:00 --until 2027-02-27T11:00 --reason log"
    )

    // A ledger from before there were seals gets one when it's read or the recorder starts, and may
    // have the marker that was used then.
    history = each("sealed", "read", "restarted", "marked")
    if history != "sealed" { lose("data/ledger-seals/1") }
    if history == "read" { _ = printed("entries") }
    if history == "marked" { write_file("data/has-entries", "") }
    if history == "restarted" {
      power_loss()
      _ = start_recorder()
    }

    lose("data/ledger.json")
    expect refused("statement 2027-02-27").contains("is missing")
    expect refused("maintenance {period("07:00", "08:00")}").contains("is missing")
  })
}

test "a ledger that's emptied, altered or out of date isn't believed" {
  with_recorder(_ => {
    _ = printed("maintenance {period("07:00", "08:00")}")
    backup = read_file("data/ledger.json") else panic("it was just saved")
    _ = printed(
      "correct portal unavailable --from 2027-02-27T10:00 --until 2027-02-27T12:00 --reason log"
    )
    statement = printed("statement 2027-02-27")
    expect statement.contains("Threshold: REACHED")

    saved = read_file("data/ledger.json") else panic("it was just saved")
    write_file("data/ledger.json", each("\{}", saved.replace("unavailable", "available"), backup))
    expect refused("amend 2027-02-27 --reason advised").contains("restore it")
    expect refused("maintenance {period("09:00", "10:00")}").contains("restore it")

    write_file("data/ledger.json", saved)
    expect staff("statement 2027-02-27") == scenarios.CommandResult { stdout: statement }
  })
}

test "staff who declare at the same time each get an entry" {
  with_recorder(_ => {
    receipts = simulate(only: [], () => {
      tasks.map_index(3, i => printed("maintenance {period("1{i}:00", "14:00")}"))
    })

    all = printed("entries")
    expect all.count("maintenance") == 3 and all.contains("maintenance 3")
    expect receipts.all(receipt => all.contains(receipt.lines()[1]))
  })
}

test "whatever fails, a declaration that's acknowledged is kept, and a retry doesn't repeat it" {
  with_recorder(_ => {
    declare = "maintenance {period("07:00", "08:00")}"
    first = simulate(() => staff(declare))
    power_loss()
    _ = start_recorder()
    expect first.exit_code != 0 or printed("entries") == first.stdout
    expect printed(declare) == printed("entries")
  })
}

test "a correction changes the result, beside what the probes alone showed" {
  with_recorder(_ => {
    record_outage()
    _ = printed("correct portal available {period("06:00", "06:03")}")
    preview = printed("preview 2027-03-01")
    (result, rest) = preview.cut_text("By the probes alone")
    expect result.contains("with corrections") and result.contains("Unavailable: 61 s")
    expect rest is some(probed) and probed.contains("Unavailable: 181 s")

    _ = printed("withdraw 1 --reason mistake")
    expect not printed("preview 2027-03-01").contains("probes alone")
  })
}

test "a corrected failure is an outage only if there was no substitute" {
  with_recorder(_ => {
    record_outage()
    _ = printed("correct db-a unavailable {period("06:00", "06:00:30")}")
    expect printed("preview 2027-03-01").contains("records: 301 s available, 0 s unavailable")

    _ = printed("correct db-b unavailable {period("06:00:20", "06:00:50")}")
    preview = printed("preview 2027-03-01")
    expect preview.contains("records: 291 s available, 10 s unavailable")
    expect preview.contains("see: correction 1 (db-a was unavailable), correction 2")
  })
}

test "a correction has to be about a known component's past" {
  with_recorder(_ => {
    expect refused("correct printer available {period("05:00", "06:00")}").contains("no component")
    expect refused("correct portal available {period("05:00", "07:00")}").contains("the past")
    expect refused("correct portal available {period("05:00", "06:00:02")}").contains("the past")
    expect printed("correct portal available {period("05:00", "06:00:01")}")
      .contains("correction 1")
    expect staff("correct portal broken {period("05:00", "06:00")}").exit_code == 2
  })
}

test "a retired component's past can still be corrected" {
  with_recorder(recorder => {
    recorder.signal(:kill)
    configure(Court { ..live_court, retired: ["mainframe"] })
    _ = start_recorder()
    expect printed("correct mainframe unobserved {period("05:00", "06:00")}")
      .contains("correction 1 (mainframe was unobserved)")
  })
}

test "what was just withdrawn can be declared again" {
  with_recorder(_ => {
    declare = "maintenance {period("06:01", "06:03")}"
    _ = printed(declare)
    _ = printed("withdraw 1 --reason postponed")
    again = printed(declare)
    expect again.contains("maintenance 2") and not again.contains("WITHDRAWN")

    record_outage()
    expect printed("preview 2027-03-01").contains("counted 61 s unavailable")
  })
}

test "only an exact repeat of the latest entry adds nothing" {
  io.make_folders("data")
  ledger = Ledger("data")
  span = Span { from: 100, until: 200 }
  made = Signature { at: 10, user: 1000, reason: "upgrade" }
  first = ledger.add(:maintenance, span, made)
  expect ledger.add(:maintenance, span, Signature { ..made, at: 20 }) == first

  correction = Kind.correction(entries.Correction { component: "portal", state: :available })
  (kind, other_span, other_made) = each(
    (correction, span, made),
    (Kind.maintenance, Span { ..span, until: 201 }, made),
    (Kind.maintenance, span, Signature { ..made, user: 1001 }),
    (Kind.maintenance, span, Signature { ..made, reason: "repair" }),
  )
  second = Entry { number: 2, kind, span: other_span, made: other_made }
  expect ledger.add(kind, other_span, other_made) == second

  third = ledger.add(:maintenance, span, made)
  expect third.number == 3 and ledger.entries() == [first, second, third]
}

test "an outage only points to the standing entries that overlap it" {
  with_recorder(_ => {
    _ = printed("maintenance {period("06:02", "06:03")}")
    _ = printed("maintenance {period("06:04:01", "07:00")}")
    _ = printed("withdraw 1 --reason postponed")
    record_outage()
    _ = printed("correct db-a unavailable {period("06:04", "06:05")}")
    preview = printed("preview 2027-03-01")
    expect preview.contains(
      "components: db-a, portal\n    see: correction 3 (db-a was unavailable)\n"
    )

    // Only maintenance is said to be excused or not.
    expect preview.count("  not excused, so") == 1 and preview.count("  excused, so") == 1
  })
}

test "a ledger that can't be read isn't taken for an empty one" {
  io.make_folders("data/ledger.json")
  expect Ledger("data").entries() fails io.Error { reason: :is_folder, .. }
}

test "whatever fails, an entry that someone has seen outlasts a power cut" {
  with_recorder(_ => {
    if each(false, true) { _ = printed("maintenance {period("09:00", "10:00")}") }
    _ = simulate(() => staff("maintenance {period("07:00", "08:00")}"))
    _ = start_recorder()
    seen = printed("entries")
    power_loss()
    _ = start_recorder()
    expect printed("entries") == seen
  })
}

test "a correction of a component that no rule names is listed, and changes no total or verdict" {
  with_working_day(Court { probes: ["portal", "other"] }, _ => {
    untouched = "NOT REACHED, 86400 / 0 / 0"
    expect outcome(printed(show)) == untouched
    correct("other unavailable", "10T10:00", "10T12:00")
    expect staff(show).stderr.contains("needs an amendment")

    first = printed(amend)
    expect first.starts_with("AMENDMENT 1 TO") and section(first, "Outages") == ["None."]
    expect section(first, "Entries by staff")[0].starts_with("correction 1 (other was unavailable)")
    expect outcome(first, corrected_title) == untouched
    expect outcome(first, probes_alone_title) == untouched
  })
}
