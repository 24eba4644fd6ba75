import tzdata
import server/scenarios { CommandResult, move_clock, wait, write_file }
import ./support/courts {
  Court, RuleSet, controlled_court, controlled_rules, database_court, database_rules,
}
import ./support/documents {
  corrected_title, outcome, probes_alone_title, section, set_aside_title, with_spacing,
}
import ./support/march_10 {
  amend, correct, preview, record, record_cut, record_failure, record_working, show,
  with_working_day,
}
import ./support/recorder { printed, refused, restart_with, staff }

with scenarios

fn with_margin(margin_seconds: Int) -> Court {
  database_court([RuleSet { ..controlled_rules, margin_seconds }])
}

fn listing(component: Str, from: Str, until: Str, length: Str) -> Text {
  "{component}: 2026-03-10 {from}-03:00 to 2026-03-10 {until}-03:00, {length}"
}

// The program issued this before there were controls. Its heading has its inventory's checksum.
const early: Str = embed "golden/before-controls.txt"

test "a day with no controls comes out as it did before there were any" {
  with_working_day(database_court(), _ => {
    record_cut()
    expect printed(show) == with_spacing(early, 129_600)
  })
}

test "a cut in the recorder's own link is no outage" {
  with_working_day(controlled_court, _ => {
    record_cut()
    text = printed(each(show, preview))
    expect outcome(text) == "UNDETERMINED, 86100 / 0 / 300"
    expect section(text, "Outages") == ["None."]
    expect section(text, "Unobserved periods") == [
      "2026-03-10 23:10:00-03:00 to 2026-03-10 23:15:00-03:00, 300 s (00:05:00)",
      "  services: filing",
      "  unobserved components: portal",
    ]

    expect text.contains("""
        unobserved components: portal

      Failures set aside
        portal: 2026-03-10 23:10:00-03:00 to 2026-03-10 23:15:00-03:00, 300 s (00:05:00)

      Entries by staff
      """)
    expect section(text, "Definition in force since 2026-01-01")[1..] == [
      "the control for portal is at least 1 of (out-1, out-2)",
      "the control for db-b is switch",
      "the control for db-a is switch",
      "the margin is 10 s",
    ]
    expect section(text, "How to read this").any(line => line.contains("is set aside"))
  })
}

test "a failure counts while its control holds" {
  with_working_day(controlled_court, _ => {
    record_cut()
    record_working(["out-2"])
    text = printed(show)
    expect outcome(text) == "REACHED, 86100 / 300 / 0"
      and section(text, set_aside_title) == ["None."]
    expect section(text, "Outages")[2] == "  failed components: portal"
  })
}

test "a failure is set aside for the margin around a control that fails or has no readings" {
  with_working_day(controlled_court, _ => {
    record_failure(["portal"], "10:00", "12:00")
    record_failure(["out-1", "out-2"], "10:30:00", "11:29:45", answer: each("failed", ""))
    text = printed(preview)
    expect outcome(text) == "UNDETERMINED, 79200 / 3595 / 3605"
    expect section(text, "Outages").count(line => line.starts_with("2026")) == 2
    expect section(text, set_aside_title)
      == [listing("portal", "10:29:50", "11:29:55", "3605 s (01:00:05)")]

    restart_with(with_margin(0))
    expect outcome(printed(preview)) == "REACHED, 79200 / 3615 / 3585"
  })
}

test "a probe that worked stands, whatever its control did" {
  with_working_day(controlled_court, _ => {
    record_failure(["out-1", "out-2"], "10:30:00", "11:29:45")
    text = printed(show)
    expect outcome(text) == "NOT REACHED, 86400 / 0 / 0"
      and section(text, set_aside_title) == ["None."]
  })
}

test "substitutes and blame follow from what's left" {
  with_working_day(controlled_court, _ => {
    record_failure(["db-a", "switch"], "10:00", "12:00")
    one = printed(preview)
    expect outcome(one) == "NOT REACHED, 86400 / 0 / 0"
    expect section(one, set_aside_title)
      == [listing("db-a", "10:00:00", "12:00:00", "7200 s (02:00:00)")]

    record_failure(["db-b"], "10:00", "12:00")
    record_failure(["portal"], "11:00", "11:30")
    both = printed(preview)
    expect outcome(both) == "UNDETERMINED, 79200 / 1800 / 5400"
    expect section(both, "Outages")[2] == "  failed components: portal"
    expect section(both, set_aside_title)
      == ["db-a", "db-b"].map(name => listing(name, "10:00:00", "12:00:00", "7200 s (02:00:00)"))
  })
}

test "what's set aside is listed by start, and then by name" {
  with_working_day(controlled_court, _ => {
    record_failure(["out-1", "out-2", "switch"], "09:00", "13:00")
    record_failure(["db-a"], "11:00", "12:00")
    record_failure(["portal", "db-b"], "10:00", "12:00")
    expect section(printed(show), set_aside_title).map(line => copy line.cut(':').0)
      == ["db-b", "portal", "db-a"]
  })
}

test "a correction of the component itself is never set aside" {
  with_working_day(controlled_court, _ => {
    record_cut()
    correct("portal unavailable", "10T23:10", "10T23:12")
    text = printed(show)
    expect outcome(text, corrected_title) == "REACHED, 86100 / 120 / 180"
    expect section(text, set_aside_title)
      == [listing("portal", "23:12:00", "23:15:00", "180 s (00:03:00)")]
    expect outcome(text, probes_alone_title) == "UNDETERMINED, 86100 / 0 / 300"
  })
}

test "a correction of a control's component changes whether it holds" {
  with_working_day(controlled_court, _ => {
    record_failure(["db-a", "db-b"], "10:00", "12:00")
    correct("switch unobserved", "10T10:00", "10T12:00")
    text = printed(show)
    expect outcome(text, corrected_title) == "UNDETERMINED, 79200 / 0 / 7200"
    expect outcome(text, probes_alone_title) == "REACHED, 79200 / 7200 / 0"
  })
}

test "the margin reaches past midnight, and so do the corrections that matter" {
  // The next day's own rules have no say in it.
  next = RuleSet { ..database_rules, since: "2026-03-11" }
  with_working_day(each(controlled_court, database_court([controlled_rules, next])), _ => {
    record_failure(["portal"], "23:59:55", "24:00")
    record_failure(["out-1", "out-2"], "24:00:02", "24:01")
    statement = printed(show)
    expect outcome(statement) == "UNDETERMINED, 86395 / 0 / 5"

    correct("portal available", "11T00:00", "11T00:05")
    correct("out-1 available", "11T00:00:10", "11T00:05")
    expect staff(show) == CommandResult { stdout: statement }

    correct("out-1 available", "11T00:00", "11T00:05")
    expect staff(show).stderr.contains("needs an amendment")
    first = printed(amend)
    expect outcome(first, corrected_title) == "REACHED, 86395 / 5 / 0"
    expect outcome(first, probes_alone_title) == "UNDETERMINED, 86395 / 0 / 5"
    listed = section(first, "Entries by staff")
    expect listed.size == 2 and listed[0].starts_with("correction 3 (out-1 was available)")
  })
}

test "the margin reaches into the day before" {
  with_working_day(controlled_court, _ => {
    record_failure(["portal"], "00:00", "00:01")
    record_failure(["out-1", "out-2"], "-1:59:00", "-1:59:55")

    // The reading's first 59 s rest on a probe at 23:59:59, which is set aside.
    expect outcome(printed(show)) == "NOT REACHED, 86340 / 1 / 59"

    record("portal", [
      ("-6:00", "worked"),
      ("00:00", "failed"),
      ("00:00:05", "failed"),
      ("00:00:06", "failed"),
      ("00:01", "worked"),
    ])
    expect outcome(printed(preview)) == "NOT REACHED, 86340 / 55 / 5"
  })
}

test "controls change a day that was issued without them only if they're in its own rules" {
  with_working_day(database_court(), _ => {
    record_cut()
    write_file("data/statements/2026-03-10/statement.txt", early)
    next = RuleSet { ..controlled_rules, since: "2026-03-11" }
    restart_with(database_court([database_rules, next]))
    expect staff(show) == CommandResult { stdout: early }

    for (court, found) in [
      (controlled_court, "UNDETERMINED, 86100 / 0 / 300"),
      (database_court(), "REACHED, 86100 / 300 / 0"),
    ] {
      restart_with(court)
      warning = staff(show).stderr
      expect warning.contains("needs an amendment") and not warning.contains("lost")
      expect outcome(printed(amend)) == found
    }
  })
}

test "a control doesn't hold where its margin is before the first instant" {
  day = Span { from: 0, until: 4 }
  ruled = config.parse(with_margin(2).json(), tzdata.load, Moment.epoch()).rules[0]
  around = Around {
    failures: Map.of_pairs([("db-a", List.filled_by(4, from => Span { from, until: from + 1 }))]),
    reach: day.widened(2),
    states: Map.of_pairs([("switch", List.filled(6, State.available))]),
  }

  expect applied(List.filled(4, State.unavailable), "db-a", ruled, around, day)
    == [:unobserved, :unobserved, :unavailable, :unavailable]
}

test "a statement waits for the margin too" {
  (court, ready) = each((database_court(), 15), (controlled_court, 25))
  with_working_day(court, _ => {
    move_clock(18h + 1m + Duration.from_seconds(ready - 2))
    expect refused("statement 2027-03-01").contains("until 2027-03-02 00:01:{ready}-03:00")
    wait(1s)
    expect printed("statement 2027-03-01").contains("Issued 2027-03-02 00:01:{ready}-03:00")
  })
}

test "an amendment waits for a margin that was added since the statement" {
  with_working_day(database_court(), _ => {
    move_clock(18h + 2m)
    _ = printed("statement 2027-03-01")
    restart_with(with_margin(600))
    expect refused("amend 2027-03-01 --reason controls").contains("until 2027-03-02 00:11:15-03:00")
    move_clock(10m)
    expect printed("amend 2027-03-01 --reason controls").starts_with("AMENDMENT 1 TO")
  })
}
