// The line of a heading that says how far apart the probes were.
import server/scenarios { CommandResult, write_file }
import ./support/courts { Court, court_with_margin, database_court }
import ./support/documents { spacing_line }
import ./support/journal_lines { write_readings }
import ./support/march_10 {
  amend, correct, moment, preview, record, record_cut, show, with_working_day,
}
import ./support/probe_runs { Probe, every_30s, record_probes, record_two_cuts }
import ./support/recorder { printed, refused, staff, with_court }

with scenarios

const controlled = court_with_margin(10)

fn end_of_heading(text: Str) -> Text {
  text.cut_text("\n\n").0.lines().last() else panic("it has a heading")
}

test "a preview, a statement and its amendments say how far apart the probes were" {
  // The interval that's set now has no part in it.
  with_court(Court { ..controlled, interval_seconds: each(30, 5), timeout_seconds: 5 }, _ => {
    record_two_cuts()
    write_readings("spare", [(moment("10:00"), moment("10:10"), "worked")])
    expect printed(preview).starts_with("""
      PREVIEW, NOT AN ISSUED STATEMENT
        Probes were up to 30 s apart. A shorter outage, or a shorter recovery, may have gone unseen.

      Day
      """)

    var documents: List<Text> = [printed(show)]
    for state in ["unavailable", "unobserved"] {
      correct("portal {state}", "10T10:00", "10T11:00")
      documents.push(printed(amend))
    }

    expect documents.all(text => end_of_heading(text) == spacing_line(30))
    expect staff(show) == CommandResult { stdout: documents.join("\n") }
  })
}

// The probes from this time on come 15 s later.
fn delayed_from(clock: Str) -> List<Probe> {
  every_30s([]).map(probe => {
    if probe.began < moment(clock) { probe } else { Probe { ..probe, began: probe.began + 15s } }
  })
}

test "it's the whole of the longest reading that overlaps the day, even a control's" {
  with_court(controlled, _ => {
    record_two_cuts()
    (clock, seconds) =
      each(("12:00", 45), ("00:00", 45), ("24:00", 45), ("-1:59:30", 30), ("24:00:30", 30))
    record_probes(each("portal", "outside"), delayed_from(clock))
    expect end_of_heading(printed(each(show, preview))) == spacing_line(seconds)
  })
}

test "a day with no readings of what its rules name has no such line" {
  with_court(Court {}, _ => {
    if each(false, true) { record("outside", [("-6:00", "worked")]) }
    expect not printed(each(show, preview)).contains("Probes were")
  })
}

// The program issued this before there was such a line.
const early: Str = embed "golden/before-controls.txt"

test "a statement from before the line needs no amendment for it" {
  with_working_day(database_court(), _ => {
    record_cut()
    write_file("data/statements/2026-03-10/statement.txt", early)
    expect staff(show) == CommandResult { stdout: early }
    expect refused(amend).contains("haven't changed")
  })
}
