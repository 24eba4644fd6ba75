// Maintenance that's declared while the recorder's clock is wrong, or with little notice.
import sim
import server/scenarios { main_host, move_clock, run_command, wait }
import ./journal { Journal }
import ./readings { Reading }
import ./timelines { Span }
import ./support/courts { Court, RuleSet, court_with_notice }
import ./support/march_10 { preview }
import ./support/recorder {
  configure, printed, refused, set_clock, staff, start_recorder, with_court,
}
import ./support/two_hour_outage { restore_readings, with_two_hour_outage }

with scenarios

// From the simulated clock's start to 06:00 on the day.
const back_to_the_day = -24h * 356

fn maintenance(from: Str, until: Str) -> Text {
  "maintenance --from {from} --until {until} --reason upgrade"
}

test "with the clock set back, maintenance doesn't excuse an outage that was recorded" {
  with_two_hour_outage(court_with_notice(0), _ => {
    move_clock(back_to_the_day - 24h)
    expect refused(maintenance("2026-03-10T10:00", "2026-03-10T12:00")).contains("check the clock")
    expect printed("entries") == "Entries by staff\n  None.\n"
    expect printed(preview).contains("Threshold: REACHED")

    expect printed(maintenance("2026-03-11T10:00", "2026-03-11T12:00"))
      .contains("declared 2026-03-09 06:00:01")
  })
}

// A few seconds around a midnight in UTC, where the journal's files change.
const origin = 1_805_155_196
type Second = Int where 0 <= it <= 7
type Few = Int where 1 <= it <= 3
data Stretch { from: Second, length: Few }
data Probed { stretch: Stretch, works: Bool, is_retired: Bool }
type Probes = List<Probed> where it.size <= 3

fn Stretch.span(self) -> Span {
  Span { from: origin + @from, until: origin + @from + @length }
}

fn Stretch.has(self, second: Int) -> Bool { @from <= second < @from + @length }
fn at(instant: Int) -> Text { "{Moment.from_seconds(instant)}" }

test "maintenance is refused just if one of its seconds has a reading and is later than the clock" (
  probes: Probes,
  clock: Second,
  declared: Stretch,
  is_excusing: Bool,
) {
  with_two_hour_outage(if is_excusing { court_with_notice(0) } else { Court {} }, _ => {
    main_host()
      .run_function(
        () => {
          for probed in probes {
            seen = Reading { span: probed.stretch.span(), works: probed.works }
            Journal.open("data")
              .add(if probed.is_retired { "mainframe" } else { "portal" }, seen, "")
          }
        } catch e {
          panic("{e}")
        }
      )

    // The clock only moves by whole milliseconds, so this aims at the middle of the second.
    set_clock(Moment.from_seconds(origin + clock) + 500ms)
    result = staff(maintenance(at(declared.span().from), at(declared.span().until)))

    var is_probed = false
    for second in clock + 1..declared.from + declared.length {
      if declared.has(second) and probes.any(probed => probed.stretch.has(second)) {
        is_probed = true
      }
    }

    expect result.exit_code == Int(is_probed) and result.stderr.contains("clock") == is_probed
    expect printed("entries").contains("None.") == is_probed
  })
}

// A declaration takes fewer file operations than this.
const last_operation = 70

test "with a right clock, maintenance that has begun is accepted, even if a probe comes meanwhile" {
  with_two_hour_outage(court_with_notice(0), _ => {
    operation = each(1..=last_operation)
    (result, paused) = sim.pause_at_file_operation(
      operation,
      5s,
      () => staff(maintenance("2027-03-01T05:00", "2027-03-01T07:00")),
      _ => {
        wait(2s)
        add_reading_of_now()
      },
    )

    if operation == last_operation { expect paused is none }
    expect result.exit_code == 0 and printed("preview 2027-03-01").contains("not excused")
  })
}

test "if the clock is set back during a declaration, it still excuses nothing that was recorded" {
  with_two_hour_outage(court_with_notice(0), _ => {
    _ = sim.pause_at_file_operation(
      each(1..=last_operation),
      1s,
      () => staff(maintenance("2026-03-10T10:00", "2026-03-10T12:00")),
      _ => move_clock(back_to_the_day),
    )

    expect printed(preview).contains("Threshold: REACHED")
  })
}

fn add_reading_of_now() {
  main_host().run_function(() => {
    now = Clock.now().seconds()
    seen = Reading { span: Span { from: now, until: now + 1 }, works: true }
    Journal.open("data").add("portal", seen, "") catch e { panic("{e}") }
  })
}

test "rules that excuse maintenance have to state its notice" {
  with_two_hour_outage(recorder => {
    recorder.signal(:kill)
    configure(Court { rules: [RuleSet { excuses_maintenance: true }] })
    checked = run_command("check court.json")
    expect checked.exit_code == 1 and checked.stderr.contains("notice_seconds")
    again = start_recorder()
    expect again.exit_code() == 1 and again.stderr().contains("notice_seconds")
  })
}

test "a minute's notice stops the count only if the court asks for no more" {
  (notice_seconds, verdict, seconds) = each((0, "NOT REACHED", 3540), (86_400, "REACHED", 7200))
  with_court(court_with_notice(notice_seconds), _ => {
    move_clock(back_to_the_day + 4h + 58m)
    expect printed(maintenance("2026-03-10T10:59", "2026-03-10T12:00"))
      .contains("declared 2026-03-10 10:58")

    restore_readings()
    text = printed(preview)
    expect text.contains("Threshold: {verdict}\n") and text.contains("counted {seconds} s")
  })
}
