import io
import sim
import server/scenarios { CommandResult, main_host, power_loss, read_file, write_file }
import ./support/courts {
  Court, RuleSet, controlled_court, controlled_rules, database_court, database_rules,
}
import ./support/disk { contents_of, lose }
import ./support/documents { outcome }
import ./support/journal_lines { damaged }
import ./support/march_10 { amend, correct, record, record_failure, show, with_working_day }
import ./support/recorder { configure, printed, refused, restart_with, staff, start_recorder }
import ./support/two_hour_outage {
  afternoon, evening, first_file, lean_court, morning, outage, reading, restore_readings,
  second_file, with_two_hour_outage,
}

with scenarios

// `issued` is all of the day's documents so far.
fn expect_loss_of(file: Str, issued: Str) {
  refusal = refused(amend)
  expect refusal.contains(file) and refusal.contains("restore")

  shown = staff(show)
  expect shown.exit_code == 0 and shown.stdout == issued
  expect shown.stderr.contains("lost") and shown.stderr.contains(file)
  expect not shown.stderr.contains("amend")
}

test "lost readings don't amend an outage away" {
  with_two_hour_outage(_ => {
    statement = printed(show)
    expect statement.contains("Threshold: REACHED\n  Available: 79200 s")

    loss = each("file", "line", "digit", "second file")
    match loss {
      "file" => lose(first_file)
      "line" => write_file(first_file, morning + afternoon)
      "digit" => {
        ending_early = outage.replace("T15:00:00Z failed", "T14:00:00Z failed")
        write_file(first_file, morning + ending_early + afternoon)
      }
      else => lose(second_file)
    }

    power_loss()
    _ = start_recorder()
    expect_loss_of(if loss == "second file" { second_file } else { first_file }, statement)
  })
}

// No rule names this component, but a later edit of the day's rules could.
const spare_file = "data/readings/2026-03-10/spare.log"

data Sample { file: Text, line: Text, is_of_day: Bool = true }

const samples: List<Sample> = [
  Sample { file: first_file, line: reading("-2:00", "00:00", "failed"), is_of_day: false },
  Sample { file: first_file, line: reading("-1:00", "01:00", "failed") },
  Sample { file: first_file, line: outage },
  // The outage covers this one, so the findings don't show its loss.
  Sample { file: first_file, line: reading("10:00", "11:00", "failed") },
  Sample { file: second_file, line: evening },
  Sample { file: second_file, line: reading("24:00", "25:00", "failed"), is_of_day: false },
  Sample { file: spare_file, line: reading("10:00", "12:00", "failed", "spare") },
]

type Condition = sound | absent | damaged

fn write_samples(conditions: [Condition], is_reversed: Bool) {
  for file in [first_file, second_file, spare_file] {
    var lines = List<Text>()
    for i, sample in samples {
      if sample.file != file or conditions[i] is :absent { continue }
      lines.push(if conditions[i] is :sound { sample.line } else { damaged(sample.line) })
    }

    if is_reversed { lines.reverse() }
    if lines.is_empty() { remove(file) } else { write_file(file, lines.join("")) }
  }
}

fn remove(file: Str) {
  if read_file(file) is not none { scenarios.remove_file(file) }
}

test "a day can be amended just if each reading that it had when last issued is still there" (
  then: [Condition; 7],
  now: [Condition; 7],
  is_reversed: Bool,
  is_amended: Bool,
) {
  with_two_hour_outage(_ => {
    var documents = List<Text>()
    if is_amended {
      write_samples(List.filled(7, Condition.absent), false)
      documents.push(printed(show))
      correct("portal unavailable", "10T14:00", "10T14:10")
    }

    write_samples(then, false)
    documents.push(printed(if is_amended { amend } else { show }))
    write_samples(now, is_reversed)
    correct("portal unavailable", "10T15:00", "10T15:10")

    var lost = Set<Text>()
    for i, sample in samples {
      if sample.is_of_day and then[i] is :sound and now[i] is not :sound { lost.add(sample.file) }
    }

    for file in lost { expect_loss_of(file, documents.join("\n")) }
    if not lost.is_empty() {
      expect refused(amend).count(".log") == lost.size
      write_samples(then, is_reversed)
    }

    expect staff(show).stderr.contains("needs an amendment")
    expect printed(amend).starts_with("AMENDMENT {documents.size} TO")
  })
}

test "whatever fails as a document is issued, it's either absent or guards its readings" {
  with_two_hour_outage(_ => {
    request = each(show, amend)
    var earlier = ""
    if request == amend {
      write_file(first_file, morning + afternoon)
      earlier = printed(show)
      restore_readings()
    }

    first = simulate(() => staff(request))
    power_loss()
    _ = start_recorder()
    write_file(first_file, morning + afternoon)
    correct("portal unavailable", "10T14:00", "10T14:30")

    issued = printed(show)
    expect issued.starts_with(earlier) and (first.exit_code != 0 or issued.ends_with(first.stdout))
    if issued.contains("Unavailable: 7200 s") {
      expect_loss_of(first_file, issued)
    } else {
      expect not staff(show).stderr.contains("lost")
    }
  })
}

test "a correction is accepted while readings are lost, and issued once they're restored" {
  with_two_hour_outage(_ => {
    statement = printed(show)
    lose(first_file)
    correct("portal unavailable", "10T14:00", "10T14:30")
    expect_loss_of(first_file, statement)

    restore_readings()
    expect staff(show).stderr.contains("needs an amendment")
    first = printed(amend)
    expect first.starts_with("AMENDMENT 1 TO") and first.contains("Unavailable: 9000 s")

    lose(first_file)
    expect_loss_of(first_file, "{statement}\n{first}")
  })
}

test "readings that are added later are no loss" {
  with_two_hour_outage(_ => {
    write_file(first_file, morning + afternoon)
    statement = printed(show)
    expect statement.contains("UNDETERMINED") and statement.contains("Unobserved: 7200 s")

    restore_readings()
    write_file(second_file, evening + reading("24:00", "30:00", "worked"))
    warning = staff(show).stderr
    expect warning.contains("needs an amendment") and not warning.contains("lost")
    first = printed(amend)
    expect first.contains("Threshold: REACHED") and first.contains("Unavailable: 7200 s")
  })
}

// The program issued this for the day before it kept inventories.
const early: Str = embed "golden/before-inventories.txt"

test "a day whose latest document has no inventory can be amended, and then has one" {
  with_two_hour_outage(_ => {
    write_file("data/statements/2026-03-10/statement.txt", early)
    expect staff(show) == CommandResult { stdout: early }

    lose(first_file)
    expect staff(show).stderr.contains("needs an amendment")
    first = printed(amend)
    lose(second_file)
    expect_loss_of(second_file, "{early}\n{first}")
  })
}

test "an inventory that's lost or damaged doesn't let a loss of readings through" {
  with_two_hour_outage(_ => {
    statement = printed(show)
    some([(name, saved)]) = contents_of("data/inventories/2026-03-10") else panic("one was kept")
    file: Path = "data/inventories/2026-03-10/{name}"
    is_damaged = each(false, true)
    if is_damaged { write_file("{file.display()}", saved + [0]) } else { lose(file) }
    lose("data/register/2026-03-10/statement.seal")
    lose(first_file)
    correct("portal unavailable", "10T14:00", "10T14:30")
    expect_loss_of(name, statement)

    // Readings that are just as they were need no list.
    restore_readings()
    if is_damaged {
      expect refused(amend).contains("remove it")
      lose(file)
    }

    expect printed(amend).contains("Unavailable: 9000 s")
    expect scenarios.read_file_bytes("{file.display()}") == saved
  })
}

test "a change of time zone is no loss, and hides none" {
  with_two_hour_outage(recorder => {
    statement = printed(show)
    recorder.signal(:kill)
    configure(Court { ..lean_court, time_zone: "UTC" })
    _ = start_recorder()

    lose(second_file)
    expect_loss_of(second_file, statement)
    restore_readings()
    expect printed(amend).contains("2026-03-10 in UTC")
  })
}

test "a power cut can't take back a reading that a document rests on" {
  with_two_hour_outage(_ => {
    line = reading("10:00", "12:00", "failed", "spare")
    main_host()
      .run_function(() => io.save(spare_file, line, durable: false) catch e { panic("{e}") })
    statement = printed(show)
    power_loss()
    _ = start_recorder()
    expect staff(show) == CommandResult { stdout: statement }
  })
}

// An amendment takes fewer file operations than this.
const last_operation = 160

test "an amendment has the outage, whenever in its making the readings are lost or restored" {
  with_two_hour_outage(_ => {
    _ = printed(show)
    correct("portal unavailable", "10T14:00", "10T14:30")
    starts_lost = each(false, true)
    if starts_lost { write_file(first_file, morning + afternoon) }

    operation = each(1..=last_operation)
    (result, changed) = sim.pause_at_file_operation(
      operation,
      1s,
      () => staff(amend),
      _ => {
        if starts_lost { restore_readings() } else { write_file(first_file, morning + afternoon) }
      },
    )

    if operation == last_operation {
      expect changed is none and result.exit_code == Int(starts_lost)
    }

    expect result.exit_code == 1 or result.stdout.contains("Unavailable: 9000 s")
  })
}

// Gives a component a reading for each margin, and one just past each. The one that starts at
// `lost` is left out.
fn record_margins(component: Str, lost: Str = "") {
  starts = ["-6:00", "-1:59:40", "-1:59:50", "00:00", "24:00", "24:00:10", "24:00:20"]
  record(component, starts.map(start => (start, if start == lost { "" } else { "worked" })))
}

test "a document rests on its controls' readings in the margin, and on no others there" {
  with_working_day(controlled_court, _ => {
    record_failure(["portal"], "23:59:55", "24:00")
    component = each("out-1", "db-a")
    record_margins(component)
    statement = printed(show)
    expect statement.contains("Threshold: REACHED\n  Available: 86395 s")

    lost = each("-1:59:40", "-1:59:50", "24:00", "24:00:10")
    record_margins(component, lost)
    restart_with(controlled_court)
    match (component, lost) {
      ("out-1", "-1:59:50") => expect_loss_of("readings/2026-03-10/out-1.log", statement)
      ("out-1", "24:00") => expect_loss_of("readings/2026-03-11/out-1.log", statement)
      else => expect staff(show) == CommandResult { stdout: statement }
    }
  })
}

test "a change of controls is no loss, and hides none" {
  with_working_day(controlled_court, _ => {
    record_margins("out-1")
    statement = printed(show)
    correct("portal unavailable", "10T14:00", "10T14:30")

    without_out_1 = `{"portal": {"any": ["switch", "out-2"]}, "db-b": "switch", "db-a": "switch"}`
    rules = each(
      database_rules,
      RuleSet { ..controlled_rules, margin_seconds: 0 },
      RuleSet { ..controlled_rules, margin_seconds: 15 },
      RuleSet { ..controlled_rules, controls: without_out_1 },
    )
    restart_with(database_court([rules]))
    record_margins("out-1", lost: "24:00")
    expect_loss_of("readings/2026-03-11/out-1.log", statement)

    record_margins("out-1")
    expect staff(show).stderr.contains("needs an amendment")
    expect printed(amend).starts_with("AMENDMENT 1 TO")
  })
}

test "a margin's readings are kept from loss when their file has none of the day's" {
  with_working_day(Court { ..controlled_court, time_zone: "UTC" }, _ => {
    statement = printed(show)
    lose("data/readings/2026-03-11/portal.log")
    expect staff(show) == CommandResult { stdout: statement }

    lose("data/readings/2026-03-11/out-1.log")
    expect_loss_of("readings/2026-03-11/out-1.log", statement)
    restart_with(Court { ..database_court(), time_zone: "UTC" })
    expect_loss_of("readings/2026-03-11/out-1.log", statement)
  })
}

test "with its controls taken out, an amendment has the outage, whenever its reading is restored" {
  with_working_day(controlled_court, _ => {
    record_failure(["portal"], "10:00", "12:00")
    _ = printed(show)
    restart_with(database_court())
    correct("portal unavailable", "10T14:00", "10T14:30")
    record_failure(["portal"], "10:00", "12:00", answer: "")

    operation = each(1..=last_operation)
    (result, changed) = sim.pause_at_file_operation(
      operation,
      1s,
      () => staff(amend),
      _ => { record_failure(["portal"], "10:00", "12:00") },
    )

    if operation == last_operation { expect changed is none and result.exit_code == 1 }
    expect result.exit_code == 1 or result.stdout.contains("Unavailable: 9000 s")
  })
}

// The statement is printed as it was issued and an amendment is refused, both because of this.
fn expect_stopped_by(problem: Str, statement: Str) {
  shown = staff(show)
  expect shown.exit_code == 0 and shown.stdout == statement
  expect shown.stderr.contains("couldn't be compared with the records")
  expect shown.stderr.contains(problem) and refused(amend).contains(problem)
}

test "lost readings are reported in place of a damaged ledger" {
  with_two_hour_outage(Court {}, _ => {
    correct("portal unavailable", "10T10:00", "10T12:00")
    statement = printed(show)
    write_file("data/ledger.json", "\{")
    expect_stopped_by(`ledger.json" is damaged`, statement)

    lose(first_file)
    expect_loss_of(first_file, statement)
    expect not staff(show).stderr.contains("ledger") and not refused(amend).contains("ledger")
  })
}

test "lost readings are reported even for a day that no longer has rules" {
  with_two_hour_outage(Court {}, _ => {
    correct("portal unavailable", "10T10:00", "10T12:00")
    statement = printed(show)
    restart_with(Court { rules: [RuleSet { since: "2026-03-11" }] })
    expect_stopped_by("the court had no rules in force", statement)

    lose(first_file)
    expect_loss_of(first_file, statement)
    expect not staff(show).stderr.contains("rules") and not refused(amend).contains("rules")
    expect refused("preview 2019-01-01").contains("no rules in force")
    expect refused("preview 1969-12-30").contains("out of range")
  })
}

test "a reading that's damaged before its day is issued is only logged, and can be put back" {
  with_two_hour_outage(Court {}, recorder => {
    with_damage = morning + damaged(outage) + afternoon
    write_file(first_file, with_damage)
    issued = staff(show)
    expect issued.exit_code == 0 and issued.stderr == ""
    expect outcome(issued.stdout) == "UNDETERMINED, 79200 / 0 / 7200"
    expect recorder.stderr().contains("skipped 1 damaged line")

    write_file(first_file, with_damage + morning + outage + afternoon)
    warning = staff(show).stderr
    expect warning.contains("needs an amendment") and not warning.contains("lost")
    first = printed(amend)
    expect first.starts_with("AMENDMENT 1 TO") and outcome(first) == "REACHED, 79200 / 7200 / 0"
  })
}
