import sim
import sockets
import tasks
import server/scenarios { move_clock, power_loss, read_file, wait, write_file }
import ./support/courts { Court, Limit, RuleSet, live_court, live_rules, over_an_hour }
import ./support/disk { lose, move }
import ./support/recorder {
  configure, period, printed, record_outage, refused, skip_to_next_day, staff, start_recorder,
  with_recorder,
}

with scenarios

const statement_file = "data/statements/2027-03-01/statement.txt"

// Issuing a statement takes fewer file operations than this.
const last_operation = 100

test "a statement waits until its day is over and its last probes are in" {
  with_recorder(_ => {
    expect refused("statement 2027-03-01").contains("until 2027-03-02 00:02:15-03:00")
    move_clock(18h + 2m)
    expect refused("statement 2027-03-01").contains("can't be issued")
    wait(15s)
    statement = printed("statement 2027-03-01")
    expect statement.starts_with(
      "STATEMENT OF FILING AVAILABILITY FOR 2027-03-01\n  Issued 2027-03-02"
    )
    expect read_file(statement_file) == statement
  })
}

test "an outage that crosses midnight is shared between its two days" {
  with_recorder(_ => {
    move_clock(17h + 57m + 30s)
    record_outage()
    expect printed("statement 2027-03-01")
      .contains("Outages\n  2027-03-01 23:58:30-03:00 to 2027-03-02 00:00:00-03:00, 90 s")
    expect printed("preview 2027-03-02")
      .contains("Outages\n  2027-03-02 00:00:00-03:00 to 2027-03-02 00:01:31-03:00, 91 s")
  })
}

test "a day that nobody watched has no outage, and no verdict" {
  with_recorder(_ => {
    statement = printed("statement 2027-02-27")
    expect statement.contains("Unobserved: 86400 s") and statement.contains("Outages\n  None.")
    expect statement.contains("Threshold: UNDETERMINED")
  })
}

fn rules_reached_by(seconds: Int) -> RuleSet {
  RuleSet { ..live_rules, thresholds: [Limit { ..over_an_hour, seconds }] }
}

test "a statement outlasts a power cut and any change to the rules" {
  with_recorder(_ => {
    record_outage()
    skip_to_next_day()
    first = printed("statement 2027-03-01")
    expect first.contains("Threshold: REACHED")
    expect staff("statement 2027-03-01") == scenarios.CommandResult { stdout: first }

    (rules, warning) = each(
      (rules_reached_by(3600), "needs an amendment"),
      (RuleSet { ..live_rules, since: "2027-03-02" }, "couldn't be compared"),
    )
    power_loss()
    configure(Court { ..live_court, rules: [rules] })
    _ = start_recorder()
    again = staff("statement 2027-03-01")
    expect again.exit_code == 0 and again.stdout == first and again.stderr.contains(warning)
  })
}

test "new rules leave an earlier day's findings alone" {
  with_recorder(_ => {
    record_outage()
    skip_to_next_day()
    first = printed("statement 2027-03-01")

    later = RuleSet {
      since: "2027-03-02",
      services: `{"records": "db-a"}`,
      thresholds: [Limit { from: "00:00", until: "24:00", seconds: 7200 }],
    }

    power_loss()
    configure(Court { ..live_court, rules: [live_rules, later] })
    _ = start_recorder()
    expect staff("statement 2027-03-01") == scenarios.CommandResult { stdout: first }
    expect printed("preview 2027-03-02").contains("Definition in force since 2027-03-02")
  })
}

// The output of a command whose caller is this user, as the kernel reports it.
fn printed_for(user: Int, arguments: Str) -> Text {
  Sockets.peer_credentials.answer_next(:known(sockets.Credentials { process: 1, user, group: 0 }))
  printed(arguments)
}

test "documents and entries say who asked for them, and when" {
  with_recorder(_ => {
    expect printed_for(1001, "statement 2027-02-27")
      .contains("Issued 2027-03-01 06:00:01-03:00 by user 1001\n")
    wait(1s)
    _ = printed_for(
      1002,
      "maintenance --from 2027-02-27T10:00 --until 2027-02-27T11:00 --reason late",
    )
    wait(1s)
    _ = printed_for(1003, "withdraw 1 --reason mistake")
    wait(1s)
    amendment = printed_for(1004, "amend 2027-02-27 --reason noted")
    expect amendment.contains("declared 2027-03-01 06:00:02-03:00 by user 1002: late\n")
    expect amendment.contains("WITHDRAWN 2027-03-01 06:00:03-03:00 by user 1003: mistake\n")
    expect amendment.contains("Issued 2027-03-01 06:00:04-03:00 by user 1004\n")
  })
}

test "an edited statement is neither shown nor issued afresh" {
  with_recorder(_ => {
    skip_to_next_day()
    edited = printed("statement 2027-03-01").replace("UNDETERMINED", "REACHED")
    write_file(statement_file, edited)
    expect refused("statement 2027-03-01").contains("damaged or edited")
    expect read_file(statement_file) == edited
  })
}

test "a damaged register entry isn't blamed on the document" {
  with_recorder(_ => {
    _ = printed("statement 2027-02-27")
    entry = "data/register/2027-02-27/statement.seal"
    write_file(entry, "{read_file(entry) else panic("it was just saved")}x")
    refusal = refused("statement 2027-02-27")
    expect refusal.contains(entry) and refusal.contains("data/statements/2027-02-27/statement.txt")
    expect refusal.contains("either file may be wrong")
  })
}

test "another day's statement is neither shown nor amended" {
  with_recorder(_ => {
    skip_to_next_day()
    other = printed("statement 2027-02-27")
    own = printed("statement 2027-03-01")
    write_file(statement_file, other)
    expect refused("statement 2027-03-01").contains("another day's")
    expect refused("amend 2027-03-01 --reason advised").contains("another day's")

    write_file(statement_file, own)
    expect printed("statement 2027-03-01") == own
  })
}

test "staff who ask at the same time get the same statement" {
  with_recorder(_ => {
    skip_to_next_day()
    copies = simulate(only: [], () => tasks.map_index(3, _ => printed("statement 2027-03-01")))
    expect copies.all(text => read_file(statement_file) == text)
  })
}

test "whatever fails, a statement that someone has seen never changes" {
  with_recorder(_ => {
    skip_to_next_day()
    first = simulate(() => staff("statement 2027-03-01"))

    // If the recorder is still running, this one just exits.
    _ = start_recorder()
    second = printed("statement 2027-03-01")
    expect first.exit_code != 0 or first.stdout == second

    power_loss()
    _ = start_recorder()
    expect printed("statement 2027-03-01") == second
  })
}

test "a statement is durable even if an earlier try failed to sync its folders" {
  with_recorder(_ => {
    skip_to_next_day()
    faults = "error(Disk.sync_yielding, {each(1..=23)}, failed(other)), late_power_loss(after_failed_sync, 1)"
    _ = simulate(replay: faults, () => staff("statement 2027-03-01"))
    seen = printed("statement 2027-03-01")

    power_loss()
    _ = start_recorder()
    expect printed("statement 2027-03-01") == seen
  })
}

test "whatever fails, a statement that someone has seen isn't issued again once it's lost" {
  with_recorder(_ => {
    if simulate(() => staff("statement 2027-02-27")).exit_code != 0 {
      _ = start_recorder()
      _ = printed("statement 2027-02-27")
    }

    power_loss()
    lose("data/statements/2027-02-27/statement.txt")
    _ = start_recorder()
    expect refused("statement 2027-02-27").contains("was issued but is missing")
  })
}

// Issues the statement of a day with an outage, and then corrects the outage away.
fn issue_and_correct() -> Text {
  record_outage()
  skip_to_next_day()
  statement = printed("statement 2027-03-01")
  _ = printed("correct portal available {period("06:00", "06:05")}")
  statement
}

fn checksum_of(document: Str) -> Text { document.trim_end().last_bytes(64) }

test "corrections leave the statement alone, and appear as numbered amendments" {
  with_recorder(_ => {
    statement = issue_and_correct()
    stale = staff("statement 2027-03-01")
    expect stale.stdout == statement and stale.stderr.contains("needs an amendment")

    first = printed("amend 2027-03-01 --reason bad-probe")
    expect first.starts_with("AMENDMENT 1 TO") and first.contains("Reason: bad-probe")
    expect first.contains("original statement, whose SHA-256 is {checksum_of(statement)}")
    expect first.contains("Outages\n  None.")

    _ = printed("withdraw 1 --reason mistake")
    second = printed("amend 2027-03-01 --reason probe-was-right")
    expect second.starts_with("AMENDMENT 2 TO") and second.contains("Threshold: REACHED")
    expect second.contains("amendment 1, whose SHA-256 is {checksum_of(first)}")
    expect staff("statement 2027-03-01")
      == scenarios.CommandResult { stdout: "{statement}\n{first}\n{second}" }
  })
}

test "each change can be issued, even one that goes back to earlier findings" {
  with_recorder(recorder => {
    _ = printed("statement 2027-02-27")
    var running = recorder
    for i, seconds in [3600, 180, 3600, 180] {
      running.signal(:kill)
      configure(Court { ..live_court, rules: [rules_reached_by(seconds)] })
      running = start_recorder()
      amendment = printed("amend 2027-02-27 --reason rules")
      expect amendment.starts_with("AMENDMENT {i + 1} TO")
      expect amendment.contains("Thresholds\n  {seconds} s from")
    }
  })
}

test "a lost amendment's number isn't issued again" {
  with_recorder(_ => {
    statement = issue_and_correct()
    first = printed("amend 2027-03-01 --reason bad-probe")
    lose("data/statements/2027-03-01/amendment-1.txt")
    expect refused("amend 2027-03-01 --reason other").contains(`amendment-1.txt" was issued`)
    expect refused("statement 2027-03-01").contains(`amendment-1.txt" was issued`)

    write_file("data/statements/2027-03-01/amendment-1.txt", first)
    expect printed("statement 2027-03-01") == "{statement}\n{first}"
  })
}

test "a statement isn't issued again while the data folder has been moved away" {
  with_recorder(_ => {
    _ = printed("statement 2027-02-27")
    move("data", "elsewhere")
    wait(1m)
    expect refused("statement 2027-02-27").contains("moved or replaced")
    expect read_file("data/readings/2027-03-01/portal.log") is none
  })
}

test "only the folder that the recorder locked is used, and it's used again once it's back" {
  with_recorder(_ => {
    statement = printed("statement 2027-02-27")
    entries = printed("maintenance {period("07:00", "08:00")}")
    move("data", "elsewhere")

    // Nothing takes its place, or a folder with just this file in it.
    stand_in: Text? = each(none, "other", "lock")
    if stand_in is some(name) { write_file("data/{name}", "") }
    for request in [
      "preview 2027-03-01",
      "statement 2027-02-27",
      "amend 2027-02-27 --reason again",
      "maintenance {period("09:00", "10:00")}",
      "correct portal available {period("05:00", "06:00")}",
      "end 1 --at 2027-03-01T07:30 --reason done",
      "withdraw 1 --reason postponed",
      "entries",
    ] {
      expect refused(request).contains("moved or replaced")
    }

    expect read_file("data/ledger.json") is none
    expect read_file("data/statements/2027-02-27/statement.txt") is none
    if stand_in is not none { move("data", "stand-in") }
    move("elsewhere", "data")
    expect printed("statement 2027-02-27") == statement and printed("entries") == entries
  })
}

test "a statement that someone has seen is in the data folder, whenever that was moved" {
  with_recorder(_ => {
    operation = each(1..=last_operation)
    (first, moved) = sim.pause_at_file_operation(
      operation,
      1s,
      () => staff("statement 2027-02-27"),
      _ => move("data", "elsewhere"),
    )

    if operation == 1 { expect moved is not none }

    // So no operation was left out.
    if operation == last_operation { expect moved is none and first.exit_code == 0 }

    folder = if moved is none { "data" } else { "elsewhere" }
    expect first.exit_code != 0
      or read_file("{folder}/statements/2027-02-27/statement.txt") == first.stdout
  })
}

// These were issued by the program as it was before it had a register.
const early_statement: Str = embed "golden/statement.txt"
const early_amendment: Str = embed "golden/amendment-1.txt"

test "documents from before the register are protected once the recorder has started" {
  with_recorder(_ => {
    power_loss()
    write_file("data/statements/2024-04-30/statement.txt", "This day's damage stops no other.")
    write_file("data/statements/2024-05-01/statement.txt", early_statement)
    write_file("data/statements/2024-05-01/amendment-1.txt", early_amendment)
    expect start_recorder().stderr().contains("the documents of 2024-04-30 can't be used")

    lose("data/statements/2024-05-01/amendment-1.txt")
    expect refused("statement 2024-05-01").contains("was issued but is missing")
    write_file("data/statements/2024-05-01/amendment-1.txt", early_amendment)
    expect printed("statement 2024-05-01") == "{early_statement}\n{early_amendment}"
  })
}

test "an amendment needs a statement, and something to change" {
  with_recorder(_ => {
    expect refused("amend 2027-02-27 --reason none").contains("no statement to amend")
    _ = printed("statement 2027-02-27")
    _ = printed("correct portal unavailable {period("00:00", "01:00")}")
    expect refused("amend 2027-02-27 --reason none").contains("haven't changed")
  })
}

test "staff who amend at the same time issue one amendment" {
  with_recorder(_ => {
    statement = issue_and_correct()
    results =
      simulate(only: [], () => tasks.map_index(2, i => staff("amend 2027-03-01 --reason {i}")))
    expect results.count(result => result.exit_code == 0) == 1
    expect printed("statement 2027-03-01") == "{statement}\n{results[0].stdout}{results[1].stdout}"
  })
}

test "whatever fails, an amendment is issued once, and the statement stays as it was" {
  with_recorder(_ => {
    statement = issue_and_correct()
    first = simulate(() => staff("amend 2027-03-01 --reason first"))
    power_loss()
    _ = start_recorder()
    _ = staff("amend 2027-03-01 --reason retry")

    all = printed("statement 2027-03-01")
    expect all.starts_with(statement) and all.count("AMENDMENT") == 1
    expect first.exit_code != 0 or all.ends_with(first.stdout)
  })
}
