import tasks
import server/scenarios { move_clock, power_loss, read_file, wait, write_file }
import ./scenes {
  court_config, printed, record_outage, refused, skip_to_next_day, staff, start_recorder,
  with_recorder,
}

with scenarios

const statement_file = "data/statements/2027-03-01/statement.txt"

test "a statement waits until its day is over and its last probes are in" {
  with_recorder(_ => {
    expect refused("statement 2027-03-01").contains("until 2027-03-02 00:02:15-03:00")
    move_clock(18h + 2m)
    expect refused("statement 2027-03-01").contains("can't be issued")
    wait(15s)
    statement = printed("statement 2027-03-01")
    expect statement.starts_with(
      "STATEMENT OF FILING AVAILABILITY FOR 2027-03-01\n  Issued 2027-03-02"
    )
    expect read_file(statement_file) == statement
  })
}

test "a day that nobody watched has no outage, and no verdict" {
  with_recorder(_ => {
    statement = printed("statement 2027-02-27")
    expect statement.contains("Unobserved: 86400 s") and statement.contains("Outages\n  None.")
    expect statement.contains("Threshold: UNDETERMINED")
  })
}

test "a statement outlasts a power cut and any change to the rules" {
  with_recorder(_ => {
    record_outage()
    skip_to_next_day()
    first = printed("statement 2027-03-01")
    expect first.contains("Threshold: REACHED")
    expect staff("statement 2027-03-01") == scenarios.CommandResult { stdout: first }

    (was, now, warning) = each(
      ("180", "3600", "needs an amendment"),
      ("2027-02-01", "2027-03-02", "couldn't be compared"),
    )
    power_loss()
    write_file("court.json", court_config.replace(was, now))
    _ = start_recorder()
    again = staff("statement 2027-03-01")
    expect again.exit_code == 0 and again.stdout == first and again.stderr.contains(warning)
  })
}

test "an edited statement is neither shown nor issued afresh" {
  with_recorder(_ => {
    skip_to_next_day()
    edited = printed("statement 2027-03-01").replace("UNDETERMINED", "REACHED")
    write_file(statement_file, edited)
    expect refused("statement 2027-03-01").contains("damaged or edited")
    expect read_file(statement_file) == edited
  })
}

test "staff who ask at the same time get the same statement" {
  with_recorder(_ => {
    skip_to_next_day()
    copies = simulate(only: [], () => tasks.map_index(3, _ => printed("statement 2027-03-01")))
    expect copies.all(text => read_file(statement_file) == text)
  })
}

test "whatever fails, a statement that someone has seen never changes" {
  with_recorder(_ => {
    skip_to_next_day()
    first = simulate(() => staff("statement 2027-03-01"))

    // If the recorder is still running, this one just exits.
    _ = start_recorder()
    second = printed("statement 2027-03-01")
    expect first.exit_code != 0 or first.stdout == second

    power_loss()
    _ = start_recorder()
    expect printed("statement 2027-03-01") == second
  })
}
