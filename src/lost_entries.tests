// A ledger that has lost entries along with its seals, so that it looks sound.
import io
import random
import server/scenarios { CommandResult, main_host, power_loss, wait, write_file }
import ./support/courts { Court }
import ./support/disk { contents_of, lose }
import ./support/documents { corrected_title, outcome }
import ./support/march_10 { amend, correct, record_working, show }
import ./support/recorder { configure, printed, refused, staff, start_recorder, with_court }

with scenarios

fn enter_outage() { correct("portal unavailable", "10T10:00", "10T12:00") }

// The paths and contents of the ledger and its seals.
type Backup = List<(Text, List<u8>)>

fn back_up() -> Backup {
  ledger = scenarios.read_file_bytes("data/ledger.json") else return []
  var files: Backup = [("data/ledger.json", ledger)]
  for (name, seal) in contents_of("data/ledger-seals") else [] {
    files.push(("data/ledger-seals/{name}", seal))
  }

  files
}

fn restart_from(backup: Backup) {
  power_loss()
  main_host()
    .run_function(
      () => {
        io.remove("data/ledger.json")
        io.remove_tree("data/ledger-seals")
      } catch e {
        panic("{e}")
      }
    )

  for (path, contents) in backup { write_file(path, contents) }
  _ = start_recorder()
}

// `issued` is all of the day's documents so far.
fn expect_loss(issued: Str) {
  shown = staff(show)
  expect shown.exit_code == 0 and shown.stdout == issued and not shown.stderr.contains("amend")
  expect shown.stderr.contains("lost") and shown.stderr.contains("restore the ledger")
  expect refused(amend).contains("restore the ledger")
}

test "a lost ledger doesn't amend an outage away" {
  with_court(Court {}, _ => {
    record_working(["portal"])
    ninth = printed("statement 2026-03-09")
    enter_outage()
    statement = printed(show)
    expect outcome(statement, corrected_title) == "REACHED, 79200 / 7200 / 0"

    backup = back_up()
    restart_from([])
    expect_loss(statement)
    enter_outage()
    expect_loss(statement)
    expect staff("statement 2026-03-09") == CommandResult { stdout: ninth }

    restart_from(backup)
    expect staff(show) == CommandResult { stdout: statement }
    _ = printed("withdraw 1 --reason mistake")
    first = printed(amend)
    expect outcome(first) == "NOT REACHED, 86400 / 0 / 0"

    restart_from(backup)
    expect_loss("{statement}\n{first}")
  })
}

test "a loss of both readings and entries names both" {
  with_court(Court {}, _ => {
    record_working(["portal"])
    enter_outage()
    statement = printed(show)
    lose("data/readings/2026-03-10/portal.log")
    restart_from([])
    expect_loss(statement)
    expect refused(amend).contains("portal.log")
  })
}

// The program issued these before it looked for lost entries.
const early_statement: Str = embed "golden/statement.txt"
const early_amendment: Str = embed "golden/amendment-1.txt"

test "an earlier version's document is guarded too" {
  with_court(Court {}, _ => {
    write_file("data/statements/2024-05-01/statement.txt", early_statement)
    write_file("data/statements/2024-05-01/amendment-1.txt", early_amendment)
    expect refused("amend 2024-05-01 --reason advised")
      .contains("records of correction 1 (portal was unavailable) have been lost")
  })
}

// What staff do to the ledger. A declaration is for the 10th or else the 12th.
type Number = Int where 1 <= it <= 3
type Act = declare(is_maintenance: Bool, is_of_day: Bool) | end(Number) | withdraw(Number)

fn draw_act(edit rng: random.Rng) -> Act {
  match rng.below(4) {
    0 => :end(1 + rng.below(2))
    1 => :withdraw(1 + rng.below(3))
    else => :declare(rng.below(3) > 0, rng.below(3) > 0)
  }
}

// Carries it out, unless it's refused, and returns whether that changed an entry of the 10th.
fn Act.perform(self) -> Bool {
  wait(1s)
  before = printed("entries")
  request = match self {
    :declare(is_maintenance, is_of_day) => {
      date = if is_of_day { "2026-03-10" } else { "2026-03-12" }
      what = if is_maintenance { "maintenance" } else { "correct portal unavailable" }
      "{what} --from {date}T10:00Z --until {date}T12:00Z"
    }
    :end(number) => "end {number} --at 2026-03-10T11:00Z"
    :withdraw(number) => "withdraw {number}"
  }

  receipt = staff("{request} --reason log").stdout
  receipt.contains("2026-03-10") and printed("entries") != before
}

test "a day can be amended just if all that its latest document lists is still in the ledger" (
  seed: u64,
) {
  var rng = random.new(seed)
  acts = [Act.declare(true, true)] + List.filled_by(5, _ => draw_act(edit rng))
  (issued_after, kept) = (rng.below(acts.size), rng.below(acts.size + 1))
  (is_redone, is_zone_changed) = (rng.below(2) == 0, rng.below(2) == 0)

  with_court(Court {}, _ => {
    var backups: List<Backup> = [[]], statement = "", is_lost = false
    for i, act in acts {
      if act.perform() and kept <= i <= issued_after { is_lost = true }
      backups.push(back_up())
      if i == issued_after { statement = printed(show) }
    }

    if is_zone_changed { configure(Court { time_zone: "UTC" }) }

    restart_from(backups[kept])
    if is_redone {
      for act in acts[kept..] { _ = act.perform() }
    }

    enter_outage()
    if is_lost {
      expect_loss(statement)
      restart_from(backups[acts.size])
      enter_outage()
    }

    expect staff(show).stderr.contains("needs an amendment")
    expect printed(amend).starts_with("AMENDMENT 1 TO")
  })
}
