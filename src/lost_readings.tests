import server/scenarios { CommandResult, power_loss, read_file, write_file }
import ./scenes { lose, printed, refused, staff, start_recorder }
import ./the_day { afternoon, first_file, morning, outage, second_file, with_the_day }

with scenarios

const show = "statement 2026-03-10"
const amend = "amend 2026-03-10 --reason advised"

// `issued` is all of the day's documents so far.
fn expect_loss_of(file: Str, issued: Str) {
  refusal = refused(amend)
  expect refusal.contains(file) and refusal.contains("restore")

  shown = staff(show)
  expect shown.exit_code == 0 and shown.stdout == issued
  expect shown.stderr.contains("lost") and shown.stderr.contains(file)
  expect not shown.stderr.contains("amend")
}

test "lost readings don't amend an outage away" {
  with_the_day(_ => {
    statement = printed(show)
    expect statement.contains("Threshold: REACHED\n  Available: 79200 s")

    loss = each("file", "line", "digit", "second file")
    match loss {
      "file" => lose(first_file)
      "line" => write_file(first_file, morning + afternoon)
      "digit" => write_file(first_file, morning + outage.replace("T15", "T14") + afternoon)
      else => lose(second_file)
    }

    power_loss()
    _ = start_recorder()
    expect_loss_of(if loss == "second file" { second_file } else { first_file }, statement)
  })
}
