import server/scenarios
import ./controlled_day { record_cut, uncontrolled, with_day }
import ./scenes { printed }

with scenarios

const show = "statement 2026-03-10"

// The program issued this before there were controls. Its heading has its inventory's checksum.
const early: Str = embed "golden/before-controls.txt"

test "a day with no controls comes out as it did before there were any" {
  with_day(uncontrolled, _ => {
    record_cut()
    expect printed(show) == early
  })
}
