// The ledger by itself, on a disk that's damaged, rolled back or failing.
import error
import io
import sim
import system { FakeDisk }
import ./entries { Ending, Entry, Signature }
import ./ledger { Ledger }
import ./timelines { Span }

with Fs, Disk, FileInfo, FileControl = FakeDisk.new()

// Each step adds an entry, or changes the one with that number if it stands. An even one is ended
// before it's withdrawn.
type Steps = List<Step?> where it.size <= 5
type Step = Int where 1 <= it <= 3

// Makes one entry and then takes the steps. Returns each version of the file, and the last entries.
fn keep_ledger(steps: [Step?]) -> (List<List<u8>>, List<Entry>) {
  io.make_folders("data")
  ledger = Ledger("data")
  made = Signature { at: 10, user: 1000, reason: "upgrade" }
  var all: List<Entry> = [ledger.add(:maintenance, Span { from: 100, until: 200 }, made)]
  var versions: List<List<u8>> = [io.read("data/ledger.json")]
  for step in steps {
    if step is some(number) and number <= all.size and all[number - 1].withdrawn is none {
      all[number - 1] = if number % 2 == 0 and all[number - 1].ended is none {
        ledger.end(number, Ending { until: 150, made })
      } else {
        ledger.withdraw(number, made)
      }
    } else {
      all.push(ledger.add(:maintenance, Span { from: 100, until: 200 + all.size }, made))
    }

    versions.push(io.read("data/ledger.json"))
  }

  (versions, all)
}

test "no version of the ledger is believed but the last that was acknowledged" (steps: Steps) {
  (versions, all) = keep_ledger(steps)
  for i, version in versions {
    io.save("data/ledger.json", version)
    if i < steps.size {
      expect Ledger("data").entries() fails error.Error { .. }
    } else {
      expect Ledger("data").entries() == all
    }
  }
}

test "an older ledger can be taken on purpose, by removing the later seals" {
  (versions, all) = keep_ledger([none])
  io.save("data/ledger.json", versions[0])
  io.remove("data/ledger-seals/2")
  expect Ledger("data").entries() == all[..1]
}

// This is short, so it gets far more of its faults tried than the whole recorder's simulations do.
test "whatever fails as it's changed, the ledger can be read, and can't go back on what was seen" {
  (versions, all) = keep_ledger([])
  ledger = Ledger("data")
  is_done = simulate(() => sim.with_crashes(() => {
    {
      _ = ledger.withdraw(1, all[0].made)
      true
    } catch _ {
      false
    }
  }))

  if each(false, true) { Disk.restart(Sim.below(9)) }
  seen = ledger.entries()
  expect seen == [Entry { ..all[0], withdrawn: all[0].made }] or (seen == all and not is_done)

  Disk.restart(Sim.below(9))
  if seen != all and each(false, true) {
    io.save("data/ledger.json", versions[0])
    expect ledger.entries() fails error.Error { .. }
  } else {
    expect ledger.entries() == seen
  }
}

test "any change to the ledger is noticed" {
  (versions, _) = keep_ledger([none, 1])
  var damaged = copy versions[2]
  damaged[each(0..damaged.size)] ^= 1
  io.save("data/ledger.json", damaged)
  expect Ledger("data").entries() fails error.Error { .. }
}

test "whether the ledger or its seal is changed, the advice covers that file" {
  _ = keep_ledger([none])
  file: Path = if each(false, true) { "data/ledger.json" } else { "data/ledger-seals/2" }
  io.save(file, io.read(file) + [' '])

  name = "{file.display()}".replace("\"", "")
  advice = {
    _ = Ledger("data").entries()
    "none"
  } catch e {
    "{e}".replace("\"", "")
  }

  expect advice.starts_with(name) or (advice.contains(name) and advice.contains("either file"))
}
