import time

fn signed(at: Instant) -> Signature { Signature { at, user: 1000, reason: "upgrade" } }

// How much is excused of a day from 100 to 200, by maintenance from 190 to 210.
fn excused(
  declared_at: Instant,
  notice_seconds: Instant,
  excuses_maintenance: Bool,
  is_withdrawn: Bool,
) -> Int {
  entry = Entry {
    number: 1,
    kind: :maintenance,
    span: Span { from: 190, until: 210 },
    made: signed(declared_at),
    withdrawn: if is_withdrawn { signed(500) } else { none },
  }

  since = time.Date { year: 1970, month: 1, day: 1 }
  rules = Rules { since, services: [], thresholds: [], excuses_maintenance, notice_seconds }
  excused_seconds([entry, entry], rules, Span { from: 100, until: 200 })
    .count(is_excused => is_excused)
}

test excused {
  189, 0, true, false  => 10
  190, 0, true, false  => 0
  195, 0, true, false  => 0
  129, 60, true, false => 10
  130, 60, true, false => 0
  0, 0, false, false   => 0
  0, 0, true, true     => 0
}

fn correction(component: Str, state: State, from: Instant, until: Instant) -> Entry {
  kind: Kind = :correction(Correction { component, state })
  Entry { number: 1, kind, span: Span { from, until }, made: signed(500) }
}

test "the latest correction that stands wins, for its own component and seconds" {
  all = [
    correction("portal", :unavailable, 0, 103),
    correction("portal", :unobserved, 101, 102),
    correction("signer", :unavailable, 0, 200),
    Entry { ..correction("portal", :unobserved, 0, 200), withdrawn: signed(600) },
  ]
  expect corrected(List.filled(4, State.available), "portal", all, Span { from: 100, until: 104 })
    == [:unavailable, :unobserved, :unavailable, :available]
}
