import tzdata
import ../entries { Ending }
import ../timelines { Span }

fn zone_named(name: Str) -> Zone { tzdata.load(name) else panic("the zone is built in") }

// Its reasons look like a list's own words.
const entry = Entry {
  number: 1,
  kind: :maintenance,
  span: Span { from: 1_773_176_400, until: 1_773_205_200 },
  made: Signature { at: 1_773_000_000, user: 1000, reason: "declared by user 7: 1 to 2" },
  withdrawn: Signature { at: 1_773_300_000, user: 1000, reason: "Entries by staff" },
  ended: Ending {
    until: 1_773_183_600,
    made: Signature { at: 1_773_200_000, user: 1000, reason: "its new end is " },
  },
}

fn is_lost(listed: Entry, kept: Entry, then: Str, now: Str) -> Bool {
  issued = "Day\n\n{of_entries(zone_named(then), [listed])}\nServices\n"
  not lost_entries(issued, zone_named(now), [kept]).is_empty()
}

test "an entry is lost if anything that was listed of it differs, and not for its time zone" {
  (then, now) = ("America/Sao_Paulo", each("America/Sao_Paulo", "Asia/Kathmandu"))
  bare = Entry { ..entry, withdrawn: none, ended: none }
  expect not is_lost(each(entry, bare), entry, then, now)
  expect is_lost(
    bare,
    Entry {
      ..bare,
      kind: :correction(entries.Correction { component: "portal", state: :available }),
    },
    then,
    now,
  )

  made = entry.made
  ending = entry.ended else panic("it has one")
  other = each(
    Entry { ..entry, number: 2 },
    Entry { ..entry, span: Span { ..entry.span, from: entry.span.from + 1 } },
    Entry { ..entry, span: Span { ..entry.span, until: entry.span.until + 1 } },
    Entry { ..entry, made: Signature { ..made, at: made.at + 1 } },
    Entry { ..entry, made: Signature { ..made, user: 1001 } },
    Entry { ..entry, made: Signature { ..made, reason: "declared by user 7: 1 to 3" } },
    Entry { ..entry, withdrawn: none },
    Entry { ..entry, withdrawn: made },
    Entry { ..entry, ended: none },
    Entry { ..entry, ended: Ending { ..ending, until: ending.until + 1 } },
    Entry { ..entry, ended: Ending { ..ending, made } },
  )
  expect is_lost(entry, other, then, now)
}

test "an entry that lasts for all time isn't taken for lost" {
  name = each("America/Sao_Paulo", "UTC", "Asia/Tokyo", "Africa/Monrovia")
  endless = Entry { ..entry, span: Span { from: 0, until: timelines.end_of_time } }
  expect not is_lost(endless, endless, name, name)
}
