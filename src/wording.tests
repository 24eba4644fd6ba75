import tzdata
import ./controls { Around }
import ./facts { Facts }
import ./needs { Evidence }
import ./timelines { Span }

const example: Str = embed "../court.example.json"

// A component that worked all day, apart from these seconds after midnight.
fn down_for(day: Span, from: Int, until: Int) -> List<needs.State> {
  failed = Span { from: day.from + from, until: day.from + until }
  worked = [
    Span { from: day.from + 60, until: failed.from },
    Span { from: failed.until, until: day.until },
  ]
  timelines.of_component(worked, [failed], day)
}

test "a day's findings are written out in full" {
  court = config.parse(example, tzdata.load, Moment.epoch())
  date = time.Date { year: 2027, month: 1, day: 6 }
  day = calendar.day_span(court.time_zone, date) else panic("the date is in range")
  probed: Evidence = Map.of_pairs([
    ("portal", down_for(day, 36_000, 37_800)),
    ("database-a", down_for(day, 36_900, 50_400)),
    ("database-b", down_for(day, 37_000, 39_601)),
    ("signer-1", down_for(day, 72_000, 86_400)),
    ("signer-2", down_for(day, 60, 60)),
    ("signer-3", down_for(day, 60, 60)),
  ])

  rules = Rules { ..court.rules[0], controls: [], margin_seconds: 0 }
  around = Around { failures: Map(), reach: day, states: Map() }
  found = findings.of_day(Facts {
    day,
    time_zone: court.time_zone,
    rules,
    probed: Frozen.of(probed),
    around: Frozen.of(around),
    ledger: [],
  })

  expect of_findings(court, date, rules, found, none) == """
    Day
      Court: Tribunal de Justiça de Exemplo
      Date: 2027-01-06 in America/Sao_Paulo, 86400 s (24:00:00)

    Result
      Threshold: REACHED
      Available: 82739 s (22:58:59)
      Unavailable: 3601 s (01:00:01)
      Unobserved: 60 s (00:01:00)

    Thresholds
      3601 s from 06:00:00 to 23:00:00: REACHED
        counted 3601 s unavailable, with 0 s unobserved
      1 s from 23:00:00 to 24:00:00: NOT REACHED
        counted 0 s unavailable, with 0 s unobserved

    Outages
      2027-01-06 10:00:00-03:00 to 2027-01-06 11:00:01-03:00, 3601 s (01:00:01)
        services: case records, petitions
        failed components: portal, database-a, database-b

    Unobserved periods
      2027-01-06 00:00:00-03:00 to 2027-01-06 00:01:00-03:00, 60 s (00:01:00)
        services: case records, petitions
        unobserved components: portal, database-a, database-b, signer-1, signer-2, signer-3

    Entries by staff
      None.

    Services
      case records: 82739 s available, 3601 s unavailable, 60 s unobserved
      petitions: 84540 s available, 1800 s unavailable, 60 s unobserved

    Definition in force since 2027-01-01
      case records needs all of (portal, at least 1 of (database-a, database-b))
      petitions needs all of (portal, at least 2 of (signer-1, signer-2, signer-3))

    How to read this
      Filing is unavailable while any of its services is.
      Unobserved time is neither an outage nor working service: nobody saw which it was.
      A period includes its start, but not its end.

    """
}
