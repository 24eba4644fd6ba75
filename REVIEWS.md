# Reviews

## 2027-01-07, at 136ecf0

One bug was found. All of this was seen in the built program.

### Bug: probes that were set aside still make an outage, and the day comes out REACHED

The settings are the example's: an interval of 30 s, a timeout of 10 s and a margin of 10 s. Filing
needs `portal`, its control is `outside`, and the threshold is 1 s from 00:00 to 24:00. The file
`cut` stands for a cut in the recorder's own link, and `down` for the portal really being down.

    "portal":  ["sh", "-c", "test ! -e down && test ! -e cut && sleep 6 && test ! -e cut"],
    "outside": ["sh", "-c", "sleep 3; test ! -e cut"]

**Input.** Counting from the daemon's start, `cut` exists from 25 s to 61.5 s, and from 94.5 s to
130 s. The portal is never down. Ask for today's preview at 190 s. The control notices both cuts:

| Probe begun at | 0 s | 30 s | 60 s | 90 s | 120 s | 150 s |
|-|-|-|-|-|-|-|
| portal | works | fails | fails | fails | fails | works |
| outside | works | fails | works | works | fails | works |

**The right answer** is no outage, and UNDETERMINED. None of the portal's four failed probes had its
control hold for 10 s on both sides. README.md, and the statement's own "How to read this", say that
such a probe doesn't count, and rule 10 of NOTES.md says that no outage rests on one. The margin is
as README.md advises, and this isn't its limit of a cut that the controls miss.

**What it did.** REACHED, with an outage of 11 s, from 70 s to 81 s, that blames the portal. No
probe began in those seconds. The seconds of all four failed probes are listed as set aside. Under
the example's threshold of 1 s after 23:00, that would be enough to reach the day.

**One cut also lengthens a real outage.** With a threshold of 5 s, let `down` exist from 59 s to
61 s. That's UNDETERMINED, with 1 s unavailable. Add just the second cut, from 94.5 s to 130 s, and
it's REACHED, with 21 s unavailable, though the probes at 90 s and 120 s are both set aside.

### Gaps for the owner to decide

These aren't counted as bugs, since README.md or NOTES.md allows each, but they could hurt a lawyer.

1. **Losing the ledger with its seals amends an outage away.** A day was issued as REACHED on a
   correction, which its statement lists. After `rm -r data/ledger*`, `statement` advised an
   amendment, and `amend` issued one: NOT REACHED, with no word of the loss.
2. **A reading that's damaged before the day is issued gives staff no warning.** With one byte
   changed in the line that held a failure of two hours, `statement` issued UNDETERMINED, with no
   outage and nothing on standard error. Only the daemon's log said that a line was skipped.
3. **An unbroken outage is split when one component recovers as another fails.** The ticket's
   case 3, with the 29 s that probes 30 s apart leave unobserved at 10:40, is UNDETERMINED and
   counts 2371 s, where the ticket has REACHED and 4200 s.
4. **The open question in NOTES.md.** The ticket's case 5, with the recorder off for one minute of
   the excused maintenance, goes from REACHED to UNDETERMINED, beside "with 0 s unobserved".
5. **Today's rules may need a retired component,** if a later set hasn't begun yet. `check` calls
   that valid, the daemon logs nothing about it, and filing is unobserved until the new set begins.
6. **An older backup of the whole folder lets a day be issued twice.** The first statement said NOT
   REACHED, and the second REACHED, with no warning.

### What else was tried, and held up

- 90 random days of 23, 24 and 25 hours, with both kinds of threshold, controls, corrections and
  maintenance. Their totals, counts and thresholds' verdicts matched a model written for this review.
- A day with a reading every second for 100 components, issued in 3.2 s and 610 MB, and 600 real
  probes that all fail or all hang.
- Probes that stop, kill their group, flood their output or can't start, and SIGTERM sent to the
  daemon and its probes together.
- Corrections, statements and amendments from 16 callers at once, across 20 kills and stops. Nothing
  that was acknowledged was lost, and no number was issued twice.
- Dates from year 1 to 9999, skipped and repeated times, odd time zones, reasons that look like a
  document's own lines, malformed requests, and idle or slow clients.
- Readings that were cut short, replaced or locked under the daemon, links to and inside the data
  folder, and a plain file at the socket's path.

Setting the machine's clock, a full disk and a second user weren't tried.
