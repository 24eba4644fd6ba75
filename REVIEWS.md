# Reviews

## 2027-01-07, at 136ecf0

One bug was found. All of this was seen in the built program.

### Bug: probes that were set aside still make an outage, and the day comes out REACHED

The settings are the example's: an interval of 30 s, a timeout of 10 s and a margin of 10 s. Filing
needs `portal`, its control is `outside`, and the threshold is 1 s from 00:00 to 24:00. The file
`cut` stands for a cut in the recorder's own link, and `down` for the portal really being down.

    "portal":  ["sh", "-c", "test ! -e down && test ! -e cut && sleep 6 && test ! -e cut"],
    "outside": ["sh", "-c", "sleep 3; test ! -e cut"]

**Input.** Counting from the daemon's start, `cut` exists from 25 s to 61.5 s, and from 94.5 s to
130 s. The portal is never down. Ask for today's preview at 190 s. The control notices both cuts:

| Probe begun at | 0 s | 30 s | 60 s | 90 s | 120 s | 150 s |
|-|-|-|-|-|-|-|
| portal | works | fails | fails | fails | fails | works |
| outside | works | fails | works | works | fails | works |

**The right answer** is no outage, and UNDETERMINED. None of the portal's four failed probes had its
control hold for 10 s on both sides. README.md, and the statement's own "How to read this", say that
such a probe doesn't count, and rule 10 of NOTES.md says that no outage rests on one. The margin is
as README.md advises, and this isn't its limit of a cut that the controls miss.

**What it did.** REACHED, with an outage of 11 s, from 70 s to 81 s, that blames the portal. No
probe began in those seconds. The seconds of all four failed probes are listed as set aside. Under
the example's threshold of 1 s after 23:00, that would be enough to reach the day.

**One cut also lengthens a real outage.** With a threshold of 5 s, let `down` exist from 59 s to
61 s. That's UNDETERMINED, with 1 s unavailable. Add just the second cut, from 94.5 s to 130 s, and
it's REACHED, with 21 s unavailable, though the probes at 90 s and 120 s are both set aside.

### Gaps for the owner to decide

These aren't counted as bugs, since README.md or NOTES.md allows each, but they could hurt a lawyer.

1. **Losing the ledger with its seals amends an outage away.** A day was issued as REACHED on a
   correction, which its statement lists. After `rm -r data/ledger*`, `statement` advised an
   amendment, and `amend` issued one: NOT REACHED, with no word of the loss.
2. **A reading that's damaged before the day is issued gives staff no warning.** With one byte
   changed in the line that held a failure of two hours, `statement` issued UNDETERMINED, with no
   outage and nothing on standard error. Only the daemon's log said that a line was skipped.
3. **An unbroken outage is split when one component recovers as another fails.** The ticket's
   case 3, with the 29 s that probes 30 s apart leave unobserved at 10:40, is UNDETERMINED and
   counts 2371 s, where the ticket has REACHED and 4200 s.
4. **The open question in NOTES.md.** The ticket's case 5, with the recorder off for one minute of
   the excused maintenance, goes from REACHED to UNDETERMINED, beside "with 0 s unobserved".
5. **Today's rules may need a retired component,** if a later set hasn't begun yet. `check` calls
   that valid, the daemon logs nothing about it, and filing is unobserved until the new set begins.
6. **An older backup of the whole folder lets a day be issued twice.** The first statement said NOT
   REACHED, and the second REACHED, with no warning.

### What else was tried, and held up

- 90 random days of 23, 24 and 25 hours, with both kinds of threshold, controls, corrections and
  maintenance. Their totals, counts and thresholds' verdicts matched a model written for this review.
- A day with a reading every second for 100 components, issued in 3.2 s and 610 MB, and 600 real
  probes that all fail or all hang.
- Probes that stop, kill their group, flood their output or can't start, and SIGTERM sent to the
  daemon and its probes together.
- Corrections, statements and amendments from 16 callers at once, across 20 kills and stops. Nothing
  that was acknowledged was lost, and no number was issued twice.
- Dates from year 1 to 9999, skipped and repeated times, odd time zones, reasons that look like a
  document's own lines, malformed requests, and idle or slow clients.
- Readings that were cut short, replaced or locked under the daemon, links to and inside the data
  folder, and a plain file at the socket's path.

Setting the machine's clock, a full disk and a second user weren't tried.

## 2027-01-07, a second review, at 53d70ec

No new bug was found. The code hasn't changed since the review above, so its bug is still open. This
one looked where that didn't. All of this was seen in the built program, whose own system calls were
intercepted to set its clock or fill its disk.

### More gaps for the owner to decide

README.md or NOTES.md allows each of these, but they could give a lawyer the wrong verdict. Gaps 7
to 10 use the example's interval of 30 s and timeout of 10 s, and a threshold of 1 s unless they
name another.

7. **A slow probe dates a failure before it happened.** Each probe takes 6 s, and fails if its
   component is down at its start or its end.
   - Filing needs any of `db-a` and `db-b`. `db-b` is down from 23:58:40 to 23:59:01.5, and `db-a`
     from 23:59:04.5 to 23:59:25, so one always works. The statement is REACHED, with an outage of
     1 s at 23:59:00 that blames both. This is the nearest to a bug, given rule 4 of NOTES.md. It
     isn't counted, since a request made in that second would have failed on either one.
   - A portal that goes down at 00:00:01 makes the day before REACHED, with 4 s from 23:59:56.
8. **A statement doesn't say that the time between probes is assumed,** or how far apart they were.
   - The portal is down from 23:59:32 to 23:59:58, between two probes. The day is NOT REACHED, "with
     0 s unobserved", and nothing suggests that it could have missed an outage.
   - Outages of 33 s and 24 s, with 26 s of working service between them, are listed as one of 61 s,
     which reaches an unbroken threshold of 60 s.
9. **The recorder's own load is certified as an outage.** All probes start at the same moment. With
   48 healthy ones that each need 1 s of processor time, on 4 cores, 187 of 192 runs timed out,
   though the interval has room for them all. A light control held throughout, so it's REACHED.
10. **A cut that the control misses reaches the day.** A cut of 20 s in the recorder's link began
    3 s into the portal's probe, after its quick control had answered. That's REACHED, with 1 s.
11. **A broken probe script is an outage.** `["python3", "check_portal.py"]` with no such file exits
    with 2, and one that crashes on an import exits with 1, so both count as failures. The first
    gave REACHED while its control held. A reader of README.md could expect "a crash or a missing
    program" to cover these.
12. **Excused maintenance can't be ended early.** It's declared in time for 18:00 to 02:00, and the
    work ends at 20:00. A separate outage from 23:30 to 23:40 is then excused, and the example's
    thresholds are NOT REACHED. Withdrawing it and declaring the shorter period counts the two hours
    of planned work too.
13. **README.md's way back from an older ledger loses the notice that was given.** Maintenance that's
    declared afresh is late, so a day that was rightly NOT REACHED was amended to REACHED.
14. **A clock that's set back lets maintenance excuse an issued outage,** if that has no readings. On
    12 March, 10 March was issued as REACHED on a correction. With the clock at 1 March, maintenance
    for that day was accepted, though the ledger's last entry was dated 11 days later. Amendment 1
    was NOT REACHED, with no warning.
15. **A clock that's a day ahead for 10 s leaves readings in tomorrow.** Once it was put right,
    tomorrow's maintenance over those seconds was refused with "check the clock". A real outage in
    them then came out unobserved, and the day UNDETERMINED.
16. **A correction of a component that the day's rules don't name does nothing, with no warning.**
    The amendment lists it, and is still NOT REACHED.
17. **Sorting the keys of the configuration calls for amendments.** It reorders the services, so
    `statement` says that the findings have changed, and `amend` issues the same facts again.

### What else was tried, and held up

- Real probes across midnight, in UTC and at the court, with a statement issued in the first second
  allowed. The clock stepped by 0.9 s and 1.1 s each way, back by 5 s, and to 1969. At the year 2300,
  which is past what Linux can be set to, the runtime stopped.
- A full disk at each of the ledger, its seals, readings, inventories, documents and register, and
  then a retry. No entry or number was lost or repeated. Printing to a full disk exits with 1.
- 456,000 probes in 19 minutes, with memory level at 14 MB, and 1,500 quick probes at once. The
  program's file was replaced, and then removed, while it ran.
- Staff's requests, one after another, while a probe hung, even on one core. A statement of 5 MB and
  a ledger of 50,000 entries cost no reading. A day with 50 services of 40 components took 22 s.
- Probes that hang in pipelines or in sessions of their own, or read their input or the terminal.
- Starting under nohup, with its streams closed, SIGCHLD ignored or too few descriptors.
- Repeated keys in the configuration, other ISO forms of a time, and accented or invisible reasons.

A second user, and so a probe under sudo, still wasn't tried.
