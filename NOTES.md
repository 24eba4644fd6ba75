# Notes

## Open questions
None.

## Rules that must always hold
1. Available, unavailable and unobserved seconds add up to the whole day.
2. Time when nobody was watching is never passed off as an outage, or as working service.
3. Failures that overlap are counted once.
4. A failed component with a working substitute isn't an outage.
5. The threshold is called reached, or not reached, only if that's so whatever happened while nobody
   was watching.
6. Maintenance never takes away a lawyer's outage after the fact. Declaring it never excuses a second
   that has begun, or that the recorder had already probed, and ending it never excuses a second
   that wasn't excused before.
7. An issued statement never changes. Corrections appear as numbered amendments.
8. No amendment is issued while a reading that the document before it rested on is lost, or an
   entry, an ending or a withdrawal that it lists, even across a crash or restart.
9. No second of an outage rests on a probe that was set aside. A failed probe is set aside unless
   its component's control, if it has one, held throughout the margin.
10. Controls only ever turn unavailable time into unobserved time. They never add an outage or
    available time, or make a day NOT REACHED.
11. Outages with working service between them are never added together to reach an unbroken
    threshold.

## Other rules

### Probes and readings
- The time between two probes that disagree is unobserved, so an outage's edges are, up to one
  interval at each end.
- Nothing is assumed across a restart, or a jump of a second or more in the date. A probe during
  which the date jumped, or that ended over 2 s after its timeout because the recorder was held up,
  is no evidence. Nor is one that failed, if the recorder was held up for half a second of it in
  all, counting stretches of over 0.2 s.
- A probe's output is discarded, and whatever it started is killed when it ends.
- The seconds of a reading that couldn't be saved are unobserved, and that's logged.

### Days, controls and thresholds
- A day runs from midnight to midnight on the court's clock, so it has 23 or 25 hours when that
  changes. The system's time zone data is used, or else a copy that's built in.
- A margin with no controls has no effect, but still has to be from 0 to 3600.
- A day's controls reach into the days on either side, by the margin. If a failed reading of a
  component with a control crosses midnight, they reach the margin past its probe there. A
  correction of a control's component that touches only that reach is listed, and treated, as one
  that touches the day. Other entries there aren't.
- A failed reading that's longer than a second rests on a probe in the second before it, even if
  that probe's own reading is gone. Where failed readings overlap, as after the clock is set back,
  one whose probes count is enough.
- A threshold's count of unobserved seconds leaves out excused time. So an unbroken one may be
  UNDETERMINED, and yet show 0 s unobserved.
- Working service splits an outage even if it's outside the threshold's hours, as between their two
  turns when the clock goes back.
- `"unbroken": null` is refused, like any other value that isn't true or false.

### Documents
- A statement can be issued two intervals, a timeout and 5 s after its day ends, and not before.
  Under rules with controls that's counted from the end of their reach, and an amendment waits too.
  So the time that a refusal gives can move on, once a failure is seen to cross midnight. Nothing is
  issued until someone asks. A day before the first rules can't have one.
- Statements are unsigned, and in English. They give the facts for any day, even a weekend or a
  holiday. Whether a deadline moves is left to the court.
- How far apart a heading says that the probes were is the whole length of the longest reading that
  overlaps the day, among the components that its services and controls name. With no such reading
  there's no line. It's no part of the findings, so it never calls for an amendment.
- A preview shows the rest of today, or a future day, as unobserved. So it sets a failure aside
  until the control's readings for the margin after it are in.
- An amendment restates the whole day, and names the SHA-256 of the document that it follows. One
  that would change nothing is refused. Editing a past day's rules also calls for one.

### Entries
- Maintenance covers all of filing. If it's declared late, none of it is excused.
- Maintenance is refused for any component's reading that's later than the recorder's clock, even if
  it wouldn't be excused. It's also refused if the clock goes back as it's checked.
- Maintenance that has been ended is still listed on each day of its declared period, but an outage
  or a gap only refers to it for the time before its new end.
- Repeating the latest entry adds nothing, unless that has been withdrawn or ended.

### Lost and damaged records
- An issued document that's missing, damaged, replaced or in another's place stops that day's
  statements and amendments until it's restored, and for good if there's no copy.
- A register entry that's missing is also made again when the daemon starts. One that's damaged
  stops the day.
- A document rests on every sound reading that overlaps its day, even of a component that no rule
  names, and on its controls' readings that overlap their reach, even once the rules have changed. A
  reading is known by its file, its seconds and its answer.
- An entry, ending or withdrawal is known by all that a document shows of it, in any time zone: its
  number, period, date, user and reason. That goes for an earlier version's documents too.
- Entries and previews go on while a day's amendments are blocked by a lost reading or entry.
- Lost readings are reported first, even if the ledger can't be used or the day has no rules.
- An inventory that's lost or damaged blocks amendments too, unless the day's readings, with its
  controls' in their reach, are exactly as they were. Then an amendment makes it again, once a
  damaged one has been removed.
- A ledger that's lost, damaged, edited or older than its latest seal stops new findings and entries
  until it's restored. One that has no seal gets one when it's read or the daemon starts.

### The daemon
- If the data folder or its lock is moved or replaced under the daemon, every request is refused
  until it's put back or the daemon is restarted. Readings go on only if a prepared folder is there.
- A folder counts as prepared if it has the lock, which `init` makes, or any kind of record. `init`
  refuses such a folder, and one that holds anything else but lost+found. If the folder goes away in
  the middle of a write, that may land in its place, and has to be cleared out before a restart.
- Anyone who can use the socket may use every command, and is named by their user number.
- A request may have 64 KiB with its newline, and has 10 s to arrive. One that's longer or
  unfinished gets an error, and isn't carried out. A client that sends nothing gets no reply. A
  reason is one line.
- If nobody reads the log, up to 1 MB of it is kept and later lines are dropped. Recording goes on.
- SIGTERM, SIGINT and SIGHUP stop the daemon, with exit code 0.
