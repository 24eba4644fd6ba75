# Filing Outage Recorder

A Linux daemon that probes a court's filing services, and issues a statement of each day's outages,
its unobserved periods, and whether the court's threshold was reached. The same program is the
staff's client.

## Try it

Build it with `stet build -o outages`. Here the portal is down whenever a file named `down` exists.

```sh
cat > demo.json <<'END'
{
  "court": "Demo", "time_zone": "America/Sao_Paulo", "interval_seconds": 1, "timeout_seconds": 1,
  "probes": {"portal": ["test", "!", "-e", "down"]},
  "rules": [{
    "since": "2024-01-01",
    "services": {"filing": "portal"},
    "thresholds": [{"from": "00:00", "until": "24:00", "seconds": 3}]
  }]
}
END
./outages check demo.json
./outages init --data data
./outages --socket demo.sock daemon --config demo.json --data data &
sleep 2; touch down; sleep 5; rm down

staff() { ./outages --socket demo.sock "$@"; }
staff preview "$(TZ=America/Sao_Paulo date +%F)"
staff maintenance --from 2030-01-05T22:00 --until 2030-01-06T02:00 --reason "Database upgrade"
staff end 1 --at 2030-01-05T23:30 --reason "A shorter upgrade"
staff withdraw 1 --reason "Postponed"
staff statement 2024-05-01
staff correct portal unavailable --from 2024-05-01T10:00 --until 2024-05-01T11:30 --reason "Ticket 41"
staff amend 2024-05-01 --reason "An outage was found in the proxy's log"
staff entries
kill $!
```

| Command | What it does |
|-|-|
| `init --data FOLDER` | Prepares a missing or empty folder, once, for a new recorder. The daemon won't start on a folder that's missing or unprepared, as when its disk isn't mounted. One that an earlier version used needs no `init` |
| `preview DATE` | Shows what the records say now, without issuing anything |
| `statement DATE` | Issues the statement the first time, once the day and its margin are over. After that it prints the same one and its amendments, and warns if the findings have since changed, or readings or entries have been lost |
| `amend DATE` | Issues the changed findings as the next numbered amendment, unless readings or entries have been lost |
| `maintenance` | Declares maintenance. It's refused if one of its seconds is later than the recorder's clock, and yet has a reading |
| `end NUMBER --at TIME` | Ends maintenance early, once, at a past or future time inside its period. Its earlier seconds keep their notice, and it can still be withdrawn |
| `correct COMPONENT STATE` | Says that a component was really `available`, `unavailable` or `unobserved` |
| `withdraw NUMBER`, `entries` | Withdraws a declaration or a correction, or lists them all |

Times are on the court's clock, unless they have an offset. A command exits with 1 if it's refused
or fails, and with 2 if its command line is wrong. The socket is /run/outages/socket by default, and
its folder has to exist. It takes one line of JSON, such as
`{"command":"statement","date":"2024-05-01"}`, and src/protocol.stet has the rest.

## Configuration

[court.example.json](court.example.json) is a fuller example. Restart the daemon after a change.

- **`probes`** has a command for each component, run with no shell every `interval_seconds`. Exit
  code 0 means that it works. 1, 2, 4 to 125, or running past `timeout_seconds`, means that it
  failed. Anything else, such as 3, a crash or a missing program, means that the probe can't tell.
- **`rules`** lists the court's rules, oldest first, each in force from its `since` date. When they
  change, add a set and keep the old one. List components that only old sets name in `retired`.
  One that's named by the set in force today, or by a later one, can't be retired yet.
  - **`services`** says what each service needs: a component's name, `{"all": […]}`, `{"any": […]}`
    or `{"at_least": 2, "of": […]}`. Filing is unavailable while any service is.
  - **`thresholds`** are each reached by at least `seconds` of downtime in all, between `from` and
    `until`. So "more than an hour" is 3601. Reaching any one is enough. The verdict is
    *undetermined* if it hangs on the unobserved time.
    - With **`"unbroken": true`**, it takes a single outage that long, as in
      `{"from": "06:00", "until": "23:00", "seconds": 3601, "unbroken": true}`, and the statement
      gives the most that any one outage counted. It's one outage while filing stays down, even if
      what failed changes. Only its seconds that are in the day and those hours, and aren't excused,
      count. Excused maintenance doesn't split it, but working service always does. **Unobserved
      time doesn't join two outages,** even in excused maintenance. So a restart of the recorder in
      the middle of one can leave the verdict *undetermined*, until staff correct the gap. The
      default is `false`, and one set of rules may have both kinds.
  - **`controls`** says, for any component that a service needs, what shows that the recorder could
    see it. It's written like a service's need, over probed components that no service in the set
    needs, and *holds* while that's available. A failed probe counts only if its control holds in
    that second and for **`margin_seconds`** (0 to 3600, which has to be stated) before and after
    it. A second between two failed probes counts only if both of them do, even across midnight,
    and the control holds around that second too. Otherwise it's *set aside*: the component is
    unobserved, and the statement lists the period under "Failures set aside". A probe that worked
    always stands, and so does a correction.
  - **`excuses_maintenance`**, if true, leaves maintenance out of the thresholds when it was
    declared more than `notice_seconds` before it began. Rules that excuse it have to state that
    number. **With 0, staff can stop the count during an outage,** by declaring maintenance from the
    next second. Any notice that's shorter than a threshold can do the same. Rules that were written
    without it have been using 0, so state that to keep their days' findings, and add a new set to
    ask for more.
- **`staff_group`** is the number of a group that may use the socket. Without it, only the daemon's
  own user may. Every entry and document records the user who asked for it.

**Choose controls that are on the recorder's path but not the court's.** The portal's might be two
unrelated sites, reached over the link that the recorder reaches the portal by. If that's also the
court's own link, its failing is set aside, though lawyers really couldn't file. Make the margin at
least `timeout_seconds`, since probes in flight notice a cut at different moments. **A cut that the
controls' probes miss goes unnoticed,** as when it falls between two of them, and the failures that
it causes still count. If a control's probes are new, put it in a new set of rules, since a day
that has no readings for them would have every failure set aside.

The data folder has the probes' evidence in readings/, the staff's entries in ledger.json, and the
issued documents, as plain text, in statements/. register/ has each document's checksum, and
ledger-seals/ has that of each version of the ledger, so that losing or damaging either is noticed.
inventories/ lists the readings that each document rests on, and its heading names that list. The
daemon prunes nothing, so back up the whole folder and watch its size: a reading takes about 65
bytes, and 10 more in an inventory. If a document is lost, any exact copy of it will do to restore
it.

If a day loses a reading that it had when its latest document was issued, `statement` and `amend`
name the file, and the day can't be amended until the reading is back. The order of a file's lines
doesn't matter, so if it has grown since its backup, append the backup to it. Old readings can be
deleted once their days need no more amendments. Their folders go by the date in UTC, so one may
serve two of the court's days, and a day's controls need their readings in its margins too, and
around the probes of a failure that crosses midnight. A document from before there were inventories
has no such protection.

If the ledger loses an entry, an ending or a withdrawal that a day's latest document lists,
`statement` and `amend` say to restore it, and the day can't be amended until ledger.json and its
seals are back. Declaring it afresh makes another entry, and doesn't help. **With no copy, that day
stays blocked for good.** Its documents can still be printed.

If only an older ledger.json can be found, removing the highest-numbered seals until it's accepted
lets the other days go on. What was entered later is then gone, and its numbers will be used again.
**Nothing notices that for a day whose documents don't list it,** so enter it again before issuing
such a day. Maintenance that's declared afresh has only the notice that it gives then, so that can
change a verdict.

## What's proved

A *reading* is a probe's answer, with the seconds that it stands for. The proofs are about what the
readings, the staff's entries and the rules imply, second by second (src/facts.stet). **They don't
show that the readings are true.** Two probes in a row that agree stand for all the time between
them, so a shorter outage, or a shorter recovery, can go unseen. The heading of each new document
and preview says so, with the length of the day's longest reading. Putting the findings into words
is only tested.

**A day's findings**
- Available, unavailable and unobserved seconds are each counted exactly, for filing and for each
  service, and filing's add up to the day. Every unavailable second is in exactly one listed outage,
  and no other second is in any. The same goes for the unobserved periods.
- Each threshold counts just the seconds in its hours that aren't excused. The day's verdict is
  *reached* if any threshold's is, and *not reached* if every one's is.
- An unbroken threshold is *reached* just if one outage has enough of those seconds, so outages with
  available time between them are never added together. It's *not reached* just if no outage would
  be enough even had filing been down whenever it was unobserved.
- If the readings and corrections are true, then so are the outages, the available time and a
  verdict of *reached* or *not reached*, whatever the unobserved components were doing.
- One working substitute keeps an `any` group up. If all of a service's components were observed, so
  is the service.
- A second is excused just if the rules allow that, and maintenance that covers it was declared with
  more than the required notice, hasn't been withdrawn, and wasn't ended by that second. Declaring
  maintenance hides no outage and excuses no second that has begun. If the maintenance itself has
  begun, it can't change the verdict.
- Ending maintenance excuses no second that wasn't excused before, and those before its new end stay
  as they were.
- A day is judged by the rules in force on it, all of the staff's entries, and the readings that
  were found for the components that those rules name.

**Readings, controls and corrections**
- By its probes, a component is down in just the seconds that some reading says it failed and none
  says it worked, and up in just the opposite case.
- A reading reaches back only to the probe before it, and only if that one agreed and began less
  than two intervals earlier. Exit codes mean what's said above. That the running daemon records by
  these two rules, and what it makes of a timeout, a crash or a missing program, is only tested.
- No second of an outage rests on a probe that was set aside. A failed second counts just if the
  control held for the margin around it, and around the probe that began in it, or else both of the
  probes that it's between. Otherwise it's unobserved, and listed as set aside.
- Controls only turn unavailable seconds into unobserved ones. A day that's *reached* or *not
  reached* with them would be so without them.
- A correction overrides the probes and the controls, unless it's withdrawn. Where two overlap, the
  later one wins.
- "By the probes alone" is worked out in the same way, with the maintenance and without the
  corrections. It's given just when a correction that isn't withdrawn touches the day or, for a
  control's component, the time around it in which the controls matter.

**Entries and documents**

These say what's never done. That a proper request is granted is only tested.
- The ledger only changes by adding one entry, dated by the recorder's clock, or by ending or
  withdrawing one. An entry is saved before it's acknowledged.
- A correction is entered with the component and state that were asked for, and only if it ends in
  the past.
- Maintenance is refused if a reading is found in it that's later than the recorder's clock.
- A statement isn't issued until the day and its margin are over, and the margin after a failed
  probe that it rests on. That an amendment waits too is only tested.
- A document gets its day's next number, after all that statements/ or register/ has, and carries
  that day's findings. It's saved, and then registered, before the person who asked is given it.
- A day isn't amended if a reading in its latest document's inventory can't be found. That the
  inventory has the right readings, is saved, and is found again from the document is only tested.
- A day isn't amended unless the entries that it's judged on were compared with its latest document,
  and nothing was found to be lost. The comparison itself is only tested.
- Apart from appending to readings, saving the ledger and running probes, the program only creates
  files and folders. So it never replaces or removes an issued document.

The proofs take the court's clock as given: where a day starts and ends, and what time a second
shows. **The recorder's clock is trusted,** apart from the check that `maintenance` makes against
the readings that are on the disk. The clock dates every reading and entry, so if it runs ahead, a
day that hasn't come can have readings and be issued.

## What's checked as it runs

Each time a day's documents are read, each is checked against its own SHA-256, its day and number,
the document before it, and the register. One that the register lacks is entered before it's shown.
That catches a document that's lost, damaged, replaced or in the wrong place.

Each time the ledger is read, it's checked against its latest seal. Before and after each request,
the data folder is checked to be the one that the daemon locked. It's proved that those two checks
are made. How they compare is only tested.

None of this catches a forger who can write there, or the loss of the latest document or ledger
together with its checksum. So **an older backup of the whole folder goes unnoticed,** and the
numbers that it lacks are issued again.

## What's only tested

- A statement's wording, and which services and components it blames for a period. On generated days
  of a few seconds, its printed verdicts, totals, periods, blame and failures set aside, with their
  order, are compared with a slow model (src/model.tests).
- That a day with no controls, or no unbroken threshold, gets the same findings as before there were
  any.
- The heading's line about how far apart the probes were, and when `end` or a retired component is
  refused.
- Finding readings in their files, and the warnings that `statement` gives.
- Reading the configuration and the times that staff type, finding the components that rules name,
  time zones and clock changes, running probes and noticing that they were held up, the formats and
  names of the files, `init` and telling whether a folder is prepared, and the socket.
- That what someone has seen outlasts kills, power cuts, failing disks and simultaneous requests.
  Those are simulated, and the slowest simulations try only some of their faults and orders.

The scripts in test/ use real processes and signals, and a day with a reading every second, with
and without controls.
