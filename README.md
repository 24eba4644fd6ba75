# Filing Outage Recorder

When a court's electronic filing is down, lawyers ask for more time, and the court's technicians
have to supply the facts. This program collects those facts. It runs on Linux as a daemon, which
checks the court's systems all day. For each day it issues a statement of when filing was down, when
nobody was watching, and whether the downtime was enough under the court's rules. Staff use the same
program to talk to the daemon.

Before you rely on a statement, read [Limits](#limits).

## How a day is judged

A **component** is one part of the court's systems, such as its portal or a database. A **probe** is
a command that the daemon runs at a fixed interval, to see whether a component works. The daemon
saves each answer as a **reading**, together with the seconds that it stands for. Those are the
second in which the probe began, and the time since the probe before, if that one agreed.

The court's **rules** list its **services**, and say which components each one needs. Filing works
while every service does. So in each second, filing is **available**, **unavailable** or, if the
readings don't settle it, **unobserved**. An **outage** is a period in which it was unavailable.

A **threshold** is an amount of downtime that the court accepts as enough, such as more than an hour
between 06:00 and 23:00. The day's **verdict** is REACHED if any threshold was reached, and NOT
REACHED if none was. It's UNDETERMINED if the answer depends on the unobserved time.

Staff can make two kinds of **entry**, which are kept in a file called the **ledger**.
**Maintenance** declares a period of planned work. A **correction** says what state a component was
really in, whatever its probe said.

A day's totals, periods, entries and verdict are its **findings**. A **statement** puts them on
record once the day is over, and it never changes. If the findings change later, staff issue a
numbered **amendment**. Statements and amendments are both called **documents**.

## Record a day and get its statement

Run these commands in one shell, from the project's folder. First build the program, and describe a
small court. Its portal is down whenever a file named `down` exists, and three seconds of downtime
reach its threshold.

```sh
stet build -o outages
cat > demo.json <<'END'
{
  "court": "Demo", "time_zone": "America/Sao_Paulo", "interval_seconds": 1, "timeout_seconds": 1,
  "probes": {"portal": ["test", "!", "-e", "down"]},
  "rules": [{
    "since": "2024-01-01",
    "services": {"filing": "portal"},
    "thresholds": [{"from": "00:00", "until": "24:00", "seconds": 3}]
  }]
}
END
./outages check demo.json
```

Prepare a folder for the records, start the daemon, and take the portal down for five seconds. Then
ask for a preview, which shows the findings so far and issues nothing.

```sh
./outages init --data data
./outages --socket demo.sock daemon --config demo.json --data data &
sleep 2; touch down; sleep 5; rm down; sleep 2

staff() { ./outages --socket demo.sock "$@"; }
today=$(TZ=America/Sao_Paulo date +%F)
staff preview "$today"
```

The preview includes these lines. Your times will differ, and your totals may by a second or two.
The rest of the day is unobserved, since the daemon hasn't watched it.

```text
Result
  Threshold: REACHED
  Available: 5 s (00:00:05)
  Unavailable: 5 s (00:00:05)
  Unobserved: 86390 s (23:59:50)

Thresholds
  3 s from 00:00:00 to 24:00:00: REACHED
    counted 5 s unavailable, with 86390 s unobserved

Outages
  2027-01-07 17:10:46-03:00 to 2027-01-07 17:10:51-03:00, 5 s (00:00:05)
    services: filing
    failed components: portal
```

To record a whole day, leave the daemon running. A few seconds after midnight,
`staff statement "$today"` will issue that day's statement. Until then it's refused, so try a day
that's already over. Nobody watched this one, so staff correct it from another source, and amend it.

```sh
staff statement 2024-05-01
staff correct portal unavailable --from 2024-05-01T10:00 --until 2024-05-01T11:30 --reason "Ticket 41"
staff amend 2024-05-01 --reason "An outage was found in the proxy's log"
kill $!
```

The statement finds no outage, and doesn't claim that there was none:

```text
STATEMENT OF FILING AVAILABILITY FOR 2024-05-01
...
Result
  Threshold: UNDETERMINED (not proven, but the unobserved time could reach it)
  Available: 0 s (00:00:00)
  Unavailable: 0 s (00:00:00)
  Unobserved: 86400 s (24:00:00)
```

The amendment has the outage, and also shows what the probes alone found:

```text
AMENDMENT 1 TO THE STATEMENT OF FILING AVAILABILITY FOR 2024-05-01
...
Result, with corrections by staff
  Threshold: REACHED
  Available: 0 s (00:00:00)
  Unavailable: 5400 s (01:30:00)
  Unobserved: 81000 s (22:30:00)

By the probes alone
  Threshold: UNDETERMINED (not proven, but the unobserved time could reach it)
...
Outages
  2024-05-01 10:00:00-03:00 to 2024-05-01 11:30:00-03:00, 5400 s (01:30:00)
    services: filing
    failed components: portal
    see: correction 1 (portal was unavailable)
```

## Commands

| Command | What it does |
|-|-|
| `check FILE` | Checks a configuration file. |
| `init --data FOLDER` | Prepares a missing or empty folder, once, for a new recorder. A folder that an earlier version used needs no `init`. |
| `daemon --config FILE --data FOLDER` | Runs the probes and answers staff. It won't start on a folder that's missing or unprepared, as when its disk isn't mounted. |
| `preview DATE` | Shows what the records say now, without issuing anything. |
| `statement DATE` | Issues the day's statement the first time. After that it prints the same one with its amendments, and warns if the findings have changed, or readings or entries have been lost. |
| `amend DATE` | Issues the changed findings as the next amendment, unless readings or entries have been lost. |
| `maintenance --from TIME --until TIME` | Declares maintenance. |
| `end NUMBER --at TIME` | Ends maintenance early, once, at a past or future time inside its period. It can still be withdrawn. |
| `correct COMPONENT STATE --from TIME --until TIME` | Says that a component was really `available`, `unavailable` or `unobserved`. |
| `withdraw NUMBER` | Withdraws an entry, which then has no effect but is still listed. |
| `entries` | Lists all of the entries. |

`amend`, `maintenance`, `end`, `correct` and `withdraw` also need a `--reason`. Times are on the
court's clock, unless they have an offset. A command exits with 1 if it's refused or fails, and with
2 if its command line is wrong.

Staff's commands reach the daemon through a Unix socket. That's /run/outages/socket unless
`--socket` names another, and its folder has to exist. Other programs can use it too. It takes one
line of JSON, such as `{"command":"statement","date":"2024-05-01"}`, and src/protocol.stet has the
other requests.

## Configuration

[court.example.json](court.example.json) is a fuller example than the one above. Restart the daemon
after you change its configuration.

### Probes

`probes` gives a command for each component. The daemon runs it with no shell, every
`interval_seconds`. Exit code 0 means that the component works. An exit code of 1, 2 or 4 to 125
means that it failed, and so does running past `timeout_seconds`. Anything else means that the probe
can't tell, and leaves the component unobserved. That includes exit code 3, being killed by a
signal, and a program that's missing.

### Rules and services

`rules` lists sets of rules, oldest first. Each set is in force from its `since` date. When the
court changes its rules, add a set and keep the old one, so that past days keep their findings.

In a set, `services` says what each service needs. That's a component's name, or a group written as
`{"all": […]}`, `{"any": […]}` or `{"at_least": 2, "of": […]}`. Groups can hold other groups.

When a component goes out of use, remove its probe and list its name in `retired`. That's refused
while the set in force today, or a later one, still names it.

### Thresholds

Each of a set's `thresholds` is reached by at least `seconds` of downtime between `from` and `until`
on the court's clock. So "more than an hour" is 3601. Separate outages are added together.

A threshold with `"unbroken": true` needs a single outage that long, and the statement gives the
most that any one outage counted. It's one outage for as long as filing stays down, even if what
failed changes. Working service always ends it, and so does unobserved time. Only its seconds in
that day and those hours count. One set of rules may have both kinds of threshold.

### Maintenance

Maintenance counts toward the thresholds like any other time, unless the set has
`"excuses_maintenance": true`. Such a set also has to state `notice_seconds`. Maintenance that was
declared more than that long before it began is then **excused**, which means that its seconds don't
count toward any threshold. An outage during it is still listed, and isn't split in two by it. If
it's ended early, the seconds before its new end stay excused.

Rules that were written before `notice_seconds` was required have been using 0. State that to keep
their days' findings, and add a new set to ask for more.

### Controls

A probe also fails when the recorder's own network is down. A **control** tells the two apart, by
showing that the recorder could see a component. `controls` may give one for any component that a
service needs. It's written like a service's need, over probed components that no service in the set
needs, and it **holds** while that need is met.

A set with controls has to state `margin_seconds`, from 0 to 3600. A failed probe counts only if its
control held in that second, and for that **margin** before and after it. A second between two
failed probes counts only if both of them do, even across midnight, and the control held around that
second too. Any other failure is **set aside**. The component is then unobserved, and the statement
lists the period under "Failures set aside". A probe that worked always stands, and so does a
correction.

Choose controls that are on the recorder's path but not the court's. The portal's might be two
unrelated sites, reached over the link that the recorder reaches the portal by. Make the margin at
least `timeout_seconds`, since probes in flight notice a cut at different moments. If a control's
probes are new, put it in a new set of rules, since a day that has no readings for them would have
every failure set aside.

### Who may use it

Only the daemon's own user may use the socket, unless `staff_group` gives the number of a group that
may too. Every entry and document records the user who asked for it.

## The data folder

| Name | What it holds |
|-|-|
| readings/ | The readings, in a file for each component and each date in UTC. |
| ledger.json | The staff's entries. |
| ledger-seals/ | A **seal** for each version of the ledger, which is its checksum. |
| statements/ | The issued documents, as plain text. |
| register/ | The **register**, which has each document's checksum. |
| inventories/ | An **inventory** for each document, which lists the readings that it rests on. The document's heading names it. |

The daemon removes nothing, so back up the whole folder and watch its size. A reading takes about 65
bytes, and 10 more in an inventory. You can delete old readings once their days need no more
amendments. One date's folder may serve two of the court's days. A day also needs its controls'
readings for the margin on each side, and around the probes of a failure that crosses midnight.

If a document is lost, restore any exact copy of it.

If a day loses a reading that it had when its latest document was issued, `statement` and `amend`
name the file, and the day can't be amended until the reading is back. The order of a file's lines
doesn't matter, so if it has grown since its backup, append the backup to it.

If the ledger loses an entry, an ending or a withdrawal that a day's latest document lists, the day
can't be amended until ledger.json and its seals are back. Declaring it afresh makes another entry,
and doesn't help. If you can only find an older ledger.json, remove the highest-numbered seals until
it's accepted, so that the other days can go on. What was entered later is then gone, and its
numbers will be used again.

## What's proved

The code states rules as *claims*, and `stet prove` shows that each holds for every input. The
claims are about what follows from the readings, the entries and the rules, second by second. They
don't show that the readings are true, and they take the court's clock as given: where a day starts
and ends, and what time each second shows.

### A day's findings

The available, unavailable and unobserved seconds are counted exactly, for filing and for each
service, and filing's add up to the day. Every unavailable second is in exactly one listed outage,
and no other second is in any. The same goes for the unobserved periods.

One working substitute keeps an `any` group up. If all of a service's components were observed, so
is the service. If the readings and corrections are true, then so are the outages, the available
time and a verdict of REACHED or NOT REACHED, whatever the unobserved components were doing.

Each threshold counts just the seconds in its hours that aren't excused. The day is REACHED if any
threshold is, and NOT REACHED if every one is. An unbroken threshold is REACHED just if one outage
has enough of those seconds. It's NOT REACHED just if no outage would be enough, even had filing
been down whenever it was unobserved.

A day is judged by the rules in force on it, all of the staff's entries, and the readings that were
found for the components that those rules name.

### Readings and controls

By its probes, a component is down in just the seconds that some reading says it failed and none
says it worked. It's up in just the opposite case. So it's unobserved where its readings disagree, as
they may after the clock is set back.

A reading reaches back only to the probe before it, and only if that one agreed and began less than
two intervals earlier. Exit codes mean what [Probes](#probes) says. That the running daemon records
by these two rules is only tested.

No second of an outage rests on a probe that was set aside. A failed second counts just when
[Controls](#controls) says that it does. Otherwise it's unobserved, and it's listed as set aside
unless staff have corrected it. Controls only turn unavailable seconds into unobserved ones, so a
day that's REACHED or NOT REACHED with them would be so without them.

### Maintenance and corrections

A second is excused just if the rules allow that, and it's in maintenance that was declared with
more than the required notice, hasn't been withdrawn, and hadn't ended by then. Declaring
maintenance hides no outage, and excuses no second that has begun. If the maintenance itself has
begun, it can't change the verdict. Ending maintenance excuses nothing new, and leaves the seconds
before its new end as they were.

A correction overrides the probes and the controls, unless it's withdrawn. Where two overlap, the
later one wins. "By the probes alone" is worked out in the same way as the result, with the
maintenance and without the corrections. It's given just when a correction that isn't withdrawn
touches the day or, for a control's component, the time around it in which the controls matter.

### Entries and documents

These proofs say what's never done. That a proper request is granted is only tested.

The ledger only changes by adding one entry, dated by the recorder's clock, or by ending or
withdrawing one. An entry is saved before it's acknowledged. A correction is entered with the
component and state that were asked for, and only if it ends in the past. Maintenance is refused if
a reading is found in it that's later than the recorder's clock, since the clock must then be wrong.

A statement isn't issued until its day and the margin after it are over, and so is the margin after
any failed probe that it rests on. A document gets its day's next number, after all that statements/
or register/ has, and carries that day's findings. It's saved, and then registered, before the
person who asked is given it.

A day isn't amended if a reading in its latest document's inventory can't be found. Nor is it
amended unless the entries that it's judged on were compared with that document, and none was found
to be lost. Making and finding the inventory, and comparing the entries, are only tested.

Apart from appending to readings, saving the ledger and running probes, the program only creates
files and folders. So it never replaces or removes an issued document.

## What's checked as it runs

Each time a day's documents are read, each is checked against its own SHA-256, its day and number,
the document before it, and the register. One that the register lacks is entered there before it's
shown. That catches a document that's lost, damaged, replaced or in the wrong place.

Each time the ledger is read, it's checked against its latest seal. Before and after each request,
the data folder is checked to be the one that the daemon locked. It's proved that those two checks
are made. How they compare is only tested.

## What's only tested

`stet test --scripts` runs the tests. Besides the jobs that are named above, nothing is proved about
these:

- Putting the findings into words is only tested, and so is which services and components are blamed
  for a period. On generated days of a few seconds, the printed verdicts, totals, periods, blame and
  failures set aside are compared with a slow model, in src/model.tests.
- Tests show that a day with no controls, or no unbroken threshold, gets the findings that earlier
  versions gave it.
- They cover reading the configuration and the times that staff type, finding the components that
  rules name, and time zones and clock changes.
- They cover running the probes, what's made of a timeout, a crash or a missing program, and
  noticing that the recorder was held up.
- They cover the files' formats and names, finding readings in them, `init`, and the socket.
- They cover the warnings that `statement` gives, a heading's line about how far apart the probes
  were, that an amendment waits for the margin, and when `end` or a retired component is refused.
- Simulations show that what someone has seen outlasts kills, power cuts, failing disks and
  simultaneous requests. The slowest of them try only some of their faults and orders.

The scripts in test/ use real processes and signals, and a day with a reading every second, with and
without controls.

## Limits

### What probes can get wrong

- Two probes in a row that agree stand for all the time between them, so a shorter outage or a
  shorter recovery can go unseen. The heading of each new document and preview says so, with the
  length of the day's longest reading.
- A slow probe's failure is dated by its start, which may be before the component failed.
- All of the probes start together, so heavy ones can time each other out. That counts as failure.
- A script that's missing, or that crashes under its interpreter, exits with 1 or 2. That counts as
  failure too. So `["python3", "check.py"]` records the component as down if there's no check.py.
- A cut in the recorder's link goes unnoticed if the controls' probes miss it, as when it falls
  between two of them. The failures that it causes still count.
- If a control goes over the court's own link, that link's failure is set aside, though lawyers
  really couldn't file.

### What the rules and entries can get wrong

- With a `notice_seconds` of 0, staff can stop the count during an outage, by declaring maintenance
  from the next second. Any notice that's shorter than a threshold can do the same.
- Unobserved time doesn't join two outages, even in excused maintenance. So a restart of the
  recorder in the middle of one can leave an unbroken threshold UNDETERMINED, until staff correct
  the gap.
- Correcting a component that the day's rules don't name changes no total or verdict, though the
  correction is accepted and listed.
- Reordering the services in a set of rules makes its issued days need amendments, though their
  facts are the same.

### The clock is trusted

- The recorder's clock dates every reading and entry. If it runs ahead, a day that hasn't come can
  have readings and be issued.
- A clock that's set back can let maintenance excuse a past outage that has no readings, such as one
  that staff entered as a correction. `maintenance` only checks the clock against the readings that
  are on the disk.

### Lost and damaged records

- A reading that's damaged before its day is issued is only logged. Its seconds are unobserved, and
  staff get no warning.
- If there's no copy of a lost reading or entry that a day's latest document rests on, that day can
  never be amended. Its documents can still be printed.
- A document from before there were inventories isn't protected against lost readings.
- Nothing notices an entry that's lost along with its seals, unless a day's latest document lists
  it. So after going back to an older ledger, enter what's missing before you issue those days.
  Maintenance that's declared afresh has only the notice that it gives then, which can change a
  verdict.
- Nothing notices the loss of the latest document together with its checksum. So an older backup of
  the whole folder goes unnoticed, and the numbers that it lacks are issued again.
- The checksums don't stop a forger who can write in the data folder.

## Finding your way in the code

| To change | Start in src/ at |
|-|-|
| How probes are run and recorded | probes.stet, readings.stet and journal.stet |
| What a request does | desk.stet, and its parts in desk/ |
| Which readings a day rests on | day_readings.stet |
| How the findings are worked out | findings.stet. What they have to be is in facts.stet, and the harm that they can't do is in promises.stet. |
| The words of a document | wording.stet. The text that's parsed again, and so can never be reworded, is in read_back/. |
| A test's court, readings or commands | support/, beginning with courts.tests |

NOTES.md has the rules that must always hold, and the finer ones that this page leaves out.
