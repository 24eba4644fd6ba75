# Filing Outage Recorder

A Linux daemon that probes a court's filing services, and issues a statement of each day's outages,
its unobserved periods, and whether the court's threshold was reached. The same program is the
staff's client.

## Try it

Build it with `stet build -o outages`. Here the portal is down whenever a file named `down` exists.

```sh
cat > demo.json <<'END'
{
  "court": "Demo", "time_zone": "America/Sao_Paulo", "interval_seconds": 1, "timeout_seconds": 1,
  "probes": {"portal": ["test", "!", "-e", "down"]},
  "rules": [{
    "since": "2024-01-01",
    "services": {"filing": "portal"},
    "thresholds": [{"from": "00:00", "until": "24:00", "seconds": 3}]
  }]
}
END
./outages check demo.json
./outages --socket demo.sock daemon --config demo.json --data data &
sleep 2; touch down; sleep 5; rm down

staff() { ./outages --socket demo.sock "$@"; }
staff preview "$(TZ=America/Sao_Paulo date +%F)"
staff maintenance --from 2030-01-05T22:00 --until 2030-01-06T02:00 --reason "Database upgrade"
staff withdraw 1 --reason "Postponed"
staff statement 2024-05-01
staff correct portal unavailable --from 2024-05-01T10:00 --until 2024-05-01T11:30 --reason "Ticket 41"
staff amend 2024-05-01 --reason "An outage was found in the proxy's log"
staff entries
kill $!
```

| Command | What it does |
|-|-|
| `preview DATE` | Shows what the records say now, without issuing anything |
| `statement DATE` | Issues the statement the first time, once the day is over. After that it prints the same one and its amendments, and warns if the findings have since changed |
| `amend DATE` | Issues the changed findings as the next numbered amendment |
| `maintenance` | Declares maintenance |
| `correct COMPONENT STATE` | Says that a component was really `available`, `unavailable` or `unobserved` |
| `withdraw NUMBER`, `entries` | Withdraws a declaration or a correction, or lists them all |

Times are on the court's clock, unless they have an offset. A command exits with 1 if it's refused
or fails, and with 2 if its command line is wrong. The socket is /run/outages/socket by default, and
its folder has to exist. It takes one line of JSON, such as
`{"command":"statement","date":"2024-05-01"}`, and src/protocol.stet has the rest.

## Configuration

[court.example.json](court.example.json) is a fuller example. Restart the daemon after a change.

- **`probes`** has a command for each component, run with no shell every `interval_seconds`. Exit
  code 0 means that it works. 1, 2, 4 to 125, or running past `timeout_seconds`, means that it
  failed. Anything else, such as 3, a crash or a missing program, means that the probe can't tell.
- **`rules`** lists the court's rules, oldest first, each in force from its `since` date. When they
  change, add a set and keep the old one. List components that only old sets name in `retired`.
  - **`services`** says what each service needs: a component's name, `{"all": […]}`, `{"any": […]}`
    or `{"at_least": 2, "of": […]}`. Filing is unavailable while any service is.
  - **`thresholds`** are each reached by at least `seconds` of downtime, unbroken or not, between
    `from` and `until`. So "more than an hour" is 3601. Reaching any one is enough. The verdict is
    *undetermined* if it hangs on the unobserved time.
  - **`excuses_maintenance`**, if true, leaves maintenance out of the thresholds when it was declared
    more than `notice_seconds` (by default 0) before it began.
- **`staff_group`** is the number of a group that may use the socket. Without it, only the daemon's
  own user may. Every entry and document records the user who asked for it.

The data folder has the probes' evidence in readings/, the staff's entries in ledger.json, and the
issued documents, as plain text, in statements/. Nothing is ever pruned, so back it up and watch its
size: a reading takes about 65 bytes.

## What's proved

- A day's available, unavailable and unobserved seconds add up to its length. Its listed outages
  add up to the unavailable total, and its unobserved periods to the unobserved one.
- A component is down in just the seconds that some reading says it failed and none says it worked,
  however the readings overlap. The periods found in a timeline never overlap.
- If the components' states are true, a service that's called down or up really was, by the court's
  definition, whatever its unobserved components were doing. If all were observed, so is the
  service. One working substitute keeps an `any` group up.
- A reading covers more than its own second only back to a previous one that agreed with it, less
  than two intervals before.
- A threshold's *reached* or *not reached* would be the same whatever happened in the unobserved
  seconds.
- A second is only excused by standing maintenance that was declared before it, under rules that
  allow that. A component's second only differs from its probe's if a standing correction says so.

The compiler also checks that, apart from appending readings, saving the ledger and running probes,
the program's only writes are to create files, folders and its lock. An issued document is checked
against its SHA-256 each time it's read, which catches damage but not a forger who can write there.

## What's only tested

The code that joins those parts is only tested: reading the configuration, time zones and clock
changes, running probes, the files, the socket, and a statement's wording. So is the rule that an
issued statement never changes, under simulated kills, power cuts, failing disks and simultaneous
requests. The scripts in test/ use real processes and signals, and a day with a reading every second.
