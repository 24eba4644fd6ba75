#!/usr/bin/env python3
"""Issues a statement from the densest day that can be recorded: a reading every second, with
outages that come and go all the time. COMPONENTS sets how many components there are."""
import hashlib
import itertools
import os
import random
import time
from pathlib import Path

from dense_day import DAY, peak_memory, write_readings
from recorder import configure, daemon, printed, run, totals

names = [f"server-{n}" for n in range(int(os.environ.get("COMPONENTS", 20)))]
quorum = len(names) * 3 // 4

generator = random.Random(1)
working, failed = [0] * DAY, [0] * DAY
for name in names:
    draws = generator.choices([True, False, None], [75, 22, 3], k=DAY)
    works = {second: draw for second, draw in enumerate(draws) if draw is not None}
    write_readings(name, works)
    for second, worked in works.items():
        (working if worked else failed)[second] += 1

available = sum(count >= quorum for count in working)
unavailable = sum(len(names) - count < quorum for count in failed)

is_down = [len(names) - count < quorum for count in failed[6 * 3600:23 * 3600]]
longest = max(sum(seconds) for _, seconds in itertools.groupby(is_down))

hours = {"from": "06:00", "until": "23:00", "seconds": 3601}
configure(
    {name: ["true"] for name in names},
    {"filing": {"at_least": quorum, "of": names}},
    {"thresholds": [hours, {**hours, "unbroken": True}]},
)
with daemon() as process:
    began = time.monotonic()
    statement = printed("statement", "2024-05-01")
    took = time.monotonic() - began
    assert totals(statement) == [available, unavailable, DAY - available - unavailable]
    assert f"counted {sum(is_down)} s unavailable, with" in statement
    assert f"counted {longest} s unavailable in one outage, with" in statement
    assert printed("statement", "2024-05-01") == statement

    body, _, checksum = statement.rpartition("SHA-256 of all the lines above: ")
    assert hashlib.sha256(body.encode()).hexdigest() == checksum.strip()

    # One lost line among them all stops an amendment.
    file = Path(f"data/readings/2024-05-02/{names[-1]}.log")
    whole = file.read_text()
    file.write_text(whole.split("\n", 1)[1])
    period = ["--from", "2024-05-01T10:00", "--until", "2024-05-01T11:00", "--reason", "log"]
    printed("correct", names[0], "unavailable", *period)
    refused = run("amend", "2024-05-01", "--reason", "log")
    assert refused.returncode == 1 and f"restore {file}" in refused.stderr, refused.stderr
    file.write_text(whole)
    assert printed("amend", "2024-05-01", "--reason", "log").startswith("AMENDMENT 1")

    print(f"{len(statement)} bytes in {took:.1f} s, with a peak of {peak_memory(process)}")
