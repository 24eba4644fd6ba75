#!/usr/bin/env python3
"""Issues the densest day again, with a control for each component and a reading every second of the
margins. The widest margin is the most work, and one of 0 sets the most periods aside."""
import itertools
import os
import random
import time
from pathlib import Path

from dense_day import DAY, peak_memory, write_readings
from recorder import configure, daemon, run, totals

WIDEST = 3600
seconds = range(-WIDEST, DAY + WIDEST)
names = [f"server-{n}" for n in range(int(os.environ.get("COMPONENTS", 10)))]
quorum = len(names) * 3 // 4
generator = random.Random(1)


def record(name, weights):
    """Returns whether the component worked in each second."""
    works = dict(zip(seconds, generator.choices([True, False], weights, k=len(seconds))))
    write_readings(name, works)
    return works


# Some controls seldom fail, and others do all the time.
controls = {name: f"near-{name}" for name in names}
works = {name: record(name, [3, 1]) for name in names}
for n, control in enumerate(controls.values()):
    works[control] = record(control, [1, 1] if n % 2 else [20000, 1])


def expected(margin):
    """The totals, and the number of periods that are set aside."""
    working, failed, periods = [0] * DAY, [0] * DAY, 0
    for name, control in controls.items():
        blind = [0, *itertools.accumulate(not answer for answer in works[control].values())]
        was_aside = False
        for s in range(DAY):
            sees = blind[WIDEST + s + margin + 1] == blind[WIDEST + s - margin]
            is_aside = not works[name][s] and not sees
            working[s] += works[name][s]
            failed[s] += not works[name][s] and sees
            periods += is_aside and not was_aside
            was_aside = is_aside
    available = sum(count >= quorum for count in working)
    unavailable = sum(len(names) - count < quorum for count in failed)
    return [available, unavailable, DAY - available - unavailable], periods


def issue(margin, *command):
    rules = {"controls": controls, "margin_seconds": margin}
    configure({name: ["true"] for name in works}, {"filing": {"at_least": quorum, "of": names}}, rules)
    with daemon() as process:
        began = time.monotonic()
        result = run(*command)
        took = time.monotonic() - began
        peak = peak_memory(process)
    print(f"margin {margin}: {len(result.stdout)} bytes in {took:.1f} s, with a peak of {peak}")
    return result


def check(margin, *command):
    result = issue(margin, *command)
    assert result.returncode == 0, result.stderr
    listed = result.stdout.split("\nFailures set aside\n")[1].split("\n\n")[0].splitlines()
    assert (totals(result.stdout), len(listed)) == expected(margin)


check(WIDEST, "statement", "2024-05-01")

# The statement rests on the margin's last second, even once the rules have no margin.
file = Path(f"data/readings/2024-05-02/{controls[names[-1]]}.log")
whole = file.read_text()
file.write_text("".join(whole.splitlines(keepends=True)[:-1]))
refused = issue(0, "amend", "2024-05-01", "--reason", "margin")
assert refused.returncode == 1 and f"restore {file}" in refused.stderr, refused.stderr
file.write_text(whole)
check(0, "amend", "2024-05-01", "--reason", "margin")
