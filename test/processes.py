#!/usr/bin/env python3
"""Runs the recorder with real probes, signals and sockets."""
import contextlib
import datetime
import fcntl
import glob
import os
import re
import signal
import socket
import stat
import time
from pathlib import Path

from recorder import configure, daemon, printed, run, totals, wait_for


def spans(component, answer):
    found = []
    for path in sorted(glob.glob(f"data/readings/*/{component}.log")):
        for line in Path(path).read_text().split("\n")[:-1]:
            _, start, end, rest = line.split(" ", 3)
            if rest == answer:
                times = [datetime.datetime.strptime(t, "%Y-%m-%dT%H:%M:%S%z") for t in (start, end)]
                found.append([t.timestamp() for t in times])
    return found


def is_running(pid):
    try:
        return Path(f"/proc/{pid}/stat").read_text().split()[2] != "Z"
    except (FileNotFoundError, ProcessLookupError):
        return False


def family(pid):
    """A process and all of its descendants."""
    children = []
    for path in glob.glob(f"/proc/{pid}/task/*/children"):
        with contextlib.suppress(FileNotFoundError, ProcessLookupError):
            children += Path(path).read_text().split()
    return [pid] + [each for child in children for each in family(int(child))]


configure(
    probes={
        "portal": ["test", "!", "-e", "portal-down"],
        "hung": ["sh", "-c", "trap 'exit 0' TERM; setsid sleep 60 & echo $! >> orphans; wait"],
        "missing": ["./no-such-probe"],
        "crashing": ["sh", "-c", "kill -KILL $$"],
    },
    services={"filing": {"any": ["portal", "hung"]}},
    staff_group=os.getgid(),
)

# The daemon creates nothing until its folder has been prepared.
before = sorted(os.listdir())
refused = run("daemon", "--config", "court.json", "--data", "data")
assert refused.returncode == 1 and "init" in refused.stderr, refused.stderr
assert sorted(os.listdir()) == before
printed("init", "--data", "data")

with daemon() as process:
    assert stat.S_IMODE(os.stat("socket").st_mode) == 0o660
    assert stat.S_IMODE(os.stat("data").st_mode) == 0o700

    # A probe that hangs has failed, and what it started is killed, even in another session.
    wait_for(lambda: spans("portal", "worked exit 0") and len(spans("hung", "failed timeout")) > 1)
    assert not is_running(Path("orphans").read_text().split()[0])
    assert not spans("hung", "worked exit 0")
    assert not glob.glob("data/readings/*/missing.log") + glob.glob("data/readings/*/crashing.log")

    # A second recorder can't take the socket, even with a folder of its own.
    printed("init", "--data", "other")
    second = run("daemon", "--config", "court.json", "--data", "other")
    assert second.returncode == 1 and "can't listen" in second.stderr, second.stderr

    # A request that's too long or unfinished gets an error, even if it's valid JSON.
    for request, problem in [
        (b" " * (10 << 20) + b'{"command":"entries"}\n', "is over 65536 bytes"),
        (b'{"command":"entries"}', "ended without its newline"),
    ]:
        with socket.socket(socket.AF_UNIX) as client:
            client.connect("socket")
            client.sendall(request)
            client.shutdown(socket.SHUT_WR)
            assert client.makefile().read() == f'{{"error":"the request {problem}"}}\n'

    # While the recorder is frozen, it can't vouch for an outage that goes on.
    Path("portal-down").touch()
    wait_for(lambda: len(spans("portal", "failed exit 1")) > 2)
    process.send_signal(signal.SIGSTOP)
    frozen = time.time()
    time.sleep(5)
    process.send_signal(signal.SIGCONT)
    wait_for(lambda: spans("portal", "failed exit 1")[-1][1] > frozen + 6)
    for start, end in spans("portal", "failed exit 1") + spans("hung", "failed timeout"):
        assert not start <= frozen + 2.5 < end

    statement = printed("statement", "2024-05-01")
    assert totals(statement) == [0, 0, 86400] and f"by user {os.getuid()}" in statement

# That one was killed, so its socket is still there.
configure(probes={"portal": ["true"]}, services={"filing": "portal"})
with daemon() as process:
    assert stat.S_IMODE(os.stat("socket").st_mode) == 0o600
    again = run("statement", "2024-05-01")
    assert again.stdout == statement and "needs an amendment" in again.stderr
    process.terminate()
    assert process.wait(30) == 0

wait_for(lambda: not any(is_running(pid) for pid in Path("orphans").read_text().split()))

# A healthy probe that's frozen along with the recorder, as in a paused container, hasn't failed.
configure(
    probes={"healthy": ["sh", "-c", "touch began; sleep 1; sleep 0.5"]},
    services={"filing": "healthy"},
    interval_seconds=3,
    timeout_seconds=3,
)
with daemon() as process:
    wait_for(Path("began").exists)
    time.sleep(0.1)
    members = family(process.pid)
    for sent, lasting in [(signal.SIGSTOP, 3), (signal.SIGCONT, 0)]:
        for pid in members:
            with contextlib.suppress(ProcessLookupError):
                os.kill(pid, sent)
        time.sleep(lasting)
    wait_for(lambda: spans("healthy", "worked exit 0"))
    assert not spans("healthy", "failed timeout")

# A log that nobody reads stops neither the probes nor the staff.
own_rights = re.search("NoNewPrivs.*", Path("/proc/self/status").read_text())[0]
configure(
    probes={
        "logged": ["test", "!", "-e", "logged-down"],
        "may-sudo": ["grep", "-Fx", own_rights, "/proc/self/status"],
    },
    services={"filing": "logged"},
)
reader, writer = os.pipe()
with daemon(log=writer) as process:
    wait_for(lambda: len(spans("logged", "worked exit 0")) > 1)
    os.read(reader, 1 << 16)
    os.write(writer, b"x" * fcntl.fcntl(writer, fcntl.F_GETPIPE_SZ))
    Path("logged-down").touch()
    wait_for(lambda: len(spans("logged", "failed exit 1")) > 2)
    assert printed("entries")

    # Probes keep the right to use sudo, which a server's children lose.
    assert spans("may-sudo", "worked exit 0") and not spans("may-sudo", "failed exit 1")
    process.terminate()
    assert process.wait(30) == 0
