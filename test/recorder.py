"""What the scripts share: running the built program, $PROGRAM, and reading what it says."""
import contextlib
import json
import os
import re
import subprocess
import time

PROGRAM = os.environ["PROGRAM"]


def configure(probes, services, more_rules=None, **settings):
    rules = {
        "since": "2020-01-01",
        "services": services,
        "thresholds": [{"from": "06:00", "until": "23:00", "seconds": 3601}],
        **(more_rules or {}),
    }
    config = {
        "court": "Tribunal de Teste",
        "time_zone": "America/Sao_Paulo",
        "interval_seconds": 1,
        "timeout_seconds": 1,
        "probes": probes,
        "rules": [rules],
        **settings,
    }
    with open("court.json", "w") as file:
        json.dump(config, file)


def run(*arguments):
    command = [PROGRAM, "--socket", "socket", *arguments]
    return subprocess.run(command, capture_output=True, text=True, timeout=120)


def printed(*arguments):
    result = run(*arguments)
    assert result.returncode == 0, result.stderr
    return result.stdout


def wait_for(condition):
    deadline = time.monotonic() + 30
    while not condition():
        assert time.monotonic() < deadline, "timed out"
        time.sleep(0.05)


@contextlib.contextmanager
def daemon(log=None):
    options = ["--config", "court.json", "--data", "data"]
    process = subprocess.Popen([PROGRAM, "--socket", "socket", "daemon", *options], stderr=log)
    try:
        wait_for(lambda: run("entries").returncode == 0)
        yield process
    finally:
        process.kill()
        process.wait()


def totals(document):
    """The available, unavailable and unobserved seconds."""
    labels = ["Available", "Unavailable", "Unobserved"]
    return [int(re.search(rf"{label}: (\d+) s", document)[1]) for label in labels]
