"""What the scripts about the densest day share: writing its readings, and measuring the daemon."""
import functools
import os
import time
import zlib
from pathlib import Path

DAY = 86400
MIDNIGHT = 1714532400  # 2024-05-01 in São Paulo


@functools.cache
def stamp(second):
    return time.strftime("%Y-%m-%dT%H:%M:%SZ", time.gmtime(MIDNIGHT + second))


def write_readings(name, works):
    """Writes a reading for each second in `works`, which says whether the component worked then.
    Seconds are counted from the day's start."""
    files = {}
    for second, worked in works.items():
        answer = "worked exit 0" if worked else "failed exit 1"
        fields = f"{stamp(second)} {stamp(second + 1)} {answer}"
        checksum = zlib.crc32((name + fields).encode())
        files.setdefault(stamp(second)[:10], []).append(f"{checksum:08x} {fields}\n")
    for date, lines in files.items():
        os.makedirs(f"data/readings/{date}", mode=0o700, exist_ok=True)
        Path(f"data/readings/{date}/{name}.log").write_text("".join(lines))
    os.chmod("data", 0o700)


def peak_memory(process):
    status = Path(f"/proc/{process.pid}/status").read_text()
    return status.split("VmHWM:")[1].split("\n")[0].strip()
