"""The logs and the real converters that running.py and kill_script.py share."""

import os
import time
from pathlib import Path

from harness import (
    NAME, cleaning_up, start_converter, wait_until_ready, write_converter, write_document,
)
from logs import batch, hundred, record, write_log

HELPER = f"helper-{os.getpid()}"


def write_usual_log(*more_batches):
    """Each group's timeout is 2s."""
    records = (
        hundred(10_000_000, NAME, 2_000_000)
        + hundred(10_000_100, NAME, None)
        + hundred(10_000_200, HELPER, 2_000_000)
    )
    write_log("demo.log", [batch(records), *more_batches])


def convert(document="", first=""):
    return wait_until_ready(start_converter(f"exec ./{NAME} {document}", first))


def convert_with_workers():
    """Returns a converter, and the ids of it, its helper and the helper's sleep."""
    helper = "echo $$ > workers; sleep 120 & echo $! >> workers"
    converter = convert("medium.pdf", first=f"FIRST='{helper}' ./{HELPER} medium.pdf & wait")
    workers = Path("workers").read_text().split()
    return converter, [converter.pid, *sorted(map(int, workers))]


def convert_around_a_floor():
    """Returns the ids of a family that's older than 7s, and of a converter that's younger.

    Both are older than their timeout of 2s. In the log, 390 completed at 1.5s, and the ten in
    ten.csv were killed at 30s.
    """
    quick, killed = range(10_000_000, 10_000_390), range(10_000_390, 10_000_400)
    write_log("demo.log", [
        batch(record(pid, NAME, 2_000_000, [0.01, 1], ended=1.5) for pid in quick),
        batch(record(pid, NAME, 2_000_000, [0.01, 29.5], ended=30) for pid in killed),
    ])
    Path("ten.csv").write_text("pid,time\n" + "".join(f"{pid},\n" for pid in killed))

    _, family = convert_with_workers()
    time.sleep(5)
    younger = convert("medium.pdf").pid
    time.sleep(3)
    return family, younger


def stat(pid):
    with open(f"/proc/{pid}/stat") as file:
        return file.read().rsplit(")", 1)[1].split()


def run_checks(*checks):
    """Each check starts with the usual log, and with no converter running."""
    for name in [NAME, HELPER]:
        write_converter(name)
    write_document("medium.pdf", 2_000_000)
    write_document("large.pdf", 50_000_000)

    for check in checks:
        write_usual_log()
        with cleaning_up():
            check()
