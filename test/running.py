#!/usr/bin/env python3
"""Checks which real converters `running` shows, and which it calls overdue."""

import os
import time

from harness import NAME, run, running_table, write_document
from logs import batch, record
from overdue_scenes import (
    HELPER, convert, convert_around_a_floor, convert_with_workers, run_checks, stat,
    write_usual_log,
)

MEDIUM = "inputs of 1 MB to 10 MB"


def running(*arguments):
    return run("running", "demo.log", *arguments)


def check_groups():
    pids = []
    for document in ["medium.pdf", "large.pdf", ""]:
        pids.append(convert(document).pid)
        time.sleep(1)
    time.sleep(2)
    pids.append(convert("medium.pdf").pid)
    time.sleep(0.05)

    rows, count = running_table("demo.log")
    assert running("--overdue") == f"{pids[0]}\n"
    assert [(int(row[0]), row[2], *row[6:]) for row in rows] == [
        (pids[0], MEDIUM, "2s", "<- overdue"),
        (pids[1], "inputs of 10 MB to 100 MB", "none"),
        (pids[2], "no group (size unknown)", "none"),
        (pids[3], MEDIUM, "2s"),
    ], rows
    assert rows[1][5] == rows[2][5] == "?", rows
    assert count == "4 converters running, 1 overdue.", count


def check_workers():
    _, family = convert_with_workers()
    time.sleep(2.1)
    rows, count = running_table("demo.log")
    assert [int(row[0]) for row in rows] == family[:1], rows
    assert count == "1 converter running, 1 overdue.", count
    assert running("--overdue") == " ".join(map(str, family)) + "\n"
    assert running(HELPER) == "No converters are running.\n"


def check_logged():
    write_document("gone.pdf", 2_000_000)
    pid = convert("gone.pdf", first="echo; exec sleep 120").pid
    os.remove("gone.pdf")
    time.sleep(2.1)
    with open("/proc/sys/kernel/random/boot_id") as file:
        boot, start_ticks = file.read().strip(), int(stat(pid)[19])

    def log_as(boot, ticks):
        write_usual_log(batch([record(pid, NAME, 2_000_000, [0.01, 1], start=ticks / 100)], boot))

    log_as(boot, start_ticks)
    [row], _ = running_table("demo.log")
    assert row[:3] + row[6:] == [str(pid), NAME, MEDIUM, "2s", "<- overdue"], row
    for other in [("another", start_ticks), (boot, start_ticks - 1)]:
        log_as(*other)
        assert running() == "No converters are running.\n"


def check_floor():
    def timeouts(*options):
        rows, _ = running_table("demo.log", "--killed", "ten.csv", *options)
        return [(int(row[0]), *row[6:]) for row in rows]

    family, younger = convert_around_a_floor()
    floor = ["--at-least", "7s"]
    assert timeouts() == [(family[0], "2s", "<- overdue"), (younger, "2s", "<- overdue")]
    assert timeouts(*floor) == [(family[0], "7s", "<- overdue"), (younger, "7s")]
    assert running("--killed", "ten.csv", "--overdue", *floor) == " ".join(map(str, family)) + "\n"


run_checks(check_groups, check_workers, check_logged, check_floor)
