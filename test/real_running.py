#!/usr/bin/env python3
"""Shows real processes with the built program, and checks which are overdue."""

import json
import os
import re
import signal
import subprocess
import time

PROGRAM = os.environ["PROGRAM"]
CONV, HELPER = f"conv-{os.getpid()}", f"helper-{os.getpid()}"
MEDIUM = "inputs of 1 MB to 10 MB"

# Each runs its first argument, says so, and then waits for a line that never comes.
CONVERTER = """#!/bin/bash
eval "$1"
echo
read -t 120
"""
started = []


def record(pid, program, input_bytes, alive_until=1, exits=False, start_ticks=0):
    def reading(age):
        return {"age": age, "processor": 0}

    return {
        "process": {"pid": pid, "start_ticks": start_ticks},
        "started": "2027-01-08T09:00:00Z",
        "program": program,
        "input_bytes": input_bytes,
        "readings": [reading(0.01), reading(alive_until)],
        "ending": {"exited": reading(1.5)} if exits else "running",
    }


def write_log(*more_batches):
    """In each group, 95 complete at 1.5s and five are still running at 6s, so the timeout is 2s."""
    records = []
    for program, size in [(CONV, 2_000_000), (CONV, None), (HELPER, 2_000_000)]:
        for number in range(100):
            pid = 10_000_000 + len(records)
            records.append(record(pid, program, size, 1 if number < 95 else 6, exits=number < 95))

    with open("demo.log", "w") as log:
        log.write("too-long log 1\n")
        for batch in [{"boot": "earlier", "records": records}, *more_batches]:
            log.write(json.dumps(batch) + "\n")


def write_document(path, size):
    with open(path, "wb") as document:
        document.truncate(size)


def convert(*arguments, first=""):
    started.append(subprocess.Popen(
        [f"./{CONV}", first, *arguments],
        stdin=subprocess.PIPE, stdout=subprocess.PIPE, start_new_session=True,
    ))
    started[-1].stdout.readline()
    return started[-1].pid


def end_all():
    while started:
        converter = started.pop()
        if converter.poll() is None:
            os.killpg(converter.pid, signal.SIGKILL)
            converter.wait()


def running(*arguments):
    return subprocess.check_output([PROGRAM, "running", "demo.log", *arguments], text=True)


def table():
    """Returns each row's cells, and the last line."""
    _, *lines, blank, count = running().splitlines()
    assert blank == "", blank
    return [re.split(r"  +", line.strip()) for line in lines], count


def stat(pid):
    with open(f"/proc/{pid}/stat") as file:
        return file.read().rsplit(")", 1)[1].split()


def convert_with_workers():
    """Returns the ids of a converter, its helper, and the helper's sleep."""
    helper = "echo $$ > workers; sleep 120 & echo $! >> workers"
    converter = convert("medium.pdf", first=f"./{HELPER} '{helper}' medium.pdf <&0 & wait")
    with open("workers") as workers:
        return [converter, *sorted(map(int, workers))]


def check_groups():
    pids = []
    for arguments in [["medium.pdf"], ["large.pdf"], []]:
        pids.append(convert(*arguments))
        time.sleep(1)
    time.sleep(2)
    pids.append(convert("medium.pdf"))
    time.sleep(0.05)

    rows, count = table()
    assert running("--overdue") == f"{pids[0]}\n"
    assert [(int(row[0]), row[2], *row[6:]) for row in rows] == [
        (pids[0], MEDIUM, "2s", "<- overdue"),
        (pids[1], "inputs of 10 MB to 100 MB", "none"),
        (pids[2], "no group (size unknown)", "none"),
        (pids[3], MEDIUM, "2s"),
    ], rows
    assert rows[1][5] == rows[2][5] == "?", rows
    assert count == "4 converters running, 1 overdue.", count


def check_workers():
    family = convert_with_workers()
    time.sleep(2.1)
    rows, count = table()
    assert [int(row[0]) for row in rows] == family[:1], rows
    assert count == "1 converter running, 1 overdue.", count
    assert running("--overdue") == " ".join(map(str, family)) + "\n"
    assert running(HELPER) == "No converters are running.\n"


def check_logged():
    write_document("gone.pdf", 2_000_000)
    pid = convert("gone.pdf", first="echo; exec sleep 120")
    os.remove("gone.pdf")
    time.sleep(2.1)
    with open("/proc/sys/kernel/random/boot_id") as file:
        boot, start = file.read().strip(), int(stat(pid)[19])

    def log_as(boot, start):
        write_log({"boot": boot, "records": [record(pid, CONV, 2_000_000, start_ticks=start)]})

    log_as(boot, start)
    [row], _ = table()
    assert row[:3] + row[6:] == [str(pid), CONV, MEDIUM, "2s", "<- overdue"], row
    for other in [("another", start), (boot, start - 1)]:
        log_as(*other)
        assert running() == "No converters are running.\n"


for name in [CONV, HELPER]:
    with open(name, "w") as script:
        script.write(CONVERTER)
    os.chmod(name, 0o755)
write_document("medium.pdf", 2_000_000)
write_document("large.pdf", 50_000_000)

for check in [check_groups, check_workers, check_logged]:
    write_log()
    try:
        check()
    finally:
        end_all()
