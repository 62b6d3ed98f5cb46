#!/usr/bin/env python3
"""Checks that a report's work follows the number of records, whatever the log's shape."""

import json
import os
import resource
import subprocess

PROGRAM = os.environ["PROGRAM"]
COUNT = 200_000


def record(pid, first, last, ending="exited", program="ocr"):
    def reading(age):
        return {"age": round(age, 3), "processor": 0}

    return {
        "process": {"pid": pid, "start_ticks": 0},
        "started": "2027-01-08T12:00:00Z",
        "program": program,
        "readings": [reading(first), reading(last)],
        "ending": {"exited": reading(last + 1)} if ending == "exited" else ending,
    }


def quick(number, program="ocr"):
    return record(2 + number, 0, 1 + number / 1000, program=program)


def glimpse(number):
    """A converter that hangs is watched for half of each minute."""
    return record(1, 3600 + number * 60, 3630 + number * 60, "running")


def processor_seconds(make, per_line=100, boot=lambda line: "b"):
    with open("log", "w") as log:
        log.write("too-long log 1\n")
        for line, first in enumerate(range(0, COUNT, per_line)):
            records = [make(number) for number in range(first, first + per_line)]
            log.write(json.dumps({"boot": boot(line), "records": records}) + "\n")

    before = resource.getrusage(resource.RUSAGE_CHILDREN).ru_utime
    run = subprocess.run([PROGRAM, "report", "log"], check=True, capture_output=True)
    assert run.stdout and not run.stderr, run.stderr
    return resource.getrusage(resource.RUSAGE_CHILDREN).ru_utime - before


usual = processor_seconds(quick)
shapes = {
    "one line": processor_seconds(quick, per_line=COUNT),
    "many boots": processor_seconds(quick, per_line=1, boot=str),
    "many programs": processor_seconds(lambda number: quick(number, f"ocr{number % 1000}")),
    "only gaps": processor_seconds(glimpse),
    "gaps beyond a long curve": processor_seconds(
        lambda number: glimpse(number) if number % 2 else quick(number)
    ),
}
slow = {shape: f"{seconds:.1f}s" for shape, seconds in shapes.items() if seconds > 5 * usual}
assert not slow, f"a usual log takes {usual:.1f}s, but these take {slow}"
