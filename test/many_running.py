#!/usr/bin/env python3
"""Checks that a thousand converters add little to the work of a report, whatever the log's shape.

An argument sets the number of converters in the log.
"""

import os
import random
import resource
import shutil
import subprocess
import sys

from logs import batch, record, write_log

PROGRAM = os.environ["PROGRAM"]
NAME = f"many-{os.getpid()}"
COUNT = int(sys.argv[1]) if len(sys.argv) > 1 else 400_000
RUNNING = 1000
random.seed(1)


def watched(pid, first, last, exits=True):
    return record(pid, NAME, 5, [first, last], ended=last + 1 if exits else None)


def spread(pid):
    hangs = pid % 50 == 0
    return watched(pid, 0, 7200 if hangs else 0.1 + random.expovariate(1 / 40), not hangs)


def on_a_boundary(pid):
    """Just 99.9% complete, and none as young as those that are running."""
    hangs = pid % 1000 == 0
    return watched(pid, 0, 7200 if hangs else random.uniform(600, 1200), not hangs)


def glimpsed(pid):
    """The curve falls so far that its rounding shows."""
    first = random.uniform(0, 600)
    return watched(pid, first, first + 1)


def processor_seconds(*arguments):
    before = resource.getrusage(resource.RUSAGE_CHILDREN).ru_utime
    output = subprocess.check_output([PROGRAM, *arguments], text=True)
    return resource.getrusage(resource.RUSAGE_CHILDREN).ru_utime - before, output


def check(make, within):
    firsts = range(1, COUNT + 1, 100)
    write_log("log", (batch(map(make, range(first, first + 100))) for first in firsts))

    report, _ = processor_seconds("report", "log", "--within", within)
    running, table = processor_seconds("running", "log", "--within", within)
    assert table.splitlines()[-1].startswith("1,000 converters running"), table[-500:]
    times = f"{make.__name__}: report takes {report:.1f}s, and running {running:.1f}s"
    print(times)
    assert running < 2 * report + 0.5, times


with open("in.pdf", "w") as document:
    document.write("%PDF-")

# Each is a cat that waits for its standard input, so they all end if this does.
reader, writer = os.pipe()
started = []
try:
    for _ in range(RUNNING):
        command = [NAME, "-", "in.pdf"]
        started.append(subprocess.Popen(command, executable=shutil.which("cat"), stdin=reader))
    check(spread, "1h")
    check(on_a_boundary, "1h")
    check(glimpsed, "1m")
finally:
    for process in started:
        process.kill()
        process.wait()
