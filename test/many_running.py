#!/usr/bin/env python3
"""Checks that a thousand converters add little to the work of a report, whatever the log's shape.

An argument sets the number of converters in the log.
"""

import random
import sys

from harness import NAME, cleaning_up, run_timed, start_idle, write_document
from logs import batch, record, write_log

COUNT = int(sys.argv[1]) if len(sys.argv) > 1 else 400_000
RUNNING = 1000
random.seed(1)


def watched(pid, first, last, exits=True):
    return record(pid, NAME, 5, [first, last], ended=last + 1 if exits else None)


def spread(pid):
    hangs = pid % 50 == 0
    return watched(pid, 0, 7200 if hangs else 0.1 + random.expovariate(1 / 40), not hangs)


def on_a_boundary(pid):
    """Just 99.9% complete, and none as young as those that are running."""
    hangs = pid % 1000 == 0
    return watched(pid, 0, 7200 if hangs else random.uniform(600, 1200), not hangs)


def glimpsed(pid):
    """The curve falls so far that its rounding shows."""
    first = random.uniform(0, 600)
    return watched(pid, first, first + 1)


def check(make, within):
    firsts = range(1, COUNT + 1, 100)
    write_log("log", (batch(map(make, range(first, first + 100))) for first in firsts))

    report, _ = run_timed("report", "log", "--within", within)
    running, table = run_timed("running", "log", "--within", within)
    assert table.splitlines()[-1].startswith("1,000 converters running"), table[-500:]
    times = f"{make.__name__}: report takes {report:.1f}s, and running {running:.1f}s"
    print(times)
    assert running < 2 * report + 0.5, times


write_document("in.pdf", 5)
with cleaning_up():
    for _ in range(RUNNING):
        start_idle("in.pdf")
    check(spread, "1h")
    check(on_a_boundary, "1h")
    check(glimpsed, "1m")
