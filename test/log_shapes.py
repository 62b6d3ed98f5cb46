#!/usr/bin/env python3
"""Checks that a report's work follows the number of records, whatever the log's shape."""

from harness import run_timed
from logs import batch, record, write_log

COUNT = 200_000


def quick(number, program="ocr"):
    last = 1 + number / 1000
    return record(2 + number, program, None, [0, last], ended=last + 1)


def glimpse(number):
    """A converter that hangs is watched for half of each minute."""
    return record(1, "ocr", None, [3600 + number * 60, 3630 + number * 60])


def processor_seconds(make, per_line=100, boot=lambda line: "b"):
    write_log("log", (
        batch(map(make, range(first, first + per_line)), boot(line))
        for line, first in enumerate(range(0, COUNT, per_line))
    ))
    seconds, _ = run_timed("report", "log")
    return seconds


usual = processor_seconds(quick)
shapes = {
    "one line": processor_seconds(quick, per_line=COUNT),
    "many boots": processor_seconds(quick, per_line=1, boot=str),
    "many programs": processor_seconds(lambda number: quick(number, f"ocr{number % 1000}")),
    "only gaps": processor_seconds(glimpse),
    "gaps beyond a long curve": processor_seconds(
        lambda number: glimpse(number) if number % 2 else quick(number)
    ),
}
slow = {shape: f"{seconds:.1f}s" for shape, seconds in shapes.items() if seconds > 5 * usual}
assert not slow, f"a usual log takes {usual:.1f}s, but these take {slow}"
