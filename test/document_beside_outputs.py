#!/usr/bin/env python3
"""Gives real processes a document in each way, beside each kind of output, and checks its size."""

import itertools
import os
import subprocess

from harness import (
    NAME, check_cases, cleaning_up, start_converter, wait_until_ready, write_converter,
    write_document,
)
from logs import logged_sizes

SMALL, LARGE, OBSERVERS = 5, 20_000_000, 30_000_000

# Each has the converter's words, and the size that should be recorded.
INPUTS = [
    ("large.pdf", LARGE),
    ("--from=small.pdf", SMALL),
    ("< small.pdf", SMALL),
    ("< large.pdf", LARGE),
    ("/dev/stdin < small.pdf", SMALL),
    ("/dev/fd/7 7< small.pdf", SMALL),
    ("/proc/self/fd/7 7< small.pdf", SMALL),
    ("/proc/thread-self/fd/7 7< small.pdf", SMALL),
    ("/proc/self/cwd/small.pdf", SMALL),
    ("< /dev/null", None),
]

# Each has what's done just before the converter starts, what it does first, and its words.
OUTPUTS = [
    ("", "", ""),
    ("", ": > OUT", "OUT"),
    ("", "exec 4<> OUT", "OUT"),
    ("", "exec 4> OUT; echo %PDF-1.7 >&4", "--to=OUT"),
    (": > OUT", "", "OUT"),
    ("echo an earlier document > OUT", "exec 4>> OUT", "OUT"),
    ("", "", "/dev/stdout"),
    ("echo an earlier document > OUT", "", "/dev/stdout >> OUT"),
    ("echo an earlier message > OUT", "", "--log=/dev/stderr 2>> OUT"),
]


def check():
    cases = []
    for (document, size), output in itertools.product(INPUTS, OUTPUTS):
        before, first, words = (part.replace("OUT", f"out{len(cases)}") for part in output)
        subprocess.run(before, shell=True, check=True)
        converter = wait_until_ready(start_converter(f"exec ./{NAME} {document} {words}", first))
        cases.append((f"{document} {words} ({first})", converter, size))

    # The observer has files and a folder of its own, which no converter's size may come from.
    os.mkdir("observer")
    write_document("observer/small.pdf", OBSERVERS)
    subprocess.run(
        f'exec "$PROGRAM" watch log {NAME} --every 100ms --for 1s 7< small.pdf <&7 >> small.pdf',
        shell=True, check=True, cwd="observer",
    )
    check_cases(cases, logged_sizes("observer/log"))


write_converter()
write_document("small.pdf", SMALL)
write_document("large.pdf", LARGE)

with cleaning_up():
    check()
