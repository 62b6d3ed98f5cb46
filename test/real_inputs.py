#!/usr/bin/env python3
"""Gives real processes a document in each way, beside each kind of output, and checks its size."""

import itertools
import os
import subprocess

from logs import logged_sizes

NAME = f"ocr-{os.getpid()}"
SMALL, LARGE, OBSERVERS = 5, 20_000_000, 30_000_000

# It runs its first argument at once, says so, and then waits for a line that never comes.
CONVERTER = """#!/bin/bash
eval "$1"
echo >&9
read -t 120 -u 8
"""

# Each has the converter's words, and the size that should be recorded.
INPUTS = [
    ("large.pdf", LARGE),
    ("--from=small.pdf", SMALL),
    ("< small.pdf", SMALL),
    ("< large.pdf", LARGE),
    ("/dev/stdin < small.pdf", SMALL),
    ("/dev/fd/7 7< small.pdf", SMALL),
    ("/proc/self/fd/7 7< small.pdf", SMALL),
    ("/proc/thread-self/fd/7 7< small.pdf", SMALL),
    ("/proc/self/cwd/small.pdf", SMALL),
    ("< /dev/null", None),
]

# Each has what's done just before the converter starts, what it does first, and its words.
OUTPUTS = [
    ("", "", ""),
    ("", ": > OUT", "OUT"),
    ("", "exec 4<> OUT", "OUT"),
    ("", "exec 4> OUT; echo %PDF-1.7 >&4", "--to=OUT"),
    (": > OUT", "", "OUT"),
    ("echo an earlier document > OUT", "exec 4>> OUT", "OUT"),
    ("", "", "/dev/stdout"),
    ("echo an earlier document > OUT", "", "/dev/stdout >> OUT"),
    ("echo an earlier message > OUT", "", "--log=/dev/stderr 2>> OUT"),
]
started = []


def write(path, size):
    with open(path, "wb") as file:
        file.write(bytes(size))


def convert(document, output):
    before, first, words = (part.replace("OUT", f"out{len(started)}") for part in output)
    subprocess.run(before, shell=True, check=True)
    command = f"exec ./{NAME} '{first}' {document} {words}"
    converter = subprocess.Popen(
        ["bash", "-c", f"exec 8<&0 9>&1; {command}"], stdin=subprocess.PIPE, stdout=subprocess.PIPE,
    )
    started.append(converter)
    converter.stdout.readline()
    return converter.pid, command


def check():
    expected = {
        convert(document, output): size
        for (document, size), output in itertools.product(INPUTS, OUTPUTS)
    }

    # The observer has files and a folder of its own, which no converter's size may come from.
    os.mkdir("observer")
    write("observer/small.pdf", OBSERVERS)
    subprocess.run(
        f'exec "$PROGRAM" watch log {NAME} --every 100ms --for 1s 7< small.pdf <&7 >> small.pdf',
        shell=True, check=True, cwd="observer",
    )

    sizes = logged_sizes("observer/log")
    wrong = [
        f"{command}: {sizes[pid]}, not {size}"
        for (pid, command), size in expected.items() if sizes[pid] != size
    ]
    assert not wrong, f"{len(wrong)} of {len(expected)} are wrong:\n" + "\n".join(wrong)


with open(NAME, "w") as script:
    script.write(CONVERTER)
os.chmod(NAME, 0o755)
write("small.pdf", SMALL)
write("large.pdf", LARGE)

try:
    check()
finally:
    for process in started:
        process.kill()
        process.wait()
