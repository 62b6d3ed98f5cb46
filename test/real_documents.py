#!/usr/bin/env python3
"""Checks that `running` and `watch` find a real converter's document, and not just its settings."""

import os
import re
import signal
import subprocess
import time

from logs import batch, hundred, logged_sizes, write_log

PROGRAM = os.environ["PROGRAM"]
NAME = f"ocr-{os.getpid()}"
CONFIG, DOC, FAR_DOC = 300, 2_000_000, 20_000_000

# The group and the timeout that `running` shows for each size, at the age of 3s.
SHOWN = {
    None: ["no group (size unknown)", "none"],
    CONFIG: ["inputs under 100 kB", "2s", "<- overdue"],
    DOC: ["inputs of 1 MB to 10 MB", "1m"],
    FAR_DOC: ["inputs of 10 MB to 100 MB", "none"],
}

# It runs $FIRST, says so, and then waits for a line that never comes.
CONVERTER = """#!/bin/bash
eval "$FIRST"
echo
read -t 120
"""

ODD_NAME = r"$'M\xfcller\n'"  # Bash spells out a newline, and a byte that isn't UTF-8.
OPEN_LAST = 'exec 3< "${@: -1}"'
OPEN_OTHERS = "exec 3< fonts.dat; sleep 1; exec 4<> out; cat fonts.dat >&4"

# Each has a shell's command, what the converter does first, and the size that it's grouped by.
CASES = [
    ("./ocr --config=ocr.conf", "", CONFIG),
    ("cd sub; ../ocr --config=ocr.conf ../doc", "", DOC),
    ("cd sub; ../ocr --config=ocr.conf ./../doc", "", DOC),
    ("cd sub; ../ocr --config=ocr.conf --in=../doc", "", DOC),
    ("cd sub/deeper; ../../ocr --config=../ocr.conf ../../doc", "", DOC),
    ("cd linked; ../../ocr ../doc", "", FAR_DOC),
    ("./ocr --config=$PWD/ocr.conf doc", f"{OPEN_LAST}; cd work", DOC),
    ("sleep .2; cp doc work/doc; ./ocr --config=ocr.conf work/doc", OPEN_LAST, DOC),
    ("./ocr doc out", OPEN_OTHERS, DOC),
    (f"mv doc {ODD_NAME}; ./ocr {ODD_NAME}", f"{OPEN_LAST}; cd work", DOC),
    (f"mv far {ODD_NAME}; cd {ODD_NAME}/in; ../../ocr ../doc", "", FAR_DOC),
    ("./ocr doc ocr.conf", OPEN_LAST, DOC),
    (": > empty; ./ocr empty", OPEN_LAST, None),
]
started = []


def write(path, size):
    with open(path, "wb") as file:
        file.truncate(size)


def set_up(folder):
    for below in ["sub/deeper", "far/in", "work"]:
        os.makedirs(f"{folder}/{below}")
    os.symlink("far/in", f"{folder}/linked")
    for path, size in [
        ("ocr.conf", CONFIG), ("sub/ocr.conf", CONFIG), ("doc", DOC), ("far/doc", FAR_DOC),
        ("fonts.dat", FAR_DOC),
    ]:
        write(f"{folder}/{path}", size)
    with open(f"{folder}/{NAME}", "w") as script:
        script.write(CONVERTER)
    os.chmod(f"{folder}/{NAME}", 0o755)


def start(folder, command, first):
    # Bash runs the last command in its own process.
    started.append(subprocess.Popen(
        ["bash", "-c", command.replace("./ocr ", f"./{NAME} ")],
        cwd=folder, env={**os.environ, "FIRST": first},
        stdin=subprocess.PIPE, stdout=subprocess.PIPE, start_new_session=True,
    ))


def check():
    for number, (command, first, _) in enumerate(CASES):
        set_up(f"case{number}")
        start(f"case{number}", command, first)
    time.sleep(3)
    for converter in started:
        assert converter.stdout.readline()

    table = subprocess.check_output([PROGRAM, "running", "demo.log"], text=True)
    rows = [re.split(r"  +", line.strip()) for line in table.splitlines()[1:-2]]
    shown = {int(row[0]): [row[2], *row[6:]] for row in rows}

    subprocess.run([PROGRAM, "watch", "seen.log", NAME, "--for", "100ms"], check=True)
    logged = logged_sizes("seen.log")

    wrong = [
        f"{command} ({first}): shown as {shown[pid]} and logged as {logged[pid]}, not {size}"
        for pid, (command, first, size) in zip((each.pid for each in started), CASES)
        if (shown[pid], logged[pid]) != (SHOWN[size], size)
    ]
    assert not wrong, f"{len(wrong)} of {len(CASES)} are wrong:\n" + "\n".join(wrong)


quick = hundred(10_000_000, NAME, CONFIG)
slow = hundred(10_000_100, NAME, DOC, completed_at=40, running_at=400)
write_log("demo.log", [batch(quick + slow)])
try:
    check()
finally:
    for process in started:
        os.killpg(process.pid, signal.SIGKILL)
        process.wait()
