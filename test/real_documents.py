#!/usr/bin/env python3
"""Checks that `running` and `watch` find a real converter's document, and not just its settings."""

import json
import os
import re
import signal
import subprocess
import time

PROGRAM = os.environ["PROGRAM"]
NAME = f"ocr-{os.getpid()}"
CONFIG, DOC, FAR_DOC = 300, 2_000_000, 20_000_000

# The group and the timeout that `running` shows for each size, at the age of 3s.
SHOWN = {
    None: ["no group (size unknown)", "none"],
    CONFIG: ["inputs under 100 kB", "2s", "<- overdue"],
    DOC: ["inputs of 1 MB to 10 MB", "1m"],
    FAR_DOC: ["inputs of 10 MB to 100 MB", "none"],
}

# It runs $FIRST, says so, and then waits for a line that never comes.
CONVERTER = """#!/bin/bash
eval "$FIRST"
echo
read -t 120
"""

ODD_NAME = r"$'M\xfcller\n'"  # Bash spells out a newline, and a byte that isn't UTF-8.
OPEN_LAST = 'exec 3< "${@: -1}"'
OPEN_OTHERS = "exec 3< fonts.dat; sleep 1; exec 4<> out; cat fonts.dat >&4"

# Each has a shell's command, what the converter does first, and the size that it's grouped by.
CASES = [
    ("./ocr --config=ocr.conf", "", CONFIG),
    ("cd sub; ../ocr --config=ocr.conf ../doc", "", DOC),
    ("cd sub; ../ocr --config=ocr.conf ./../doc", "", DOC),
    ("cd sub; ../ocr --config=ocr.conf --in=../doc", "", DOC),
    ("cd sub/deeper; ../../ocr --config=../ocr.conf ../../doc", "", DOC),
    ("cd linked; ../../ocr ../doc", "", FAR_DOC),
    ("./ocr --config=$PWD/ocr.conf doc", f"{OPEN_LAST}; cd work", DOC),
    ("sleep .2; cp doc work/doc; ./ocr --config=ocr.conf work/doc", OPEN_LAST, DOC),
    ("./ocr doc out", OPEN_OTHERS, DOC),
    (f"mv doc {ODD_NAME}; ./ocr {ODD_NAME}", f"{OPEN_LAST}; cd work", DOC),
    (f"mv far {ODD_NAME}; cd {ODD_NAME}/in; ../../ocr ../doc", "", FAR_DOC),
    ("./ocr doc ocr.conf", OPEN_LAST, DOC),
    (": > empty; ./ocr empty", OPEN_LAST, None),
]
started = []


def write(path, size):
    with open(path, "wb") as file:
        file.truncate(size)


def set_up(folder):
    for below in ["sub/deeper", "far/in", "work"]:
        os.makedirs(f"{folder}/{below}")
    os.symlink("far/in", f"{folder}/linked")
    for path, size in [
        ("ocr.conf", CONFIG), ("sub/ocr.conf", CONFIG), ("doc", DOC), ("far/doc", FAR_DOC),
        ("fonts.dat", FAR_DOC),
    ]:
        write(f"{folder}/{path}", size)
    with open(f"{folder}/{NAME}", "w") as script:
        script.write(CONVERTER)
    os.chmod(f"{folder}/{NAME}", 0o755)


def write_log():
    """In each group, 95 complete and five are still running much later."""
    records = []
    for size, lifetime in [(CONFIG, 1.5), (DOC, 40)]:
        for number in range(100):
            last = {"age": lifetime if number < 95 else lifetime * 10, "processor": 0}
            records.append({
                "process": {"pid": 10_000_000 + len(records), "start_ticks": 0},
                "started": "2027-01-08T09:00:00Z",
                "program": NAME,
                "input_bytes": size,
                "readings": [{"age": 0.01, "processor": 0}, {**last, "age": last["age"] - 0.1}],
                "ending": {"exited": last} if number < 95 else "running",
            })

    with open("demo.log", "w") as log:
        log.write("too-long log 1\n" + json.dumps({"boot": "earlier", "records": records}) + "\n")


def start(folder, command, first):
    # Bash runs the last command in its own process.
    started.append(subprocess.Popen(
        ["bash", "-c", command.replace("./ocr ", f"./{NAME} ")],
        cwd=folder, env={**os.environ, "FIRST": first},
        stdin=subprocess.PIPE, stdout=subprocess.PIPE, start_new_session=True,
    ))


def check():
    for number, (command, first, _) in enumerate(CASES):
        set_up(f"case{number}")
        start(f"case{number}", command, first)
    time.sleep(3)
    for converter in started:
        assert converter.stdout.readline()

    table = subprocess.check_output([PROGRAM, "running", "demo.log"], text=True)
    rows = [re.split(r"  +", line.strip()) for line in table.splitlines()[1:-2]]
    shown = {int(row[0]): [row[2], *row[6:]] for row in rows}

    subprocess.run([PROGRAM, "watch", "seen.log", NAME, "--for", "100ms"], check=True)
    with open("seen.log") as log:
        records = [record for line in list(log)[1:] for record in json.loads(line)["records"]]
    logged = {record["process"]["pid"]: record.get("input_bytes") for record in records}

    wrong = [
        f"{command} ({first}): shown as {shown[pid]} and logged as {logged[pid]}, not {size}"
        for pid, (command, first, size) in zip((each.pid for each in started), CASES)
        if (shown[pid], logged[pid]) != (SHOWN[size], size)
    ]
    assert not wrong, f"{len(wrong)} of {len(CASES)} are wrong:\n" + "\n".join(wrong)


write_log()
try:
    check()
finally:
    for process in started:
        os.killpg(process.pid, signal.SIGKILL)
        process.wait()
