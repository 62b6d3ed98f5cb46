#!/usr/bin/env python3
"""Checks that a converter's document, and not its settings, decides its group and its timeout."""

import os
import time

from harness import (
    NAME, check_cases, cleaning_up, run, running_table, start_converter, wait_until_ready,
    write_converter, write_document,
)
from logs import batch, hundred, logged_sizes, write_log

CONFIG, DOC, FAR_DOC = 300, 2_000_000, 20_000_000

# The group and the timeout that `running` shows for each size, at the age of 3s.
SHOWN = {
    None: ["no group (size unknown)", "none"],
    CONFIG: ["inputs under 100 kB", "2s", "<- overdue"],
    DOC: ["inputs of 1 MB to 10 MB", "1m"],
    FAR_DOC: ["inputs of 10 MB to 100 MB", "none"],
}

ODD_NAME = r"$'M\xfcller\n'"  # Bash spells out a newline, and a byte that isn't UTF-8.
OPEN_LAST = 'exec 3< "${@: -1}"'
OPEN_OTHERS = "exec 3< fonts.dat; sleep 1; exec 4<> out; cat fonts.dat >&4"

# Each has a shell's command, what the converter does first, and the size that it's grouped by.
CASES = [
    ("./ocr --config=ocr.conf", "", CONFIG),
    ("cd sub; ../ocr --config=ocr.conf ../doc", "", DOC),
    ("cd sub; ../ocr --config=ocr.conf ./../doc", "", DOC),
    ("cd sub; ../ocr --config=ocr.conf --in=../doc", "", DOC),
    ("cd sub/deeper; ../../ocr --config=../ocr.conf ../../doc", "", DOC),
    ("cd linked; ../../ocr ../doc", "", FAR_DOC),
    ("./ocr --config=$PWD/ocr.conf doc", f"{OPEN_LAST}; cd work", DOC),
    ("sleep .2; cp doc work/doc; ./ocr --config=ocr.conf work/doc", OPEN_LAST, DOC),
    ("./ocr doc out", OPEN_OTHERS, DOC),
    (f"mv doc {ODD_NAME}; ./ocr {ODD_NAME}", f"{OPEN_LAST}; cd work", DOC),
    (f"mv far {ODD_NAME}; cd {ODD_NAME}/in; ../../ocr ../doc", "", FAR_DOC),
    ("./ocr doc ocr.conf", OPEN_LAST, DOC),
    (": > empty; ./ocr empty", OPEN_LAST, None),
]


def set_up(folder):
    for below in ["sub/deeper", "far/in", "work"]:
        os.makedirs(f"{folder}/{below}")
    os.symlink("far/in", f"{folder}/linked")
    for path, size in [
        ("ocr.conf", CONFIG), ("sub/ocr.conf", CONFIG), ("doc", DOC), ("far/doc", FAR_DOC),
        ("fonts.dat", FAR_DOC),
    ]:
        write_document(f"{folder}/{path}", size)
    write_converter(f"{folder}/{NAME}")


def check():
    cases = []
    for number, (command, first, size) in enumerate(CASES):
        set_up(f"case{number}")
        converter = start_converter(command.replace("./ocr ", f"./{NAME} "), first, f"case{number}")
        cases.append((f"{command} ({first})", converter, size))
    time.sleep(3)
    for _, converter, _ in cases:
        wait_until_ready(converter)

    rows, _ = running_table("demo.log")
    shown = {int(row[0]): [row[2], *row[6:]] for row in rows}
    check_cases([(case, converter, SHOWN[size]) for case, converter, size in cases], shown)

    run("watch", "seen.log", NAME, "--for", "100ms")
    check_cases(cases, logged_sizes("seen.log"))


quick = hundred(10_000_000, NAME, CONFIG)
slow = hundred(10_000_100, NAME, DOC, completed_at=40, running_at=400)
write_log("demo.log", [batch(quick + slow)])
with cleaning_up():
    check()
