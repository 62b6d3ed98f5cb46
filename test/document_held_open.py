#!/usr/bin/env python3
"""Tries each way for a real converter to name, open and come by a file, and checks if it counts."""

import itertools
import os

from harness import (
    NAME, check_cases, cleaning_up, run, start_converter, wait_until_ready, write_converter,
    write_document,
)
from logs import logged_sizes

CONFIG, DOC, FONTS = 300, 5000, 9000

# Each has the converter's argument, whether that ends in the document's name, and the folders from
# which it leads to the document. The converter starts in ".", and the document is "in/doc".
ARGUMENTS = [
    ("in/doc", True, ["."]),
    ("--from=in/doc", True, ["."]),
    ("$PWD/in/doc", True, [".", "work"]),
    ("doc", True, []),
    ("-i=elsewhere/doc", True, []),
    ("link", False, ["."]),
    ("other-name", False, ["."]),
    ("mydoc", False, []),
    ("oc", False, []),
    ("doc/page", False, []),
    ("-iin/doc", False, []),
]

# Each has how the document is opened, and what the converter itself then has it open for.
OPENINGS = [
    ("", []),
    ("exec 3< in/doc", ["reading"]),
    ("exec 3< link 4< in/doc", ["reading"]),
    ("exec 3>> in/doc", ["writing"]),
    ("exec 3<> in/doc", ["both"]),
    ("exec 3< in/doc 4>> in/doc", ["reading", "writing"]),
    ("exec 3< in/doc 4<> in/doc", ["reading", "both"]),
    ("exec 3< in/doc; cat <&0 > /dev/null & exec 3<&-", []),
]


def convert(top, argument, opening, folder, is_copied):
    for below in ["in", "work"]:
        os.makedirs(f"{top}/{below}")
    write_document(f"{top}/in/doc", DOC)
    os.symlink("in/doc", f"{top}/link")
    os.link(f"{top}/in/doc", f"{top}/other-name")

    # No argument names the largest file that it's reading.
    copy = "sleep .3; cp ../original in/doc" if is_copied else ":"
    return start_converter(
        f"{copy}; exec ../{NAME} --config=$PWD/../ocr.conf {argument}",
        first=f"exec 9< ../fonts.dat\n{opening}\ncd {folder}", folder=top,
    )


def check():
    cases = []
    for (argument, has_name, leads_from), (opening, uses), folder, is_copied in itertools.product(
        ARGUMENTS, OPENINGS, [".", "work"], [False, True],
    ):
        if uses == ["reading"]:
            counts = has_name or folder in leads_from
        else:
            counts = folder in leads_from and not is_copied and "writing" not in uses
        case = f"{argument} ({opening}) in {folder}{', just copied' * is_copied}"
        converter = convert(f"case{len(cases)}", argument, opening, folder, is_copied)
        cases.append((case, converter, DOC if counts else CONFIG))
    for _, converter, _ in cases:
        wait_until_ready(converter)

    run("watch", "log", NAME, "--for", "10ms")
    check_cases(cases, logged_sizes("log"))


write_converter()
for path, size in [("ocr.conf", CONFIG), ("original", DOC), ("fonts.dat", FONTS)]:
    write_document(path, size)

with cleaning_up():
    check()
