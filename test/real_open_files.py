#!/usr/bin/env python3
"""Tries each way for a real converter to name, open and come by a file, and checks if it counts."""

import itertools
import os
import subprocess

from logs import logged_sizes

NAME = f"ocr-{os.getpid()}"
CONFIG, DOC, FONTS = 300, 5000, 9000

# It runs $FIRST, says so, and then waits for a line that never comes.
CONVERTER = """#!/bin/bash
eval "$FIRST"
echo
read -t 120
"""

# Each has the converter's argument, whether that ends in the document's name, and the folders from
# which it leads to the document. The converter starts in ".", and the document is "in/doc".
ARGUMENTS = [
    ("in/doc", True, ["."]),
    ("--from=in/doc", True, ["."]),
    ("$PWD/in/doc", True, [".", "work"]),
    ("doc", True, []),
    ("-i=elsewhere/doc", True, []),
    ("link", False, ["."]),
    ("other-name", False, ["."]),
    ("mydoc", False, []),
    ("oc", False, []),
    ("doc/page", False, []),
    ("-iin/doc", False, []),
]

# Each has how the document is opened, and what the converter itself then has it open for.
OPENINGS = [
    ("", []),
    ("exec 3< in/doc", ["reading"]),
    ("exec 3< link 4< in/doc", ["reading"]),
    ("exec 3>> in/doc", ["writing"]),
    ("exec 3<> in/doc", ["both"]),
    ("exec 3< in/doc 4>> in/doc", ["reading", "writing"]),
    ("exec 3< in/doc 4<> in/doc", ["reading", "both"]),
    ("exec 3< in/doc; cat <&0 > /dev/null & exec 3<&-", []),
]
READER, _ = os.pipe()
started = []


def write(path, size):
    with open(path, "wb") as file:
        file.truncate(size)


def convert(argument, opening, folder, is_copied):
    top = f"case{len(started)}"
    for below in ["in", "work"]:
        os.makedirs(f"{top}/{below}")
    write(f"{top}/in/doc", DOC)
    os.symlink("in/doc", f"{top}/link")
    os.link(f"{top}/in/doc", f"{top}/other-name")

    # No argument names the largest file that it's reading.
    copy = "sleep .3; cp ../original in/doc" if is_copied else ":"
    started.append(subprocess.Popen(
        ["bash", "-c", f"{copy}; exec ../{NAME} --config=$PWD/../ocr.conf {argument}"],
        cwd=top, env={**os.environ, "FIRST": f"exec 9< ../fonts.dat\n{opening}\ncd {folder}"},
        stdin=READER, stdout=subprocess.PIPE,
    ))
    return started[-1].pid


def check():
    expected = []
    for (argument, has_name, leads_from), (opening, uses), folder, is_copied in itertools.product(
        ARGUMENTS, OPENINGS, [".", "work"], [False, True],
    ):
        if uses == ["reading"]:
            counts = has_name or folder in leads_from
        else:
            counts = folder in leads_from and not is_copied and "writing" not in uses
        case = f"{argument} ({opening}) in {folder}{', just copied' * is_copied}"
        pid = convert(argument, opening, folder, is_copied)
        expected.append((case, pid, DOC if counts else CONFIG))
    for converter in started:
        assert converter.stdout.readline()

    subprocess.run([os.environ["PROGRAM"], "watch", "log", NAME, "--for", "10ms"], check=True)
    logged = logged_sizes("log")
    wrong = [
        f"{case}: {logged[pid]}, not {size}" for case, pid, size in expected if logged[pid] != size
    ]
    assert not wrong, f"{len(wrong)} of {len(expected)} are wrong:\n" + "\n".join(wrong)


with open(NAME, "w") as script:
    script.write(CONVERTER)
os.chmod(NAME, 0o755)
for path, size in [("ocr.conf", CONFIG), ("original", DOC), ("fonts.dat", FONTS)]:
    write(path, size)

try:
    check()
finally:
    for process in started:
        process.kill()
        process.wait()
