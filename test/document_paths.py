#!/usr/bin/env python3
"""Draws paths through a tree of links, and checks that each means to `watch` what it does to Linux.

An argument sets the seed.
"""

import os
import random
import subprocess
import sys

from harness import NAME, SILENT_PIPE, check_cases, cleaning_up, run, start_idle, write_document
from logs import logged_sizes

TOP = os.path.realpath("top")
FOLDERS = [f"{TOP}{below}" for below in ["", "/a", "/a/a", "/a/a/b", "/b", "/b/a", "/b/ü (deleted)"]]
COUNT = 600
random.seed(int(sys.argv[1]) if len(sys.argv) > 1 else 1)
sizes = iter(range(1, 1000))


def write_distinct(path):
    """No two files have the same size."""
    write_document(path, next(sizes))
    return path


def draw_path(last_names):
    starts = [
        f"{random.choice(FOLDERS)}/", f"/..{TOP}/", f"/{TOP}/", "/proc/self/cwd/",
        f"/proc/thread-self/root{TOP}/", f"/dev/./fd/{FOLDER_FD}/", f"/proc/{os.getpid()}/cwd/top/",
    ]
    start = random.choice(starts) if random.random() < 0.3 else ""
    names = random.choices(["..", "..", "..", ".", "a", "b", "in", "in/"], k=random.randrange(5))
    return start + "/".join([*names, random.choice(last_names)])


def convert(folder, path):
    """Returns a converter, and the size that a process just like it finds at the path."""
    like = {"cwd": folder, "pass_fds": [FOLDER_FD, FILE_FD]}
    found = subprocess.run(
        ["stat", "-L", "-c", "%s %F", path],
        stdin=SILENT_PIPE, capture_output=True, text=True, env={}, **like,
    )
    size, _, kind = found.stdout.strip().partition(" ")
    return start_idle(path, **like), int(size) if kind == "regular file" else None


def check():
    drawn = [
        (random.choice(FOLDERS), draw_path(["doc", "doc", "doc", "link", "link", "doc/", "doc/."]))
        for _ in range(COUNT)
    ]
    odd = [
        (TOP, "chain39"), (TOP, "chain40"), (TOP, "loop"), (TOP, "doc/../doc"), (TOP, "no/../doc"),
        (TOP, "./" * 2046 + "doc"), (TOP, "./" * 2046 + "/doc"), (TOP, "descriptor"),
        (TOP, f"//dev/fd/{FILE_FD}"), (TOP, f"/proc/{os.getpid()}/fd/{FILE_FD}"),
        (TOP, "../" * 50 + f"proc/self/fd/{FILE_FD}"), (TOP, f"/dev/fd/../fd/{FILE_FD}"),
        ("/", f"proc/self/fd/{FILE_FD}"), ("/proc", f"self/fd/{FILE_FD}"), ("/", f"..{TOP}/doc"),
        (TOP, f"/proc/{os.getpid()}/task/{os.getpid()}/fd/{FILE_FD}"),
    ]
    cases = [
        (f"{path[-200:]} from {folder}", *convert(folder, path)) for folder, path in drawn + odd
    ]
    assert sum(size is not None for *_, size in cases) > COUNT / 10, "too few lead to a file"

    run("watch", "log", NAME, "--for", "10ms")
    check_cases(cases, logged_sizes("log"))


for each in FOLDERS:
    os.mkdir(each)
FOLDER_FD = os.open("top/a/a", os.O_RDONLY)
FILE_FD = os.open(write_distinct("unnamed"), os.O_RDONLY)
os.remove("unnamed")

for each in FOLDERS:
    write_distinct(f"{each}/doc")
    os.symlink(draw_path(["..", "a", "b"]), f"{each}/in")
    os.symlink(draw_path(["doc", "doc", "link"]), f"{each}/link")
for number in range(41):
    os.symlink(f"chain{number - 1}" if number else "doc", f"top/chain{number}")
os.symlink("loop", "top/loop")
os.symlink(f"/dev/fd/{FILE_FD}", "top/descriptor")

with cleaning_up():
    check()
