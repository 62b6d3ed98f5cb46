#!/usr/bin/env python3
"""Draws paths through a tree of links, and checks that each means to `watch` what it does to Linux.

An argument sets the seed.
"""

import os
import random
import shutil
import subprocess
import sys

from logs import logged_sizes

NAME = f"ocr-{os.getpid()}"
TOP = os.path.realpath("top")
FOLDERS = [f"{TOP}{below}" for below in ["", "/a", "/a/a", "/a/a/b", "/b", "/b/a", "/b/ü (deleted)"]]
COUNT = 600
random.seed(int(sys.argv[1]) if len(sys.argv) > 1 else 1)
sizes = iter(range(1, 1000))
started = []


def write(path):
    """No two files have the same size."""
    with open(path, "wb") as file:
        file.truncate(next(sizes))
    return path


def draw_path(last_names):
    starts = [
        f"{random.choice(FOLDERS)}/", f"/..{TOP}/", f"/{TOP}/", "/proc/self/cwd/",
        f"/proc/thread-self/root{TOP}/", f"/dev/./fd/{FOLDER_FD}/", f"/proc/{os.getpid()}/cwd/top/",
    ]
    start = random.choice(starts) if random.random() < 0.3 else ""
    names = random.choices(["..", "..", "..", ".", "a", "b", "in", "in/"], k=random.randrange(5))
    return start + "/".join([*names, random.choice(last_names)])


def convert(folder, path):
    """Returns the converter's id, and the size that a process just like it finds at the path."""
    like = {"cwd": folder, "stdin": READER, "pass_fds": [FOLDER_FD, FILE_FD]}
    found = subprocess.run(
        ["stat", "-L", "-c", "%s %F", path], capture_output=True, text=True, env={}, **like,
    )
    size, _, kind = found.stdout.strip().partition(" ")

    # It waits for its standard input, so it never opens the file.
    started.append(subprocess.Popen([NAME, "-", path], executable=shutil.which("cat"), **like))
    return started[-1].pid, int(size) if kind == "regular file" else None


def check():
    drawn = [
        (random.choice(FOLDERS), draw_path(["doc", "doc", "doc", "link", "link", "doc/", "doc/."]))
        for _ in range(COUNT)
    ]
    odd = [
        (TOP, "chain39"), (TOP, "chain40"), (TOP, "loop"), (TOP, "doc/../doc"), (TOP, "no/../doc"),
        (TOP, "./" * 2046 + "doc"), (TOP, "./" * 2046 + "/doc"), (TOP, "descriptor"),
        (TOP, f"//dev/fd/{FILE_FD}"), (TOP, f"/proc/{os.getpid()}/fd/{FILE_FD}"),
        (TOP, "../" * 50 + f"proc/self/fd/{FILE_FD}"), (TOP, f"/dev/fd/../fd/{FILE_FD}"),
        ("/", f"proc/self/fd/{FILE_FD}"), ("/proc", f"self/fd/{FILE_FD}"), ("/", f"..{TOP}/doc"),
        (TOP, f"/proc/{os.getpid()}/task/{os.getpid()}/fd/{FILE_FD}"),
    ]
    expected = [(folder, path, *convert(folder, path)) for folder, path in drawn + odd]
    assert sum(size is not None for *_, size in expected) > COUNT / 10, "too few lead to a file"

    subprocess.run([os.environ["PROGRAM"], "watch", "log", NAME, "--for", "10ms"], check=True)
    logged = logged_sizes("log")
    wrong = [
        f"{path[-200:]} from {folder}: {logged[pid]}, not {size}"
        for folder, path, pid, size in expected if logged[pid] != size
    ]
    assert not wrong, f"{len(wrong)} of {len(expected)} are wrong:\n" + "\n".join(wrong)


for each in FOLDERS:
    os.mkdir(each)
FOLDER_FD, FILE_FD = os.open("top/a/a", os.O_RDONLY), os.open(write("unnamed"), os.O_RDONLY)
os.remove("unnamed")
READER, _ = os.pipe()

for each in FOLDERS:
    write(f"{each}/doc")
    os.symlink(draw_path(["..", "a", "b"]), f"{each}/in")
    os.symlink(draw_path(["doc", "doc", "link"]), f"{each}/link")
for number in range(41):
    os.symlink(f"chain{number - 1}" if number else "doc", f"top/chain{number}")
os.symlink("loop", "top/loop")
os.symlink(f"/dev/fd/{FILE_FD}", "top/descriptor")

try:
    check()
finally:
    for process in started:
        process.kill()
        process.wait()
