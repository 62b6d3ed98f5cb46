#!/usr/bin/env python3
"""Runs README.md's kill script on real converters, and checks what it kills and what it lists."""

import itertools
import os
import re
import signal
import subprocess
import time
from pathlib import Path

from harness import NAME, PROGRAM, start
from overdue_scenes import (
    HELPER, convert, convert_around_a_floor, convert_with_workers, run_checks, stat,
)

README = Path(__file__).absolute().parent.parent / "README.md"


def wait_until(is_done):
    deadline = time.monotonic() + 60
    while not is_done():
        assert time.monotonic() < deadline, "it never happened"
        time.sleep(0.02)


def is_alive(pid):
    try:
        return stat(pid)[0] != "Z"
    except (FileNotFoundError, ProcessLookupError):
        return False


def kill_overdue(kills, *options):
    return subprocess.run(["sh", "kill-overdue.sh", "demo.log", kills, *options]).returncode


def first_column(kills):
    return [row.split(",")[0] for row in Path(kills).read_text().splitlines()]


def check_kills():
    assert kill_overdue("new.csv") == 0
    assert Path("new.csv").read_text() == "pid,time\n"

    # The observer's records go to another log, so that they don't change the timeout.
    head, family = convert_with_workers()
    alone, spared = convert("medium.pdf"), convert("large.pdf")
    observer = start([PROGRAM, "watch", "seen.log", NAME, "--every", "100ms", "--for", "2m"])
    time.sleep(2.1)

    Path("other.csv").write_text("time,pid\n")
    assert kill_overdue("other.csv") == 1 and all(map(is_alive, family))

    # They're waited for while the observer is paused, so it can only find that they've gone.
    Path("killed.csv").write_text("pid,time\r\n10000099,")
    observer.send_signal(signal.SIGSTOP)
    assert kill_overdue("killed.csv") == 0
    assert [converter.wait(60) for converter in [head, alone]] == [-signal.SIGKILL] * 2
    observer.send_signal(signal.SIGCONT)
    wait_until(lambda: not any(map(is_alive, family)))
    assert is_alive(spared.pid)
    time.sleep(1)
    observer.terminate()
    assert observer.wait() == 0

    listed = first_column("killed.csv")
    assert listed == ["pid", "10000099", str(head.pid), str(alone.pid)], listed
    command = [PROGRAM, "report", "seen.log", "--killed", "killed.csv"]
    report = subprocess.run(command, check=True, capture_output=True, text=True).stdout
    assert "2 converters: 0 completed, 2 killed, 0 left running." in report, report


def check_help_and_lists():
    lists = {"own.csv": "pid,time\n20000001,\n", "intake.csv": "time,pid\n,20000002\n"}
    for path, rows in lists.items():
        Path(path).write_text(rows)
    converter = convert("medium.pdf")
    time.sleep(2.1)

    for option in ["--help", "-h"]:
        kill_overdue("own.csv", option)
        own = Path("own.csv").read_text()
        assert is_alive(converter.pid) and own == lists["own.csv"], own

    command = ["sh", "kill-overdue.sh", "demo.log", "own.csv", "--killed", "intake.csv"]
    result = subprocess.run(command, check=True, capture_output=True, text=True)
    assert result.stderr == "too-long: no converter in the log fits 2 listed kills\n", result
    assert converter.wait(60) == -signal.SIGKILL
    own = Path("own.csv").read_text()
    assert re.fullmatch(f"{lists['own.csv']}{converter.pid},[-0-9T:]+Z\n", own), own
    assert Path("intake.csv").read_text() == lists["intake.csv"]


def check_any_arguments():
    """Whatever follows the list, the script kills and lists just the overdue, or does nothing."""
    _, family = convert_with_workers()
    convert("large.pdf")
    time.sleep(2.1)
    nothing = ("", ["pid"])
    overdue = (f"-KILL {' '.join(map(str, family))}\n", ["pid", str(family[0])])

    # This kill only says what it was given, so the converters last for every case.
    shell = ["sh", "-c", 'kill() { echo "$@" >> signals; }; . ./kill-overdue.sh', "kill-overdue.sh"]
    words = [
        "--help", "-h", "-hh", "help", "--version", "--overdue", "--", "", "1", NAME, HELPER,
        "--killed", "--killed=any.csv", "--within=1s",
    ]
    harmless = {"--overdue", NAME, "--killed=any.csv", "--within=1s"}
    for options in [*itertools.product(words, repeat=1), *itertools.product(words, repeat=2)]:
        for path, text in [("signals", ""), ("any.csv", "pid,time\n")]:
            Path(path).write_text(text)
        subprocess.run([*shell, "demo.log", "any.csv", *options], capture_output=True)
        done = (Path("signals").read_text(), first_column("any.csv"))
        if {"--help", "-h", "-hh"} & set(options):
            assert done == nothing, (options, done)
        elif harmless >= set(options):
            assert done == overdue, (options, done)
        else:
            assert done in [nothing, overdue], (options, done)


def check_floor():
    family, younger = convert_around_a_floor()
    assert kill_overdue("ten.csv", "--at-least", "7s") == 0
    wait_until(lambda: not any(map(is_alive, family)))
    assert is_alive(younger)


Path("kill-overdue.sh").write_text(re.search(r"```sh\n(.*?)```", README.read_text(), re.S)[1])
os.mkdir("out")
os.symlink(PROGRAM, "out/too-long")
run_checks(check_kills, check_help_and_lists, check_any_arguments, check_floor)
