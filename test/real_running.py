#!/usr/bin/env python3
"""Shows real processes with the built program, and kills the overdue as README.md says."""

import itertools
import os
import re
import signal
import subprocess
import time
from pathlib import Path

from harness import (
    NAME, PROGRAM, cleaning_up, run, running_table, start, start_converter, wait_until_ready,
    write_converter, write_document,
)
from logs import batch, hundred, record, write_log

HELPER = f"helper-{os.getpid()}"
README = os.path.join(os.path.dirname(os.path.abspath(__file__)), "..", "README.md")
MEDIUM = "inputs of 1 MB to 10 MB"


def write_usual_log(*more_batches):
    """Each group's timeout is 2s."""
    records = (
        hundred(10_000_000, NAME, 2_000_000)
        + hundred(10_000_100, NAME, None)
        + hundred(10_000_200, HELPER, 2_000_000)
    )
    write_log("demo.log", [batch(records), *more_batches])


def convert(document="", first=""):
    return wait_until_ready(start_converter(f"exec ./{NAME} {document}", first))


def running(*arguments):
    return run("running", "demo.log", *arguments)


def stat(pid):
    with open(f"/proc/{pid}/stat") as file:
        return file.read().rsplit(")", 1)[1].split()


def wait_until(is_done):
    deadline = time.monotonic() + 60
    while not is_done():
        assert time.monotonic() < deadline, "it never happened"
        time.sleep(0.02)


def is_alive(pid):
    try:
        return stat(pid)[0] != "Z"
    except (FileNotFoundError, ProcessLookupError):
        return False


def convert_with_workers():
    """Returns a converter, and the ids of it, its helper and the helper's sleep."""
    helper = "echo $$ > workers; sleep 120 & echo $! >> workers"
    converter = convert("medium.pdf", first=f"FIRST='{helper}' ./{HELPER} medium.pdf & wait")
    workers = Path("workers").read_text().split()
    return converter, [converter.pid, *sorted(map(int, workers))]


def check_groups():
    pids = []
    for document in ["medium.pdf", "large.pdf", ""]:
        pids.append(convert(document).pid)
        time.sleep(1)
    time.sleep(2)
    pids.append(convert("medium.pdf").pid)
    time.sleep(0.05)

    rows, count = running_table("demo.log")
    assert running("--overdue") == f"{pids[0]}\n"
    assert [(int(row[0]), row[2], *row[6:]) for row in rows] == [
        (pids[0], MEDIUM, "2s", "<- overdue"),
        (pids[1], "inputs of 10 MB to 100 MB", "none"),
        (pids[2], "no group (size unknown)", "none"),
        (pids[3], MEDIUM, "2s"),
    ], rows
    assert rows[1][5] == rows[2][5] == "?", rows
    assert count == "4 converters running, 1 overdue.", count


def check_workers():
    _, family = convert_with_workers()
    time.sleep(2.1)
    rows, count = running_table("demo.log")
    assert [int(row[0]) for row in rows] == family[:1], rows
    assert count == "1 converter running, 1 overdue.", count
    assert running("--overdue") == " ".join(map(str, family)) + "\n"
    assert running(HELPER) == "No converters are running.\n"


def check_logged():
    write_document("gone.pdf", 2_000_000)
    pid = convert("gone.pdf", first="echo; exec sleep 120").pid
    os.remove("gone.pdf")
    time.sleep(2.1)
    with open("/proc/sys/kernel/random/boot_id") as file:
        boot, start_ticks = file.read().strip(), int(stat(pid)[19])

    def log_as(boot, ticks):
        write_usual_log(batch([record(pid, NAME, 2_000_000, [0.01, 1], start=ticks / 100)], boot))

    log_as(boot, start_ticks)
    [row], _ = running_table("demo.log")
    assert row[:3] + row[6:] == [str(pid), NAME, MEDIUM, "2s", "<- overdue"], row
    for other in [("another", start_ticks), (boot, start_ticks - 1)]:
        log_as(*other)
        assert running() == "No converters are running.\n"


def kill_overdue(kills, *options):
    return subprocess.run(["sh", "kill-overdue.sh", "demo.log", kills, *options]).returncode


def first_column(kills):
    return [row.split(",")[0] for row in Path(kills).read_text().splitlines()]


def check_script():
    assert kill_overdue("new.csv") == 0
    assert Path("new.csv").read_text() == "pid,time\n"

    # The observer's records go to another log, so that they don't change the timeout.
    head, family = convert_with_workers()
    alone, spared = convert("medium.pdf"), convert("large.pdf")
    observer = start([PROGRAM, "watch", "seen.log", NAME, "--every", "100ms", "--for", "2m"])
    time.sleep(2.1)

    Path("other.csv").write_text("time,pid\n")
    assert kill_overdue("other.csv") == 1 and all(map(is_alive, family))

    # They're waited for while the observer is paused, so it can only find that they've gone.
    Path("killed.csv").write_text("pid,time\r\n10000099,")
    observer.send_signal(signal.SIGSTOP)
    assert kill_overdue("killed.csv") == 0
    assert [converter.wait(60) for converter in [head, alone]] == [-signal.SIGKILL] * 2
    observer.send_signal(signal.SIGCONT)
    wait_until(lambda: not any(map(is_alive, family)))
    assert is_alive(spared.pid)
    time.sleep(1)
    observer.terminate()
    assert observer.wait() == 0

    listed = first_column("killed.csv")
    assert listed == ["pid", "10000099", str(head.pid), str(alone.pid)], listed
    command = [PROGRAM, "report", "seen.log", "--killed", "killed.csv"]
    report = subprocess.run(command, check=True, capture_output=True, text=True).stdout
    assert "2 converters: 0 completed, 2 killed, 0 left running." in report, report


def check_help_and_lists():
    lists = {"own.csv": "pid,time\n20000001,\n", "intake.csv": "time,pid\n,20000002\n"}
    for path, rows in lists.items():
        Path(path).write_text(rows)
    converter = convert("medium.pdf")
    time.sleep(2.1)

    for option in ["--help", "-h"]:
        kill_overdue("own.csv", option)
        own = Path("own.csv").read_text()
        assert is_alive(converter.pid) and own == lists["own.csv"], own

    command = ["sh", "kill-overdue.sh", "demo.log", "own.csv", "--killed", "intake.csv"]
    result = subprocess.run(command, check=True, capture_output=True, text=True)
    assert result.stderr == "too-long: no converter in the log fits 2 listed kills\n", result
    assert converter.wait(60) == -signal.SIGKILL
    own = Path("own.csv").read_text()
    assert re.fullmatch(f"{lists['own.csv']}{converter.pid},[-0-9T:]+Z\n", own), own
    assert Path("intake.csv").read_text() == lists["intake.csv"]


def check_any_arguments():
    """Whatever follows the list, the script kills and lists just the overdue, or does nothing."""
    _, family = convert_with_workers()
    convert("large.pdf")
    time.sleep(2.1)
    nothing = ("", ["pid"])
    overdue = (f"-KILL {' '.join(map(str, family))}\n", ["pid", str(family[0])])

    # This kill only says what it was given, so the converters last for every case.
    shell = ["sh", "-c", 'kill() { echo "$@" >> signals; }; . ./kill-overdue.sh', "kill-overdue.sh"]
    words = [
        "--help", "-h", "-hh", "help", "--version", "--overdue", "--", "", "1", NAME, HELPER,
        "--killed", "--killed=any.csv", "--within=1s",
    ]
    harmless = {"--overdue", NAME, "--killed=any.csv", "--within=1s"}
    for options in [*itertools.product(words, repeat=1), *itertools.product(words, repeat=2)]:
        for path, text in [("signals", ""), ("any.csv", "pid,time\n")]:
            Path(path).write_text(text)
        subprocess.run([*shell, "demo.log", "any.csv", *options], capture_output=True)
        done = (Path("signals").read_text(), first_column("any.csv"))
        if {"--help", "-h", "-hh"} & set(options):
            assert done == nothing, (options, done)
        elif harmless >= set(options):
            assert done == overdue, (options, done)
        else:
            assert done in [nothing, overdue], (options, done)


def check_floor():
    """390 completed at 1.5s, and ten were killed at 30s."""
    quick, killed = range(10_000_000, 10_000_390), range(10_000_390, 10_000_400)
    write_log("demo.log", [
        batch(record(pid, NAME, 2_000_000, [0.01, 1], ended=1.5) for pid in quick),
        batch(record(pid, NAME, 2_000_000, [0.01, 29.5], ended=30) for pid in killed),
    ])
    Path("ten.csv").write_text("pid,time\n" + "".join(f"{pid},\n" for pid in killed))

    def timeouts(*options):
        rows, _ = running_table("demo.log", "--killed", "ten.csv", *options)
        return [(int(row[0]), *row[6:]) for row in rows]

    _, family = convert_with_workers()
    time.sleep(5)
    younger = convert("medium.pdf").pid
    time.sleep(3)

    floor = ["--at-least", "7s"]
    assert timeouts() == [(family[0], "2s", "<- overdue"), (younger, "2s", "<- overdue")]
    assert timeouts(*floor) == [(family[0], "7s", "<- overdue"), (younger, "7s")]
    assert running("--killed", "ten.csv", "--overdue", *floor) == " ".join(map(str, family)) + "\n"

    assert kill_overdue("ten.csv", *floor) == 0
    wait_until(lambda: not any(map(is_alive, family)))
    assert is_alive(younger)


with open(README) as readme, open("kill-overdue.sh", "w") as script:
    script.write(re.search(r"```sh\n(.*?)```", readme.read(), re.S)[1])
os.mkdir("out")
os.symlink(PROGRAM, "out/too-long")

for name in [NAME, HELPER]:
    write_converter(name)
write_document("medium.pdf", 2_000_000)
write_document("large.pdf", 50_000_000)

for check in [
    check_groups, check_workers, check_logged, check_script, check_help_and_lists,
    check_any_arguments, check_floor,
]:
    write_usual_log()
    with cleaning_up():
        check()
