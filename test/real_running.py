#!/usr/bin/env python3
"""Shows real processes with the built program, and kills the overdue as README.md says."""

import itertools
import os
import re
import signal
import subprocess
import time

from logs import batch, hundred, record, write_log

PROGRAM = os.environ["PROGRAM"]
CONV, HELPER = f"conv-{os.getpid()}", f"helper-{os.getpid()}"
README = os.path.join(os.path.dirname(os.path.abspath(__file__)), "..", "README.md")
MEDIUM = "inputs of 1 MB to 10 MB"

# Each runs its first argument, says so, and then waits for a line that never comes.
CONVERTER = """#!/bin/bash
eval "$1"
echo
read -t 120
"""
started = []


def write_usual_log(*more_batches):
    """Each group's timeout is 2s."""
    records = (
        hundred(10_000_000, CONV, 2_000_000)
        + hundred(10_000_100, CONV, None)
        + hundred(10_000_200, HELPER, 2_000_000)
    )
    write_log("demo.log", [batch(records), *more_batches])


def write_document(path, size):
    with open(path, "wb") as document:
        document.truncate(size)


def convert(*arguments, first=""):
    started.append(subprocess.Popen(
        [f"./{CONV}", first, *arguments],
        stdin=subprocess.PIPE, stdout=subprocess.PIPE, start_new_session=True,
    ))
    started[-1].stdout.readline()
    return started[-1].pid


def end_all():
    while started:
        converter = started.pop()
        if converter.poll() is None:
            os.killpg(converter.pid, signal.SIGKILL)
            converter.wait()


def running(*arguments):
    return subprocess.check_output([PROGRAM, "running", "demo.log", *arguments], text=True)


def table(*arguments):
    """Returns each row's cells, and the last line."""
    _, *lines, blank, count = running(*arguments).splitlines()
    assert blank == "", blank
    return [re.split(r"  +", line.strip()) for line in lines], count


def stat(pid):
    with open(f"/proc/{pid}/stat") as file:
        return file.read().rsplit(")", 1)[1].split()


def wait_until(is_done):
    deadline = time.monotonic() + 60
    while not is_done():
        assert time.monotonic() < deadline, "it never happened"
        time.sleep(0.02)


def is_alive(pid):
    try:
        return stat(pid)[0] != "Z"
    except (FileNotFoundError, ProcessLookupError):
        return False


def convert_with_workers():
    """Returns the ids of a converter, its helper, and the helper's sleep."""
    helper = "echo $$ > workers; sleep 120 & echo $! >> workers"
    converter = convert("medium.pdf", first=f"./{HELPER} '{helper}' medium.pdf <&0 & wait")
    with open("workers") as workers:
        return [converter, *sorted(map(int, workers))]


def check_groups():
    pids = []
    for arguments in [["medium.pdf"], ["large.pdf"], []]:
        pids.append(convert(*arguments))
        time.sleep(1)
    time.sleep(2)
    pids.append(convert("medium.pdf"))
    time.sleep(0.05)

    rows, count = table()
    assert running("--overdue") == f"{pids[0]}\n"
    assert [(int(row[0]), row[2], *row[6:]) for row in rows] == [
        (pids[0], MEDIUM, "2s", "<- overdue"),
        (pids[1], "inputs of 10 MB to 100 MB", "none"),
        (pids[2], "no group (size unknown)", "none"),
        (pids[3], MEDIUM, "2s"),
    ], rows
    assert rows[1][5] == rows[2][5] == "?", rows
    assert count == "4 converters running, 1 overdue.", count


def check_workers():
    family = convert_with_workers()
    time.sleep(2.1)
    rows, count = table()
    assert [int(row[0]) for row in rows] == family[:1], rows
    assert count == "1 converter running, 1 overdue.", count
    assert running("--overdue") == " ".join(map(str, family)) + "\n"
    assert running(HELPER) == "No converters are running.\n"


def check_logged():
    write_document("gone.pdf", 2_000_000)
    pid = convert("gone.pdf", first="echo; exec sleep 120")
    os.remove("gone.pdf")
    time.sleep(2.1)
    with open("/proc/sys/kernel/random/boot_id") as file:
        boot, start = file.read().strip(), int(stat(pid)[19])

    def log_as(boot, ticks):
        write_usual_log(batch([record(pid, CONV, 2_000_000, [0.01, 1], start=ticks / 100)], boot))

    log_as(boot, start)
    [row], _ = table()
    assert row[:3] + row[6:] == [str(pid), CONV, MEDIUM, "2s", "<- overdue"], row
    for other in [("another", start), (boot, start - 1)]:
        log_as(*other)
        assert running() == "No converters are running.\n"


def kill_overdue(kills, *options):
    return subprocess.run(["sh", "kill-overdue.sh", "demo.log", kills, *options]).returncode


def check_script():
    assert kill_overdue("new.csv") == 0
    with open("new.csv") as kills:
        assert kills.read() == "pid,time\n"

    # The observer's records go to another log, so that they don't change the timeout.
    family, alone, spared = convert_with_workers(), convert("medium.pdf"), convert("large.pdf")
    observer = subprocess.Popen(
        [PROGRAM, "watch", "seen.log", CONV, "--every", "100ms", "--for", "2m"],
        start_new_session=True,
    )
    started.append(observer)
    time.sleep(2.1)

    with open("other.csv", "w") as kills:
        kills.write("time,pid\n")
    assert kill_overdue("other.csv") == 1 and all(map(is_alive, family))

    # They're waited for while the observer is paused, so it can only find that they've gone.
    with open("killed.csv", "w", newline="") as kills:
        kills.write("pid,time\r\n10000099,")
    observer.send_signal(signal.SIGSTOP)
    assert kill_overdue("killed.csv") == 0
    assert [converter.wait(60) for converter in started[:2]] == [-signal.SIGKILL] * 2
    observer.send_signal(signal.SIGCONT)
    wait_until(lambda: not any(map(is_alive, family)))
    assert is_alive(spared)
    time.sleep(1)
    observer.terminate()
    assert observer.wait() == 0

    with open("killed.csv") as kills:
        listed = [line.split(",")[0] for line in kills]
    assert listed == ["pid", "10000099", str(family[0]), str(alone)], listed
    command = [PROGRAM, "report", "seen.log", "--killed", "killed.csv"]
    report = subprocess.run(command, check=True, capture_output=True, text=True).stdout
    assert "2 converters: 0 completed, 2 killed, 0 left running." in report, report


def read(path):
    with open(path) as file:
        return file.read()


def check_help_and_lists():
    lists = {"own.csv": "pid,time\n20000001,\n", "intake.csv": "time,pid\n,20000002\n"}
    for path, rows in lists.items():
        with open(path, "w") as kills:
            kills.write(rows)
    pid = convert("medium.pdf")
    time.sleep(2.1)

    for option in ["--help", "-h"]:
        kill_overdue("own.csv", option)
        assert is_alive(pid) and read("own.csv") == lists["own.csv"], read("own.csv")

    command = ["sh", "kill-overdue.sh", "demo.log", "own.csv", "--killed", "intake.csv"]
    result = subprocess.run(command, check=True, capture_output=True, text=True)
    assert result.stderr == "too-long: no converter in the log fits 2 listed kills\n", result
    assert started[0].wait(60) == -signal.SIGKILL
    assert re.fullmatch(f"{lists['own.csv']}{pid},[-0-9T:]+Z\n", read("own.csv")), read("own.csv")
    assert read("intake.csv") == lists["intake.csv"]


def check_any_arguments():
    """Whatever follows the list, the script kills and lists just the overdue, or does nothing."""
    family, _ = convert_with_workers(), convert("large.pdf")
    time.sleep(2.1)
    nothing = ("", ["pid"])
    overdue = (f"-KILL {' '.join(map(str, family))}\n", ["pid", str(family[0])])

    # This kill only says what it was given, so the converters last for every case.
    shell = ["sh", "-c", 'kill() { echo "$@" >> signals; }; . ./kill-overdue.sh', "kill-overdue.sh"]
    words = [
        "--help", "-h", "-hh", "help", "--version", "--overdue", "--", "", "1", CONV, HELPER,
        "--killed", "--killed=any.csv", "--within=1s",
    ]
    harmless = {"--overdue", CONV, "--killed=any.csv", "--within=1s"}
    for options in [*itertools.product(words, repeat=1), *itertools.product(words, repeat=2)]:
        for path, text in [("signals", ""), ("any.csv", "pid,time\n")]:
            with open(path, "w") as file:
                file.write(text)
        subprocess.run([*shell, "demo.log", "any.csv", *options], capture_output=True)
        done = (read("signals"), [row.split(",")[0] for row in read("any.csv").splitlines()])
        if {"--help", "-h", "-hh"} & set(options):
            assert done == nothing, (options, done)
        elif harmless >= set(options):
            assert done == overdue, (options, done)
        else:
            assert done in [nothing, overdue], (options, done)


def check_floor():
    """390 completed at 1.5s, and ten were killed at 30s."""
    quick, killed = range(10_000_000, 10_000_390), range(10_000_390, 10_000_400)
    write_log("demo.log", [
        batch(record(pid, CONV, 2_000_000, [0.01, 1], ended=1.5) for pid in quick),
        batch(record(pid, CONV, 2_000_000, [0.01, 29.5], ended=30) for pid in killed),
    ])
    with open("ten.csv", "w") as kills:
        kills.write("pid,time\n" + "".join(f"{pid},\n" for pid in killed))

    def timeouts(*options):
        return [(int(row[0]), *row[6:]) for row in table("--killed", "ten.csv", *options)[0]]

    family = convert_with_workers()
    time.sleep(5)
    younger = convert("medium.pdf")
    time.sleep(3)

    floor = ["--at-least", "7s"]
    assert timeouts() == [(family[0], "2s", "<- overdue"), (younger, "2s", "<- overdue")]
    assert timeouts(*floor) == [(family[0], "7s", "<- overdue"), (younger, "7s")]
    assert running("--killed", "ten.csv", "--overdue", *floor) == " ".join(map(str, family)) + "\n"

    assert kill_overdue("ten.csv", *floor) == 0
    wait_until(lambda: not any(map(is_alive, family)))
    assert is_alive(younger)


with open(README) as readme, open("kill-overdue.sh", "w") as script:
    script.write(re.search(r"```sh\n(.*?)```", readme.read(), re.S)[1])
os.mkdir("out")
os.symlink(PROGRAM, "out/too-long")

for name in [CONV, HELPER]:
    with open(name, "w") as script:
        script.write(CONVERTER)
    os.chmod(name, 0o755)
write_document("medium.pdf", 2_000_000)
write_document("large.pdf", 50_000_000)

for check in [
    check_groups, check_workers, check_logged, check_script, check_help_and_lists,
    check_any_arguments, check_floor,
]:
    write_usual_log()
    try:
        check()
    finally:
        end_all()
