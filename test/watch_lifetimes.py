#!/usr/bin/env python3
"""Watches real processes with the built program, and checks what it records of each."""

import datetime
import os
import signal
import subprocess
import sys
import time

from harness import (
    PROGRAM, cleaning_up, run, start, wait_until_ready, write_converter, write_document,
)
from logs import read_records

LONG_NAME = f"convert-statements-{os.getpid()}"  # The kernel's name for a process is shorter.

# It does what its first argument says, and then runs until its standard input closes.
PYTHON_CONVERTER = f"""#!{sys.executable}
import ctypes, os, sys, threading, time
mode = sys.argv[1]
if mode == "write":
    time.sleep(0.1)
    with open(sys.argv[3], "wb") as output:
        output.write(bytes(3_000_000))
if mode == "fork" and os.fork() != 0:
    os.wait()
    sys.exit()
if mode == "fork":
    print(flush=True)
    sys.stdin.readline()
    while time.process_time() < 0.6:
        pass
if mode == "thread":
    threading.Thread(target=time.sleep, args=[120]).start()
    print(flush=True)
    sys.stdin.readline()
print(flush=True)
if mode == "thread":
    ctypes.CDLL(None).pthread_exit(None)
sys.stdin.read()
"""


def convert(*arguments):
    command = [f"./{LONG_NAME}", *arguments]
    return wait_until_ready(start(command, stdin=subprocess.PIPE, stdout=subprocess.PIPE))


def advance(converter):
    converter.stdin.write(b"\n")
    converter.stdin.flush()
    converter.stdout.readline()


def finish(converter):
    converter.stdin.close()
    converter.wait()


def wait_for_samples(observer):
    """Waits until the observer has read files in four separate intervals."""
    def reads():
        with open(f"/proc/{observer.pid}/io") as counters:
            return counters.read()

    for _ in range(4):
        before = reads()
        while reads() == before:
            assert observer.poll() is None, "the observer has stopped"
            time.sleep(0.02)
        time.sleep(0.2)


def check():
    early = convert("write", "in.pdf", "out.txt")
    time.sleep(1)
    observer = start([PROGRAM, "watch", "log", LONG_NAME, "--every", "200ms", "--for", "2m"])
    listed, zombie, stalled, lingering = (convert("wait", "in.pdf") for _ in range(4))
    parent, threaded = convert("fork"), convert("thread")
    wait_for_samples(observer)

    advance(parent)
    advance(threaded)
    wait_for_samples(observer)

    finish(early)
    finish(parent)
    listed.kill()
    listed.wait()
    with open("killed.csv", "w") as kills:
        now = datetime.datetime.now(datetime.timezone.utc).isoformat()
        kills.write(f"pid,time\n{listed.pid},{now}\n")
    zombie.kill()
    wait_for_samples(observer)

    observer.send_signal(signal.SIGSTOP)
    finish(stalled)
    time.sleep(3)
    observer.send_signal(signal.SIGCONT)
    wait_for_samples(observer)
    observer.terminate()
    assert observer.wait() == 0

    records = read_records("log")
    first = {record["process"]["pid"]: record for record in reversed(records)}
    last = {record["process"]["pid"]: record for record in records}

    expected = [early, listed, zombie, stalled, lingering, parent, threaded]
    assert set(last) == {converter.pid for converter in expected}, records
    assert first[early.pid]["readings"][0]["age"] >= 1, first[early.pid]
    assert first[early.pid]["input_bytes"] == 150_000, first[early.pid]
    assert 0.5 <= last[parent.pid]["ending"]["exited"]["processor"] < 1.1, last[parent.pid]
    dead = last[zombie.pid]["ending"]["signaled_at"]
    assert dead["age"] > last[zombie.pid]["readings"][-1]["age"], last[zombie.pid]
    for converter in [stalled, lingering, threaded]:
        assert last[converter.pid]["ending"] == "running", last[converter.pid]

    report = run("report", "log", "--killed", "killed.csv")
    assert "100 kB to 1 MB\n5 converters: 1 completed, 2 killed, 2 left running." in report, report
    assert "unknown size\n2 converters: 1 completed, 0 killed, 1 left running." in report, report


write_converter(LONG_NAME, PYTHON_CONVERTER)
write_document("in.pdf", 150_000)

with cleaning_up():
    check()
