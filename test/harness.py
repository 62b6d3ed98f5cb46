"""Runs the built program and real converters for the scripts, and cleans up after them."""

import contextlib
import os
import re
import resource
import shutil
import signal
import subprocess
from pathlib import Path

PROGRAM = os.environ["PROGRAM"]

# The scripts run side by side and see each other's processes, so each needs a name of its own.
NAME = f"ocr-{os.getpid()}"

# It runs $FIRST, says so, and then waits for a line that never comes. It uses descriptors of its
# own for those, so that a script can redirect the standard ones.
CONVERTER = """#!/bin/bash
eval "$FIRST"
echo >&21
read -t 120 -u 20
"""

# Nothing is written to this pipe, so whatever waits for it ends when the script does.
SILENT_PIPE, _ = os.pipe()
_started = []


def run(*arguments):
    return subprocess.check_output([PROGRAM, *arguments], text=True)


def run_timed(*arguments):
    """Returns the processor seconds and the output of a command, which may give no warning."""
    before = resource.getrusage(resource.RUSAGE_CHILDREN).ru_utime
    result = subprocess.run([PROGRAM, *arguments], check=True, capture_output=True, text=True)
    assert result.stdout and not result.stderr, result.stderr
    return resource.getrusage(resource.RUSAGE_CHILDREN).ru_utime - before, result.stdout


def running_table(log, *arguments):
    """Returns the cells of each row that `running` prints, and its last line."""
    _, *lines, blank, count = run("running", log, *arguments).splitlines()
    assert blank == "", blank
    return [re.split(r"  +", line.strip()) for line in lines], count


def write_document(path, size):
    with open(path, "wb") as document:
        document.truncate(size)


def write_converter(path=NAME, text=CONVERTER):
    Path(path).write_text(text)
    os.chmod(path, 0o755)


def start(command, **options):
    """Starts a process that `cleaning_up` will end."""
    _started.append(subprocess.Popen(command, start_new_session=True, **options))
    return _started[-1]


def start_converter(command, first="", folder="."):
    """Bash runs the last part of `command` in its own process, which should be a CONVERTER."""
    return start(
        ["bash", "-c", f"exec 20<&0 21>&1; {command}"],
        cwd=folder, env={**os.environ, "FIRST": first}, stdin=SILENT_PIPE, stdout=subprocess.PIPE,
    )


def wait_until_ready(converter):
    assert converter.stdout.readline(), f"{converter.args} has ended"
    return converter


def start_idle(path, **options):
    """Starts a cat called NAME. It waits for its standard input, and never opens the file."""
    return start([NAME, "-", path], executable=shutil.which("cat"), stdin=SILENT_PIPE, **options)


@contextlib.contextmanager
def cleaning_up():
    """Ends each process that was started and hasn't been waited for, along with its workers."""
    try:
        yield
    finally:
        while _started:
            process = _started.pop()
            if process.returncode is None:
                os.killpg(process.pid, signal.SIGKILL)
                process.wait()


def check_cases(cases, found):
    """Each case has a description, a converter, and what `found` should have for its process id."""
    wrong = [
        f"{description}: {found[converter.pid]}, not {expected}"
        for description, converter, expected in cases if found[converter.pid] != expected
    ]
    assert not wrong, f"{len(wrong)} of {len(cases)} are wrong:\n" + "\n".join(wrong)
