#!/usr/bin/env python3
"""Reports on long logs whose true lifetimes are known, and compares the estimates with them.

The observer is only there for one hour in two, so many converters are first seen late or are left
running. An argument sets the number of converters.
"""

import collections
import math
import random
import re
import sys

from harness import run
from logs import batch, clock, record, write_log

COUNT = int(sys.argv[1]) if len(sys.argv) > 1 else 200_000
HUNG_SHARE, HUNG_SECONDS, MEAN_SECONDS = 0.02, 2 * 3600, 40
AGES = {"10s": 10, "20s": 20, "30s": 30, "1m": 60, "2m": 120, "5m": 300, "1h": 3600}
random.seed(1)

# Its times are in seconds since boot. The ending is the log's word for how it was found.
Converter = collections.namedtuple("Converter", "pid start end ending")


def start_of(number):
    return round(number * 13 + random.random(), 2)


# Each batch has a minute, in which there's a sample every second.
def write_files(converters, kills):
    batches = collections.defaultdict(list)
    for pid, start, end, ending in converters:
        for minute in range(int(start // 60), int(end // 60) + 1):
            first, last = max(minute * 60, math.ceil(start)), min(minute * 60 + 60, math.floor(end))
            if minute // 60 % 2 == 1 or first > last:
                continue
            ages = [second - start for second in sorted({first, last})]
            ended = None if last == minute * 60 + 60 else last + 1 - start
            batches[minute].append(
                record(pid, "ocr", 2_000_000, ages, ended, ending, start, cores=1)
            )

    write_log("log", (batch(batches[minute]) for minute in sorted(batches)))
    with open("killed.csv", "w") as listed:
        listed.write("\n".join(kills) + "\n")


def shares_in(text):
    return [float(share) / 100 for share in re.findall(r"([\d.]+)%", text)]


def check_estimates(working, working_after):
    """Of those that don't hang, `working` gives the share that would outlive an age if nothing
    killed them, and `working_after` the seconds that they would run beyond it on average."""
    def running(age):
        return HUNG_SHARE + (1 - HUNG_SHARE) * working(age)

    def processor_after(age):
        return (1 - HUNG_SHARE) * working_after(age) + HUNG_SHARE * (HUNG_SECONDS - age)

    # Dating each completion to the next sample lifts the curve by up to a second's worth of its fall.
    report = run("report", "log", "--killed", "killed.csv")
    for label, age in AGES.items():
        still_running, _, lost, saved = shares_in(re.search(rf"^ *{label} .*", report, re.M)[0])
        assert running(age) - 0.005 < still_running < running(age - 1) + 0.005, report
        assert running(age) - 0.005 < lost + HUNG_SHARE < running(age - 1) + 0.005, report
        assert abs(saved - processor_after(age) / processor_after(0)) < 0.01, report

    best = next(label for label, age in AGES.items() if running(age) - HUNG_SHARE <= 0.01)
    assert f"Give up after {best}." in report, report

    for age, within in [(30, 30), (120, 60)]:
        answer = run(
            "chance", "log", "ocr", "--age", f"{age}s", "--within", f"{within}s",
            "--killed", "killed.csv",
        )
        assert abs(shares_in(answer)[0] - (1 - running(age + within) / running(age))) < 0.02, answer


def check_late_kills():
    """Only hung converters are killed, long after the rest have completed."""
    converters, kills = [], ["pid,time"]
    for pid in range(1, COUNT + 1):
        start = start_of(pid)
        is_hung = random.random() < HUNG_SHARE
        life = HUNG_SECONDS if is_hung else random.expovariate(1 / MEAN_SECONDS)
        converters.append(Converter(pid, start, start + life, "exited"))
        if is_hung:
            kills.append(f"{pid},")

    write_files(converters, kills)
    check_estimates(
        lambda age: math.exp(-age / MEAN_SECONDS),
        lambda age: MEAN_SECONDS * math.exp(-age / MEAN_SECONDS),
    )


def check_kills_among_completions():
    """A third are killed at 30s and a third at a random age, unless they complete first.

    The work has two stages, so the chance of completing changes with age. Process ids are reused,
    so kills are listed with their times, but for a tenth that are found dead instead.
    """
    stage = MEAN_SECONDS / 2
    converters, kills = [], ["pid,time"]
    for number in range(1, COUNT + 1):
        pid, start = 1 + number % 30_000, start_of(number)
        needs = math.inf if random.random() < HUNG_SHARE else random.gammavariate(2, stage)
        limit = random.choice([30, random.expovariate(1 / MEAN_SECONDS), HUNG_SECONDS])
        ending = "exited" if needs < limit or random.random() < 0.9 else "signaled_at"
        converters.append(Converter(pid, start, start + min(needs, limit), ending))
        if needs >= limit and ending == "exited":
            kills.append(f"{pid},{clock(start + limit)}")

    write_files(converters, kills)
    check_estimates(
        lambda age: (1 + age / stage) * math.exp(-age / stage),
        lambda age: (2 * stage + age) * math.exp(-age / stage),
    )

    # The true chance is 67%. Taking the kills for completions is far enough off to be noticed.
    answer = run("chance", "log", "ocr", "--age", "25s", "--within", "35s")
    assert shares_in(answer)[0] > 0.8, answer


check_late_kills()
check_kills_among_completions()
