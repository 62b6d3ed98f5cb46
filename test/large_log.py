#!/usr/bin/env python3
"""Reports on a long log whose true lifetimes are known, and compares the estimates with them.

The observer is only there for one hour in two, so many converters are first seen late or are left
running. An argument sets the number of converters.
"""

import collections
import json
import math
import os
import random
import re
import subprocess
import sys

PROGRAM = os.environ["PROGRAM"]
COUNT = int(sys.argv[1]) if len(sys.argv) > 1 else 200_000
HUNG_SHARE, HUNG_SECONDS, MEAN_SECONDS = 0.02, 2 * 3600, 40
random.seed(1)


def true_running(age):
    return HUNG_SHARE + (1 - HUNG_SHARE) * math.exp(-age / MEAN_SECONDS)


def true_processor_after(age):
    working = (1 - HUNG_SHARE) * MEAN_SECONDS * math.exp(-age / MEAN_SECONDS)
    return working + HUNG_SHARE * (HUNG_SECONDS - age)


def reading(age):
    return {"age": round(age, 3), "processor": round(age, 3)}


# Each batch has a minute, in which there's a sample every second.
batches = collections.defaultdict(list)
kills = ["pid"]
for pid in range(1, COUNT + 1):
    start = round(pid * 13 + random.random(), 2)
    is_hung = random.random() < HUNG_SHARE
    end = start + (HUNG_SECONDS if is_hung else random.expovariate(1 / MEAN_SECONDS))
    if is_hung:
        kills.append(str(pid))
    for minute in range(int(start // 60), int(end // 60) + 1):
        first, last = max(minute * 60, math.ceil(start)), min(minute * 60 + 60, math.floor(end))
        if minute // 60 % 2 == 1 or first > last:
            continue
        batches[minute].append({
            "process": {"pid": pid, "start_ticks": round(start * 100)},
            "started": "2027-01-08T12:00:00Z",
            "program": "ocr",
            "input_bytes": 2_000_000,
            "readings": [reading(second - start) for second in sorted({first, last})],
            "ending": "running" if last == minute * 60 + 60 else {"exited": reading(last + 1 - start)},
        })

with open("log", "w") as log:
    log.write("too-long log 1\n")
    for minute in sorted(batches):
        log.write(json.dumps({"boot": "b", "records": batches[minute]}) + "\n")
with open("killed.csv", "w") as listed:
    listed.write("\n".join(kills) + "\n")


def run(*arguments):
    return subprocess.check_output([PROGRAM, *arguments, "--killed", "killed.csv"], text=True)


# Dating each completion to the next sample lifts the curve by up to a second's worth of its fall.
report = run("report", "log")
for label, age in [("10s", 10), ("30s", 30), ("1m", 60), ("2m", 120), ("5m", 300), ("1h", 3600)]:
    row = re.search(rf"^ *{label} .*", report, re.MULTILINE)[0]
    shares = [float(share) / 100 for share in re.findall(r"([\d.]+)%", row)]
    assert true_running(age) - 0.005 < shares[0] < true_running(age - 1) + 0.005, report
    assert abs(shares[-1] - true_processor_after(age) / true_processor_after(0)) < 0.01, report
assert "Give up after 5m." in report, report

answer = run("chance", "log", "ocr", "--age", "2m", "--within", "1m")
chance = float(re.search(r"([\d.]+)%", answer)[1]) / 100
assert abs(chance - (1 - true_running(180) / true_running(120))) < 0.02, answer
