"""Builds logs for the scripts, and reads back the ones that the observer wrote."""

import datetime
import functools
import json

BOOT = datetime.datetime(2027, 1, 8, 9, tzinfo=datetime.timezone.utc)


@functools.lru_cache
def clock(seconds):
    """Returns the wall clock's time, this long after the log's machine booted."""
    return (BOOT + datetime.timedelta(seconds=seconds)).isoformat()


def record(pid, program, input_bytes, ages, ended=None, ending="exited", start=0, cores=0):
    """The converter was seen alive at these ages, and found ended at the age `ended`, if ever.

    `ending` is the log's word for how it was found, and `start` is in seconds since boot.
    """
    def reading(age):
        return {"age": round(age, 6), "processor": round(age * cores, 6)}

    return {
        "process": {"pid": pid, "start_ticks": round(start * 100)},
        "started": clock(start),
        "program": program,
        "input_bytes": input_bytes,
        "readings": [reading(age) for age in ages],
        "ending": "running" if ended is None else {ending: reading(ended)},
    }


def hundred(first_pid, program, input_bytes, completed_at=1.5, running_at=6):
    """Of these, 95 complete and five are left running. At the default ages, the timeout is 2s."""
    pids = range(first_pid, first_pid + 100)
    quick = [0.01, completed_at - 0.1]
    return [
        *(record(pid, program, input_bytes, quick, ended=completed_at) for pid in pids[:95]),
        *(record(pid, program, input_bytes, [0.01, running_at]) for pid in pids[95:]),
    ]


def batch(records, boot="earlier"):
    return {"boot": boot, "records": list(records)}


def write_log(path, batches):
    with open(path, "w") as log:
        log.write("too-long log 1\n")
        log.writelines(json.dumps(each) + "\n" for each in batches)


def read_records(path):
    with open(path) as log:
        return [each for line in list(log)[1:] for each in json.loads(line)["records"]]


def logged_sizes(path):
    return {each["process"]["pid"]: each.get("input_bytes") for each in read_records(path)}
