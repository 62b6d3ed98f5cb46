# How Long Is Too Long

`too-long` watches document converters on a Linux machine, builds a survival curve for each program and input size, and recommends how long to wait before giving up on a document. It only looks: it never starts or stops a converter, and its log has no document names.

## Running it
Build it with `stet release -o out/too-long`. To try it on two hundred quick "converters" and six that hang:

    for i in $(seq 200); do sleep 1.$i & done
    for i in $(seq 6); do sleep 15 & done
    out/too-long watch demo.log sleep --every 100ms --for 10s
    out/too-long report demo.log
    out/too-long chance demo.log sleep --age 1.5s --within 1s

- `watch LOG PROGRAM...` samples /proc every second, and adds to the log every minute, until Ctrl-C or SIGTERM. You can stop it and start it again on the same log. Run it as the converters' user or as root, or it can't see their inputs.
- `report LOG` prints each group's curve, compares timeouts, and recommends one or says why it can't.
- `chance LOG PROGRAM --age 10m` estimates the chance that a converter of that age completes soon. `--size 2.5MB` picks one group.

Each command has `--help`. Part of a report on a simulated firm's converters:

    ocr, inputs of 1 MB to 10 MB
    10,223 converters: 9,692 completed, 432 killed, 99 left running.

                      Still                        Completes  Completions   Processor
      Age  Watched  running                        within 1m         lost  time saved
      10s    7,952    80.3%  #################         75.1%        78.2%       95.4%
       1m    2,463    24.9%  #####                     70.7%        22.7%       83.4%
       2m      722     7.3%  ##                        53.0%         5.1%       79.2%
       5m      222     2.2%  #                          2.7%        <0.1%       76.1%  <- give up
       1h      209     2.2%  #                            0%           0%       39.7%
       2h        2     2.2%  #                                                         <- evidence ends

    Give up after 5m. That loses the completions of <0.1% of documents.
    It saves 76.1% of the processor time up to age 2h, or 149.5s a document.
    Another 2.2% are still running at 2h. If they would have completed, they're lost too.

**If anything kills converters, list them.** From outside, a kill nearly always looks like a completion. Pass `--killed FILE` to `report` and `chance`, with a CSV like this. Other columns are ignored, and a row with no time applies to every converter that had that process id.

    pid,time
    4711,2027-01-08T09:30:00+01:00

## How it chooses
The curves are Kaplan-Meier estimates, in which a converter counts only at the ages at which it was watched. A curve stops at the first age at which nothing was. A killed converter is watched for as long as it would have been if it had completed, which is up to the sample that found it gone or dead.

It recommends the shortest round timeout that lies inside the curve, is below an age at which a converter of the group was seen alive, loses the completions of at most 1% of documents (`--max-loss`), and saves at least as large a share of processor time as it loses. The curve needs 20 completions first.

Converters that outlast the evidence count as lost completions, unless they can be called stuck. For that, they have to be at most 5% of all (`--max-stuck`), five converters have to have been watched at twice the timeout's age, and no older one may have been seen to complete. With `--max-stuck 0`, none is ever called stuck.

## What's proved
- A process that a sample shows alive, or couldn't read, isn't recorded as having exited or died. A converter completes only if its last record says that it exited.
- A converter never completes if its process id is listed as killed, either with no time or with one in its life. Reading the list, and working out the clock times of that life, are only tested.
- If a converter's last record says when it was found gone or dead, it's watched from its last sample alive until then, with that processor time. Otherwise it counts at no age past that sample. What `watch` writes there is only tested.
- No list of kills changes the ages at which a converter is watched, or its processor time. Taking completions away from a group, with the same ages watched, never raises a chance of completing, or turns an unknown one into a number. Putting those two together for a whole log is only tested.
- A converter counts at no age before its first reading, and each age's counts of watched and completed converters are exact. Sorting converters into groups is only tested.
- A curve never rises, has no age at which nothing was watched, and falls at each step by the share of the watched converters that completed there.
- If a timeout is recommended, a converter was watched at that age and just beyond it. The curve falls by no more than `--max-loss` after it, and stands no higher there than `--max-loss` and `--max-stuck` together. These are facts about the estimate, and not promises about future documents.
- A recommended timeout is below the age that its group keeps as its oldest, and some converter of that group was seen alive at that age or later. That the report passes the right group's age to the advice is only tested.

## What's only tested
Everything else is, including reading /proc, recognizing converters and their inputs, the log, the choice among curves and timeouts, processor time, and the printed text. The tests compare the estimates with slow models, a published curve, and 200,000 simulated converters whose true lifetimes are known. They also stop the observer by signals, kills and power cuts, and run it against real processes. The order of a record's readings is checked whenever one is made or read.

A report on a 1 GB log of half a million converters took 11 s and 500 MB. Watching a machine with 2,000 processes took 8% of one core.
