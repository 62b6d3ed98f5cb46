# How Long Is Too Long

An intake system starts a converter for every document. Most finish quickly, but a few run for hours and may never finish. `too-long` tells you how long to wait before giving up on one.

It watches the converters on a Linux machine, and groups them by program and input size. For each group it builds a survival curve, which is the share of converters that are still running at each age. Then it recommends a timeout, and says how much processor time that would save and how many completions it would lose. It only looks: it never starts or stops a converter, and its log has no document names.

## Trying it
Build it with `stet release -o out/too-long`. Then run these lines, which start two hundred pretend converters that finish within 2s, and six that hang and keep a core busy for 15s:

    mkdir -p tmp && rm -f demo.log
    echo 'if [ $1 = hang ]; then while ((SECONDS < 15)); do :; done; else sleep $1; fi' > tmp/demo-ocr
    for i in $(seq 200); do bash tmp/demo-ocr 1.$((i % 8)) & done
    for i in $(seq 6); do bash tmp/demo-ocr hang & done
    out/too-long watch demo.log demo-ocr --every 100ms --for 8s
    out/too-long report demo.log --within 1s

After eight seconds you get a report like this. The figures vary a little from run to run.

    demo-ocr, inputs of unknown size
    206 converters: 200 completed, 0 killed, 6 left running.
    The evidence covers ages 10ms to 8s. Shares are of the converters that reach 10ms.

                    Still                        Completes  Completions   Processor
    Age  Watched  running                        within 1s         lost  time saved
     1s      206     100%  ####################      97.1%        97.1%       83.2%
     2s        6     2.9%  #                            0%           0%       71.6%  <- give up
     5s        6     2.9%  #                            0%           0%       35.9%
     8s        6     2.9%  #                                                         <- evidence ends

    Give up after 2s. That loses the completions of 0% of documents.
    It saves 71.6% of the processor time up to age 8s, or 0.1s a document.
    Another 2.9% are still running at 8s. If they would have completed, they're lost too.

Each row is an age at which you could give up, and its last two figures say what that would lose and save. Giving up at 1s would lose nearly every document. By 2s only the six that hang are left, so giving up then loses no completion that was seen, and saves the processor time that those six go on to use. The size is unknown because these converters were given no document.

## Running it
For your own converters, leave `watch` running until it has seen plenty of documents, including slow ones, and then run `report`. This page calls a running `watch` the observer.

- `watch LOG PROGRAM...` samples /proc every second, and adds to the log every minute, until Ctrl-C or SIGTERM. You can stop it and start it again on the same log. Run it as the converters' user or as root, or it can't see their inputs.
- `report LOG` prints each group's curve, compares timeouts, and recommends one or says why it can't.
- `chance LOG PROGRAM --age 10m` estimates the chance that a converter of that age completes soon. `--size 2.5MB` picks one group.
- `running LOG [PROGRAM...]` shows the converters that are running now, and which are overdue. Like `watch`, it has to run as their user or as root to see their inputs.

Each command has `--help`. In a table, a `?` means that the evidence doesn't give that chance.

**If anything kills converters, list them.** From outside, a kill nearly always looks like a completion. Pass `--killed FILE` to `report`, `chance` and `running`, with a CSV like this. It has to have columns called exactly `pid` and `time`, or it's refused. They can come in any order, and others are ignored. Repeat `--killed` for any number of lists, each with its own header. They count as one list with all their rows.

    pid,time
    4711,2027-01-08T09:30:00+01:00
    4712,

To list a kill whose time isn't known, leave the time blank, as for 4712. That row applies to every converter that had the process id. Ids come round again, so a row can fit several converters, even with a time. They all count as killed, and standard error says how many such rows there are, going by the whole log, whichever program or size you asked about:

    too-long: more than one converter in the log fits 2 listed kills

**To give every document some time, set a floor.** Pass `--at-least 90s` to `report` and `running`. The time has to be a whole number of seconds, 1s or more. Where a group's timeout is shorter, the floor takes its place, round or not, with its own row, loss and saving. The group then ends with a line such as:

    Without --at-least it would be 5s.

Other groups stay as they are, including those with no timeout. **If a group's evidence doesn't reach past the floor, it gets no timeout,** so none of its converters is overdue. That happens if your intake system has always killed them at 60s, and you ask for 90s. The report says so, and still ends with that line.

## Acting on the timeouts
`running` takes `report`'s options, and works whether or not an observer is writing the log. It shows the live converters of every program in the log, or just of those that you name, oldest first:

    Process  Program  Size group                  Age  Processor time  Completes within 1m  Timeout
       4711  ocr      inputs of 1 MB to 10 MB  12m40s          12m31s                   0%       5m  <- overdue
       5230  ocr      no group (size unknown)    7m2s            3.1s                    ?     none
       6018  ocr      inputs of 1 MB to 10 MB     10s            9.8s                75.1%       5m

    3 converters running, 1 overdue.

A converter is overdue if it's older than the timeout that `report` recommends for its own group. One that's in the log keeps its logged program and size. One that isn't there yet, and whose size can't be told, has no group and so no timeout, since its document may have been moved or be hidden from you.

`--overdue` prints just a line for each overdue converter, with its process id and then those of its live workers. This script kills them, and adds each converter to the list of kills, so that none later counts as completed:

```sh
#!/bin/sh
set -eu
for word; do
  case $word in -h | --help) echo "usage: $0 LOG LIST [running's programs and options]"; exit ;; esac
done
log=$1 list=$2
shift 2

# Start the list, or check that rows can be added to it.
[ -s "$list" ] || echo pid,time > "$list"
[ "$(head -n 1 "$list" | tr -d '\r')" = pid,time ] || { echo "$list: not pid,time" >&2; exit 1; }
[ -z "$(tail -c 1 "$list")" ] || echo >> "$list"

overdue=$(out/too-long running "$log" --killed "$list" --overdue "$@")
case $overdue in
  "") exit 0 ;;
  *[!0-9[:space:]]*) echo "not process ids: $overdue" >&2; exit 1 ;;
esac
now=$(date -u +%Y-%m-%dT%H:%M:%SZ)
echo "$overdue" | while read -r converter workers; do
  echo "$converter,$now" >> "$list"  # First, so that no report takes the kill for a completion.
  kill -KILL "$converter" $workers || true  # Some may have ended by now.
done
```

Save it as kill-overdue.sh, and run `sh kill-overdue.sh demo.log killed.csv`, followed by any programs and options, such as `--at-least 90s`. A list that you add with `--killed` counts along with the script's own, and gets no rows. If your list has other columns, or another order, change the header and the row to match. Its limits are these:
- **An orphaned worker can look like a converter,** and be killed as one. `running` looks just once, so this can happen even if the observer knew it as a worker. An orphan, or a worker that starts after the listing, isn't on its converter's line, and runs on.
- **A converter can end between the listing and the kill.** It then counts as killed, though it completed. If its id has already gone to another process, that one is killed instead, so never act on an old listing.
- A kill of a converter that the observer never saw gets the warning that no converter fits it. So can one that's made over five minutes after the observer stopped.

## How it chooses
The curves are Kaplan-Meier estimates, in which a converter counts only at the ages at which it was watched. A curve stops at the first age at which nothing was. A killed converter is watched for as long as it would have been if it had completed, which is up to the sample that found it gone or dead. The estimate assumes that it would have gone on like the others of its age.

It recommends the shortest round timeout that lies inside the curve, is below an age at which a converter of the group was seen alive, loses the completions of at most 1% of documents (`--max-loss`), and saves at least as large a share of processor time as it loses. The curve needs 20 completions first. A timeout doesn't qualify if the curve is at 0% by then, since it gives no weight to the converters that were still running.

Converters that outlast the evidence count as lost completions, unless they can be called stuck. For that, they have to be at most 5% of all (`--max-stuck`), five converters have to have been watched at twice the timeout's age, and no older one may have been seen to complete. With `--max-stuck 0`, none is ever called stuck.

The floor comes last, and replaces that timeout if it's longer. It stops only converters that the shorter timeout would have stopped, so its loss and its saving aren't judged again. But the evidence has to reach past it: it has to lie inside the curve, where that's above 0%, and below an age at which a converter of the group was seen alive.

## Limits
Nothing warns you of most of these, so check that the report has about as many converters in each group as you expect.

### Converters that are missed or mistaken
- **A script that begins `#!/usr/bin/env` is missed,** unless its interpreter is sh, bash, dash, python, perl, ruby, php, node or java. Give the interpreter's own path instead, as in `#!/usr/bin/tclsh`. Such a script is still missed if a letter such as `ü` spans the 15th and 16th bytes of its name, so rename it.
- **A converter that changes its process title can be missed, or lose its size.** Start it from a wrapper script that's given the document, and watch the wrapper.
- **A wrapper that ends in `exec` at once isn't seen under its own name.** Leave out `exec`, or watch the program that it runs.
- **A few commands are misread.** `java -cp lib.jar Conv.java` isn't seen as Conv.java, unless the class path has a second entry, as `lib.jar:.` does. `python3 mypkg/` isn't seen as mypkg, unless you drop the last slash. `python3 - ocr < other.py` is taken for `ocr`, so name the script instead of `-`.
- **An orphaned worker can look like a converter,** if it has the converter's command and loses its parent before a sample sees them together. Starting the observer before the intake system helps, but doesn't keep out the orphans of a converter that's quicker than one interval. Shorten `--every`, or have converters end their workers.
- **Very rarely, a thread is logged as a converter, and its end as a completion.** It has to belong to one converter, and get the id of another within one interval of that one's end. A shorter `--every` or a larger `kernel.pid_max` makes that rarer still.

### Ends that look like completions
- **An error exit looks like one.** To keep it from counting, put it in the list of kills.
- **So does a wrapper whose worker was killed.** List the wrapper's process id, and not the worker's.
- **So does a launcher that leaves its work running.** Watch the program that does the work instead.
- **So does a converter that a shutdown ends before the observer.** Stop the observer first.

### Converters in the wrong group
A converter whose document is missed or mistaken goes by another file among its arguments, such as its settings, and can be overdue by that group's timeout.
- **A document that isn't open can be missed,** and opening it after the observer first sees the converter doesn't help. These are missed, unless the converter itself has the document open only for reading, under the name that its argument ends in:
  - A document with a relative path is missed if the converter has changed its folder. Give it the absolute path.
  - A document is missed if it was written after the process started, as in `bash -c 'cp doc work/doc; ocr work/doc'`. Start the converter in a process of its own, as below.
- **A document that has been renamed or removed by that first sight is missed,** even if it's open. Leave it in place until the converter ends.
- **A larger file among the arguments is taken for the document,** even an old output that the converter hasn't opened yet. Remove old outputs first.
- **Watching `java` groups by the jar,** if that's the largest file. Watch the jar's name instead.

### Ages and processor time
- **A wait in the converter's own process counts as its age,** even against `--at-least`. Bash runs its last command in its own process, and `exec` does so in any shell. So in `bash -c 'flock lock true; ocr doc'`, `ocr` is as old as the shell. To avoid that, start it in a process of its own after the wait: leave out `exec`, and end with `ocr doc; exit`.
- **Time spent paused counts as age too,** so a converter that got SIGSTOP can be overdue with no work done. Don't run the kill script until those that you paused have ended.
- **Ends are dated up to one interval late,** and later with thousands of converters at once. Keep `--every` well below a usual lifetime, and below `--within`.
- **An orphaned worker's processor time can be lost,** even though samples saw it. Have converters wait for their workers.

### Estimates
- **Documents that are quicker than one interval are mostly left out of the shares,** whatever age the report says that they begin at. One that starts and ends between two samples is never seen. So slow documents look commoner than they are, and a young converter's chance looks too low. Set `--every` below the quickest lifetime that matters to you.
- **A timeout can rest on very few converters.** If just four were watched at some age and three completed there, every later share is cut to a quarter, however many are watched later. Read the Watched column, and watch for longer if it's small.
- **A chance of 100% can rest on the last converter watched.** Nine kills and then one completion give 100%. The count that `chance` prints is for `--age`, so look in the report for how many were watched where the evidence ends.
- **Where the intake system kills at a short limit, slow documents can be called stuck.** If 4% need 90s and are killed at 60s, it may recommend 20s. `--max-stuck 0` prevents that.
- **A timeout that loses exactly `--max-loss` can be passed over,** such as one that loses 3 documents in 300, because the curve is rounded. Allow a little more, as in `--max-loss 1.000001`.

### Files
- **Touching the log before the observer's first save stops the observer,** at that save, with "it has changed since it was read". What it had seen is lost, so start it again, and leave the log alone while it runs.
- **One odd cell gets a whole list of kills refused,** even in a column that's ignored. Write the list in UTF-8 with proper CSV quotes, or leave the other columns out.

## What's proved
The compiler proves these for every input. They start from the samples, records and rows that have been read, take each converter's program and input size as given, and end at the answers that are worked out.

**The main promises**
- **A converter that's still running, or is listed as killed, never counts as completed.** It completes only if its last record says that it exited. It never does if its process id is listed with no time, or with a time between its start and its last sample, whatever other converters the row fits.
- **A curve never rises.** It's the Kaplan-Meier estimate, rounded down to 15 decimal places at every fall, and has no age at which nothing was watched.
- **A converter counts only while it was watched.** That's between the readings of each of its records, and from its last one up to any sample that found it gone or dead. It never counts before it was first seen, or twice at one age.
- **No timeout is recommended beyond the evidence.** Some converter of the group was watched at that age and just beyond it, and one was seen alive at a greater age.
- **A recommended timeout keeps to your limits.** It's never shorter than the floor. The curve falls by no more than `--max-loss` after it, and stands no higher there than `--max-loss` and `--max-stuck` together. These are facts about the estimate, and not promises about future documents.
- **A converter is overdue just when it's older than the timeout that's recommended for its own group.** So it's older than the floor, and its group's curve has at least 20 completions.
- **`running` signals no process and changes no file.** If it can't read a process, it asks the kernel whether that exists, which sends nothing.

**Timeouts and chances**
- The counts of watched and completed converters at each age are exact. The report's curve covers a whole run of watched ages, and no other run has more completions.
- Every round timeout inside that curve is compared, and the shortest that meets the rules in "How it chooses" is chosen. If there's none, the reason that's given is the true one.
- A timeout below the floor is replaced by exactly the floor if the evidence reaches past that, and otherwise by none. The floor loses no more than the timeout that it replaces.
- A recommended timeout has just one row among those chosen for the table, and its loss is the curve's own at that age. If it's said to lose nothing, no converter was seen to complete between it and the curve's end.
- A chance of completing is what the estimate falls by, starting from the converter's age. Across a gap in the evidence it's unknown, unless it had already reached 100%. A known chance is above 0 just when some converter was seen to complete in that time.

**Groups and kills**
- Each record goes to the converter with its boot and its process. Each converter is in just one group, by its first record, and a group has all that was watched of its converters and nothing else.
- When lists of kills are loaded, each is read, and no row that's read is lost. If a row fits several converters, a warning is written before it's applied.
- Listing more kills changes no count of the watched and no converter's processor time. It never raises a chance of completing, or turns an unknown one into a number.

**What's running now**
- `running` looks at the processes only after reading the log and the lists, and each converter that it finds was alive then.
- If the log has a converter's boot, id and start, it keeps its logged program and size. Otherwise its command was recognized, and it has no group unless an input was found for it.
- `--overdue` takes just the overdue ones among those that were found, each with its workers. Each worker was alive and descends from its converter, and no process is named twice.

**Watching and stopping**
- A process that a sample shows alive, or couldn't read, isn't recorded as having ended.
- The time between two samples counts alike for every converter that was being watched and could be read, whether it ended or ran on. After a stall it counts for none.
- Saving ends no converter. Each save is one line, which has those that had ended and every one that ran on, as far as the latest sample.
- The observer uses no sample once it has had a signal to stop. If it stops without an error, it has saved every sample that it used.

## What's only tested
Everything else is only tested, and in particular these jobs:
- **Seeing converters.** That covers reading /proc, recognizing a converter, finding its document, dating a sample, telling a stall, and missing no converter or worker.
- **Reading and writing files.** That covers the lines of the log and of the lists, and what a crash leaves on the disk. The order of a record's readings is also checked whenever one is made or read.
- **Sorting and matching.** That covers the boundaries between sizes, a kill's five minutes of leeway, that a kill applies to no other converter, and the counts in the warnings.
- **Working out processor time.** That covers the share that a timeout saves, which the choice of a timeout depends on.
- **Passing on options and printing answers.** That covers whether each command uses the right lists, group, limits and floor, the order and wording of all that's printed, and that `running` gives the same chances as `chance`.
- **Staying near the truth.** The estimates are compared with slow models, a published curve, and three simulations whose true lifetimes are known. Those have kills, stalls and crashes, but none has kills that depend on when a converter would have completed.
- **Killing overdue converters.** The script above is run, just as it's written here, against real processes.

The tests in src/ run the commands on a simulated machine, where they also stop the observer by signals, kills and power cuts. The scripts in test/ run the built program against real processes and large logs. To check it all, run `stet prove --thorough` and then `stet test --thorough --scripts`.

## Speed
A report on a 1 GB log of half a million converters took 11 s and 500 MB. With a thousand converters running and two million in the log, `running` took about as long as `report`. Watching a machine with 2,000 processes took 8% of one core.
