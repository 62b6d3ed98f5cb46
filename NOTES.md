# Notes

## What must always hold
These are about the processes that are taken for converters. README.md's limits say where a converter or its document is missed or mistaken.

1. A converter that's still running, or that's in any list of kills that I give, never counts as completed, even where its row fits others too.
2. Listing a converter as killed only takes away its completion. It never changes how many were watched at any age, or raises a chance of completing.
3. A kill never applies to several converters without a warning.
4. A survival curve never rises.
5. A converter counts only at the ages at which it was watched, so never before it was first seen.
6. Stopping the observer, even by a crash, doesn't make converters look quicker than they are.
7. No timeout is recommended beyond the ages that the evidence covers, or at an age that no converter was seen to outlive.
8. By its curve, a recommended timeout never loses more completions than I allowed.
9. No timeout shorter than the floor (`--at-least`) is recommended, and no converter younger than the floor is overdue.
10. A converter is overdue just when it's older than the timeout that `report` recommends for its own group, given the same log, lists, limits and floor.
11. `--overdue` names only overdue converters and their workers, each once, and never a process that merely has a logged converter's id. README.md's kill script signals only those ids, and lists only those converters.
12. `running` signals no process and changes no file.
13. For a converter that stays in its folder, every path to the same document gives the same group.

## Other rules
**Converters and workers**
- A program is named by its file name. A process matches if its command begins with that file, or has it as the script of sh, bash, dash, python, perl, ruby, php, node or java. A script of any other interpreter matches only if it's started by a `#!` line that names the interpreter itself, and not `env`.
- A jar counts as java's script if it follows `-jar` or is the whole class path. The common options of those nine interpreters are known, and any other is taken to be one word long.
- If a process that isn't in the log fits two of the log's programs, as a script and its interpreter, `running` takes it for the script.
- A converter's descendants are its workers. Their processor time is added to its own, and they're never converters themselves, unless they're orphaned before a sample sees them.
- A worker's processor time is kept when it ends, and stops counting when its converter exits. If nobody waits for the worker, some may be missed, even time that a sample saw. So may a converter's time before its first sample, or after its last.
- A converter keeps the program and the input size that it had when it was first seen. The observer doesn't look again for a document that's opened late, since that would leave just the quick converters in the wrong group.

**Documents**
- A converter's input is the largest regular file among its arguments, or else a file on its standard input. An empty file never counts, and with no input its size is unknown. An argument names a file only as a path or as `-OPTION=PATH`, so not as a `file:` URL.
- A file that the converter itself has open only for reading, on every descriptor, is among its arguments' files if one leads to it, as a link or `/dev/stdin` may, or just ends in its name. That's so wherever it lies and whenever it was written. The name has to be the whole of the path's last part, so `mydoc` doesn't end in `doc`. It's the file's own name, so not a link's, and a removed file has none.
- Any other file doesn't count if it has been written since the converter started, or if the converter has a descriptor that's only for writing it.
- A path means the file that the converter would open by it now, whatever dots and links it has. But one that climbs above the converter's folder is followed from the converter's root. So it isn't found if that folder has been removed, lies outside that root, or is below a folder that `too-long` may not enter.
- Sizes are grouped at 100 kB, 1 MB, 10 MB and 100 MB.

**Samples and the log**
- A sample has one instant, for the converters that it finds alive and those that it finds ended. A completion is dated to the sample that found the converter gone.
- A sample isn't used if a signal to stop comes before it's finished, since a shutdown ends the converters too.
- If two samples are more than two intervals and two seconds apart, the time between them wasn't watched, and a converter that vanished in it counts as left running.
- A crash loses what was seen since the last save. A damaged line of the log is skipped with a warning, and a log that covers the same ages of a converter twice is refused.
- One observer writes to a log at a time. It stops with an error if the log is moved or can't be written.

**Kills**
- A converter that's caught as a zombie after dying of a signal counts as killed, even if it isn't listed. Any other that's found gone and isn't listed counts as completed.
- A killed converter's processor time counts for as long as it's watched. If no sample found it gone or dead, that's only up to the last sample that found it alive. The same goes for one that died of a signal, if an older log doesn't say when it was found.
- A listed kill applies to any converter that had its process id within five minutes of that time. A converter with several records is one converter.
- Kills that fit no converter get a warning, before the one about kills that fit several. Each comes once, and counts the rows of all the lists, so a repeated row or list counts again.
- If a list can't be read, or has no header, the command fails and names the first such list.

**Curves and timeouts**
- If gaps split a group's evidence, the report shows the curve with the most completions. `chance` can use any of them.
- `chance` answers even about less time than one interval, since the log doesn't record the interval.
- A curve that falls to 0% at the very age at which others were first seen goes on at 0%, so those others have no weight.
- A timeout that no converter of the group was seen alive beyond keeps its row in the table, but counts as not known to keep within the allowed loss. Any sighting at a greater age will do, even a single one or one beyond a gap.
- A recommended timeout, round or the floor, has its row even among the ages before the first completion, which otherwise share one. A floor that isn't recommended gains no row, and nor does a timeout that the floor replaced.

**`running`, and exit codes**
- `running` looks at the processes after it has worked out the timeouts. A converter's workers are its descendants at that moment, even one that the log has as a converter. Its processor time is what it and they show then, and not what the log says.
- `running` goes by a converter's exact age, which its table rounds down. So one that's shown as 2s old can be overdue at 2s.
- If the log has no converters, `running` still refuses any program that's named, and `--overdue` prints nothing.
- The exit code is 2 for a wrong command line, 1 for any other failure, and otherwise 0, even if there's no timeout to recommend or a converter is overdue.
