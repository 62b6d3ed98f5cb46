# Notes

## Open questions
- **Should the observer look again for a document that's opened late?** A converter keeps the size that it had at its first sample. If its shell has just copied the document, and that sample comes before it opens it, it's logged by its other files, and `running` follows the log. Looking again would mend that only for converters that live long enough, which would leave the quick ones in the wrong group. So it doesn't, and README.md says how to avoid the case.

## What must always hold
1. A converter that's still running never counts as completed.
2. A converter that's in any list of kills that I give never counts as completed, even where its row fits others too.
3. A survival curve never rises.
4. A converter counts only at the ages at which it was watched, so never before it was first seen.
5. No timeout is recommended beyond the ages that the evidence covers.
6. A recommended timeout never loses more completions than I allowed.
7. Stopping the observer, even by a crash, doesn't make converters look quicker than they are.
8. Listing a converter as killed takes away its completion, and never changes how many were watched at any age.
9. Listing a converter as killed never raises a chance of completing.
10. No timeout is recommended at an age that no converter was seen to outlive.
11. A kill never applies to several converters without a warning.
12. A converter is overdue just when it's older than the timeout that `report` recommends for its own group, given the same log, lists, limits and floor.
13. `--overdue` names only overdue converters and their workers, each once, and never a process that merely has a logged converter's id.
14. `running` signals no process and changes no file.
15. No timeout shorter than the floor (`--at-least`) is recommended, and no converter younger than the floor is overdue.
16. For a converter that stays in its folder, every path to the same document gives the same group.
17. README.md's kill script signals only overdue converters and their workers, and lists only those converters.

## Other rules
- A program is named by its file name. A process matches if it runs that file, directly, by its `#!` line, or as the script of sh, bash, dash, python, perl, ruby, php, node or java. A jar counts if it follows `-jar` or is the whole class path. The common options of those interpreters are known, and any other is taken to be one word long.
- A converter's descendants are its workers. Their processor time is added to its own, and they're never converters themselves. But a worker that was orphaned before the observer saw it looks like one.
- A converter that exits has completed, even with an error, or while its workers run on. Their time stops counting then.
- A worker's processor time is kept when it ends. If nobody waits for it, time that no sample saw the workers use may be missed.
- A converter keeps the program and the input size that it had when it was first seen.
- Its input is the largest regular file among its arguments, or else a file on its standard input. With neither, its size is unknown, and so is an empty document's. An argument names a file only as a path or as `-OPTION=PATH`, so not as a `file:` URL. Except as below, a file doesn't count if it's empty, has been written since the converter started, or is open in the converter only for writing. Any other output, such as an old one that it hasn't yet opened, can be mistaken for its input.
- A regular file that the converter itself has open only for reading, on every descriptor, is among its arguments' files if an argument ends in its name. That's so wherever it lies and whenever it was written, but not if it's empty. The name has to be the whole of the path's last part, so `mydoc` doesn't end in `doc`. It's the file's own name, so not a link's, and a removed file has none.
- Such a file also counts if an argument leads to it under another name, as a link or `/dev/stdin` does, or rule 16 wouldn't hold for a document that was just copied.
- A converter's age is that of its process, including any time before the process became the converter.
- A path means the file that the converter would open by it now, whatever dots and links it has. But one that climbs above the converter's folder is followed from the converter's root. So it isn't found if that folder has been removed, lies outside that root, or is below a folder that `too-long` may not enter.
- Sizes are grouped at 100 kB, 1 MB, 10 MB and 100 MB.
- A converter that starts and ends between two samples is never seen, so shares are of those that lived long enough to be. Processor time before its first sample, or after its last, may be missed.
- A completion is dated to the sample that found the converter gone, so it's up to one interval late, or more if that sample was late too. Samples run late when thousands of short-lived converters run at once. A sample has one instant, for those that it finds alive and those that it finds ended.
- `chance` answers even about less time than one interval, since the log doesn't record the interval.
- A sample isn't used if a signal to stop comes before it's finished, since a shutdown ends the converters too.
- The intake system has to supply a list of its kills. A converter that's caught as a zombie after dying of a signal counts as killed, even if it isn't listed. Any other that's found gone and isn't listed counts as completed.
- A killed converter counts as watched, and its processor time counts, up to the sample that found it gone or dead, just as if it had completed. It doesn't complete there. The estimate assumes that it would have gone on like the others of its age.
- A converter that no sample found gone or dead counts only up to the last sample that found it alive, even if it's listed. So does one that died of a signal, if an older log doesn't say when it was found.
- By default, a timeout may lose the completions of 1% of documents, and up to 5% may be called stuck, even where they were killed at a short limit.
- If the only converter watched at an age completes there, the curve falls to 0% and `chance` says 100%, however many were killed or left running before it.
- A curve that falls to 0% at the very age at which others were first seen goes on at 0%, so those others have no weight.
- A timeout that no converter of the group was seen alive beyond keeps its row in the table, but counts as not known to keep within the allowed loss. Any sighting at a greater age will do, even a single one or one beyond a gap.
- The floor takes a shorter timeout's place even if it saves a smaller share than it loses, or too few converters were watched at twice its age to call any stuck. It stops only converters that the shorter one would have stopped, so it can't lose more.
- A group whose evidence doesn't reach past the floor gets no timeout, since rules 5, 6 and 10 forbid the floor, and rule 15 the shorter one.
- A recommended timeout, round or the floor, has its row even among the ages before the first completion, which otherwise share one. A floor that isn't recommended gains no row, and nor does a timeout that the floor replaced.
- A listed kill applies to any converter that had its process id within five minutes of that time. Kills that fit no converter get a warning, before the one about kills that fit several. Each comes once, and counts the rows of all the lists, so a repeated row or list counts again. A converter with several records is one converter. If a list can't be read, or has no header, the command fails and names the first such list.
- If two samples are more than two intervals and two seconds apart, the time between them wasn't watched, and a converter that vanished in it counts as left running.
- If gaps split a group's evidence, the report shows the curve with the most completions. `chance` can use any of them.
- A crash loses what was seen since the last save. A damaged line of the log is skipped with a warning, and a log that covers the same ages of a converter twice is refused.
- One observer writes to a log at a time. It stops with an error if the log is moved or can't be written.
- `running` looks at the processes once, after it has read the log and the lists and worked out the timeouts. A converter's workers are its descendants at that moment, even one that the log has as a converter. Its processor time is what it and they show then, and not what the log says.
- If a process that isn't in the log fits two of the log's programs, as a script and its interpreter, `running` takes it for the script.
- `running` goes by a converter's exact age, which its table rounds down. So one that's shown as 2s old can be overdue at 2s.
- If the log has no converters, `running` still refuses any program that's named, and `--overdue` prints nothing.
- The exit code is 2 for a wrong command line, 1 for any other failure, and otherwise 0, even if there's no timeout to recommend or a converter is overdue.
