# Reviews

## 2027-01-09, at 0be1afd

### Bugs, worst first
**1. A document whose path begins with `..` isn't found, so its converter can get another group's timeout and be killed.**
- Input: `ocr` is a `#!/bin/sh` script that sleeps for 5s, `doc` is 2 MB, and `sub/ocr.conf` is 300 bytes. In the log, `ocr` has the timeout 2s under 100 kB, and 1m from 1 MB to 10 MB. In `sub`, start `../ocr --config=ocr.conf ../doc`, and run `running` 3s later.
- Right: 1 MB to 10 MB, timeout 1m, not overdue. NOTES.md says that the input is the largest regular file among the arguments.
- Seen: `inputs under 100 kB`, timeout 2s, `<- overdue`, and `--overdue` names it. The same command with the document's absolute path gets the right answer.
- With `../doc` as the only argument, `watch` logs it as of unknown size, and `running` gives one that isn't logged no group and no timeout. So do `./../doc` and `../../r/doc`, but `sub/../doc` is found. Nothing warns.

**2. A script that begins `#!/usr/bin/env X` is never seen, unless X is one of the nine listed interpreters.**
- Input: `envtcl` has the lines `#!/usr/bin/env tclsh` and `after 3000`. Run `./envtcl doc` during `watch LOG envtcl`. The same goes for `#!/usr/bin/env -S awk -f`.
- Right: one converter, completed. NOTES.md says that a process matches if it runs the file "by its `#!` line", and gives the list of interpreters as a further way to match.
- Seen: the log has no converter of that name, and nothing warns. With `#!/usr/bin/tclsh` it's recorded.

**3. A converter that changes its process title is missed, or loses its size.**
- Input: `titlepl` has the lines `#!/usr/bin/perl` and `$0 = "titlepl: page 1"; sleep 3;`. Run `./titlepl doc` during `watch LOG titlepl`.
- Right: one converter, completed, since it runs that file by its `#!` line. Neither README.md nor NOTES.md makes an exception for titles.
- Seen: it's never recorded, and nothing warns. A node script that sets `process.title` to its own name is recorded, but with 2 MB in one run and with unknown size in another, where it was first sampled later.

**4. A timeout that loses exactly `--max-loss` can be refused.**
- Input: 300 converters, all first seen at 0.5s and using one core. 292 complete at 1.5s, three at 400s, 401s and 402s, and five are still running at 590s. Run `report` with no options.
- Right: `Give up after 2s`. The five are stuck, and 3 in 300 is exactly 1%, which README.md allows ("at most 1%"). It saves 93.2%.
- Seen: the rows from 2s to 5m each show 1.0% lost, above `No timeout is recommended: none within the evidence is known to lose 1.0% or less.` With `--max-loss 1.000001` it recommends 2s. The error is on the safe side, and needs an exact tie.

### For the owner to decide
These follow the written rules, but could hurt. Each was tried.
- **A small file can stand in for a document that has gone.** `ocr --config=ocr.conf doc` isn't in the log yet, and its 2 MB document is deleted after it starts. `running` puts it under 100 kB, and it's overdue at 2s instead of 1m. README.md's "no group and so no timeout" protects it only if no other argument is a file. An old output that's larger than the document decides the group too.
- **An orphaned worker is overdue as a converter,** even while an observer is running that knows it as a worker.
- **Slow documents are called stuck by default.** With 960 completing at 15s and 40 killed at 60s, `report` recommends 20s and says that it loses 0%, though its last line warns of the 4%.
- **A floor beyond the evidence turns the kill script off.** On that same log, `--at-least 90s` leaves no timeout. This is the open question in NOTES.md.
- **A timeout can rest on very few converters.** Four are watched from age 3s, and three of them complete at 4s. A thousand more are first seen at 5s, and 35 of those complete at 5m. `report` recommends 10s and says that it loses 0.9%, though 3.5% of those seen took longer. README.md warns of thin evidence only for `chance`, where nine kills and one completion give 100%.
- **An error exit counts as a completion,** unless it's listed as killed.
- **With very lax limits, the recommended timeout has no row.** With 20 completions at 3s, 2,000 left running and `--max-stuck 100`, it says `Give up after 100ms`, but the table starts at 2s and marks nothing.
- **One odd cell in an ignored column refuses the whole list of kills,** such as a Latin-1 `Müller.pdf` or an unquoted `5" disk`. The message is clear, but there's no report until the list is mended.

### Also tried, with nothing wrong
- 1,500 random logs with late sightings, gaps, ties, kills, limits and floors, against a model in exact fractions. Every timeout, loss, saving and mark agreed.
- The edges of `--at-least`, `--within`, `--every`, `--for` and `--max-loss`, and 21 odd lists of kills.
- A log that's cut short, doubled, emptied while in use, reached through a link, piped in, or opened by two observers. A hangup under `nohup`.
- Documents with spaces, non-UTF-8 names or future dates, behind links, or on standard input. Programs with long names or parentheses.
- README.md's demo, and its kill script beside a live observer, with and without a floor.
- Half a million converters with 200,000 listed kills, which took under a second.

## 2027-01-09, a second review, at 536aa48
The code hasn't changed since the review above, so its four bugs stand.

### Bugs, worst first
For 5 and 6, `ocr` is a `#!/bin/sh` script that sleeps for 5s, `doc` is 2 MB, and `ocr.conf` is 300 bytes. In the log, `ocr` has the timeout 2s under 100 kB, and 1m from 1 MB to 10 MB.

**5. A converter that a shell runs last is taken to have started with the shell, so it can be killed at once, despite the floor.** Bash runs its last command in its own process, and `exec` does so in any shell.
- Input: another process holds `lock` for 8s, and the intake system queues a job with `bash -c 'flock lock true; ./ocr ocr.conf'`. Run `running --at-least 7s` 0.3s after the lock is freed.
- Right: not overdue. `ocr` has run for 0.3s, and the ticket says that every document gets the floor, and that no converter younger than it is overdue.
- Seen: age 8.2s, `<- overdue`, and `--overdue` names it. So does `(flock 9; ./ocr ocr.conf) 9>lock &`.
- Input: `bash -c 'sleep .2; cp doc work/doc; ./ocr --config=ocr.conf work/doc'`, and `running` 3s later.
- Right: 1 MB to 10 MB, not overdue. The document was written before `ocr` started, and NOTES.md leaves out only files written since.
- Seen: `inputs under 100 kB`, `<- overdue`, and `--overdue` names it. `watch` logs it with 300 bytes. Without `--config` it has no group. Nothing warns.

**6. A converter that changes its folder loses its document, so it can get another group's timeout and be killed.**
- Input: `ocr` begins with `exec 3<"$2"; cd work`. Start `./ocr --config=$PWD/ocr.conf doc`, and run `running` 3s later.
- Right: 1 MB to 10 MB, timeout 1m, not overdue. `doc` is the largest file among its arguments, hasn't moved, and is open in the converter.
- Seen: `inputs under 100 kB`, timeout 2s, `<- overdue`, and `--overdue` names it. `watch` logs it with 300 bytes. Nothing warns. Without the `cd` the answer is right.

**7. With `--killed` given twice, the first list is ignored, and its converters count as completed.**
- Input: 300 converters complete at 1.5s, and ten are found gone at 61s. Five of those are in a.csv, and five in b.csv. Run `report LOG --killed a.csv --killed b.csv`.
- Right: `300 completed, 10 killed` and `Give up after 2s`, as with one list of all ten, or else a wrong command line. SPEC.md says that a converter listed as killed never counts as completed.
- Seen: `305 completed, 5 killed`, no timeout, no warning, and exit code 0. The first list needn't even exist.
- README.md's script leads to this. `sh kill-overdue.sh LOG own.csv --killed intake.csv` writes its kills to own.csv, and never has that list read.

**8. Asking README.md's kill script for help damages the list of kills.**
- Input: `sh kill-overdue.sh LOG killed.csv --help`, or `-h`. README.md says that any options may follow.
- Right: the list is unchanged, since nothing was killed.
- Seen: it exits with 0, having passed the help's words to `kill -KILL`, which dash refuses, and added nine rows such as `usage:,2027-01-09T02:51:44Z`. From then on `report` and the script both fail with `pid: must be a whole number`, so nothing is killed until the list is mended by hand.

**9. Three more kinds of converter are never seen, and nothing warns.** By NOTES.md each should be recorded, as an interpreter's script or by its `#!` line.
- `java -cp lib.jar Conv.java doc`, during `watch LOG Conv.java`. It's recorded with no class path, or with two jars.
- `./Rechnungsdatenübernahme doc`, a `#!/usr/bin/tclsh` script whose name has the `ü` at its 15th and 16th bytes. Spelled with `ue`, it's recorded.
- `python3 pk/mypkg/ doc`, during `watch LOG mypkg`. Without the last `/`, it's recorded.
- The other way round, `python3 - ocr < other.py` is recorded as an `ocr`, though it only mentions that name.

**10. A thread can be recorded as a converter, and its end as a completion.** This is rare, since an id has to come round within one interval of its converter's end.
- Input: two converters are watched, A and B, and B keeps starting threads. Ids come round at 32,768 here. A exits, and before the next sample one of B's threads gets A's id, and runs for 3s. Stop the observer while B is still running.
- Right: B's group has `1 converter: 0 completed, 0 killed, 1 left running`. A converter that's still running never counts as completed.
- Seen: `2 converters: 1 completed, 0 killed, 1 left running`.

### For the owner to decide
These follow the written rules, but could hurt. Each was tried.
- **Quick documents are left out of every share, though the report says that they're in.** At the default interval, 490 converters took 0.1s and ten took 5s. `report` saw 57, said "Shares are of the converters that reach 15ms", and gave 17.5% as lost at 2s, where the truth is 2%. `chance --age 50ms --within 500ms` said 0%, where it's 98%.
- **Starting the observer first doesn't keep orphans out,** as README.md suggests. Thirty scripts took 0.1s each, and left a watchdog subshell for 4s. The report had 90% still running at 2s.
- **A wrapper script that ends in `exec` at once isn't seen under its own name,** and nothing warns.
- **Watching `java` groups by the jar,** if that's the largest file. A 2 MB document was logged as 20 MB.
- **Time spent paused counts as age.** A converter that got SIGSTOP at 0.1s was overdue at 2s.
- **An orphaned worker's processor time can be lost, even though samples saw it.** One used 1s and ended, and then fifty brief workers used 1s more. The log has 1.01s.
- **A `touch` of the log before the observer's first save stops it,** at that save, with "it has changed since it was read". What it had seen is lost.

### Also tried, with nothing wrong
- A log that's moved, deleted, replaced, added to or at the file size limit while in use. Each stops the observer with an error. `chmod`, `chown`, a hard link, a copy and a report do no harm, before or after the first save.
- Processor time against known amounts, with nested, piped, brief and orphaned workers, apart from the case above.
- 23 odd lists of arguments, such as names with newlines, one of 100,000 bytes, and 100,000 arguments. None stopped the observer.
- 19 lists of kills, with bare CRs, cut rows, repeated columns and odd times. None lost a kill without an error or a warning.
- The edges of `chance --size` and `--age`, and two copies of the kill script at once.
