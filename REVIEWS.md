# Reviews

## 2027-01-09, at 0be1afd

### Bugs, worst first
**1. A document whose path begins with `..` isn't found, so its converter can get another group's timeout and be killed.**
- Input: `ocr` is a `#!/bin/sh` script that sleeps for 5s, `doc` is 2 MB, and `sub/ocr.conf` is 300 bytes. In the log, `ocr` has the timeout 2s under 100 kB, and 1m from 1 MB to 10 MB. In `sub`, start `../ocr --config=ocr.conf ../doc`, and run `running` 3s later.
- Right: 1 MB to 10 MB, timeout 1m, not overdue. NOTES.md says that the input is the largest regular file among the arguments.
- Seen: `inputs under 100 kB`, timeout 2s, `<- overdue`, and `--overdue` names it. The same command with the document's absolute path gets the right answer.
- With `../doc` as the only argument, `watch` logs it as of unknown size, and `running` gives one that isn't logged no group and no timeout. So do `./../doc` and `../../r/doc`, but `sub/../doc` is found. Nothing warns.

**2. A script that begins `#!/usr/bin/env X` is never seen, unless X is one of the nine listed interpreters.**
- Input: `envtcl` has the lines `#!/usr/bin/env tclsh` and `after 3000`. Run `./envtcl doc` during `watch LOG envtcl`. The same goes for `#!/usr/bin/env -S awk -f`.
- Right: one converter, completed. NOTES.md says that a process matches if it runs the file "by its `#!` line", and gives the list of interpreters as a further way to match.
- Seen: the log has no converter of that name, and nothing warns. With `#!/usr/bin/tclsh` it's recorded.

**3. A converter that changes its process title is missed, or loses its size.**
- Input: `titlepl` has the lines `#!/usr/bin/perl` and `$0 = "titlepl: page 1"; sleep 3;`. Run `./titlepl doc` during `watch LOG titlepl`.
- Right: one converter, completed, since it runs that file by its `#!` line. Neither README.md nor NOTES.md makes an exception for titles.
- Seen: it's never recorded, and nothing warns. A node script that sets `process.title` to its own name is recorded, but with 2 MB in one run and with unknown size in another, where it was first sampled later.

**4. A timeout that loses exactly `--max-loss` can be refused.**
- Input: 300 converters, all first seen at 0.5s and using one core. 292 complete at 1.5s, three at 400s, 401s and 402s, and five are still running at 590s. Run `report` with no options.
- Right: `Give up after 2s`. The five are stuck, and 3 in 300 is exactly 1%, which README.md allows ("at most 1%"). It saves 93.2%.
- Seen: the rows from 2s to 5m each show 1.0% lost, above `No timeout is recommended: none within the evidence is known to lose 1.0% or less.` With `--max-loss 1.000001` it recommends 2s. The error is on the safe side, and needs an exact tie.

### For the owner to decide
These follow the written rules, but could hurt. Each was tried.
- **A small file can stand in for a document that has gone.** `ocr --config=ocr.conf doc` isn't in the log yet, and its 2 MB document is deleted after it starts. `running` puts it under 100 kB, and it's overdue at 2s instead of 1m. README.md's "no group and so no timeout" protects it only if no other argument is a file. An old output that's larger than the document decides the group too.
- **An orphaned worker is overdue as a converter,** even while an observer is running that knows it as a worker.
- **Slow documents are called stuck by default.** With 960 completing at 15s and 40 killed at 60s, `report` recommends 20s and says that it loses 0%, though its last line warns of the 4%.
- **A floor beyond the evidence turns the kill script off.** On that same log, `--at-least 90s` leaves no timeout. This is the open question in NOTES.md.
- **A timeout can rest on very few converters.** Four are watched from age 3s, and three of them complete at 4s. A thousand more are first seen at 5s, and 35 of those complete at 5m. `report` recommends 10s and says that it loses 0.9%, though 3.5% of those seen took longer. README.md warns of thin evidence only for `chance`, where nine kills and one completion give 100%.
- **An error exit counts as a completion,** unless it's listed as killed.
- **With very lax limits, the recommended timeout has no row.** With 20 completions at 3s, 2,000 left running and `--max-stuck 100`, it says `Give up after 100ms`, but the table starts at 2s and marks nothing.
- **One odd cell in an ignored column refuses the whole list of kills,** such as a Latin-1 `Müller.pdf` or an unquoted `5" disk`. The message is clear, but there's no report until the list is mended.

### Also tried, with nothing wrong
- 1,500 random logs with late sightings, gaps, ties, kills, limits and floors, against a model in exact fractions. Every timeout, loss, saving and mark agreed.
- The edges of `--at-least`, `--within`, `--every`, `--for` and `--max-loss`, and 21 odd lists of kills.
- A log that's cut short, doubled, emptied while in use, reached through a link, piped in, or opened by two observers. A hangup under `nohup`.
- Documents with spaces, non-UTF-8 names or future dates, behind links, or on standard input. Programs with long names or parentheses.
- README.md's demo, and its kill script beside a live observer, with and without a floor.
- Half a million converters with 200,000 listed kills, which took under a second.
