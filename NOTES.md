# Notes

## Open questions
- **Where does "listed as killed" come from?** Linux doesn't tell an onlooker how a process ended, and SPEC.md names no list. We read a CSV of process ids and times that the intake system has to supply. A kill that isn't listed nearly always looks like a completion.
- **Is a converter that exits with an error "completed"?** We say yes: it ended by itself, and its exit code is seldom visible. That makes timeouts look costlier than they are, and never cheaper.
- **How many lost completions are acceptable?** SPEC.md doesn't say. We allow 1%, and `--max-loss` changes it.
- **Would the converters that outlast the evidence ever have completed?** Nobody can know. We count them as lost completions unless they have been watched long enough to be called stuck. README.md has the rule.

## What must always hold
1. A converter that's still running never counts as completed.
2. A converter that's listed as killed never counts as completed.
3. A survival curve never rises.
4. A converter counts only at the ages at which it was watched, so never before it was first seen.
5. No timeout is recommended beyond the ages that the evidence covers.
6. A recommended timeout never loses more completions than I allowed.
7. Stopping the observer, even by a crash, doesn't make converters look quicker than they are.
