// How main reads a log, and answers a file that's damaged or wrong. The other tests that run it
// are by subject: watch, report_command, chance_command, running, floor, kill_lists, misfits and
// drawn_kills. Their shared helpers are in machine, sample_logs and sample_processes.

import server/scenarios { CommandResult, run_command, write_file }
import ./machine { refusal, with_machine, write_hundred }
import ./records { header }
import ./sample_logs { line_of, log_of, seen, vanished }

// The other tests' logs come from today's encoder, so they wouldn't notice a change of format.
test "a log's literal text is read, with each kind of ending" with scenarios {
  (ending, counts, last_age) = each(
    (`"running"`, "0 completed, 0 killed, 1 left running", "9.5s"),
    (`"signaled"`, "0 completed, 1 killed, 0 left running", "9.5s"),
    (`{"signaled_at":{"age":11,"processor":9.5}}`, "0 completed, 1 killed, 0 left running", "11s"),
    (`{"exited":{"age":11,"processor":9.5}}`, "1 completed, 0 killed, 0 left running", "11s"),
  )

  line = `{"boot":"b","records":[{"process":{"pid":7,"start_ticks":1000},`
    + `"started":"2027-01-08T09:00:00Z","program":"ocr","input_bytes":2000000,`
    + `"readings":[{"age":0.5,"processor":0.5},{"age":9.5,"processor":9.5}],"ending":`
    + ending
    + "}]}"

  with_machine(() => {
    write_file("log", "too-long log 1\n{line}\n")
    result = run_command("report log")
    expect result.exit_code == 0 and result.stderr == ""
    expect result.stdout.starts_with("""
      ocr, inputs of 1 MB to 10 MB
      1 converter: {counts}.
      The evidence covers ages 500ms to {last_age}.
      """)
  })
}

test "a torn line is skipped, with a warning" with scenarios {
  with_machine(() => {
    torn = line_of([vanished(1, 1s, 9s)]).first_bytes(50)
    write_file("log", "{header}\n{torn}\n{line_of([seen(2, [1s, 9s])])}")
    result = run_command("report log")
    expect result.stderr == "too-long: log, line 2: skipped, as it's incomplete or damaged\n"
    expect result.exit_code == 0 and result.stdout.contains("1 converter: 0 completed")
  })
}

test "files that can't be used are refused" with scenarios {
  with_machine(() => {
    write_hundred()
    expect run_command("report none") == refusal("none: no such file or folder")
    expect run_command("report log --killed none") == refusal("none: no such file or folder")
    expect run_command("report killed") == refusal("killed isn't a log that too-long wrote")

    write_file("killed", "pid,time\nseven,\n")
    expect run_command("report log --killed killed")
      == refusal("killed: pid: must be a whole number, on line 2")

    write_file("log", "{header}\n{line_of([vanished(1, 1s, 9s)]).repeat(2)}")
    expect run_command("report log")
      == refusal("log, line 3: process 1 is repeated or out of order")
  })
}

test "a log that covers some ages of a converter twice is refused" with scenarios {
  with_machine(() => {
    write_file("log", log_of([seen(7, [500ms, 30.5s])]) + line_of([seen(7, [20.5s, 40.5s])]))
    expect run_command("report log")
      == refusal("log, line 3: process 7 is repeated or out of order")
  })
}

test "a log with no converters says so" with scenarios {
  with_machine(() => {
    write_file("log", "{header}\n")
    expect run_command("report log") == CommandResult { stdout: "No converters have been seen.\n" }
  })
}
