// These tests run the real main on a simulated machine.

import server/scenarios { CommandResult, run_command, write_file }
import ./machine { ask_chance, refusal, with_machine, write_hundred, write_kills, write_log }
import ./records { Ending, Reading, Record, header }
import ./sample_logs { line_of, many_vanished, seen, vanished }

test "the list of kills changes the advice" with scenarios {
  with_machine(() => {
    write_hundred()
    unlisted = run_command("report log").stdout
    expect unlisted.contains("100 completed, 0 killed") and unlisted.contains("No timeout")

    listed = run_command("report log --killed killed")
    expect listed.exit_code == 0 and listed.stderr == ""
    expect listed.stdout.contains("95 completed, 5 killed")
    expect listed.stdout.contains("Give up after 1m.")
  })
}

test "the limits can be changed" with scenarios {
  with_machine(() => {
    write_hundred()
    expect run_command("report log --max-loss 5").stdout.contains("Give up after 1m.")
    expect run_command("report log --max-loss 4.9").stdout.contains("No timeout")
    expect run_command("report log --killed killed --max-stuck 4.9").stdout.contains("No timeout")
    expect run_command("report log --within 10s").stdout.contains("within 10s")
    for bad in ["--max-loss 101", "--max-stuck=-1", "--max-loss nan", "--within 0s"] {
      expect run_command("report log {bad}").exit_code == 2
    }
  })
}

// The other tests' logs come from today's encoder, so they wouldn't notice a change of format.
test "a log's literal text is read, with each kind of ending" with scenarios {
  (ending, counts, last_age) = each(
    (`"running"`, "0 completed, 0 killed, 1 left running", "9.5s"),
    (`"signaled"`, "0 completed, 1 killed, 0 left running", "9.5s"),
    (`{"signaled_at":{"age":11,"processor":9.5}}`, "0 completed, 1 killed, 0 left running", "11s"),
    (`{"exited":{"age":11,"processor":9.5}}`, "1 completed, 0 killed, 0 left running", "11s"),
  )

  line = `{"boot":"b","records":[{"process":{"pid":7,"start_ticks":1000},`
    + `"started":"2027-01-08T09:00:00Z","program":"ocr","input_bytes":2000000,`
    + `"readings":[{"age":0.5,"processor":0.5},{"age":9.5,"processor":9.5}],"ending":`
    + ending
    + "}]}"

  with_machine(() => {
    write_file("log", "too-long log 1\n{line}\n")
    result = run_command("report log")
    expect result.exit_code == 0 and result.stderr == ""
    expect result.stdout.starts_with("""
      ocr, inputs of 1 MB to 10 MB
      1 converter: {counts}.
      The evidence covers ages 500ms to {last_age}.
      """)
  })
}

test "a torn line is skipped, with a warning" with scenarios {
  with_machine(() => {
    torn = line_of([vanished(1, 1s, 9s)]).first_bytes(50)
    write_file("log", "{header}\n{torn}\n{line_of([seen(2, [1s, 9s])])}")
    result = run_command("report log")
    expect result.stderr == "too-long: log, line 2: skipped, as it's incomplete or damaged\n"
    expect result.exit_code == 0 and result.stdout.contains("1 converter: 0 completed")
  })
}

test "files that can't be used are refused" with scenarios {
  with_machine(() => {
    write_hundred()
    expect run_command("report none") == refusal("none: no such file or folder")
    expect run_command("report log --killed none") == refusal("none: no such file or folder")
    expect run_command("report killed") == refusal("killed isn't a log that too-long wrote")

    write_file("killed", "pid,time\nseven,\n")
    expect run_command("report log --killed killed")
      == refusal("killed: pid: must be a whole number, on line 2")

    write_file("log", "{header}\n{line_of([vanished(1, 1s, 9s)]).repeat(2)}")
    expect run_command("report log")
      == refusal("log, line 3: process 1 is repeated or out of order")
  })
}

test "a log with no converters says so" with scenarios {
  with_machine(() => {
    write_file("log", "{header}\n")
    expect run_command("report log") == CommandResult { stdout: "No converters have been seen.\n" }
  })
}

test "gives the chance of completing soon, where there's evidence" with scenarios {
  with_machine(() => {
    write_hundred()
    expect ask_chance("--age 30s --size 3MB") == "95.0% within 1m (100 watched at this age)\n"
    expect ask_chance("--age 30s --within 9s") == "0% within 9s (100 watched at this age)\n"
    expect ask_chance("--age 40s") == "0% within 1m (5 watched at this age)\n"
    expect ask_chance("--age 59m30s") == "100% within 1m (5 watched at this age)\n"
    expect ask_chance("--age 59m30s --killed killed")
      == "unknown, since the evidence doesn't cover ages 59m30s to 1h30s\n"
    expect ask_chance("--age 500ms")
      == "unknown, since the evidence doesn't cover ages 500ms to 1m\n"
  })
}

test "there's no chance to give for a group that was never seen" with scenarios {
  with_machine(() => {
    write_hundred()
    expect run_command("chance log pdf --age 1m") == refusal("log has no runs of pdf")
    expect run_command("chance log ocr --age 1m --size 5kB")
      == refusal("log has no runs of ocr with inputs under 100 kB")
    expect run_command("chance log ocr --age 1m --size big").exit_code == 2
  })
}

test "a completion among kills isn't taken for the fate of them all" with scenarios {
  pids = List.filled_by(10, index => 100 + index)
  with_machine(() => {
    write_log(pids.map(pid => vanished(pid, 500ms, 59.5s)))
    write_kills(pids[1..])
    expect ask_chance("--age 50s --killed killed")
      == "unknown, since the evidence doesn't cover ages 50s to 1m50s\n"
    expect ask_chance("--age 50500ms --within 10s --killed killed")
      == "10.0% within 10s (10 watched at this age)\n"
  })
}

test "the curve doesn't plunge where converters are killed" with scenarios {
  records = [
    vanished(1, 500ms, 14.5s),
    vanished(2, 700ms, 44.7s),
    vanished(3, 800ms, 44.8s),
    vanished(4, 900ms, 44.9s),
    vanished(5, 600ms, 44.6s),
  ]

  with_machine(() => {
    write_log(records)
    write_kills([2, 3, 4])
    expect run_command("report log --within 10s --killed killed").stdout == """
      ocr, inputs of 1 MB to 10 MB
      5 converters: 2 completed, 3 killed, 0 left running.
      The evidence covers ages 500ms to 45.9s. Shares are of the converters that reach 500ms.

                        Still                         Completes  Completions   Processor
        Age  Watched  running                        within 10s         lost  time saved
        10s        5     100%  ####################       20.0%        40.0%       75.1%
        20s        4    80.0%  ################              0%        20.0%       51.8%
        30s        4    80.0%  ################              0%        20.0%       30.9%
      45.9s        1    60.0%  ############                                               <- evidence ends

      No timeout is recommended: it takes 20 completions, and the curve has 2.

      """
  })
}

// One of these completes at 10.2s, and two run on.
fn three_others() -> List<Record> {
  [vanished(2, 200ms, 9.2s), seen(3, [500ms, 30.5s]), seen(4, [500ms, 30.5s])]
}

test "a listed converter that was seen alive just once is watched until it's found gone"
    with scenarios {
  once = seen(1, [9.5s], :exited(Reading { age: 10.5s, processor: 9.5s }))
  with_machine(() => {
    write_log([once] + three_others())
    write_kills([1])
    expect ask_chance("--age 5s --within 10s --killed killed")
      == "25.0% within 10s (3 watched at this age)\n"
  })
}

test "a kill with no sample to date it counts only while the converter was seen alive"
    with scenarios {
  with_machine(() => {
    write_log([seen(1, [500ms, 9.5s], each(Ending.running, :signaled))] + three_others())
    write_kills([1])
    expect ask_chance("--age 5s --within 10s {each("", "--killed killed")}")
      == "33.3% within 10s (4 watched at this age)\n"
  })
}

// Twenty complete at 40.5s, and process 7 is last seen alive at this age.
fn twenty_and_one(last_alive: Duration) -> List<Record> {
  many_vanished(100, [(20, 39.5s)]) + [vanished(7, 500ms, last_alive)]
}

test "a timeout that nothing was seen to outlive keeps its row, and isn't recommended"
    with scenarios {
  with_machine(() => {
    write_log(twenty_and_one(59.5s))
    write_kills([7])
    expect run_command("report log --max-loss 5 --killed killed").stdout == """
      ocr, inputs of 1 MB to 10 MB
      21 converters: 20 completed, 1 killed, 0 left running.
      The evidence covers ages 500ms to 1m. Shares are of the converters that reach 500ms.

                      Still                        Completes  Completions   Processor
      Age  Watched  running                        within 1m         lost  time saved
      30s       21     100%  ####################          ?        95.2%       26.2%
       1m        1     4.8%  #                             ?           0%          0%
       1m        1     4.8%  #                                                         <- evidence ends

      No timeout is recommended: none within the evidence is known to lose 5.0% or less.

      """
  })
}

test "being seen alive at just the timeout's age isn't outliving it" with scenarios {
  (last_alive, advice) = each((60s, "No timeout is recommended"), (60001ms, "Give up after 1m."))
  with_machine(() => {
    write_log(twenty_and_one(last_alive))
    write_kills([7])
    expect run_command("report log --max-loss 5 --killed killed").stdout.contains(advice)
  })
}

test "one sighting is enough to outlive a timeout, if it's in the same group" with scenarios {
  (program, advice) = each(("pdf", "No timeout is recommended"), ("ocr", "Give up after 1m."))
  once = seen(8, [90s], program: program)
  with_machine(() => {
    write_log([once] + twenty_and_one(59.5s))
    write_kills([7])
    ocr = copy run_command("report log --max-loss 5 --killed killed").stdout.cut_text("pdf").0
    expect ocr.contains(advice)
  })
}

// Twenty complete at 40s, and sixty are killed at 10m.
fn write_mostly_kills() {
  write_log(many_vanished(100, [(20, 39s)]) + many_vanished(200, [(60, 599s)]))
  write_kills(List.filled_by(60, index => 200 + index))
}

const lax_report = "report log --killed killed --max-loss 30 --max-stuck 80"

test "a recommended timeout has its row, even long before the first completion" with scenarios {
  with_machine(() => {
    write_mostly_kills()
    expect run_command(lax_report).stdout == """
      ocr, inputs of 1 MB to 10 MB
      80 converters: 20 completed, 60 killed, 0 left running.
      The evidence covers ages 500ms to 10m. Shares are of the converters that reach 500ms.

                      Still                        Completes  Completions   Processor
      Age  Watched  running                        within 1m         lost  time saved
       1s       80     100%  ####################      25.0%        25.0%       99.9%  <- give up
      30s       80     100%  ####################      25.0%        25.0%       93.6%
       1m       60    75.0%  ###############              0%           0%       88.2%
       2m       60    75.0%  ###############              0%           0%       78.4%
       5m       60    75.0%  ###############              0%           0%       48.9%
      10m       60    75.0%  ###############                                           <- evidence ends

      Give up after 1s. That loses the completions of 25.0% of documents.
      It saves 99.9% of the processor time up to age 10m, or 458.0s a document.
      Another 75.0% are still running at 10m. If they would have completed, they're lost too.

      """
  })
}

test "a timeout that the floor replaced gains no row" with scenarios {
  with_machine(() => {
    write_mostly_kills()
    expect run_command("{lax_report} --at-least 7s").stdout == """
      ocr, inputs of 1 MB to 10 MB
      80 converters: 20 completed, 60 killed, 0 left running.
      The evidence covers ages 500ms to 10m. Shares are of the converters that reach 500ms.

                      Still                        Completes  Completions   Processor
      Age  Watched  running                        within 1m         lost  time saved
       7s       80     100%  ####################      25.0%        25.0%       98.6%  <- give up
      30s       80     100%  ####################      25.0%        25.0%       93.6%
       1m       60    75.0%  ###############              0%           0%       88.2%
       2m       60    75.0%  ###############              0%           0%       78.4%
       5m       60    75.0%  ###############              0%           0%       48.9%
      10m       60    75.0%  ###############                                           <- evidence ends

      Give up after 7s. That loses the completions of 25.0% of documents.
      It saves 98.6% of the processor time up to age 10m, or 452.0s a document.
      Another 75.0% are still running at 10m. If they would have completed, they're lost too.
      Without --at-least it would be 1s.

      """
  })
}
