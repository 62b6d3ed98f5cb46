// What `report` prints for a log.

import server/scenarios { CommandResult, run_command, write_file }
import ./machine { with_machine, write_hundred, write_kills, write_log }
import ./records { Record }
import ./sample_logs { log_with_a_gap, many_vanished, seen, vanished }

// Twenty complete at 40.5s, and process 7 is last seen alive at this age.
fn twenty_and_one(last_alive: Duration) -> List<Record> {
  many_vanished(100, [(20, 39.5s)]) + [vanished(7, 500ms, last_alive)]
}

// Twenty complete at 40s, and sixty are killed at 10m.
fn write_mostly_kills() {
  write_log(many_vanished(100, [(20, 39s)]) + many_vanished(200, [(60, 599s)]))
  write_kills(List.filled_by(60, index => 200 + index))
}

const lax_report = "report log --killed killed --max-loss 30 --max-stuck 80"

test "the list of kills changes the advice" with scenarios {
  with_machine(() => {
    write_hundred()
    unlisted = run_command("report log").stdout
    expect unlisted.contains("100 completed, 0 killed") and unlisted.contains("No timeout")

    listed = run_command("report log --killed killed")
    expect listed.exit_code == 0 and listed.stderr == ""
    expect listed.stdout.contains("95 completed, 5 killed")
    expect listed.stdout.contains("Give up after 1m.")
  })
}

test "the limits can be changed" with scenarios {
  with_machine(() => {
    write_hundred()
    expect run_command("report log --max-loss 5").stdout.contains("Give up after 1m.")
    expect run_command("report log --max-loss 4.9").stdout.contains("No timeout")
    expect run_command("report log --killed killed --max-stuck 4.9").stdout.contains("No timeout")
    expect run_command("report log --within 10s").stdout.contains("within 10s")
    for bad in ["--max-loss 101", "--max-stuck=-1", "--max-loss nan", "--within 0s"] {
      expect run_command("report log {bad}").exit_code == 2
    }
  })
}

test "it says when ages are left out, or a group has no curve" with scenarios {
  with_machine(() => {
    write_file("log", log_with_a_gap())
    expect run_command("report log") == CommandResult {
      stdout: """
        ocr, inputs of 1 MB to 10 MB
        4 converters: 3 completed, 0 killed, 1 left running.
        The evidence covers ages 500ms to 40.5s. Shares are of the converters that reach 500ms.
        Other ages were watched too, but a gap separates them from these.

                          Still                        Completes  Completions   Processor
          Age  Watched  running                        within 1m         lost  time saved
          10s        3     100%  ####################          ?        66.7%       61.6%
          20s        2    66.7%  ##############                ?        33.3%       34.2%
          30s        1    33.3%  #######                       ?           0%       14.4%
        40.5s        1    33.3%  #######                                                   <- evidence ends

        No timeout is recommended: it takes 20 completions, and the curve has 2.


        xl2pdf, inputs of 1 MB to 10 MB
        1 converter: 0 completed, 0 killed, 1 left running.
        No timeout is recommended: none was watched for long enough.

        """,
    }
  })
}

test "the curve doesn't plunge where converters are killed" with scenarios {
  records = [
    vanished(1, 500ms, 14.5s),
    vanished(2, 700ms, 44.7s),
    vanished(3, 800ms, 44.8s),
    vanished(4, 900ms, 44.9s),
    vanished(5, 600ms, 44.6s),
  ]

  with_machine(() => {
    write_log(records)
    write_kills([2, 3, 4])
    expect run_command("report log --within 10s --killed killed").stdout == """
      ocr, inputs of 1 MB to 10 MB
      5 converters: 2 completed, 3 killed, 0 left running.
      The evidence covers ages 500ms to 45.9s. Shares are of the converters that reach 500ms.

                        Still                         Completes  Completions   Processor
        Age  Watched  running                        within 10s         lost  time saved
        10s        5     100%  ####################       20.0%        40.0%       75.1%
        20s        4    80.0%  ################              0%        20.0%       51.8%
        30s        4    80.0%  ################              0%        20.0%       30.9%
      45.9s        1    60.0%  ############                                               <- evidence ends

      No timeout is recommended: it takes 20 completions, and the curve has 2.

      """
  })
}

test "a timeout that would save too little isn't recommended" with scenarios {
  with_machine(() => {
    write_log(many_vanished(100, [(20, 54.5s)]) + [vanished(200, 500ms, 61.5s)])
    expect run_command("report log --max-loss 5") == CommandResult {
      stdout: """
        ocr, inputs of 1 MB to 10 MB
        21 converters: 21 completed, 0 killed, 0 left running.
        The evidence covers ages 500ms to 1m2s. Shares are of the converters that reach 500ms.

                         Still                        Completes  Completions   Processor
         Age  Watched  running                        within 1m         lost  time saved
         30s       21     100%  ####################       100%         100%       45.7%
          1m        1     4.8%  #                          100%         4.8%        0.1%
        1m2s        1       0%                                                            <- evidence ends

        No timeout is recommended: each safe one would lose a larger share than it saves.

        """,
    }
  })
}

test "a timeout that nothing was seen to outlive keeps its row, and isn't recommended"
    with scenarios {
  with_machine(() => {
    write_log(twenty_and_one(59.5s))
    write_kills([7])
    expect run_command("report log --max-loss 5 --killed killed").stdout == """
      ocr, inputs of 1 MB to 10 MB
      21 converters: 20 completed, 1 killed, 0 left running.
      The evidence covers ages 500ms to 1m. Shares are of the converters that reach 500ms.

                      Still                        Completes  Completions   Processor
      Age  Watched  running                        within 1m         lost  time saved
      30s       21     100%  ####################          ?        95.2%       26.2%
       1m        1     4.8%  #                             ?           0%          0%
       1m        1     4.8%  #                                                         <- evidence ends

      No timeout is recommended: none within the evidence is known to lose 5.0% or less.

      """
  })
}

test "being seen alive at just the timeout's age isn't outliving it" with scenarios {
  (last_alive, advice) = each((60s, "No timeout is recommended"), (60001ms, "Give up after 1m."))
  with_machine(() => {
    write_log(twenty_and_one(last_alive))
    write_kills([7])
    expect run_command("report log --max-loss 5 --killed killed").stdout.contains(advice)
  })
}

test "one sighting is enough to outlive a timeout, if it's in the same group" with scenarios {
  (program, advice) = each(("pdf", "No timeout is recommended"), ("ocr", "Give up after 1m."))
  once = seen(8, [90s], program: program)
  with_machine(() => {
    write_log([once] + twenty_and_one(59.5s))
    write_kills([7])
    ocr = copy run_command("report log --max-loss 5 --killed killed").stdout.cut_text("pdf").0
    expect ocr.contains(advice)
  })
}

test "a recommended timeout has its row, even long before the first completion" with scenarios {
  with_machine(() => {
    write_mostly_kills()
    expect run_command(lax_report).stdout == """
      ocr, inputs of 1 MB to 10 MB
      80 converters: 20 completed, 60 killed, 0 left running.
      The evidence covers ages 500ms to 10m. Shares are of the converters that reach 500ms.

                      Still                        Completes  Completions   Processor
      Age  Watched  running                        within 1m         lost  time saved
       1s       80     100%  ####################      25.0%        25.0%       99.9%  <- give up
      30s       80     100%  ####################      25.0%        25.0%       93.6%
       1m       60    75.0%  ###############              0%           0%       88.2%
       2m       60    75.0%  ###############              0%           0%       78.4%
       5m       60    75.0%  ###############              0%           0%       48.9%
      10m       60    75.0%  ###############                                           <- evidence ends

      Give up after 1s. That loses the completions of 25.0% of documents.
      It saves 99.9% of the processor time up to age 10m, or 458.0s a document.
      Another 75.0% are still running at 10m. If they would have completed, they're lost too.

      """
  })
}

test "a timeout that the floor replaced gains no row" with scenarios {
  with_machine(() => {
    write_mostly_kills()
    expect run_command("{lax_report} --at-least 7s").stdout == """
      ocr, inputs of 1 MB to 10 MB
      80 converters: 20 completed, 60 killed, 0 left running.
      The evidence covers ages 500ms to 10m. Shares are of the converters that reach 500ms.

                      Still                        Completes  Completions   Processor
      Age  Watched  running                        within 1m         lost  time saved
       7s       80     100%  ####################      25.0%        25.0%       98.6%  <- give up
      30s       80     100%  ####################      25.0%        25.0%       93.6%
       1m       60    75.0%  ###############              0%           0%       88.2%
       2m       60    75.0%  ###############              0%           0%       78.4%
       5m       60    75.0%  ###############              0%           0%       48.9%
      10m       60    75.0%  ###############                                           <- evidence ends

      Give up after 7s. That loses the completions of 25.0% of documents.
      It saves 98.6% of the processor time up to age 10m, or 452.0s a document.
      Another 75.0% are still running at 10m. If they would have completed, they're lost too.
      Without --at-least it would be 1s.

      """
  })
}
