// What `--at-least` accepts, and what it does to a report.

import server/scenarios { CommandResult, run_command, write_file }
import ./machine { with_machine, write_kills, write_log }
import ./records { Record }
import ./sample_logs { many_vanished }

fn quick_scans() -> List<Record> {
  many_vanished(101, [(12, 1.5s), (9, 2.5s), (7, 3.5s)], "scan2text")
}

// With --max-loss 10, their timeout is 5s.
fn thirty_scans() -> List<Record> {
  quick_scans() + many_vanished(129, [(1, 39.5s), (1, 411.5s)], "scan2text")
}

const raised_to_90s = """
  scan2text, inputs of 1 MB to 10 MB
  30 converters: 30 completed, 0 killed, 0 left running.
  The evidence covers ages 500ms to 6m52s. Shares are of the converters that reach 500ms.

                    Still                        Completes  Completions   Processor
    Age  Watched  running                        within 1m         lost  time saved
     2s       30     100%  ####################      96.7%         100%       92.2%
     5s        2     6.7%  ##                        50.0%         6.7%       88.0%
    10s        2     6.7%  ##                        50.0%         6.7%       86.0%
    20s        2     6.7%  ##                        50.0%         6.7%       82.0%
    30s        2     6.7%  ##                        50.0%         6.7%       78.0%
     1m        1     3.3%  #                            0%         3.3%       70.2%
  1m30s        1     3.3%  #                            0%         3.3%       64.2%  <- give up
     2m        1     3.3%  #                            0%         3.3%       58.2%
     5m        1     3.3%  #                            0%         3.3%       22.3%
  6m52s        1       0%                                                            <- evidence ends

  Give up after 1m30s. That loses the completions of 3.3% of documents.
  It saves 64.2% of the processor time up to age 6m52s, or 10.7s a document.
  Without --at-least it would be 5s.

  """

test "a floor that isn't round gets a row of its own" with scenarios {
  with_machine(() => {
    write_log(thirty_scans())
    expect run_command(
      "report log --max-loss 10 --at-least {each("90s", "1m30s", "1.5m", "90000ms")}"
    ) == CommandResult { stdout: raised_to_90s }
  })
}

test "a round floor uses the row that's there" with scenarios {
  with_machine(() => {
    write_log(thirty_scans())
    expect run_command("report log --max-loss 10 --within 30s --at-least 20s").stdout == """
      scan2text, inputs of 1 MB to 10 MB
      30 converters: 30 completed, 0 killed, 0 left running.
      The evidence covers ages 500ms to 6m52s. Shares are of the converters that reach 500ms.

                        Still                         Completes  Completions   Processor
        Age  Watched  running                        within 30s         lost  time saved
         2s       30     100%  ####################       93.3%         100%       92.2%
         5s        2     6.7%  ##                            0%         6.7%       88.0%
        10s        2     6.7%  ##                            0%         6.7%       86.0%
        20s        2     6.7%  ##                         50.0%         6.7%       82.0%  <- give up
        30s        2     6.7%  ##                         50.0%         6.7%       78.0%
         1m        1     3.3%  #                             0%         3.3%       70.2%
         2m        1     3.3%  #                             0%         3.3%       58.2%
         5m        1     3.3%  #                             0%         3.3%       22.3%
      6m52s        1       0%                                                             <- evidence ends

      Give up after 20s. That loses the completions of 6.7% of documents.
      It saves 82.0% of the processor time up to age 6m52s, or 13.7s a document.
      Without --at-least it would be 5s.

      """
  })
}

test "a timeout that's as long as the floor is printed as it is without one" with scenarios {
  with_machine(() => {
    write_log(thirty_scans())
    expect run_command(
      "report log --max-loss 10 {each("", "--at-least 1s", "--at-least 5s")}"
    ).stdout == """
      scan2text, inputs of 1 MB to 10 MB
      30 converters: 30 completed, 0 killed, 0 left running.
      The evidence covers ages 500ms to 6m52s. Shares are of the converters that reach 500ms.

                        Still                        Completes  Completions   Processor
        Age  Watched  running                        within 1m         lost  time saved
         2s       30     100%  ####################      96.7%         100%       92.2%
         5s        2     6.7%  ##                        50.0%         6.7%       88.0%  <- give up
        10s        2     6.7%  ##                        50.0%         6.7%       86.0%
        20s        2     6.7%  ##                        50.0%         6.7%       82.0%
        30s        2     6.7%  ##                        50.0%         6.7%       78.0%
         1m        1     3.3%  #                            0%         3.3%       70.2%
         2m        1     3.3%  #                            0%         3.3%       58.2%
         5m        1     3.3%  #                            0%         3.3%       22.3%
      6m52s        1       0%                                                            <- evidence ends

      Give up after 5s. That loses the completions of 6.7% of documents.
      It saves 88.0% of the processor time up to age 6m52s, or 14.7s a document.

      """
  })
}

test "the floor leaves alone the groups with a longer timeout, or with none" with scenarios {
  large = many_vanished(131, [(10, 69.5s), (11, 99.5s), (1, 1499.5s)], "scan2text")
    .map(scan => Record { ..scan, input_bytes: 50_000_000 })
  few = many_vanished(153, [(1, 2.5s), (1, 6.5s), (1, 199.5s)], "xl2pdf")
  with_machine(() => {
    write_log(thirty_scans() + large + few)
    expect run_command("report log --max-loss 10 --at-least 90s").stdout
      == raised_to_90s + "\n\n" + """
        scan2text, inputs of 10 MB to 100 MB
        22 converters: 22 completed, 0 killed, 0 left running.
        The evidence covers ages 500ms to 25m. Shares are of the converters that reach 500ms.

                        Still                        Completes  Completions   Processor
        Age  Watched  running                        within 1m         lost  time saved
         1m       22     100%  ####################      95.5%         100%       60.1%
         2m        1     4.5%  #                            0%         4.5%       42.1%  <- give up
         5m        1     4.5%  #                            0%         4.5%       36.6%
        10m        1     4.5%  #                            0%         4.5%       27.4%
        20m        1     4.5%  #                            0%         4.5%        9.1%
        25m        1       0%                                                            <- evidence ends

        Give up after 2m. That loses the completions of 4.5% of documents.
        It saves 42.1% of the processor time up to age 25m, or 62.7s a document.


        xl2pdf, inputs of 1 MB to 10 MB
        3 converters: 3 completed, 0 killed, 0 left running.
        The evidence covers ages 500ms to 3m20s. Shares are of the converters that reach 500ms.

                          Still                        Completes  Completions   Processor
          Age  Watched  running                        within 1m         lost  time saved
           2s        3     100%  ####################      66.7%         100%       97.8%
           5s        2    66.7%  ##############            50.0%        66.7%       94.7%
          10s        1    33.3%  #######                      0%        33.3%       91.5%
          20s        1    33.3%  #######                      0%        33.3%       86.7%
          30s        1    33.3%  #######                      0%        33.3%       81.9%
           1m        1    33.3%  #######                      0%        33.3%       67.4%
           2m        1    33.3%  #######                      0%        33.3%       38.4%
        3m20s        1       0%                                                            <- evidence ends

        No timeout is recommended: it takes 20 completions, and the curve has 3.

        """
  })
}

test "the timeout that was replaced comes after the line about those still running" with scenarios {
  with_machine(() => {
    write_log(quick_scans() + many_vanished(129, [(6, 699.5s)], "scan2text"))
    write_kills([129, 130, 131, 132, 133, 134])
    expect run_command("report log --killed killed --max-stuck 20 --at-least 45s").stdout == """
      scan2text, inputs of 1 MB to 10 MB
      34 converters: 28 completed, 6 killed, 0 left running.
      The evidence covers ages 500ms to 11m40s. Shares are of the converters that reach 500ms.

                         Still                        Completes  Completions   Processor
         Age  Watched  running                        within 1m         lost  time saved
          2s       34     100%  ####################      82.4%        82.4%       98.9%
          5s        6    17.6%  ####                         0%           0%       98.2%
         10s        6    17.6%  ####                         0%           0%       97.5%
         20s        6    17.6%  ####                         0%           0%       96.0%
         30s        6    17.6%  ####                         0%           0%       94.6%
         45s        6    17.6%  ####                         0%           0%       92.5%  <- give up
          1m        6    17.6%  ####                         0%           0%       90.4%
          2m        6    17.6%  ####                         0%           0%       81.9%
          5m        6    17.6%  ####                         0%           0%       56.5%
         10m        6    17.6%  ####                         0%           0%       14.1%
      11m40s        6    17.6%  ####                                                      <- evidence ends

      Give up after 45s. That loses the completions of 0% of documents.
      It saves 92.5% of the processor time up to age 11m40s, or 115.5s a document.
      Another 17.6% are still running at 11m40s. If they would have completed, they're lost too.
      Without --at-least it would be 5s.

      """
  })
}

test "a floor beyond the age at which converters are killed leaves no timeout" with scenarios {
  with_machine(() => {
    write_log(many_vanished(100, [(20, 14.5s)]) + many_vanished(200, [(5, 59.5s)]))
    write_file("k.csv", "pid,time\n200,\n201,\n202,\n203,\n204,\n")
    expect run_command("report log --killed k.csv --max-stuck 25 --at-least 90s") == CommandResult {
      stdout: """
        ocr, inputs of 1 MB to 10 MB
        25 converters: 20 completed, 5 killed, 0 left running.
        The evidence covers ages 500ms to 1m. Shares are of the converters that reach 500ms.

                        Still                        Completes  Completions   Processor
        Age  Watched  running                        within 1m         lost  time saved
        10s       25     100%  ####################          ?        80.0%       58.7%
        20s        5    20.0%  ####                          ?           0%       34.3%
        30s        5    20.0%  ####                          ?           0%       25.7%
         1m        5    20.0%  ####                          ?           0%          0%
         1m        5    20.0%  ####                                                      <- evidence ends

        No timeout is recommended: the evidence doesn't show what giving up after 1m30s would lose.
        Without --at-least it would be 20s.

        """,
    }
  })
}

test "a floor has to be below an age at which a converter was seen alive" with scenarios {
  (floor, advice) = each(
    ("411s", "Give up after 6m51s."),
    ("412s", "No timeout is recommended"),
    ("300000000h", "No timeout is recommended"),
  )

  with_machine(() => {
    write_log(thirty_scans())
    result = run_command("report log --max-loss 10 --at-least {floor}")
    expect result.exit_code == 0 and result.stdout.contains(advice)
    expect result.stdout.ends_with("\nWithout --at-least it would be 5s.\n")
  })
}

test "a floor that isn't a whole number of seconds, 1s or more, is refused by name" with scenarios {
  with_machine(() => {
    write_log(thirty_scans())
    for command in ["report log", "running log --overdue"] {
      for bad in ["1500ms", "0s", "500ms", "1.000001s", "-1s", "90", "soon", ""] {
        result = run_command("{command} --at-least {bad}")
        expect result.exit_code == 2
          and result.stdout == ""
          and result.stderr.contains("--at-least")
      }
    }
  })
}

test "watch and chance take no floor" with scenarios {
  with_machine(() => {
    write_log(thirty_scans())
    for command in ["watch log scan2text --for 1s", "chance log scan2text --age 1s"] {
      expect run_command("{command} --at-least 90s").exit_code == 2
    }
  })
}
