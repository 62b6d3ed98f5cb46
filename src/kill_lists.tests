// How the commands read one list of kills, or several.

import server/scenarios { CommandResult, run_command, write_file }
import ./machine { ask_chance, refusal, with_machine, write_log }
import ./records { Ending, Reading }
import ./sample_logs { log_with_reused_ids, many_vanished, seen }

// In the log, twenty-four complete at 1.5s, and processes 200 to 205 are found gone at 61s.
fn write_log_and_lists(own: Str, intake: Str) {
  quick: Ending = :exited(Reading { age: 1.5s, processor: 1s })
  write_log(
    List.filled_by(24, at => seen(100 + at, [500ms, 1s], quick)) + many_vanished(200, [(6, 1m)])
  )
  write_file("own.csv", own)
  write_file("intake.csv", intake)
}

const both_lists = "--killed own.csv --killed intake.csv"
const own_list = "pid,time\n200,2027-01-08T09:01:01Z\n201,\n202,2027-01-08T10:01:01+01:00\n"

const intake_list =
  "time,reason,pid\n2027-01-08T09:01:01Z,hung,203\n,hung,204\n2027-01-08T09:01:01Z,hung,205\n"

test "a list with no column called time is refused" with scenarios {
  (list, hint) = each(
    ("pid,timestamp\n7,2027-01-08T09:00:10Z\n", " (no field matches 'timestamp')"),
    ("pid,Time\n7,2027-01-08T09:00:10Z\n", " (no field matches 'Time')"),
    ("pid\n7\n", ""),
    ("pid\n", ""),
  )

  with_machine(() => {
    write_file("log", log_with_reused_ids())
    write_file("k.csv", list)
    for command in ["report log", "chance log ocr --age 5s --within 10s"] {
      expect run_command("{command} --killed k.csv")
        == refusal("k.csv: time: there's no column with this name{hint}, on line 1")
    }
  })
}

test "a list's columns can come in any order, among others" with scenarios {
  with_machine(() => {
    write_file("log", log_with_reused_ids())
    write_file("k.csv", "time,document,pid\n2027-01-08T09:00:10Z,a.pdf,7\n")
    expect run_command("chance log ocr --age 5s --within 10s --killed k.csv") == CommandResult {
      stdout: "ocr, inputs of 1 MB to 10 MB: 60.0% within 10s (5 watched at this age)\n",
    }
  })
}

test "a report counts the kills of two lists, each with its own header" with scenarios {
  with_machine(() => {
    write_log_and_lists(own_list, intake_list)
    expect run_command("report log --max-stuck 25 {both_lists}") == CommandResult {
      stdout: """
        ocr, inputs of 1 MB to 10 MB
        30 converters: 24 completed, 6 killed, 0 left running.
        The evidence covers ages 500ms to 1m1s. Shares are of the converters that reach 500ms.

                         Still                        Completes  Completions   Processor
         Age  Watched  running                        within 1m         lost  time saved
          1s       30     100%  ####################      80.0%        80.0%       95.9%
          2s        6    20.0%  ####                          ?           0%       94.3%  <- give up
          5s        6    20.0%  ####                          ?           0%       89.4%
         10s        6    20.0%  ####                          ?           0%       81.3%
         20s        6    20.0%  ####                          ?           0%       65.0%
         30s        6    20.0%  ####                          ?           0%       48.8%
          1m        6    20.0%  ####                          ?           0%          0%
        1m1s        6    20.0%  ####                                                      <- evidence ends

        Give up after 2s. That loses the completions of 0% of documents.
        It saves 94.3% of the processor time up to age 1m1s, or 11.6s a document.
        Another 20.0% are still running at 1m1s. If they would have completed, they're lost too.

        """,
    }
  })
}

test "lists may share a kill, or have none" with scenarios {
  with_machine(() => {
    write_log_and_lists(own_list, "time,pid\n,201\n,203\n,204\n")
    write_file("new.csv", "pid,time\n")
    expect ask_chance("--age 10s --within 51s {both_lists} --killed new.csv")
      == "16.7% within 51s (6 watched at this age)\n"
  })
}

test "a warning counts the rows of every list" with scenarios {
  with_machine(() => {
    write_log_and_lists("pid,time\n200,\n900,\n", "pid,time\n901,\n201,\n902,\n")
    expect run_command("running log --overdue {both_lists}")
      == CommandResult { stderr: "too-long: no converter in the log fits 3 listed kills\n" }
  })
}

test "a list that can't be used is refused by name, wherever it comes" with scenarios {
  command = each("report log", "chance log ocr --age 10s", "running log")
  (bad, reason) = each(
    ("missing.csv", "no such file or folder"),
    ("own.csv", "time: there's no column with this name (no field matches 'when'), on line 1"),
  )

  lists = each("{bad} --killed intake.csv", "intake.csv --killed {bad}")
  with_machine(() => {
    write_log_and_lists("pid,when\n200,\n", intake_list)
    expect run_command("{command} --killed {lists}") == refusal("{bad}: {reason}")
  })
}
