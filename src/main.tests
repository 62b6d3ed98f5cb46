// These tests run the real main on a simulated machine.

import server/scenarios { CommandResult, run_command, write_file }
import ./records { Batch, Ending, ProcessKey, Reading, Record, header }

// Returns the log's line for a converter that started at noon, and was watched from age 1s.
fn line(pid: Int, last_alive: Duration, exits: Bool) -> Text {
  last = Reading { age: last_alive, processor: last_alive }
  record = Record {
    process: ProcessKey { pid, start_ticks: 0 },
    started: Moment.from_seconds(1_799_409_600),
    program: "ocr",
    input_bytes: 2_000_000,
    readings: [Reading { age: 1s, processor: 1s }, last],
    ending: if exits { :exited(Reading { ..last, age: last_alive + 1s }) } else { :running },
  }

  Batch { boot: "boot", records: [record] }.line()
}

// Ninety-five converters take 40s, and five vanish at an hour because they were killed.
fn with_log(scene: fn()) {
  var log = "{header}\n", killed = "pid,time\n"
  for pid in 1..=100 {
    log.add(line(pid, if pid <= 95 { 39s } else { 1h }, exits: true))
  }

  for pid in 96..=100 { killed.add("{pid},2027-01-08T13:00:00Z\n") }
  scenarios.run(main, autostart: false, files: [("log", log), ("killed", killed)], scene)
}

fn refusal(message: Str) -> CommandResult {
  CommandResult { exit_code: 1, stderr: "too-long: {message}\n" }
}

test "the list of kills changes the advice" with scenarios {
  with_log(() => {
    unlisted = run_command("report log").stdout
    expect unlisted.contains("100 completed, 0 killed") and unlisted.contains("No timeout")

    listed = run_command("report log --killed killed")
    expect listed.exit_code == 0 and listed.stderr == ""
    expect listed.stdout.contains("95 completed, 5 killed")
    expect listed.stdout.contains("Give up after 1m.")
  })
}

test "the limits can be changed" with scenarios {
  with_log(() => {
    expect run_command("report log --max-loss 5").stdout.contains("Give up after 1m.")
    expect run_command("report log --max-loss 4.9").stdout.contains("No timeout")
    expect run_command("report log --killed killed --max-stuck 4.9").stdout.contains("No timeout")
    expect run_command("report log --within 10s").stdout.contains("within 10s")
    for bad in ["--max-loss 101", "--max-stuck=-1", "--max-loss nan", "--within 0s"] {
      expect run_command("report log {bad}").exit_code == 2
    }
  })
}

test "kills that fit nothing are pointed out" with scenarios {
  with_log(() => {
    write_file("killed", "pid,time\n96,2027-01-08T18:00:00Z\n")
    expect run_command("report log --killed killed").stderr
      == "too-long: no converter in the log fits 1 listed kill\n"
  })
}

test "a torn line is skipped, with a warning" with scenarios {
  with_log(() => {
    torn = line(1, 9s, exits: true).first_bytes(50)
    write_file("log", "{header}\n{torn}\n{line(2, 9s, exits: false)}")
    result = run_command("report log")
    expect result.stderr == "too-long: log, line 2: skipped, as it's incomplete or damaged\n"
    expect result.exit_code == 0 and result.stdout.contains("1 converter: 0 completed")
  })
}

test "files that can't be used are refused" with scenarios {
  with_log(() => {
    expect run_command("report none") == refusal("none: no such file or folder")
    expect run_command("report log --killed none") == refusal("none: no such file or folder")
    expect run_command("report killed") == refusal("killed isn't a log that too-long wrote")

    write_file("killed", "pid,time\nseven,\n")
    expect run_command("report log --killed killed")
      == refusal("killed: pid: must be a whole number, on line 2")

    write_file("log", "{header}\n{line(1, 9s, exits: true).repeat(2)}")
    expect run_command("report log")
      == refusal("log, line 3: process 1 is repeated or out of order")
  })
}

test "a log with no converters says so" with scenarios {
  with_log(() => {
    write_file("log", "{header}\n")
    expect run_command("report log") == CommandResult { stdout: "No converters have been seen.\n" }
  })
}

fn chance(arguments: Str) -> Text {
  run_command("chance log ocr {arguments}").stdout.replace("ocr, inputs of 1 MB to 10 MB: ", "")
}

test "gives the chance of completing soon, where there's evidence" with scenarios {
  with_log(() => {
    expect chance("--age 30s --size 3MB") == "95.0% within 1m (100 watched at this age)\n"
    expect chance("--age 30s --within 9s") == "0% within 9s (100 watched at this age)\n"
    expect chance("--age 40s") == "0% within 1m (5 watched at this age)\n"
    expect chance("--age 59m30s") == "100% within 1m (5 watched at this age)\n"
    expect chance("--age 59m30s --killed killed")
      == "unknown, since the evidence doesn't cover ages 59m30s to 1h30s\n"
    expect chance("--age 500ms") == "unknown, since the evidence doesn't cover ages 500ms to 1m\n"
  })
}

test "there's no chance to give for a group that was never seen" with scenarios {
  with_log(() => {
    expect run_command("chance log pdf --age 1m") == refusal("log has no runs of pdf")
    expect run_command("chance log ocr --age 1m --size 5kB")
      == refusal("log has no runs of ocr with inputs under 100 kB")
    expect run_command("chance log ocr --age 1m --size big").exit_code == 2
  })
}

// Returns the JSON of a record, for a converter that kept one core busy between these ages.
fn busy(pid: Int, alive: [F64], ending: Str) -> Text {
  readings = alive.map(age => "\{\"age\":{age},\"processor\":{age}}").join(",")
  `{"process":{"pid":`
    + "{pid}"
    + `,"start_ticks":1000},"started":"2027-01-08T09:00:00Z",`
    + `"program":"ocr","input_bytes":2000000,"readings":[`
    + readings
    + `],"ending":`
    + ending
    + "}"
}

// The next sample, a second later, found it gone.
fn vanished(pid: Int, first: F64, last: F64) -> Text {
  busy(pid, [first, last], "\{\"exited\":\{\"age\":{last + 1.0},\"processor\":{last}}}")
}

fn with_records(records: [Text], killed: [Int], scene: fn()) {
  log = "too-long log 1\n\{\"boot\":\"b\",\"records\":[{records.join(",")}]}\n"
  list = "pid,time\n" + killed.map(pid => "{pid},2027-01-08T09:01:00Z\n").join("")
  scenarios.run(main, autostart: false, files: [("log", log), ("killed", list)], scene)
}

test "a completion among kills isn't taken for the fate of them all" with scenarios {
  pids = List.filled_by(10, index => 100 + index)
  with_records(pids.map(pid => vanished(pid, 0.5, 59.5)), pids[1..], () => {
    expect chance("--age 50s --killed killed")
      == "unknown, since the evidence doesn't cover ages 50s to 1m50s\n"
    expect chance("--age 50500ms --within 10s --killed killed")
      == "10.0% within 10s (10 watched at this age)\n"
  })
}

test "the curve doesn't plunge where converters are killed" with scenarios {
  records = [
    vanished(1, 0.5, 14.5),
    vanished(2, 0.7, 44.7),
    vanished(3, 0.8, 44.8),
    vanished(4, 0.9, 44.9),
    vanished(5, 0.6, 44.6),
  ]

  with_records(records, [2, 3, 4], () => {
    expect run_command("report log --within 10s --killed killed").stdout == """
      ocr, inputs of 1 MB to 10 MB
      5 converters: 2 completed, 3 killed, 0 left running.
      The evidence covers ages 500ms to 45.9s. Shares are of the converters that reach 500ms.

                        Still                         Completes  Completions   Processor
        Age  Watched  running                        within 10s         lost  time saved
        10s        5     100%  ####################       20.0%        40.0%       75.1%
        20s        4    80.0%  ################              0%        20.0%       51.8%
        30s        4    80.0%  ################              0%        20.0%       30.9%
      45.9s        1    60.0%  ############                                               <- evidence ends

      No timeout is recommended: it takes 20 completions, and the curve has 2.

      """
  })
}

// One of these completes at 10.2s, and two run on.
fn three_others() -> List<Text> {
  [vanished(2, 0.2, 9.2), busy(3, [0.5, 30.5], `"running"`), busy(4, [0.5, 30.5], `"running"`)]
}

test "a listed converter that was seen alive just once is watched until it's found gone"
    with scenarios {
  once = busy(1, [9.5], `{"exited":{"age":10.5,"processor":9.5}}`)
  with_records([once] + three_others(), [1], () => {
    expect chance("--age 5s --within 10s --killed killed")
      == "25.0% within 10s (3 watched at this age)\n"
  })
}

test "a kill with no sample to date it counts only while the converter was seen alive"
    with scenarios {
  with_records([busy(1, [0.5, 9.5], each(`"running"`, `"signaled"`))] + three_others(), [1], () => {
    expect chance("--age 5s --within 10s {each("", "--killed killed")}")
      == "33.3% within 10s (4 watched at this age)\n"
  })
}

// Twenty complete at 40.5s, and process 7 is last seen alive at this age.
fn twenty_and_one(last_alive: F64) -> List<Text> {
  List.filled_by(20, index => vanished(100 + index, 0.5, 39.5)) + [vanished(7, 0.5, last_alive)]
}

test "a timeout that nothing was seen to outlive keeps its row, and isn't recommended"
    with scenarios {
  with_records(twenty_and_one(59.5), [7], () => {
    expect run_command("report log --max-loss 5 --killed killed").stdout == """
      ocr, inputs of 1 MB to 10 MB
      21 converters: 20 completed, 1 killed, 0 left running.
      The evidence covers ages 500ms to 1m. Shares are of the converters that reach 500ms.

                      Still                        Completes  Completions   Processor
      Age  Watched  running                        within 1m         lost  time saved
      30s       21     100%  ####################          ?        95.2%       26.2%
       1m        1     4.8%  #                             ?           0%          0%
       1m        1     4.8%  #                                                         <- evidence ends

      No timeout is recommended: none within the evidence is known to lose 5.0% or less.

      """
  })
}

test "being seen alive at just the timeout's age isn't outliving it" with scenarios {
  (last_alive, advice) = each((60.0, "No timeout is recommended"), (60.001, "Give up after 1m."))
  with_records(twenty_and_one(last_alive), [7], () => {
    expect run_command("report log --max-loss 5 --killed killed").stdout.contains(advice)
  })
}

test "one sighting is enough to outlive a timeout, if it's in the same group" with scenarios {
  (program, advice) = each(("pdf", "No timeout is recommended"), ("ocr", "Give up after 1m."))
  once = busy(8, [90.0], `"running"`).replace("ocr", program)
  with_records([once] + twenty_and_one(59.5), [7], () => {
    ocr = copy run_command("report log --max-loss 5 --killed killed").stdout.cut_text("pdf").0
    expect ocr.contains(advice)
  })
}

const nine = Moment.from_seconds(1_799_398_800)  // 2027-01-08T09:00:00Z

// Moves a record's start from 09:00 to this long after it.
fn started_later(record: Str, delay: Duration) -> Text {
  record
    .replace("2027-01-08T09:00:00Z", "{nine + delay}")
    .replace(`"start_ticks":1000`, "\"start_ticks\":{1000 + delay.ms() / 10}")
}

fn batch(boot: Str, records: [Text]) -> Text {
  "\{\"boot\":\"{boot}\",\"records\":[{records.join(",")}]}\n"
}

// Id 9 comes round again after three minutes, and 7 after an hour. Process 8 has two records.
fn with_reused_ids(list: Str, scene: fn(), more_lines: Str = "") {
  log = "{header}\n"
    + batch("b", [vanished(7, 0.5, 9.5), vanished(9, 0.5, 9.5), busy(8, [0.5, 20.5], `"running"`)])
    + batch("b", [busy(8, [20.5, 30.5], `"running"`)])
    + batch("b", [started_later(vanished(9, 0.5, 9.5), 3m)])
    + batch("b", [started_later(vanished(7, 0.5, 9.5), 1h)])
    + more_lines
  scenarios.run(main, autostart: false, files: [("log", log), ("k.csv", list)], scene)
}

test "a list with no column called time is refused" with scenarios {
  (list, hint) = each(
    ("pid,timestamp\n7,2027-01-08T09:00:10Z\n", " (no field matches 'timestamp')"),
    ("pid,Time\n7,2027-01-08T09:00:10Z\n", " (no field matches 'Time')"),
    ("pid\n7\n", ""),
    ("pid\n", ""),
  )

  with_reused_ids(list, () => {
    for command in ["report log", "chance log ocr --age 5s --within 10s"] {
      expect run_command("{command} --killed k.csv")
        == refusal("k.csv: time: there's no column with this name{hint}, on line 1")
    }
  })
}

test "a list's columns can come in any order, among others" with scenarios {
  with_reused_ids("time,document,pid\n2027-01-08T09:00:10Z,a.pdf,7\n", () => {
    expect run_command("chance log ocr --age 5s --within 10s --killed k.csv") == CommandResult {
      stdout: "ocr, inputs of 1 MB to 10 MB: 60.0% within 10s (5 watched at this age)\n",
    }
  })
}

test "kills that fit several converters are pointed out, and apply to them all" with scenarios {
  (rows, warning, counts, share) = each(
    ("7,\n", "1 listed kill", "2 completed, 2 killed", "40.0%"),
    ("7,\n7,\n", "2 listed kills", "2 completed, 2 killed", "40.0%"),
    ("9,2027-01-08T09:00:10Z\n7,\n", "2 listed kills", "0 completed, 4 killed", "0%"),
  )

  stderr = "too-long: more than one converter in the log fits {warning}\n"
  with_reused_ids("pid,time\n{rows}", () => {
    reported = run_command("report log --killed k.csv")
    expect reported.exit_code == 0 and reported.stdout.contains(counts)
    expect reported.stderr == stderr
    expect run_command("chance log ocr --age 5s --within 10s --killed k.csv") == CommandResult {
      stdout: "ocr, inputs of 1 MB to 10 MB: {share} within 10s (5 watched at this age)\n",
      stderr,
    }
  })
}

test "the warning about kills that fit several follows the one about those that fit none"
    with scenarios {
  with_reused_ids("pid,time\n7,\n8,\n55,\n", () => {
    expect run_command("chance log ocr --age 5s --within 10s --killed k.csv") == CommandResult {
      stdout: "ocr, inputs of 1 MB to 10 MB: 40.0% within 10s (5 watched at this age)\n",
      stderr: "too-long: no converter in the log fits 1 listed kill\n"
        + "too-long: more than one converter in the log fits 1 listed kill\n",
    }
  })
}

test "a kill's other converter may have another program and boot" with scenarios {
  other = vanished(8, 0.5, 9.5).replace("ocr", "xl").replace("T09:", "T15:")
  with_reused_ids("pid,time\n8,\n", more_lines: batch("c", [other]), scene: () => {
    expect run_command("chance log ocr --age 5s --within 10s --killed k.csv") == CommandResult {
      stdout: "ocr, inputs of 1 MB to 10 MB: 80.0% within 10s (5 watched at this age)\n",
      stderr: "too-long: more than one converter in the log fits 1 listed kill\n",
    }
  })
}

// With so few ids and times, a kill often fits several converters, or just misses one.
type FewPids = Int where 1 <= it <= 2
type FiveMinutes = Int where 0 <= it <= 4

data Row { pid: FewPids, time: FiveMinutes? }

// It's found gone after five minutes, and has two records.
data Run { pid: FewPids, start: FiveMinutes, is_ocr: Bool, is_large: Bool, is_first_boot: Bool }

fn idle_at(age: Duration) -> Reading { Reading { age, processor: 0s } }

fn Run.lines(self, start_ticks: Size) -> Text {
  first = Record {
    process: ProcessKey { pid: @pid, start_ticks },
    started: nine + @start * 5m,
    program: if @is_ocr { "ocr" } else { "pdf" },
    input_bytes: if @is_large { 2_000_000 } else { 500 },
    readings: [idle_at(1s), idle_at(1m)],
    ending: :running,
  }

  second = Record { ..first, readings: [idle_at(1m)], ending: :exited(idle_at(5m)) }
  boot = if @is_first_boot { "a" } else { "b" }
  Batch { boot, records: [first] }.line() + Batch { boot, records: [second] }.line()
}

fn Row.fits(self, run: Run) -> Bool {
  if @pid != run.pid { return false }
  time = @time else return true
  run.start - 1 <= time <= run.start + 2
}

fn Row.line(self) -> Text {
  time = @time else return "{@pid},\n"
  "{@pid},{nine + time * 5m}\n"
}

fn warning_of(converters: Str, rows: Size) -> Text {
  match rows {
    0 => ""
    1 => "too-long: {converters} in the log fits 1 listed kill\n"
    else => "too-long: {converters} in the log fits {rows} listed kills\n"
  }
}

test "every row of a list takes away just one completion, or is counted in a warning" (
  runs: List<Run>,
  rows: List<Row>,
) with scenarios {
  log = "{header}\n" + List.filled_by(runs.size, number => runs[number].lines(number)).join("")
  list = "pid,time\n" + rows.map(row => row.line()).join("")
  fitted = rows.map(row => runs.count(run => row.fits(run)))

  scenarios.run(main, autostart: false, files: [("log", log), ("killed", list)], () => {
    result = run_command("report log --killed killed")
    expect result.exit_code == 0
    expect result.stderr
      == warning_of("no converter", fitted.count(count => count == 0))
        + warning_of("more than one converter", fitted.count(count => count > 1))

    completed = result.stdout.lines().filter_map(text => {
      (try text.cut_text(" completed, ").0.cut_text(": ").1).to_int()
    })

    expect completed.sum() == runs.count(run => not rows.any(row => row.fits(run)))
  })
}

// Each pair has a number of converters, and the age at which they were last seen alive.
fn lives(first_pid: Int, counts: [(Int, F64)], program: Str = "scan2text") -> List<Text> {
  ages = counts.flat_map(((count, age)) => List.filled(count, age))
  List.filled_by(ages.size, at => vanished(first_pid + at, 0.5, ages[at]).replace("ocr", program))
}

fn quick_scans() -> List<Text> { lives(101, [(12, 1.5), (9, 2.5), (7, 3.5)]) }

// With --max-loss 10, their timeout is 5s.
fn thirty_scans() -> List<Text> { quick_scans() + lives(129, [(1, 39.5), (1, 411.5)]) }

const raised_to_90s = """
  scan2text, inputs of 1 MB to 10 MB
  30 converters: 30 completed, 0 killed, 0 left running.
  The evidence covers ages 500ms to 6m52s. Shares are of the converters that reach 500ms.

                    Still                        Completes  Completions   Processor
    Age  Watched  running                        within 1m         lost  time saved
     2s       30     100%  ####################      96.7%         100%       92.2%
     5s        2     6.7%  ##                        50.0%         6.7%       88.0%
    10s        2     6.7%  ##                        50.0%         6.7%       86.0%
    20s        2     6.7%  ##                        50.0%         6.7%       82.0%
    30s        2     6.7%  ##                        50.0%         6.7%       78.0%
     1m        1     3.3%  #                            0%         3.3%       70.2%
  1m30s        1     3.3%  #                            0%         3.3%       64.2%  <- give up
     2m        1     3.3%  #                            0%         3.3%       58.2%
     5m        1     3.3%  #                            0%         3.3%       22.3%
  6m52s        1       0%                                                            <- evidence ends

  Give up after 1m30s. That loses the completions of 3.3% of documents.
  It saves 64.2% of the processor time up to age 6m52s, or 10.7s a document.
  Without --at-least it would be 5s.

  """

test "a floor that isn't round gets a row of its own" with scenarios {
  with_records(thirty_scans(), [], () => {
    expect run_command(
      "report log --max-loss 10 --at-least {each("90s", "1m30s", "1.5m", "90000ms")}"
    ) == CommandResult { stdout: raised_to_90s }
  })
}

test "a round floor uses the row that's there" with scenarios {
  with_records(thirty_scans(), [], () => {
    expect run_command("report log --max-loss 10 --within 30s --at-least 20s").stdout == """
      scan2text, inputs of 1 MB to 10 MB
      30 converters: 30 completed, 0 killed, 0 left running.
      The evidence covers ages 500ms to 6m52s. Shares are of the converters that reach 500ms.

                        Still                         Completes  Completions   Processor
        Age  Watched  running                        within 30s         lost  time saved
         2s       30     100%  ####################       93.3%         100%       92.2%
         5s        2     6.7%  ##                            0%         6.7%       88.0%
        10s        2     6.7%  ##                            0%         6.7%       86.0%
        20s        2     6.7%  ##                         50.0%         6.7%       82.0%  <- give up
        30s        2     6.7%  ##                         50.0%         6.7%       78.0%
         1m        1     3.3%  #                             0%         3.3%       70.2%
         2m        1     3.3%  #                             0%         3.3%       58.2%
         5m        1     3.3%  #                             0%         3.3%       22.3%
      6m52s        1       0%                                                             <- evidence ends

      Give up after 20s. That loses the completions of 6.7% of documents.
      It saves 82.0% of the processor time up to age 6m52s, or 13.7s a document.
      Without --at-least it would be 5s.

      """
  })
}

test "a timeout that's as long as the floor is printed as it is without one" with scenarios {
  with_records(thirty_scans(), [], () => {
    expect run_command(
      "report log --max-loss 10 {each("", "--at-least 1s", "--at-least 5s")}"
    ).stdout == """
      scan2text, inputs of 1 MB to 10 MB
      30 converters: 30 completed, 0 killed, 0 left running.
      The evidence covers ages 500ms to 6m52s. Shares are of the converters that reach 500ms.

                        Still                        Completes  Completions   Processor
        Age  Watched  running                        within 1m         lost  time saved
         2s       30     100%  ####################      96.7%         100%       92.2%
         5s        2     6.7%  ##                        50.0%         6.7%       88.0%  <- give up
        10s        2     6.7%  ##                        50.0%         6.7%       86.0%
        20s        2     6.7%  ##                        50.0%         6.7%       82.0%
        30s        2     6.7%  ##                        50.0%         6.7%       78.0%
         1m        1     3.3%  #                            0%         3.3%       70.2%
         2m        1     3.3%  #                            0%         3.3%       58.2%
         5m        1     3.3%  #                            0%         3.3%       22.3%
      6m52s        1       0%                                                            <- evidence ends

      Give up after 5s. That loses the completions of 6.7% of documents.
      It saves 88.0% of the processor time up to age 6m52s, or 14.7s a document.

      """
  })
}

test "the floor leaves alone the groups with a longer timeout, or with none" with scenarios {
  large = lives(131, [(10, 69.5), (11, 99.5), (1, 1499.5)])
    .map(scan => scan.replace("2000000", "50000000"))
  few = lives(153, [(1, 2.5), (1, 6.5), (1, 199.5)], "xl2pdf")
  with_records(thirty_scans() + large + few, [], () => {
    expect run_command("report log --max-loss 10 --at-least 90s").stdout
      == raised_to_90s + "\n\n" + """
        scan2text, inputs of 10 MB to 100 MB
        22 converters: 22 completed, 0 killed, 0 left running.
        The evidence covers ages 500ms to 25m. Shares are of the converters that reach 500ms.

                        Still                        Completes  Completions   Processor
        Age  Watched  running                        within 1m         lost  time saved
         1m       22     100%  ####################      95.5%         100%       60.1%
         2m        1     4.5%  #                            0%         4.5%       42.1%  <- give up
         5m        1     4.5%  #                            0%         4.5%       36.6%
        10m        1     4.5%  #                            0%         4.5%       27.4%
        20m        1     4.5%  #                            0%         4.5%        9.1%
        25m        1       0%                                                            <- evidence ends

        Give up after 2m. That loses the completions of 4.5% of documents.
        It saves 42.1% of the processor time up to age 25m, or 62.7s a document.


        xl2pdf, inputs of 1 MB to 10 MB
        3 converters: 3 completed, 0 killed, 0 left running.
        The evidence covers ages 500ms to 3m20s. Shares are of the converters that reach 500ms.

                          Still                        Completes  Completions   Processor
          Age  Watched  running                        within 1m         lost  time saved
           2s        3     100%  ####################      66.7%         100%       97.8%
           5s        2    66.7%  ##############            50.0%        66.7%       94.7%
          10s        1    33.3%  #######                      0%        33.3%       91.5%
          20s        1    33.3%  #######                      0%        33.3%       86.7%
          30s        1    33.3%  #######                      0%        33.3%       81.9%
           1m        1    33.3%  #######                      0%        33.3%       67.4%
           2m        1    33.3%  #######                      0%        33.3%       38.4%
        3m20s        1       0%                                                            <- evidence ends

        No timeout is recommended: it takes 20 completions, and the curve has 3.

        """
  })
}

test "the timeout that was replaced comes after the line about those still running" with scenarios {
  with_records(quick_scans() + lives(129, [(6, 699.5)]), [129, 130, 131, 132, 133, 134], () => {
    expect run_command("report log --killed killed --max-stuck 20 --at-least 45s").stdout == """
      scan2text, inputs of 1 MB to 10 MB
      34 converters: 28 completed, 6 killed, 0 left running.
      The evidence covers ages 500ms to 11m40s. Shares are of the converters that reach 500ms.

                         Still                        Completes  Completions   Processor
         Age  Watched  running                        within 1m         lost  time saved
          2s       34     100%  ####################      82.4%        82.4%       98.9%
          5s        6    17.6%  ####                         0%           0%       98.2%
         10s        6    17.6%  ####                         0%           0%       97.5%
         20s        6    17.6%  ####                         0%           0%       96.0%
         30s        6    17.6%  ####                         0%           0%       94.6%
         45s        6    17.6%  ####                         0%           0%       92.5%  <- give up
          1m        6    17.6%  ####                         0%           0%       90.4%
          2m        6    17.6%  ####                         0%           0%       81.9%
          5m        6    17.6%  ####                         0%           0%       56.5%
         10m        6    17.6%  ####                         0%           0%       14.1%
      11m40s        6    17.6%  ####                                                      <- evidence ends

      Give up after 45s. That loses the completions of 0% of documents.
      It saves 92.5% of the processor time up to age 11m40s, or 115.5s a document.
      Another 17.6% are still running at 11m40s. If they would have completed, they're lost too.
      Without --at-least it would be 5s.

      """
  })
}

test "a floor has to be below an age at which a converter was seen alive" with scenarios {
  (floor, advice) = each(
    ("411s", "Give up after 6m51s."),
    ("412s", "No timeout is recommended"),
    ("300000000h", "No timeout is recommended"),
  )

  with_records(thirty_scans(), [], () => {
    result = run_command("report log --max-loss 10 --at-least {floor}")
    expect result.exit_code == 0 and result.stdout.contains(advice)
    expect result.stdout.ends_with("\nWithout --at-least it would be 5s.\n")
  })
}

test "a floor that isn't a whole number of seconds, 1s or more, is refused by name" with scenarios {
  with_records(thirty_scans(), [], () => {
    for command in ["report log", "running log --overdue"] {
      for bad in ["1500ms", "0s", "500ms", "1.000001s", "-1s", "90", "soon", ""] {
        result = run_command("{command} --at-least {bad}")
        expect result.exit_code == 2
          and result.stdout == ""
          and result.stderr.contains("--at-least")
      }
    }
  })
}

test "watch and chance take no floor" with scenarios {
  with_records(thirty_scans(), [], () => {
    for command in ["watch log scan2text --for 1s", "chance log scan2text --age 1s"] {
      expect run_command("{command} --at-least 90s").exit_code == 2
    }
  })
}

// Twenty-four complete at 1.5s, and processes 200 to 205 are found gone at 61s.
fn with_two_lists(own: Str, intake: Str, scene: fn()) {
  quick = `{"exited":{"age":1.5,"processor":1}}`
  records = List.filled_by(24, index => busy(100 + index, [0.5, 1.0], quick))
    + List.filled_by(6, index => vanished(200 + index, 0.5, 60.0))
  with_records(records, [], () => {
    write_file("/proc/sys/kernel/random/boot_id", "c\n")
    write_file("own.csv", own)
    write_file("intake.csv", intake)
    scene()
  })
}

const both_lists = "--killed own.csv --killed intake.csv"
const own_list = "pid,time\n200,2027-01-08T09:01:01Z\n201,\n202,2027-01-08T10:01:01+01:00\n"

const intake_list =
  "time,reason,pid\n2027-01-08T09:01:01Z,hung,203\n,hung,204\n2027-01-08T09:01:01Z,hung,205\n"

test "a report counts the kills of two lists, each with its own header" with scenarios {
  with_two_lists(own_list, intake_list, () => {
    expect run_command("report log --max-stuck 25 {both_lists}") == CommandResult {
      stdout: """
        ocr, inputs of 1 MB to 10 MB
        30 converters: 24 completed, 6 killed, 0 left running.
        The evidence covers ages 500ms to 1m1s. Shares are of the converters that reach 500ms.

                         Still                        Completes  Completions   Processor
         Age  Watched  running                        within 1m         lost  time saved
          1s       30     100%  ####################      80.0%        80.0%       95.9%
          2s        6    20.0%  ####                          ?           0%       94.3%  <- give up
          5s        6    20.0%  ####                          ?           0%       89.4%
         10s        6    20.0%  ####                          ?           0%       81.3%
         20s        6    20.0%  ####                          ?           0%       65.0%
         30s        6    20.0%  ####                          ?           0%       48.8%
          1m        6    20.0%  ####                          ?           0%          0%
        1m1s        6    20.0%  ####                                                      <- evidence ends

        Give up after 2s. That loses the completions of 0% of documents.
        It saves 94.3% of the processor time up to age 1m1s, or 11.6s a document.
        Another 20.0% are still running at 1m1s. If they would have completed, they're lost too.

        """,
    }
  })
}

test "lists may share a kill, or have none" with scenarios {
  with_two_lists(own_list, "time,pid\n,201\n,203\n,204\n", () => {
    write_file("new.csv", "pid,time\n")
    expect chance("--age 10s --within 51s {both_lists} --killed new.csv")
      == "16.7% within 51s (6 watched at this age)\n"
  })
}

test "a warning counts the rows of every list" with scenarios {
  with_two_lists("pid,time\n200,\n900,\n", "pid,time\n901,\n201,\n902,\n", () => {
    expect run_command("running log --overdue {both_lists}")
      == CommandResult { stderr: "too-long: no converter in the log fits 3 listed kills\n" }
  })
}

test "a list that can't be used is refused by name, wherever it comes" with scenarios {
  command = each("report log", "chance log ocr --age 10s", "running log")
  (bad, reason) = each(
    ("missing.csv", "no such file or folder"),
    ("own.csv", "time: there's no column with this name (no field matches 'when'), on line 1"),
  )

  lists = each("{bad} --killed intake.csv", "intake.csv --killed {bad}")
  with_two_lists("pid,when\n200,\n", intake_list, () => {
    expect run_command("{command} --killed {lists}") == refusal("{bad}: {reason}")
  })
}

type ListNumber = Int where 0 <= it <= 3

test "however the kills are split among lists, the answer is that for one list of them all" (
  runs: List<Run>,
  placed: List<(Row, ListNumber)>,
) with scenarios {
  log = "{header}\n" + List.filled_by(runs.size, number => runs[number].lines(number)).join("")
  files = [("/proc/sys/kernel/random/boot_id", "c\n".bytes), ("log", log.bytes)]

  scenarios.run(main, autostart: false, files: files, () => {
    write_file("all", "pid,time\n" + placed.map(((row, _)) => row.line()).join(""))
    var options = ""
    for number, rows in placed.group_by(((_, number)) => number) {
      write_file("list{number}", "pid,time\n" + rows.map(((row, _)) => row.line()).join(""))
      options.add(" --killed list{number}")
    }

    for command in ["report log", "chance log ocr --age 1m --within 4m", "running log"] {
      expect run_command("{command}{options}") == run_command("{command} --killed all")
    }
  })
}

// Twenty complete at 40s, and sixty are killed at 10m.
fn with_mostly_kills(scene: fn()) {
  records = lives(100, [(20, 39.0)], "ocr") + lives(200, [(60, 599.0)], "ocr")
  with_records(records, List.filled_by(60, index => 200 + index), scene)
}

const lax_report = "report log --killed killed --max-loss 30 --max-stuck 80"

test "a recommended timeout has its row, even long before the first completion" with scenarios {
  with_mostly_kills(() => {
    expect run_command(lax_report).stdout == """
      ocr, inputs of 1 MB to 10 MB
      80 converters: 20 completed, 60 killed, 0 left running.
      The evidence covers ages 500ms to 10m. Shares are of the converters that reach 500ms.

                      Still                        Completes  Completions   Processor
      Age  Watched  running                        within 1m         lost  time saved
       1s       80     100%  ####################      25.0%        25.0%       99.9%  <- give up
      30s       80     100%  ####################      25.0%        25.0%       93.6%
       1m       60    75.0%  ###############              0%           0%       88.2%
       2m       60    75.0%  ###############              0%           0%       78.4%
       5m       60    75.0%  ###############              0%           0%       48.9%
      10m       60    75.0%  ###############                                           <- evidence ends

      Give up after 1s. That loses the completions of 25.0% of documents.
      It saves 99.9% of the processor time up to age 10m, or 458.0s a document.
      Another 75.0% are still running at 10m. If they would have completed, they're lost too.

      """
  })
}

test "a timeout that the floor replaced gains no row" with scenarios {
  with_mostly_kills(() => {
    expect run_command("{lax_report} --at-least 7s").stdout == """
      ocr, inputs of 1 MB to 10 MB
      80 converters: 20 completed, 60 killed, 0 left running.
      The evidence covers ages 500ms to 10m. Shares are of the converters that reach 500ms.

                      Still                        Completes  Completions   Processor
      Age  Watched  running                        within 1m         lost  time saved
       7s       80     100%  ####################      25.0%        25.0%       98.6%  <- give up
      30s       80     100%  ####################      25.0%        25.0%       93.6%
       1m       60    75.0%  ###############              0%           0%       88.2%
       2m       60    75.0%  ###############              0%           0%       78.4%
       5m       60    75.0%  ###############              0%           0%       48.9%
      10m       60    75.0%  ###############                                           <- evidence ends

      Give up after 7s. That loses the completions of 25.0% of documents.
      It saves 98.6% of the processor time up to age 10m, or 452.0s a document.
      Another 75.0% are still running at 10m. If they would have completed, they're lost too.
      Without --at-least it would be 1s.

      """
  })
}
