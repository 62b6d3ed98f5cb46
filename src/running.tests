import server/scenarios {
  CommandResult, main_host, remove_file, run_command, start_command, wait, write_file,
}
import ./machine { current_boot, refusal, with_machine }
import ./processes { State }
import ./records { Ending, Record }
import ./sample_logs { busy_at, line_of, log_of, seen }
import ./sample_processes { process, stat_text }
import ./sizes { SizeClass }

// Ninety-five complete at 1.5s and five are still running at 6s, so the timeout is 2s.
fn hundred(first_pid: Int, program: Str, input_bytes: Size?) -> List<Record> {
  List.filled_by(100, index => {
    if index < 95 {
      seen(first_pid + index, [100ms, 1s], :exited(busy_at(1.5s)), program, input_bytes)
    } else {
      seen(first_pid + index, [100ms, 6s], :running, program, input_bytes)
    }
  })
}

fn usual_log() -> Text {
  log_of(
    hundred(100, "conv", 2_000_000) + hundred(200, "conv", none) + hundred(300, "helper", 2_000_000)
  )
}

// Process 1 was left running, and the id 7 was used twice.
fn small_log() -> Text {
  exited: Ending = :exited(busy_at(2s))
  log_of([
    seen(1, [100ms, 1s], :running, "scan2text"),
    seen(7, [100ms, 1s], exited, "scan2text"),
    seen(7, [100ms, 1s], exited, "scan2text", start: 1h),
  ])
}

// A command takes a few milliseconds to start, so it looks just after this.
const uptime = 10s

// Writes the log, and waits until the machine has been up for `uptime`.
fn prepare(log: Str = usual_log()) {
  write_file("log", log)
  wait(uptime)
}

// It has used a tenth of a second of processor time.
fn add_process(pid: Int, name: Str, age: Duration, parent: Int = 1, state: State = :alive) {
  write_file("/proc/{pid}/stat", stat_text(process(pid, name, uptime - age, parent, state, 100ms)))
  write_file("/proc/{pid}/cmdline", "{name}\0secret.pdf\0")
}

// It's dated long ago, or it would be taken for an output.
fn add_document(pid: Int, bytes: Size = 2_000_000) {
  main_host().edit_disk(disk => {
    now = replace(edit disk.time, 0)
    disk.write_file("/proc/{pid}/cwd/secret.pdf", List.filled(bytes, u8(0)))
    disk.time = now
  })
}

// Returns the output below the heading, with the spaces between cells squeezed.
fn rows(arguments: Str = "") -> List<Text> {
  result = run_command("running log {arguments}")
  expect result.exit_code == 0 and result.stderr == ""
  result.stdout.lines()[1..].map(line => line.words().list().join(" "))
}

const nothing_running = CommandResult { stdout: "No converters are running.\n" }

test "each converter is held against its own group" with scenarios {
  with_machine(() => {
    prepare()
    for (pid, age) in [(9, 6s), (8, 5s), (7, 4s), (6, 1s)] { add_process(pid, "conv", age) }
    for (pid, bytes) in [(9, 2_000_000), (8, 50_000), (6, 2_000_000)] { add_document(pid, bytes) }
    expect run_command("running log --within 1s") == CommandResult {
      stdout: """
        Process  Program  Size group               Age  Processor time  Completes within 1s  Timeout
              9  conv     inputs of 1 MB to 10 MB   6s           100ms                    ?       2s  <- overdue
              8  conv     inputs under 100 kB       5s           100ms                    ?     none
              7  conv     no group (size unknown)   4s           100ms                    ?     none
              6  conv     inputs of 1 MB to 10 MB   1s           100ms                95.0%       2s

        4 converters running, 1 overdue.

        """,
    }

    expect run_command("running log --overdue") == CommandResult { stdout: "9\n" }
  })
}

test "a converter is overdue only once it's older than its timeout" {
  limits = Timeouts { by_group: Map.of_pairs([(("conv", SizeClass.medium), 2s)]) }
  converter = Live { pid: 7, program: "conv", size: :medium, age: 2s, processor: 0s, workers: [] }
  expect not limits.is_overdue(converter)
  expect limits.is_overdue(Live { ..converter, age: 2001ms })
}

test "the list and the limits decide the timeout, as they do in a report" with scenarios {
  (options, advice, ending) = each(
    ("--max-stuck 4", "No timeout is recommended", "none"),
    ("--max-stuck 4 --max-loss 5", "Give up after 2s", "2s <- overdue"),
    ("--killed killed", "No timeout is recommended", "none"),
  )

  with_machine(() => {
    prepare()
    write_file("killed", "pid,time\n" + List.filled_by(80, index => "{100 + index},\n").join(""))
    add_process(7, "conv", 5s)
    add_document(7)
    expect run_command("report log {options}").stdout.cut_text("unknown size").0.contains(advice)
    expect rows(options)[0] == "7 conv inputs of 1 MB to 10 MB 5s 100ms ? {ending}"
  })
}

test "the floor decides the timeout and who's overdue, as it does in a report" with scenarios {
  (floor, advice, older, younger, ids) = each(
    ("1s", "Give up after 2s", "2s <- overdue", "2s <- overdue", "7 9\n8\n"),
    ("4s", "Give up after 4s", "4s <- overdue", "4s", "7 9\n"),
    ("6s", "No timeout is recommended", "none", "none", ""),  // The evidence ends at 6s.
  )

  with_machine(() => {
    prepare()
    for (pid, age) in [(7, 8s), (8, 3s)] {
      add_process(pid, "conv", age)
      add_document(pid)
    }

    add_process(9, "sleep", 1s, parent: 7)
    options = "--at-least {floor}"
    expect run_command("report log {options}").stdout.cut_text("unknown size").0.contains(advice)
    expect rows(options)[..2] == [
      "7 conv inputs of 1 MB to 10 MB 8s 200ms ? {older}",
      "8 conv inputs of 1 MB to 10 MB 3s 100ms ? {younger}",
    ]
    expect run_command("running log --overdue {options}") == CommandResult { stdout: ids }
  })
}

test "the floor gives no timeout to a converter that had none" with scenarios {
  with_machine(() => {
    prepare()
    expect run_command("running log --max-loss 10 --at-least 90s") == nothing_running
    for pid in [7, 8] { add_process(pid, "conv", 5s) }
    add_document(7, 50_000)
    expect rows("--at-least 3s") == rows()
    expect run_command("running log --overdue --at-least 3s") == CommandResult {}
  })
}

test "workers and zombies have no rows, even if their converter is hidden" with scenarios {
  with_machine(() => {
    prepare()
    add_process(7, "conv", 5s)
    add_process(9, "helper", 5s, parent: 7)
    add_process(8, "sleep", 5s, parent: 9)
    add_process(6, "helper", 5s, state: :exited)
    for pid in [6, 7, 9] { add_document(pid) }
    expect rows(each("", "conv", "helper conv conv")) == [
      "7 conv inputs of 1 MB to 10 MB 5s 300ms ? 2s <- overdue",
      "",
      "1 converter running, 1 overdue.",
    ]
    expect run_command("running log helper") == nothing_running
    expect run_command("running log --overdue") == CommandResult { stdout: "7 8 9\n" }
    expect run_command("running log helper --overdue") == CommandResult {}
  })
}

test "--overdue has the oldest first, and no worker that has ended" with scenarios {
  with_machine(() => {
    prepare()
    for (pid, age) in [(20, 3s), (10, 3s), (30, 4s), (40, 1s)] {
      add_process(pid, "conv", age)
      add_document(pid)
    }

    for (pid, parent) in [(100, 10), (9, 10), (41, 40)] { add_process(pid, "conv", 1s, parent) }
    add_process(21, "sleep", 1s, parent: 20, state: :exited)
    expect run_command("running log --overdue") == CommandResult { stdout: "30\n10 9 100\n20\n" }
  })
}

test "a logged converter is known by its boot, id and start, even if it's listed" with scenarios {
  (boot, start, is_shown) =
    each((current_boot, 5s, true), ("earlier", 5s, false), (current_boot, 5010ms, false))
  (bytes, label) = each((some(2_000_000), "1 MB to 10 MB"), (none, "unknown size"))
  line = line_of([seen(7, [100ms, 1s], :running, "conv", bytes.map(n => Size(n)), start)], boot)
  with_machine(() => {
    prepare(usual_log() + line)
    write_file("killed", "pid,time\n7,\n")
    add_process(7, "sleep", 5s)
    if is_shown {
      expect rows("--killed killed")[0] == "7 conv inputs of {label} 5s 100ms ? 2s <- overdue"
    } else {
      expect run_command("running log --killed killed") == nothing_running
    }

    expect run_command("running log --overdue").stdout == if is_shown { "7\n" } else { "" }
  })
}

test "it runs beside an observer, and finds what that has logged" with scenarios {
  with_machine(() => {
    prepare()
    add_process(7, "conv", 5s)
    add_document(7)
    observer = start_command("watch log conv --for 70s")
    wait(65s)
    remove_file("/proc/7/cwd/secret.pdf")
    expect rows()[0] == "7 conv inputs of 1 MB to 10 MB 1m10s 100ms ? 2s <- overdue"
    expect observer.wait_for_exit(10s) == 0
  })
}

test "it looks at the processes after reading the log and the list" with scenarios {
  slow_file = each("log", "killed")
  with_machine(() => {
    prepare()
    write_file("killed", "pid,time\n")
    add_process(7, "conv", 5s)
    main_host().edit_disk(disk => { expect disk.stall(slow_file) })
    command = start_command("running log --killed killed")
    wait(1s)
    remove_file("/proc/7/stat")
    main_host().edit_disk(disk => { _ = disk.stall(none) })
    expect command.wait_for_exit(1s) == 0 and command.stdout() == nothing_running.stdout
  })
}

test "it has a report's warnings and refusals, and refuses a program that the log lacks"
    with scenarios {
  with_machine(() => {
    prepare(small_log())
    add_process(1, "init", 10s, parent: 0)
    expect run_command("running log --within 10s --max-loss 2 --max-stuck 0") == nothing_running
    expect run_command("running log scan2text xl2pdf") == refusal("log has no runs of xl2pdf")
    for bad in ["--max-loss 101", "--max-stuck=-1", "--within 0s", "/bin/scan2text"] {
      expect run_command("running log {bad}").exit_code == 2
    }

    write_file("k.csv", "pid,time\n7,\n")
    stderr = "too-long: more than one converter in the log fits 1 listed kill\n"
    expect run_command("running log --killed k.csv") == CommandResult { ..nothing_running, stderr }
    expect run_command("running log scan2text --overdue --killed k.csv") == CommandResult { stderr }

    write_file("k.csv", "pid,timestamp\n7,2027-01-08T09:00:20Z\n")
    expect run_command("running log --killed k.csv") == refusal(
      "k.csv: time: there's no column with this name (no field matches 'timestamp'), on line 1"
    )
  })
}

test "a log with no converters says so, and lacks every program" with scenarios {
  with_machine(() => {
    prepare(small_log().first_bytes(80))
    stderr = "too-long: log, line 2: skipped, as it's incomplete or damaged\n"
    expect run_command("running log")
      == CommandResult { stdout: "No converters have been seen.\n", stderr }
    expect run_command("running log --overdue") == CommandResult { stderr }
    expect run_command("running log conv")
      == CommandResult { exit_code: 1, stderr: stderr + "too-long: log has no runs of conv\n" }
  })
}
