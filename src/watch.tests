import server/scenarios {
  CommandResult, main_host, power_loss, read_file, remove_file, run_command, start_command, wait,
  write_file,
}
import system { At, FakeDisk }
import tasks
import unix { FakeProcess }
import ./curves { certain, chance_of_completing }
import ./groups
import ./history { History }
import ./kills { Kills }
import ./machine { refusal, with_machine }
import ./records { Pid, header }
import ./sample_processes { process, stat_text }

// It has been running since the machine booted.
fn add_converter(pid: Int) {
  write_file("/proc/{pid}/cmdline", "ocr\0")
  write_file("/proc/{pid}/stat", stat_text(process(pid)))
}

fn end_converter(pid: Int) { remove_file("/proc/{pid}/stat") }

// It stays as a zombie that died of SIGKILL.
fn kill_converter(pid: Int) {
  write_file("/proc/{pid}/stat", stat_text(process(pid, state: :signaled)))
}

fn counts() -> Text {
  copy (run_command("report log").stdout.lines().get(1) else "none")
}

test "records what ends and what's left running, whichever signal stops it" with scenarios {
  with_machine(() => {
    for pid in [7, 8] { add_converter(pid) }
    observer = start_command("watch log ocr")
    wait(10s)
    end_converter(7)
    wait(10s)
    observer.signal(each(:int, :term, :hup))
    end_converter(8)
    expect observer.wait_for_exit(5s) == 0
    expect counts() == "2 converters: 1 completed, 0 killed, 1 left running."
  })
}

test "a shutdown in the middle of a sample completes nothing" with scenarios {
  with_machine(() => {
    for pid in [7, 8, 9] { add_converter(pid) }
    observer = start_command("watch log ocr")
    wait(10.5s)
    main_host().edit_disk(disk => { expect disk.stall("/proc/7/stat") })
    wait(1s)
    observer.signal(each(:int, :term, :hup))
    for pid in [8, 9] { end_converter(pid) }
    main_host().edit_disk(disk => { _ = disk.stall(none) })
    expect observer.wait_for_exit(5s) == 0
    expect counts() == "3 converters: 0 completed, 0 killed, 3 left running."
  })
}

test "a converter that's found dead of a signal is watched as long as one that completes"
    with scenarios {
  with_machine(() => {
    for pid in [6, 7, 8, 9, 10] { add_converter(pid) }
    observer = start_command("watch log ocr --every 10s --for 70s")
    wait(55s)
    end_converter(7)
    for pid in [8, 9, 10] { kill_converter(pid) }
    expect observer.wait_for_exit(1m) == 0
    expect counts() == "5 converters: 1 completed, 3 killed, 1 left running."
    expect run_command("chance log ocr --age 45s --within 20s").stdout
      == "ocr, inputs of unknown size: 20.0% within 20s (5 watched at this age)\n"
  })
}

test "a second watch carries on with the same converters" with scenarios {
  with_machine(() => {
    for pid in [7, 8] { add_converter(pid) }
    expect run_command("watch log ocr --for 5s") == CommandResult {}
    end_converter(7)
    observer = start_command("watch log ocr --for 10s")
    wait(5s)
    end_converter(8)
    expect observer.wait_for_exit(10s) == 0
    expect counts() == "2 converters: 1 completed, 0 killed, 1 left running."
  })
}

test "a crash keeps what was saved, and nothing that came after" with scenarios {
  with_machine(() => {
    for pid in [7, 8, 9] { add_converter(pid) }
    observer = start_command("watch log ocr --every 10s")
    wait(25s)
    end_converter(7)
    wait(50s)
    end_converter(8)
    wait(20s)
    if each(true, false) { power_loss() } else { observer.signal(:kill) }
    expect counts() == "3 converters: 1 completed, 0 killed, 2 left running."
  })
}

test "whatever fails, the log stays usable and nothing completes that's still running"
    with scenarios {
  with_machine(() => {
    add_converter(7)
    _ = simulate(() => run_command("watch log ocr --for 2s"))
    add_converter(7)
    expect run_command("watch log ocr --for 2s").exit_code == 0
    expect counts() == "1 converter: 0 completed, 0 killed, 1 left running."
  })
}

test "only one observer writes to a log, and a report can run beside it" with scenarios {
  with_machine(() => {
    add_converter(7)
    observers = [0, 1].map(_ => start_command("watch log ocr --every 10s --for 90s"))
    wait(75s)
    expect counts() == "1 converter: 0 completed, 0 killed, 1 left running."
    expect observers.filter_map(observer => observer.wait_for_exit(1m)).sorted() == [0, 1]
    expect observers.map(observer => observer.stderr()).join("")
      == "too-long: another observer is writing to log\n"
  })
}

test "an empty or torn log is added to, and any other file is left alone" with scenarios {
  with_machine(() => {
    add_converter(7)
    write_file("log", each("", "{header}\n\{\"boot"))
    expect run_command("watch log ocr --for 2s").exit_code == 0
    expect counts() == "1 converter: 0 completed, 0 killed, 1 left running."

    ledger = each("not a log", "date,client,amount\n2027-01-08,a,5\n")
    write_file("ledger", ledger)
    expect run_command("watch ledger ocr {each("", "--for 1s")}")
      == refusal("ledger isn't a log that too-long wrote")
    expect read_file("ledger") == ledger
  })
}

test "a log whose deaths by a signal are undated is added to" with scenarios {
  with_machine(() => {
    older = `{"boot":"a","records":[{"process":{"pid":7,"start_ticks":0},`
      + `"started":"2027-01-08T09:00:00Z","program":"ocr",`
      + `"readings":[{"age":0.5,"processor":0}],"ending":"signaled"}]}`
    write_file("log", "too-long log 1\n{older}\n")
    add_converter(7)
    observer = start_command("watch log ocr --for 10s")
    wait(5s)
    kill_converter(7)
    expect observer.wait_for_exit(10s) == 0
    expect counts() == "2 converters: 0 completed, 2 killed, 0 left running."
  })
}

test "a command line that could never work is refused" with scenarios {
  with_machine(() => {
    expect run_command("watch log {each("", "/bin/ocr", "ocr --every 1ms")}").exit_code == 2
  })
}

// On the simulated machine above, a sample takes no time. Here each read takes 10ms, and converters
// can end meanwhile. `ends` has each one's time since boot, which is its age too.
type SlowProc { ends: Map<Pid, Duration> }

SlowProc is Fs {
  fn read(self, at: At, max_bytes: Int) -> Fs.read {
    _ = tasks.sleep(10ms)
    for pid, end in @ends {
      if at is :path(path) and path.display() == "/proc/{pid}/stat" and end < since_boot() {
        return :failed(:missing)
      }
    }

    match Fs.read(at, max_bytes) {
      :ok(bytes) => :ok(bytes)
      :failed(reason) => :failed(reason)
      else => panic("a fake disk answers at once")
    }
  }

  forward begin,
    write,
    list,
    list_with_stat,
    stat_path,
    prefetch,
    mkdir,
    mkdir_above,
    rename,
    remove
}

fn disk_with(ends: Map<Pid, Duration>) -> FakeDisk {
  var disk = FakeDisk.new()
  for pid, _ in ends {
    disk.write_file("/proc/{pid}/cmdline", "ocr\0")
    disk.write_file("/proc/{pid}/stat", stat_text(process(pid)))
  }

  disk
}

// Samples at these times since boot, and then stops.
fn sample_slowly(ends: Map<Pid, Duration>, times: [Duration]) -> Batch {
  var tracker = Tracker.new(5s)
  with Fs, Disk, FileInfo, FileControl = disk_with(ends), Process = FakeProcess.new() {
    with Fs = SlowProc { ends } {
      for time in times {
        _ = tasks.sleep(time - since_boot())
        snapshot = processes.take_snapshot(tracker.followed_keys())
        add_sample(edit tracker, snapshot, ["ocr"])
      }
    }
  }

  Batch { boot: "b", records: tracker.take_records() }
}

test "a completion at the last sample isn't taken for the fate of them all" {
  var history = History.new()
  history.add(sample_slowly(Map.of_pairs([(2, 2.5s), (3, 1h), (4, 1h), (5, 1h)]), [1s, 2s, 3s]))
  evidence = groups.of(history, Kills.of([]))[0].evidence
  expect chance_of_completing(evidence, 2s, 1h) is none

  last_age = evidence.stretches.map(stretch => stretch.to).max() else panic("no evidence")
  expect chance_of_completing(evidence, 2s, last_age - 2s) == certain / 4
}

// Each is in steps of 10ms from just before the last sample, so many fall within it.
type Ends = List<EndStep> where it.size <= 8
type EndStep = Int where 0 <= it <= 30

test "a sample dates every converter to one instant, which is true of each" (steps: Ends) {
  var ends = Map<Pid, Duration>()
  ends[2] = 1h
  for index, step in steps { ends[index + 3] = 1985ms + step * 10ms }

  records = sample_slowly(ends, [1s, 2s]).records
  expect records.size == ends.size

  var instants = Set<Duration>()
  for record in records {
    end = ends[record.process.pid]
    last_alive = record.readings[record.readings.size - 1].age
    expect last_alive <= end
    if record.ending.reading() is some(ended) { expect end <= ended.age }
    instants.add(record.ending.reading()?.age else last_alive)
  }

  expect instants.size == 1
}
