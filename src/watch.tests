// These tests run the real main on a simulated machine, whose /proc is made of ordinary files.

import server/scenarios {
  CommandResult, power_loss, read_file, remove_file, run_command, start_command, wait, write_file,
}
import ./main
import ./records { header }

fn with_machine(scene: fn()) {
  scenarios.run(
    main.main,
    autostart: false,
    files: [("/proc/sys/kernel/random/boot_id", "b\n")],
    scene,
  )
}

// The process has been running since the machine booted.
fn add_converter(pid: Int) {
  write_file("/proc/{pid}/cmdline", "ocr\0")
  write_file("/proc/{pid}/stat", "{pid} (ocr) S 1{" 0".repeat(48)}\n")
}

fn end_converter(pid: Int) { remove_file("/proc/{pid}/stat") }

// It stays as a zombie that died of SIGKILL.
fn kill_converter(pid: Int) {
  write_file("/proc/{pid}/stat", "{pid} (ocr) Z 1{" 0".repeat(47)} 9\n")
}

fn counts() -> Text {
  copy (run_command("report log").stdout.lines().get(1) else "none")
}

test "records what ends and what's left running, whichever signal stops it" with scenarios {
  with_machine(() => {
    for pid in [7, 8] { add_converter(pid) }
    observer = start_command("watch log ocr")
    wait(10s)
    end_converter(7)
    wait(10s)
    observer.signal(each(:int, :term, :hup))
    end_converter(8)
    expect observer.wait_for_exit(5s) == 0
    expect counts() == "2 converters: 1 completed, 0 killed, 1 left running."
  })
}

test "a converter that's found dead of a signal is watched as long as one that completes"
    with scenarios {
  with_machine(() => {
    for pid in [6, 7, 8, 9, 10] { add_converter(pid) }
    observer = start_command("watch log ocr --every 10s --for 70s")
    wait(55s)
    end_converter(7)
    for pid in [8, 9, 10] { kill_converter(pid) }
    expect observer.wait_for_exit(1m) == 0
    expect counts() == "5 converters: 1 completed, 3 killed, 1 left running."
    expect run_command("chance log ocr --age 45s --within 20s").stdout
      == "ocr, inputs of unknown size: 20.0% within 20s (5 watched at this age)\n"
  })
}

test "a second watch carries on with the same converters" with scenarios {
  with_machine(() => {
    for pid in [7, 8] { add_converter(pid) }
    expect run_command("watch log ocr --for 5s") == CommandResult {}
    end_converter(7)
    observer = start_command("watch log ocr --for 10s")
    wait(5s)
    end_converter(8)
    expect observer.wait_for_exit(10s) == 0
    expect counts() == "2 converters: 1 completed, 0 killed, 1 left running."
  })
}

test "a crash keeps what was saved, and nothing that came after" with scenarios {
  with_machine(() => {
    for pid in [7, 8, 9] { add_converter(pid) }
    observer = start_command("watch log ocr --every 10s")
    wait(25s)
    end_converter(7)
    wait(50s)
    end_converter(8)
    wait(20s)
    if each(true, false) { power_loss() } else { observer.signal(:kill) }
    expect counts() == "3 converters: 1 completed, 0 killed, 2 left running."
  })
}

test "whatever fails, the log stays usable and nothing completes that's still running"
    with scenarios {
  with_machine(() => {
    add_converter(7)
    _ = simulate(() => run_command("watch log ocr --for 2s"))
    add_converter(7)
    expect run_command("watch log ocr --for 2s").exit_code == 0
    expect counts() == "1 converter: 0 completed, 0 killed, 1 left running."
  })
}

test "only one observer writes to a log, and a report can run beside it" with scenarios {
  with_machine(() => {
    add_converter(7)
    observers = [0, 1].map(_ => start_command("watch log ocr --every 10s --for 90s"))
    wait(75s)
    expect counts() == "1 converter: 0 completed, 0 killed, 1 left running."
    expect observers.filter_map(observer => observer.wait_for_exit(1m)).sorted() == [0, 1]
    expect observers.map(observer => observer.stderr()).join("")
      == "too-long: another observer is writing to log\n"
  })
}

test "an empty or torn log is added to, and any other file is left alone" with scenarios {
  with_machine(() => {
    add_converter(7)
    write_file("log", each("", "{header}\n\{\"boot"))
    expect run_command("watch log ocr --for 2s").exit_code == 0
    expect counts() == "1 converter: 0 completed, 0 killed, 1 left running."

    write_file("ledger", "not a log")
    expect run_command("watch ledger ocr").exit_code == 1
    expect read_file("ledger") == "not a log"
  })
}

test "a log whose deaths by a signal are undated is added to" with scenarios {
  with_machine(() => {
    older = `{"boot":"a","records":[{"process":{"pid":7,"start_ticks":0},`
      + `"started":"2027-01-08T09:00:00Z","program":"ocr",`
      + `"readings":[{"age":0.5,"processor":0}],"ending":"signaled"}]}`
    write_file("log", "too-long log 1\n{older}\n")
    add_converter(7)
    observer = start_command("watch log ocr --for 10s")
    wait(5s)
    kill_converter(7)
    expect observer.wait_for_exit(10s) == 0
    expect counts() == "2 converters: 0 completed, 2 killed, 0 left running."
  })
}

test "a command line that could never work is refused" with scenarios {
  with_machine(() => {
    expect run_command("watch log {each("", "/bin/ocr", "ocr --every 1ms")}").exit_code == 2
  })
}
