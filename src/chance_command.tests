// What `chance` prints for a log.

import server/scenarios { CommandResult, run_command, write_file }
import ./machine { ask_chance, refusal, with_machine, write_hundred, write_kills, write_log }
import ./records { Ending, Reading, Record }
import ./sample_logs { log_with_a_gap, seen, vanished }

// One of these completes at 10.2s, and two run on.
fn three_others() -> List<Record> {
  [vanished(2, 200ms, 9.2s), seen(3, [500ms, 30.5s]), seen(4, [500ms, 30.5s])]
}

test "gives the chance of completing soon, where there's evidence" with scenarios {
  with_machine(() => {
    write_hundred()
    expect ask_chance("--age 30s --size 3MB") == "95.0% within 1m (100 watched at this age)\n"
    expect ask_chance("--age 30s --within 9s") == "0% within 9s (100 watched at this age)\n"
    expect ask_chance("--age 40s") == "0% within 1m (5 watched at this age)\n"
    expect ask_chance("--age 59m30s") == "100% within 1m (5 watched at this age)\n"
    expect ask_chance("--age 59m30s --killed killed")
      == "unknown, since the evidence doesn't cover ages 59m30s to 1h30s\n"
    expect ask_chance("--age 500ms")
      == "unknown, since the evidence doesn't cover ages 500ms to 1m\n"
  })
}

test "each size has a line, in order, unless --size picks one" with scenarios {
  with_machine(() => {
    ended = Reading { age: 10.5s, processor: 9.5s }
    write_log([
      seen(1, [500ms, 9.5s], :exited(ended), input_bytes: none),
      seen(2, [500ms, 30.5s], input_bytes: 100_000_000),
      seen(3, [500ms, 9.5s], :exited(ended), input_bytes: 99_999),
      seen(4, [500ms, 9.5s], :exited(ended), input_bytes: 100_000),
      seen(5, [500ms, 30.5s], input_bytes: 999_999),
      seen(6, [500ms, 9.5s], :exited(ended), input_bytes: 1_000_000),
      seen(7, [500ms, 30.5s], input_bytes: 9_999_999),
      seen(8, [500ms, 9.5s], :signaled_at(ended), input_bytes: 9_999_999),
      seen(9, [500ms, 9.5s], input_bytes: 10_000_000),
      seen(10, [500ms, 8.5s], input_bytes: 99_999_999),
    ])

    expect run_command("chance log ocr --age 5s --within 10s") == CommandResult {
      stdout: """
        ocr, inputs under 100 kB: 100% within 10s (1 watched at this age)
        ocr, inputs of 100 kB to 1 MB: 50.0% within 10s (2 watched at this age)
        ocr, inputs of 1 MB to 10 MB: 33.3% within 10s (3 watched at this age)
        ocr, inputs of 10 MB to 100 MB: unknown, since the evidence doesn't cover ages 5s to 15s
        ocr, inputs of 100 MB or more: 0% within 10s (1 watched at this age)
        ocr, inputs of unknown size: 100% within 10s (1 watched at this age)

        """,
    }

    expect run_command("chance log ocr --age 5s --within 10s --size 100kB") == CommandResult {
      stdout: "ocr, inputs of 100 kB to 1 MB: 50.0% within 10s (2 watched at this age)\n",
    }
  })
}

test "evidence beyond a gap gives a chance too" with scenarios {
  with_machine(() => {
    write_file("log", log_with_a_gap())
    expect run_command("chance log ocr --age 1h --within 2m") == CommandResult {
      stdout: "ocr, inputs of 1 MB to 10 MB: 100% within 2m (1 watched at this age)\n",
    }
  })
}

test "there's no chance to give for a group that was never seen" with scenarios {
  with_machine(() => {
    write_hundred()
    expect run_command("chance log pdf --age 1m") == refusal("log has no runs of pdf")
    expect run_command("chance log ocr --age 1m --size 5kB")
      == refusal("log has no runs of ocr with inputs under 100 kB")
    expect run_command("chance log ocr --age 1m --size big").exit_code == 2
  })
}

test "a completion among kills isn't taken for the fate of them all" with scenarios {
  pids = List.filled_by(10, index => 100 + index)
  with_machine(() => {
    write_log(pids.map(pid => vanished(pid, 500ms, 59.5s)))
    write_kills(pids[1..])
    expect ask_chance("--age 50s --killed killed")
      == "unknown, since the evidence doesn't cover ages 50s to 1m50s\n"
    expect ask_chance("--age 50500ms --within 10s --killed killed")
      == "10.0% within 10s (10 watched at this age)\n"
  })
}

test "a listed converter that was seen alive just once is watched until it's found gone"
    with scenarios {
  once = seen(1, [9.5s], :exited(Reading { age: 10.5s, processor: 9.5s }))
  with_machine(() => {
    write_log([once] + three_others())
    write_kills([1])
    expect ask_chance("--age 5s --within 10s --killed killed")
      == "25.0% within 10s (3 watched at this age)\n"
  })
}

test "a kill with no sample to date it counts only while the converter was seen alive"
    with scenarios {
  with_machine(() => {
    write_log([seen(1, [500ms, 9.5s], each(Ending.running, :signaled))] + three_others())
    write_kills([1])
    expect ask_chance("--age 5s --within 10s {each("", "--killed killed")}")
      == "33.3% within 10s (4 watched at this age)\n"
  })
}
