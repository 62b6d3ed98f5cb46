// What `chance` prints for a log.

import server/scenarios { run_command }
import ./machine { ask_chance, refusal, with_machine, write_hundred, write_kills, write_log }
import ./records { Ending, Reading, Record }
import ./sample_logs { seen, vanished }

// One of these completes at 10.2s, and two run on.
fn three_others() -> List<Record> {
  [vanished(2, 200ms, 9.2s), seen(3, [500ms, 30.5s]), seen(4, [500ms, 30.5s])]
}

test "gives the chance of completing soon, where there's evidence" with scenarios {
  with_machine(() => {
    write_hundred()
    expect ask_chance("--age 30s --size 3MB") == "95.0% within 1m (100 watched at this age)\n"
    expect ask_chance("--age 30s --within 9s") == "0% within 9s (100 watched at this age)\n"
    expect ask_chance("--age 40s") == "0% within 1m (5 watched at this age)\n"
    expect ask_chance("--age 59m30s") == "100% within 1m (5 watched at this age)\n"
    expect ask_chance("--age 59m30s --killed killed")
      == "unknown, since the evidence doesn't cover ages 59m30s to 1h30s\n"
    expect ask_chance("--age 500ms")
      == "unknown, since the evidence doesn't cover ages 500ms to 1m\n"
  })
}

test "there's no chance to give for a group that was never seen" with scenarios {
  with_machine(() => {
    write_hundred()
    expect run_command("chance log pdf --age 1m") == refusal("log has no runs of pdf")
    expect run_command("chance log ocr --age 1m --size 5kB")
      == refusal("log has no runs of ocr with inputs under 100 kB")
    expect run_command("chance log ocr --age 1m --size big").exit_code == 2
  })
}

test "a completion among kills isn't taken for the fate of them all" with scenarios {
  pids = List.filled_by(10, index => 100 + index)
  with_machine(() => {
    write_log(pids.map(pid => vanished(pid, 500ms, 59.5s)))
    write_kills(pids[1..])
    expect ask_chance("--age 50s --killed killed")
      == "unknown, since the evidence doesn't cover ages 50s to 1m50s\n"
    expect ask_chance("--age 50500ms --within 10s --killed killed")
      == "10.0% within 10s (10 watched at this age)\n"
  })
}

test "a listed converter that was seen alive just once is watched until it's found gone"
    with scenarios {
  once = seen(1, [9.5s], :exited(Reading { age: 10.5s, processor: 9.5s }))
  with_machine(() => {
    write_log([once] + three_others())
    write_kills([1])
    expect ask_chance("--age 5s --within 10s --killed killed")
      == "25.0% within 10s (3 watched at this age)\n"
  })
}

test "a kill with no sample to date it counts only while the converter was seen alive"
    with scenarios {
  with_machine(() => {
    write_log([seen(1, [500ms, 9.5s], each(Ending.running, :signaled))] + three_others())
    write_kills([1])
    expect ask_chance("--age 5s --within 10s {each("", "--killed killed")}")
      == "33.3% within 10s (4 watched at this age)\n"
  })
}
