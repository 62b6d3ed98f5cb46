// The warnings about listed kills that fit no converter, or several.

import server/scenarios { CommandResult, run_command, write_file }
import ./machine { with_machine, write_hundred }
import ./records { Record }
import ./sample_logs { line_of, log_with_reused_ids, nine, vanished }

test "kills that fit nothing are pointed out" with scenarios {
  with_machine(() => {
    write_hundred()
    write_file("killed", "pid,time\n96,2027-01-08T18:00:00Z\n")
    expect run_command("report log --killed killed").stderr
      == "too-long: no converter in the log fits 1 listed kill\n"
  })
}

test "kills that fit several converters are pointed out, and apply to them all" with scenarios {
  (rows, warning, counts, share) = each(
    ("7,\n", "1 listed kill", "2 completed, 2 killed", "40.0%"),
    ("7,\n7,\n", "2 listed kills", "2 completed, 2 killed", "40.0%"),
    ("9,2027-01-08T09:00:10Z\n7,\n", "2 listed kills", "0 completed, 4 killed", "0%"),
  )

  stderr = "too-long: more than one converter in the log fits {warning}\n"
  with_machine(() => {
    write_file("log", log_with_reused_ids())
    write_file("k.csv", "pid,time\n{rows}")
    reported = run_command("report log --killed k.csv")
    expect reported.exit_code == 0 and reported.stdout.contains(counts)
    expect reported.stderr == stderr
    expect run_command("chance log ocr --age 5s --within 10s --killed k.csv") == CommandResult {
      stdout: "ocr, inputs of 1 MB to 10 MB: {share} within 10s (5 watched at this age)\n",
      stderr,
    }
  })
}

test "the warning about kills that fit several follows the one about those that fit none"
    with scenarios {
  with_machine(() => {
    write_file("log", log_with_reused_ids())
    write_file("k.csv", "pid,time\n7,\n8,\n55,\n")
    expect run_command("chance log ocr --age 5s --within 10s --killed k.csv") == CommandResult {
      stdout: "ocr, inputs of 1 MB to 10 MB: 40.0% within 10s (5 watched at this age)\n",
      stderr: "too-long: no converter in the log fits 1 listed kill\n"
        + "too-long: more than one converter in the log fits 1 listed kill\n",
    }
  })
}

test "a kill's other converter may have another program and boot" with scenarios {
  other = Record { ..vanished(8, 500ms, 9.5s), program: "xl", started: nine + 6h }
  with_machine(() => {
    write_file("log", log_with_reused_ids() + line_of([other], boot: "another"))
    write_file("k.csv", "pid,time\n8,\n")
    expect run_command("chance log ocr --age 5s --within 10s --killed k.csv") == CommandResult {
      stdout: "ocr, inputs of 1 MB to 10 MB: 80.0% within 10s (5 watched at this age)\n",
      stderr: "too-long: more than one converter in the log fits 1 listed kill\n",
    }
  })
}
