// These tests draw converters and rows of kills, and run the commands on them.

import server/scenarios { run_command, write_file }
import ./machine { with_machine }
import ./records { ProcessKey, Record, header }
import ./sample_logs { busy_at, line_of, nine, seen }

// With so few ids and times, a kill often fits several converters, or just misses one.
type FewPids = Int where 1 <= it <= 2
type FiveMinutes = Int where 0 <= it <= 4
type ListNumber = Int where 0 <= it <= 3

// It's found gone after five minutes, and has two records.
data Run { pid: FewPids, start: FiveMinutes, is_ocr: Bool, is_large: Bool, is_first_boot: Bool }

fn Run.lines(self, start_ticks: Size) -> Text {
  first = Record {
    ..seen(@pid, [1s, 1m], start: @start * 5m),
    process: ProcessKey { pid: @pid, start_ticks },
    program: if @is_ocr { "ocr" } else { "pdf" },
    input_bytes: if @is_large { 2_000_000 } else { 500 },
  }

  second = Record { ..first, readings: [busy_at(1m)], ending: :exited(busy_at(5m)) }
  boot = if @is_first_boot { "a" } else { "b" }
  line_of([first], boot) + line_of([second], boot)
}

// Each run has a start tick of its own, so no two are the same converter.
fn write_runs(runs: [Run]) {
  write_file("log", "{header}\n" + List.filled_by(runs.size, at => runs[at].lines(at)).join(""))
}

data Row { pid: FewPids, time: FiveMinutes? }

fn Row.fits(self, run: Run) -> Bool {
  if @pid != run.pid { return false }
  time = @time else return true
  run.start - 1 <= time <= run.start + 2
}

fn Row.line(self) -> Text {
  time = @time else return "{@pid},\n"
  "{@pid},{nine + time * 5m}\n"
}

fn write_rows(path: Str, rows: [Row]) {
  write_file(path, "pid,time\n" + rows.map(row => row.line()).join(""))
}

fn warning_of(converters: Str, rows: Size) -> Text {
  match rows {
    0 => ""
    1 => "too-long: {converters} in the log fits 1 listed kill\n"
    else => "too-long: {converters} in the log fits {rows} listed kills\n"
  }
}

test "every row of a list takes away just one completion, or is counted in a warning" (
  runs: List<Run>,
  rows: List<Row>,
) with scenarios {
  fitted = rows.map(row => runs.count(run => row.fits(run)))

  with_machine(() => {
    write_runs(runs)
    write_rows("killed", rows)
    result = run_command("report log --killed killed")
    expect result.exit_code == 0
    expect result.stderr
      == warning_of("no converter", fitted.count(count => count == 0))
        + warning_of("more than one converter", fitted.count(count => count > 1))

    completed = result.stdout.lines().filter_map(text => {
      (try text.cut_text(" completed, ").0.cut_text(": ").1).to_int()
    })

    expect completed.sum() == runs.count(run => not rows.any(row => row.fits(run)))
  })
}

test "however the kills are split among lists, the answer is that for one list of them all" (
  runs: List<Run>,
  placed: List<(Row, ListNumber)>,
) with scenarios {
  with_machine(() => {
    write_runs(runs)
    write_rows("all", placed.map(((row, _)) => row))
    var options = ""
    for number, rows in placed.group_by(((_, number)) => number) {
      write_rows("list{number}", rows.map(((row, _)) => row))
      options.add(" --killed list{number}")
    }

    for command in ["report log", "chance log ocr --age 1m --within 4m", "running log"] {
      expect run_command("{command}{options}") == run_command("{command} --killed all")
    }
  })
}
