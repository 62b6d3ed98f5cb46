// The command line, and the messages and exit codes.

import cli
import io
import settings
import system
import unix
import ./curves { Chance, certain }
import ./groups { Group }
import ./history { History }
import ./kill_lists { InvalidList }
import ./log_file { LogError }
import ./misfits
import ./processes
import ./report
import ./running
import ./sizes { size_class }
import ./timeouts { Policy }
import ./watch

// Watches document converters, and works out how long to wait before giving up on one.
type Command =
  | watch(log: cli.File, programs: Programs, WatchOptions)  // sample converters, and add to a log
  | report(log: cli.File, ReportOptions)  // print survival curves and recommend timeouts
  | chance(log: cli.File, program: Program, ChanceOptions)  // print the chance of completing soon
  // show which converters are running now, and which are overdue
  | running(log: cli.File, programs: List<Program>, ReportOptions, RunningOptions)

Command is cli.Cli

data WatchOptions {
  interval: Interval = 1s,  // the time between samples
  length: Period?,          // stop after this long, and not just at a signal
}

WatchOptions is cli.Cli { interval as "--every TIME", length as "--for TIME" }

data ReportOptions {
  killed: List<cli.File>,    // a CSV of killed converters, with the columns pid and time
  within: Period = 1m,       // what counts as completing soon
  max_loss: Percent = 1.0,   // the share of documents whose completions a timeout may lose
  max_stuck: Percent = 5.0,  // the share that may be assumed never to complete
  at_least: Floor?,          // use this in place of any shorter timeout, such as 90s
}

ReportOptions is cli.Cli {
  killed as "--killed FILE"
  max_loss as "--max-loss PERCENT"
  max_stuck as "--max-stuck PERCENT"
  at_least as "--at-least TIME"
}

data ChanceOptions {
  age: Period,             // how long the converter has been running
  size: InputSize?,        // the size of its input, such as 2.5MB (every size by default)
  within: Period = 1m,     // what counts as completing soon
  killed: List<cli.File>,  // a CSV of killed converters, with the columns pid and time
}

ChanceOptions is cli.Cli { size as "--size SIZE", killed as "--killed FILE" }

data RunningOptions {
  overdue: Bool,  // print only the process ids of each overdue converter and its workers
}

data InputSize { bytes: Size }

InputSize is Shown, FromText {
  misfit = "must be a size, such as 2.5MB"

  fn text(self) -> Text { "{@bytes}" }

  fn read(text: Str) -> InputSize? {
    InputSize { bytes: try Size.of(try settings.SizeBase.decimal.parse_size(text)) }
  }
}

type Program = Text where not it.is_empty() and not it.contains("/"), "has to be a name, not a path"
type Programs = List<Program> where it.size > 0
type Interval = Duration where it >= 10ms, "has to be 10ms or more, which is as fine as /proc gets"
type Period = Duration where it > 0s, "has to be longer than 0s"

type Floor = Duration
  where it >= 1s and it == it.round_down(1s), "has to be a whole number of seconds, 1s or more"

type Percent = F64 where 0.0 <= it <= 100.0, "has to be from 0 to 100"

// A failure that has been put into words for the user.
data Stop { message: Text }

fn warn(message: Str) { Log.line("too-long: {system.unquoted_line(message)}") }

fn chance_of(percent: Percent) -> Chance {
  (percent * F64(certain / 100)).round().to_int(0, certain) else panic("a percentage is in range")
}

fn explain(log: cli.File, problem: LogError) -> Stop {
  Stop {
    message: match problem {
      :not_a_log => "{log.text()} isn't a log that too-long wrote"
      :in_use => "another observer is writing to {log.text()}"
      :overlap(line_number, pid) =>
        "{log.text()}, line {line_number}: process {pid} is repeated or out of order"
    },
  }
}

// The ways in which a listed kill can fail to fit just one converter.
table Misfit | converters: Str {
  unmatched  | "no converter"
  ambiguous  | "more than one converter"
}

// A kill never applies to several converters without a warning, in any command.
claim before groups.of(history, listed) {
  if misfits.has_ambiguous(history, listed) { warn_of_kills(:ambiguous, _) returned _ }
}

fn warn_of_kills(misfit: Misfit, count: Size) {
  claim Log.line called

  warn("{misfit.converters} in the log fits {count.with_noun("listed kill", "listed kills")}")
}

fn load_history(log: cli.File) -> History {
  log_file.load(log.path(), line_number => {
    warn("{log.text()}, line {line_number}: skipped, as it's incomplete or damaged")
  }) catch LogError(problem) {
    fail explain(log, problem)
  }
}

// The lists are read after the log, so that they have the kill of any converter that the log says
// has gone.
fn load_groups(history: History, killed: [cli.File]) -> List<Group> {
  listed = kill_lists.load(killed) catch InvalidList(list) {
    fail Stop { message: "{list.name}: {list.reason}" }
  }

  counts = misfits.count(history, listed)
  if counts.unmatched > 0 { warn_of_kills(:unmatched, counts.unmatched) }
  if counts.ambiguous > 0 { warn_of_kills(:ambiguous, counts.ambiguous) }

  groups.of(history, listed)
}

const nothing_seen = "No converters have been seen.\n"

fn ReportOptions.policy(self) -> Policy {
  Policy {
    max_loss: chance_of(@max_loss),
    max_stuck: chance_of(@max_stuck),
    floor: @at_least else 0s,
  }
}

fn no_runs(log: cli.File, kind: Str) -> Stop {
  Stop { message: "{log.text()} has no runs of {kind}" }
}

fn print_report(log: cli.File, options: ReportOptions) {
  groups = load_groups(load_history(log), options.killed)
  if groups.is_empty() { return io.write_stdout(nothing_seen) }

  policy = options.policy()
  io.write_stdout(groups.map(group => report.describe(group, policy, options.within)).join("\n\n"))
}

fn print_chance(log: cli.File, program: Program, options: ChanceOptions) {
  wanted = options.size.map(size => size_class(size.bytes))
  var lines = ""
  for group in load_groups(load_history(log), options.killed) {
    if group.program == program and (wanted is none or wanted == group.size) {
      lines.add(report.describe_chance(group, options.age, options.within))
    }
  }

  if lines.is_empty() {
    inputs = wanted.map(size => " with {size.label}") else ""
    fail no_runs(log, "{program}{inputs}")
  }

  io.write_stdout(lines)
}

fn print_running(log: cli.File, named: [Text], options: ReportOptions, only_overdue: Bool) {
  // It signals no process and changes no file.
  claim never uses ProcessControl
  claim never uses programs
  claim never uses files except [files.read]

  // The processes are looked at after the log and the lists have been read.
  claim before processes.take_snapshot(_) { load_history returned _ and kill_lists.load returned _ }

  history = load_history(log)
  groups = load_groups(history, options.killed)
  for program in named {
    if not groups.any(group => group.program == program) { fail no_runs(log, program) }
  }

  policy = options.policy()
  io.write_stdout(
    if only_overdue {
      running.list_overdue(history, groups, named, policy)
    } else if groups.is_empty() {
      nothing_seen
    } else {
      running.describe(history, groups, named, policy, options.within)
    }
  )
}

fn run_watch(log: cli.File, programs: Programs, options: WatchOptions) {
  var writer = log_file.Writer.open(log.path()) catch LogError(problem) {
    fail explain(log, problem)
  }

  watch.run(edit writer, programs, options.interval, options.length else forever)
}

fn run(command: Command) {
  match command {
    :watch(log, programs, options) => run_watch(log, programs, options)
    :report(log, options) => print_report(log, options)
    :chance(log, program, options) => print_chance(log, program, options)
    :running(log, programs, options, output) =>
      print_running(log, programs, options, output.overdue)
  }
}

fn main() -> u8 {
  command = cli.read<Command>("too-long") catch e { return cli.report(e) }
  run(command) catch failure {
    match failure {
      Stop(stop) => warn(stop.message)
      io.Error(e) => warn(e.unquoted())
    }

    return 1
  }

  0
}
