// A simulated machine, on which tests run the real main. Its /proc is made of ordinary files.

import server/scenarios { CommandResult, run_command, write_file }
import ./main
import ./records { Record }
import ./sample_logs { log_of, nine, vanished }

pub const current_boot = "current"

pub fn with_machine(scene: fn()) {
  files = [("/proc/sys/kernel/random/boot_id", "{current_boot}\n".bytes)]
  scenarios.run(main.main, autostart: false, files: files, scene)
}

// Writes the file "log".
pub fn write_log(take records: List<Record>) { write_file("log", log_of(records)) }

// Writes the list "killed".
pub fn write_kills(pids: [Int], time: Moment = nine + 1m) {
  write_file("killed", "pid,time\n" + pids.map(pid => "{pid},{time}\n").join(""))
}

// Ninety-five converters take 40s, and five vanish at an hour because they were killed.
pub fn write_hundred() {
  write_log(List.filled_by(100, at => vanished(at + 1, 1s, if at < 95 { 39s } else { 1h })))
  write_kills([96, 97, 98, 99, 100], nine + 1h)
}

// Asks about ocr in "log", and leaves the usual group's title out of the answer.
pub fn ask_chance(arguments: Str) -> Text {
  run_command("chance log ocr {arguments}").stdout.replace("ocr, inputs of 1 MB to 10 MB: ", "")
}

pub fn refusal(message: Str) -> CommandResult {
  CommandResult { exit_code: 1, stderr: "too-long: {message}\n" }
}
