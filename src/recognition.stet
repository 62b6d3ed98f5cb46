// Tells from its command whether a process is a converter, and of which program.

import io
import system
import ./documents
import ./interpreters
import ./process_files { file_name }
import ./processes { Status }
import ./records { Pid }

pub data Identity { program: Text, input_bytes: Size? }

const kernel_name_bytes = 15

// A command such as `sh ocr` runs two programs, and this takes the one that's earlier in
// `programs`. Returns none if the process runs none of them, or if its command can't be read.
pub fn identify_in_order(status: Status, started: Moment, programs: [Text]) -> Identity? {
  words = try command_of(status.key.pid)
  for program in programs {
    if identify_as(program, status, words, started) is some(identity) { return identity }
  }

  none
}

// The same, but this takes the script, whatever the order. It's for a log's programs, whose order
// on the observer's command line isn't known. If a log has both a script and its interpreter, the
// script came first, or it would never have been recorded.
pub fn identify_script_first(status: Status, started: Moment, programs: [Text]) -> Identity? {
  words = try command_of(status.key.pid)
  program = try programs.max_by(program => position_of(program, status.name, words) else -1)
  identify_as(program, status, words, started)
}

fn command_of(pid: Pid) -> List<Text>? {
  command = io.read("/proc/{pid}/cmdline") catch _ { return none }
  if command.is_empty() { return none }  // It's a kernel thread, or is starting or ending.
  (command.strip_suffix("\0") else command).split('\0').map(system.decode_file_name)
}

fn identify_as(program: Str, status: Status, words: [Text], started: Moment) -> Identity? {
  position = try position_of(program, status.name, words)
  input_bytes = documents.input_size(status.key.pid, words[position + 1..], started)
  Identity { program, input_bytes }
}

// Returns which word of a command names the program, if that's what the command runs. It isn't
// enough to mention it, as `man ocr` and `timeout 9 ocr` do.
fn position_of(program: Str, kernel_name: Str, words: [Text]) -> Int? {
  first = file_name(try words.first())
  if first == program { return 0 }

  // The kernel names a script after its own file, though the command begins with its interpreter.
  if kernel_name == program.first_bytes(kernel_name_bytes) {
    if words.find_where(word => file_name(word) == program) is some(position) { return position }
  }

  script = try interpreters.script_position(first, words)
  if file_name(words[script]) == program { script } else { none }
}
