// Tells whether a process is a converter, and how large its input is.

import io
import system { FileTime }
import unix { Metadata }
import ./interpreters
import ./process_files { Descriptor }
import ./processes { Status }
import ./records { Pid }

pub data Identity { program: Text, input_bytes: Size? }

const kernel_name_bytes = 15

// A start time is rounded down to a tick, so a file from just before it can seem to be later.
const start_error = 20ms

// Returns none if the process runs none of these programs, or if its command can't be read.
pub fn identify(status: Status, started: Moment, programs: [Text]) -> Identity? {
  words = try command_of(status.key.pid)
  for program in programs {
    if identify_as(program, status, words, started) is some(identity) { return identity }
  }

  none
}

// The same, for a log's programs, whose order on the observer's command line isn't known. If it has
// both a script and its interpreter, the script came first, or it would never have been recorded.
pub fn identify_among(status: Status, started: Moment, programs: [Text]) -> Identity? {
  words = try command_of(status.key.pid)
  program = try programs.max_by(program => position_of(program, status.name, words) else -1)
  identify_as(program, status, words, started)
}

fn command_of(pid: Pid) -> List<Text>? {
  command = io.read("/proc/{pid}/cmdline") catch _ { return none }
  if command.is_empty() { return none }  // It's a kernel thread, or is starting or ending.
  (command.strip_suffix("\0") else command).split('\0').map(system.decode_file_name)
}

fn identify_as(program: Str, status: Status, words: [Text], started: Moment) -> Identity? {
  position = try position_of(program, status.name, words)
  Identity { program, input_bytes: input_size(status.key.pid, words[position + 1..], started) }
}

fn file_name(path: Str) -> Str { path.cut_last('/').1 else path }

// Returns which word of a command names the program, if that's what the command runs. It isn't
// enough to mention it, as `man ocr` and `timeout 9 ocr` do.
fn position_of(program: Str, kernel_name: Str, words: [Text]) -> Int? {
  first = file_name(try words.first())
  if first == program { return 0 }

  // The kernel names a script after its own file, though the command begins with its interpreter.
  if kernel_name == program.first_bytes(kernel_name_bytes) {
    if words.find_where(word => file_name(word) == program) is some(position) { return position }
  }

  script = try interpreters.script_position(first, words)
  if file_name(words[script]) == program { script } else { none }
}

// The input is the largest file that the arguments name, or else the file on standard input.
fn input_size(pid: Pid, arguments: [Text], started: Moment) -> Size? {
  paths = arguments.filter_map(argument => {
    if argument.starts_with("-") { argument.cut('=').1 } else { some(argument[..]) }
  })

  // In this order, a document is found even if the converter opens it and moves meanwhile.
  found = paths.filter_map(path => process_files.find(pid, path))
  open = process_files.descriptors(pid)

  // A file that it's reading counts wherever it is, and whenever it was written.
  names = Set.of(paths.map(path => copy file_name(path)))
  being_read = open.filter(each => {
    is_named = (each.path is some(path) and names.has(file_name(path)))
      or found.any(file => file.is_same_file(each.file))
    is_named and is_only_read(each, open)
  })

  files =
    being_read.map(each => each.file) + found.filter(file => not is_output(file, open, started))
  if files.filter_map(document_size).max() is some(size) { return size }

  redirected = try process_files.standard_input(pid)
  if is_output(redirected, open, started) { none } else { document_size(redirected) }
}

fn is_only_read(descriptor: Descriptor, open: [Descriptor]) -> Bool {
  descriptor.can_read
    and not open.any(other => other.can_write and other.file.is_same_file(descriptor.file))
}

// Times alone can't tell an output that was created at the very start from a document that was
// saved just before it. But such an output is usually open to be written, or else still empty.
fn is_output(file: Metadata, open: [Descriptor], started: Moment) -> Bool {
  is_written_since(file, started)
    or open.any(each => each.can_write and not each.can_read and each.file.is_same_file(file))
}

fn document_size(file: Metadata) -> Size? {
  if file.kind is :file and file.size > 0 { Size.of(file.size) } else { none }
}

// Such a file is an output. Both times have to say so, since a client's document may be dated in
// the future, and renaming a file updates `changed`.
fn is_written_since(file: Metadata, started: Moment) -> Bool {
  min(file.modified, file.changed) > FileTime.of(started + start_error)
}
