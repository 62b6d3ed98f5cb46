// A fake disk can't show how a file is open, so test/document_*.py try that on real processes.

import file_details
import io
import system { FakeDisk }
import ./recognition { Identity }
import ./sample_processes { process }

with Fs, Disk, FileInfo, FileControl = FakeDisk.new()

fn identify_command(command: Str) -> Identity? {
  Fs.files["/proc/7/cmdline"] = command.replace(" ", "\0").into_bytes()
  status = process(7, "x")
  recognition.identify_in_order(status, FileTime.from_nanos(Fs.time).moment() + 1s, ["pdf", "ocr"])
}

test "the input is the largest file among the arguments, or else standard input" {
  for (path, size) in [("cwd/ocr", 900), ("cwd/a.ini", 10), ("cwd/in", 200), ("root/d/in", 300)] {
    Fs.files["/proc/7/{path}"] = List.filled(size, u8(0))
  }

  expect identify_command("sh ocr -c a.ini in out ")
    == Identity { program: "ocr", input_bytes: 200 }
  expect identify_command("ocr --from=/d/in ")?.input_bytes == 300
  expect identify_command("ocr missing /d  ") == Identity { program: "ocr", input_bytes: none }

  Fs.files["/proc/7/fd/0"] = List.filled(500, u8(0))
  expect identify_command("ocr ")?.input_bytes == 500
  expect identify_command("ocr in ")?.input_bytes == 200
  expect identify_command("") is none and identify_command("cat in ") is none
}

test "an output that's created at the very start isn't the input" {
  Fs.files["/proc/7/cwd/out"] = []
  Fs.files["/proc/7/fd/0"] = List.filled(500, u8(0))
  expect identify_command("ocr -o out")?.input_bytes == 500
}

test "a descriptor that's named is the converter's, and not the observer's" {
  Fs.files["/proc/7/fd/3"] = List.filled(500, u8(0))
  Fs.files["/proc/self/fd/3"] = List.filled(900, u8(0))
  Fs.files["/proc/7/root/proc/self/fd/3"] = List.filled(900, u8(0))
  io.make_folders("/proc/7/root/dev")
  file_details.make_symlink("/proc/self/fd", "/proc/7/root/dev/fd")
  expect identify_command("ocr /dev/fd/3")?.input_bytes == 500
}

test "a file is an output only if it was written after the converter started" {
  Fs.files["in"] = []
  file = file_details.metadata("in", follow: true) else panic("it was just made")
  (before, after) = (FileTime.from_seconds(99), FileTime.from_seconds(101))
  started = Moment.from_seconds(100)
  expect is_written_since(Metadata { ..file, modified: after, changed: after }, started)
  expect not is_written_since(Metadata { ..file, modified: before, changed: after }, started)
  expect not is_written_since(Metadata { ..file, modified: after, changed: before }, started)
}
