import system { FakeDisk }
import unix { FakeProcess }

// This came from a real kernel, apart from what's filled in.
fn stat(name: Str = "ocr", state: Str = "R", threads: Int = 1, exit_code: Int = 0) -> Text {
  "2268 ({name}) {state} 2254 2254 1421 0 -1 4194304 120 0 1 0 100 20 3 4 20 0 {threads} 0 31882 "
    + "2596864 346 18446744073709551615 93841734152192 93841734170121 140735975243264 0 0 0 0 6 "
    + "0 0 0 0 17 1 0 0 0 0 0 93841734184208 93841734185472 93841802731520 140735975246359 "
    + "140735975246367 140735975246367 140735975247849 {exit_code}\n"
}

test "reads a process's status" {
  expect parse_stat(stat()) == Status {
    key: ProcessKey { pid: 2268, start_ticks: 31882 },
    name: "ocr",
    parent: 2254,
    state: :alive,
    processor: 1270ms,
    waited_for: 70ms,
  }
}

test "no name can pass for other fields" {
  name = each("a b", "x) Z 1 (y", ")", " (", "", "a\nb")
  expect parse_stat(stat(name)) is some(status) and status.name == name and status.state is :alive
}

test "a zombie shows how it ended" {
  expect parse_stat(stat(state: "Z"))?.state == :exited
  expect parse_stat(stat(state: "Z", exit_code: 3 << 8))?.state == :exited
  expect parse_stat(stat(state: "Z", exit_code: 9))?.state == :signaled
  expect parse_stat(stat(state: "Z", exit_code: 0x80 + 11))?.state == :signaled
}

test "a process is alive while it's stopped, or has any thread left" {
  expect parse_stat(stat(state: "T", exit_code: 19))?.state == :alive
  expect parse_stat(stat(state: "Z", threads: 2))?.state == :alive
}

test "a damaged status doesn't panic" (position: u16, new_byte: u8?) {
  var bytes = stat(state: "Z").into_bytes()
  index = Int(position) % bytes.size
  if new_byte is some(byte) { bytes[index] = byte } else { bytes.truncate(index) }
  _ = parse_stat(bytes)
}

test "a process that's hidden or can't be read hasn't gone"
    with Fs, Disk, FileInfo, FileControl = FakeDisk.new(), Process = FakeProcess.new() {
  Fs.files["/proc/2268/stat"] = stat().into_bytes()
  Fs.files["/proc/uptime"] = []
  Fs.files["/proc/5/stat"] = []
  Fs.files["/proc/6/stat"] = []
  Fs.denied = ["/proc/6/stat"]
  Process.live_pids = [7]

  snapshot = take_snapshot([7, 8].map(pid => ProcessKey { pid, start_ticks: 0 }))
  expect snapshot.statuses.keys() == [2268]
  expect snapshot.unreadable.keys().sorted() == [5, 6, 7]
  expect snapshot.status(ProcessKey { pid: 2268, start_ticks: 31882 }) is not none
  expect snapshot.status(ProcessKey { pid: 2268, start_ticks: 1 }) is none
}
