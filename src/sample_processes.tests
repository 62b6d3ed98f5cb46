// Processes and snapshots for tests.

import ./processes { Snapshot, State, Status }
import ./records { Pid, ProcessKey }

// `start` is measured from the machine's boot.
pub fn process(
  pid: Int,
  name: Str = "ocr",
  start: Duration = 0s,
  parent: Int = 1,
  state: State = :alive,
  processor: Duration = 0s,
) -> Status {
  Status { key: ProcessKey { pid, start_ticks: ticks(start) }, name, parent, state, processor }
}

pub fn snapshot_at(time: Duration, statuses: [Status], unreadable: [Pid] = []) -> Snapshot {
  Snapshot {
    time,
    finished: time,
    boot_time: Moment.epoch(),
    statuses: Map.of(statuses, status => (status.key.pid, status)),
    unreadable: Set.of(unreadable),
  }
}

// Returns what /proc/PID/stat would hold. One that died of a signal died of SIGKILL.
pub fn stat_text(status: Status) -> Text {
  state = if status.state is :alive { "S" } else { "Z" }
  times = "{ticks(status.processor - status.waited_for)} 0 {ticks(status.waited_for)} 0"
  signal = if status.state is :signaled { 9 } else { 0 }
  "{status.key.pid} ({status.name}) {state} {status.parent}{" 0".repeat(9)} {times} 0 0 0 0 "
    + "{status.key.start_ticks}{" 0".repeat(29)} {signal}\n"
}

fn ticks(time: Duration) -> Int { time.ms() / 10 }
