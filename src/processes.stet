// Takes a snapshot of the machine's processes from /proc.

import io
import unix
import ./records { Elapsed, Pid, ProcessKey }

// /proc counts in hundredths of a second, whatever rate the kernel itself ticks at.
const tick = 10ms

pub type State = alive | exited | signaled

pub data Status {
  key: ProcessKey,
  name: Text,  // the kernel's name for it, which is cut to 15 bytes
  parent: Int,
  state: State,
  processor: Elapsed,  // including the children that it has waited for
}

// Reads /proc/PID/stat, whose fields are numbered as in proc(5).
pub fn parse_stat(stat: [u8]) -> Status? {
  // A name can have spaces and parentheses in it, so it ends at the last one.
  (pid, rest) = stat.cut_bytes(" (")
  (name, tail) = (try rest).cut_last(')')
  fields = (try tail).words().list()

  var processor = 0s
  for number in 14..=17 { processor += tick * try count_in(fields, number) }

  // If the first thread ends before the others, the process shows as a zombie while it still runs.
  is_zombie = try fields.first() == "Z".bytes or try fields.first() == "X".bytes
  state: State = if not is_zombie or try count_in(fields, 20) > 1 {
    :alive
  } else if (try count_in(fields, 52)) & 0x7f != 0 {
    :signaled
  } else {
    :exited
  }

  Status {
    key: ProcessKey { pid: try Pid.of(try pid.to_int()), start_ticks: try count_in(fields, 22) },
    name: name.utf8_lossy(),
    parent: try count_in(fields, 4),
    state,
    processor,
  }
}

// The fields after the name begin with the third.
fn count_in(fields: [[u8]], number: Int) -> Size? {
  Size.of(try (try fields.get(number - 3)).to_int())
}

// Its times are measured from the machine's boot, as start times are, so setting the date changes
// no age.
pub data Snapshot {
  began: Duration,     // What it shows alive was alive until this time at least.
  finished: Duration,  // What it doesn't show had gone by this time.
  boot_time: Moment,
  statuses: Map<Pid, Status>,
  unreadable: Set<Pid>,  // These may well be alive.
} where began <= finished

pub fn start_of(key: ProcessKey) -> Duration { tick * key.start_ticks }

// Returns none if the process has gone, even if another has its id.
pub fn Snapshot.status(self, key: ProcessKey) -> read Status? {
  status = try @statuses.get(key.pid)
  if status.key == key { status } else { none }
}

pub fn since_boot() -> Duration {
  Duration.from_ms(Process.read_clock(:since_boot) / 1_000_000)
}

pub fn boot_id() -> Text { copy io.read_text("/proc/sys/kernel/random/boot_id").trim() }

// The processes in `expected` are looked for even if /proc doesn't list them.
pub fn take_snapshot(expected: [Pid]) -> Snapshot {
  began = since_boot()
  boot_time = Clock.now() - began

  // Parents usually have lower ids. Reading them first keeps a child that's waited for meanwhile
  // from having its processor time counted twice.
  var pids = io.list_names("/proc").filter_map(name => Pid.of(try name.to_int())) + expected
  pids.sort()
  pids.dedup()

  var statuses = Map<Pid, Status>(), unreadable = Set<Pid>()
  for pid in pids {
    stat = io.read("/proc/{pid}/stat") catch e {
      // /proc can be mounted so as to hide a process, so the kernel has to confirm that it's gone.
      // A process that ends during the read gives :other.
      has_gone = e.reason is :missing | :other and not Process.is_alive(pid)
      if not has_gone { unreadable.add(pid) }
      continue
    }

    if parse_stat(stat) is some(status) { statuses[pid] = status } else { unreadable.add(pid) }
  }

  Snapshot { began, finished: since_boot(), boot_time, statuses, unreadable }
}
