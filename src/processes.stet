// Takes a snapshot of the machine's processes from /proc.

import io
import unix
import ./records { Elapsed, Pid, ProcessKey }

// /proc counts in hundredths of a second, whatever rate the kernel itself ticks at.
const tick = 10ms

pub type State = alive | exited | signaled

pub data Status {
  key: ProcessKey,
  name: Text,  // the kernel's name for it, which is cut to 15 bytes
  parent: Int,
  state: State,
  processor: Elapsed,        // including the children that it has waited for
  waited_for: Elapsed = 0s,  // those children's part of it
}

// Reads /proc/PID/stat, whose fields are numbered as in proc(5).
pub fn parse_stat(stat: [u8]) -> Status? {
  // A name can have spaces and parentheses in it, so it ends at the last one.
  (pid, rest) = stat.cut_bytes(" (")
  (name, tail) = (try rest).cut_last(')')
  fields = (try tail).words().list()

  own = tick * (try count_in(fields, 14) + try count_in(fields, 15))
  waited_for = tick * (try count_in(fields, 16) + try count_in(fields, 17))

  // If the first thread ends before the others, the process shows as a zombie while it still runs.
  is_zombie = try fields.first() == "Z".bytes or try fields.first() == "X".bytes
  state: State = if not is_zombie or try count_in(fields, 20) > 1 {
    :alive
  } else if (try count_in(fields, 52)) & 0x7f != 0 {
    :signaled
  } else {
    :exited
  }

  Status {
    key: ProcessKey { pid: try Pid.of(try pid.to_int()), start_ticks: try count_in(fields, 22) },
    name: name.utf8_lossy(),
    parent: try count_in(fields, 4),
    state,
    processor: own + waited_for,
    waited_for,
  }
}

// The fields after the name begin with the third.
fn count_in(fields: [[u8]], number: Int) -> Size? {
  Size.of(try (try fields.get(number - 3)).to_int())
}

// Its times are measured from the machine's boot, as start times are, so setting the date changes
// no age.
pub data Snapshot {
  // The followed processes that it shows alive were alive at this time, and those that it shows
  // ended had ended by then. If it dated the ends any later, then after an observer's last sample
  // they would be all that was watched at their age.
  time: Duration,
  finished: Duration,  // when the last process had been read
  boot_time: Moment,
  statuses: Map<Pid, Status>,
  unreadable: Set<Pid>,  // These may well be alive.
} where time <= finished

pub fn start_of(key: ProcessKey) -> Duration { tick * key.start_ticks }

// Returns none if the process has gone, even if another has its id.
pub fn Snapshot.status(self, key: ProcessKey) -> read Status? {
  status = try @statuses.get(key.pid)
  if status.key == key { status } else { none }
}

pub fn since_boot() -> Duration {
  Duration.from_ms(Process.read_clock(:since_boot) / 1_000_000)
}

pub fn boot_id() -> Text { copy io.read_text("/proc/sys/kernel/random/boot_id").trim() }

// The processes in `followed` are looked for even if /proc doesn't list them.
pub fn take_snapshot(followed: [ProcessKey]) -> Snapshot {
  var statuses = Map<Pid, Status>(), unreadable = Set<Pid>()

  // One that's found ended may have ended after `time`. So the rest are read again, at a later
  // time, until they're all found alive. Each pass but the last leaves fewer.
  var alive = copy followed, time = since_boot()
  loop {
    count = alive.size
    for key in alive { look_at(key.pid, edit statuses, edit unreadable) }
    alive.retain(key => {
      statuses.get(key.pid) is some(status) and status.key == key and status.state is :alive
    })

    if alive.size == count { break }
    time = since_boot()
  }

  // Parents usually have lower ids. Reading them first keeps a child that's waited for meanwhile
  // from having its processor time counted twice.
  done = Set.of(followed)
  pids = io.list_names("/proc").filter_map(name => Pid.of(try name.to_int()))
  for pid in pids.sorted() {
    if statuses.get(pid) is some(status) and done.has(status.key) { continue }
    look_at(pid, edit statuses, edit unreadable)
  }

  finished = since_boot()
  Snapshot { time, finished, boot_time: Clock.now() - finished, statuses, unreadable }
}

// Replaces what was known of this process.
fn look_at(pid: Pid, edit statuses: Map<Pid, Status>, edit unreadable: Set<Pid>) {
  statuses.swap_remove(pid)
  stat = io.read("/proc/{pid}/stat") catch e {
    // /proc can be mounted so as to hide a process, so the kernel has to confirm that it's gone.
    // A process that ends during the read gives :other.
    has_gone = e.reason is :missing | :other and not Process.is_alive(pid)
    if not has_gone { unreadable.add(pid) }
    return
  }

  if parse_stat(stat) is some(status) { statuses[pid] = status } else { unreadable.add(pid) }
}
