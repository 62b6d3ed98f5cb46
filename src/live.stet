// Finds the converters that are running now, and the group of each.

import ./families
import ./history { History }
import ./processes { Snapshot, Status, start_of }
import ./recognition { Identity }
import ./records { Pid }
import ./sizes { SizeClass, size_class }

pub data Live {
  pid: Pid,
  program: Text,
  size: SizeClass?,  // none if it has no group
  age: Duration,
  processor: Duration,  // including its workers'
  workers: List<Pid>,   // the live ones, in rising order
}

// Looks at the machine's processes. `programs` has all of the log's, since a worker can only be
// told by its converter.
pub fn look(history: History, programs: [Text]) -> List<Live> {
  boot = processes.boot_id()
  snapshot = processes.take_snapshot([])

  var recognized = Map<Pid, Identity>()
  for pid, status in snapshot.statuses {
    if history.converter(boot, status.key) is not none { continue }
    started = snapshot.boot_time + start_of(status.key)
    recognized[pid] = recognition.identify_script_first(status, started, programs) else continue
  }

  find(snapshot, history, boot, recognized)
}

data Kind { program: Text, size: SizeClass? }

fn kind_of(status: Status, history: History, boot: Text, recognized: Identity?) -> Kind? {
  if history.converter(boot, status.key) is some(logged) {
    return Kind { program: logged.program, size: size_class(logged.input_bytes) }
  }

  // If its size can't be told, it may still have had a document, which was moved or is hidden.
  identity = try recognized
  Kind { program: identity.program, size: identity.input_bytes.map(bytes => size_class(bytes)) }
}

// It's a live process, which either is the very one in the log or has a converter's command.
spec fn is_known(
  converter: Live,
  snapshot: Snapshot,
  history: History,
  boot: Text,
  recognized: Map<Pid, Identity>,
) -> Bool {
  status = snapshot.statuses.get(converter.pid) else return false
  if status.state is not :alive { return false }
  if converter.age != snapshot.time - start_of(status.key) { return false }
  if history.find(boot, status.key) is some(logged) {
    return converter.program == logged.program and converter.size == size_class(logged.input_bytes)
  }

  identity = recognized.get(converter.pid) else return false
  converter.program == identity.program and match identity.input_bytes {
    some(bytes) => converter.size == size_class(bytes)
    none => converter.size is none
  }
}

// Each of its workers is alive, descends from it, and is named once.
spec fn has_own_workers(converter: Live, snapshot: Snapshot) -> Bool {
  families.is_rising(converter.workers) and every pid in converter.workers {
    pid != converter.pid
      and snapshot.statuses.get(pid)?.state == :alive
      and families.descends(snapshot, pid, converter.pid)
  }
}

spec fn Live.includes(self, pid: Pid) -> Bool { pid == @pid or @workers.has(pid) }

// `recognized` has the processes whose commands are a converter's. Returns the oldest first, with
// ties by lower id.
fn find(
  snapshot: Snapshot,
  history: History,
  boot: Text,
  recognized: Map<Pid, Identity>,
) -> List<Live> {
  claim every converter in result { is_known(converter, snapshot, history, boot, recognized) }

  claim every converter in result { has_own_workers(converter, snapshot) }

  // No process is in two converters.
  claim every pid: Pid { result.count(converter => converter.includes(pid)) <= 1 }

  var kinds = Map<Pid, Kind>()
  for pid, status in snapshot.statuses {
    invariant every each, kind in kinds {
      snapshot.statuses.get(each) is some(seen)
        and seen.state is :alive
        and kind_of(seen, history, boot, recognized.get(each)) == kind
    }

    if status.state is not :alive or start_of(status.key) > snapshot.time { continue }
    kinds[pid] = kind_of(status, history, boot, recognized.get(pid)) else continue
  }

  var found = List<Live>()
  by_head = families.find(snapshot, Set.of(kinds.keys()))
  for pid, descendants in by_head {
    invariant every each in found { is_known(each, snapshot, history, boot, recognized) }
    invariant every each in found { has_own_workers(each, snapshot) }
    invariant every each in found {
      not _rest.has(each.pid)
        and by_head.get(each.pid) is some(all)
        and every worker in each.workers { all.has(worker) }
    }

    invariant every other: Pid { found.count(each => each.includes(other)) <= 1 }

    found.push(describe(snapshot, pid, kinds[pid], descendants))
  }

  found.sort_by(converter => (-converter.age.micros(), converter.pid))
  found
}

fn describe(snapshot: Snapshot, pid: Pid, kind: Kind, descendants: [Pid]) -> Live {
  claim result.pid == pid and result.program == kind.program and result.size == kind.size
  claim snapshot.statuses.get(pid) is some(seen)
    and result.age == snapshot.time - start_of(seen.key)
  claim result.workers
    == descendants.filter(worker => snapshot.statuses.get(worker)?.state == :alive)

  status = snapshot.statuses[pid]

  // A zombie's time hasn't passed to its parent yet.
  var processor: Duration = status.processor
  for worker in descendants { processor += snapshot.statuses[worker].processor }

  Live {
    pid,
    program: kind.program,
    size: kind.size,
    age: snapshot.time - start_of(status.key),
    processor,
    workers: descendants.filter(worker => snapshot.statuses[worker].state is :alive),
  }
}
