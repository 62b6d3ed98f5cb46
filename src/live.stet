// Finds the converters that are running now, and the group of each.

import ./families
import ./groups { History, SizeClass, size_class }
import ./processes { Snapshot, Status, start_of }
import ./recognition { Identity }
import ./records { Pid }

pub data Live {
  pid: Pid,
  program: Text,
  size: SizeClass?,  // none if it has no group
  age: Duration,
  processor: Duration,  // including its workers'
  workers: List<Pid>,   // the live ones, in rising order
}

// Looks at the machine's processes. `programs` has all of the log's, since a worker can only be
// told by its converter.
pub fn look(history: History, programs: [Text]) -> List<Live> {
  boot = processes.boot_id()
  snapshot = processes.take_snapshot([])

  var recognized = Map<Pid, Identity>()
  for pid, status in snapshot.statuses {
    if history.converter(boot, status.key) is not none { continue }
    started = snapshot.boot_time + start_of(status.key)
    recognized[pid] = recognition.identify_among(status, started, programs) else continue
  }

  find(snapshot, history, boot, recognized)
}

data Kind { program: Text, size: SizeClass? }

fn kind_of(status: Status, history: History, boot: Text, recognized: Identity?) -> Kind? {
  if history.converter(boot, status.key) is some(logged) {
    return Kind { program: logged.program, size: size_class(logged.input_bytes) }
  }

  // If its size can't be told, it may still have had a document, which was moved or is hidden.
  identity = try recognized
  Kind { program: identity.program, size: identity.input_bytes.map(bytes => size_class(bytes)) }
}

// `recognized` has the processes whose commands are a converter's. Returns the oldest first, with
// ties by lower id.
fn find(
  snapshot: Snapshot,
  history: History,
  boot: Text,
  recognized: Map<Pid, Identity>,
) -> List<Live> {
  var kinds = Map<Pid, Kind>()
  for pid, status in snapshot.statuses {
    if status.state is not :alive or start_of(status.key) > snapshot.time { continue }
    kinds[pid] = kind_of(status, history, boot, recognized.get(pid)) else continue
  }

  var found = List<Live>()
  for pid, descendants in families.find(snapshot, Set.of(kinds.keys())) {
    found.push(describe(snapshot, pid, kinds[pid], descendants))
  }

  found.sort_by(converter => (-converter.age.micros(), converter.pid))
  found
}

fn describe(snapshot: Snapshot, pid: Pid, kind: Kind, descendants: [Pid]) -> Live {
  status = snapshot.statuses[pid]

  // A zombie's time hasn't passed to its parent yet.
  var processor: Duration = status.processor
  for worker in descendants { processor += snapshot.statuses[worker].processor }

  Live {
    pid,
    program: kind.program,
    size: kind.size,
    age: snapshot.time - start_of(status.key),
    processor,
    workers: descendants.filter(worker => snapshot.statuses[worker].state is :alive),
  }
}
