// Keeps track of converters' descendants, and of the processor time that they use.

import ./processes { Snapshot }
import ./records { ProcessKey }

// `own` is the processor time that it had used itself when it was last seen.
data Worker { owner: ProcessKey, own: Duration = 0s }

pub type Workers {
  living: Map<ProcessKey, Worker> = Map(),

  // For each converter, the time that its ended workers were seen to use themselves.
  ended: Map<ProcessKey, Duration> = Map(),
}

pub fn Workers.new() -> Workers { Workers {} }

// Returns the converter that this process descends from, if it's a worker.
pub fn Workers.owner(self, key: ProcessKey) -> ProcessKey? { @living.get(key)?.owner }

pub fn Workers.add(edit self, key: ProcessKey, owner: ProcessKey) {
  @living[key] = Worker { owner }
}

// Returns what each converter's workers add to the processor time in its own status.
pub fn Workers.observe(edit self, snapshot: Snapshot) -> Map<ProcessKey, Duration> {
  var added = Map<ProcessKey, Duration>(), waited_for = Map<ProcessKey, Duration>()
  for key, edit worker in @living {
    if snapshot.status(key) is some(status) {
      worker.own = status.processor - status.waited_for
      added.get_or_insert(worker.owner, 0s) += status.processor
      waited_for.get_or_insert(worker.owner, 0s) += status.waited_for
    } else if has_gone(snapshot, key) {
      @ended.get_or_insert(worker.owner, 0s) += worker.own
    }
  }

  // An ended worker's time passes to its parent only if that waits for it, and /proc doesn't say
  // whether it did. So this adds just as much as the family's waits can't account for.
  for owner, ended in @ended {
    passed_on = (waited_for.get(owner) else 0s) + (snapshot.status(owner)?.waited_for else 0s)
    added.get_or_insert(owner, 0s) += max(ended - passed_on, 0s)
  }

  @living.retain((key, _) => not has_gone(snapshot, key))
  @ended.retain((owner, _) => not has_gone(snapshot, owner))
  added
}

fn has_gone(snapshot: Snapshot, key: ProcessKey) -> Bool {
  snapshot.status(key) is none and not snapshot.unreadable.has(key.pid)
}
