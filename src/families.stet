// Tells converters from their workers in a single snapshot.

import ./processes { Snapshot }
import ./records { Pid }

// A parent that started after its child is another process, which was given the id between the two
// reads.
fn parent_of(snapshot: Snapshot, pid: Pid) -> Pid? {
  child = try snapshot.statuses.get(pid)
  parent = try Pid.of(child.parent)
  started = (try snapshot.statuses.get(parent)).key.start_ticks
  if started <= child.key.start_ticks { parent } else { none }
}

// Returns the furthest candidate among this process and its ancestors.
fn head_of(snapshot: Snapshot, candidates: Set<Pid>, pid: Pid) -> Pid? {
  var head: Pid? = none, ancestor = pid
  for _ in 0..snapshot.statuses.size {
    if candidates.has(ancestor) { head = ancestor }
    ancestor = parent_of(snapshot, ancestor) else return head
  }

  none  // A snapshot isn't of one instant, so its parents could form a circle.
}

// The candidates are the processes that look like converters. Returns those that descend from no
// other, each with all its descendants in rising order.
pub fn find(snapshot: Snapshot, candidates: Set<Pid>) -> Map<Pid, List<Pid>> {
  var families = Map<Pid, List<Pid>>()
  for pid in snapshot.statuses.keys().sorted() {
    head = head_of(snapshot, candidates, pid) else continue
    edit descendants = families.get_or_insert(head, [])
    if pid != head { descendants.push(pid) }
  }

  families
}
