// Tells converters from their workers in a single snapshot.

import ./processes { Snapshot }
import ./records { Pid }

// A parent that started after its child is another process, which was given the id between the two
// reads.
fn parent_of(snapshot: Snapshot, pid: Pid) -> Pid? {
  child = try snapshot.statuses.get(pid)
  parent = try Pid.of(child.parent)
  started = (try snapshot.statuses.get(parent)).key.start_ticks
  if started <= child.key.start_ticks { parent } else { none }
}

// The process that's this many generations above `pid`.
spec fn ancestor_of(snapshot: Snapshot, pid: Pid, generations: Int) -> Pid? {
  decreases generations

  if generations <= 0 { return pid }
  child = try snapshot.statuses.get(try ancestor_of(snapshot, pid, generations - 1))
  id = try Pid.of(child.parent)
  parent = try snapshot.statuses.get(id)
  if parent.key.start_ticks > child.key.start_ticks { none } else { id }
}

pub spec fn descends(snapshot: Snapshot, pid: Pid, ancestor: Pid) -> Bool {
  any generations: Int {
    generations > 0 and ancestor_of(snapshot, pid, generations) == ancestor
  }
}

proof fn generations_add_up(snapshot: Snapshot, pid: Pid, first: Int, second: Int) {
  require first >= 0, second >= 0
  claim match ancestor_of(snapshot, pid, first) {
    some(middle) =>
      ancestor_of(snapshot, pid, first + second) == ancestor_of(snapshot, middle, second)
    none => ancestor_of(snapshot, pid, first + second) is none
  }

  if second > 0 { generations_add_up(snapshot, pid, first, second - 1) }
}

// It's a candidate, and descends from none.
pub spec fn is_head(snapshot: Snapshot, candidates: Set<Pid>, pid: Pid) -> Bool {
  candidates.has(pid) and every generations: Int {
    if generations > 0 and ancestor_of(snapshot, pid, generations) is some(ancestor) {
      not candidates.has(ancestor)
    }
  }
}

// The last candidate in a line of ancestors is a head.
proof fn line_ends(
  snapshot: Snapshot,
  candidates: Set<Pid>,
  pid: Pid,
  head: Pid,
  at: Int,
  end: Int,
) {
  require 0 <= at < end, ancestor_of(snapshot, pid, end) is none
  require ancestor_of(snapshot, pid, at) == head, candidates.has(head)
  require every later in at + 1..end {
    ancestor_of(snapshot, pid, later) is some(other) and not candidates.has(other)
  }

  claim is_head(snapshot, candidates, head)

  prove every generations: Int {
    if generations > 0 and ancestor_of(snapshot, head, generations) is some(ancestor) {
      not candidates.has(ancestor)
    }
  } by {
    if generations > 0 {
      generations_add_up(snapshot, pid, at, generations)
      if at + generations >= end {
        generations_add_up(snapshot, pid, end, at + generations - end)
      }
    }
  }
}

// Returns the furthest candidate among this process and its ancestors.
fn head_of(snapshot: Snapshot, candidates: Set<Pid>, pid: Pid) -> Pid? {
  claim if result is some(head) {
    is_head(snapshot, candidates, head) and (head == pid or descends(snapshot, pid, head))
  }

  var head: Pid? = none, ancestor = pid
  spec var found_at = 0
  for generation in 0..snapshot.statuses.size {
    invariant ancestor_of(snapshot, pid, generation) == ancestor
    invariant if head is some(found) {
      0 <= found_at < generation
        and ancestor_of(snapshot, pid, found_at) == found
        and candidates.has(found)
        and every later in found_at + 1..generation {
          ancestor_of(snapshot, pid, later) is some(other) and not candidates.has(other)
        }
    }

    if candidates.has(ancestor) {
      head = ancestor
      spec found_at = generation
    }

    ancestor = parent_of(snapshot, ancestor) else {
      proof if head is some(found) {
        line_ends(snapshot, candidates, pid, found, found_at, generation + 1)
      }

      return head
    }
  }

  none  // A snapshot isn't of one instant, so its parents could form a circle.
}

pub spec fn is_rising(pids: [Pid]) -> Bool {
  every j in 0..pids.size {
    every i in 0..j { pids[i] < pids[j] }
  }
}

// The candidates are the processes that look like converters. Returns those that descend from no
// other, each with all its descendants in rising order.
pub fn find(snapshot: Snapshot, candidates: Set<Pid>) -> Map<Pid, List<Pid>> {
  claim every head, descendants in result {
    is_head(snapshot, candidates, head)
      and (every pid in descendants { descends(snapshot, pid, head) and not result.has(pid) })
      and is_rising(descendants)
  }

  // No process is in two families.
  claim every head, descendants in result {
    every other, others in result {
      other == head or every pid in descendants { not others.has(pid) }
    }
  }

  var families = Map<Pid, List<Pid>>()
  pids = snapshot.statuses.keys().sorted()
  for at, pid in pids {
    invariant every head, descendants in families {
      is_head(snapshot, candidates, head)
        and (every each in descendants {
          descends(snapshot, each, head) and each != head and pids[..at].has(each)
        })
        and is_rising(descendants)
    }

    invariant every head, descendants in families {
      every other, others in families {
        other == head or every each in descendants { not others.has(each) }
      }
    }

    prove every each in pids[..at] { each < pid }
    head = head_of(snapshot, candidates, pid) else continue
    edit descendants = families.get_or_insert(head, [])
    if pid != head { descendants.push(pid) }
  }

  families
}
