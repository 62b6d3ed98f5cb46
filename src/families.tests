import ./processes { Status }
import ./sample_processes { process, snapshot_at }

fn find_among(statuses: [Status], candidates: [Pid]) -> Map<Pid, List<Pid>> {
  find(snapshot_at(1h, statuses), Set.of(candidates))
}

test "a descendant is a worker, even if it looks like a converter or has a lower id" {
  statuses = [
    process(1, parent: 0),
    process(3, parent: 4),
    process(4, parent: 9),
    process(8, parent: 1),
    process(9, parent: 1),
  ]
  expect find_among(statuses, [3, 8, 9]) == Map.of_pairs([(8, []), (9, [3, 4])])
}

test "a converter isn't the parent of a process that's older than it" {
  statuses = [process(7, start: 50ms, parent: 1), process(8, start: 40ms, parent: 7)]
  expect find_among(statuses, [7]) == Map.of_pairs([(7, [])])
}

test "parents that form a circle don't stop the search" {
  expect find_among(
    [process(2, parent: 3), process(3, parent: 2), process(4, parent: 1)],
    [2, 3, 4],
  ).keys() == [4]
}

// Each process is the child of an earlier one, or of none. The ids wrap round, within one tick.
data Birth { parent: u8, is_candidate: Bool }
type Births = List<Birth> where it.size <= 20

test "in any tree, each worker goes to the first converter in its line" (births: Births) {
  var statuses = List<Status>(), candidates = List<Pid>()
  var owners = Map<Int, Pid>(), expected = Map<Pid, List<Pid>>()
  for index, birth in births {
    pid = 1 + index * 7 % 23
    parent = statuses.get(Int(birth.parent) % (index + 1))?.key.pid else 0
    statuses.push(process(pid, parent: parent))
    if birth.is_candidate { candidates.push(pid) }

    if owners.get(parent) is some(owner) {
      expected[owner] = (expected[owner] + [pid]).sorted()
      owners[pid] = owner
    } else if birth.is_candidate {
      expected[pid] = []
      owners[pid] = pid
    }
  }

  expect find_among(statuses, candidates) == expected
}
