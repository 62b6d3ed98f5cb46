import ./processes { Status }
import ./records { ProcessKey }

fn process(pid: Int, parent: Int, start_ticks: Size = 0) -> Status {
  Status { key: ProcessKey { pid, start_ticks }, name: "x", parent, state: :alive, processor: 0s }
}

fn find_among(statuses: [Status], candidates: [Pid]) -> Map<Pid, List<Pid>> {
  snapshot = Snapshot {
    time: 1h,
    finished: 1h,
    boot_time: Moment.epoch(),
    statuses: Map.of(statuses, status => (status.key.pid, status)),
    unreadable: Set(),
  }

  find(snapshot, Set.of(candidates))
}

test "a descendant is a worker, even if it looks like a converter or has a lower id" {
  statuses = [process(1, 0), process(3, 4), process(4, 9), process(8, 1), process(9, 1)]
  expect find_among(statuses, [3, 8, 9]) == Map.of_pairs([(8, []), (9, [3, 4])])
}

test "a converter isn't the parent of a process that's older than it" {
  statuses = [process(7, 1, start_ticks: 5), process(8, 7, start_ticks: 4)]
  expect find_among(statuses, [7]) == Map.of_pairs([(7, [])])
}

test "parents that form a circle don't stop the search" {
  expect find_among([process(2, 3), process(3, 2), process(4, 1)], [2, 3, 4]).keys() == [4]
}

// Each process is the child of an earlier one, or of none. The ids wrap round, within one tick.
data Birth { parent: u8, is_candidate: Bool }
type Births = List<Birth> where it.size <= 20

test "in any tree, each worker goes to the first converter in its line" (births: Births) {
  var statuses = List<Status>(), candidates = List<Pid>()
  var owners = Map<Int, Pid>(), expected = Map<Pid, List<Pid>>()
  for index, birth in births {
    pid = 1 + index * 7 % 23
    parent = statuses.get(Int(birth.parent) % (index + 1))?.key.pid else 0
    statuses.push(process(pid, parent))
    if birth.is_candidate { candidates.push(pid) }

    if owners.get(parent) is some(owner) {
      expected[owner] = (expected[owner] + [pid]).sorted()
      owners[pid] = owner
    } else if birth.is_candidate {
      expected[pid] = []
      owners[pid] = pid
    }
  }

  expect find_among(statuses, candidates) == expected
}
