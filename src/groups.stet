// Gathers a log's converters into groups, by program and input size.

part kill_proofs

import ./converters { Converter }
import ./curves { chance_of_completing }
import ./evidence { Evidence, Stretch }
import ./history { History }
import ./kills { Kill, Kills }
import ./sizes { SizeClass, size_class }

pub data Counts { completed: Size = 0, killed: Size = 0, left_running: Size = 0 }

pub fn Counts.total(self) -> Int { @completed + @killed + @left_running }

// The program and the size that a group's converters have in common.
pub type GroupKey = (Text, SizeClass)

fn key_of(converter: Converter) -> GroupKey {
  (copy converter.program, size_class(converter.input_bytes))
}

pub data Group {
  program: Text,
  size: SizeClass,
  counts: Counts,
  evidence: Evidence,

  // The greatest age at which any was seen alive. The stretches don't say: one can end where its
  // converter was found gone, and a converter that was seen just once may have none.
  oldest_alive: Duration,
}

pub fn Group.key(self) -> GroupKey {
  claim result == (@program, @size)  // Other claims know a group by its key.

  (copy @program, @size)
}

pub spec fn belongs(converter: Converter, key: GroupKey) -> Bool {
  (program, size) = key
  converter.program == program and size_class(converter.input_bytes) == size
}

pub spec fn members(converters: [Converter], key: GroupKey) -> [Converter] {
  converters.filter(converter => belongs(converter, key))
}

// These are the counts, the stretches and the oldest age of just these converters.
pub spec fn sums_up(
  converters: [Converter],
  kills: Kills,
  counts: Counts,
  stretches: [Stretch],
  oldest_alive: Duration,
) -> Bool {
  stretches == converters.flat_map(converter => converter.life(kills))
    and counts.completed == converters.count(converter => converter.fate(kills) is :completed)
    and counts.killed == converters.count(converter => converter.fate(kills) is :killed)
    and counts.left_running == converters.count(converter => converter.fate(kills) is :left_running)
    and (every converter in converters { converter.last_alive.age <= oldest_alive })
    and any converter in converters { converter.last_alive.age == oldest_alive }
}

data Gathered {
  counts: Counts = Counts {},
  stretches: List<Stretch> = [],
  oldest_alive: Duration = 0s,
}

type Gathering = Map<GroupKey, Gathered>

spec fn has_gathered(gathered: Gathering, converters: [Converter], kills: Kills) -> Bool {
  opaque
  (every converter in converters { gathered.has(key_of(converter)) })
    and every key, group in gathered {
      sums_up(members(converters, key), kills, group.counts, group.stretches, group.oldest_alive)
    }
}

fn gather(
  edit gathered: Gathering,
  converter: Converter,
  kills: Kills,
  done: ProofOnly<List<Converter>>,
) {
  proved require has_gathered(gathered, done, kills)
  claim has_gathered(gathered, done + [converter], kills)

  key = key_of(converter)
  spec others = members(done, key)
  prove gathered.has(key) or others.is_empty()
  prove members(done + [converter], key) == others + [converter]
  prove every other, _ in gathered {
    other == key or members(done + [converter], other) == members(done, other)
  }

  gathered.get_or_insert(key, Gathered {}).add(converter, kills, proof_only(others))
}

fn Gathered.add(edit self, converter: Converter, kills: Kills, others: ProofOnly<List<Converter>>) {
  proved require (others.is_empty() and self == Gathered {})
    or sums_up(others, kills, @counts, @stretches, @oldest_alive)
  claim sums_up(others + [converter], kills, @counts, @stretches, @oldest_alive)

  match converter.fate(kills) {
    :completed => @counts.completed += 1
    :killed => @counts.killed += 1
    :left_running => @counts.left_running += 1
  }

  @stretches.append(converter.stretches(kills))
  @oldest_alive = max(@oldest_alive, converter.last_alive.age)
}

// Returns the groups in order of program, and then of size.
pub fn of(history: History, kills: Kills) -> List<Group> {
  // Each converter is in just one group.
  claim every converter in history.converters() {
    result.count(group => belongs(converter, group.key())) == 1
  }

  // A group has all that was watched of its converters, and nothing else.
  claim every group in result {
    sums_up(
      members(history.converters(), group.key()),
      kills,
      group.counts,
      group.evidence.stretches,
      group.oldest_alive,
    )
  }

  var gathered = Gathering()
  spec var done: [Converter] = []
  for _, known in history.by_boot {
    invariant has_gathered(gathered, done, kills)
    invariant done == history.by_boot.values()[..history.by_boot.size - _rest.size()]
      .flat_map(each => each.values())

    spec earlier = done
    for _, converter in known {
      invariant done == earlier + known.values()[..known.size - _rest.size()]

      gather(edit gathered, converter, kills, proof_only(done))
      spec done = done + [converter]
    }
  }

  var groups = List<Group>()
  spec all = gathered
  prove has_gathered(all, history.converters(), kills)
  for (program, size), group in take gathered {
    invariant every each in groups {
      sums_up(
        members(history.converters(), each.key()),
        kills,
        each.counts,
        each.evidence.stretches,
        each.oldest_alive,
      )
    }

    invariant every i, each in groups { each.key() == all.key_at(i) }

    Gathered { counts, stretches, oldest_alive } = take group
    groups.push(Group { program, size, counts, evidence: Evidence.new(stretches), oldest_alive })
  }

  prove every converter in history.converters() {
    groups.count(group => belongs(converter, group.key())) == 1
  } by {
    spec key = key_of(converter)
    prove all.has(key)
    if all.position(key) is some(at) {
      prove every i, each in groups { belongs(converter, each.key()) == (i == at) }
    }
  }

  groups.sort_by(group => (group.program[..], Int(group.size)))
  groups
}
