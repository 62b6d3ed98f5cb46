// Gathers a log's converters into groups, by program and input size.

import ./converters { Converter }
import ./evidence { Evidence, Stretch }
import ./kills { Kill, Kills }
import ./records { Batch, ProcessKey }

pub table SizeClass | label: Str {
  tiny              | "inputs under 100 kB"
  small             | "inputs of 100 kB to 1 MB"
  medium            | "inputs of 1 MB to 10 MB"
  large             | "inputs of 10 MB to 100 MB"
  huge              | "inputs of 100 MB or more"
  unknown           | "inputs of unknown size"
}

pub fn size_class(input_bytes: Size?) -> SizeClass {
  match input_bytes else return :unknown {
    0..100_000 => :tiny
    100_000..1_000_000 => :small
    1_000_000..10_000_000 => :medium
    10_000_000..100_000_000 => :large
    else => :huge
  }
}

pub data Counts { completed: Size = 0, killed: Size = 0, left_running: Size = 0 }

pub fn Counts.total(self) -> Int { @completed + @killed + @left_running }

pub data Group {
  program: Text,
  size: SizeClass,
  counts: Counts,
  evidence: Evidence,

  // The greatest age at which any was seen alive. The stretches don't say: one can end where its
  // converter was found gone, and a converter that was seen just once may have none.
  oldest_alive: Duration,
}

data Gathered {
  counts: Counts = Counts {},
  stretches: List<Stretch> = [],
  oldest_alive: Duration = 0s,
}

// Every converter in a log.
pub type History { by_boot: Map<Text, Map<ProcessKey, Converter>> }

pub fn History.new() -> History { History { by_boot: Map() } }

pub fn History.add(edit self, batch: Batch) {
  edit known = @by_boot.get_or_insert(batch.boot, Map())
  for record in batch.records {
    if edit known.get(record.process) is some(converter) {
      converter.add(record)
    } else {
      known[record.process] = Converter.new(record)
    }
  }
}

spec fn History.has_seen_alive(self, program: Text, size: SizeClass, age: Duration) -> Bool {
  any _, known in @by_boot {
    any _, converter in known {
      converter.program == program
        and size_class(converter.input_bytes) == size
        and converter.last_alive.age >= age
    }
  }
}

// Returns the groups in order of program, and then of size.
pub fn History.groups(self, kills: Kills) -> List<Group> {
  claim every group in result {
    @has_seen_alive(group.program, group.size, group.oldest_alive)
  }

  var gathered = Map<(Text, SizeClass), Gathered>()
  for _, known in @by_boot {
    invariant every key, group in gathered { @has_seen_alive(key.0, key.1, group.oldest_alive) }

    for _, converter in known {
      key = (copy converter.program, size_class(converter.input_bytes))
      edit group = gathered.get_or_insert(key, Gathered {})
      match converter.fate(kills) {
        :completed => group.counts.completed += 1
        :killed => group.counts.killed += 1
        :left_running => group.counts.left_running += 1
      }

      group.stretches.append(converter.stretches(kills))
      group.oldest_alive = max(group.oldest_alive, converter.last_alive.age)
    }
  }

  var groups = List<Group>()
  for (program, size), group in take gathered {
    Gathered { counts, stretches, oldest_alive } = take group
    groups.push(Group { program, size, counts, evidence: Evidence.new(stretches), oldest_alive })
  }

  groups.sort_by(group => (group.program[..], Int(group.size)))
  groups
}

// Counts the kills that fit no converter. If there are many, the list's times are probably wrong.
pub fn History.count_unmatched(self, kills: Kills) -> Size {
  var unmatched = copy kills.by_pid
  for _, known in @by_boot {
    for _, converter in known {
      edit listed = unmatched.get(converter.pid) else continue
      listed.retain(kill => not kill.could_be_between(converter.earliest, converter.latest))
    }
  }

  unmatched.values().sum(listed => listed.size)
}
