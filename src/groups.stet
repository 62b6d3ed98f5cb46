// Gathers a log's converters into groups, by program and input size.

part kill_proofs

import ./converters { Converter, takes_in }
import ./curves { chance_of_completing }
import ./evidence { Evidence, Stretch }
import ./kills { Kill, Kills }
import ./records { Batch, Pid, ProcessKey }
import ./sizes { SizeClass, size_class }

pub data Counts { completed: Size = 0, killed: Size = 0, left_running: Size = 0 }

pub fn Counts.total(self) -> Int { @completed + @killed + @left_running }

pub data Group {
  program: Text,
  size: SizeClass,
  counts: Counts,
  evidence: Evidence,

  // The greatest age at which any was seen alive. The stretches don't say: one can end where its
  // converter was found gone, and a converter that was seen just once may have none.
  oldest_alive: Duration,
}

data Gathered {
  counts: Counts = Counts {},
  stretches: List<Stretch> = [],
  oldest_alive: Duration = 0s,
}

// Every converter in a log.
pub type History { by_boot: Map<Text, Map<ProcessKey, Converter>> }

pub fn History.new() -> History { History { by_boot: Map() } }

pub spec fn History.find(self, boot: Text, key: ProcessKey) -> Converter? {
  (try @by_boot.get(boot)).get(key)
}

pub fn History.converter(self, boot: Text, key: ProcessKey) -> read Converter? {
  (try @by_boot.get(boot)).get(key)
}

pub fn History.add(edit self, batch: Batch) {
  // Each record goes to the converter with its boot and its process, and to no other.
  claim if succeeds {
    every key: ProcessKey {
      own = batch.records.filter(record => record.process == key)
      takes_in((old self).find(batch.boot, key), own, @find(batch.boot, key))
    }
  }

  claim every boot: Text {
    boot == batch.boot or identical(@by_boot.get(boot), (old @by_boot).get(boot))
  }

  edit known = @by_boot.get_or_insert(batch.boot, Map())
  for at, record in batch.records {
    invariant every key: ProcessKey {
      takes_in(
        (old self).find(batch.boot, key),
        batch.records[..at].filter(each => each.process == key),
        known.get(key),
      )
    }

    spec before = known.get(record.process)
    if edit known.get(record.process) is some(converter) {
      converter.add(record)
    } else {
      known[record.process] = Converter.new(record)
    }

    proof converters.takes_in_one_more(
      (old self).find(batch.boot, record.process),
      batch.records[..at].filter(each => each.process == record.process),
      before,
      record,
      known.get(record.process),
    )
  }
}

pub spec fn History.converters(self) -> [Converter] {
  @by_boot.values().flat_map(known => known.values())
}

pub spec fn belongs(converter: Converter, program: Text, size: SizeClass) -> Bool {
  converter.program == program and size_class(converter.input_bytes) == size
}

pub spec fn members(converters: [Converter], program: Text, size: SizeClass) -> [Converter] {
  converters.filter(converter => belongs(converter, program, size))
}

// These are the counts, the stretches and the oldest age of just these converters.
pub spec fn sums_up(
  converters: [Converter],
  kills: Kills,
  counts: Counts,
  stretches: [Stretch],
  oldest_alive: Duration,
) -> Bool {
  stretches == converters.flat_map(converter => converter.life(kills))
    and counts.completed == converters.count(converter => converter.fate(kills) is :completed)
    and counts.killed == converters.count(converter => converter.fate(kills) is :killed)
    and counts.left_running == converters.count(converter => converter.fate(kills) is :left_running)
    and (every converter in converters { converter.last_alive.age <= oldest_alive })
    and any converter in converters { converter.last_alive.age == oldest_alive }
}

type Gathering = Map<(Text, SizeClass), Gathered>

spec fn has_gathered(gathered: Gathering, converters: [Converter], kills: Kills) -> Bool {
  opaque
  (every converter in converters {
    gathered.has((converter.program, size_class(converter.input_bytes)))
  })
    and every key, group in gathered {
      sums_up(
        members(converters, key.0, key.1),
        kills,
        group.counts,
        group.stretches,
        group.oldest_alive,
      )
    }
}

fn gather(
  edit gathered: Gathering,
  converter: Converter,
  kills: Kills,
  done: ProofOnly<List<Converter>>,
) {
  proved require has_gathered(gathered, done, kills)
  claim has_gathered(gathered, done + [converter], kills)

  key = (copy converter.program, size_class(converter.input_bytes))
  spec others = members(done, key.0, key.1)
  prove gathered.has(key) or others.is_empty()
  prove members(done + [converter], key.0, key.1) == others + [converter]
  prove every other, _ in gathered {
    other == key or members(done + [converter], other.0, other.1) == members(done, other.0, other.1)
  }

  gathered.get_or_insert(key, Gathered {}).add(converter, kills, proof_only(others))
}

fn Gathered.add(edit self, converter: Converter, kills: Kills, others: ProofOnly<List<Converter>>) {
  proved require (others.is_empty() and self == Gathered {})
    or sums_up(others, kills, @counts, @stretches, @oldest_alive)
  claim sums_up(others + [converter], kills, @counts, @stretches, @oldest_alive)

  match converter.fate(kills) {
    :completed => @counts.completed += 1
    :killed => @counts.killed += 1
    :left_running => @counts.left_running += 1
  }

  @stretches.append(converter.stretches(kills))
  @oldest_alive = max(@oldest_alive, converter.last_alive.age)
}

// Returns the groups in order of program, and then of size.
pub fn History.groups(self, kills: Kills) -> List<Group> {
  // Each converter is in just one group.
  claim every converter in @converters() {
    result.count(group => belongs(converter, group.program, group.size)) == 1
  }

  // A group has all that was watched of its converters, and nothing else.
  claim every group in result {
    sums_up(
      members(@converters(), group.program, group.size),
      kills,
      group.counts,
      group.evidence.stretches,
      group.oldest_alive,
    )
  }

  var gathered = Gathering()
  spec var done: [Converter] = []
  for _, known in @by_boot {
    invariant has_gathered(gathered, done, kills)
    invariant done
      == @by_boot.values()[..@by_boot.size - _rest.size()].flat_map(each => each.values())

    spec earlier = done
    for _, converter in known {
      invariant done == earlier + known.values()[..known.size - _rest.size()]

      gather(edit gathered, converter, kills, proof_only(done))
      spec done = done + [converter]
    }
  }

  var groups = List<Group>()
  spec all = gathered
  prove has_gathered(all, @converters(), kills)
  for (program, size), group in take gathered {
    invariant every each in groups {
      sums_up(
        members(@converters(), each.program, each.size),
        kills,
        each.counts,
        each.evidence.stretches,
        each.oldest_alive,
      )
    }

    invariant every i, each in groups { (each.program, each.size) == all.key_at(i) }

    Gathered { counts, stretches, oldest_alive } = take group
    groups.push(Group { program, size, counts, evidence: Evidence.new(stretches), oldest_alive })
  }

  prove every converter in @converters() {
    groups.count(group => belongs(converter, group.program, group.size)) == 1
  } by {
    spec key = (converter.program, size_class(converter.input_bytes))
    prove all.has(key)
    if all.position(key) is some(at) {
      prove every i, each in groups { belongs(converter, each.program, each.size) == (i == at) }
    }
  }

  groups.sort_by(group => (group.program[..], Int(group.size)))
  groups
}

// How many rows of a list don't fit just one converter.
pub data Misfits {
  unmatched: Size = 0,  // These fit none. If there are many, the list's times are probably wrong.
  ambiguous: Size = 0,  // These fit several, so they may take away real completions.
}

// The wall clock's times between which one converter may have been alive.
data Span { earliest: Moment, latest: Moment }

fn Span.fits(self, kill: Kill) -> Bool { kill.could_be_between(@earliest, @latest) }

spec fn spans_of(converters: [Converter], pid: Pid) -> [Span] {
  converters
    .filter(converter => converter.pid == pid)
    .map(converter => Span { earliest: converter.earliest, latest: converter.latest })
}

// Returns a span for each converter whose process id is listed.
fn History.spans_by_pid(self, kills: Kills) -> Map<Pid, List<Span>> {
  claim every pid, _ in kills.by_pid { (result.get(pid) else []) == spans_of(@converters(), pid) }

  var spans = Map<Pid, List<Span>>()
  spec var done: [Converter] = []
  for _, known in @by_boot {
    invariant every pid, _ in kills.by_pid { (spans.get(pid) else []) == spans_of(done, pid) }
    invariant done
      == @by_boot.values()[..@by_boot.size - _rest.size()].flat_map(each => each.values())

    spec earlier = done
    for _, converter in known {
      invariant done == earlier + known.values()[..known.size - _rest.size()]

      spec done = done + [converter]
      if not kills.by_pid.has(converter.pid) { continue }
      span = Span { earliest: converter.earliest, latest: converter.latest }
      spans.get_or_insert(converter.pid, []).push(span)
    }
  }

  spans
}

spec fn History.count_fitting(self, pid: Pid, kill: Kill) -> Int {
  @converters().count(each => each.pid == pid and kill.could_be_between(each.earliest, each.latest))
}

pub spec fn History.has_ambiguous(self, kills: Kills) -> Bool {
  any pid, listed in kills.by_pid {
    any kill in listed { @count_fitting(pid, kill) > 1 }
  }
}

pub fn History.count_misfits(self, kills: Kills) -> Misfits {
  claim (result.ambiguous > 0) == @has_ambiguous(kills)

  spans_by_pid = @spans_by_pid(kills)
  var misfits = Misfits {}
  for pid, listed in kills.by_pid {
    spans = spans_by_pid.get(pid) else []
    spec had_one = misfits.ambiguous > 0
    for at, kill in listed {
      invariant (misfits.ambiguous > 0)
        == (had_one or any row in listed[..at] { @count_fitting(pid, row) > 1 })

      prove spans.count(span => span.fits(kill)) == @count_fitting(pid, kill)
      first = spans.find_where(span => span.fits(kill))
      if first is none {
        misfits.unmatched += 1
      } else if first != spans.find_last_where(span => span.fits(kill)) {
        misfits.ambiguous += 1
      }
    }
  }

  misfits
}
