// Puts one converter's life together from its records, and decides whether it completed.

import ./evidence { Stretch }
import ./kills { Kills }
import ./records { Ending, Pid, Reading, Record }

pub type Fate = completed | killed | left_running

// A record covers ages that an earlier one did, so the converter would be counted twice.
pub data Overlap { pid: Pid }

pub type Converter {
  // These come from the first record. A converter that changed groups as it aged would leave only
  // the quick ones in its first group.
  pub readonly program: Text,
  pub readonly input_bytes: Size?,
  pub readonly pid: Pid,
  pub readonly first_seen: Duration,

  // The wall clock's times between which it may have been alive.
  pub readonly earliest: Moment,
  pub readonly latest: Moment,

  // What the latest record says.
  pub readonly last_alive: Reading,
  pub readonly ending: Ending,
  pub readonly survived: List<Stretch>,
}
  claim @first_seen <= @last_alive.age
  claim if @ending.reading() is some(ended) { @last_alive.precedes(ended) }
  claim is_disjoint(@survived)
  claim every stretch in @survived {
    not stretch.completes and @first_seen <= stretch.from and stretch.to <= @last_alive.age
  }

// No age is in two of these stretches.
spec fn is_disjoint(stretches: [Stretch]) -> Bool {
  every j in 0..stretches.size {
    every i in 0..j { stretches[i].to <= stretches[j].from }
  }
}

// A record shows that its converter ran on from each of its readings to the next.
pub spec fn survived_in(record: Record) -> [Stretch] {
  readings = record.readings
  range_list(1, readings.size).map(i => Stretch {
    from: readings[i - 1].age,
    to: readings[i].age,
    processor: readings[i].processor - readings[i - 1].processor,
  })
}

// `after` has what `before` had and what these records say, and nothing else.
pub spec fn takes_in(before: Converter?, records: [Record], after: Converter?) -> Bool {
  first = records.first() else return after == before
  last = records[records.size - 1]
  converter = after else return false
  identity = if before is some(known) {
    (known.program, known.input_bytes, known.pid, known.first_seen)
  } else {
    (first.program, first.input_bytes, first.process.pid, first.readings[0].age)
  }

  (converter.program, converter.input_bytes, converter.pid, converter.first_seen) == identity
    and converter.survived
      == (before?.survived else []) + records.flat_map(record => survived_in(record))
    and converter.ending == last.ending
    and converter.last_alive == last.readings.last()
    and (if before is some(known) { converter.spans(known.earliest, known.latest) } else { true })
    and every record in records {
      converter.spans(record.started, record.started + record.last_age())
    }
}

spec fn Converter.spans(self, from: Moment, to: Moment) -> Bool {
  @earliest <= from and to <= @latest
}

pub fn Converter.new(record: Record) -> Converter {
  claim takes_in(none, [record], result)

  var converter = Converter {
    program: record.program,
    input_bytes: record.input_bytes,
    pid: record.process.pid,
    first_seen: record.readings[0].age,
    earliest: record.started,
    latest: record.started,
    last_alive: record.readings[0],
    ending: :running,
    survived: [],
  }

  converter.add(record) catch _ { panic("a record doesn't start before its own first reading") }
  converter
}

// If the record starts after the one before it ended, the ages in between weren't watched.
pub fn Converter.add(edit self, record: Record) {
  claim fails == (record.readings[0].age < old @last_alive.age)
  claim if succeeds { takes_in(old self, [record], self) } else { self == old self }

  if record.readings[0].age < @last_alive.age { fail Overlap { pid: @pid } }
  @last_alive = record.readings[0]
  for at, reading in record.readings[1..] {
    invariant @survived == old @survived + survived_in(record)[..at]

    @survived.push(between(@last_alive, reading, completes: false))
    @last_alive = reading
  }

  @ending = record.ending
  last_age = record.ending.reading()?.age else @last_alive.age
  @earliest = min(@earliest, record.started)
  @latest = max(@latest, record.started + last_age)
}

fn between(earlier: Reading, later: Reading, completes: Bool) -> Stretch {
  Stretch {
    from: earlier.age,
    to: later.age,
    completes,
    processor: later.processor - earlier.processor,
  }
}

pub fn Converter.fate(self, kills: Kills) -> Fate {
  claim (result is :completed)
    == (@ending is :exited(_) and not kills.includes(@pid, @earliest, @latest))

  if kills.includes(@pid, @earliest, @latest) { return :killed }
  match @ending {
    :running => :left_running
    :signaled_at(_) | :signaled => :killed
    :exited(_) => :completed
  }
}

// What `stretches` returns, for claims about many converters.
pub spec fn Converter.life(self, kills: Kills) -> [Stretch] {
  ended = @ending.reading() else return @survived
  last = Stretch {
    from: @last_alive.age,
    to: ended.age,
    completes: @ending is :exited(_) and not kills.includes(@pid, @earliest, @latest),
    processor: ended.processor - @last_alive.processor,
  }

  @survived + [last]
}

// A converter counts up to the sample that found it gone or dead, whether it completed or was
// killed. Any other counts only up to the last sample that found it alive.
pub fn Converter.stretches(self, kills: Kills) -> List<Stretch> {
  claim result == @life(kills)

  // It counts at most once at any age.
  claim is_disjoint(result)

  // It completes once if it was found to have gone and isn't listed, and otherwise never.
  claim result.count(stretch => stretch.completes)
    == if @ending is :exited(_) and not kills.includes(@pid, @earliest, @latest) { 1 } else { 0 }

  // One that's still running, or whose id is listed for a time in its life, never completes.
  claim if @ending is :running { not result.any(stretch => stretch.completes) }
  claim every kill in kills.by_pid.get(@pid) else [] {
    if kill.time is none or (kill.time is some(time) and @earliest <= time <= @latest) {
      not result.any(stretch => stretch.completes)
    }
  }

  // Only the stretch that ends where it was found gone or dead goes past its last sample alive.
  claim every stretch in result {
    @first_seen <= stretch.from
      and (stretch.to <= @last_alive.age
        or (@ending is :exited(ended) | :signaled_at(ended) and stretch.to == ended.age))
  }

  claim if @ending is :exited(ended) | :signaled_at(ended) {
    result.last() is some(last)
      and last.from == @last_alive.age
      and last.to == ended.age
      and last.processor == ended.processor - @last_alive.processor
  }

  ended = @ending.reading() else return @survived
  @survived + [between(@last_alive, ended, completes: @fate(kills) is :completed)]
}

// Listing a converter changes neither the ages at which it counts nor the processor time it used.
// If the killed ones stopped counting sooner, the completions beside them would look like the rule.
pub proof fn listing_keeps_the_watch(converter: Converter, kills: Kills, other_kills: Kills) {
  spec one = converter.stretches(kills)
  spec other = converter.stretches(other_kills)
  claim one.size == other.size
  claim every i in 0..one.size {
    one[i].from == other[i].from
      and one[i].to == other[i].to
      and one[i].processor == other[i].processor
  }
}

// Taking in records one at a time comes to the same as taking them in together.
pub proof fn takes_in_one_more(
  before: Converter?,
  records: [Record],
  middle: Converter?,
  record: Record,
  after: Converter?,
) {
  require takes_in(before, records, middle), takes_in(middle, [record], after)
  claim takes_in(before, records + [record], after)
}
