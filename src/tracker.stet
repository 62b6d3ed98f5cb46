// Follows converters from one snapshot to the next, and turns what it sees into records.

import ./processes { Snapshot, Status, start_of }
import ./recognition { Identity }
import ./records { Ending, Pid, ProcessKey, Reading, Record }
import ./workers { Workers }

data Followed {
  key: ProcessKey,
  identity: Identity,
  started: Moment,
  readings: List<Reading> = [],  // those of the open record, if there is one
}

pub type Tracker {
  // After a longer wait than this between snapshots, nobody knows when in it a converter ended.
  max_gap: Duration,
  previous: Duration? = none,
  followed: Map<ProcessKey, Followed> = Map(),

  // A worker is never a converter itself, even if it has the same name or outlives its converter.
  workers: Workers = Workers.new(),
  closed: List<Record> = [],
}
  claim every key, converter in @followed { converter.key == key }

  // Every open record reaches the latest sample, and no closed one goes beyond it.
  claim every key, converter in @followed {
    if converter.readings.last() is some(last) {
      @previous is some(latest) and last.age == latest - start_of(key)
    }
  }

  claim every record in @closed {
    @previous is some(latest) and record.last_age() <= latest - start_of(record.process)
  }

spec fn has_record(records: [Record], converter: Followed, until: Duration) -> Bool {
  any record in records {
    record.process == converter.key
      and record.readings == converter.readings
      and record.last_age() == until - start_of(converter.key)
  }
}

// If the converter had an open record, that's either still open, or was closed at `time`.
spec fn has_carried_on(
  before: Followed,
  followed: Map<ProcessKey, Followed>,
  closed: [Record],
  time: Duration,
) -> Bool {
  first = before.readings.first() else return true
  has_record(closed, before, until: time)
    or (followed.get(before.key) is some(after) and after.readings.first() == first)
}

pub fn Tracker.new(max_gap: Duration) -> Tracker { Tracker { max_gap } }

pub fn Tracker.followed_keys(self) -> List<ProcessKey> { @followed.keys() }

pub fn Tracker.is_too_late(self, snapshot: Snapshot) -> Bool {
  @previous is some(previous) and snapshot.finished - previous > @max_gap
}

// `identify` is only asked about processes that aren't followed yet. So a converter that turns into
// another program, as a wrapper script does, stays the same converter.
pub fn Tracker.observe(edit self, snapshot: Snapshot, identify: fn(Status, Moment) -> Identity?) {
  require @previous is none or (@previous is some(previous) and previous < snapshot.time)

  claim @previous == snapshot.time and (old @closed).is_prefix_of(@closed)

  // The time since the sample before counts for every converter that was being watched and could
  // be read, up to the same instant, whether it ended or ran on.
  claim every key, before in old @followed {
    if not (old self).is_too_late(snapshot) and not snapshot.unreadable.has(key.pid) {
      has_carried_on(before, @followed, @closed, snapshot.time)
    }
  }

  // After a stall it counts for none: no converter ends in it, and those that ran on start afresh.
  claim if (old self).is_too_late(snapshot) {
    (every record in @closed[old @closed.size..] { record.ending is :running })
      and every _, after in @followed { after.readings.size <= 1 }
  }

  // A process that's alive, or that couldn't be looked at, is never recorded as having ended.
  claim every record in @closed[old @closed.size..] {
    record.ending is :running or not may_be_alive(snapshot, record.process)
  }

  // A stall counts as leaving and coming back, for those that ended in it and those that didn't.
  if @is_too_late(snapshot) { @close_all() }

  @find_new(snapshot, identify)
  by_workers = @workers.observe(snapshot)
  @follow_all(snapshot, by_workers)
}

fn Tracker.close_all(edit self) {
  claim (old @closed).is_prefix_of(@closed)
  claim every record in @closed[old @closed.size..] { record.ending is :running }
  claim every _, converter in @followed { converter.readings.is_empty() }

  for _, edit converter in @followed {
    if converter.close(:running) is some(record) { @closed.push(record) }
  }
}

fn Tracker.follow_all(edit self, snapshot: Snapshot, by_workers: Map<ProcessKey, Duration>) {
  proved require @previous is none or (@previous is some(previous) and previous < snapshot.time)
  claim @previous == snapshot.time and (old @closed).is_prefix_of(@closed)
  claim every key, before in old @followed {
    snapshot.unreadable.has(key.pid) or has_carried_on(before, @followed, @closed, snapshot.time)
  }

  claim if every _, before in old @followed { before.readings.is_empty() } {
    @closed == old @closed and every _, after in @followed { after.readings.size <= 1 }
  }

  claim every record in @closed[old @closed.size..] {
    record.ending is :running or not may_be_alive(snapshot, record.process)
  }

  for key, edit converter in @followed {
    invariant every other, before in old @followed {
      @followed.get(other) is some(after)
        and if _rest.has(other) {
          after == before
        } else {
          after.key == other
            and after.readings.size <= before.readings.size + 1
            and (after.readings.is_empty()
              or (after.readings.last()?.age == snapshot.time - start_of(other)
                and sighting(snapshot, other) is :alive))
            and (snapshot.unreadable.has(other.pid)
              or has_carried_on(before, @followed, @closed, snapshot.time))
        }
    }

    record = converter.follow(snapshot, by_workers.get(key) else 0s) else continue
    @closed.push(record)
  }

  @followed.retain((key, _) => sighting(snapshot, key) is :alive | :unreadable)
  @previous = snapshot.time
}

fn Tracker.find_new(edit self, snapshot: Snapshot, identify: fn(Status, Moment) -> Identity?) {
  claim @closed == old @closed and @previous == old @previous
  claim every key, before in old @followed { @followed.get(key) == before }
  claim every key, after in @followed { (old @followed).has(key) or after.readings.is_empty() }

  // In this order, a parent comes before its children.
  statuses = snapshot.statuses.values().sorted_by(each => (each.key.start_ticks, each.key.pid))
  for status in statuses {
    key = status.key
    if @followed.has(key) or @workers.owner(key) is not none { continue }

    if @owner_of(snapshot, status) is some(owner) {
      @workers.add(key, owner)
    } else if status.state is :alive and start_of(key) <= snapshot.time {
      started = snapshot.boot_time + start_of(key)
      identity = identify(status, started) else continue
      @followed[key] = Followed { key, identity, started }
    }
  }
}

fn Tracker.owner_of(self, snapshot: Snapshot, status: Status) -> ProcessKey? {
  parent = (try snapshot.statuses.get(try Pid.of(status.parent))).key
  if @followed.has(parent) { parent } else { @workers.owner(parent) }
}

// Returns all that has been seen since the last call. Each open record is closed, and the next one
// begins with its last reading.
pub fn Tracker.take_records(edit self) -> List<Record> {
  // Whenever the observer stops, it ends no converter. It hands over those that had ended, and
  // with them every one that ran on, as far as the latest sample, which no record goes beyond.
  claim (old @closed).is_prefix_of(result) and @closed.is_empty()
  claim every record in result[old @closed.size..] { record.ending is :running }
  claim every _, converter in old @followed {
    converter.readings.is_empty()
      or (@previous is some(latest) and has_record(result, converter, until: latest))
  }

  claim every record in result {
    @previous is some(latest) and record.last_age() <= latest - start_of(record.process)
  }

  // If it carries on, it leaves no gap and covers no age twice.
  claim every key, before in old @followed {
    @followed.get(key) is some(after) and after.readings == before.readings.last_items(1)
  }

  for _, edit converter in @followed {
    last = converter.readings.last() else continue
    if converter.close(:running) is some(record) { @closed.push(record) }
    converter.readings.push(last)
  }

  replace(edit @closed, [])
}

type Sighting = alive | unreadable | gone | signaled

fn sighting(snapshot: Snapshot, key: ProcessKey) -> Sighting {
  if snapshot.unreadable.has(key.pid) { return :unreadable }
  match snapshot.status(key)?.state else :exited {
    :alive => :alive
    :exited => :gone
    :signaled => :signaled
  }
}

spec fn may_be_alive(snapshot: Snapshot, key: ProcessKey) -> Bool {
  snapshot.unreadable.has(key.pid) or any pid, status in snapshot.statuses {
    pid == key.pid and status.key == key and status.state is :alive
  }
}

// Returns the record that this snapshot closes, if any.
fn Followed.follow(edit self, snapshot: Snapshot, by_workers: Duration) -> Record? {
  // A process that's alive, or that couldn't be looked at, is never recorded as having ended.
  claim if result is some(record) and record.ending is not :running {
    not may_be_alive(snapshot, @key)
  }

  claim @key == old @key
  claim if sighting(snapshot, @key) is :alive {
    result is none
      and @readings.last()?.age == snapshot.time - start_of(@key)
      and @readings.size <= old @readings.size + 1
      and (old @readings.is_empty() or @readings.first() == old @readings.first())
  } else {
    @readings.is_empty() and (result is none) == old @readings.is_empty()
  }

  claim if result is some(record) {
    record.process == @key
      and record.readings == old @readings
      and if snapshot.unreadable.has(@key.pid) {
        record.ending is :running
      } else {
        record.last_age() == snapshot.time - start_of(@key)
      }
  }

  // The total can dip, as it does when the converter has gone or a worker can't be read.
  processor = max(
    (snapshot.status(@key)?.processor else 0s) + by_workers,
    @readings.last()?.processor else 0s,
  )

  @started = snapshot.boot_time + start_of(@key)
  reading = Reading { age: snapshot.time - start_of(@key), processor }
  match sighting(snapshot, @key) {
    :alive => {
      @add(reading)
      none
    }
    :unreadable => @close(:running)
    :signaled => @close(:signaled_at(reading))
    :gone => @close(:exited(reading))
  }
}

// Keeps about one reading for each quarter by which the age grows, and always the first and latest.
fn Followed.add(edit self, reading: Reading) {
  if @readings is [.., before, last] and last.age * 4 < before.age * 5 { _ = @readings.pop() }
  @readings.push(reading)
}

fn Followed.close(edit self, ending: Ending) -> Record? {
  if @readings.is_empty() { return none }

  // allow(slow-guard): A record has few readings, and one that's out of order mustn't be saved.
  Record {
    process: @key,
    started: @started,
    program: @identity.program,
    input_bytes: @identity.input_bytes,
    readings: replace(edit @readings, []),
    ending,
  }
}
