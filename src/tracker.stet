// Follows converters from one snapshot to the next, and turns what it sees into records.

import ./processes { Snapshot, Status, start_of }
import ./recognition { Identity }
import ./records { Ending, Pid, ProcessKey, Reading, Record }

data Followed {
  key: ProcessKey,
  identity: Identity,
  started: Moment,
  readings: List<Reading> = [],  // those of the open record, if there is one
}

pub type Tracker {
  // After a longer wait than this between snapshots, nobody knows when in it a converter ended.
  max_gap: Duration,
  previous: Duration? = none,
  followed: Map<ProcessKey, Followed> = Map(),

  // The converter that each worker descends from. A worker is never a converter itself, even if it
  // has the same name or outlives its converter.
  workers: Map<ProcessKey, ProcessKey> = Map(),
  closed: List<Record> = [],
}

pub fn Tracker.new(max_gap: Duration) -> Tracker { Tracker { max_gap } }

pub fn Tracker.followed_keys(self) -> List<ProcessKey> { @followed.keys() }

pub fn Tracker.is_too_late(self, snapshot: Snapshot) -> Bool {
  @previous is some(previous) and snapshot.finished - previous > @max_gap
}

// `identify` is only asked about processes that aren't followed yet. So a converter that turns into
// another program, as a wrapper script does, stays the same converter.
pub fn Tracker.observe(edit self, snapshot: Snapshot, identify: fn(Status, Moment) -> Identity?) {
  require @previous is none or (@previous is some(previous) and previous < snapshot.time)

  // A stall counts as leaving and coming back, for those that ended in it and those that didn't.
  if @is_too_late(snapshot) {
    for _, edit converter in @followed {
      if converter.close(:running) is some(record) { @closed.push(record) }
    }
  }

  @previous = snapshot.time
  @find_new(snapshot, identify)
  @workers.retain((key, _) => snapshot.status(key) is not none or snapshot.unreadable.has(key.pid))

  var by_workers = Map<ProcessKey, Duration>()
  for worker, owner in @workers {
    if snapshot.status(worker) is some(status) {
      by_workers.get_or_insert(owner, 0s) += status.processor
    }
  }

  for key, edit converter in @followed {
    record = converter.follow(snapshot, by_workers.get(key) else 0s) else continue
    @closed.push(record)
  }

  @followed.retain((key, _) => sighting(snapshot, key) is :alive | :unreadable)
}

fn Tracker.find_new(edit self, snapshot: Snapshot, identify: fn(Status, Moment) -> Identity?) {
  // In this order, a parent comes before its children.
  statuses = snapshot.statuses.values().sorted_by(each => (each.key.start_ticks, each.key.pid))
  for status in statuses {
    key = status.key
    if @followed.has(key) or @workers.has(key) { continue }

    if @owner_of(snapshot, status) is some(owner) {
      @workers[key] = owner
    } else if status.state is :alive and start_of(key) <= snapshot.time {
      started = snapshot.boot_time + start_of(key)
      identity = identify(status, started) else continue
      @followed[key] = Followed { key, identity, started }
    }
  }
}

fn Tracker.owner_of(self, snapshot: Snapshot, status: Status) -> ProcessKey? {
  parent = (try snapshot.statuses.get(try Pid.of(status.parent))).key
  if @followed.has(parent) { parent } else { @workers.get(parent) }
}

// Returns all that has been seen since the last call. Each open record is closed, and the next one
// begins with its last reading.
pub fn Tracker.take_records(edit self) -> List<Record> {
  for _, edit converter in @followed {
    last = converter.readings.last() else continue
    if converter.close(:running) is some(record) { @closed.push(record) }
    converter.readings.push(last)
  }

  replace(edit @closed, [])
}

type Sighting = alive | unreadable | gone | signaled

fn sighting(snapshot: Snapshot, key: ProcessKey) -> Sighting {
  if snapshot.unreadable.has(key.pid) { return :unreadable }
  match snapshot.status(key)?.state else :exited {
    :alive => :alive
    :exited => :gone
    :signaled => :signaled
  }
}

// Returns the record that this snapshot closes, if any.
fn Followed.follow(edit self, snapshot: Snapshot, by_workers: Duration) -> Record? {
  // A process that's alive, or that couldn't be looked at, is never recorded as having ended.
  claim if result is some(record) and record.ending is not :running {
    not snapshot.unreadable.has(@key.pid) and every pid, status in snapshot.statuses {
      not (pid == @key.pid and status.key == @key and status.state is :alive)
    }
  }

  // The total dips when a worker ends and nobody waits for it.
  processor = max(
    (snapshot.status(@key)?.processor else 0s) + by_workers,
    @readings.last()?.processor else 0s,
  )

  @started = snapshot.boot_time + start_of(@key)
  reading = Reading { age: snapshot.time - start_of(@key), processor }
  match sighting(snapshot, @key) {
    :alive => {
      @add(reading)
      none
    }
    :unreadable => @close(:running)
    :signaled => @close(:signaled_at(reading))
    :gone => @close(:exited(reading))
  }
}

// Keeps about one reading for each quarter by which the age grows, and always the first and latest.
fn Followed.add(edit self, reading: Reading) {
  if @readings is [.., before, last] and last.age * 4 < before.age * 5 { _ = @readings.pop() }
  @readings.push(reading)
}

fn Followed.close(edit self, ending: Ending) -> Record? {
  if @readings.is_empty() { return none }

  // allow(slow-guard): A record has few readings, and one that's out of order mustn't be saved.
  Record {
    process: @key,
    started: @started,
    program: @identity.program,
    input_bytes: @identity.input_bytes,
    readings: replace(edit @readings, []),
    ending,
  }
}
