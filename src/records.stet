// What the observer writes down. A log is a header line, and then a line of JSON for each batch.

import json { Json }
import time

pub const header = "too-long log 1"

pub type Pid = Int where it > 0
pub type Elapsed = time.Seconds where it >= 0s

// A converter's age at one sample, and the processor time that it and its workers had used by then.
pub data Reading { age: Elapsed, processor: Elapsed }

pub fn Reading.precedes(self, later: Reading) -> Bool {
  @age < later.age and @processor <= later.processor
}

pub type Ending =
  | running               // It was alive at its last reading, and nothing more is known.
  | exited(Reading)       // It was found to have gone at this reading.
  | signaled_at(Reading)  // It was found dead of a signal at this reading.
  | signaled              // The same, in an older log that doesn't say when.

// Returns the reading that found the converter gone or dead, if the log has one.
pub fn Ending.reading(self) -> Reading? {
  match self {
    :exited(ended) | :signaled_at(ended) => ended
    :running | :signaled => none
  }
}

// Process ids are reused, but within one boot an id and a start time name just one process.
pub data ProcessKey { pid: Pid, start_ticks: Size }

// A part of one converter's life that was watched without a break. It was alive at every reading.
pub data Record {
  process: ProcessKey,
  started: Moment,  // only for matching the list of kills, since the wall clock can jump
  program: Text,
  input_bytes: Size?,
  readings: List<Reading>,
  ending: Ending,
} where is_in_order(readings, ending), "has readings that are missing or out of order"

// The age at which the converter was found ended, or else was last seen alive.
pub spec fn Record.last_age(self) -> Duration {
  @ending.reading()?.age else @readings.last()?.age else 0s
}

fn is_in_order(readings: [Reading], ending: Ending) -> Bool {
  last = readings.last() else return false
  if ending.reading() is some(ended) and not last.precedes(ended) { return false }
  every i in 1..readings.size { readings[i - 1].precedes(readings[i]) }
}

// All that was seen since the batch before. The converters that ended share a line with those that
// ran on, so a crash can't keep the first and lose the second, which would make all look quicker.
pub data Batch { boot: Text, records: List<Record> }

pub Batch is Json { is_saved = true }

pub fn Batch.line(self) -> Text { "{json.encode(self)}\n" }
pub fn Batch.from_line(line: [u8]) -> Batch { json.decode<Batch>(line) }
