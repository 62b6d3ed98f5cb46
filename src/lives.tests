// These tests draw converters' lives, and follow them from the log's records to the estimates.

import ./curves { chance_of_completing }
import ./groups { Group, History }
import ./kills { Kill, Kills }
import ./records { Batch, Ending, ProcessKey, Reading, Record }

// With so few ages, kills and completions often share an interval.
type Seconds = Int where 0 <= it <= 4
type End = left_running | exited | signaled | undated_signal

// It keeps one core busy. If a sample finds it ended, that's `delay` + 1 after the last one before.
data Life { first_seen: Seconds, seen_for: Seconds, delay: Seconds, end: End, is_listed: Bool }

fn Life.last_alive(self) -> Int { @first_seen + @seen_for }
fn Life.found_ended(self) -> Int { @last_alive() + @delay + 1 }

fn reading(seconds: Int) -> Reading { Reading { age: seconds * 1s, processor: seconds * 1s } }

fn Life.record(self, pid: Int) -> Record {
  ending: Ending = match @end {
    :left_running => :running
    :exited => :exited(reading(@found_ended()))
    :signaled => :signaled_at(reading(@found_ended()))
    :undated_signal => :signaled
  }

  ages: List<Int> = if @seen_for == 0 { [@first_seen] } else { [@first_seen, @last_alive()] }
  Record {
    process: ProcessKey { pid, start_ticks: 0 },
    started: Moment.epoch(),
    program: "ocr",
    input_bytes: none,
    readings: ages.map(reading),
    ending,
  }
}

fn group_of(lives: [Life]) -> Group? {
  var records = List<Record>(), listed = List<Kill>()
  for index, life in lives {
    records.push(life.record(index + 1))
    if life.is_listed { listed.push(Kill { pid: index + 1, time: none }) }
  }

  var history = History.new()
  history.add(Batch { boot: "b", records })
  var groups = history.groups(Kills.of(listed))
  groups.pop()
}

test "a converter counts until it's found ended, and completes there unless it was killed" (
  lives: List<Life>,
) {
  evidence = (group_of(lives) else return).evidence
  var processor = 0s
  for age in 0..=14 {
    watched = lives.filter(life => {
      life.first_seen < age <= match life.end {
        :exited | :signaled => life.found_ended()
        :left_running | :undated_signal => life.last_alive()
      }
    })

    expect evidence.watched_at(age * 1s) == watched.size
    expect evidence.completed_at(age * 1s) == lives.count(
      life => life.end is :exited and not life.is_listed and life.found_ended() == age
    )
    processor += watched.size * 1s
  }

  expect evidence.stretches.sum(stretch => stretch.processor.ms()) == processor.ms()
}

test "listing a converter changes no count of the watched, and raises no chance of completing" (
  others: List<Life>,
  life: Life,
) {
  before = (group_of(others + [Life { ..life, is_listed: false }]) else panic("no group")).evidence
  after = (group_of(others + [Life { ..life, is_listed: true }]) else panic("no group")).evidence
  for age in 0..=14 {
    expect after.watched_at(age * 1s) == before.watched_at(age * 1s)
    for soon in 1..=14 {
      listed = chance_of_completing(after, age * 1s, soon * 1s) else continue
      expect chance_of_completing(before, age * 1s, soon * 1s) is some(unlisted)
        and listed <= unlisted
    }
  }
}
