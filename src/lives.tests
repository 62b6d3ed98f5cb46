// These tests draw converters' lives, and follow them from the log's records to the estimates.

import ./curves { certain, chance_of_completing }
import ./groups { Group }
import ./history { History }
import ./kills { Kill, Kills }
import ./records { Batch, Ending, Record }
import ./report
import ./sample_logs { busy_at, seen }
import ./timeouts { Policy }

// With so few ages, kills and completions often share an interval.
type Seconds = Int where 0 <= it <= 4
type End = left_running | exited | signaled | undated_signal

// It keeps one core busy. If a sample finds it ended, that's `delay` + 1 after the last one before.
data Life { first_seen: Seconds, seen_for: Seconds, delay: Seconds, end: End, is_listed: Bool }

fn Life.last_alive(self) -> Int { @first_seen + @seen_for }
fn Life.found_ended(self) -> Int { @last_alive() + @delay + 1 }

fn Life.completion(self) -> Int? {
  if @end is :exited and not @is_listed { @found_ended() } else { none }
}

fn Life.is_watched_at(self, age: Int) -> Bool {
  @first_seen < age <= match @end {
    :exited | :signaled => @found_ended()
    :left_running | :undated_signal => @last_alive()
  }
}

fn Life.record(self, pid: Int) -> Record {
  ending: Ending = match @end {
    :left_running => :running
    :exited => :exited(busy_at(@found_ended() * 1s))
    :signaled => :signaled_at(busy_at(@found_ended() * 1s))
    :undated_signal => :signaled
  }

  ages: List<Int> = if @seen_for == 0 { [@first_seen] } else { [@first_seen, @last_alive()] }
  seen(pid, ages.map(age => age * 1s), ending, input_bytes: none)
}

fn group_of(lives: [Life]) -> Group? {
  var records = List<Record>(), listed = List<Kill>()
  for index, life in lives {
    records.push(life.record(index + 1))
    if life.is_listed { listed.push(Kill { pid: index + 1, time: none }) }
  }

  var history = History.new()
  history.add(Batch { boot: "b", records })
  var all = groups.of(history, Kills.of(listed))
  all.pop()
}

test "a converter counts until it's found ended, and completes there unless it was killed" (
  lives: List<Life>,
) {
  evidence = (group_of(lives) else return).evidence
  var processor = 0s
  for age in 0..=14 {
    watched = lives.filter(life => life.is_watched_at(age))
    expect evidence.watched_at(age * 1s) == watched.size
    expect evidence.completed_at(age * 1s) == lives.count(
      life => life.end is :exited and not life.is_listed and life.found_ended() == age
    )
    processor += watched.size * 1s
  }

  expect evidence.stretches.sum(stretch => stretch.processor.ms()) == processor.ms()
}

test "listing a converter changes no count of the watched, and raises no chance of completing" (
  others: List<Life>,
  life: Life,
) {
  before = (group_of(others + [Life { ..life, is_listed: false }]) else panic("no group")).evidence
  after = (group_of(others + [Life { ..life, is_listed: true }]) else panic("no group")).evidence
  for age in 0..=14 {
    expect after.watched_at(age * 1s) == before.watched_at(age * 1s)
    for soon in 1..=14 {
      listed = chance_of_completing(after, age * 1s, soon * 1s) else continue
      expect chance_of_completing(before, age * 1s, soon * 1s) is some(unlisted)
        and listed <= unlisted
    }
  }
}

type FewLives = List<Life> where it.size <= 8

// Twenty more complete at 3s, so 5s and 10s keep within the allowed loss, and nothing shorter does.
// The exception is a curve that's at 0 by then.
test "a timeout is safe just when the curve covers it and some converter was seen to outlive it" (
  lives: FewLives,
) {
  quick = Life { first_seen: 0, seen_for: 2, delay: 0, end: :exited, is_listed: false }
  all = List.filled(20, quick) + lives
  group = group_of(all) else panic("no group")
  text = report.describe(group, Policy { max_loss: certain / 2, max_stuck: 0 }, 1m)

  safe = [5, 10].filter(timeout => {
    is_at_zero = any age in 3..=timeout {
      all.all(life => not life.is_watched_at(age) or life.completion() == age)
    }

    lives.any(life => life.last_alive() > timeout)
      and not is_at_zero
      and every age in 4..=timeout + 1 { lives.any(life => life.is_watched_at(age)) }
  })

  expect text.contains("none within the evidence is known to lose") == safe.is_empty()
  if text.contains("Give up") {
    expect safe.any(timeout => text.contains("Give up after {timeout}s."))
  }
}
