import random
import ./curves { Curve, certain }
import ./groups
import ./history { History }
import ./kills { Kill, Kills }
import ./processes { State }
import ./records { Batch }
import ./sample_processes { process, snapshot_at, stat_text }

fn Tracker.see(edit self, second: Int, statuses: [Status], unreadable: [Pid] = []) {
  @observe(snapshot_at(second * 1s, statuses, unreadable), (status, _) => {
    if status.name == "ocr" { Identity { program: "ocr", input_bytes: none } } else { none }
  })
}

fn Tracker.summary(edit self) -> List<Text> {
  @take_records().map(record => {
    ages = record.readings.map(reading => "{reading.age.seconds()}").join(" ")
    ending = match record.ending {
      :running => "running"
      :signaled_at(dead) => "dead by {dead.age.seconds()}"
      :signaled => "signaled"
      :exited(gone) => "gone by {gone.age.seconds()}"
    }

    "{record.process.pid}: {ages} {ending}"
  })
}

test "converters count from their age when first seen, and the rest are left running" {
  var tracker = Tracker.new(3s)
  tracker.see(100, [process(7, start: 40s), process(9, "cat")])
  tracker.see(101, [process(7, start: 40s), process(8, start: 100s)])
  tracker.see(102, [process(8, start: 100s)])
  expect tracker.summary() == ["7: 60 61 gone by 62", "8: 1 2 running"]

  tracker.see(103, [process(8, start: 100s)])
  expect tracker.summary() == ["8: 2 3 running"]
}

test "a reused id is a new converter, and a new name isn't" {
  var tracker = Tracker.new(3s)
  tracker.see(1, [process(7), process(8)])
  tracker.see(2, [process(7, start: 2s), process(8, "engine")])
  expect tracker.summary() == ["7: 1 gone by 2", "8: 1 2 running", "7: 0 running"]
}

test "a zombie has ended, once" {
  var tracker = Tracker.new(3s)
  tracker.see(1, [process(7), process(8)])
  for second in 2..4 {
    tracker.see(second, [process(7, state: :exited), process(8, state: :signaled)])
  }

  expect tracker.summary() == ["7: 1 gone by 2", "8: 1 dead by 2"]
}

test "a zombie's processor time is recorded, even if it died of a signal" {
  var tracker = Tracker.new(3s)
  tracker.see(1, [process(7, processor: 1s)])
  tracker.see(2, [process(7, state: each(State.exited, :signaled), processor: 1.5s)])
  expect tracker.take_records()[0].ending.reading() == Reading { age: 2s, processor: 1.5s }
}

test "nothing is concluded from a stall, or from a process that can't be read" {
  var tracker = Tracker.new(3s)
  tracker.see(1, [process(7), process(8), process(9)])
  tracker.see(5, [process(8), process(9)])
  tracker.see(6, [process(8)], unreadable: [9])
  tracker.see(7, [])
  expect tracker.summary()
    == ["7: 1 running", "8: 1 running", "9: 1 running", "9: 5 running", "8: 5 6 gone by 7"]
}

test "workers add to their converter's processor time, and never become converters" {
  var tracker = Tracker.new(3s)
  shell = process(3, "sh", start: 1s, parent: 7, processor: 20ms)
  worker = process(2, start: 2s, parent: 3, processor: 300ms)
  tracker.see(2, [worker, shell, process(7, processor: 1s)])
  tracker.see(3, [Status { ..worker, parent: 1 }, process(7, processor: 1s)])
  tracker.see(4, [Status { ..worker, parent: 1, processor: 2s }, process(7, processor: 1s)])
  tracker.see(5, [Status { ..worker, parent: 1, processor: 2s }])

  [record] = tracker.take_records() else panic("there should be one converter")
  expect record.readings.map(reading => reading.processor) == [1320ms, 1320ms, 3020ms]
}

// `own` is the seconds that it has used itself, and `waited` those of the children it waited for.
data Member { pid: Int, parent: Int, own: Int = 0, waited: Int = 0 }

// Process 2 is the converter.
fn Member.status(self) -> Status {
  name = if @pid == 2 { "ocr" } else { "helper" }
  (processor, waited_for) = ((@own + @waited) * 1s, @waited * 1s)
  stat = stat_text(Status { ..process(@pid, name, parent: @parent), processor, waited_for })
  processes.parse_stat(stat) else panic("it has every field")
}

fn Tracker.latest_processor(edit self) -> Duration? {
  (try @take_records().last()).readings.last()?.processor
}

test "a worker's processor time is kept when nobody waits for it" {
  var tracker = Tracker.new(3s)
  converter = Member { pid: 2, parent: 1 }.status()
  for page in 1..=4 {
    tracker.see(page, [converter, Member { pid: 2 + page, parent: 2, own: 1 }.status()])
  }

  expect tracker.latest_processor() == 4s
}

// A brief child works for a second between two samples, and is waited for.
type Event = fork | work | brief_child | end | end_unwaited

test "a converter has all the time that its family was seen to use, and none twice" (
  events: List<(Event, u8)>,
) {
  var tracker = Tracker.new(3s), family: List<Member> = [Member { pid: 2, parent: 1 }]
  var seen = 0s, used = 0s, were_all_waited_for = true
  for second, (event, pick) in events {
    at = Int(pick) % family.size
    match event {
      :fork => family.push(Member { pid: 3 + second, parent: family[at].pid })
      :work => {
        family[at].own += 1
        (seen, used) = (seen + 1s, used + 1s)
      }
      :brief_child => {
        family[at].waited += 1
        used += 1s
      }
      :end | :end_unwaited => if at > 0 {
        ended = family.remove(at)
        if event is :end and family.find_where(each => each.pid == ended.parent) is some(parent) {
          family[parent].waited += ended.own + ended.waited
        } else {
          were_all_waited_for = false
        }
      }
    }

    tracker.see(second, family.map(member => member.status()))
    recorded = tracker.latest_processor() else panic("the converter is alive")
    expect seen <= recorded <= used
    if were_all_waited_for { expect recorded == used }
  }
}

test "a long life keeps few readings" {
  var tracker = Tracker.new(3s)
  for second in 1..=3600 { tracker.see(second, [process(7)]) }
  readings = tracker.take_records()[0].readings
  expect readings.size < 40 and readings[0].age == 1s and readings.last()?.age == 1h
}

type Second = Int where 0 <= it <= 15

// If it has `remains`, it stays as a zombie after its end, and otherwise it vanishes.
data Life { start: Second, length: Second, remains: Remains? }
type Remains = exited | signaled
type Action = sample | sample_and_save | miss | crash

// The model says that a converter counts in a second only if one observer sampled at both of its
// ends and saved the result. How it ends decides only whether it completes.
test "whenever the observer stops, the evidence is just what it saw" (
  lives: List<Life>,
  actions: List<Action>,
) {
  var history = History.new(), tracker = Tracker.new(1s)
  var saved = List<Int>(), unsaved = List<Int>(), has_just_sampled = false
  for second, action in actions {
    if action is :crash { (tracker, unsaved) = (Tracker.new(1s), []) }
    if action is :sample | :sample_and_save {
      var statuses = List<Status>()
      for index, life in lives {
        if second < life.start { continue }
        state: State = if second <= life.start + life.length {
          :alive
        } else {
          match life.remains else continue {
            :exited => :exited
            :signaled => :signaled
          }
        }

        statuses.push(process(index + 2, start: life.start * 1s, state: state))
      }

      tracker.see(second, statuses)
      if has_just_sampled { unsaved.push(second) }
    }

    has_just_sampled = action is :sample | :sample_and_save
    if action is :sample_and_save {
      history.add(Batch.from_line(Batch { boot: "b", records: tracker.take_records() }.line()))
      saved.append(replace(edit unsaved, []))
    }
  }

  all = groups.of(history, Kills.of([]))
  for age in 1..=17 {
    watched = lives.filter(life => age <= life.length + 1 and saved.has(life.start + age))
    expect all.sum(group => group.evidence.watched_at(age * 1s)) == watched.size
    expect all.sum(group => group.evidence.completed_at(age * 1s))
      == watched.count(life => age == life.length + 1 and life.remains != :signaled)
  }
}

// The chance that a converter completes in the second that ends at this age, if it gets that far.
fn true_chance(age: Int) -> F64 { 0.1 * F64(age) }

// A sample here is a large part of a life, so a slip of one interval would move the curve far. In
// each second a fifth of those that don't complete are killed, and the observer is often away.
test "kills, stalls and crashes leave the curve where the true lifetimes put it" {
  set_time_limit(120s)
  var rng = random.new(1), history = History.new(), tracker = Tracker.new(1s)
  var running = List<Status>(), listed = List<Kill>(), pid = 1
  for second in 0..2000 {
    var alive = List<Status>(), zombies = List<Status>()
    for status in take running {
      if rng.float() < true_chance(second - start_of(status.key).seconds()) { continue }
      match rng.below(10) {
        0 => listed.push(Kill { pid: status.key.pid, time: none })
        1 => zombies.push(Status { ..status, state: :signaled })
        else => alive.push(status)
      }
    }

    for _ in 0..20 {
      pid += 1
      alive.push(process(pid, start: second * 1s))
    }

    running = alive
    if rng.below(10) == 0 { tracker = Tracker.new(1s) }
    if rng.below(10) == 0 { continue }
    tracker.see(second, running + zombies)
    if rng.below(2) == 0 {
      history.add(Batch { boot: "b", records: tracker.take_records() })
    }
  }

  curve = Curve.from_age(groups.of(history, Kills.of(listed))[0].evidence, 0s)
  var truth = 1.0
  for age in 1..=8 {
    truth *= 1.0 - true_chance(age)
    estimate = curve.running_at(age * 1s) else panic("every age was watched")
    expect (F64(estimate) / F64(certain) - truth).abs() < 0.01
  }
}
