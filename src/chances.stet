// Gives the chance of completing soon for many converters of one group.
//
// `chance_of_completing` takes every step of the curve in that time, which is too slow to repeat
// for a thousand converters. It rounds at each step, so only taking them all gives its very answer.
// But a running total gives close bounds at once, and those are nearly always written the same.

import ./curves { Chance, Curve, certain }
import ./evidence { Evidence }
import ./wording

// A step at which some converter completed. `hazard` adds up minus the logarithm of the share that
// ran on, at this step and all before it.
data Fall { age: Duration, watched: Size, completed: Size, hazard: F64 }

// This stands in for an infinite hazard, where all that were watched completed. It leaves far less
// than one part of `certain`.
const final_hazard = 50.0

// A run of watched ages, from one gap to the next.
data Run { from: Duration, to: Duration }

pub type Chances {
  falls: List<Fall>,
  runs: List<Run>,

  // Each range of falls that had to be taken in full, since many converters may have the same one.
  worked_out: Map<(Int, Int), Chance> = Map(),
}

pub fn Chances.new(evidence: Evidence) -> Chances {
  var falls = List<Fall>(), runs = List<Run>(), hazard = 0.0
  while evidence.first_start_from(runs.last()?.to else 0s) is some(from) {
    curve = Curve.from_age(evidence, from)
    runs.push(Run { from, to: curve.end() })
    for step in curve.steps {
      if step.completed == 0 { continue }
      hazard += min(-(F64(step.watched - step.completed) / F64(step.watched)).ln(), final_hazard)
      falls.push(Fall { age: step.age, watched: step.watched, completed: step.completed, hazard })
    }
  }

  Chances { falls, runs }
}

// Writes what `chance_of_completing` would give, or ? if it's unknown.
pub fn Chances.describe(edit self, age: Duration, soon: Duration) -> Text {
  run = @runs.get(@runs.partition_point(each => each.to <= age)) else return "?"
  if age < run.from { return "?" }

  is_covered = age + soon <= run.to
  first = @falls.partition_point(fall => fall.age <= age)
  end = @falls.partition_point(fall => fall.age <= min(age + soon, run.to))
  (least, most) = bounds(@falls[first..end], before: @falls[..first].last()?.hazard else 0.0)

  text = write(least, is_covered)
  if text == write(most, is_covered) { return text }
  running = @worked_out.get((first, end)) else running_after(@falls[first..end])
  @worked_out[(first, end)] = running
  write(running, is_covered)
}

fn write(running: Chance, is_covered: Bool) -> Text {
  if is_covered or running == 0 { wording.chance(certain - running) } else { "?" }
}

fn running_after(falls: [Fall]) -> Chance {
  var running: Chance = certain
  for fall in falls {
    running = running.mul_div(fall.watched - fall.completed, fall.watched, :floor)
      else panic("a share of a chance fits")
  }

  running
}

// Returns the least and the most that `running_after` could be. `before` is the earlier hazard.
fn bounds(falls: [Fall], before: F64) -> (Chance, Chance) {
  last = falls.last() else return (certain, certain)

  // Each fall can put the total out by a float's last digit, and loses under a part to rounding.
  error = F64(falls.size) * (last.hazard + 2.0) * 4.0 * F64.epsilon()
  least = F64(certain) * (before - last.hazard - error).exp() - F64(falls.size)
  most = F64(certain) * (before - last.hazard + error).exp()
  (least.to_int_clamped(0, certain), most.to_int_clamped(0, certain))
}
