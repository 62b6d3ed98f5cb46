// Estimates the processor time that converters use beyond a given age.
//
// At each age, the converters that were watched stand in for all that reach it. So a second of
// watching one is weighted by the chance of reaching that age, divided by the number watched.

import ./curves { Curve, certain }
import ./evidence { Evidence }

// A stretch's use of the processor, which is taken to be even from one of its ends to the other.
data Load { cores: F64, from: F64, to: F64 }

// Both ends of each load are in weighted seconds since the curve's start.
pub type Usage { curve: read Curve, weighted_ends: List<F64>, loads: List<Load> }

pub fn Usage.new(evidence: Evidence, curve: Curve) -> Usage {
  var usage = Usage { curve, weighted_ends: [], loads: [] }
  for step in curve.steps {
    usage.weighted_ends.push(usage.weighted_in_step(usage.weighted_ends.size, step.age))
  }

  for stretch in evidence.stretches {
    usage.loads.push(Load {
      cores: stretch.processor.float_seconds() / (stretch.to - stretch.from).float_seconds(),
      from: usage.weighted(stretch.from),
      to: usage.weighted(stretch.to),
    })
  }

  usage
}

// Returns the processor seconds that are used between this age and the curve's end, on average for
// each converter that reaches the curve's start.
pub fn Usage.seconds_after(self, age: Duration) -> F64 {
  cut = @weighted(age)
  var seconds = 0.0
  for load in @loads {
    if load.to > cut { seconds += load.cores * (load.to - max(load.from, cut)) }
  }

  seconds
}

// Ages outside the curve have no weight.
fn Usage.weighted(self, age: Duration) -> F64 {
  if age <= @curve.start { return 0.0 }
  if age >= @curve.end() { return @weighted_ends.last() else 0.0 }
  @weighted_in_step(@curve.steps.partition_point(step => step.age < age), age)
}

fn Usage.weighted_in_step(self, index: Size, age: Duration) -> F64 {
  (from, running, so_far) = if index == 0 {
    (@curve.start, certain, 0.0)
  } else {
    before = @curve.steps[index - 1]
    (before.age, Int(before.running), @weighted_ends[index - 1])
  }

  weight = F64(running) / F64(certain) / F64(@curve.steps[index].watched)
  so_far + weight * (age - from).float_seconds()
}
