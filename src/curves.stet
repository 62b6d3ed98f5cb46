// Kaplan-Meier survival curves, allowing for converters that were first seen late or left running.

part product_limit

import ./evidence { Evidence, Stretch }

// A probability, in whole parts of `certain`, so that no float's rounding can make a curve rise.
pub type Chance = Int where 0 <= it <= certain
pub const certain = 1_000_000_000_000_000

// The longest Duration. `forever` is only 31 years, and a log can hold a greater age than that.
pub const greatest_age = (1 << 60) * 1us

// One step of a curve, which covers the ages since the step before it.
pub data Step {
  age: Duration,
  watched: Size,
  completed: Size,
  running: Chance,  // the chance of running on past this age
} where watched > 0, completed <= watched

// The chance that a converter which has reached the age `start` is still running at each later age.
// It ends at the first age at which nothing was watched, since anything could have happened there.
pub type Curve { pub readonly start: Duration, pub readonly steps: List<Step> }
  claim every step in @steps { @start < step.age }
  claim every i in 0..@steps.size {
    every j in i + 1..@steps.size {
      @steps[i].age < @steps[j].age and @steps[i].running >= @steps[j].running
    }
  }

pub spec fn is_watched(stretches: [Stretch], age: Duration) -> Bool {
  any stretch in stretches { stretch.from < age and age <= stretch.to }
}

pub spec fn is_unbroken(stretches: [Stretch], from: Duration, to: Duration) -> Bool {
  every age: Duration {
    if from < age <= to { is_watched(stretches, age) }
  }
}

pub spec fn has_no_gap(stretches: [Stretch], curve: Curve) -> Bool {
  is_unbroken(stretches, curve.start, curve.end())
}

pub spec fn completions_in(stretches: [Stretch], from: Duration, to: Duration) -> Int {
  stretches.count(stretch => stretch.completes and from < stretch.to and stretch.to <= to)
}

// The Kaplan-Meier estimate of getting from one age to another, taken a microsecond at a time. At
// each age it keeps the share of the watched converters that didn't complete there. It's unknown
// from the first age at which none was watched, unless it has already fallen to 0.
pub spec fn estimate(stretches: [Stretch], start: Duration, age: Duration) -> Int? {
  decreases age.micros() - start.micros()

  if age <= start { return certain }
  before = try estimate(stretches, start, age - 1us)
  watched = stretches.count(stretch => stretch.from < age and age <= stretch.to)
  completed = stretches.count(stretch => stretch.completes and stretch.to == age)
  if watched > 0 {
    before * (watched - completed) / watched
  } else if before == 0 {
    0
  } else {
    none
  }
}

pub spec fn is_estimate(stretches: [Stretch], curve: Curve) -> Bool {
  every age: Duration {
    if curve.start <= age <= curve.end() {
      curve.running_at(age) is some(running) and estimate(stretches, curve.start, age) == running
    }
  }
}

spec fn falls_by_shares(steps: [Step]) -> Bool {
  every i, step in steps {
    before = if i == 0 { certain } else { steps[i - 1].running }
    step.running == before * (step.watched - step.completed) / step.watched
  }
}

// Each step is at the next age at which the counts change.
spec fn follows_changes(
  evidence: Evidence,
  start: Duration,
  until: Duration,
  steps: [Step],
) -> Bool {
  every i, step in steps {
    before = if i == 0 { start } else { steps[i - 1].age }
    before < until and evidence.next_change(before) == step.age
  }
}

// To save time, the curve stops early at the first step that reaches `until`.
pub fn Curve.from_age(
  evidence: Evidence,
  start: Duration,
  until: Duration = greatest_age,
) -> Curve {
  claim result.start == start
  claim has_no_gap(evidence.stretches, result)
  claim is_estimate(evidence.stretches, result)
  claim result.steps.sum(step => step.completed)
    == completions_in(evidence.stretches, start, result.end())

  // It steps over no completion.
  claim every stretch in evidence.stretches {
    if start < stretch.to <= result.end() {
      any step in result.steps { step.age == stretch.to }
    }
  }

  // Each step falls by the share of the watched converters that completed at it.
  claim every step in result.steps {
    step.watched == evidence.watched_at(step.age)
      and step.completed == evidence.completed_at(step.age)
  }

  claim falls_by_shares(result.steps)

  // It goes on for as long as it can.
  claim follows_changes(evidence, start, until, result.steps)
  claim if result.end() < until and evidence.next_change(result.end()) is some(age) {
    evidence.watched_at(age) == 0
  }

  var steps = List<Step>(), reached = start, running: Chance = certain
  while reached < until and evidence.next_change(reached) is some(age) {
    decreases greatest_age.micros() - reached.micros()
    invariant reached == (steps.last()?.age else start) and start <= reached
    invariant running == (steps.last()?.running else certain)
    invariant steps.sum(step => step.completed)
      == completions_in(evidence.stretches, start, reached)

    watched = evidence.watched_at(age)
    if watched == 0 { break }
    prove is_watched(evidence.stretches, age)

    completed = evidence.completed_at(age)
    prove completions_in(evidence.stretches, start, age)
      == completions_in(evidence.stretches, start, reached) + completed
    running =
      running.mul_div(watched - completed, watched, :floor) else panic("a share of a chance fits")
    steps.push(Step { age, watched, completed, running })
    reached = age
  }

  curve = Curve { start, steps }
  proof curve_is_estimate(evidence, curve, until)
  curve
}

// The curve is the estimate for a whole run of watched ages, from one gap to the next.
pub spec fn is_whole_curve(stretches: [Stretch], curve: Curve) -> Bool {
  curve.start < curve.end()
    and has_no_gap(stretches, curve)
    and is_estimate(stretches, curve)
    and curve.steps.sum(step => step.completed)
      == completions_in(stretches, curve.start, curve.end())
    and every stretch in stretches {
      (stretch.to < curve.start or curve.start <= stretch.from)
        and (stretch.to <= curve.end() or curve.end() < stretch.from)
    }
}

pub spec fn completions_on(stretches: [Stretch], curve: Curve?) -> Int {
  if curve is some(known) { completions_in(stretches, known.start, known.end()) } else { 0 }
}

// No unbroken run of watched ages up to `until` has more completions than this.
pub spec fn has_most_completions(stretches: [Stretch], most: Int, until: Duration) -> Bool {
  every from: Duration {
    every to: Duration {
      if to <= until and is_unbroken(stretches, from, to) {
        completions_in(stretches, from, to) <= most
      }
    }
  }
}

// Gaps in the evidence split it into several curves, which can't be joined. This returns the one
// with the most completions, or the youngest of those that tie. It's none if there's no evidence.
pub fn Curve.best(evidence: Evidence) -> Curve? {
  claim terminates
  claim (result is none) == evidence.stretches.is_empty()
  claim if result is some(curve) {
    is_whole_curve(evidence.stretches, curve)
      and has_most_completions(
        evidence.stretches,
        completions_on(evidence.stretches, curve),
        greatest_age,
      )
  }

  var best: Curve? = none, most = 0, reached = 0s
  while evidence.first_start_from(reached) is some(start) {
    decreases greatest_age.micros() - reached.micros()
    invariant is_between_curves(evidence.stretches, reached)
    invariant if best is some(earlier) {
      is_whole_curve(evidence.stretches, earlier) and not evidence.stretches.is_empty()
    } else {
      reached == 0s
    }

    invariant most == completions_on(evidence.stretches, best)

    // No run of the ages so far has more completions than the best curve.
    invariant has_most_completions(evidence.stretches, most, reached)

    curve = Curve.from_age(evidence, start)
    prove evidence.next_change(start) is some(next) and evidence.watched_at(next) > 0
    prove start < curve.end()
    prove every stretch in evidence.stretches {
      stretch.to <= curve.end() or curve.end() < stretch.from
    }

    proof most_completions_so_far(evidence.stretches, most, reached, start, curve.end())
    reached = curve.end()
    if best is not none and most >= curve.completions() { continue }
    most = curve.completions()
    best = curve
  }

  proof most_completions_of_all(evidence.stretches, most, reached)

  best
}

pub fn Curve.end(self) -> Duration { @steps.last()?.age else @start }
pub fn Curve.completions(self) -> Int { @steps.sum(step => step.completed) }

// Returns the chance of outlasting the evidence.
pub fn Curve.unfinished(self) -> Chance { @steps.last()?.running else certain }

// Returns the chance of running on past this age, or none if the evidence doesn't say.
pub fn Curve.running_at(self, age: Duration) -> Chance? {
  claim (result is not none) == (@start <= age and (age <= @end() or @unfinished() == 0))
  claim if result is some(running) { running >= @unfinished() }

  if age < @start or (age > @end() and @unfinished() > 0) { return none }
  passed = @steps.partition_point(step => step.age <= age)
  if passed == 0 { certain } else { @steps[passed - 1].running }
}

pub proof fn never_rises(curve: Curve, younger: Duration, older: Duration) {
  require younger <= older
  claim if curve.running_at(younger) is some(before) and curve.running_at(older) is some(after) {
    after <= before
  }
}

// Returns the chance that a converter of this age completes within `soon`, or none if the evidence
// doesn't cover that time. Younger ages play no part, so gaps among them don't matter.
pub fn chance_of_completing(evidence: Evidence, age: Duration, soon: Duration) -> Chance? {
  // It's what the estimate of still running falls by, and is unknown just when that is.
  claim if soon >= 0s {
    match estimate(evidence.stretches, age, age + soon) {
      some(running) => result is some(chance) and chance == certain - running
      none => result is none
    }
  }

  curve = Curve.from_age(evidence, age, until: age + soon)
  proof if curve.end() < age + soon { past_a_gap(evidence.stretches, age, curve.end(), age + soon) }
  certain - try curve.running_at(age + soon)
}

// A chance is known if some converter was watched at every age in between, and otherwise it's
// unknown or certain. It's above 0 just when some converter was seen to complete in that time.
pub proof fn chance_needs_evidence(evidence: Evidence, age: Duration, soon: Duration) {
  require soon >= 0s

  spec is_covered = is_unbroken(evidence.stretches, age, age + soon)
  claim match chance_of_completing(evidence, age, soon) {
    some(chance) => (is_covered or chance == certain)
      and (chance > 0) == (completions_in(evidence.stretches, age, age + soon) > 0)
    none => not is_covered
  }

  estimate_needs_evidence(evidence.stretches, age, age + soon)
}

// The two differ only in that some completions are missing from `listed`.
pub spec fn has_fewer_completions(listed: [Stretch], unlisted: [Stretch]) -> Bool {
  listed.size == unlisted.size and every i, stretch in listed {
    stretch.from == unlisted[i].from
      and stretch.to == unlisted[i].to
      and (unlisted[i].completes or not stretch.completes)
  }
}

// Taking away completions, as listing kills does, never raises a chance of completing, and never
// turns an unknown chance into a known one.
pub proof fn listing_never_raises(
  listed: Evidence,
  unlisted: Evidence,
  age: Duration,
  soon: Duration,
) {
  require has_fewer_completions(listed.stretches, unlisted.stretches)
  claim if chance_of_completing(listed, age, soon) is some(after) {
    chance_of_completing(unlisted, age, soon) is some(before) and after <= before
  }

  prove every at: Duration {
    listed.watched_at(at) == unlisted.watched_at(at)
      and listed.completed_at(at) <= unlisted.completed_at(at)
  }

  prove every at: Duration { listed.next_change(at) == unlisted.next_change(at) }

  if Curve.from_age(listed, age, age + soon) returns high
      and Curve.from_age(unlisted, age, age + soon) returns low {
    prove every i in 0..min(high.steps.size, low.steps.size) {
      high.steps[i].age == low.steps[i].age and high.steps[i].running >= low.steps[i].running
    } by {
      stays_above(listed, unlisted, age, age + soon, high.steps, low.steps, i)
    }

    prove high.steps.size == low.steps.size
  }
}

proof fn stays_above(
  listed: Evidence,
  unlisted: Evidence,
  start: Duration,
  until: Duration,
  high: [Step],
  low: [Step],
  i: Int,
) {
  require 0 <= i < min(high.size, low.size)
  require follows_changes(listed, start, until, high), follows_changes(unlisted, start, until, low)
  require falls_by_shares(high), falls_by_shares(low)
  require every at: Duration { listed.next_change(at) == unlisted.next_change(at) }
  require every j in 0..=i {
    if high[j].age == low[j].age {
      high[j].watched == low[j].watched and high[j].completed <= low[j].completed
    }
  }

  claim high[i].age == low[i].age and high[i].running >= low[i].running

  if i > 0 {
    stays_above(listed, unlisted, start, until, high, low, i - 1)
  }
}
