// Why a curve's few steps agree with the estimate that's taken a microsecond at a time. This file
// has only proofs.

part of curves

// Between two changes, the same converters are watched and none completes.
proof fn flat_between_changes(
  evidence: Evidence,
  start: Duration,
  reached: Duration,
  age: Duration,
) {
  require start <= reached <= age
  require evidence.next_change(reached) is some(next)
    and age < next
    and evidence.watched_at(next) > 0
  claim estimate(evidence.stretches, start, age) == estimate(evidence.stretches, start, reached)
  decreases age.micros() - reached.micros()

  if age > reached {
    flat_between_changes(evidence, start, reached, age - 1us)
    prove evidence.stretches.count(stretch => stretch.from < age and age <= stretch.to) > 0
    prove evidence.stretches.count(stretch => stretch.completes and stretch.to == age) == 0
  }
}

spec fn has_true_counts(evidence: Evidence, steps: [Step]) -> Bool {
  every step in steps {
    step.watched == evidence.watched_at(step.age)
      and step.completed == evidence.completed_at(step.age)
  }
}

proof fn step_is_estimate(evidence: Evidence, curve: Curve, until: Duration, i: Int) {
  require 0 <= i < curve.steps.size
  require follows_changes(evidence, curve.start, until, curve.steps)
  require falls_by_shares(curve.steps), has_true_counts(evidence, curve.steps)
  claim estimate(evidence.stretches, curve.start, curve.steps[i].age) == curve.steps[i].running

  if i > 0 { step_is_estimate(evidence, curve, until, i - 1) }
  spec reached = if i == 0 { curve.start } else { curve.steps[i - 1].age }
  flat_between_changes(evidence, curve.start, reached, curve.steps[i].age - 1us)
}

proof fn curve_is_estimate(evidence: Evidence, curve: Curve, until: Duration) {
  require follows_changes(evidence, curve.start, until, curve.steps)
  require falls_by_shares(curve.steps), has_true_counts(evidence, curve.steps)
  claim is_estimate(evidence.stretches, curve)

  prove every age: Duration {
    if curve.start <= age <= curve.end() {
      curve.running_at(age) is some(running)
        and estimate(evidence.stretches, curve.start, age) == running
    }
  } by {
    spec passed = curve.steps.partition_point(step => step.age <= age)
    if passed > 0 { step_is_estimate(evidence, curve, until, passed - 1) }
    spec reached = if passed == 0 { curve.start } else { curve.steps[passed - 1].age }
    if passed < curve.steps.size { flat_between_changes(evidence, curve.start, reached, age) }
  }
}

// After an age at which nothing was watched, the estimate is unknown, unless it was 0 already.
proof fn past_a_gap(stretches: [Stretch], start: Duration, end: Duration, age: Duration) {
  require start <= end < age, not is_watched(stretches, end + 1us)
  claim if estimate(stretches, start, end) == 0 {
    estimate(stretches, start, age) == 0
  } else {
    estimate(stretches, start, age) is none
  }

  decreases age.micros() - end.micros()

  if age > end + 1us { past_a_gap(stretches, start, end, age - 1us) }
}

proof fn estimate_needs_evidence(stretches: [Stretch], start: Duration, age: Duration) {
  claim match estimate(stretches, start, age) {
    some(running) => 0 <= running <= certain
      and (running == 0 or is_unbroken(stretches, start, age))
      and (running < certain) == (completions_in(stretches, start, age) > 0)
    none => not is_unbroken(stretches, start, age)
  }

  decreases age.micros() - start.micros()

  if age > start {
    estimate_needs_evidence(stretches, start, age - 1us)
    spec watched = stretches.count(stretch => stretch.from < age and age <= stretch.to)
    spec completed = stretches.count(stretch => stretch.completes and stretch.to == age)
    prove completed <= watched
    prove completions_in(stretches, start, age)
      == completions_in(stretches, start, age - 1us) + completed
  }
}

// Nothing is watched just above this age, unless it's 0.
spec fn is_between_curves(stretches: [Stretch], age: Duration) -> Bool {
  age == 0s or every stretch in stretches { stretch.to <= age or age < stretch.from }
}

// A run of watched ages can't cross the gap below `start`.
proof fn most_completions_so_far(
  stretches: [Stretch],
  most: Int,
  reached: Duration,
  start: Duration,
  end: Duration,
) {
  require reached <= start < end, most >= 0
  require every stretch in stretches { stretch.to <= reached or start <= stretch.from }
  require every stretch in stretches { stretch.to < start or start <= stretch.from }
  require has_most_completions(stretches, most, reached)
  claim has_most_completions(stretches, max(most, completions_in(stretches, start, end)), end)

  prove every from: Duration {
    every to: Duration {
      if to <= end and is_unbroken(stretches, from, to) {
        completions_in(stretches, from, to) <= max(most, completions_in(stretches, start, end))
      }
    }
  }
}

proof fn most_completions_of_all(stretches: [Stretch], most: Int, reached: Duration) {
  require every stretch in stretches { stretch.to <= reached }
  require has_most_completions(stretches, most, reached)
  claim has_most_completions(stretches, most, greatest_age)
}

// Until the estimate is 0, every completion lowers it.
pub proof fn falls_at_completions(
  stretches: [Stretch],
  start: Duration,
  from: Duration,
  to: Duration,
) {
  require start <= from <= to
  claim if estimate(stretches, start, from) is some(before)
      and estimate(stretches, start, to) is some(after) {
    0 <= after <= before
      and (after < before or before == 0 or completions_in(stretches, from, to) == 0)
  }

  decreases to.micros() - from.micros()

  estimate_needs_evidence(stretches, start, to)
  if to > from {
    falls_at_completions(stretches, start, from, to - 1us)
    spec completed = stretches.count(stretch => stretch.completes and stretch.to == to)
    prove completions_in(stretches, from, to)
      == completions_in(stretches, from, to - 1us) + completed
  }
}
