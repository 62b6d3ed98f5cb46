// Compares timeouts, and recommends one.

import ./curves { Chance, Curve, certain }
import ./evidence { Evidence, Stretch }
import ./processor_time { Usage }

// The timeouts that are compared, which are ones that a person would put in a setting.
const round_ages: List<Duration> = [
  100ms,
  200ms,
  500ms,
  1s,
  2s,
  5s,
  10s,
  20s,
  30s,
  1m,
  2m,
  5m,
  10m,
  20m,
  30m,
  1h,
  2h,
  4h,
  8h,
  12h,
  24h,
  48h,
  96h,
  168h,
]

pub const min_completions = 20

// So many converters have to be watched at twice a timeout's age before any is called stuck.
pub const min_stuck = 5

// Each limit is a share of the converters that reach the curve's start. No timeout shorter than
// `floor` is recommended.
pub data Policy { max_loss: Chance, max_stuck: Chance, floor: Duration = 0s }

// What a timeout would do to the converters that reach the curve's start.
pub data Comparison {
  timeout: Duration,
  stopped: Chance,     // still running at the timeout
  lost: Chance,        // stopped, but would have completed within the evidence
  saved_seconds: F64,  // processor time, on average for each converter
  saved_share: F64,    // of all the processor time within the evidence
}

pub fn compare(usage: Usage, curve: Curve, ages: [Duration]) -> List<Comparison> {
  claim result.map(comparison => comparison.timeout)
    == ages.filter(age => curve.start < age and age < curve.end())
  claim every comparison in result {
    curve.start < comparison.timeout < curve.end()
      and curve.running_at(comparison.timeout) == comparison.stopped
      and comparison.lost == comparison.stopped - curve.unfinished()
  }

  total_seconds = usage.seconds_after(curve.start)
  var comparisons = List<Comparison>()
  for timeout in ages {
    if timeout <= curve.start or timeout >= curve.end() { continue }
    stopped = curve.running_at(timeout) else panic("the curve covers this age")
    saved_seconds = usage.seconds_after(timeout)
    comparisons.push(Comparison {
      timeout,
      stopped,
      lost: stopped - curve.unfinished(),
      saved_seconds,
      saved_share: if total_seconds > 0.0 { saved_seconds / total_seconds } else { 0.0 },
    })
  }

  comparisons
}

// Says whether the evidence shows converters running on past this timeout. No timeout is
// recommended without that, whether it's a round one or the floor.
fn is_outlived(comparison: Comparison, oldest_alive: Duration) -> Bool {
  // The curve runs on to the samples that found the last converters gone, though they may all have
  // ended before the timeout.
  if comparison.timeout >= oldest_alive { return false }

  // A curve goes on at 0 if others were first seen at the very age at which all that were watched
  // completed. It gives those no weight, so it can't say how many of them would be lost.
  comparison.stopped > 0
}

// Says whether the converters that outlast the evidence may be assumed never to complete. They have
// to be rare, and watched well past the timeout, and no older one may have been seen to complete.
fn are_stuck(evidence: Evidence, curve: Curve, policy: Policy, timeout: Duration) -> Bool {
  curve.unfinished() <= policy.max_stuck
    and timeout * 2 <= curve.end()
    and evidence.watched_at(timeout * 2) >= min_stuck
    and not evidence.stretches.any(stretch => stretch.completes and stretch.to > curve.end())
}

pub type Advice = give_up(Comparison) | no_timeout(Reason)
pub type Reason = too_few_completions | loses_too_many | saves_too_little | floor_lacks_evidence

pub data Analysis {
  curve: Curve,
  comparisons: List<Comparison>,  // of the round timeouts
  advice: Advice,
  too_short: Comparison? = none,  // what would have been recommended, but for the floor
}

// The rules that README.md gives, for the claims. They spell out its numbers, so that a slip in a
// constant is caught too.
spec fn may_call_stuck(
  stretches: [Stretch],
  curve: Curve,
  policy: Policy,
  timeout: Duration,
) -> Bool {
  twice = timeout + timeout
  curve.unfinished() <= policy.max_stuck
    and twice <= curve.end()
    and stretches.count(stretch => stretch.from < twice and twice <= stretch.to) >= 5
    and every stretch in stretches { stretch.to <= curve.end() or not stretch.completes }
}

spec fn is_safe(
  stretches: [Stretch],
  oldest_alive: Duration,
  curve: Curve,
  policy: Policy,
  timeout: Duration,
) -> Bool {
  running = curve.running_at(timeout) else return false
  stuck = if may_call_stuck(stretches, curve, policy, timeout) { curve.unfinished() } else { 0 }
  timeout < oldest_alive and running > 0 and running - stuck <= policy.max_loss
}

spec fn is_worthwhile(comparison: Comparison) -> Bool {
  comparison.saved_share >= F64(comparison.lost) / F64(certain)
}

// `safe` has the comparisons whose timeouts are safe.
spec fn is_right(advice: Advice, completions: Int, safe: [Comparison]) -> Bool {
  if completions < 20 { return advice is :no_timeout(:too_few_completions) }
  if safe.is_empty() { return advice is :no_timeout(:loses_too_many) }
  if not safe.any(each => is_worthwhile(each)) { return advice is :no_timeout(:saves_too_little) }

  advice is :give_up(chosen)
    and (any each in safe { identical(each, chosen) })
    and is_worthwhile(chosen)
    and every each in safe { chosen.timeout <= each.timeout or not is_worthwhile(each) }
}

spec fn advice_without_floor(analysis: Analysis) -> Advice {
  if analysis.too_short is some(too_short) { :give_up(too_short) } else { analysis.advice }
}

spec fn reaches_past(curve: Curve, oldest_alive: Duration, floor: Duration) -> Bool {
  floor < curve.end() and floor < oldest_alive and curve.running_at(floor) != 0
}

// Recommends the shortest timeout that keeps to the policy and is worth having.
fn advise(
  evidence: Evidence,
  oldest_alive: Duration,
  curve: Curve,
  comparisons: [Comparison],
  policy: Policy,
) -> Advice {
  proved require every comparison in comparisons {
    curve.running_at(comparison.timeout) == comparison.stopped
      and comparison.lost == comparison.stopped - curve.unfinished()
  }

  proved require every j in 0..comparisons.size {
    every i in 0..j { comparisons[i].timeout < comparisons[j].timeout }
  }

  claim is_right(
    result,
    curve.steps.sum(step => step.completed),
    comparisons.filter(
      each => is_safe(evidence.stretches, oldest_alive, curve, policy, each.timeout)
    ),
  )

  if curve.completions() < min_completions { return :no_timeout(:too_few_completions) }

  safe = comparisons.filter(comparison => {
    if not is_outlived(comparison, oldest_alive) { return false }

    is_stuck = are_stuck(evidence, curve, policy, comparison.timeout)
    (if is_stuck { comparison.lost } else { comparison.stopped }) <= policy.max_loss
  })

  prove identical(
    safe,
    comparisons.filter(
      each => is_safe(evidence.stretches, oldest_alive, curve, policy, each.timeout)
    ),
  )
  if safe.is_empty() { return :no_timeout(:loses_too_many) }

  // Turning away documents at random would save the same share of time as it loses of completions.
  chosen = safe.first_where(comparison => {
    comparison.saved_share >= F64(comparison.lost) / F64(certain)
  }) else return :no_timeout(:saves_too_little)

  :give_up(chosen)
}

// Recommends the floor in place of a shorter timeout. It stops fewer converters, so it keeps to the
// allowed loss too.
fn advise_floor(usage: Usage, oldest_alive: Duration, curve: Curve, floor: Duration) -> Advice {
  if compare(usage, curve, [floor]) is [comparison] and is_outlived(comparison, oldest_alive) {
    return :give_up(comparison)
  }

  :no_timeout(:floor_lacks_evidence)
}

// `oldest_alive` is the greatest age at which a converter was seen alive. Returns none if there's
// no evidence at all.
pub fn analyze(evidence: Evidence, oldest_alive: Duration, policy: Policy) -> Analysis? {
  claim (result is none) == evidence.stretches.is_empty()

  // The curve is the estimate for the run of watched ages that has the most completions, and every
  // round timeout inside it is compared.
  claim if result is some(analysis) {
    curve = analysis.curve
    completions = curves.completions_on(evidence.stretches, curve)
    curves.is_whole_curve(evidence.stretches, curve)
      and curves.has_most_completions(evidence.stretches, completions, curves.greatest_age)
      and analysis.comparisons.map(each => each.timeout)
        == round_ages.filter(age => curve.start < age and age < curve.end())
      and every each in analysis.comparisons {
        curve.running_at(each.timeout) == each.stopped
          and each.lost == each.stopped - curve.unfinished()
      }
  }

  // Before the floor, and given 20 completions, it picks the shortest of those that's safe and
  // worthwhile. If there's none, it gives the true reason.
  claim if result is some(analysis) {
    safe = analysis.comparisons.filter(
      each => is_safe(evidence.stretches, oldest_alive, analysis.curve, policy, each.timeout)
    )
    completions = curves.completions_on(evidence.stretches, analysis.curve)
    is_right(advice_without_floor(analysis), completions, safe)
  }

  // Only a timeout that's shorter than the floor is replaced. The floor takes its place if the
  // evidence reaches past it, and otherwise none does.
  claim if result is some(analysis) and analysis.too_short is some(too_short) {
    too_short.timeout < policy.floor
      and if reaches_past(analysis.curve, oldest_alive, policy.floor) {
        analysis.advice is :give_up(chosen) and chosen.timeout == policy.floor
      } else {
        analysis.advice is :no_timeout(:floor_lacks_evidence)
      }
  }

  // The floor never loses more than the timeout that it replaces, even if none is stuck.
  claim if result is some(analysis)
      and analysis.too_short is some(too_short)
      and analysis.advice is :give_up(chosen) {
    chosen.lost <= too_short.lost and chosen.stopped <= too_short.stopped
  }

  // No timeout is shorter than the floor, and each is given with its own loss.
  claim if result is some(analysis) and analysis.advice is :give_up(chosen) {
    chosen.timeout >= policy.floor
      and analysis.curve.running_at(chosen.timeout) == chosen.stopped
      and chosen.lost == chosen.stopped - analysis.curve.unfinished()
  }

  // Some converter was seen to outlive the timeout.
  claim if result is some(analysis) and analysis.advice is :give_up(chosen) {
    chosen.timeout < oldest_alive
  }

  // Some converter was watched at the timeout's age, and some converter was watched beyond it.
  claim if result is some(analysis) and analysis.advice is :give_up(chosen) {
    curves.is_watched(evidence.stretches, chosen.timeout)
      and curves.is_watched(evidence.stretches, chosen.timeout + 1us)
      and analysis.curve.start < chosen.timeout < analysis.curve.end()
  }

  // The curve falls by no more than the allowed loss after the timeout. Even if every converter
  // that was called stuck would have completed, the loss is within the two limits together.
  claim if result is some(analysis) and analysis.advice is :give_up(chosen) {
    analysis.curve.running_at(chosen.timeout) is some(running)
      and running - analysis.curve.unfinished() <= policy.max_loss
      and running <= policy.max_loss + policy.max_stuck
  }

  // It would stop some converter that was watched, so it's never said both to lose nothing and to
  // leave nothing unfinished.
  claim if result is some(analysis) and analysis.advice is :give_up(chosen) {
    chosen.lost > 0 or analysis.curve.unfinished() > 0
  }

  // If it's said to lose nothing, no converter was seen to complete between it and the curve's end.
  claim if result is some(analysis) and analysis.advice is :give_up(chosen) and chosen.lost == 0 {
    curves.completions_in(evidence.stretches, chosen.timeout, analysis.curve.end()) == 0
  }

  curve = try Curve.best(evidence)
  usage = Usage.new(evidence, curve)
  comparisons = compare(usage, curve, round_ages)
  advice = advise(evidence, oldest_alive, curve, comparisons, policy)
  proof if advice is :give_up(chosen) {
    prove curves.estimate(evidence.stretches, curve.start, chosen.timeout) == chosen.stopped
    prove curve.running_at(curve.end()) == curve.unfinished()
    prove curves.estimate(evidence.stretches, curve.start, curve.end()) == curve.unfinished()
    prove is_safe(evidence.stretches, oldest_alive, curve, policy, chosen.timeout)
    curves.falls_at_completions(evidence.stretches, curve.start, chosen.timeout, curve.end())
  }

  if advice is :give_up(chosen) and chosen.timeout < policy.floor {
    raised = advise_floor(usage, oldest_alive, curve, policy.floor)
    proof if raised is :give_up(floor) {
      curves.never_rises(curve, chosen.timeout, floor.timeout)
      prove curves.estimate(evidence.stretches, curve.start, floor.timeout) == floor.stopped
      curves.falls_at_completions(evidence.stretches, curve.start, floor.timeout, curve.end())
    }

    return Analysis { curve, comparisons, advice: raised, too_short: chosen }
  }

  Analysis { curve, comparisons, advice }
}
