// Compares timeouts, and recommends one.

part timeout_rules

import ./curves { Chance, Curve, certain }
import ./evidence { Evidence, Stretch }
import ./processor_time { Usage }

// The timeouts that are compared, which are ones that a person would put in a setting.
const round_ages: List<Duration> = [
  100ms,
  200ms,
  500ms,
  1s,
  2s,
  5s,
  10s,
  20s,
  30s,
  1m,
  2m,
  5m,
  10m,
  20m,
  30m,
  1h,
  2h,
  4h,
  8h,
  12h,
  24h,
  48h,
  96h,
  168h,
]

pub const min_completions = 20

// So many converters have to be watched at twice a timeout's age before any is called stuck.
pub const min_stuck = 5

// Each limit is a share of the converters that reach the curve's start. No timeout shorter than
// `floor` is recommended.
pub data Policy { max_loss: Chance, max_stuck: Chance, floor: Duration = 0s }

// What a timeout would do to the converters that reach the curve's start.
pub data Comparison {
  timeout: Duration,
  stopped: Chance,     // still running at the timeout
  lost: Chance,        // stopped, but would have completed within the evidence
  saved_seconds: F64,  // processor time, on average for each converter
  saved_share: F64,    // of all the processor time within the evidence
}

pub fn compare(usage: Usage, curve: Curve, ages: [Duration]) -> List<Comparison> {
  claim result.map(comparison => comparison.timeout)
    == ages.filter(age => curve.start < age and age < curve.end())
  claim every comparison in result {
    curve.start < comparison.timeout < curve.end() and has_own_figures(comparison, curve)
  }

  total_seconds = usage.seconds_after(curve.start)
  var comparisons = List<Comparison>()
  for timeout in ages {
    if timeout <= curve.start or timeout >= curve.end() { continue }
    stopped = curve.running_at(timeout) else panic("the curve covers this age")
    saved_seconds = usage.seconds_after(timeout)
    comparisons.push(Comparison {
      timeout,
      stopped,
      lost: stopped - curve.unfinished(),
      saved_seconds,
      saved_share: if total_seconds > 0.0 { saved_seconds / total_seconds } else { 0.0 },
    })
  }

  comparisons
}

// Says whether the evidence shows converters running on past this timeout. No timeout is
// recommended without that, whether it's a round one or the floor.
fn is_outlived(comparison: Comparison, oldest_alive: Duration) -> Bool {
  // The curve runs on to the samples that found the last converters gone, though they may all have
  // ended before the timeout.
  if comparison.timeout >= oldest_alive { return false }

  // A curve goes on at 0 if others were first seen at the very age at which all that were watched
  // completed. It gives those no weight, so it can't say how many of them would be lost.
  comparison.stopped > 0
}

// Says whether the converters that outlast the evidence may be assumed never to complete. They have
// to be rare, and watched well past the timeout, and no older one may have been seen to complete.
fn are_stuck(evidence: Evidence, curve: Curve, policy: Policy, timeout: Duration) -> Bool {
  curve.unfinished() <= policy.max_stuck
    and timeout * 2 <= curve.end()
    and evidence.watched_at(timeout * 2) >= min_stuck
    and not evidence.stretches.any(stretch => stretch.completes and stretch.to > curve.end())
}

pub type Advice = give_up(Comparison) | no_timeout(Reason)
pub type Reason = too_few_completions | loses_too_many | saves_too_little | floor_lacks_evidence

pub data Analysis {
  curve: Curve,
  comparisons: List<Comparison>,  // of the round timeouts
  advice: Advice,
  too_short: Comparison? = none,  // what would have been recommended, but for the floor
}

// Recommends the shortest timeout that keeps to the policy and is worth having.
fn advise(
  evidence: Evidence,
  oldest_alive: Duration,
  curve: Curve,
  comparisons: [Comparison],
  policy: Policy,
) -> Advice {
  proved require every comparison in comparisons { has_own_figures(comparison, curve) }

  proved require every j in 0..comparisons.size {
    every i in 0..j { comparisons[i].timeout < comparisons[j].timeout }
  }

  claim is_right(
    result,
    curve.steps.sum(step => step.completed),
    comparisons.filter(
      each => is_safe(evidence.stretches, oldest_alive, curve, policy, each.timeout)
    ),
  )

  if curve.completions() < min_completions { return :no_timeout(:too_few_completions) }

  safe = comparisons.filter(comparison => {
    if not is_outlived(comparison, oldest_alive) { return false }

    is_stuck = are_stuck(evidence, curve, policy, comparison.timeout)
    (if is_stuck { comparison.lost } else { comparison.stopped }) <= policy.max_loss
  })

  prove identical(
    safe,
    comparisons.filter(
      each => is_safe(evidence.stretches, oldest_alive, curve, policy, each.timeout)
    ),
  )
  if safe.is_empty() { return :no_timeout(:loses_too_many) }

  // Turning away documents at random would save the same share of time as it loses of completions.
  chosen = safe.first_where(comparison => {
    comparison.saved_share >= F64(comparison.lost) / F64(certain)
  }) else return :no_timeout(:saves_too_little)

  :give_up(chosen)
}

// Recommends the floor in place of a shorter timeout. It stops fewer converters, so it keeps to the
// allowed loss too.
fn advise_floor(usage: Usage, oldest_alive: Duration, curve: Curve, floor: Duration) -> Advice {
  if compare(usage, curve, [floor]) is [comparison] and is_outlived(comparison, oldest_alive) {
    return :give_up(comparison)
  }

  :no_timeout(:floor_lacks_evidence)
}

// `oldest_alive` is the greatest age at which a converter was seen alive. Returns none if there's
// no evidence at all.
pub fn analyze(evidence: Evidence, oldest_alive: Duration, policy: Policy) -> Analysis? {
  claim (result is none) == evidence.stretches.is_empty()

  // These say how the timeout is chosen.
  claim if result is some(analysis) {
    has_best_curve(analysis, evidence.stretches)
      and compares_round_timeouts(analysis)
      and chooses_shortest(analysis, evidence.stretches, oldest_alive, policy)
  }

  // These say what the floor then does.
  claim if result is some(analysis) {
    is_never_below_floor(analysis, policy.floor)
      and floor_replaces_only_shorter(analysis, oldest_alive, policy.floor)
      and floor_loses_no_more(analysis)
  }

  // These hold of any timeout that's recommended, however it was chosen.
  claim if result is some(analysis) and analysis.advice is :give_up(chosen) {
    is_within_evidence(chosen, analysis.curve, evidence.stretches, oldest_alive)
      and keeps_to_allowed_loss(chosen, analysis.curve, policy)
      and has_own_figures(chosen, analysis.curve)
      and hides_no_loss(chosen, analysis.curve, evidence.stretches)
  }

  curve = try Curve.best(evidence)
  usage = Usage.new(evidence, curve)
  comparisons = compare(usage, curve, round_ages)
  advice = advise(evidence, oldest_alive, curve, comparisons, policy)
  proof if advice is :give_up(chosen) {
    prove curves.estimate(evidence.stretches, curve.start, chosen.timeout) == chosen.stopped
    prove curve.running_at(curve.end()) == curve.unfinished()
    prove curves.estimate(evidence.stretches, curve.start, curve.end()) == curve.unfinished()
    prove is_safe(evidence.stretches, oldest_alive, curve, policy, chosen.timeout)
    curves.falls_at_completions(evidence.stretches, curve.start, chosen.timeout, curve.end())
  }

  if advice is :give_up(chosen) and chosen.timeout < policy.floor {
    raised = advise_floor(usage, oldest_alive, curve, policy.floor)
    proof if raised is :give_up(floor) {
      curves.never_rises(curve, chosen.timeout, floor.timeout)
      prove curves.estimate(evidence.stretches, curve.start, floor.timeout) == floor.stopped
      curves.falls_at_completions(evidence.stretches, curve.start, floor.timeout, curve.end())
    }

    return Analysis { curve, comparisons, advice: raised, too_short: chosen }
  }

  Analysis { curve, comparisons, advice }
}
