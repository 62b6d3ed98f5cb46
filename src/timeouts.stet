// Compares timeouts, and recommends one.

import ./curves { Chance, Curve, certain }
import ./evidence { Evidence }
import ./processor_time { Usage }

// The timeouts that are compared, which are ones that a person would put in a setting.
const round_ages: List<Duration> = [
  100ms,
  200ms,
  500ms,
  1s,
  2s,
  5s,
  10s,
  20s,
  30s,
  1m,
  2m,
  5m,
  10m,
  20m,
  30m,
  1h,
  2h,
  4h,
  8h,
  12h,
  24h,
  48h,
  96h,
  168h,
]

pub const min_completions = 20

// So many converters have to be watched at twice a timeout's age before any is called stuck.
pub const min_stuck = 5

// Each limit is a share of the converters that reach the curve's start.
pub data Policy { max_loss: Chance, max_stuck: Chance }

// What a timeout would do to the converters that reach the curve's start.
pub data Comparison {
  timeout: Duration,
  stopped: Chance,     // still running at the timeout
  lost: Chance,        // stopped, but would have completed within the evidence
  saved_seconds: F64,  // processor time, on average for each converter
  saved_share: F64,    // of all the processor time within the evidence
}

pub fn compare(evidence: Evidence, curve: Curve) -> List<Comparison> {
  claim every comparison in result {
    curve.start < comparison.timeout < curve.end()
      and curve.running_at(comparison.timeout) == comparison.stopped
      and comparison.lost == comparison.stopped - curve.unfinished()
  }

  usage = Usage.new(evidence, curve)
  total_seconds = usage.seconds_after(curve.start)
  var comparisons = List<Comparison>()
  for timeout in round_ages {
    if timeout <= curve.start or timeout >= curve.end() { continue }
    stopped = curve.running_at(timeout) else panic("the curve covers this age")
    saved_seconds = usage.seconds_after(timeout)
    comparisons.push(Comparison {
      timeout,
      stopped,
      lost: stopped - curve.unfinished(),
      saved_seconds,
      saved_share: if total_seconds > 0.0 { saved_seconds / total_seconds } else { 0.0 },
    })
  }

  comparisons
}

// Says whether the converters that outlast the evidence may be assumed never to complete. They have
// to be rare, and watched well past the timeout, and no older one may have been seen to complete.
fn are_stuck(evidence: Evidence, curve: Curve, policy: Policy, timeout: Duration) -> Bool {
  curve.unfinished() <= policy.max_stuck
    and timeout * 2 <= curve.end()
    and evidence.watched_at(timeout * 2) >= min_stuck
    and not evidence.stretches.any(stretch => stretch.completes and stretch.to > curve.end())
}

pub type Advice = give_up(Comparison) | no_timeout(Reason)
pub type Reason = too_few_completions | loses_too_many | saves_too_little

pub data Analysis { curve: Curve, comparisons: List<Comparison>, advice: Advice }

// Recommends the shortest timeout that keeps to the policy and is worth having.
fn advise(
  evidence: Evidence,
  oldest_alive: Duration,
  curve: Curve,
  comparisons: [Comparison],
  policy: Policy,
) -> Advice {
  if curve.completions() < min_completions { return :no_timeout(:too_few_completions) }

  safe = comparisons.filter(comparison => {
    // The curve runs on to the samples that found the last converters gone, though they may all
    // have ended before the timeout.
    if comparison.timeout >= oldest_alive { return false }

    is_stuck = are_stuck(evidence, curve, policy, comparison.timeout)
    (if is_stuck { comparison.lost } else { comparison.stopped }) <= policy.max_loss
  })

  if safe.is_empty() { return :no_timeout(:loses_too_many) }

  // Turning away documents at random would save the same share of time as it loses of completions.
  chosen = safe.first_where(comparison => {
    comparison.saved_share >= F64(comparison.lost) / F64(certain)
  }) else return :no_timeout(:saves_too_little)

  :give_up(chosen)
}

// `oldest_alive` is the greatest age at which a converter was seen alive. Returns none if there's
// no evidence at all.
pub fn analyze(evidence: Evidence, oldest_alive: Duration, policy: Policy) -> Analysis? {
  // Some converter was seen to outlive the timeout.
  claim if result is some(analysis) and analysis.advice is :give_up(chosen) {
    chosen.timeout < oldest_alive
  }

  // Some converter was watched at the timeout's age, and some converter was watched beyond it.
  claim if result is some(analysis) and analysis.advice is :give_up(chosen) {
    curves.is_watched(evidence.stretches, chosen.timeout)
      and curves.is_watched(evidence.stretches, chosen.timeout + 1us)
      and analysis.curve.start < chosen.timeout < analysis.curve.end()
  }

  // The curve falls by no more than the allowed loss after the timeout. Even if every converter
  // that was called stuck would have completed, the loss is within the two limits together.
  claim if result is some(analysis) and analysis.advice is :give_up(chosen) {
    analysis.curve.running_at(chosen.timeout) is some(running)
      and running - analysis.curve.unfinished() <= policy.max_loss
      and running <= policy.max_loss + policy.max_stuck
  }

  curve = try Curve.best(evidence)
  comparisons = compare(evidence, curve)
  advice = advise(evidence, oldest_alive, curve, comparisons, policy)
  Analysis { curve, comparisons, advice }
}
