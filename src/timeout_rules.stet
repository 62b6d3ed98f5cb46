// The rules about timeouts that README.md gives, for the claims. They're written apart from the
// code that they check, and spell out their numbers, so that a slip in a constant is caught too.

part of timeouts

// The curve is the estimate for the run of watched ages that has the most completions.
spec fn has_best_curve(analysis: Analysis, stretches: [Stretch]) -> Bool {
  completions = curves.completions_on(stretches, analysis.curve)
  curves.is_whole_curve(stretches, analysis.curve)
    and curves.has_most_completions(stretches, completions, curves.greatest_age)
}

// What a timeout stops and loses are the curve's own figures at that age.
spec fn has_own_figures(comparison: Comparison, curve: Curve) -> Bool {
  curve.running_at(comparison.timeout) == comparison.stopped
    and comparison.lost == comparison.stopped - curve.unfinished()
}

// Every round timeout inside the curve is compared.
spec fn compares_round_timeouts(analysis: Analysis) -> Bool {
  curve = analysis.curve
  analysis.comparisons.map(each => each.timeout)
      == round_ages.filter(age => curve.start < age and age < curve.end())
    and every each in analysis.comparisons { has_own_figures(each, curve) }
}

spec fn may_call_stuck(
  stretches: [Stretch],
  curve: Curve,
  policy: Policy,
  timeout: Duration,
) -> Bool {
  twice = timeout + timeout
  curve.unfinished() <= policy.max_stuck
    and twice <= curve.end()
    and stretches.count(stretch => stretch.from < twice and twice <= stretch.to) >= 5
    and every stretch in stretches { stretch.to <= curve.end() or not stretch.completes }
}

spec fn is_safe(
  stretches: [Stretch],
  oldest_alive: Duration,
  curve: Curve,
  policy: Policy,
  timeout: Duration,
) -> Bool {
  running = curve.running_at(timeout) else return false
  stuck = if may_call_stuck(stretches, curve, policy, timeout) { curve.unfinished() } else { 0 }
  timeout < oldest_alive and running > 0 and running - stuck <= policy.max_loss
}

spec fn is_worthwhile(comparison: Comparison) -> Bool {
  comparison.saved_share >= F64(comparison.lost) / F64(certain)
}

// `safe` has the comparisons whose timeouts are safe.
spec fn is_right(advice: Advice, completions: Int, safe: [Comparison]) -> Bool {
  if completions < 20 { return advice is :no_timeout(:too_few_completions) }
  if safe.is_empty() { return advice is :no_timeout(:loses_too_many) }
  if not safe.any(each => is_worthwhile(each)) { return advice is :no_timeout(:saves_too_little) }

  advice is :give_up(chosen)
    and (any each in safe { identical(each, chosen) })
    and is_worthwhile(chosen)
    and every each in safe { chosen.timeout <= each.timeout or not is_worthwhile(each) }
}

spec fn advice_without_floor(analysis: Analysis) -> Advice {
  if analysis.too_short is some(too_short) { :give_up(too_short) } else { analysis.advice }
}

// Before the floor, and given 20 completions, the shortest timeout that's safe and worthwhile is
// chosen. If there's none, the reason that's given is the true one.
spec fn chooses_shortest(
  analysis: Analysis,
  stretches: [Stretch],
  oldest_alive: Duration,
  policy: Policy,
) -> Bool {
  safe = analysis.comparisons.filter(
    each => is_safe(stretches, oldest_alive, analysis.curve, policy, each.timeout)
  )
  completions = curves.completions_on(stretches, analysis.curve)
  is_right(advice_without_floor(analysis), completions, safe)
}

spec fn is_never_below_floor(analysis: Analysis, floor: Duration) -> Bool {
  :give_up(chosen) = analysis.advice else return true
  chosen.timeout >= floor
}

spec fn reaches_past(curve: Curve, oldest_alive: Duration, floor: Duration) -> Bool {
  floor < curve.end() and floor < oldest_alive and curve.running_at(floor) != 0
}

// Only a timeout that's shorter than the floor is replaced. The floor takes its place if the
// evidence reaches past it, and otherwise none does.
spec fn floor_replaces_only_shorter(
  analysis: Analysis,
  oldest_alive: Duration,
  floor: Duration,
) -> Bool {
  too_short = analysis.too_short else return true
  too_short.timeout < floor
    and if reaches_past(analysis.curve, oldest_alive, floor) {
      analysis.advice is :give_up(chosen) and chosen.timeout == floor
    } else {
      analysis.advice is :no_timeout(:floor_lacks_evidence)
    }
}

// The floor never loses more than the timeout that it replaces, even if none is stuck.
spec fn floor_loses_no_more(analysis: Analysis) -> Bool {
  too_short = analysis.too_short else return true
  :give_up(chosen) = analysis.advice else return true
  chosen.lost <= too_short.lost and chosen.stopped <= too_short.stopped
}

// Some converter was seen to outlive the timeout. Some converter was watched at its age, and some
// converter was watched beyond it.
spec fn is_within_evidence(
  chosen: Comparison,
  curve: Curve,
  stretches: [Stretch],
  oldest_alive: Duration,
) -> Bool {
  chosen.timeout < oldest_alive
    and curves.is_watched(stretches, chosen.timeout)
    and curves.is_watched(stretches, chosen.timeout + 1us)
    and curve.start < chosen.timeout < curve.end()
}

// The curve falls by no more than the allowed loss after the timeout. Even if every converter that
// was called stuck would have completed, the loss is within the two limits together.
spec fn keeps_to_allowed_loss(chosen: Comparison, curve: Curve, policy: Policy) -> Bool {
  curve.running_at(chosen.timeout) is some(running)
    and running - curve.unfinished() <= policy.max_loss
    and running <= policy.max_loss + policy.max_stuck
}

// If a timeout is said to lose nothing, no converter was seen to complete between it and the
// curve's end. It would still stop some converter, so the curve has to leave some unfinished.
spec fn hides_no_loss(chosen: Comparison, curve: Curve, stretches: [Stretch]) -> Bool {
  chosen.lost > 0
    or (curves.completions_in(stretches, chosen.timeout, curve.end()) == 0
      and curve.unfinished() > 0)
}
