import ./evidence { Stretch }
import ./samples { completed, left_running, oldest_in, usual }

const percent = certain / 100

fn advice_for(take stretches: List<Stretch>, policy: Policy = usual) -> Text {
  evidence = Evidence.new(stretches)
  analysis = analyze(evidence, oldest_in(evidence), policy) else return "no evidence"
  match analysis.advice {
    :give_up(chosen) => "{chosen.timeout}"
    :no_timeout(reason) => copy reason.name
  }
}

test "each timeout is compared by what it saves and what it loses" {
  evidence = Evidence.new(completed(8, 4s) + completed(1, 8s) + left_running(1, 20s))
  curve = Curve.from_age(evidence, 0s)
  comparisons = compare(Usage.new(evidence, curve), curve, round_ages)
  expect comparisons.map(each => each.timeout) == [100ms, 200ms, 500ms, 1s, 2s, 5s, 10s]

  five = comparisons[5]
  expect five.stopped == 20 * percent and five.lost == 10 * percent
  expect five.saved_seconds.to_fixed(3) == "1.800" and five.saved_share.to_fixed(3) == "0.300"
}

test "gives up on a few that hang" {
  expect advice_for(completed(195, 45s) + left_running(5, 3h)) == "60s"
}

test "waits for slow converters, unless losing them is allowed" {
  stretches = completed(190, 45s) + completed(4, 8m) + left_running(6, 3h)
  expect advice_for(stretches) == "600s"
  expect advice_for(stretches, Policy { ..usual, max_loss: 2 * percent }) == "60s"
}

test "unfinished converters count as lost until they can be called stuck" {
  quick = completed(195, 45s)
  expect advice_for(quick + left_running(5, 119s)) == "loses_too_many"
  expect advice_for(quick + left_running(5, 120s)) == "60s"
  expect advice_for(quick + left_running(4, 3h)) == "loses_too_many"
  expect advice_for(quick + left_running(11, 3h)) == "loses_too_many"
  expect advice_for(quick + left_running(5, 3h), Policy { ..usual, max_stuck: 0 })
    == "loses_too_many"
  expect advice_for(quick + left_running(1, 3h)) == "60s"
}

test "nothing is called stuck if an older converter completed beyond a gap" {
  stretches = completed(195, 45s) + left_running(5, 1h) + completed(1, 4h, from: 3h)
  expect advice_for(stretches) == "loses_too_many"
}

test "recommends nothing from thin evidence" {
  lax = Policy { max_loss: 50 * percent, max_stuck: 0 }
  expect advice_for([]) == "no evidence"
  expect advice_for(completed(19, 45s) + left_running(1, 3h), lax) == "too_few_completions"
  expect advice_for(completed(20, 45s) + left_running(1, 3h), lax) == "60s"
}

test "recommends nothing beyond the last age that was watched" {
  expect advice_for(completed(500, 45s)) == "loses_too_many"
  expect advice_for(completed(500, 45s) + left_running(9, 3h, from: 2h)) == "loses_too_many"
}

test "a curve that falls to 0 just as others are first seen doesn't make them free to lose" {
  stretches = completed(1, 1.5s, from: 500ms) + completed(30, 45s, from: 1.5s)
  expect advice_for(stretches) == "loses_too_many"
  expect advice_for(stretches + left_running(1, 3h, from: 1.5s)) == "loses_too_many"
}

test "nor are they free to lose if they're still running" {
  stretches = completed(20, 1.5s, from: 500ms) + left_running(30, 3h, from: 1.5s)
  expect advice_for(stretches, Policy { ..usual, max_stuck: 0 }) == "loses_too_many"
}

test "a timeout has to save a larger share than it loses" {
  expect advice_for(completed(199, 55s) + completed(1, 61s)) == "saves_too_little"
}

test "converters that hang asleep are given up on, since that loses nothing" {
  asleep = List.filled(5, Stretch { from: 0s, to: 3h })
  expect advice_for(completed(195, 45s) + asleep) == "60s"
}

test "so are those of a group that uses no processor time at all" {
  stretches = completed(195, 45s) + left_running(5, 3h)
  expect advice_for(stretches.map(stretch => Stretch { ..stretch, processor: 0s })) == "60s"
}

// When every life is seen from its start, the loss can be counted with no curve at all.
test "a recommended timeout would have lost no more of these very converters than was allowed" (
  lives: List<u8>,
  allowed_percent: u8,
) {
  allowed = Int(allowed_percent) % 101
  var stretches = completed(20, 1s) + left_running(5, 1h)
  for life in lives { stretches.append(completed(1, (Int(life) + 1) * 1s)) }

  policy = Policy { max_loss: allowed * percent, max_stuck: certain }
  analysis = analyze(Evidence.new(stretches), 1h, policy) else panic("there is evidence")
  :give_up(chosen) = analysis.advice else panic("five minutes would lose nothing")
  lost = stretches.count(stretch => stretch.completes and stretch.to > chosen.timeout)
  expect lost * 100 <= allowed * stretches.size
}

fn at_least(floor: Duration) -> Policy { Policy { ..usual, floor } }

test "the floor replaces only a timeout that's shorter" {
  stretches = completed(195, 45s) + left_running(5, 3h)
  expect [1s, 59s, 60s, 61s, 90s, 2m].map(floor => advice_for(stretches, at_least(floor)))
    == ["60s", "60s", "60s", "61s", "90s", "120s"]
}

test "the floor gives no timeout to a group that had none" {
  expect advice_for(completed(19, 45s) + left_running(1, 3h), at_least(90s))
    == "too_few_completions"
  expect advice_for(completed(195, 45s) + left_running(11, 3h), at_least(90s)) == "loses_too_many"
  expect advice_for(completed(199, 55s) + completed(1, 61s), at_least(60s)) == "saves_too_little"
}

test "the floor needn't be worthwhile, nor have five watched at twice its age" {
  expect advice_for(completed(199, 45s) + completed(1, 10m), at_least(599s)) == "599s"
  expect advice_for(completed(195, 45s) + left_running(5, 2m), at_least(90s)) == "90s"
}

test "a floor at or beyond the curve's end leaves no timeout" {
  stretches = completed(195, 45s) + left_running(5, 2m) + left_running(each(0, 9), 3h, from: 1h)
  expect advice_for(stretches, at_least(119s)) == "119s"
  expect advice_for(stretches, at_least(each(2m, 121s, 2h, curves.greatest_age)))
    == "floor_lacks_evidence"
}

test "so does a floor that no converter was seen to outlive" {
  evidence = Evidence.new(completed(195, 45s) + left_running(5, 121s))
  expect analyze(evidence, 120s, at_least(120s))?.advice is some(:no_timeout(:floor_lacks_evidence))
  expect analyze(evidence, 120001ms, at_least(120s))?.advice is some(:give_up(_))
}

test "so does a floor at which the curve has fallen to 0, though others ran on" {
  stretches = completed(199, 1.5s) + completed(1, 10s) + completed(30, 45s, from: 10s)
  expect advice_for(stretches, at_least(9s)) == "9s"
  expect advice_for(stretches, at_least(each(10s, 20s))) == "floor_lacks_evidence"
}

test "a floor's loss and saving are those of these very converters" (lives: List<u8>, seconds: u8) {
  floor = (Int(seconds) + 1) * 1s
  var stretches = completed(20, 1s) + left_running(5, 1h)
  for life in lives { stretches.append(completed(1, (Int(life) + 1) * 1s)) }

  evidence = Evidence.new(stretches)
  lax = Policy { max_loss: 50 * percent, max_stuck: certain }
  some(:give_up(before)) = analyze(evidence, 1h, lax)?.advice else panic("5m would lose nothing")
  some(:give_up(after)) = analyze(evidence, 1h, Policy { ..lax, floor })?.advice
    else panic("five were watched far beyond the floor")
  expect after.timeout == max(before.timeout, floor)

  lost = stretches.count(stretch => stretch.completes and stretch.to > after.timeout)
  saved = stretches.sum(stretch => max(stretch.to - after.timeout, 0s).seconds())
  expect (F64(after.lost) / F64(certain) - F64(lost) / F64(stretches.size)).abs() < 1e-9
  expect (after.saved_seconds - F64(saved) / F64(stretches.size)).abs() < 1e-6
}
