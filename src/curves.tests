import ./samples { Sample, Seconds, completed, evidence_of, left_running, model_running }

fn thousandths(chance: Chance?) -> Int? { ((try chance) + certain / 2000) / (certain / 1000) }

// Freireich's remission times, whose Kaplan-Meier curve is in most textbooks.
test "matches a published curve" {
  ended: [Int] = [6, 6, 6, 7, 10, 13, 16, 22, 23]
  censored: [Int] = [6, 9, 10, 11, 17, 19, 20, 25, 32, 32, 34, 35]
  stretches =
    ended.flat_map(n => completed(1, n * 1s)) + censored.flat_map(n => left_running(1, n * 1s))
  curve = Curve.from_age(Evidence.new(stretches), 0s)

  published = [(5, 1000), (6, 857), (7, 807), (10, 753), (13, 690), (16, 627), (22, 538), (23, 448)]
  for (age, expected) in published { expect thousandths(curve.running_at(age * 1s)) == expected }
  expect thousandths(curve.running_at(35s)) == 448
  expect curve.running_at(36s) is none
}

test "converters that were first seen late don't lift the curve at younger ages" {
  stretches = completed(3, 10s) + left_running(1, 60s) + left_running(50, 60s, from: 30s)
  expect thousandths(Curve.from_age(Evidence.new(stretches), 0s).running_at(20s)) == 250
}

test "a curve stops at a gap, and the best one has the most completions" {
  evidence = Evidence.new(completed(1, 5s) + left_running(1, 10s) + completed(2, 2h, from: 1h))
  expect Curve.from_age(evidence, 0s).end() == 10s
  expect Curve.best(evidence)?.start == 1h
  expect Curve.best(Evidence.new([])) is none
}

// Work that grew with the square of this many would pass the limit on a test's steps.
test "many gaps beyond a long curve take little work" {
  var stretches = List<Stretch>()
  for index in 1..=180_000 {
    stretches.append(completed(1, index * 1ms))
    stretches.append(left_running(1, 1h + index * 1m + 30s, from: 1h + index * 1m))
  }

  expect Curve.best(Evidence.new(stretches))?.end() == 3m
}

test "no age is too great for a curve" {
  curve = Curve.best(Evidence.new(completed(1, forever + 1s, from: forever)))
  expect curve?.start == forever and curve?.end() == forever + 1s
}

test "the chance of completing soon needs evidence for all of that time" {
  evidence = Evidence.new(completed(1, 70m, from: 1h) + left_running(3, 2h, from: 1h))
  expect thousandths(chance_of_completing(evidence, 1h, 10m)) == 250
  expect chance_of_completing(evidence, 70m, 10m) == 0
  expect chance_of_completing(evidence, 59m, 20m) is none
  expect chance_of_completing(evidence, 115m, 10m) is none
}

test "a curve matches a slow model" (samples: List<Sample>, start: Seconds) {
  curve = Curve.from_age(evidence_of(samples), start * 1s)
  for age in start..30 {
    actual = curve.running_at(age * 1s)
    if model_running(samples, start, age) is some(expected) {
      expect actual is some(running) and (F64(running) / F64(certain) - expected).abs() < 1e-9
    } else {
      expect actual is none
    }
  }
}

test "the best curve starts where watching does, and no other has more completions" (
  samples: List<Sample>,
) {
  evidence = evidence_of(samples)
  best = Curve.best(evidence) else {
    expect samples.is_empty()
    return
  }

  expect evidence.watched_at(best.start) == 0 and best.end() > best.start
  for start in 0..30 {
    expect Curve.from_age(evidence, start * 1s).completions() <= best.completions()
  }
}

test "the chance of completing matches a slow model" (
  samples: List<Sample>,
  age: Seconds,
  soon: Seconds,
) {
  actual = chance_of_completing(evidence_of(samples), age * 1s, soon * 1s)
  if model_running(samples, age, age + soon) is some(running) {
    expect actual is some(chance) and (F64(chance) / F64(certain) + running - 1.0).abs() < 1e-9
  } else {
    expect actual is none
  }
}
