import ./evidence { Stretch }
import ./samples { Sample, Seconds, completed, evidence_of, left_running, model_running }

fn seconds_after(take stretches: List<Stretch>, age: Duration) -> Text {
  evidence = Evidence.new(stretches)
  curve = Curve.from_age(evidence, 0s)
  Usage.new(evidence, curve).seconds_after(age).to_fixed(3)
}

test "with whole lives, it's the plain average" {
  stretches = completed(9, 10s) + completed(1, 110s)
  expect seconds_after(stretches, 0s) == "20.000"
  expect seconds_after(stretches, 30s) == "8.000"
  expect seconds_after(stretches, 110s) == "0.000"
}

test "long converters that were first seen late don't inflate it" {
  stretches = completed(9, 10s) + completed(1, 110s) + completed(40, 110s, from: 20s)
  expect seconds_after(stretches, 30s) == "8.000"
}

test "a converter that hangs asleep uses nothing" {
  stretches = completed(9, 10s) + left_running(1, 10s) + [Stretch { from: 10s, to: 1h }]
  expect seconds_after(stretches, 0s) == "10.000"
  expect seconds_after(stretches, 10s) == "0.000"
}

test "matches a slow model" (samples: List<Sample>, start: Seconds, later: Seconds) {
  var expected = 0.0
  for second in start + 1..30 {
    watched = samples.filter(sample => sample.from < second <= sample.to())
    if watched.is_empty() { break }
    reaching = model_running(samples, start, second - 1) else panic("there has been no gap")
    busy_share = F64(watched.count(sample => sample.is_busy)) / F64(watched.size)
    if second > start + later { expected += reaching * busy_share }
  }

  evidence = evidence_of(samples)
  curve = Curve.from_age(evidence, start * 1s)
  actual = Usage.new(evidence, curve).seconds_after((start + later) * 1s)
  expect (actual - expected).abs() < 1e-9
}
