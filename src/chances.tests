import random
import ./curves { chance_of_completing }
import ./evidence { Stretch }
import ./samples { Sample, completed, evidence_of, left_running }

fn slowly(evidence: Evidence, age: Duration, soon: Duration) -> Text {
  chance_of_completing(evidence, age, soon).map(wording.chance) else "?"
}

test "any evidence gives the same chances as taking every step" (samples: List<Sample>) {
  evidence = evidence_of(samples)
  var chances = Chances.new(evidence)
  for age in 0..=52 {
    for soon in [1us, 500ms, 1s, 3s, 10s, forever] {
      expect chances.describe(age * 500ms, soon) == slowly(evidence, age * 500ms, soon)
    }
  }
}

// One of the 2,000 completes each millisecond, so half the chances lie just between two texts.
test "a chance on the boundary between two texts is written the same" {
  stretches = List.filled_by(1999, index => completed(1, (index + 1) * 1ms)[0])
  evidence = Evidence.new(stretches + left_running(1, 1h))
  var chances = Chances.new(evidence)
  for soon in 1..=2000 {
    expect chances.describe(0s, soon * 1ms) == slowly(evidence, 0s, soon * 1ms)
  }
}

// Each is only watched briefly, so the curve falls until rounding takes it to 0.
test "long curves stay within their bounds, however far they fall" {
  var rng = random.new(each(1..=4))
  evidence = Evidence.new(List.filled_by(3000, _ => {
    from = rng.below(60_000) * 1ms
    Stretch { from, to: from + (1 + rng.below(1000)) * 1ms, completes: rng.below(4) > 0 }
  }))

  var chances = Chances.new(evidence)
  for _ in 0..200 {
    (age, soon) = (rng.below(60_000) * 1ms, (1 + rng.below(30_000)) * 1ms)
    expect chances.describe(age, soon) == slowly(evidence, age, soon)

    first = rng.below(chances.falls.size - 1)
    falls = chances.falls[first + 1..].first_items(1 + rng.below(1000))
    (least, most) = bounds(falls, before: chances.falls[first].hazard)
    expect least <= running_after(falls) <= most
  }
}
