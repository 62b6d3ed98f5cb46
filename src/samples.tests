// Evidence for tests, in whole seconds, and a policy to judge it by.

import ./curves { certain }
import ./evidence { Evidence, Stretch }
import ./timeouts { Policy }

// These are the command line's defaults.
pub const usual = Policy { max_loss: certain / 100, max_stuck: certain / 20 }

// With so few ages, generated stretches often tie, touch and leave gaps.
pub type Seconds = Int where 0 <= it <= 12
pub data Sample { from: Seconds, extra: Seconds, completes: Bool, is_busy: Bool }

pub fn Sample.to(self) -> Int { @from + @extra + 1 }

pub fn evidence_of(samples: [Sample]) -> Evidence {
  Evidence.new(samples.map(sample => Stretch {
    from: sample.from * 1s,
    to: sample.to() * 1s,
    completes: sample.completes,
    processor: if sample.is_busy { (sample.extra + 1) * 1s } else { 0s },
  }))
}

// Returns `count` converters that used one core all the time, and completed at the age `to`.
pub fn completed(count: Size, to: Duration, from: Duration = 0s) -> List<Stretch> {
  List.filled(count, Stretch { from, to, completes: true, processor: to - from })
}

// Returns `count` converters that used one core all the time, and were left running at `to`.
pub fn left_running(count: Size, to: Duration, from: Duration = 0s) -> List<Stretch> {
  List.filled(count, Stretch { from, to, processor: to - from })
}

// Takes each converter to have been seen alive to the very end of its stretch.
pub fn oldest_in(evidence: Evidence) -> Duration {
  evidence.stretches.map(stretch => stretch.to).max() else 0s
}

// A slow estimate of the chance of getting from one age to another, a second at a time.
pub fn model_running(samples: [Sample], start: Int, age: Int) -> F64? {
  var running = 1.0
  for second in start + 1..=age {
    watched = samples.filter(sample => sample.from < second <= sample.to())
    if watched.is_empty() {
      return if running == 0.0 { 0.0 } else { none }
    }

    ended = watched.count(sample => sample.completes and sample.to() == second)
    running *= 1.0 - F64(ended) / F64(watched.size)
  }

  running
}
