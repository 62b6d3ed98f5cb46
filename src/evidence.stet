// Counts how many converters were being watched at each age, and how many completed at it.

// The time since a converter started.
pub type Age = Duration where it >= 0s

// A part of one converter's life that was watched without a break. It covers the ages above `from`,
// up to and including `to`, so one converter's stretches can follow each other without overlapping.
pub data Stretch {
  from: Age,
  to: Age,
  completes: Bool = false,   // The converter completed at `to`.
  processor: Duration = 0s,  // the processor time that it used meanwhile
} where from < to

// The stretches of one group of converters, with their ends sorted so that counts are quick.
pub type Evidence {
  pub readonly stretches: List<Stretch>,
  starts: List<Duration>,
  ends: List<Duration>,
  completions: List<Duration>,
}
  claim @starts.is_sorted() and is_permutation(@starts, @stretches.map(stretch => stretch.from))
  claim @ends.is_sorted() and is_permutation(@ends, @stretches.map(stretch => stretch.to))
  claim @completions.is_sorted()
    and is_permutation(
      @completions,
      @stretches.filter(stretch => stretch.completes).map(stretch => stretch.to),
    )

pub fn Evidence.new(take stretches: List<Stretch>) -> Evidence {
  claim result.stretches == old stretches

  var starts: List<Duration> = stretches.map(stretch => stretch.from)
  var ends: List<Duration> = stretches.map(stretch => stretch.to)
  var completions: List<Duration> =
    stretches.filter(stretch => stretch.completes).map(stretch => stretch.to)
  starts.sort()
  ends.sort()
  completions.sort()
  Evidence { stretches, starts, ends, completions }
}

fn count_below(sorted: [Duration], age: Duration) -> Size {
  proved require sorted.is_sorted()
  claim result == sorted.count(other => other < age)

  sorted.partition_point(other => other < age)
}

fn count_up_to(sorted: [Duration], age: Duration) -> Size {
  proved require sorted.is_sorted()
  claim result == sorted.count(other => other <= age)

  sorted.partition_point(other => other <= age)
}

// Returns how many converters could have been seen to complete at this age: the risk set.
pub fn Evidence.watched_at(self, age: Duration) -> Size {
  claim result == @stretches.count(stretch => stretch.from < age and age <= stretch.to)

  count_below(@starts, age) - count_below(@ends, age)
}

pub fn Evidence.completed_at(self, age: Duration) -> Size {
  claim result == @stretches.count(stretch => stretch.completes and stretch.to == age)

  count_up_to(@completions, age) - count_below(@completions, age)
}

fn first_above(sorted: [Duration], age: Duration) -> Duration? {
  proved require sorted.is_sorted()
  claim if result is some(first) { first > age and sorted.has(first) }
  claim every other in sorted { other <= age or (result is some(first) and first <= other) }

  sorted.get(sorted.partition_point(other => other <= age))
}

// Returns the first age above this one at which a stretch starts or ends.
pub fn Evidence.next_change(self, age: Duration) -> Duration? {
  claim if result is some(next) {
    next > age and any stretch in @stretches { stretch.from == next or stretch.to == next }
  }

  claim every stretch in @stretches {
    (stretch.from <= age or (result is some(next) and next <= stretch.from))
      and (stretch.to <= age or (result is some(next) and next <= stretch.to))
  }

  start = first_above(@starts, age) else return first_above(@ends, age)
  end = first_above(@ends, age) else return start
  min(start, end)
}

// Returns the first age, from this one on, at which a stretch starts.
pub fn Evidence.first_start_from(self, age: Duration) -> Duration? {
  claim if result is some(first) {
    first >= age and any stretch in @stretches { stretch.from == first }
  }

  claim every stretch in @stretches {
    stretch.from < age or (result is some(first) and first <= stretch.from)
  }

  @starts.get(count_below(@starts, age))
}
