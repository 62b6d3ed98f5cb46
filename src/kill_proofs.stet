// What listing more kills does to the estimates from a whole log. This file has only proofs.

part of groups

// If `more` has every kill that `fewer` has, then under it each group has as many watched at every
// age, and no higher a chance of completing. Nor does an unknown chance become known.
pub proof fn listing_only_takes_completions(
  history: History,
  fewer: [Kill],
  more: [Kill],
  before: Group,
  after: Group,
  age: Duration,
  soon: Duration,
) {
  require every kill in fewer { more.has(kill) }
  require of(history, Kills.of(fewer)).has(before)
  require of(history, Kills.of(more)).has(after)
  require before.key() == after.key()
  claim after.evidence.watched_at(age) == before.evidence.watched_at(age)
  claim if chance_of_completing(after.evidence, age, soon) is some(lower) {
    chance_of_completing(before.evidence, age, soon) is some(higher) and lower <= higher
  }

  if Kills.of(fewer) returns few and Kills.of(more) returns many {
    lives_lose_completions(members(history.converters(), before.key()), few, many)
    curves.listing_never_raises(after.evidence, before.evidence, age, soon)
  }
}

spec fn lists_all_of(many: Kills, few: Kills) -> Bool {
  every pid, listed in few.by_pid {
    every kill in listed { many.by_pid.get(pid) is some(others) and others.has(kill) }
  }
}

proof fn lives_lose_completions(converters: [Converter], few: Kills, many: Kills) {
  require lists_all_of(many, few)
  claim curves.has_fewer_completions(
    converters.flat_map(converter => converter.life(many)),
    converters.flat_map(converter => converter.life(few)),
  )

  if converters.last() is some(last) {
    lives_lose_completions(converters[..converters.size - 1], few, many)
    prove curves.has_fewer_completions(last.life(many), last.life(few))
  }
}
