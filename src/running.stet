// Holds the converters that are running now against their groups' timeouts.

import unicode
import ./chances { Chances }
import ./curves
import ./groups { Group, GroupKey }
import ./history { History }
import ./kills { Kills }
import ./live { Live }
import ./records { Pid }
import ./timeouts { Policy }
import ./wording { duration }

fn key_of(converter: Live) -> GroupKey? { (copy converter.program, try converter.size) }

// The timeout of each group that has one.
pub type Timeouts { by_group: Map<GroupKey, Duration> }

// This is the advice that a report prints for the group.
spec fn recommended(group: Group, policy: Policy) -> Duration? {
  if timeouts.analyze(group.evidence, group.oldest_alive, policy) returns some(analysis)
      and analysis.advice is :give_up(chosen) {
    return chosen.timeout
  }

  none
}

pub fn Timeouts.new(groups: [Group], policy: Policy) -> Timeouts {
  claim every group in groups {
    recommended(group, policy) is none or result.by_group.has(group.key())
  }

  claim every key, timeout in result.by_group {
    any group in groups { group.key() == key and recommended(group, policy) == timeout }
  }

  var by_group = Map<GroupKey, Duration>()
  for group in groups {
    analysis = timeouts.analyze(group.evidence, group.oldest_alive, policy) else continue
    if analysis.advice is :give_up(chosen) { by_group[group.key()] = chosen.timeout }
  }

  Timeouts { by_group }
}

fn Timeouts.of(self, converter: Live) -> Duration? { @by_group.get(try key_of(converter)) }

fn Timeouts.is_overdue(self, converter: Live) -> Bool {
  @of(converter) is some(timeout) and converter.age > timeout
}

spec fn is_in(converter: Live, group: Group) -> Bool {
  converter.program == group.program and converter.size == group.size
}

// A converter is overdue just when it's older than the timeout that's recommended for its group.
pub proof fn overdue_follows_the_report(
  history: History,
  kills: Kills,
  policy: Policy,
  converter: Live,
) {
  claim if groups.of(history, kills) returns all and Timeouts.new(all, policy) returns limits {
    limits.is_overdue(converter) == any group in all {
      is_in(converter, group)
        and recommended(group, policy) is some(timeout)
        and converter.age > timeout
    }
  }

  if groups.of(history, kills) returns all {
    prove every i, one in all {
      every j, other in all {
        i == j or one.program != other.program or one.size != other.size
      }
    } by {
      spec members = groups.members(history.converters(), one.key())
      spec member = members[0]
      prove history.converters().has(member) and groups.belongs(member, one.key())
    }
  }
}

// Nothing is overdue on a guess. Its own group has 20 completions, and at its age the curve stands
// no higher than the two limits together.
pub proof fn overdue_is_rare(all: [Group], policy: Policy, converter: Live) {
  claim if Timeouts.new(all, policy) returns limits and limits.is_overdue(converter) {
    any group in all {
      is_in(converter, group)
        and timeouts.analyze(group.evidence, group.oldest_alive, policy) returns _
        and timeouts.analyze(group.evidence, group.oldest_alive, policy) is some(analysis)
        and curves.completions_on(group.evidence.stretches, analysis.curve) >= 20
        and (analysis.curve.running_at(converter.age) else analysis.curve.unfinished())
          <= policy.max_loss + policy.max_stuck
    }
  }
}

// No converter is overdue until it's older than the floor.
pub proof fn floor_spares_the_young(all: [Group], policy: Policy, converter: Live) {
  claim if Timeouts.new(all, policy) returns limits and limits.is_overdue(converter) {
    converter.age > policy.floor
  }
}

// Each list has an overdue converter, and then its workers.
fn overdue_ids(converters: [Live], limits: Timeouts) -> List<List<Pid>> {
  spec overdue = converters.filter(converter => limits.is_overdue(converter))
  claim result.size == overdue.size and every i, ids in result {
    ids.first() == overdue[i].pid and ids[1..] == overdue[i].workers
  }

  converters
    .filter(converter => limits.is_overdue(converter))
    .map(converter => [converter.pid] + converter.workers)
}

// Returns the live converters of the programs in `named`, or of all the log's if that's empty. Call
// it after all that takes long, so that the process ids are fresh.
fn look(history: History, groups: [Group], named: [Text]) -> List<Live> {
  programs = Set.of(groups.map(group => copy group.program)).keys()
  var converters = live.look(history, programs)
  converters.retain(converter => named.is_empty() or named.has(converter.program))
  converters
}

// Looks at the machine, and returns a line of process ids for each overdue converter.
pub fn list_overdue(history: History, groups: [Group], named: [Text], policy: Policy) -> Text {
  limits = Timeouts.new(groups, policy)
  converters = look(history, groups, named)
  overdue_ids(converters, limits).map(ids => ids.map(pid => "{pid}").join(" ") + "\n").join("")
}

// Each group's chances of completing within `soon`.
type Estimates { by_group: Map<GroupKey, Chances>, soon: Duration }

fn Estimates.new(groups: [Group], soon: Duration) -> Estimates {
  by_group = Map.of(groups, group => (group.key(), Chances.new(group.evidence)))
  Estimates { by_group, soon }
}

fn Estimates.of(edit self, converter: Live) -> Text {
  key = key_of(converter) else return "?"
  edit chances = @by_group.get(key) else return "?"
  chances.describe(converter.age, @soon)
}

// Looks at the machine, and returns a table of its converters.
pub fn describe(
  history: History,
  groups: [Group],
  named: [Text],
  policy: Policy,
  soon: Duration,
) -> Text {
  limits = Timeouts.new(groups, policy)
  var estimates = Estimates.new(groups, soon)
  table_of(look(history, groups, named), limits, edit estimates)
}

fn table_of(converters: [Live], limits: Timeouts, edit estimates: Estimates) -> Text {
  if converters.is_empty() { return "No converters are running.\n" }

  within = "Completes within {duration(estimates.soon)}"
  var rows: List<List<Text>> = [
    ["Process", "Program", "Size group", "Age", "Processor time", within, "Timeout"],
  ]
  for converter in converters {
    var row: List<Text> = [
      "{converter.pid}",
      converter.program,
      converter.size?.label else "no group (size unknown)",
      duration(converter.age),
      duration(converter.processor),
      estimates.of(converter),
      limits.of(converter).map(duration) else "none",
    ]

    if limits.is_overdue(converter) { row.push("<- overdue") }
    rows.push(row)
  }

  overdue = converters.count(converter => limits.is_overdue(converter))
  unicode.format_table(rows, [:right, :left, :left, :right, :right, :right, :right])
    + "\n{converters.size.with_noun("converter", "converters")} running, "
    + "{overdue.with_commas()} overdue.\n"
}
