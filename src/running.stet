// Holds the converters that are running now against their groups' timeouts.

import unicode
import ./chances { Chances }
import ./groups { Group, SizeClass }
import ./live { Live }
import ./records { Pid }
import ./timeouts { Policy }
import ./wording { duration }

type GroupKey = (Text, SizeClass)

fn key_of(converter: Live) -> GroupKey? { (copy converter.program, try converter.size) }

// The timeout of each group that has one.
pub type Timeouts { by_group: Map<GroupKey, Duration> }

pub fn Timeouts.new(groups: [Group], policy: Policy) -> Timeouts {
  var by_group = Map<GroupKey, Duration>()
  for group in groups {
    analysis = timeouts.analyze(group.evidence, group.oldest_alive, policy) else continue
    if analysis.advice is :give_up(chosen) {
      by_group[(copy group.program, group.size)] = chosen.timeout
    }
  }

  Timeouts { by_group }
}

fn Timeouts.of(self, converter: Live) -> Duration? { @by_group.get(try key_of(converter)) }

fn Timeouts.is_overdue(self, converter: Live) -> Bool {
  @of(converter) is some(timeout) and converter.age > timeout
}

// Each list has an overdue converter, and then its workers.
fn overdue_ids(converters: [Live], limits: Timeouts) -> List<List<Pid>> {
  converters
    .filter(converter => limits.is_overdue(converter))
    .map(converter => [converter.pid] + converter.workers)
}

pub fn list_overdue(converters: [Live], limits: Timeouts) -> Text {
  overdue_ids(converters, limits).map(ids => ids.map(pid => "{pid}").join(" ") + "\n").join("")
}

pub type Estimates { by_group: Map<GroupKey, Chances>, soon: Duration }

pub fn Estimates.new(groups: [Group], soon: Duration) -> Estimates {
  by_group =
    Map.of(groups, group => ((copy group.program, group.size), Chances.new(group.evidence)))
  Estimates { by_group, soon }
}

fn Estimates.of(edit self, converter: Live) -> Text {
  key = key_of(converter) else return "?"
  edit chances = @by_group.get(key) else return "?"
  chances.describe(converter.age, @soon)
}

pub fn describe(converters: [Live], limits: Timeouts, edit estimates: Estimates) -> Text {
  if converters.is_empty() { return "No converters are running.\n" }

  within = "Completes within {duration(estimates.soon)}"
  var rows: List<List<Text>> = [
    ["Process", "Program", "Size group", "Age", "Processor time", within, "Timeout"],
  ]
  for converter in converters {
    var row: List<Text> = [
      "{converter.pid}",
      converter.program,
      converter.size?.label else "no group (size unknown)",
      duration(converter.age),
      duration(converter.processor),
      estimates.of(converter),
      limits.of(converter).map(duration) else "none",
    ]

    if limits.is_overdue(converter) { row.push("<- overdue") }
    rows.push(row)
  }

  overdue = converters.count(converter => limits.is_overdue(converter))
  unicode.format_table(rows, [:right, :left, :left, :right, :right, :right, :right])
    + "\n{converters.size.with_noun("converter", "converters")} running, "
    + "{overdue.with_commas()} overdue.\n"
}
