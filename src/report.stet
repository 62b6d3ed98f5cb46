// Describes a group's curve, its timeouts and the recommendation.

import printf
import unicode
import ./curves { Chance, Curve, certain, chance_of_completing }
import ./evidence { Evidence }
import ./groups { Group }
import ./timeouts { Analysis, Comparison, Policy }
import ./wording { chance, duration, percent }

const bar_width = 20

fn title(group: Group) -> Text {
  "{printf.replace_control_chars(group.program)}, {group.size.label}"
}

pub fn describe(group: Group, policy: Policy, soon: Duration) -> Text {
  counts = group.counts
  heading = "{title(group)}\n{counts.total().with_noun("converter", "converters")}: "
    + "{counts.completed.with_commas()} completed, {counts.killed.with_commas()} killed, "
    + "{counts.left_running.with_commas()} left running.\n"

  analysis = timeouts.analyze(group.evidence, group.oldest_alive, policy)
    else return heading + "No timeout is recommended: none was watched for long enough.\n"

  heading
    + coverage(group.evidence, analysis.curve)
    + "\n"
    + curve_table(group.evidence, analysis, soon)
    + "\n"
    + recommendation(analysis, policy)
    + without_floor(analysis)
}

fn coverage(evidence: Evidence, curve: Curve) -> Text {
  start = duration(curve.start)
  var text = "The evidence covers ages {start} to {duration(curve.end())}. "
    + "Shares are of the converters that reach {start}.\n"
  if evidence.stretches.any(stretch => stretch.from < curve.start or stretch.to > curve.end()) {
    text.add("Other ages were watched too, but a gap separates them from these.\n")
  }

  text
}

fn bar(running: Chance) -> Text { "#".repeat((running * bar_width).ceil_div(certain)) }

fn shown_comparisons(analysis: Analysis) -> List<Comparison> {
  // A recommended timeout has just one row, with its own figures.
  claim if analysis.advice is :give_up(chosen) {
    result.count(row => row.timeout == chosen.timeout) == 1
      and any row in result { identical(row, chosen) }
  }

  // One row is enough for the ages before the first completion.
  first = analysis.comparisons.find_last_where(comparison => comparison.stopped == certain) else 0
  var shown = copy analysis.comparisons[first..]
  if analysis.advice is :give_up(chosen) {
    shown.retain(comparison => comparison.timeout != chosen.timeout)
    shown.insert(shown.partition_point(comparison => comparison.timeout < chosen.timeout), chosen)
  }

  shown
}

fn curve_table(evidence: Evidence, analysis: Analysis, soon: Duration) -> Text {
  var rows: List<List<Text>> = [
    ["", "", "Still", "", "Completes", "Completions", "Processor"],
    ["Age", "Watched", "running", "", "within {duration(soon)}", "lost", "time saved"],
  ]

  for comparison in shown_comparisons(analysis) {
    var row = curve_cells(evidence, comparison.timeout, comparison.stopped)
    row.push(chance_of_completing(evidence, comparison.timeout, soon).map(chance) else "?")
    row.push(chance(comparison.lost))
    row.push(percent(comparison.saved_share))
    if analysis.advice is :give_up(chosen) and chosen.timeout == comparison.timeout {
      row.push("<- give up")
    }

    rows.push(row)
  }

  var last_row = curve_cells(evidence, analysis.curve.end(), analysis.curve.unfinished())
  last_row.append(["", "", "", "<- evidence ends"])
  rows.push(last_row)
  unicode.format_table(rows, [:right, :right, :right, :left, :right, :right, :right])
}

fn curve_cells(evidence: Evidence, age: Duration, running: Chance) -> List<Text> {
  [duration(age), evidence.watched_at(age).with_commas(), chance(running), bar(running)]
}

fn recommendation(analysis: Analysis, policy: Policy) -> Text {
  reason = match analysis.advice {
    :give_up(chosen) => return describe_choice(chosen, analysis.curve)
    :no_timeout(:too_few_completions) =>
      "it takes {timeouts.min_completions} completions, and the curve has "
        + "{analysis.curve.completions()}"
    :no_timeout(:loses_too_many) =>
      "none within the evidence is known to lose {chance(policy.max_loss)} or less"
    :no_timeout(:saves_too_little) => "each safe one would lose a larger share than it saves"
    :no_timeout(:floor_lacks_evidence) =>
      "the evidence doesn't show what giving up after {duration(policy.floor)} would lose"
  }

  "No timeout is recommended: {reason}.\n"
}

fn describe_choice(chosen: Comparison, curve: Curve) -> Text {
  end = duration(curve.end())
  var text = "Give up after {duration(chosen.timeout)}. That loses the completions of "
    + "{chance(chosen.lost)} of documents.\nIt saves {percent(chosen.saved_share)} of the "
    + "processor time up to age {end}, or {chosen.saved_seconds.to_fixed(1)}s a document.\n"
  if curve.unfinished() > 0 {
    text.add("Another {chance(curve.unfinished())} are still running at {end}. ")
    text.add("If they would have completed, they're lost too.\n")
  }

  text
}

fn without_floor(analysis: Analysis) -> Text {
  too_short = analysis.too_short else return ""
  "Without --at-least it would be {duration(too_short.timeout)}.\n"
}

pub fn describe_chance(group: Group, age: Duration, soon: Duration) -> Text {
  estimate = chance_of_completing(group.evidence, age, soon) else {
    ages = "{duration(age)} to {duration(age + soon)}"
    return "{title(group)}: unknown, since the evidence doesn't cover ages {ages}\n"
  }

  watched = group.evidence.watched_at(age + 1us).with_commas()
  "{title(group)}: {chance(estimate)} within {duration(soon)} ({watched} watched at this age)\n"
}
