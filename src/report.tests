import ./evidence { Stretch }
import ./groups { Counts }
import ./samples { Sample, Seconds, completed, evidence_of, left_running, oldest_in, usual }

fn group_of(take evidence: Evidence) -> Group {
  counts = Counts { completed: 194, killed: 1, left_running: 5 }
  Group { program: "ocr", size: :medium, counts, oldest_alive: oldest_in(evidence), evidence }
}

fn report_on(take stretches: List<Stretch>, policy: Policy = usual) -> Text {
  describe(group_of(Evidence.new(stretches)), policy, 1m)
}

test "shows the curve, the timeouts and the recommendation" {
  stretches = completed(150, 25s) + completed(43, 100s) + completed(1, 8m) + left_running(6, 15m)
  expect report_on(stretches) == """
    ocr, inputs of 1 MB to 10 MB
    200 converters: 194 completed, 1 killed, 5 left running.
    The evidence covers ages 0s to 15m. Shares are of the converters that reach 0s.

                    Still                        Completes  Completions   Processor
    Age  Watched  running                        within 1m         lost  time saved
    20s      200     100%  ####################      75.0%        97.0%       71.3%
    30s       50    25.0%  #####                        0%        22.0%       62.3%
     1m       50    25.0%  #####                     86.0%        22.0%       51.5%
     2m        7     3.5%  #                            0%         0.5%       36.2%  <- give up
     5m        7     3.5%  #                            0%         0.5%       27.1%
    10m        6     3.0%  #                            0%           0%       12.9%
    15m        6     3.0%  #                                                         <- evidence ends

    Give up after 2m. That loses the completions of 0.5% of documents.
    It saves 36.2% of the processor time up to age 15m, or 25.2s a document.
    Another 3.0% are still running at 15m. If they would have completed, they're lost too.

    """
}

test "says why there's no recommendation" {
  expect report_on([]).ends_with("none was watched for long enough.\n")
  expect report_on(completed(3, 5s)).ends_with("it takes 20 completions, and the curve has 3.\n")
  expect report_on(completed(30, 5s)).ends_with("is known to lose 1.0% or less.\n")
  expect report_on(completed(199, 55s) + completed(1, 61s)).ends_with("share than it saves.\n")
}

test "says when it leaves out ages beyond a gap" {
  expect report_on(completed(3, 5s) + left_running(1, 2h, from: 1h)).contains("a gap separates")
}

test "any evidence can be described" (samples: List<Sample>) {
  expect not describe(group_of(evidence_of(samples)), usual, 2s).contains("NaN")
}

// Returns the age of each row of the table, with a star if it's marked to give up.
fn ages_in(report: Str) -> Text {
  rows = report.lines().filter(line => line.contains("#"))
  rows
    .map(row => "{row.trim().cut(' ').0}{if row.ends_with("give up") { "*" } else { "" }}")
    .join(" ")
}

test "the floor has one row, in order of age, even before the first completion" {
  (floor, ages) = each(
    (1s, "1s* 20s 30s 1m 2m"),
    (7s, "7s* 20s 30s 1m 2m"),
    (20s, "20s* 30s 1m 2m"),
    (22s, "20s 22s* 30s 1m 2m"),
    (1m, "20s 30s 1m* 2m"),
    (119s, "20s 30s 1m 1m59s* 2m"),
  )

  stretches = completed(20, 25s) + left_running(20, 2m)
  report = report_on(stretches, Policy { max_loss: certain, max_stuck: 0, floor })
  expect ages_in(report) == ages
  expect report.ends_with("they're lost too.\nWithout --at-least it would be 100ms.\n")
}

test "says why a floor beyond the evidence leaves no timeout, and marks no row" {
  report = report_on(completed(195, 45s) + left_running(5, 3m), Policy { ..usual, floor: 200s })
  expect ages_in(report) == "30s 1m 2m 3m"
  expect report.cut_text("<- evidence ends\n\n").1 == """
    No timeout is recommended: the evidence doesn't show what giving up after 3m20s would lose.
    Without --at-least it would be 1m.

    """
}

// The twenty completions at 1s let most groups have a timeout.
test "a floor changes a report only where its timeout was shorter" (
  samples: List<Sample>,
  seconds: Seconds,
  is_lax: Bool,
) {
  stretches = completed(20, 1s) + evidence_of(samples).stretches
  policy = if is_lax { Policy { max_loss: certain / 2, max_stuck: certain / 2 } } else { usual }
  floor = (seconds + 1) * 1s
  evidence = Evidence.new(stretches)
  advice = timeouts.analyze(evidence, oldest_in(evidence), policy)?.advice

  before = report_on(stretches, policy)
  after = report_on(stretches, Policy { ..policy, floor })
  if advice is some(:give_up(chosen)) and chosen.timeout < floor {
    expect after.ends_with("\nWithout --at-least it would be {duration(chosen.timeout)}.\n")
    expect after.contains("Give up after {floor}.") != after.contains("No timeout")
  } else {
    expect after == before
  }
}

type Tenths = Int where 0 <= it <= 10

test "the table marks just the recommended timeout, in order of age, and adds no other row" (
  samples: List<Sample>,
  seconds: Seconds,
  max_loss: Tenths,
  floor: Seconds,
) {
  stretches =
    completed(20, (seconds + 1) * 1s) + left_running(20, 5m) + evidence_of(samples).stretches
  policy = Policy { max_loss: certain / 10 * max_loss, max_stuck: certain, floor: floor * 1s }
  evidence = Evidence.new(stretches)
  analysis = timeouts.analyze(evidence, oldest_in(evidence), policy) else panic("some were watched")

  // A round timeout has a row unless all are still running at a longer one.
  var ages = analysis.comparisons
    .map(each => each.timeout)
    .filter(age => not analysis.comparisons.any(it => it.timeout > age and it.stopped == certain))
  advised = if analysis.advice is :give_up(chosen) { some(chosen.timeout) } else { none }
  if advised is some(age) { ages.push_unique(age) }

  rows = ages.sorted().map(age => "{duration(age)}{if advised == age { "*" } else { "" }}")
  expect ages_in(report_on(stretches, policy))
    == (rows + [duration(analysis.curve.end())]).join(" ")
}
