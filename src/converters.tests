import ./kills { Kill }
import ./sample_logs { nine, seen }

// It uses half a core, so that its processor time can't be taken for its age.
fn half_busy(seconds: Int) -> Reading { Reading { age: seconds * 1s, processor: seconds * 500ms } }

fn record(ages: [Int], ending: Ending, started: Moment = nine) -> Record {
  Record { ..seen(7, [0s], input_bytes: 5), started, readings: ages.map(half_busy), ending }
}

fn describe(converter: Converter, listed: [Kill] = []) -> Text {
  kills = Kills.of(listed)
  parts = converter.stretches(kills).map(stretch => {
    "{stretch.from.seconds()}-{stretch.to.seconds()}{if stretch.completes { "!" } else { "" }}"
  })

  "{converter.fate(kills).name} {parts.join(" ")}"
}

test "only a converter that exited completes" {
  expect describe(Converter.new(record([5, 9], :exited(half_busy(10))))) == "completed 5-9 9-10!"
  expect describe(Converter.new(record([5, 9], :running))) == "left_running 5-9"
  expect describe(Converter.new(record([5, 9], :signaled_at(half_busy(10))))) == "killed 5-9 9-10"
  expect describe(Converter.new(record([5, 9], :signaled))) == "killed 5-9"
}

test "a listed converter counts until it was found gone, and doesn't complete there" {
  converter = Converter.new(record([5, 3599], :exited(half_busy(3600))))
  expect describe(converter, [Kill { pid: 7, time: nine + 1h }]) == "killed 5-3599 3599-3600"
  expect describe(converter, [Kill { pid: 7, time: nine + 2h }]) == "completed 5-3599 3599-3600!"
}

test "a kill's time can be as late as the sample that found the converter dead" {
  converter = Converter.new(record([5], :signaled_at(half_busy(3600))))
  expect converter.latest == nine + 1h
}

test "a kill is matched even if the clock was set while the converter ran" {
  var converter = Converter.new(record([1, 60], :running))
  converter.add(record([60], :exited(half_busy(61)), started: nine - 3h))
  expect converter.fate(Kills.of([Kill { pid: 7, time: nine - 3h + 61s }])) == :killed
}

test "the ages between two watches don't count, and the group stays the first one" {
  var converter = Converter.new(record([1, 60], :running))
  converter.add(record([60, 120], :running))
  converter.add(Record { ..record([500, 510], :exited(half_busy(511))), input_bytes: none })
  expect describe(converter) == "completed 1-60 60-120 500-510 510-511!"
  expect converter.input_bytes == 5
  expect converter.stretches(Kills.of([])).map(each => each.processor) == [29.5s, 30s, 5s, 500ms]
}

test "a converter that's seen again hadn't completed" {
  var converter = Converter.new(record([1], :exited(half_busy(2))))
  converter.add(record([8, 9], :running))
  expect describe(converter) == "left_running 8-9"
}

test "a record can't be counted twice" {
  var converter = Converter.new(record([1, 60], :running))
  expect converter.add(record([1, 60], :running)) fails Overlap { pid: 7 }
}
