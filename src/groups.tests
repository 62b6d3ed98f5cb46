import ./records { Ending, Reading, Record }

const noon = Moment.from_seconds(1_799_409_600)
const exited: Ending = :exited(Reading { age: 9s, processor: 0s })

fn record(pid: Int, program: Str, input_bytes: Size?, ending: Ending, start: Size = 0) -> Record {
  Record {
    process: ProcessKey { pid, start_ticks: start },
    started: noon + start * 10ms,
    program,
    input_bytes,
    readings: [Reading { age: 1s, processor: 0s }, Reading { age: 8s, processor: 0s }],
    ending,
  }
}

test "each size class begins at its round number" {
  expect size_class(0) == :tiny and size_class(99_999) == :tiny
  expect size_class(100_000) == :small and size_class(999_999) == :small
  expect size_class(1_000_000) == :medium and size_class(9_999_999) == :medium
  expect size_class(10_000_000) == :large and size_class(99_999_999) == :large
  expect size_class(100_000_000) == :huge and size_class(none) == :unknown
}

test "converters are grouped by program and size" {
  var history = History.new()
  history.add(Batch {
    boot: "a",
    records: [
      record(1, "pdf", none, exited),
      record(2, "pdf", 10, exited),
      record(3, "pdf", 20, :running),
      record(4, "pdf", 30, exited),
      record(5, "ocr", 2_000_000, :signaled),
    ],
  })

  groups = history.groups(Kills.of([Kill { pid: 4, time: noon }]))
  expect groups.map(group => "{group.program} {group.size.name}")
    == ["ocr medium", "pdf tiny", "pdf unknown"]
  expect groups[1].counts == Counts { completed: 1, killed: 1, left_running: 1 }
  expect groups[1].evidence.watched_at(8s) == 3 and groups[1].evidence.completed_at(9s) == 1
}

test "an id that's reused, or that comes again after a reboot, is another converter" {
  var history = History.new()
  an_hour_later = record(1, "pdf", 10, exited, start: 360_000)
  history.add(Batch { boot: "a", records: [record(1, "pdf", 10, exited), an_hour_later] })
  history.add(Batch { boot: "b", records: [record(1, "pdf", 10, :running)] })

  kills = Kills.of([Kill { pid: 1, time: noon + 1h }, Kill { pid: 1, time: noon + 2h }])
  expect history.groups(kills)[0].counts == Counts { completed: 1, killed: 1, left_running: 1 }
  expect history.count_misfits(kills) == Misfits { unmatched: 1, ambiguous: 0 }
}
