import ./misfits { Misfits }
import ./records { Batch, Ending }
import ./sample_logs { busy_at, nine, seen }

const exited: Ending = :exited(busy_at(9s))

test "converters are grouped by program and size" {
  var history = History.new()
  history.add(Batch {
    boot: "a",
    records: [
      seen(1, [1s, 8s], exited, "pdf", none),
      seen(2, [1s, 8s], exited, "pdf", 10),
      seen(3, [1s, 8s], :running, "pdf", 20),
      seen(4, [1s, 8s], exited, "pdf", 30),
      seen(5, [1s, 8s], :signaled, "ocr", 2_000_000),
    ],
  })

  groups = of(history, Kills.of([Kill { pid: 4, time: nine }]))
  expect groups.map(group => "{group.program} {group.size.name}")
    == ["ocr medium", "pdf tiny", "pdf unknown"]
  expect groups[1].counts == Counts { completed: 1, killed: 1, left_running: 1 }
  expect groups[1].evidence.watched_at(8s) == 3 and groups[1].evidence.completed_at(9s) == 1
}

test "an id that's reused, or that comes again after a reboot, is another converter" {
  var history = History.new()
  an_hour_later = seen(1, [1s, 8s], exited, "pdf", 10, start: 1h)
  history.add(Batch { boot: "a", records: [seen(1, [1s, 8s], exited, "pdf", 10), an_hour_later] })
  history.add(Batch { boot: "b", records: [seen(1, [1s, 8s], :running, "pdf", 10)] })

  kills = Kills.of([Kill { pid: 1, time: nine + 1h }, Kill { pid: 1, time: nine + 2h }])
  expect of(history, kills)[0].counts == Counts { completed: 1, killed: 1, left_running: 1 }
  expect misfits.count(history, kills) == Misfits { unmatched: 1, ambiguous: 0 }
}
