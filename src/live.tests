import ./records { Batch }
import ./sample_logs
import ./sample_processes { process, snapshot_at }

// The log has process 7 of boot "b", which started at 0s, as a pdf.
fn find_at_ten(
  statuses: [Status],
  recognized: [Pid],
  boot: Text = "b",
  logged_bytes: Size? = 500,
  seen_bytes: Size? = 2_000_000,
) -> List<Live> {
  record = sample_logs.seen(7, [1s], program: "pdf", input_bytes: logged_bytes)
  var history = History.new()
  history.add(Batch { boot: "b", records: [record] }) catch _ { panic("it has one record") }
  snapshot = Snapshot { ..snapshot_at(10s, statuses), finished: 11s }
  identity = Identity { program: "ocr", input_bytes: seen_bytes }
  find(snapshot, history, boot, Map.of(recognized, pid => (pid, identity)))
}

test "the oldest come first, with ties by lower id" {
  statuses = [process(2, start: 9s), process(5, start: 4s), process(3, start: 4s), process(4)]
  expect find_at_ten(statuses, [2, 3, 4, 5]).map(each => (each.pid, each.age))
    == [(4, 10s), (3, 6s), (5, 6s), (2, 1s)]
}

test "one that has ended, or that started during the look, isn't found" {
  statuses = [process(7, state: :exited), process(8, state: :signaled), process(9, start: 11s)]
  expect find_at_ten(statuses, [8, 9]).is_empty()
}

test "a logged converter keeps its program and size, whatever it runs now" {
  recognized: List<Pid> = if each(true, false) { [7] } else { [] }
  expect find_at_ten([process(7)], recognized).map(each => "{each.program} {each.size == :tiny}")
    == ["pdf true"]
}

test "a logged converter's id isn't enough" {
  expect find_at_ten([process(7, start: 1s)], []).is_empty()
  expect find_at_ten([process(7)], [], boot: "c").is_empty()
  expect find_at_ten([process(7, start: 1s)], [7])[0].program == "ocr"
}

test "unknown size is a group only if the log says so" {
  found = find_at_ten([process(7), process(8)], [8], logged_bytes: none, seen_bytes: none)
  expect found[0].size == :unknown and found[1].size is none
}

test "workers add their processor time, and the live ones are named" {
  statuses = [
    process(9, processor: 1s),
    process(7, parent: 9, processor: 200ms),
    process(3, start: 11s, parent: 7, processor: 30ms),
    process(4, parent: 9, state: :exited, processor: 4s),
  ]

  expect find_at_ten(statuses, [9]) == [
    Live { pid: 9, program: "ocr", size: :medium, age: 10s, processor: 5230ms, workers: [3, 7] },
  ]
}
