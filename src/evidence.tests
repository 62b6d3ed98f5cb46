test "a converter counts only from the age at which it was first seen" {
  evidence =
    Evidence.new([Stretch { from: 0s, to: 10s, completes: true }, Stretch { from: 5s, to: 20s }])

  expect evidence.watched_at(5s) == 1
  expect evidence.watched_at(6s) == 2
  expect evidence.watched_at(10s) == 2
  expect evidence.watched_at(11s) == 1
  expect evidence.watched_at(21s) == 0
}

test "the end of a stretch isn't a completion unless it says so" {
  evidence =
    Evidence.new([Stretch { from: 0s, to: 10s, completes: true }, Stretch { from: 0s, to: 10s }])
  expect evidence.completed_at(10s) == 1
  expect evidence.completed_at(9s) == 0
}

test "the counts change only where a stretch starts or ends" {
  evidence = Evidence.new([Stretch { from: 30s, to: 40s }, Stretch { from: 1s, to: 10s }])
  expect evidence.next_change(0s) == 1s
  expect evidence.next_change(1s) == 10s
  expect evidence.next_change(10s) == 30s
  expect evidence.next_change(40s) is none
  expect evidence.first_start_from(1s) == 1s
  expect evidence.first_start_from(2s) == 30s
}
