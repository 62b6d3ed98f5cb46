const line = `{"boot":"b","records":[{"process":{"pid":7,"start_ticks":100},`
  + `"started":"2027-01-08T09:00:00.000Z","program":"ocr","input_bytes":5,`
  + `"readings":[{"age":0.5,"processor":0.25}],`
  + `"ending":{"exited":{"age":1.5,"processor":0.25}}}]}`

test "a batch is one line, which reads back" {
  batch = Batch.from_line(line)
  expect batch.records[0].ending == :exited(Reading { age: 1.5s, processor: 250ms })
  expect batch.line() == "{line}\n"
}

test "a death by a signal reads back, with or without its reading" {
  dated = line.replace("exited", "signaled_at")
  expect Batch.from_line(dated).records[0].ending
    == :signaled_at(Reading { age: 1.5s, processor: 250ms })
  expect Batch.from_line(dated).line() == "{dated}\n"

  undated = line.replace(`{"exited":{"age":1.5,"processor":0.25}}`, `"signaled"`)
  expect Batch.from_line(undated).records[0].ending == :signaled
}

test "no part of a torn line is taken for a batch" {
  expect Batch.from_line(line.bytes[..each(0..line.size)]) fails json.Error { .. }
}

test "impossible readings are refused" {
  (good, bad) = each(
    (`"age":1.5`, `"age":0.5`),
    (`"age":0.5`, `"age":-1`),
    (`"age":1.5,"processor":0.25`, `"age":1.5,"processor":0.1`),
    (`[{"age":0.5,"processor":0.25}]`, `[]`),
    (`[{"age":0.5,`, `[{"age":0.7,"processor":0},{"age":0.5,`),
  )
  ending = each("exited", "signaled_at")
  expect Batch.from_line(line.replace(good, bad).replace("exited", ending)) fails json.Error { .. }
}
