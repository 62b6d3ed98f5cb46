import ./sample_logs { nine }

test "reads ids, with or without times, and ignores other columns" {
  expect parse("pid,time,document\n7,2027-01-08T10:00:00+01:00,a.pdf\n 8 ,,b.pdf\n")
    == [Kill { pid: 7, time: nine }, Kill { pid: 8, time: none }]
  expect parse("pid, time\n7, \n") == [Kill { pid: 7, time: none }]
  expect parse("pid,time\n").is_empty()
}

test "a list that can't be understood is refused, since a skipped kill would be a completion" {
  text =
    each("7\n", "7\n8\n", "id\n7\n", "pid,time\nseven,\n", "pid,time\n0,\n", "pid,time\n7,noon\n")
  expect parse(text) fails _
}

test "a kill applies to the converter that had the id at about that time" {
  kills = Kills.of([Kill { pid: 7, time: nine }, Kill { pid: 8, time: none }])
  expect kills.includes(7, nine - 1h, nine + 1h)
  expect kills.includes(7, nine - 1h, nine - 5m)
  expect not kills.includes(7, nine - 1h, nine - 6m)
  expect not kills.includes(7, nine + 6m, nine + 1h)
  expect kills.includes(8, nine + 24h, nine + 25h)
  expect not kills.includes(9, nine - 1h, nine + 1h)
}

table Column   | heading: Str | cell: Str {
  pid          | "pid"        | "7"
  capital_pid  | "PID"        | "8"
  time         | "time"       | "2027-01-08T09:00:00Z"
  capital_time | "Time"       | "2027-01-08T10:00:00Z"
  timestamp    | "timestamp"  | "2027-01-08T11:00:00Z"
  document     | "document"   | "a.pdf"
}

test "whatever its columns, a list is read with its ids and its times, or is refused" (
  drawn: List<Column>,
  has_row: Bool,
) {
  columns = Set.of(drawn).keys()
  var text = columns.map(column => column.heading).join(",") + "\n"
  if has_row { text.add(columns.map(column => column.cell).join(",")) }

  if not (columns.has(:pid) and columns.has(:time)) {
    expect parse(text) fails _
  } else if has_row {
    expect parse(text) == [Kill { pid: 7, time: nine }]
  } else {
    expect parse(text).is_empty()
  }
}
