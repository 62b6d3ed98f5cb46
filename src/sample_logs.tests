// Records and logs for tests.

import ./records { Batch, Ending, ProcessKey, Reading, Record, header }

pub const nine = Moment.from_seconds(1_799_398_800)  // 2027-01-08T09:00:00Z

pub fn busy_at(age: Duration) -> Reading { Reading { age, processor: age } }

// A converter that started `start` after nine, kept one core busy, and was seen at these ages.
pub fn seen(
  pid: Int,
  ages: [Duration],
  ending: Ending = :running,
  program: Str = "ocr",
  input_bytes: Size? = 2_000_000,
  start: Duration = 0s,
) -> Record {
  Record {
    process: ProcessKey { pid, start_ticks: start.ms() / 10 },
    started: nine + start,
    program,
    input_bytes,
    readings: ages.map(busy_at),
    ending,
  }
}

// It was seen at two ages, and the next sample, a second later, found it gone.
pub fn vanished(pid: Int, first: Duration, last: Duration, start: Duration = 0s) -> Record {
  seen(pid, [first, last], :exited(Reading { age: last + 1s, processor: last }), start: start)
}

// Each pair has a number of converters, and the age at which they were last seen alive.
pub fn many_vanished(
  first_pid: Int,
  counts: [(Int, Duration)],
  program: Str = "ocr",
) -> List<Record> {
  ages = counts.flat_map(((count, age)) => List.filled(count, age))
  List.filled_by(ages.size, at => Record { ..vanished(first_pid + at, 500ms, ages[at]), program })
}

pub fn line_of(take records: List<Record>, boot: Str = "earlier") -> Text {
  Batch { boot, records }.line()
}

pub fn log_of(take records: List<Record>) -> Text { "{header}\n{line_of(records)}" }

// Id 9 comes round again after three minutes, and 7 after an hour. Process 8 has two records.
pub fn log_with_reused_ids() -> Text {
  log_of([vanished(7, 500ms, 9.5s), vanished(9, 500ms, 9.5s), seen(8, [500ms, 20.5s])])
    + line_of([seen(8, [20.5s, 30.5s])])
    + line_of([vanished(9, 500ms, 9.5s, start: 3m)])
    + line_of([vanished(7, 500ms, 9.5s, start: 1h)])
}

// Three are watched in their first minute, and one only after an hour. An xl2pdf is seen just once.
pub fn log_with_a_gap() -> Text {
  log_of([
    vanished(1, 500ms, 9.5s),
    vanished(2, 500ms, 24.5s),
    seen(3, [500ms, 40.5s]),
    vanished(4, 1h, 1h + 99s),
    seen(5, [7s], program: "xl2pdf"),
  ])
}
