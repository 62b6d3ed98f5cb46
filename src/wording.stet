// Writes numbers for people to read.

import ./curves { Chance, certain }

// Writes 90s as 1m30s and 2h as 2h. Longer times drop more of their fraction.
pub fn duration(time: Duration) -> Text {
  if time < 1s { return "{time.round_down(1ms)}" }
  if time < 1m { return "{time.round_down(100ms)}" }

  seconds = time.seconds()
  parts = [(seconds / 3600, "h"), (seconds / 60 % 60, "m"), (seconds % 60, "s")]
  parts.filter(part => part.0 > 0).map(part => "{part.0}{part.1}").join("")
}

// Only none at all is 0%, and only all is 100%.
pub fn percent(share: F64) -> Text {
  if share == 0.0 { return "0%" }
  if share == 1.0 { return "100%" }
  if share < 0.001 { return "<0.1%" }
  if share > 0.999 { return ">99.9%" }
  "{(share * 100.0).to_fixed(1)}%"
}

pub fn chance(value: Chance) -> Text { percent(F64(value) / F64(certain)) }

expect [20ms, 1.26s, 1m, 90.5s, 2h, 2h + 5s].map(duration)
  == ["20ms", "1.2s", "1m", "1m30s", "2h", "2h5s"]

expect [0.0, 0.0004, 0.025, 0.9996, 1.0].map(percent) == ["0%", "<0.1%", "2.5%", ">99.9%", "100%"]
