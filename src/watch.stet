// The observer's loop, which samples the processes and saves what it has seen.

import sockets
import ./log_file
import ./processes { since_boot }
import ./recognition
import ./records { Batch }
import ./tracker { Tracker }

const save_interval = 1m

// A sample may be this much later than two intervals before it counts as a stall.
const stall_leeway = 2s

// Runs until `length` has passed, or a signal asks it to stop.
pub fn run(edit log: log_file.Writer, programs: [Text], interval: Duration, length: Duration) {
  boot = processes.boot_id()
  var tracker = Tracker.new(max_gap: interval * 2 + stall_leeway)
  var saved_at = since_boot()
  deadline = saved_at + length

  sockets.receive_signals([:int, :term, :hup], signals => {
    loop {
      sampled_at = sample(edit tracker, programs) catch e {
        save(edit log, boot, edit tracker)
        fail e
      }

      if sampled_at >= deadline { break }
      if sampled_at - saved_at >= save_interval {
        save(edit log, boot, edit tracker)
        saved_at = sampled_at
      }

      // There's no last sample after a signal. At a shutdown the converters get one too, and their
      // deaths would look like completions.
      if is_stopped_before(signals, min(sampled_at + interval, deadline)) { break }
    }

    save(edit log, boot, edit tracker)
  })
}

// Returns the time of the sample.
fn sample(edit tracker: Tracker, programs: [Text]) -> Duration {
  snapshot = processes.take_snapshot(tracker.followed_keys())
  if tracker.is_too_late(snapshot) {
    Log.line("too-long: a sample was late, so the time since the one before doesn't count")
  }

  tracker.observe(snapshot, (status, started) => recognition.identify(status, started, programs))
  snapshot.time
}

fn save(edit log: log_file.Writer, boot: Str, edit tracker: Tracker) {
  records = tracker.take_records()
  if not records.is_empty() { log.add(Batch { boot, records }) }
}

// Waits until this time since boot, and returns true if a signal comes first.
fn is_stopped_before(signals: sockets.SignalQueue, time: Duration) -> Bool {
  loop {
    if signals.next(wait: max(time - since_boot(), 0s)) is not none { return true }
    if since_boot() >= time { return false }
  }
}
