// The observer's loop, which samples the processes and saves what it has seen.

import sockets
import ./log_file
import ./processes { Snapshot, since_boot }
import ./recognition
import ./records { Batch }
import ./tracker { Tracker }

const save_interval = 1m

// A sample may be this much later than two intervals before it counts as a stall.
const stall_leeway = 2s

// Runs until `length` has passed, or a signal asks it to stop.
pub fn run(edit log: log_file.Writer, programs: [Text], interval: Duration, length: Duration) {
  // No sample is used once a signal has come, even if it came while the sample was being taken.
  claim before Tracker.observe(_, _, _) {
    not sockets.SignalQueue.next returned some(_)
      and after processes.take_snapshot returned _ { sockets.SignalQueue.next called }
  }

  // When it stops, it saves all that it has seen.
  claim if succeeds {
    after Tracker.observe returned _ { save called }
  }

  claim never uses Tracker.take_records except [save]
  claim never uses log_file.Writer.add except [save]

  boot = processes.boot_id()
  var tracker = Tracker.new(max_gap: interval * 2 + stall_leeway)
  var saved_at = since_boot()
  deadline = saved_at + length

  sockets.receive_signals([:int, :term, :hup], signals => {
    loop {
      snapshot = processes.take_snapshot(tracker.followed_keys()) catch e {
        save(edit log, boot, edit tracker)
        fail e
      }

      // At a shutdown the converters get a signal too, and their deaths would look like
      // completions.
      if signals.next(wait: 0s) is not none { break }
      add_sample(edit tracker, snapshot, programs)

      sampled_at = snapshot.time
      if sampled_at >= deadline { break }
      if sampled_at - saved_at >= save_interval {
        save(edit log, boot, edit tracker)
        saved_at = sampled_at
      }

      if is_stopped_before(signals, min(sampled_at + interval, deadline)) { break }
    }

    save(edit log, boot, edit tracker)
  })
}

fn add_sample(edit tracker: Tracker, snapshot: Snapshot, programs: [Text]) {
  if tracker.is_too_late(snapshot) {
    Log.line("too-long: a sample was late, so the time since the one before doesn't count")
  }

  tracker.observe(
    snapshot,
    (status, started) => recognition.identify_in_order(status, started, programs),
  )
}

fn save(edit log: log_file.Writer, boot: Str, edit tracker: Tracker) {
  // All that the tracker hands over goes into one batch, so a crash keeps all of it or none.
  claim Tracker.take_records.calls.size == 1 and log_file.Writer.add.calls.size <= 1
  claim before log_file.Writer.add(_, batch) {
    last Tracker.take_records returned taken and batch.records == taken
  }

  claim after Tracker.take_records returned taken { taken.is_empty() or log_file.Writer.add called }

  records = tracker.take_records()
  if not records.is_empty() { log.add(Batch { boot, records }) }
}

// Waits until this time since boot, and returns true if a signal comes first.
fn is_stopped_before(signals: sockets.SignalQueue, time: Duration) -> Bool {
  loop {
    if signals.next(wait: max(time - since_boot(), 0s)) is not none { return true }
    if since_boot() >= time { return false }
  }
}
