// Reads the log from the disk, and adds to it.

import io
import ./converters { Overlap }
import ./history { History }
import ./records { Batch, header }

pub type LogError = not_a_log | in_use | overlap(line_number: Int, pid: Int)

// A line that can't be read, as a crash may leave, is passed to `on_damage` and skipped. That only
// makes a gap in the watching, since each line stands alone.
pub fn load(path: Path, on_damage: fn(Int)) -> History {
  var history = History.new(), line_number = 0
  io.reader(path).each_line(line => {
    line_number += 1
    if line_number == 1 {
      if line != header.bytes { fail LogError.not_a_log }
      return
    }

    batch = Batch.from_line(line) catch _ { return on_damage(line_number) }
    history.add(batch) catch Overlap(e) { fail LogError.overlap(line_number, e.pid) }
  })

  history
}

// Holds the log's lock, since two observers would count each converter twice.
pub type Writer { log: io.Appender }

pub fn Writer.open(path: Path) -> Writer {
  // Saving the header whole means that no crash leaves a file which isn't recognized as a log.
  first_line = "{header}\n"
  if not io.exists(path) {
    io.save_new(path, first_line) catch io.Error { reason: :exists, .. } {}
  }

  var log = io.open_appender(path, wait: 0s) catch io.Error { reason: :busy, .. } {
    fail LogError.in_use
  }

  if log.size == 0 { log.add(first_line) }
  if log.file.read_exact(0, first_line.size) != first_line.bytes { fail LogError.not_a_log }

  // A crash may have left part of a line.
  if log.file.read_exact(log.size - 1, 1) != "\n".bytes { log.add("\n") }
  log.sync()
  Writer { log }
}

pub fn Writer.add(edit self, batch: Batch) {
  claim if succeeds {
    @log.added == old @log.added + batch.line().bytes and @log.synced_size == @log.size
  }

  @log.add(batch.line())
  @log.sync()
}
