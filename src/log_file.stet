// Reads the log from the disk.

import io
import ./converters { Overlap }
import ./groups { History }
import ./records { Batch, header }

pub type LogError = not_a_log | overlap(line_number: Int, pid: Int)

// A line that can't be read, as a crash may leave, is passed to `on_damage` and skipped. That only
// makes a gap in the watching, since each line stands alone.
pub fn load(path: Path, on_damage: fn(Int)) -> History {
  var history = History.new(), line_number = 0
  io.reader(path).each_line(line => {
    line_number += 1
    if line_number == 1 {
      if line != header.bytes { fail LogError.not_a_log }
      return
    }

    batch = Batch.from_line(line) catch _ { return on_damage(line_number) }
    history.add(batch) catch Overlap(e) { fail LogError.overlap(line_number, e.pid) }
  })

  history
}
