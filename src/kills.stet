// The converters that were killed, according to the rows of any number of lists.

import csv
import ./records { Pid }

// A kill may be written down a little before or after it takes effect.
pub const leeway = 5m

// A kill with no time applies to every converter that had its process id.
pub data Kill { pid: Pid, time: Moment? }
Kill is csv.Csv

pub fn Kill.could_be_between(self, earliest: Moment, latest: Moment) -> Bool {
  time = @time else return true
  earliest - leeway <= time <= latest + leeway
}

pub type Kills { pub readonly by_pid: Map<Pid, List<Kill>> }

pub fn Kills.of(kills: [Kill]) -> Kills {
  claim every kill in kills {
    result.by_pid.get(kill.pid) is some(listed) and listed.has(kill)
  }

  claim every pid, listed in result.by_pid {
    every kill in listed { kill.pid == pid and kills.has(kill) }
  }

  var by_pid = Map<Pid, List<Kill>>()
  for kill in kills { by_pid.get_or_insert(kill.pid, []).push(kill) }
  Kills { by_pid }
}

pub fn Kills.includes(self, pid: Pid, earliest: Moment, latest: Moment) -> Bool {
  listed = @by_pid.get(pid) else return false
  listed.any(kill => kill.could_be_between(earliest, latest))
}

// Reads one list. A time may be blank, but its column has to be there, or a misnamed one would drop
// every time.
pub fn parse(text: Str) -> List<Kill> {
  csv.decode<Kill>(text, ',', csv.RecordOptions { trim_cells: true })
}
