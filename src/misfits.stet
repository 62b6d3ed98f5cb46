// Counts the listed kills that fit no converter in the log, or several.

import ./converters { Converter }
import ./history { History }
import ./kills { Kill, Kills }
import ./records { Pid }

// How many rows of all the lists don't fit just one converter.
pub data Misfits {
  unmatched: Size = 0,  // These fit none. If there are many, the list's times are probably wrong.
  ambiguous: Size = 0,  // These fit several, so they may take away real completions.
}

// The wall clock's times between which one converter may have been alive.
data Span { earliest: Moment, latest: Moment }

fn Span.fits(self, kill: Kill) -> Bool { kill.could_be_between(@earliest, @latest) }

spec fn spans_of(converters: [Converter], pid: Pid) -> [Span] {
  converters
    .filter(converter => converter.pid == pid)
    .map(converter => Span { earliest: converter.earliest, latest: converter.latest })
}

// Returns a span for each converter whose process id is listed.
fn spans_by_pid(history: History, kills: Kills) -> Map<Pid, List<Span>> {
  claim every pid, _ in kills.by_pid {
    (result.get(pid) else []) == spans_of(history.converters(), pid)
  }

  var spans = Map<Pid, List<Span>>()
  spec var done: [Converter] = []
  for _, known in history.by_boot {
    invariant every pid, _ in kills.by_pid { (spans.get(pid) else []) == spans_of(done, pid) }
    invariant done == history.by_boot.values()[..history.by_boot.size - _rest.size()]
      .flat_map(each => each.values())

    spec earlier = done
    for _, converter in known {
      invariant done == earlier + known.values()[..known.size - _rest.size()]

      spec done = done + [converter]
      if not kills.by_pid.has(converter.pid) { continue }
      span = Span { earliest: converter.earliest, latest: converter.latest }
      spans.get_or_insert(converter.pid, []).push(span)
    }
  }

  spans
}

spec fn count_fitting(history: History, pid: Pid, kill: Kill) -> Int {
  history.converters()
    .count(each => each.pid == pid and kill.could_be_between(each.earliest, each.latest))
}

pub spec fn has_ambiguous(history: History, kills: Kills) -> Bool {
  any pid, listed in kills.by_pid {
    any kill in listed { count_fitting(history, pid, kill) > 1 }
  }
}

pub fn count(history: History, kills: Kills) -> Misfits {
  claim (result.ambiguous > 0) == has_ambiguous(history, kills)

  by_pid = spans_by_pid(history, kills)
  var misfits = Misfits {}
  for pid, listed in kills.by_pid {
    spans = by_pid.get(pid) else []
    spec had_one = misfits.ambiguous > 0
    for at, kill in listed {
      invariant (misfits.ambiguous > 0)
        == (had_one or any row in listed[..at] { count_fitting(history, pid, row) > 1 })

      prove spans.count(span => span.fits(kill)) == count_fitting(history, pid, kill)
      first = spans.find_where(span => span.fits(kill))
      if first is none {
        misfits.unmatched += 1
      } else if first != spans.find_last_where(span => span.fits(kill)) {
        misfits.ambiguous += 1
      }
    }
  }

  misfits
}
