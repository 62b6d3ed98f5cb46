// Puts a log's records together into converters.

import ./converters { Converter, takes_in }
import ./records { Batch, ProcessKey }

// Every converter in a log.
pub type History { pub readonly by_boot: Map<Text, Map<ProcessKey, Converter>> }

pub fn History.new() -> History { History { by_boot: Map() } }

pub spec fn History.find(self, boot: Text, key: ProcessKey) -> Converter? {
  (try @by_boot.get(boot)).get(key)
}

pub fn History.converter(self, boot: Text, key: ProcessKey) -> read Converter? {
  (try @by_boot.get(boot)).get(key)
}

pub fn History.add(edit self, batch: Batch) {
  // Each record goes to the converter with its boot and its process, and to no other.
  claim if succeeds {
    every key: ProcessKey {
      own = batch.records.filter(record => record.process == key)
      takes_in((old self).find(batch.boot, key), own, @find(batch.boot, key))
    }
  }

  claim every boot: Text {
    boot == batch.boot or identical(@by_boot.get(boot), (old @by_boot).get(boot))
  }

  edit known = @by_boot.get_or_insert(batch.boot, Map())
  for at, record in batch.records {
    invariant every key: ProcessKey {
      takes_in(
        (old self).find(batch.boot, key),
        batch.records[..at].filter(each => each.process == key),
        known.get(key),
      )
    }

    spec before = known.get(record.process)
    if edit known.get(record.process) is some(converter) {
      converter.add(record)
    } else {
      known[record.process] = Converter.new(record)
    }

    proof converters.takes_in_one_more(
      (old self).find(batch.boot, record.process),
      batch.records[..at].filter(each => each.process == record.process),
      before,
      record,
      known.get(record.process),
    )
  }
}

pub spec fn History.converters(self) -> [Converter] {
  @by_boot.values().flat_map(known => known.values())
}
