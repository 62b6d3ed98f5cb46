// Reads the lists of kills from the disk, and merges them.

import cli
import io
import ./kills { Kill, Kills }

pub data InvalidList { name: Text, reason: Text }

fn read_list(file: cli.File) -> List<Kill> {
  text = io.read_text(file.path())
  kills.parse(text) catch e { fail InvalidList { name: file.text(), reason: "{e}" } }
}

pub fn load(files: [cli.File]) -> Kills {
  // Every list is read, and no row of any is lost.
  claim if succeeds {
    every file in files {
      any read_list(named) returned rows {
        named.text() == file.text() and every kill in rows {
          result.by_pid.get(kill.pid) is some(listed) and listed.has(kill)
        }
      }
    }
  }

  var all = List<Kill>()
  for at, file in files {
    invariant every done in files[..at] {
      any read_list(named) returned rows {
        named.text() == done.text() and every kill in rows { all.has(kill) }
      }
    }

    all.append(read_list(file))
  }

  Kills.of(all)
}
