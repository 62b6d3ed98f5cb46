import file_details
import system { FakeDisk }
import ./sample_processes { process }

fn find(program: Str, kernel_name: Str, command: Str) -> Int? {
  position_of(program, kernel_name, command.words().map(word => copy word))
}

test "finds a program that's run directly, or as a script" {
  expect find("ocr", "ocr", "/usr/bin/ocr a.pdf") == 0
  expect find("ocr", "ocr", "/usr/bin/tclsh ./ocr a.pdf") == 1
  expect find("ocr.py", "python3.12", "python3.12 -u /opt/ocr.py a.pdf") == 2
  expect find("tika.jar", "java", "java -Xmx1g -jar tika.jar a.pdf") == 3
  expect find("convert-statements", "convert-stateme", "awk -f ./convert-statements a") == 2
}

test "a command that only mentions the program isn't it" {
  expect find("ocr", "man", "man ocr") is none
  expect find("ocr", "timeout", "timeout 9 ocr a.pdf") is none
  expect find("ocr", "sh", "sh -c ocr") is none
  expect find("ocr.py", "python3", "python3 lint.py ocr.py") is none
  expect find("ocr", "ocr2", "ocr2 a.pdf") is none
  expect find("convert-statements", "convert-stateme", "convert-statements-v2 a") is none
}

test "an option's value isn't the script" {
  expect find("ocr.py", "python3", "python3 -W ignore ocr.py a.pdf") == 3
  expect find("ocr.sh", "bash", "bash -euo pipefail ocr.sh a.pdf") == 3
  expect find("ocr", "perl", "perl -I lib/ocr intake.pl") is none
  expect position_of("ocr", "bash", ["bash", "-ec", "cat a.pdf | bin/ocr"]) is none
}

test "a jar is run if it's all of the class path, or follows -jar" {
  expect find("tika.jar", "java", "java -cp /opt/tika.jar Main a.pdf") == 2
  expect find("tika.jar", "java", "java -cp extra.jar -jar tika.jar a.pdf") == 4
  expect find("tika.jar", "java", "java -cp intake.jar:/opt/tika.jar Intake") is none
}

test "any words can follow an interpreter" (words: List<Text>) {
  for usage in usages { _ = position_of("ocr", "x", [usage.command] + words) }
}

// `options` may come before a script, and their values end in "ocr" where they can. Each of
// `inline` runs the next word as code.
data Usage { command: Text, options: List<Text>, inline: List<Text> }

const usages: List<Usage> = [
  Usage {
    command: "/bin/bash",
    options: ["-eux", "+x", "-o pipefail", "-euo pipefail", "+O extglob", "--rcfile /etc/ocr"],
    inline: ["-c", "-lc", "-ce", "-euxc"],
  },
  Usage { command: "sh", options: ["-e", "-o nounset", "+o noglob"], inline: ["-c", "-ec"] },
  Usage {
    command: "python3.12",
    options: ["-u", "-BI", "-W ignore", "-Wonce", "-uX utf8", "-X pycache_prefix=/var/ocr"],
    inline: ["-c", "-uc"],
  },
  Usage {
    command: "perl",
    options: ["-w", "-I /opt/ocr", "-wI /opt/ocr", "-I/opt/ocr", "-Mstrict", "-CSD", "-lan"],
    inline: ["-e", "-E", "-lane"],
  },
  Usage {
    command: "ruby",
    options: ["-w", "-I /opt/ocr", "-r lib/ocr", "-rdate", "-C /srv/ocr", "--disable gems"],
    inline: ["-e", "-ne"],
  },
  Usage {
    command: "php8.2",
    options: ["-n", "-d memory_limit=1G", "-dmemory_limit=1G", "-c /etc/ocr", "--define a=/ocr"],
    inline: ["-r", "-nr"],
  },
  Usage {
    command: "node",
    options: ["--no-warnings", "--title=ocr", "-r ./ocr", "--require ./ocr", "--import ./ocr"],
    inline: ["-e", "-p", "--eval"],
  },
  Usage {
    command: "java",
    options: ["-ea", "-Xmx1g", "-cp /opt/ocr", "-p /opt/ocr", "--add-opens a/b=c", "@conf/ocr"],
    inline: [],
  },
]

test "a command runs just its script, whatever options come first" (picks: List<u8>) {
  for usage in usages {
    options = picks.map(pick => usage.options[Int(pick) % usage.options.size])
    before = "{usage.command} {options.join(" ")}"
    expect find("ocr", "x", "{before} /opt/ocr a.pdf") == before.words().count()
    expect find("ocr", "x", "{before} /opt/intake /opt/ocr") is none
    for option in usage.inline {
      expect find("ocr", "x", "{before} {option} /opt/ocr /opt/ocr") is none
    }
  }
}

with Fs, Disk, FileInfo, FileControl = FakeDisk.new()

fn identify_command(command: Str) -> Identity? {
  Fs.files["/proc/7/cmdline"] = command.replace(" ", "\0").into_bytes()
  status = process(7, "x")
  identify(status, FileTime.from_nanos(Fs.time).moment() + 1s, ["pdf", "ocr"])
}

test "the input is the largest file among the arguments, or else standard input" {
  for (path, size) in [("cwd/ocr", 900), ("cwd/a.ini", 10), ("cwd/in", 200), ("root/d/in", 300)] {
    Fs.files["/proc/7/{path}"] = List.filled(size, u8(0))
  }

  expect identify_command("sh ocr -c a.ini in out ")
    == Identity { program: "ocr", input_bytes: 200 }
  expect identify_command("ocr --from=/d/in ")?.input_bytes == 300
  expect identify_command("ocr missing /d  ") == Identity { program: "ocr", input_bytes: none }

  Fs.files["/proc/7/fd/0"] = List.filled(500, u8(0))
  expect identify_command("ocr ")?.input_bytes == 500
  expect identify_command("ocr in ")?.input_bytes == 200
  expect identify_command("") is none and identify_command("cat in ") is none
}

test "among a log's programs, a script comes before its interpreter" {
  status = process(7, "sh")
  (command, program) = each(("sh\0ocr", "ocr"), ("sh\0other", "sh"), ("cat\0ocr", "neither"))
  Fs.files["/proc/7/cmdline"] = copy command.bytes
  programs: List<Text> = if each(true, false) { ["ocr", "sh"] } else { ["sh", "ocr"] }
  expect (identify_among(status, Moment.epoch(), programs)?.program else "neither") == program
}

test "an output that's created at the very start isn't the input" {
  Fs.files["/proc/7/cwd/out"] = []
  Fs.files["/proc/7/fd/0"] = List.filled(500, u8(0))
  expect identify_command("ocr -o out")?.input_bytes == 500
}

test "a descriptor that's named is the converter's, and not the observer's" {
  Fs.files["/proc/7/fd/3"] = List.filled(500, u8(0))
  Fs.files["/proc/self/fd/3"] = List.filled(900, u8(0))
  Fs.files["/proc/7/root/proc/self/fd/3"] = List.filled(900, u8(0))
  io.make_folders("/proc/7/root/dev")
  file_details.make_symlink("/proc/self/fd", "/proc/7/root/dev/fd")
  expect identify_command("ocr /dev/fd/3")?.input_bytes == 500
}

test "a file is an output only if it was written after the converter started" {
  Fs.files["in"] = []
  file = file_details.metadata("in", follow: true) else panic("it was just made")
  (before, after) = (FileTime.from_seconds(99), FileTime.from_seconds(101))
  started = Moment.from_seconds(100)
  expect is_written_since(Metadata { ..file, modified: after, changed: after }, started)
  expect not is_written_since(Metadata { ..file, modified: before, changed: after }, started)
  expect not is_written_since(Metadata { ..file, modified: after, changed: before }, started)
}
