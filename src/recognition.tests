import system { FakeDisk }
import ./sample_processes { process }

fn find(program: Str, kernel_name: Str, command: Str) -> Int? {
  position_of(program, kernel_name, command.words().map(word => copy word))
}

test "finds a program that's run directly, or as a script" {
  expect find("ocr", "ocr", "/usr/bin/ocr a.pdf") == 0
  expect find("ocr", "ocr", "/usr/bin/tclsh ./ocr a.pdf") == 1
  expect find("ocr.py", "python3.12", "python3.12 -u /opt/ocr.py a.pdf") == 2
  expect find("tika.jar", "java", "java -Xmx1g -jar tika.jar a.pdf") == 3
  expect find("convert-statements", "convert-stateme", "awk -f ./convert-statements a") == 2
}

test "a command that only mentions the program isn't it" {
  expect find("ocr", "man", "man ocr") is none
  expect find("ocr", "timeout", "timeout 9 ocr a.pdf") is none
  expect find("ocr", "sh", "sh -c ocr") is none
  expect find("ocr.py", "python3", "python3 lint.py ocr.py") is none
  expect find("ocr", "ocr2", "ocr2 a.pdf") is none
  expect find("convert-statements", "convert-stateme", "convert-statements-v2 a") is none
}

test "an option's value isn't the script" {
  expect find("ocr.py", "python3", "python3 -W ignore ocr.py a.pdf") == 3
  expect find("ocr.sh", "bash", "bash -euo pipefail ocr.sh a.pdf") == 3
  expect find("ocr", "perl", "perl -I lib/ocr intake.pl") is none
  expect position_of("ocr", "bash", ["bash", "-ec", "cat a.pdf | bin/ocr"]) is none
}

test "a jar is run if it's all of the class path, or follows -jar" {
  expect find("tika.jar", "java", "java -cp /opt/tika.jar Main a.pdf") == 2
  expect find("tika.jar", "java", "java -cp extra.jar -jar tika.jar a.pdf") == 4
  expect find("tika.jar", "java", "java -cp intake.jar:/opt/tika.jar Intake") is none
}

test "any words can follow an interpreter" (words: List<Text>) {
  for usage in usages { _ = position_of("ocr", "x", [usage.command] + words) }
}

// `options` may come before a script, and their values end in "ocr" where they can. Each of
// `inline` runs the next word as code.
data Usage { command: Text, options: List<Text>, inline: List<Text> }

const usages: List<Usage> = [
  Usage {
    command: "/bin/bash",
    options: ["-eux", "+x", "-o pipefail", "-euo pipefail", "+O extglob", "--rcfile /etc/ocr"],
    inline: ["-c", "-lc", "-ce", "-euxc"],
  },
  Usage { command: "sh", options: ["-e", "-o nounset", "+o noglob"], inline: ["-c", "-ec"] },
  Usage {
    command: "python3.12",
    options: ["-u", "-BI", "-W ignore", "-Wonce", "-uX utf8", "-X pycache_prefix=/var/ocr"],
    inline: ["-c", "-uc"],
  },
  Usage {
    command: "perl",
    options: ["-w", "-I /opt/ocr", "-wI /opt/ocr", "-I/opt/ocr", "-Mstrict", "-CSD", "-lan"],
    inline: ["-e", "-E", "-lane"],
  },
  Usage {
    command: "ruby",
    options: ["-w", "-I /opt/ocr", "-r lib/ocr", "-rdate", "-C /srv/ocr", "--disable gems"],
    inline: ["-e", "-ne"],
  },
  Usage {
    command: "php8.2",
    options: ["-n", "-d memory_limit=1G", "-dmemory_limit=1G", "-c /etc/ocr", "--define a=/ocr"],
    inline: ["-r", "-nr"],
  },
  Usage {
    command: "node",
    options: ["--no-warnings", "--title=ocr", "-r ./ocr", "--require ./ocr", "--import ./ocr"],
    inline: ["-e", "-p", "--eval"],
  },
  Usage {
    command: "java",
    options: ["-ea", "-Xmx1g", "-cp /opt/ocr", "-p /opt/ocr", "--add-opens a/b=c", "@conf/ocr"],
    inline: [],
  },
]

test "a command runs just its script, whatever options come first" (picks: List<u8>) {
  for usage in usages {
    options = picks.map(pick => usage.options[Int(pick) % usage.options.size])
    before = "{usage.command} {options.join(" ")}"
    expect find("ocr", "x", "{before} /opt/ocr a.pdf") == before.words().count()
    expect find("ocr", "x", "{before} /opt/intake /opt/ocr") is none
    for option in usage.inline {
      expect find("ocr", "x", "{before} {option} /opt/ocr /opt/ocr") is none
    }
  }
}

with Fs, Disk, FileInfo, FileControl = FakeDisk.new()

test "among the observer's programs, the one that was named first is taken" {
  Fs.files["/proc/7/cmdline"] = copy "sh\0ocr".bytes
  programs: List<Text> = if each(true, false) { ["ocr", "sh"] } else { ["sh", "ocr"] }
  expect identify_in_order(process(7, "sh"), Moment.epoch(), programs)?.program == programs[0]
}

test "among a log's programs, a script comes before its interpreter" {
  status = process(7, "sh")
  (command, program) = each(("sh\0ocr", "ocr"), ("sh\0other", "sh"), ("cat\0ocr", "neither"))
  Fs.files["/proc/7/cmdline"] = copy command.bytes
  programs: List<Text> = if each(true, false) { ["ocr", "sh"] } else { ["sh", "ocr"] }
  expect (identify_script_first(status, Moment.epoch(), programs)?.program else "neither")
    == program
}
