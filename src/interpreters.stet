// Finds the script on an interpreter's command line.

data Interpreter {
  names: List<Text>,  // A version may follow one, as in python3.12.
  option_marks: AsciiSet = "-",

  // The letters of options with no value, which may share a word with another, as in -euo.
  flags: AsciiSet = ascii_set(""),

  // The options whose value is the next word, and those that mean that no script is run.
  with_value: Text,
  without_script: Text = "",
}

const known: List<Interpreter> = [
  Interpreter {
    names: ["sh", "bash", "dash"],
    option_marks: ascii_set("-+"),
    flags: ascii_set("abefhiklmnprtuvxBCEHPT"),
    with_value: "-o -O --rcfile --init-file",
    without_script: "-c -s",
  },
  Interpreter {
    names: ["python"],
    flags: ascii_set("bdiqsuvxBEIOPRS"),
    with_value: "-W -X --check-hash-based-pycs",
    without_script: "-c",
  },
  Interpreter {
    names: ["perl"],
    flags: ascii_set("0123456789aflnpstwSTUWX"),
    with_value: "-I",
    without_script: "-c -e -E",
  },
  Interpreter {
    names: ["ruby"],
    flags: ascii_set("adlnpsvwSU"),
    with_value: "-r -C -E -I --disable --enable --encoding",
    without_script: "-c -e",
  },
  Interpreter {
    names: ["php"],
    flags: ascii_set("enqCH"),
    with_value: "-c -d -t -z --define --php-ini",
    without_script: "-l -r -S",
  },
  Interpreter {
    names: ["node"],
    with_value: "-r -C --require --conditions --import --loader --experimental-loader --env-file "
      + "--title",
    without_script: "-c -e -p --check --eval --print",
  },
  Interpreter {
    names: ["java"],
    option_marks: ascii_set("-@"),
    with_value: "-cp -classpath --class-path -p --module-path --upgrade-module-path --add-modules "
      + "--add-exports --add-opens --add-reads --patch-module --enable-native-access --source",
  },
]

// `name` is the file name of the command's first word. Returns none if that's no interpreter, or if
// it runs no script.
pub fn script_position(name: Str, words: [Text]) -> Int? {
  unversioned = name.trim_chars(ascii_set("0123456789."))
  interpreter = try known.first_where(each => each.names.has(unversioned))

  var position = 1
  while words.get(position) is some(word) {
    if not interpreter.option_marks.has(try word.get(0)) { return position }

    option = "-{word[1..].trim_start_chars(interpreter.flags)}"
    if interpreter.without_script.words().any(each => option.starts_with(each)) { return none }
    if names_the_only_jar(words, position) { return position + 1 }
    position += if interpreter.with_value.words().has(option) { 2 } else { 1 }
  }

  none
}

// In `java -cp tika.jar Main`, the class can only come from that jar.
fn names_the_only_jar(words: [Text], position: Int) -> Bool {
  [option, value, ..] = words[position..] else return false
  option is "-cp" | "-classpath" | "--class-path"
    and value.ends_with(".jar")
    and not value.has(':')
    and not words.has("-jar")
}
