// Works out which program a command line runs, and whether it's there only to run another.
import shlex

// For a script, `program` is the script's name, and the interpreter's words are left out.
pub data Command { program: Text, script: Text? = none, arguments: List<Text> = [] }

// A script is recognized only after options that take no value and don't change its work.
table Interpreter | is_shell: Bool | harmless_letters: Str {
  python          | false          | "Bbqu"
  perl            | false          | "w"
  ruby            | false          | "w"
  node            | false          | ""
  php             | false          | ""
  java            | false          | ""
  sh              | true           | "euvx"
  bash            | true           | "euvx"
  dash            | true           | "euvx"
  ksh             | true           | "euvx"
  zsh             | true           | "euvx"
}

const version_characters = ascii_set("0123456789.")

// A login shell's name starts with a dash, and an interpreter's may end with its version.
fn interpreter_named(program: Str) -> Interpreter? {
  Interpreter.from_name(program.trim_prefix("-").trim_chars(version_characters))
}

fn Interpreter.is_option(self, word: Str) -> Bool {
  word.starts_with("-") or (@is_shell and word.starts_with("+"))
}

fn Interpreter.is_harmless(self, option: Str) -> Bool {
  if self is :java { return option == "-jar" }
  letters = option.strip_prefix("-") else return false
  not letters.is_empty() and letters.bytes.all(letter => @harmless_letters.bytes.has(letter))
}

pub fn file_name(path: Str) -> Str { path.cut_last('/').1 else path }

pub fn parse(words: [Text]) -> Command {
  first = words.first() else return Command { program: "" }
  program = file_name(first)
  if interpreter_named(program) is some(interpreter) {
    at = words[1..].find_where(word => not interpreter.is_harmless(word))
    if at is some(skipped) and not interpreter.is_option(words[1 + skipped]) {
      script = words[1 + skipped]
      return Command { program: file_name(script), script, arguments: copy words[2 + skipped..] }
    }
  }

  Command { program, arguments: copy words[1..] }
}

// Returns true for a shell that takes its commands from a person or from -c, and not from a script.
pub fn Command.is_plain_shell(self) -> Bool {
  if @script is not none or interpreter_named(@program)?.is_shell != true { return false }
  var is_value = false
  for word in @arguments {
    if replace(edit is_value, false) { continue }
    letters = word.strip_prefix("-") else word.strip_prefix("+") else return false
    if letters.starts_with("-") {
      is_value = word is "--rcfile" | "--init-file"
    } else if letters.has('c') {
      return true
    } else {
      is_value = letters.has('o') or letters.has('O')
    }
  }

  true
}

// Returns true if this command ends by spelling out the child's, as timeout, time, sudo and flock
// do. That recognizes a wrapper without a list of them.
pub fn Command.spells_out(self, child: Command) -> Bool {
  if ends_with_command(@arguments, child) { return true }

  // A shell that's given a line after -c replaces itself with the line's last command.
  [.., option, line] = @arguments else return false
  option.starts_with("-")
    and option.ends_with("c")
    and shlex.split(line) is some(words)
    and ends_with_command(words, child)
}

fn ends_with_command(words: [Text], child: Command) -> Bool {
  before = words.strip_suffix(child.arguments) else return false
  file_name(before.last() else return false) == child.program
}
