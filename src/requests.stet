// Works out what a command would run, behind its wrappers or a script's first line.
import ./commands

pub data Assignment { name: Text, value: Text }

// The words that are left after the wrappers, and the variables that those set, in order.
pub data Request { words: List<Text>, assignments: List<Assignment> = [] }

// A wrapper that's used in any other way is left in the words, since it may change the command's
// folder or environment.
pub fn Request.of(words: [Text]) -> Request {
  var assignments = List<Assignment>(), at = 0
  while wrapper_at_start(words[at..]) is some(wrapper) {
    assignments.extend(wrapper.assignments)
    at += wrapper.word_count
  }

  Request { words: copy words[at..], assignments }
}

data Wrapper { word_count: Int, assignments: List<Assignment> = [] }

fn wrapper_at_start(words: [Text]) -> Wrapper? {
  name = commands.file_name(try words.first())
  wrapper = match (name, words[1..]) {
    ("nice", ["-n", amount, ..]) if amount.to_int() is not none => Wrapper { word_count: 3 }
    ("nohup" | "nice", _) => Wrapper { word_count: 1 }
    ("timeout", [duration, ..]) if is_duration(duration) => Wrapper { word_count: 2 }
    ("env", rest) => {
      count = rest.find_where(word => assignment_in(word) is none) else rest.size
      Wrapper {
        word_count: 1 + count,
        assignments: rest[..count].filter_map(word => assignment_in(word)),
      }
    }
    else => return none
  }

  if (try words.get(wrapper.word_count)).starts_with("-") { none } else { wrapper }
}

fn assignment_in(word: Str) -> Assignment? {
  (name, value) = word.cut('=')
  if name.is_empty() or name.starts_with("-") {
    none
  } else {
    Assignment { name, value: try value }
  }
}

fn is_duration(word: Str) -> Bool {
  number = if word.bytes.last() is some('s' | 'm' | 'h' | 'd') {
    word[..word.size - 1]
  } else {
    word
  }

  not number.starts_with("-") and number.to_float() is not none
}

// Returns the words that a `#!` line puts before its script's path, given the start of the file.
pub fn interpreter_words(start: Str) -> List<Text>? {
  line = (try start.strip_prefix("#!")).cut('\n').0.trim()
  interpreter = try line.words().first()

  // Linux passes the rest of the line as one word, which only `env -S` splits.
  argument = line.trim_prefix(interpreter).trim()
  var words: List<Text> = [interpreter]
  if commands.file_name(interpreter) == "env" and argument.strip_prefix("-S") is some(rest) {
    words.extend(rest.words().map(word => copy word))
  } else if not argument.is_empty() {
    words.push(argument)
  }

  words
}
