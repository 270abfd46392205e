// What the tool is told about each program's options. README.md gives the format.

// What an argument means to its program.
pub table Role  | keyword: Str    | takes_value: Bool {
  flag          | "flag"          | false
  value         | "value"         | true
  mixed_value   | "mixed-value"   | true
  input         | "input"         | true
  output        | "output"        | true
  folder        | "folder"        | true
  ignored_flag  | "ignored-flag"  | false
  ignored_value | "ignored-value" | true
}

// The first name is the standard spelling.
pub type Names = List<Text> where it.size > 0

pub data Option { names: Names, role: Role, default_value: Text? = none }

// The roles of the arguments that aren't options: those at the start, any number in the middle,
// and those at the end.
pub data Operands { leading: List<Role> = [], repeated: Role? = none, trailing: List<Role> = [] }

pub data Description {
  names: Names,
  options: List<Option> = [],
  operands: Operands = Operands {},
  variables: List<Text> = [],
  has_per_file_options: Bool = false,
  uses_working_folder: Bool = false,
}

pub data InvalidLine { line_number: Int, problem: Text }
data Problem { message: Text }

pub fn Description.option(self, name: Str) -> read Option? {
  @options.first_where(option => option.names.has(name))
}

// A later description replaces an earlier one, so that a studio's replace the built-in ones.
pub fn find(descriptions: [Description], program: Str) -> read Description? {
  descriptions.last_where(description => description.names.has(program))
}

const built_in_text: [u8] = embed "programs.txt"

pub fn built_in() -> List<Description> {
  parse(built_in_text.utf8_lossy()) catch _ { panic("programs.txt is well formed") }
}

pub fn parse(text: Str) -> List<Description> {
  var descriptions = List<Description>()
  for index, line in text.trim_prefix("\u{feff}").lines() {
    words = line.cut('#').0.words().list()
    if words.is_empty() { continue }
    add_line(edit descriptions, words[0], words[1..]) catch problem {
      fail InvalidLine { line_number: index + 1, problem: problem.message }
    }
  }

  descriptions
}

fn add_line(edit descriptions: List<Description>, keyword: Str, rest: [Str]) {
  if keyword == "program" {
    names = parse_names(rest)
    for name in names {
      if name.has('/') { fail Problem { message: "name {name} without its folder" } }
      if find(descriptions, name) is not none {
        fail Problem { message: "{name} is described twice" }
      }
    }

    return descriptions.push(Description { names })
  }

  edit current = descriptions.last() else fail Problem { message: "expected a program line first" }
  match (keyword, rest.is_empty()) {
    ("per-file-options", true) => current.has_per_file_options = true
    ("uses-working-folder", true) => current.uses_working_folder = true
    ("per-file-options" | "uses-working-folder", false) => fail Problem {
      message: "expected nothing after {keyword}",
    }
    ("environment", _) => current.variables.extend(parse_names(rest))
    ("operands", _) => current.set_operands(rest)
    else => current.add_option(parse_option(parse_role(keyword), rest))
  }
}

fn parse_names(words: [Str]) -> Names {
  Names.of(words.map(word => copy word)) else fail Problem { message: "expected a name" }
}

fn parse_role(word: Str) -> Role {
  Role.all.first_where(role => role.keyword == word)
    else fail Problem { message: "unknown word {word}" }
}

fn parse_option(role: Role, words: [Str]) -> Option {
  equals = words.find("=") else return Option { names: parse_names(words), role }
  if role is not :value or equals != words.size - 2 {
    fail Problem { message: "a default is written as in: value --fps = 25" }
  }

  Option { names: parse_names(words[..equals]), role, default_value: words[equals + 1] }
}

fn Description.add_option(edit self, take option: Option) {
  for name in option.names {
    if not name.starts_with("-") or name == "-" or name == "--" or name.has('=') {
      fail Problem { message: "{name} isn't an option's name, such as -o or --output" }
    }

    if @option(name) is not none { fail Problem { message: "{name} is described twice" } }
  }

  @options.push(option)
}

fn Description.set_operands(edit self, words: [Str]) {
  if @operands != Operands {} { fail Problem { message: "the operands are described twice" } }
  for word in words {
    role = parse_role(word.trim_suffix("..."))
    if not role.takes_value { fail Problem { message: "an operand can't be a flag" } }
    match (word.ends_with("..."), @operands.repeated) {
      (false, none) => @operands.leading.push(role)
      (false, some(_)) => @operands.trailing.push(role)
      (true, none) => @operands.repeated = role
      (true, some(_)) => fail Problem { message: "only one operand can have ..." }
    }
  }
}
