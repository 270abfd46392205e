const options = """
  program export
    input -i --input
    output -o --output
    value -l --lang
    value --fps = 25
    flag -b --burn
    ignored-flag -v --verbose
    ignored-value -j --threads

  """

fn form_of(more_lines: Str, command: Str) -> Form {
  description = descriptions.parse(options + more_lines)[0]
  standard_form(description, command.words().map(word => copy word))
}

fn are_same(a: Str, b: Str) -> Bool { form_of("", a) == form_of("", b) }

test are_same {
  "-l de", "--lang de"            => true
  "-l de", "--lang=de"            => true
  "-l de", "-lde"                 => true
  "-l a=b", "-la=b"               => true
  "-l de", "-l=de"                => false
  "-l de", "-l fr"                => false
  "-b -l de", "-vblde"            => true
  "-b -l de", "-bl de"            => true
  "-i a -o b", "-o b -i a"        => true
  "-i a -o b", "-i b -o a"        => false
  "-i a -i b", "-i b -i a"        => false
  "-l -v", "-l -b"                => false
  "-b", "--verbose -j 8 -b"       => true
  "-b", "--burn=no"               => false
  "", "--fps 25"                  => true
  "", "--fps 30"                  => false
  "--fps 30", "--fps 30 --fps 25" => false
  "", "-l"                        => false
  "--x --y", "--x --y"            => true
  "--x --y", "--y --x"            => false
  "--x", "--x --x"                => false
  "--x 1", "--x=1"                => false
  "--x 1 --y 2", "--x 2 --y 1"    => false
  "--x 1 -b --y", "-b --x 1 --y"  => true
  "-bz", "-b -z"                  => false
  "--x", "-- --x"                 => false
}

fn roles_in(operands: Str, command: Str) -> Text {
  form = form_of("operands {operands}", command)
  known = form.known.map(argument => "{argument.role.name}:{argument.value}")
  (known + form.unknown.map(word => word.text)).join(" ")
}

test roles_in {
  "input output", "a b"           => "input:a output:b"
  "input output", "a"             => "input:a"
  "input output", "a b c"         => "a b c"
  "input output", "- -- -b"       => "input:- output:-b"
  "input output", "--x a b"       => "input:a output:b --x"
  "input output", "--x 1 a b"     => "input:a output:b --x 1"
  "input output", "--x 1 --y a b" => "--x 1 --y a b"
  "input... output", "a b c"      => "input:a input:b output:c"
  "input... output", "--x=1 a b"  => "input:a output:b --x=1"
  "input... output", "a b --x c"  => "a b --x c"
  "input input...", "--x 1 a b"   => "input:a input:b --x 1"
  "value input... output", "a"    => "a"
  "ignored-value input", "a b"    => "input:b"
}

test "per-file options stay with their file" {
  mode = "per-file-options"
  expect form_of(mode, "-b -l de -i a") == form_of(mode, "-l de -b -i a")
  expect form_of(mode, "-l de -i a") != form_of(mode, "-i a -l de")
  expect form_of(mode, "--x 1 -i a") != form_of(mode, "-i a --x 1")
  expect form_of(mode, "-b --x a b") != form_of(mode, "--x a -b b")
}

test "a program with long one-dash names doesn't join letters" {
  form = form_of("value -crf", "-itsoffset 3 -crf=20")
  expect form.known.map(argument => argument.value) == ["20"]
  expect form.unknown.map(word => word.text) == ["-itsoffset", "3"]
}

table Word | text: Str   | is_known: Bool {
  long     | "--x"       | false
  joined   | "--y=1"     | false
  short    | "-z"        | false
  mixed    | "-bz"       | false
  plain    | "one"       | false
  burn     | "-b"        | true
  lang     | "--lang de" | true
  threads  | "-j8"       | true
}

test "unknown words come out as they went in, whatever is between them" (words: List<Word>) {
  form = form_of("", words.map(word => word.text).join(" "))
  expect form.unknown.map(word => word.text)
    == words.filter(word => not word.is_known).map(word => copy word.text)
}

// The operands that a program takes, if these of its options have a value.
fn operands_taken(words: [Text], with_a_value: [Text]) -> List<Text> {
  var operands = List<Text>()
  for at, word in words {
    is_value = at > 0 and with_a_value.has(words[at - 1])
    if not word.starts_with("-") and not is_value { operands.push(word) }
  }

  operands
}

fn allows(operands: Operands, count: Int) -> Bool {
  fixed = operands.leading.size + operands.trailing.size
  count == fixed or (count > fixed and operands.repeated is not none)
}

fn commands_of(size: Int) -> List<List<Text>> {
  if size == 0 { return [[]] }
  choices: List<Text> = ["a", "b", "--x", "--y", "-v"]
  commands_of(size - 1).flat_map(start => choices.map(word => start + [word]))
}

test "commands with one form take the same operands in order, whatever the unknown options mean" {
  operands = each("input...", "input input...", "input... output", "input input", "input")
  mode = each("", "per-file-options")
  description = descriptions.parse("{options}operands {operands}\n{mode}")[0]
  meanings: List<List<Text>> = [[], ["--x"], ["--y"], ["--x", "--y"]]
  var first_with = Map<Form, List<Text>>()
  for words in commands_of(5) {
    first = copy first_with.get_or_insert(standard_form(description, words), words)
    for meaning in meanings {
      (one, other) = (operands_taken(words, meaning), operands_taken(first, meaning))
      if allows(description.operands, one.size) and allows(description.operands, other.size) {
        expect one == other
      }
    }
  }
}

test "an unknown option's value may stand anywhere if it can't be an operand" {
  expect form_of("operands input output", "--x 1 a b")
    == form_of("operands input output", "a b --x 1")
  expect form_of("operands input...", "--x=1 a b") == form_of("operands input...", "a b --x=1")
}

test "any words have a form" (words: List<Text>) {
  description = descriptions.parse(options + "operands input... output")[0]
  expect standard_form(description, words).unknown.all(word => words.has(word.text))
}
