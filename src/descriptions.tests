const sample = """
  # A comment
  program subexport subexport.py
    input -i --input  # Another
    value --fps = 25
    operands value input... output
    environment TARGET_LANG
    per-file-options
    uses-working-folder

  program other
  """

test "every kind of line is read" {
  expect parse(sample) == [
    Description {
      names: ["subexport", "subexport.py"],
      options: [
        Option { names: ["-i", "--input"], role: :input },
        Option { names: ["--fps"], role: :value, default_value: "25" },
      ],
      operands: Operands { leading: [:value], repeated: :input, trailing: [:output] },
      variables: ["TARGET_LANG"],
      has_per_file_options: true,
      uses_working_folder: true,
    },
    Description { names: ["other"] },
  ]
}

test "a file from a Windows editor is read" {
  expect parse("\u{feff}program a\r\nflag -x\r\n") == parse("program a\nflag -x\n")
}

test "a program is found by any of its names, and the later description wins" {
  descriptions = parse(sample) + parse("program other\nflag -x")
  expect find(descriptions, "subexport.py")?.names == ["subexport", "subexport.py"]
  expect find(descriptions, "other")?.options.size == 1
  expect find(descriptions, "sub") is none
}

fn problem_in(text: Str) -> Text {
  _ = parse(text) catch e { return "{e.line_number}: {e.problem}" }
  "none"
}

test problem_in {
  ""                                       => "none"
  "flag -x"                                => "1: expected a program line first"
  "\nprogram"                              => "2: expected a name"
  "program bin/a"                          => "1: name bin/a without its folder"
  "program a\nprogram b a"                 => "2: a is described twice"
  "program a\nswitch -x"                   => "2: unknown word switch"
  "program a\nflag"                        => "2: expected a name"
  "program a\nflag x"                      => "2: x isn't an option's name, such as -o or --output"
  "program a\nflag --"                     => "2: -- isn't an option's name, such as -o or --output"
  "program a\nflag -x\nvalue -y -x"        => "3: -x is described twice"
  "program a\ninput -i = a"                => "2: a default is written as in: value --fps = 25"
  "program a\nvalue -n ="                  => "2: a default is written as in: value --fps = 25"
  "program a\noperands flag"               => "2: an operand can't be a flag"
  "program a\noperands input... output..." => "2: only one operand can have ..."
  "program a\noperands input\noperands input" => "3: the operands are described twice"
  "program a\nper-file-options no"         => "2: expected nothing after per-file-options"
}
