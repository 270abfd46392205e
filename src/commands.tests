fn command(line: Str) -> Command { parse(line.words().map(word => copy word)) }

fn parts(line: Str) -> Text {
  parsed = command(line)
  "{parsed.program}|{parsed.script else ""}|{parsed.arguments.join(" ")}"
}

test parts {
  ""                                 => "||"
  "/usr/bin/ffmpeg -i a"             => "ffmpeg||-i a"
  "python3.11 -Bu ./bin/export.py a" => "export.py|./bin/export.py|a"
  "/bin/sh -e export.sh -e"          => "export.sh|export.sh|-e"
  "java -jar tikal.jar a"            => "tikal.jar|tikal.jar|a"
  "python3 -m export a"              => "python3||-m export a"
  "perl -e code"                     => "perl||-e code"
  "sh -ec code"                      => "sh||-ec code"
  "python3 -u"                       => "python3||-u"
  "vim export.py"                    => "vim||export.py"
}

fn is_plain_shell(line: Str) -> Bool { command(line).is_plain_shell() }

test is_plain_shell {
  "-bash"                 => true
  "/bin/bash --login -i"  => true
  "bash -lc export"       => true
  "bash export.sh -c"     => false
  "bash --norc export.sh" => false
  "python3 -c code"       => false
}

table ShellOption | text: Str {
  letters         | "-eu"
  login           | "-l"
  long            | "--norc"
  setting         | "-euo pipefail"
  unsetting       | "+O extglob"
  start_up        | "--init-file rc"
}

test "only the words before a script are the shell's" (
  options: List<ShellOption>,
  rest: List<Text>,
) {
  shell = "bash {options.map(option => option.text).join(" ")}"
  expect not is_plain_shell("{shell} dub.sh {each("", "-c", "-crf")} {rest.join(" ")}")
  expect is_plain_shell(shell) and is_plain_shell("{shell} -c dub {rest.join(" ")}")
}

fn spells_out(parent: Str, child: Str) -> Bool { command(parent).spells_out(command(child)) }

test spells_out {
  "timeout 60 nice ./export a", "./export a"         => true
  "time export.py a", "python3 /usr/bin/export.py a" => true
  "sh retry.sh export", "export"                     => true
  "timeout 60 export a", "export b"                  => false
  "export a", "export a"                             => false
  "sh batch.sh 5", "sleep 5"                         => false
}

test "a wrapper may give its child's command to a shell" (more: List<Text>) {
  arguments = ["Episode 1.srt"] + more
  child = Command { program: "dub", arguments }
  line = each("", "cd ep1 && ") + (["./dub"] + arguments).map(word => shlex.quote(word)).join(" ")
  (start, is_wrapper) = each(("timeout 9 bash -lc", true), ("flock a -c", true), ("mail -s", false))
  var parent = command(start)
  parent.arguments.push(line)
  expect parent.spells_out(child) == is_wrapper
  expect not parent.spells_out(Command { ..child, program: "sleep" })
}
