fn unwrapped(line: Str) -> Text {
  request = Request.of(line.words().map(word => copy word))
  settings = request.assignments.map(set => "{set.name} is {set.value}, ")
  settings.join("") + request.words.join(" ")
}

test unwrapped {
  ""                                      => ""
  "xz nice A=b"                           => "xz nice A=b"
  "nohup nice /usr/bin/nice -n -5 xz -k"  => "xz -k"
  "timeout 2h timeout 1.5 timeout .5m xz" => "xz"
  "env xz"                                => "xz"
  "env A=b=c B= nice env A=d xz C=e"      => "A is b=c, B is , A is d, xz C=e"
}

test "a wrapper that's used in any other way is left in place" {
  line = each(
    "nohup",
    "nice -n 5",
    "nice -n xz xz",
    "nice -5 xz",
    "timeout 60",
    "timeout xz xz",
    "timeout -5 xz",
    "timeout -s KILL 60 xz",
    "env A=b",
    "env -i xz",
    "env --chdir=ep2 xz",
    "sudo xz",
  )
  expect unwrapped("{each("", "nohup ")}{line}") == line
}

fn interpreter(start: Str) -> Text? { (try interpreter_words(start)).join("|") }

test interpreter {
  "# a comment\n"                      => none
  "#!\n/bin/sh"                        => none
  "#!/bin/sh"                          => "/bin/sh"
  "#! /bin/sh\t-e -u \necho"           => "/bin/sh|-e -u"
  "#!/usr/bin/env python3\n"           => "/usr/bin/env|python3"
  "#!/usr/bin/env -S A=b python3 -u\n" => "/usr/bin/env|A=b|python3|-u"
}
