import system { FakeDisk }
import unix { FakeProcess, FileControl, ProcessControl }
import ./fake_proc { add_context, hold_open, link }

with Fs, Disk, FileInfo, FileControl = FakeDisk.new()
with unix.Process, ProcessControl = FakeProcess.new()

const programs = """
  program export export.py
    input -i
    output -o
    environment VOICE
  """

fn install(name: Str, text: Str = "code") {
  io.save(path(name), text)
  file_details.chmod(path(name), 0o755)
}

// The tool works in /studio, with in.srt as its standard input.
fn set_up(environment: Str = "PATH=/opt:/bin\0VOICE=a\0") {
  for folder in ["/studio", "/opt", "/bin", "/dev"] { io.make_folders(path(folder)) }
  for name in ["/bin/export", "/bin/python3", "/studio/in.srt"] { install(name) }
  add_context(unix.Process.pid(), "/studio", environment)
  hold_open(unix.Process.pid(), "/studio/in.srt", number: 0)
  link("/dev/fd", "/proc/self/fd")
  link("/dev/stdin", "fd/0")
}

fn launch(line: Str) -> Launch {
  foresee(descriptions.parse(programs), line.words().map(word => copy word))
}

fn names(line: Str) -> List<Text> { launch(line).lookups.map(lookup => lookup.name) }

test "paths are followed from the tool's folder, and a missing input isn't an error" {
  set_up()
  expect names("nice export -o out.mp4 -i ./in.srt -i gone")
    == ["/studio/in.srt", "/studio/gone", "/studio/out.mp4"]
}

test "the last value that env gives a variable replaces the tool's own" {
  set_up()
  expect launch("export").environment == [some("a")]
  expect launch("env VOICE=b nohup env VOICE= OTHER=c export").environment == [some("")]
}

test "the program is the first executable file on PATH" {
  set_up()
  if each(false, true) { io.make_folders("/opt/export") } else { io.save("/opt/export", "text") }
  expect launch("export").executable.name == "/bin/export"
  io.remove("/opt/export")
  for name in ["/opt/export", "/studio/export"] { install(name) }
  expect launch("export").executable.name == "/opt/export"
  expect launch(each("./export", "env PATH=:/bin export")).executable.name == "/studio/export"
}

test "PATH has a default" {
  set_up(environment: "")
  expect launch("export").executable.name == "/bin/export"
}

test "a script is run by the interpreter on its first line, or the one that's named" {
  set_up()
  install("/opt/export.py", each("#!/bin/python3 -u\n", "#!/usr/bin/env python3\npass"))
  line = each("export.py", "../opt/export.py", "python3 /opt/export.py") + " -i in.srt"
  expect launch(line).executable.name == "/bin/python3"
  expect names(line) == ["/opt/export.py", "/studio/in.srt"]
}

test "the tool's own streams are never taken for the command's" {
  set_up()
  link("/studio/fed", "/dev/stdin")
  word = each("-", "pipe:0", "pipe:7", "/dev/stdin", "/dev/fd/0", "/proc/self/fd/0", "fed")
  named = launch("export {each("-i", "--terms")} {word}").lookups
  expect named.any(lookup => lookup.stream is not none and lookup.place is none)
  expect named.all(lookup => lookup.file is none)
}

test "what isn't a described program that can be found is refused" {
  (line, first_line, message) = each(
    ("", "", "--before needs a command"),
    ("python3 -m export", "", "python3 isn't a described program"),
    ("timeout -s KILL 60 export", "", "timeout isn't a described program"),
    ("env PATH=/opt export", "", "export can't be found"),
    ("python3 export.py", "", "/studio/export.py can't be found"),
    ("export.py", "#!/bin/python2", "/bin/python2 can't be found"),
    ("export.py", "#!/bin/python3 -O", "/opt/export.py can't be recognized"),
  )
  set_up()
  install("/opt/export.py", first_line)
  var said = ""
  _ = launch(line) catch e { said = "{e}" }
  expect said.starts_with(message)
}
