// Looks at a command that hasn't been launched, as if this process were about to become it.
import file_details
import io
import system
import unix { FileInfo }
import ./commands
import ./descriptions { Description }
import ./files { File }
import ./invocations { Invocation, Reference }
import ./lookups { Lookup, Place }
import ./processes { Pid }
import ./procfs { path }
import ./refusals { Refusal }
import ./requests { Request }

// It's like a sighting of a job that has nothing open yet.
pub data Launch {
  invocation: Invocation,
  executable: File,
  folder: File,
  environment: List<Text?> = [],  // a value for each of the invocation's variables
  lookups: List<Lookup> = [],     // one for each reference. A stream leads to no place.
}

pub fn Launch.places(self) -> List<Place?> { @lookups.map(lookup => lookup.place) }

pub fn foresee(described: [Description], words: [Text]) -> Launch {
  // Each path is looked up, but none that was found to be a stream leads anywhere.
  claim if succeeds {
    result.lookups.map(lookup => lookup.reference) == result.invocation.references
  }

  claim if succeeds {
    every lookup in result.lookups { lookup.stream is none or lookup.place is none }
  }

  pid = unix.Process.pid()
  (request, executable) = start_of(pid, described, Request.of(words))
  invocation = Invocation.of(described, commands.parse(request.words))
  named = look_up_all(pid, invocation.references)
  folder = lookups.file_at("/proc/{pid}/cwd")
    else fail Refusal { message: "the working folder can't be found" }
  environment = invocation.variables.map(name => variable(pid, request, name))
  Launch { invocation, executable, folder, environment, lookups: named }
}

// Returns the command as its process would show it, and the file that the process would run.
fn start_of(pid: Pid, described: [Description], request: Request) -> (Request, File) {
  if request.words.is_empty() {
    fail Refusal { message: "--before needs a command after it" }
  }

  command = commands.parse(request.words)
  if descriptions.find(described, command.program) is none {
    fail Refusal {
      message: "{command.program} isn't a described program, or a wrapper in one of these forms: "
        + "nohup, nice, nice -n N, timeout DURATION, env NAME=VALUE...",
    }
  }

  program = find_program(pid, request)
  if command.script is not none { return (request, program.file) }
  interpreter = interpreter_of(pid, program) else return (request, program.file)
  var interpreted = Request.of(interpreter + [program.path] + command.arguments)
  interpreted.assignments = request.assignments + interpreted.assignments
  if commands.parse(interpreted.words).script != program.path {
    fail Refusal {
      message: "{program.path} can't be recognized while it's run by {interpreter.join(" ")}",
    }
  }

  (interpreted, find_program(pid, interpreted).file)
}

fn variable(pid: Pid, request: Request, name: Text) -> Text? {
  if request.assignments.last_where(set => set.name == name) is some(set) { return set.value }
  procfs.variables(pid, [name])[0]
}

// `path` is what a shell would ask Linux to run.
data Program { path: Text, file: File }

const default_search_path = "/bin:/usr/bin"  // as in execvp(3)

fn find_program(pid: Pid, request: Request) -> Program {
  name = request.words[0]
  candidates: List<Text> = if name.has('/') {
    [name]
  } else {
    folders = variable(pid, request, "PATH") else default_search_path
    folders.split(':').map(folder => "{if folder.is_empty() { "." } else { folder }}/{name}")
  }

  for candidate in candidates {
    if executable_at(location_of(pid, candidate)) is some(file) {
      return Program { path: candidate, file }
    }
  }

  fail Refusal { message: "{name} can't be found, or isn't executable" }
}

fn location_of(pid: Pid, name: Str) -> Text {
  if name.starts_with("/") { name } else { "/proc/{pid}/cwd/{name}" }
}

fn executable_at(location: Str) -> File? {
  if FileInfo.check_access(path(location), :execute) is :failed(_) { return none }
  file = try lookups.file_at(location)
  if file.kind is :regular { file } else { none }
}

const first_line_bytes = 256  // Linux reads no more.

// A program that may be run but not read can't be a script.
fn interpreter_of(pid: Pid, program: Program) -> List<Text>? {
  file = file_details.open_regular_file(
    path(location_of(pid, program.path))
  ) catch io.Error { reason: :denied, .. } {
    return none
  }

  var start: [u8; first_line_bytes] = [0; first_line_bytes]
  size = file.read_at(0, edit start)
  requests.interpreter_words(system.decode_file_name(start[..size]))
}

// Of all that a command names, only its script has to be there.
fn look_up_all(pid: Pid, references: [Reference]) -> List<Lookup> {
  claim if succeeds { result.map(lookup => lookup.reference) == references }
  claim if succeeds {
    every lookup in result { lookup.stream is none or lookup.place is none }
  }

  now = Clock.now()
  named = references.map(reference => look_up(pid, now, reference))
  for lookup in named {
    if lookup.reference.use is :script and lookup.file is none {
      fail Refusal { message: "{lookup.name} can't be found" }
    }
  }

  named
}

// This process's streams say nothing of the command's, which may be redirected.
fn look_up(pid: Pid, now: Moment, reference: Reference) -> Lookup {
  claim if succeeds { result.reference == reference }
  claim if succeeds { result.stream is none or result.place is none }

  if reference.mentions_a_stream() {
    return Lookup { reference, name: reference.path, stream: reference.path }
  }

  found = lookups.look_up(pid, now, reference)
  if found.stream is none { return found }
  Lookup { reference, name: reference.path, stream: found.stream }
}
