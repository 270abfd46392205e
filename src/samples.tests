// Made-up jobs, on a disk where a file's inode is the number in its name.
import ./commands
import ./descriptions
import ./files { Descriptor, File, FileId }
import ./invocations { Invocation }
import ./jobs { Job }
import ./launches { Launch }
import ./lookups { Lookup }
import ./processes { Pid, Process }
import ./sightings { Sighting }

const described = """
  program export
    input -i
    output -o
    value -l
    folder -c
  """

pub fn at_second(second: Int) -> Moment { Moment.from_seconds(second) }

pub fn file(inode: Int) -> File { File { id: FileId { device: 1, inode }, name: "/{inode}" } }

pub fn reading(inode: Int, offset: Int = 0) -> Descriptor {
  Descriptor { number: 3, file: file(inode), reads: true, offset }
}

pub fn writing(inode: Int, offset: Int = 0) -> Descriptor {
  Descriptor { number: 4, file: file(inode), writes: true, offset }
}

pub fn log(inode: Int) -> Descriptor { Descriptor { ..writing(inode), number: 2 } }

pub fn temporary(inode: Int) -> Descriptor {
  Descriptor { ..writing(inode), file: File { ..file(inode), purpose: :temporary } }
}

pub fn lost(held: Descriptor) -> Descriptor {
  Descriptor { ..held, file: File { ..held.file, is_deleted: true, name: none } }
}

pub fn scratch(inode: Int) -> Descriptor { lost(Descriptor { ..writing(inode), reads: true }) }

// Any path but a number, `null` or `tty` is missing.
fn file_named(path: Str) -> File? {
  match path {
    "null" => File { ..file(902), kind: :null }
    "tty" => File { ..file(903), kind: :terminal }
    else => file(try path.trim_prefix("./").to_int())
  }
}

// A job starts at the second that its id gives.
pub fn sighting(pid: Pid, line: Str, open: List<Descriptor> = [], folder: Int = 900) -> Sighting {
  words = line.words().map(word => copy word)
  invocation = Invocation.of(descriptions.parse(described), commands.parse(words))
  lookups = invocation.references.map(reference => {
    path = reference.path
    if file_named(path) is some(found) {
      Lookup { reference, name: "/{found.id.inode}", place: :existing(found.id), file: found }
    } else {
      Lookup { reference, name: "/{folder}/{path}", place: :planned(file(folder).id, path) }
    }
  })

  Sighting {
    leader: Process { pid, words, started: Duration.from_seconds(pid) },
    started: at_second(pid),
    invocation,
    executable: file(901),
    folder: file(folder),
    lookups,
    open,
  }
}

pub fn job(pid: Pid, line: Str, open: List<Descriptor> = [], folder: Int = 900) -> Job {
  Job.new(sighting(pid, line, open, folder))
}

// Any path in /dev is a stream.
pub fn launch(line: Str) -> Launch {
  seen = sighting(1, line)
  lookups = seen.lookups.map(lookup => {
    path = lookup.reference.path
    if not path.starts_with("/dev/") { return lookup }
    Lookup { reference: lookup.reference, name: path, stream: path }
  })

  Launch { invocation: seen.invocation, executable: file(901), folder: seen.folder, lookups }
}
