// Reads processes from /proc. Any of them may end, or close a file, between two reads.
import file_details
import io
import system
import ./processes { Pid, Process }

// The unit of /proc's times, which Linux fixes whatever its own tick is.
pub const tick = 10ms

pub data Malformed { name: Text }

pub Malformed is Shown {
  fn text(self) -> LogLine { "{@name} isn't in the form that Linux gives it" }
}

// /proc's links lead anywhere, and the jobs choose where. This is only used to look.
pub fn path(text: Str) -> Path { system.any_path(text) }

// Leaves out the processes that have ended, and those that this user may not see.
pub fn all_processes() -> List<Process> {
  io.list_names("/proc").filter_map(name => {
    pid = try Pid.of(try name.to_int())
    process(pid) catch io.Error { reason: :denied, .. } { none }
  })
}

// Returns false if the process has ended or started another program, or its id has been reused.
pub fn is_still_running(earlier: Process) -> Bool {
  now = process(earlier.pid) else return false
  now.started == earlier.started and now.words == earlier.words
}

// Returns none for a process that has ended, even if its parent hasn't collected it yet, and for a
// thread of the kernel. Neither has a command line.
fn process(pid: Pid) -> Process? {
  words = split_at_nuls(try read_entry(pid, "cmdline"))
  if words.is_empty() { return none }
  stat = try read_entry(pid, "stat")
  user = (try file_details.metadata("/proc/{pid}", true)).user
  parse_stat(stat.utf8_lossy(), Process { pid, words, user })
    else fail Malformed { name: "/proc/{pid}/stat" }
}

// Returns a value for each name, as it was when the process started.
pub fn variables(pid: Pid, names: [Text]) -> List<Text?> {
  if names.is_empty() { return [] }
  entries = split_at_nuls(io.read(path("/proc/{pid}/environ")))
  names.map(name => {
    entry = try entries.first_where(entry => entry.starts_with("{name}="))
    copy entry[name.size + 1..]
  })
}

// Returns none if the entry has gone. A process that ends after its entry was opened gives an error
// other than `missing`.
pub fn read_entry(pid: Pid, name: Str) -> List<u8>? {
  entry = path("/proc/{pid}/{name}")
  io.read(entry) catch e {
    if e.reason is :missing or not io.exists(entry) { return none }
    fail e
  }
}

fn split_at_nuls(bytes: [u8]) -> List<Text> {
  if bytes.is_empty() { return [] }
  (bytes.strip_suffix("\0") else bytes).split(0).map(word => system.decode_file_name(word))
}

const forked_flag = 0x40  // PF_FORKNOEXEC

// The fields are numbered as in proc(5). The second is a name that may hold spaces and brackets.
fn parse_stat(stat: Str, take process: Process) -> Process? {
  fields = (try stat.cut_last(')').1).words().list()
  process.is_suspended = try fields.first() == "T"
  process.parent = Pid.of(try number_in(fields, 4))
  process.terminal = terminal_name(try number_in(fields, 7))
  process.is_forked = ((try number_in(fields, 9)) & forked_flag) != 0
  for field in 14..=17 { process.cpu_time += tick * try number_in(fields, field) }
  process.started = tick * try number_in(fields, 22)
  process
}

fn number_in(fields: [Str], field: Int) -> Int? { (try fields.get(field - 3)).to_int() }

// Names the terminal of a window or a console, as `tty` and `ps` do.
fn terminal_name(device: Int) -> Text? {
  minor = (device & 0xff) | ((device >> 12) & 0xf_ff00)
  match (device >> 8) & 0xfff {
    136 => "pts/{minor}"
    4 if minor < 64 => "tty{minor}"
    else => none
  }
}

// How a descriptor was opened, and where it has got to.
pub data Access { reads: Bool, writes: Bool, appends: Bool, is_locked: Bool, offset: Int }

// Returns none if the descriptor has been closed.
pub fn access(pid: Pid, number: Int) -> Access? {
  info = try read_entry(pid, "fdinfo/{number}")
  parse_fdinfo(info.utf8_lossy()) else fail Malformed { name: "/proc/{pid}/fdinfo/{number}" }
}

const append_flag = 0o2000

fn parse_fdinfo(info: Str) -> Access? {
  flags = try (try value_in(info, "flags:")).parse_digits(8)
  Access {
    reads: (flags & 3) is 0 | 2,
    writes: (flags & 3) is 1 | 2,
    appends: (flags & append_flag) != 0,
    is_locked: value_in(info, "lock:") is not none,
    offset: try (try value_in(info, "pos:")).to_int(),
  }
}

fn value_in(info: Str, label: Str) -> Str? {
  for line in info.split('\n') {
    if line.strip_prefix(label) is some(value) { return value.trim() }
  }

  none
}
