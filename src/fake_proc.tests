// Makes up a /proc on the test's disk.
import file_details
import io
import ./procfs { path }

pub fn link(at: Str, target: Str) { file_details.make_symlink(path(target), path(at)) }

fn write_entry(pid: Int, name: Str, text: Str) {
  io.save(path("/proc/{pid}/{name}"), text, durable: false)
}

// Makes what it takes to follow a process's paths and find its variables. With no command line, it
// isn't listed among those that are running.
pub fn add_context(pid: Int, folder: Str, environment: Str = "") {
  for name in ["fd", "fdinfo"] { io.make_folders("/proc/{pid}/{name}") }
  link("/proc/{pid}/root", "/")
  link("/proc/{pid}/cwd", folder)
  write_entry(pid, "environ", environment)
}

// A ~ in the line is a space inside a word.
pub fn add_process(
  pid: Int,
  line: Str,
  parent: Int = 1,
  folder: Str = "/bin",
  environment: Str = "",
  program: Str = "/bin/tool",
  flags: Int = 0,
  start_tick: Int = 0,
) {
  add_context(pid, folder, environment)
  if not io.exists(path(program)) {
    io.make_folders(path(program.cut_last('/').0))
    io.save(path(program), "")
  }

  link("/proc/{pid}/exe", program)
  write_entry(pid, "stat", "{pid} (x) S {parent} 0 0 0 0 {flags} {"0 ".repeat(12)}{start_tick} 0\n")
  write_entry(pid, "cmdline", line.replace(" ", "\0").replace("~", " ") + "\0")
}

pub table OpenMode | flags: Str {
  read_only        | "0100000"
  write_only       | "0100001"
  read_write       | "0100002"
}

pub fn hold_open(
  pid: Int,
  file: Str,
  mode: OpenMode = :read_only,
  number: Int = 3,
  offset: Int = 0,
) {
  link("/proc/{pid}/fd/{number}", file)
  write_entry(pid, "fdinfo/{number}", "pos:\t{offset}\nflags:\t{mode.flags}\n")
}
