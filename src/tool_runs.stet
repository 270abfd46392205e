// Finds the runs of this tool that are asking whether a job is spare. A job may have started one
// itself, and that mustn't make its work look different.
import io
import unix
import ./files { Descriptor, FileId }
import ./lookups
import ./processes { Pid, Process }
import ./procfs

// `pipes` has the unnamed pipes that are its standard output and error.
pub data ToolRun { pid: Pid, parent: Pid?, pipes: List<FileId> }

pub fn among(processes: [Process]) -> List<ToolRun> {
  tool = executable_of(unix.Process.pid()) else return []
  asking = processes.filter(process => process.words.any(word => word.starts_with("--spare")))
  asking.filter(process => executable_of(process.pid) == tool).map(process => {
    pipes = [1, 2].filter_map(number => pipe_written(process.pid, number)) catch e {
      if procfs.is_still_running(process) { fail e }
      []
    }

    ToolRun { pid: process.pid, parent: process.parent, pipes }
  })
}

// Returns none if the process has ended, or if this user may not look into it.
fn executable_of(pid: Pid) -> FileId? {
  lookups.file_at("/proc/{pid}/exe")?.id catch io.Error { reason: :denied, .. } { none }
}

fn pipe_written(pid: Pid, number: Int) -> FileId? {
  access = try procfs.access(pid, number)
  file = try lookups.file_at("/proc/{pid}/fd/{number}")
  if access.writes and file.kind is :pipe and file.name is none { file.id } else { none }
}

// Returns a job's open files, less the pipes that carry the tool's words back to it. `family` has
// the job's processes.
pub fn without_replies(open: [Descriptor], family: [Pid], runs: [ToolRun]) -> List<Descriptor> {
  own_runs = runs.filter(run => run.parent is some(parent) and family.has(parent))

  // A pipe that the job only writes is its own output, which the tool has inherited.
  replies = own_runs
    .flat_map(run => run.pipes)
    .filter(pipe => open.any(held => held.file.id == pipe and not held.writes))
  open.filter(held => not replies.has(held.file.id))
}
