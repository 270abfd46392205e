// Finds the runs of this tool that are asking whether a job is spare. A job may have started one
// itself, and that mustn't make its work look different.
import io
import unix
import ./files { Descriptor, File, FileId }
import ./lookups
import ./processes { Pid, Process }
import ./procfs

// `prints_to` has its standard output and error.
pub data ToolRun { pid: Pid, parent: Pid?, prints_to: List<FileId> }

pub fn among(processes: [Process]) -> List<ToolRun> {
  tool = executable_of(unix.Process.pid()) else return []
  asking = processes.filter(process => process.words.any(word => word.starts_with("--spare")))
  asking.filter(process => executable_of(process.pid) == tool).map(process => {
    prints_to = [1, 2].filter_map(number => file_written(process.pid, number)) catch e {
      if procfs.is_still_running(process) { fail e }
      []
    }

    ToolRun { pid: process.pid, parent: process.parent, prints_to }
  })
}

// Returns none if the process has ended, or if this user may not look into it.
fn executable_of(pid: Pid) -> FileId? {
  lookups.file_at("/proc/{pid}/exe")?.id catch io.Error { reason: :denied, .. } { none }
}

fn file_written(pid: Pid, number: Int) -> FileId? {
  access = try procfs.access(pid, number)
  if access.writes { lookups.file_at("/proc/{pid}/fd/{number}")?.id } else { none }
}

// Returns a job's open files, less the pipes that carry the tool's words back to it. `family` has
// the job's processes.
pub fn without_replies(open: [Descriptor], family: [Pid], runs: [ToolRun]) -> List<Descriptor> {
  claim every held in result { open.has(held) }
  claim every held in open { result.has(held) != is_a_reply(held, open, family, runs) }

  own_runs = runs.filter(run => run.parent is some(parent) and family.has(parent))
  open.filter(held => not own_runs.any(run => run.replies_through(held.file, open)))
}

// A pipe that the job only writes is its own output, which the tool has inherited. Anyone may write
// to one that has a name.
fn ToolRun.replies_through(self, file: File, open: [Descriptor]) -> Bool {
  file.kind is :pipe
    and file.name is none
    and @prints_to.has(file.id)
    and open.any(held => held.file.id == file.id and not held.writes)
}

spec fn is_a_reply(held: Descriptor, open: [Descriptor], family: [Pid], runs: [ToolRun]) -> Bool {
  held.file.kind is :pipe
    and held.file.name is none
    and (any end in open { end.file.id == held.file.id and not end.writes })
    and any run in runs {
      run.prints_to.has(held.file.id) and any member in family { run.parent == member }
    }
}
