// The command that the user is told to run.
import ./duplicates { Group }
import ./findings { Findings }
import ./jobs { Job }
import ./processes { Pid, Process }
import ./rules { has_process, runs_under_make }

// The line starts with a `kill` that can't be caught, of which the process's id is a word.
pub spec fn stops(line: [u8], pid: Pid) -> Bool {
  words = line.cut(';').0.parts(' ')
  words.first() == "kill".bytes and words.get(1) == "-KILL".bytes and words.has(signed_decimal(pid))
}

// The process's id is a word of any of the line's commands.
pub spec fn signals(line: [u8], pid: Pid) -> Bool {
  any command in line.parts(';') { command.parts(' ').has(signed_decimal(pid)) }
}

// A group's line stops every process of its other copies, but for those under make, and touches
// none of any other job.
pub proof fn only_the_copies_to_stop_are_killed(found: Findings, group: Group, job: Job, pid: Pid) {
  require found.groups.has(group), found.jobs.has(job), has_process(job.seen, pid)

  claim if group.others.has(job) and not runs_under_make(job.seen) {
    stops(kill_line_for_jobs(group.to_stop()), pid)
  } else {
    not signals(kill_line_for_jobs(group.to_stop()), pid)
  }

  claim every other in found.groups {
    if other.keep == job { not signals(kill_line_for_jobs(group.to_stop()), pid) }
  }

  claim if runs_under_make(job.seen) { not signals(kill_line_for_jobs(group.to_stop()), pid) }
}

// A process that could catch the signal, or see its child die, might clean up the kept copy's
// output. So parents come first. The wrappers are left, since one may have other work to do.
pub fn kill_line_for_jobs(jobs: [Job]) -> Text {
  claim every pid: Pid {
    if any job in jobs { has_process(job.seen, pid) } {
      stops(result, pid)
    } else {
      not signals(result, pid)
    }
  }

  processes = jobs.flat_map(job => job.processes())
  prove every pid: Pid {
    (any job in jobs { has_process(job.seen, pid) })
      == any process in processes { process.pid == pid }
  }

  kill_line_for_processes(processes)
}

fn kill_line_for_processes(processes: [Process]) -> Text {
  claim not result.bytes.has(';')
  claim result.bytes.parts(' ').first() == "kill".bytes
  claim result.bytes.parts(' ').get(1) == "-KILL".bytes
  claim every pid: Pid {
    result.bytes.parts(' ').has(signed_decimal(pid))
      == any process in processes { process.pid == pid }
  }

  var command = "kill -KILL"
  for process in processes { command.add(" {process.pid}") }

  command
}
