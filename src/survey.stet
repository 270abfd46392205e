// Looks at the running jobs.
import io
import unix
import ./descriptions { Description }
import ./files { Descriptor }
import ./invocations { Invocation }
import ./jobs { Job }
import ./lookups
import ./processes { Pid, Process, Tree, are_apart, descends_from }
import ./procfs
import ./refusals { Refusal }
import ./rules { has_process, share_no_process }
import ./sightings { Sighting }
import ./tool_runs { ToolRun }

// `problems` has a message for each job that had to be left out.
pub data Survey { jobs: List<Job> = [], problems: List<Text> = [] }

// With no process given, this looks at all of the user's that run a described program.
pub fn take_survey(described: [Description], given: [Pid]) -> Survey {
  claim if succeeds { share_no_process(result.jobs) }
  claim if succeeds {
    every job in result.jobs {
      any sight returned some(seen) { job.seen == seen }
    }
  }

  tree = tree_of_others(procfs.all_processes())
  if given.is_empty() {
    return inspect(tree, described, described_pids_of_user(tree, described), may_end: true)
  }

  running = Set.of(given.filter(pid => tree.processes.has(pid)))
  absent = Set.of(given).difference(running).map(pid => "process {pid} isn't running")
  survey = inspect(tree, described, running, may_end: false)
  Survey { ..survey, problems: absent + survey.problems }
}

// One job, which is known by its leader, among all of the user's.
pub data Surroundings { leader: Pid, jobs: List<Job> }

// Looks at the one described job that the process picks. It fails if any job has to be left out.
pub fn survey_around(described: [Description], pid: Pid) -> Surroundings {
  claim if succeeds { share_no_process(result.jobs) }
  claim if succeeds {
    any inspect returned survey { survey.jobs == result.jobs and survey.problems.is_empty() }
  }

  running = procfs.all_processes()
  tree = tree_of_others(running)
  leader = only_leader(tree, described, pid)
  var chosen = described_pids_of_user(tree, described)
  chosen.add(leader)
  survey = inspect(tree, described, chosen, may_end: true, runs: tool_runs.among(running))
  if not survey.problems.is_empty() { fail Refusal { message: survey.problems.join("; ") } }
  if not survey.jobs.any(job => job.pid() == leader) {
    fail Refusal { message: "process {leader} isn't running any more" }
  }

  Surroundings { leader, jobs: survey.jobs }
}

fn only_leader(tree: Tree, described: [Description], pid: Pid) -> Pid {
  if not tree.processes.has(pid) { fail Refusal { message: "process {pid} isn't running" } }
  leaders = tree.leaders(described, [pid])
  match leaders.filter(leader => tree.process(leader).is_described(described)) {
    [leader] => leader
    [] => fail Refusal { message: "process {pid} has no job that runs a described program" }
    several => fail Refusal {
      message: "process {pid} has {several.size} jobs, so give one of them",
    }
  }
}

// The tool isn't part of the job that runs it.
fn tree_of_others(running: [Process]) -> Tree {
  own_pid = unix.Process.pid()
  Tree.new(running.filter(process => process.pid != own_pid))
}

fn described_pids_of_user(tree: Tree, described: [Description]) -> Set<Pid> {
  user = unix.Process.user()
  var pids = Set<Pid>()
  for pid, process in tree.processes {
    if process.user == user and process.is_described(described) { pids.add(pid) }
  }

  pids
}

// A job that ends meanwhile is left out, which is a problem unless `may_end` is set. What a job
// has open just for the sake of one of the `runs` is left out too.
fn inspect(
  tree: Tree,
  described: [Description],
  chosen: Set<Pid>,
  may_end: Bool,
  runs: [ToolRun] = [],
) -> Survey {
  claim if succeeds { share_no_process(result.jobs) }
  claim if succeeds {
    every job in result.jobs {
      any sight returned some(seen) { job.seen == seen }
    }
  }

  var survey = Survey {}
  booted = Clock.now() - unix.Process.read_clock(:since_boot) / 1000 * 1us
  leaders = tree.leaders(described, chosen.keys()).sorted()

  // No process is below two leaders, and a job has only the processes below its own.
  prove are_apart(tree, leaders)
  for at, pid in leaders {
    // So the next job shares none with those before it.
    invariant share_no_process(survey.jobs)
    invariant every job in survey.jobs {
      leaders[..at].has(job.pid()) and every member: Pid {
        if has_process(job.seen, member) { descends_from(tree, member, job.pid()) }
      }
    }

    var failure: Text? = none
    seen = sight(tree, described, chosen, runs, pid, booted) catch e {
      failure = "{e}"
      none
    }

    // A job that is ending looks as if it had no files, and it mustn't be the copy that's kept.
    if not procfs.is_still_running(tree.process(pid)) {
      if not may_end { survey.problems.push("process {pid} isn't running any more") }
    } else if seen is some(sighting) {
      survey.jobs.push(Job.new(sighting))
    } else {
      survey.problems.push("can't inspect process {pid}: {failure else "its entries have gone"}")
    }
  }

  survey
}

fn sight(
  tree: Tree,
  described: [Description],
  chosen: Set<Pid>,
  runs: [ToolRun],
  pid: Pid,
  booted: Moment,
) -> Sighting? {
  // The job's processes are its leader and all of its descendants, but for any that have ended.
  claim if succeeds and result is some(seen) {
    seen.leader.pid == pid and every member: Pid {
      if has_process(seen, member) { descends_from(tree, member, pid) }
    }
  }

  claim if succeeds and result is some(seen) {
    every member: Pid {
      if descends_from(tree, member, pid) {
        has_process(seen, member)
          or any procfs.is_still_running(ended) returned false { ended.pid == member }
      }
    }
  }

  // No program above it is missed, however far up it is.
  claim if succeeds and result is some(seen) {
    every top, process in tree.processes {
      if top != pid and descends_from(tree, pid, top) {
        seen.programs_above.has(process.command().program)
      }
    }
  }

  // Each path and each variable of its command is looked up.
  claim if succeeds and result is some(seen) {
    seen.invocation == Invocation.of(described, seen.leader.command())
      and seen.lookups.map(lookup => lookup.reference) == seen.invocation.references
      and seen.environment.size == seen.invocation.variables.size
  }

  leader = tree.process(pid)
  command = leader.command()
  invocation = Invocation.of(described, command)
  folder = try lookups.file_at("/proc/{pid}/cwd")
  executable = try lookups.file_at("/proc/{pid}/exe")
  var open = descriptors(pid), helpers = List<Process>()
  family = tree.family(pid)
  below = family[1..]
  for at, member in below {
    // The helpers are the descendants so far, but for any that have ended.
    invariant every helper in helpers { below.has(helper.pid) }
    invariant every done in below[..at] {
      (any helper in helpers { helper.pid == done })
        or any procfs.is_still_running(ended) returned false { ended.pid == done }
    }

    helper = tree.process(member)
    is_the_tool = runs.any(run => run.pid == member)
    held = (if is_the_tool { [] } else { descriptors(member) }) catch e {
      if procfs.is_still_running(helper) { fail e }
      continue
    }

    // A helper's sockets either came from the leader or are the job's own plumbing.
    compared = held.filter(descriptor => descriptor.file.kind is not :socket)
    open.extend(compared.map(descriptor => Descriptor { ..descriptor, is_in_a_helper: true }))
    helpers.push(helper)
  }

  // Linux rounds the start down, which would make an input saved just before it look newer.
  started = booted + leader.started + procfs.tick
  above = tree.ancestors(pid).map(ancestor => copy tree.process(ancestor))
  Sighting {
    leader,
    helpers,
    wrappers: above.filter(each => chosen.has(each.pid) or each.command().spells_out(command)),
    programs_above: above.map(each => each.command().program),
    started,
    is_forked_copy: leader.is_forked or tree.is_forked_copy(pid),
    executable,
    folder,
    environment: procfs.variables(pid, invocation.variables),
    lookups: invocation.references.map(reference => lookups.look_up(pid, started, reference)),
    open: tool_runs.without_replies(open, family, runs),
    invocation,
  }
}

fn descriptors(pid: Pid) -> List<Descriptor> {
  io.list_names("/proc/{pid}/fd").filter_map(name => {
    number = name.to_int() else fail procfs.Malformed { name: "/proc/{pid}/fd/{name}" }
    access = try procfs.access(pid, number)
    Descriptor {
      number,
      file: try lookups.file_at("/proc/{pid}/fd/{number}"),
      reads: access.reads,
      writes: access.writes,
      appends: access.appends,
      is_locked: access.is_locked,
      offset: access.offset,
    }
  })
}
