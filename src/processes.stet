// The tree of running processes, and which of them make up one job.
part descent

import ./commands { Command }
import ./descriptions { Description }

pub type Pid = Int where it > 0

pub data Process {
  pid: Pid,
  parent: Pid? = none,
  words: List<Text>,
  user: Int = 0,
  started: Duration = 0s,   // since the machine booted
  cpu_time: Duration = 0s,  // with that of the children it has waited for
  is_suspended: Bool = false,
  is_forked: Bool = false,  // and hasn't started a program since
  terminal: Text? = none,
}

pub fn Process.command(self) -> Command { commands.parse(@words) }

pub fn Process.is_described(self, described: [Description]) -> Bool {
  descriptions.find(described, @command().program) is not none
}

pub type Tree { pub readonly processes: Map<Pid, Process>, children: Map<Pid, List<Pid>> }
  claim every pid, process in @processes { process.pid == pid }
  claim every parent: Pid {
    every child: Pid {
      (@children.get(parent) is some(pids) and pids.has(child))
        == (@processes.get(child)?.parent == parent)
    }
  }

spec data Steps { count: Int }

// The process is the top one, or its child, or a later descendant at any depth.
pub spec fn descends_from(tree: Tree, pid: Pid, top: Pid) -> Bool {
  opaque
  any steps: Steps { is_below(tree, pid, top, steps.count) }
}

pub spec fn are_apart(tree: Tree, leaders: [Pid]) -> Bool {
  every a in leaders {
    every b in leaders {
      every pid: Pid {
        if descends_from(tree, pid, a) and descends_from(tree, pid, b) { a == b }
      }
    }
  }
}

spec fn is_below(tree: Tree, pid: Pid, top: Pid, count: Int) -> Bool {
  if count <= 0 { return pid == top }
  parent = tree.processes.get(pid)?.parent else return false
  tree.processes.has(parent) and is_below(tree, parent, top, count - 1)
}

spec fn is_child(tree: Tree, child: Pid, parent: Pid) -> Bool {
  tree.processes.has(parent) and tree.processes.get(child)?.parent == parent
}

pub fn Tree.new(seen: [Process]) -> Tree {
  claim every process in seen { result.processes.has(process.pid) }
  claim every _, process in result.processes { seen.has(process) }

  processes = Map.of(seen, process => (process.pid, process))
  var children = Map<Pid, List<Pid>>()
  for pid, process in processes {
    invariant every parent: Pid {
      every child: Pid {
        (children.get(parent) is some(pids) and pids.has(child))
          == (processes.get(child)?.parent == parent and not _rest.has(child))
      }
    }

    if process.parent is some(parent) { children.get_or_insert(parent, []).push(pid) }
  }

  Tree { processes, children }
}

pub fn Tree.process(self, pid: Pid) -> read Process {
  @processes.get(pid) else panic("the process is in the tree")
}

// Returns none if the process has no parent, or if the parent couldn't be seen.
pub fn Tree.parent(self, pid: Pid) -> Pid? {
  parent = try @processes.get(pid)?.parent
  if @processes.has(parent) { parent } else { none }
}

// Returns the parent, then its parent, and so on.
pub fn Tree.ancestors(self, pid: Pid) -> List<Pid> {
  claim if @parent(pid) is some(parent) { parent == pid or result.has(parent) }
  claim every top: Pid {
    if descends_from(self, pid, top) { top == pid or result.has(top) }
  }

  var ancestors = List<Pid>(), current = pid

  // Processes are read one at a time, so an id that was reused meanwhile could make a cycle.
  while @parent(current) is some(parent) and parent != pid and not ancestors.has(parent) {
    invariant every child in [pid] + ancestors {
      child == current or (@parent(child) is some(above) and ancestors.has(above))
    }

    ancestors.push(parent)
    current = parent
  }

  proof has_all_ancestors(self, [pid] + ancestors, pid)
  ancestors
}

// Returns the process, and then all of its descendants.
pub fn Tree.family(self, pid: Pid) -> List<Pid> {
  claim result.first() == pid
  claim if @processes.has(pid) {
    every member: Pid { result.has(member) == descends_from(self, member, pid) }
  }

  proof descends_from_itself(self, pid)
  var family: List<Pid> = [pid], at = 0
  while at < family.size {
    invariant family.first() == pid and 0 <= at <= family.size
    invariant if @processes.has(pid) {
      every member in family { @processes.has(member) and descends_from(self, member, pid) }
    }

    invariant every done in 0..at {
      every child: Pid {
        if is_child(self, child, family[done]) { family.has(child) }
      }
    }

    prove every child in @children_of(family[at]) {
      if @processes.has(pid) { descends_from(self, child, pid) }
    } by {
      child_descends_too(self, child, family[at], pid)
    }

    family.extend(@children_of(family[at]).filter(child => child != pid))
    at += 1
  }

  proof has_all_descendants(self, family, pid)
  family
}

fn Tree.children_of(self, pid: Pid) -> List<Pid> { @children.get(pid) else [] }

// A forked copy still shows its parent's command line, which doesn't say what the copy is doing.
pub fn Tree.is_forked_copy(self, pid: Pid) -> Bool {
  @process(@parent(pid) else return false).words == @process(pid).words
}

// Returns a leader for each job that the given processes belong to. A job is its leader and all of
// the leader's descendants, and it's the leader's command line that is compared.
pub fn Tree.leaders(self, described: [Description], given: [Pid]) -> List<Pid> {
  // No process is two jobs, and no job is another's child or later descendant.
  claim result.all_distinct(pid => pid)
  claim every pid in result {
    every ancestor in @ancestors(pid) { not result.has(ancestor) }
  }

  // No process belongs to two jobs, however far below their leaders it is.
  claim are_apart(self, result)

  var candidates = Set<Pid>()
  for pid in given { candidates.extend(@workers_behind(described, pid)) }

  leaders =
    candidates.keys().filter(pid => not @ancestors(pid).any(ancestor => candidates.has(ancestor)))
  prove every a in leaders {
    every b in leaders {
      if descends_from(self, a, b) { a == b }
    }
  }

  proof unrelated_are_apart(self, leaders)
  leaders
}

// Returns the processes whose command lines say what this one is really doing.
fn Tree.workers_behind(self, described: [Description], pid: Pid) -> List<Pid> {
  above = @ancestors(pid).last_where(ancestor => @process(ancestor).is_described(described))
  if above is some(program) { return [program] }

  // Whatever has started a described program counts as its wrapper.
  below = @family(pid).filter(member => @process(member).is_described(described))
  if not below.is_empty() { return below }

  var workers = List<Pid>(), reached: List<Pid> = [pid]
  while reached.pop() is some(next) {
    if @is_wrapper(next) {
      reached.extend(@children_of(next).filter(child => child != pid).reversed())
    } else {
      workers.push(next)
    }
  }

  workers
}

// A script isn't taken for a wrapper just because it has a child. Two scripts with different work
// may both be in `sleep 5`.
fn Tree.is_wrapper(self, pid: Pid) -> Bool {
  children = @children_of(pid)
  if children.is_empty() { return false }
  command = @process(pid).command()
  command.is_plain_shell()
    or @is_forked_copy(pid)
    or children.any(child => command.spells_out(@process(child).command()))
}
