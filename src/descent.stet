// Lemmas about following a process's parents, for the claims in processes.stet.
part of processes

proof fn descends_from_itself(tree: Tree, pid: Pid) {
  claim descends_from(tree, pid, pid)

  prove is_below(tree, pid, pid, Steps { count: 0 }.count)
}

proof fn child_descends_too(tree: Tree, child: Pid, parent: Pid, top: Pid) {
  require is_child(tree, child, parent), descends_from(tree, parent, top)

  claim descends_from(tree, child, top)

  prove every steps: Steps {
    if is_below(tree, parent, top, steps.count) { descends_from(tree, child, top) }
  } by {
    spec more = Steps { count: max(steps.count, 0) + 1 }
    prove is_below(tree, child, top, more.count)
  }
}

spec fn has_its_children(tree: Tree, pids: [Pid]) -> Bool {
  every parent in pids {
    every child: Pid {
      if is_child(tree, child, parent) { pids.has(child) }
    }
  }
}

proof fn has_all_below(tree: Tree, pids: [Pid], pid: Pid, top: Pid, count: Int) {
  require has_its_children(tree, pids), pids.has(top), is_below(tree, pid, top, count)
  decreases count

  claim pids.has(pid)

  if count > 0 and tree.processes.get(pid)?.parent is some(parent) {
    has_all_below(tree, pids, parent, top, count - 1)
  }
}

proof fn has_all_descendants(tree: Tree, pids: [Pid], top: Pid) {
  require has_its_children(tree, pids), pids.has(top)

  claim every pid: Pid {
    if descends_from(tree, pid, top) { pids.has(pid) }
  }

  prove every pid: Pid {
    every steps: Steps {
      if is_below(tree, pid, top, steps.count) { pids.has(pid) }
    }
  } by {
    has_all_below(tree, pids, pid, top, steps.count)
  }
}
