// Lemmas about following a process's parents, for the claims in processes.stet.
part of processes

proof fn descends_from_itself(tree: Tree, pid: Pid) { claim descends_from(tree, pid, pid) }

proof fn child_descends_too(tree: Tree, child: Pid, parent: Pid, top: Pid) {
  require is_child(tree, child, parent), descends_from(tree, parent, top)

  claim descends_from(tree, child, top)

  prove every steps: Steps {
    if is_below(tree, parent, top, steps.count) { descends_from(tree, child, top) }
  } by {
    spec more = Steps { count: max(steps.count, 0) + 1 }
    prove is_below(tree, child, top, more.count)
  }
}

spec fn has_its_children(tree: Tree, pids: [Pid]) -> Bool {
  every parent in pids {
    every child: Pid {
      if is_child(tree, child, parent) { pids.has(child) }
    }
  }
}

proof fn has_all_below(tree: Tree, pids: [Pid], pid: Pid, top: Pid, count: Int) {
  require has_its_children(tree, pids), pids.has(top), is_below(tree, pid, top, count)
  decreases count

  claim pids.has(pid)

  if count > 0 and tree.processes.get(pid)?.parent is some(parent) {
    has_all_below(tree, pids, parent, top, count - 1)
  }
}

proof fn has_all_descendants(tree: Tree, pids: [Pid], top: Pid) {
  require has_its_children(tree, pids), pids.has(top)

  claim every pid: Pid {
    if descends_from(tree, pid, top) { pids.has(pid) }
  }

  prove every pid: Pid {
    every steps: Steps {
      if is_below(tree, pid, top, steps.count) { pids.has(pid) }
    }
  } by {
    has_all_below(tree, pids, pid, top, steps.count)
  }
}

spec fn has_its_parents(tree: Tree, pids: [Pid]) -> Bool {
  every child in pids {
    every parent: Pid {
      if is_child(tree, child, parent) { pids.has(parent) }
    }
  }
}

proof fn has_all_above(tree: Tree, pids: [Pid], pid: Pid, top: Pid, count: Int) {
  require has_its_parents(tree, pids), pids.has(pid), is_below(tree, pid, top, count)
  decreases count

  claim pids.has(top)

  if count > 0 and tree.processes.get(pid)?.parent is some(parent) {
    has_all_above(tree, pids, parent, top, count - 1)
  }
}

proof fn has_all_ancestors(tree: Tree, pids: [Pid], pid: Pid) {
  require has_its_parents(tree, pids), pids.has(pid)

  claim every top: Pid {
    if descends_from(tree, pid, top) { pids.has(top) }
  }

  prove every top: Pid {
    every steps: Steps {
      if is_below(tree, pid, top, steps.count) { pids.has(top) }
    }
  } by {
    has_all_above(tree, pids, pid, top, steps.count)
  }
}

// A process has one parent, so of any two that are above it, one is above the other.
proof fn ancestors_are_in_line(tree: Tree, pid: Pid, a: Pid, b: Pid) {
  require descends_from(tree, pid, a), descends_from(tree, pid, b)

  claim descends_from(tree, a, b) or descends_from(tree, b, a)

  prove every to_a: Steps {
    every to_b: Steps {
      if is_below(tree, pid, a, to_a.count) and is_below(tree, pid, b, to_b.count) {
        descends_from(tree, a, b) or descends_from(tree, b, a)
      }
    }
  } by {
    climb_together(tree, pid, a, b, to_a, to_b)
  }
}

proof fn climb_together(tree: Tree, pid: Pid, a: Pid, b: Pid, to_a: Steps, to_b: Steps) {
  require is_below(tree, pid, a, to_a.count), is_below(tree, pid, b, to_b.count)
  decreases to_a.count

  claim descends_from(tree, a, b) or descends_from(tree, b, a)

  if to_a.count > 0 and to_b.count > 0 and tree.processes.get(pid)?.parent is some(parent) {
    climb_together(
      tree,
      parent,
      a,
      b,
      Steps { count: to_a.count - 1 },
      Steps { count: to_b.count - 1 },
    )
  }
}

proof fn unrelated_are_apart(tree: Tree, leaders: [Pid]) {
  require every a in leaders {
    every b in leaders {
      if descends_from(tree, a, b) { a == b }
    }
  }

  claim are_apart(tree, leaders)

  prove every a in leaders {
    every b in leaders {
      every pid: Pid {
        if descends_from(tree, pid, a) and descends_from(tree, pid, b) { a == b }
      }
    }
  } by {
    ancestors_are_in_line(tree, pid, a, b)
  }
}
