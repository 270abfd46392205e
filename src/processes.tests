// Each row is a process's parent, or 0, and its command. The ids count from 1.
fn tree_of(rows: [(Int, Str)]) -> Tree {
  var processes = List<Process>()
  for index, (parent, line) in rows {
    words = line.words().map(word => copy word)
    processes.push(Process { pid: index + 1, parent: Pid.of(parent), words })
  }

  Tree.new(processes)
}

fn leaders_of(rows: [(Int, Str)], given: [Pid]) -> List<Pid> {
  tree_of(rows).leaders(descriptions.parse("program export export.py"), given).sorted()
}

test "a described program is one job with its wrappers and its workers" {
  rows = [(0, "sh run.sh"), (1, "timeout 9 export a"), (2, "export a"), (3, "export a"), (4, "xz")]
  expect leaders_of(rows, [each(1..=5), each(1..=5)]) == [3]
}

test "a wrapper of two described programs has two jobs" {
  rows = [(0, "make -j2"), (1, "export a"), (1, "python3 export.py a"), (1, "sleep 5")]
  expect leaders_of(rows, [1]) == [2, 3]
  expect leaders_of(rows, [3]) == [3]
}

test "shells and wrappers of an undescribed program are seen through" {
  rows = [
    (0, "-bash"),
    (1, "-bash"),
    (2, "time timeout 9 dub a"),
    (3, "timeout 9 dub a"),
    (4, "dub a"),
  ]
  expect leaders_of(rows, [each(1..=5), each(1..=5)]) == [5]
}

test "an undescribed script is a job of its own, which includes its children" {
  rows = [(0, "sh dub.sh a"), (1, "sleep 5"), (0, "sh dub.sh b"), (3, "sleep 5")]
  expect leaders_of(rows, [1, 3]) == [1, 3]
  expect leaders_of(rows, [4, 3, 2, 1]) == [1, 3]
}

test "an undescribed program is one job with the copies that it forks" {
  rows = [(0, "dub a"), (1, "dub a"), (1, "dub a")]
  expect leaders_of(rows, [1, 2, 3]) == [1]
  expect tree_of(rows).is_forked_copy(2) and not tree_of(rows).is_forked_copy(1)
}

test "a cycle of parents doesn't hang" {
  tree = tree_of([(2, "sh"), (1, "sh"), (3, "sh")])
  expect tree.ancestors(1) == [2] and tree.family(1) == [1, 2] and tree.family(3) == [3]
  expect tree.leaders([], [1, 2, 3]).is_empty()
}

table Line  | text: Str {
  described | "export a"
  plain     | "dub a"
  wrapper   | "timeout 9 dub a"
  shell     | "bash"
  script    | "sh run.sh"
}

type Rows = List<(u8, Line)> where it.size <= 12

test "every given process is in a job or wraps one, and no process is in two" (drawn: Rows) {
  var rows = List<(Int, Str)>(), given = List<Pid>()
  for index, (parent, line) in drawn {
    rows.push((Int(parent) % (index + 1), line.text))
    given.push(index + 1)
  }

  // This walks the rows, so that it doesn't rely on the tree's own idea of an ancestor.
  leaders = leaders_of(rows, given)
  for pid in given {
    above = leaders.count(leader => is_at_or_below(rows, pid, leader))
    expect above == 1 or (above == 0 and leaders.any(leader => is_at_or_below(rows, leader, pid)))
  }
}

fn is_at_or_below(rows: [(Int, Str)], pid: Int, top: Int) -> Bool {
  pid == top or (pid > 0 and is_at_or_below(rows, rows[pid - 1].0, top))
}
