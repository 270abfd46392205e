// Runs the report on trees of processes, and checks which of them it says to stop.
import server/scenarios { run_command }
import ./main { launch, not_spare, with_studio }

// Each process is a child of an earlier one, or of none. Copies of one export read the same file.
table Role  | line: Str                 | episode: Int? {
  first     | "export -i in.srt"        | 1
  respelled | "export --input=in.srt"   | 1
  second    | "export -i ../ep2/in.srt" | 2
  shell     | "bash"                    | none
  helper    | "sleep 5"                 | none
  make      | "make -B"                 | none
  gmake     | "/usr/bin/gmake"          | none
}

type Forest = List<(u8, Role)> where 4 <= it.size <= 10

fn ids_to_kill(report: Str) -> List<Int> {
  lines = report.lines().filter_map(line => line.strip_prefix("  To stop the rest: kill -KILL "))
  lines.flat_map(line => line.words().map(word => word.to_int() else panic("it's an id")))
}

fn ids_to_leave(report: Str) -> List<Int> {
  report.lines().filter_map(line => (try line.strip_prefix("  leave ")).cut(' ').0.to_int())
}

test "the advice stops whole copies from the top, and leaves one of each and those under make" (
  forest: Forest,
) with scenarios {
  // Ids start again when they run out, so a child's may be lower than its parent's.
  ids = List.filled_by(forest.size, at => 10 + at * 7 % 10)
  with_studio(() => {
    // A process belongs to the topmost export at or above it, if there is one.
    var leader_of = List<Int?>(), parent_ids = List<Int>(), is_of_make = List<Bool>()
    for at, (drawn, role) in forest {
      parent = if at == 0 or drawn % 3 == 0 { none } else { some(at - 1 - Int(drawn) / 3 % at) }
      parent_ids.push(parent.map(index => ids[index]) else 1)
      launch(ids[at], "ep1", role.line, parent: parent_ids[at])
      inherited = if parent is some(index) { leader_of[index] } else { none }
      leader_of.push(inherited else if role.episode is none { none } else { some(at) })
      is_of_make.push(role is :make | :gmake or (parent is some(index) and is_of_make[index]))
    }

    // No copy is ahead, so the oldest is kept.
    var to_kill = List<Int>(), to_leave = List<Int>()
    for at, leader in leader_of {
      own = leader else continue
      has_older = leader_of.any(other => {
        other is some(index) and index < own and forest[index].1.episode == forest[own].1.episode
      })

      if has_older and not is_of_make[own] { to_kill.push(ids[at]) }
      if has_older and is_of_make[own] and at == own { to_leave.push(ids[at]) }
    }

    result = run_command("-p programs")
    killed = ids_to_kill(result.stdout)
    expect killed.sorted() == to_kill.sorted()
    expect ids_to_leave(result.stdout).sorted() == to_leave.sorted()
    expect result.exit_code == if to_kill.is_empty() and to_leave.is_empty() { 0 } else { 1 }
    for at, id in ids {
      if killed.find(id) is some(place) { expect not killed[place..].has(parent_ids[at]) }
    }

    for id in to_leave {
      expect run_command("-p programs --spare {id}") == not_spare()
    }
  })
}
