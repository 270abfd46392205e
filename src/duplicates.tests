import ./files { File }
import ./samples { file, job, lost, reading, scratch, sighting, writing }

const line = "export -i 1 -o 2"

fn choice(copies: [Job]) -> (Int, Reason) {
  [group] = find(copies) else panic("expected one group")
  expect find(copies.reversed())[0].keep == group.keep
  (group.keep.pid(), group.reason)
}

test "with nothing else to go by, the oldest is kept" {
  expect choice([job(5, line), job(4, line), job(6, line)]) == (4, :started_first)
}

test "of two that started together, the lower id is kept" {
  var twin = sighting(5, line)
  twin.leader.started = 4s
  expect choice([Job.new(twin), job(4, line)]) == (4, :started_first)
}

test "progress comes before age" {
  expect choice([job(4, line, [reading(1, 10)]), job(5, line, [reading(1, 11)])]) == (5, :is_ahead)

  // This one has read all of its input and closed it.
  var busy = sighting(6, line)
  busy.helpers.push(sighting(7, "xz").leader)
  busy.helpers[0].cpu_time = 3s
  expect choice([job(4, line, [reading(1, 10)]), Job.new(busy)]) == (6, :is_ahead)
}

test "the largest offsets add up" {
  far = [reading(1, Int.max_value()), writing(2, Int.max_value())]
  expect choice([job(4, line), job(5, line, copy far)]).0 == 5
}

test "a running copy comes before a suspended one" {
  var paused = sighting(4, line, [reading(1, 99)])
  paused.leader.is_suspended = true
  expect choice([Job.new(paused), job(5, line)]) == (5, :is_running)
}

test "a copy that waits to be told to overwrite the output isn't kept" {
  expect choice([job(4, line, [writing(2)]), job(5, line, [reading(1, 9)])]) == (4, :has_output)
}

test "a copy whose output was emptied or replaced isn't kept, however far it got" {
  relaunch = job(5, line, [writing(2, 10)])
  emptied = job(4, line, [writing(2, 900)])
  replaced = job(4, line, [writing(3, 900)])
  expect choice([emptied, relaunch]) == (5, :reopened_output)
  expect choice([replaced, relaunch]) == (5, :reopened_output)
  expect find([emptied, relaunch])[0].shares_an_output()
  expect not find([replaced, relaunch])[0].shares_an_output()
}

test "a relaunch spoils no unnamed output if it appends, or if nothing had been written" {
  unnamed = "export -i 1"
  appending = job(5, unnamed, [Descriptor { ..writing(2, 10), appends: true }])
  expect choice([job(4, unnamed, [writing(2, 900)]), appending]) == (4, :is_ahead)
  unwritten = job(4, unnamed, [reading(1, 50), writing(2)])
  expect choice([unwritten, job(5, unnamed, [writing(2)])]) == (4, :is_ahead)
}

test "a relaunch has reopened a named output, however it writes and wherever it has got to" (
  first_offset: u8,
  offset: u8,
  appends: Bool,
  reads: Bool,
  is_locked: Bool,
) {
  emptied = File { ..file(2), is_empty: true }
  numbers: List<Int> = each([1], [2], [1, 2], [3])
  open = numbers.map(number => {
    Descriptor { number, file: emptied, writes: true, reads, appends, is_locked, offset }
  })

  first = job(4, line, [reading(1, 900), writing(2, first_offset)])
  expect choice([first, job(5, line, open)]) == (5, :reopened_output)
}

test "a copy that has lost the output isn't kept over one that has yet to open it" {
  deleted = lost(writing(3, 900))
  output = each(
    deleted,
    Descriptor { ..deleted, number: 1 },
    Descriptor { ..deleted, appends: true },
    Descriptor { ..deleted, reads: true },
    Descriptor { ..deleted, number: 2, is_in_a_helper: true },
  )
  expect choice([job(4, line, [reading(1, 99), output]), job(5, line)]) == (5, :lost_nothing)

  first = job(4, line, [reading(1, 99), output, scratch(7)])
  expect choice([first, job(5, line, [scratch(7)])]) == (5, :lost_less)
}

test "a deleted log doesn't count against a copy if it can't be a named output" {
  deleted = lost(writing(3, 900))
  (command, log) = each(
    ("export -i 1 -o null", Descriptor { ..deleted, number: 1 }),
    ("export -i 1 -o null", Descriptor { ..deleted, appends: true }),
    (line, Descriptor { ..deleted, number: 2 }),
  )
  expect choice([job(4, command, [reading(1, 99), log]), job(5, command)]) == (4, :is_ahead)
}

// These go from the worst copy to keep to the best.
type Output = deleted | unopened | open
data Attempt { output: Output, progress: u8, is_suspended: Bool }
type Copies = List<Attempt> where 2 <= it.size <= 5

test "no copy that's stopped has a sounder output than the one that's kept" (copies: Copies) {
  jobs = range(copies.size).map(at => {
    Attempt { output, progress, is_suspended } = copies[at]
    var open: List<Descriptor> = [reading(1, progress)]
    if output is :deleted { open.push(lost(writing(100 + at, 900))) }
    if output is :open { open.push(writing(2, progress)) }
    var seen = sighting(at + 1, line, open)
    seen.leader.is_suspended = is_suspended
    Job.new(seen)
  })

  kept = copies[choice(jobs).0 - 1]
  expect copies.all(other => Int(other.output) <= Int(kept.output))
}

table Destination | line: Str          | inode: Int | purpose: files.Purpose {
  named           | "export -i 1 -o 2" | 2          | :unknown
  unnamed         | "export -i 1"      | 7          | :unknown
  in_a_folder     | "export -i 1 -o 2" | 7          | :unknown
  temporary       | "export -i 1 -o 2" | 7          | :temporary
}

type Offsets = List<u8> where 2 <= it.size <= 5

test "the kept copy leaves no hole in a file that each launch has emptied" (
  destination: Destination,
  offsets: Offsets,
) {
  written = File { ..file(destination.inode), purpose: destination.purpose }
  jobs = range(offsets.size).map(at => {
    output = Descriptor { ..writing(destination.inode, offsets[at]), file: written }
    job(at + 1, destination.line, [reading(1, offsets[at]), output])
  })

  // Only what the last launch has written is sure to be there.
  expect offsets[choice(jobs).0 - 1] <= offsets[offsets.size - 1]
  expect find(jobs)[0].shares_an_output()
}

test "a relaunch spoils nothing by emptying a log, or by having its own temporary file" {
  log = File { ..file(7), purpose: :log }
  (first, second) = each((log, log), (file(7), File { ..file(8), purpose: :temporary }))
  jobs = [
    job(4, line, [Descriptor { ..writing(7, 900), file: first }]),
    job(5, line, [Descriptor { ..writing(7, 10), file: second }]),
  ]
  expect choice(jobs).0 == 4 and not find(jobs)[0].shares_an_output()
}

table Task     | line: Str             | kind: Int? {
  plain        | "export -i 1 -o 2"    | 1
  respelled    | "export -o ./2 -i1"   | 1
  other_input  | "export -i 3 -o 2"    | 2
  other_output | "export -i 1 -o 4"    | 3
  in_doubt     | "export -i gone -o 2" | none
}

test "the groups are the kinds of task that were launched more than once" (tasks: List<Task>) {
  jobs = range(tasks.size).map(at => job(at + 1, tasks[at].line))
  var expected = List<List<Int>>()
  for kind in 1..=3 {
    pids = range(tasks.size).filter(at => tasks[at].kind == kind).map(at => at + 1)
    if pids.size > 1 { expected.push(pids) }
  }

  found = find(jobs).map(group => ([group.keep] + group.others).map(member => Int(member.pid())))
  expect found.sorted() == expected.sorted()
}

fn range(size: Size) -> List<Int> { List.filled_by(size, at => at) }
