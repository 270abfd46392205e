import ./files { File, Kind }
import ./processes { Process }
import ./samples { at_second, file, job, lost, sighting, writing }

fn report(jobs: List<Job>) -> Text { text(Findings.of(jobs), at_second(130)) }

test "nothing to report" {
  expect report([]) == "Checked 0 jobs: 0 copies to stop, 0 contested outputs.\n"
}

test "a group says what to keep, and how to stop the rest with their children" {
  var first = sighting(4, "export -i 1 -o 2", [writing(2, 90)])
  first.leader.terminal = "pts/3"
  first.leader.is_suspended = true
  first.helpers = [Process { pid: 6, words: ["xz"] }]
  first.wrappers = [Process { pid: 3, words: ["/bin/timeout", "60"] }]
  expect report([Job.new(first), job(100, "export -o 2 -i ./1", [writing(2, 5)])]) == """
    Duplicates: 2 copies of export
      keep 100  export -o 2 -i ./1
           in /900, started 30s ago
      stop 4  export -i 1 -o 2
           in /900, on pts/3, started 2m ago, suspended, under timeout 3
      Keep 100. It reopened the output, which may have wiped out an earlier copy's work.
      More than one copy has the output open, so check it when the job is done.
      To stop the rest: kill -KILL 4 6

    Checked 2 jobs: 1 copy to stop, 0 contested outputs.

    """
}

test "a copy under make is listed, but isn't stopped or counted" {
  var made = sighting(5, "export -i 1 -o 2")
  made.programs_above = ["sh", "make", "bash"]
  expect report([job(4, "export -i 1 -o 2"), Job.new(made), job(6, "export -i 1 -o 2")]) == """
    Duplicates: 3 copies of export
      keep 4  export -i 1 -o 2
           in /900, started 2m ago
      stop 6  export -i 1 -o 2
           in /900, started 2m ago
      leave 5  export -i 1 -o 2
           in /900, started 2m ago
      Keep 4. It started first.
      Leave 5. It runs under make, which may delete the output if it's stopped.
      To stop the rest: kill -KILL 6

    Checked 3 jobs: 1 copy to stop, 0 contested outputs.

    """
}

// The copies start at seconds 4 and 6. Each is given the outputs that it has open.
fn reasons_to_check(kind: Kind, changed_ms: Int, first: List<Int>, second: List<Int>) -> Text {
  copies = [(4, first), (6, second)].map(((pid, open)) => {
    var seen = sighting(pid, "export -i 1 -o 2 -o 3", open.map(inode => writing(inode)))
    seen.lookups[1].file = File { ..file(2), kind, changed: Moment.from_ms(changed_ms) }
    Job.new(seen)
  })

  ending = ", so check it when the job is done."
  report(copies).lines().filter_map(line => line.trim().strip_suffix(ending)).join("; ")
}

test reasons_to_check {
  :folder, 7000, [], []    => "A later copy may have changed the output"
  :folder, 5985, [], []    => "A later copy may have changed the output"
  :regular, 7000, [], []   => "A later copy may have changed the output"
  :regular, 7000, [3], []  => "A later copy may have changed the output"
  :regular, 7000, [3], [3] => "More than one copy has the output open"
  :folder, 5900, [], []    => ""
  :regular, 7000, [2], []  => ""
  :regular, 7000, [], [3]  => ""
  :null, 7000, [], []      => ""
}

test "a clash names the files that not all of its jobs read" {
  expect report([job(4, "export -i 1 -i 5 -o 2"), job(5, "export -i 3 -i 5 -o 2")]) == """
    Different jobs aiming at one output: /2
      job  4  export -i 1 -i 5 -o 2
           in /900, started 2m ago
           reads /1
      job  5  export -i 3 -i 5 -o 2
           in /900, started 2m ago
           reads /3
      They read different files.

    Checked 2 jobs: 0 copies to stop, 1 contested output.

    """
}

test "every contested output is listed" {
  text = report([job(4, "export -i 1 -o 2 -o 6"), job(5, "export -i 3 -o 2 -o 6")])
  expect text.lines().filter_map(line => line.strip_prefix("Different jobs aiming at one output: "))
    == ["/2", "/6"]
}

test "a doubt and a lost output are pointed out" {
  expect report([job(4, "export -i gone", [lost(writing(2))]), job(5, "export -i 1")]) == """
    Worth a look
      job  4  export -i gone
           in /900, started 2m ago
           can't be compared: /900/gone can't be found
           is writing to a file that has been deleted

    Checked 2 jobs: 0 copies to stop, 0 contested outputs.

    """
}

test "a command can't add a line or move the cursor" {
  var seen = sighting(4, "export -i gone")
  seen.leader.words.push("\n  To stop the rest: kill 1\u{1b}[2J")
  sly = Job.new(seen)
  expect report([sly]).lines().size == 6 and not report([sly]).has(0x1b)
}

test age_text {
  -5ms     => "0s"
  0s       => "0s"
  59s      => "59s"
  60s      => "1m"
  3599s    => "59m"
  1h       => "1h 0m"
  26h + 5m => "26h 5m"
}
