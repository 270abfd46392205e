import ./files { Descriptor, File }
import ./samples { file, job, log, lost, temporary, writing }

const line = "export -i 1 -o 2 -o 3"

fn stopped(found: Findings) -> List<Int> {
  found.groups.flat_map(group => group.to_stop().map(job => Int(job.pid())))
}

test "the only writer of one output isn't stopped for a relaunch that has lost it" {
  first = job(4, line, [writing(2, 900), writing(3, 900)])
  relaunch =
    job(5, line, [writing(2, 10), Descriptor { ..lost(writing(7)), reads: each(false, true) }])
  found = Findings.of([first, relaunch])
  expect found.groups.is_empty() and found.clashes.size == 2
  expect found.jobs.map(job => job.doubt) == [none, some(:set_aside(:may_strand_an_output))]

  // A copy that has yet to start writing is still stopped, and a third that has both outputs is
  // kept.
  expect stopped(Findings.of([first, relaunch, job(6, line)])) == [6]
  expect stopped(Findings.of([first, relaunch, job(6, line, [writing(2), writing(3)])])) == [4, 5]
}

test "a copy that has lost one of two outputs isn't kept over one that has yet to open them" {
  found = Findings.of([job(4, line, [writing(2), lost(writing(7))]), job(5, line), job(6, line)])
  expect stopped(found) == [6] and found.jobs[0].doubt == :set_aside(:has_a_sounder_copy)
}

test "a relaunch that has yet to open its second output is kept" {
  first = job(4, line, [writing(2, 900), writing(3, 900)])
  expect stopped(Findings.of([first, job(5, line, [writing(2, 10)])])) == [4]
}

test "a copy with a file of its own is set aside, and the others are still compared" {
  renamed = job(4, line, [writing(2, 900), writing(7, 900)])
  found = Findings.of([renamed, job(5, line, [writing(2), writing(3)]), job(6, line)])
  expect stopped(found) == [6] and found.jobs[0].doubt == :set_aside(:writes_its_own_file("/7"))
}

test "a file that the kept copy writes too, a log and a temporary file don't save a copy" {
  own = each(
    writing(7),
    Descriptor { ..writing(8), number: 1 },
    Descriptor { ..writing(8), appends: true },
    Descriptor { ..writing(8), file: File { ..file(8), purpose: :log } },
    temporary(8),
  )
  expect stopped(Findings.of([job(4, line, [writing(7)]), job(5, line, [own])])) == [5]
}

test "a copy with no real output is stopped only for one that writes its file too" {
  discarding = each("export -i 1 -o null", "export -i 1 -o tty -o null")
  written = File { ..file(8), purpose: each(files.Purpose.all) }
  own = Descriptor { ..writing(8), file: written, number: each(0..4), appends: each(false, true) }
  found = Findings.of([job(4, discarding), job(5, discarding, [own])])
  expect found.groups.is_empty() and found.jobs[1].doubt == :set_aside(:writes_its_own_file("/8"))

  both = [job(4, discarding, [writing(7), own]), job(5, discarding, [own])]
  expect stopped(Findings.of(both)) == [5]
}

test "a copy may lose its log if any of its outputs is real, even one that's yet to be made" {
  exporting = each("export -i 1 -o null -o 2", "export -i 1 -o new -o tty")
  expect stopped(Findings.of([job(4, exporting), job(5, exporting, [log(8)])])) == [5]
}

type Output = deleted | unopened | open
data Attempt { outputs: [Output; 2], progress: u8, reads_outputs: Bool, is_suspended: Bool }
type Attempts = List<Attempt> where 2 <= it.size <= 5

fn job_of(at: Int, attempt: Attempt) -> Job {
  var open = List<Descriptor>()
  for index, output in attempt.outputs {
    if output is :open { open.push(writing(2 + index, attempt.progress)) }
    if output is :deleted { open.push(lost(writing(100 + 2 * at + index))) }
  }

  for edit held in open { held.reads = attempt.reads_outputs }
  var seen = samples.sighting(at + 1, line, open)
  seen.leader.is_suspended = attempt.is_suspended
  Job.new(seen)
}

test "each of two named outputs keeps a copy that will finish it" (attempts: Attempts) {
  to_stop = stopped(Findings.of(List.filled_by(attempts.size, at => job_of(at, attempts[at]))))
  var left = List<Attempt>()
  for at, attempt in attempts {
    if not to_stop.has(at + 1) { left.push(attempt) }
  }

  for index in 0..2 {
    if attempts.any(attempt => attempt.outputs[index] is :open) {
      expect left.any(attempt => attempt.outputs[index] is not :deleted)
    }
  }

  // Only a copy that has lost an output gets left out of the comparison.
  expect left.count(attempt => not attempt.outputs.has(:deleted)) <= 1
}
