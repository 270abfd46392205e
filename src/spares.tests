import ./files { Descriptor }
import ./samples { job, reading, scratch, writing }

const line = "export -i 1 -o 2"

fn answers(seen: [Job]) -> List<Pid?> {
  found = Findings.of(seen)
  seen.map(asker => kept_instead_of(found, asker.pid()))
}

test "each later copy is spare, in favor of the one that's kept" {
  expect answers([job(4, line, [writing(2)]), job(5, line), job(6, line)])
    == [none, some(4), some(4)]
  expect answers([job(4, line), job(5, line, [writing(2)]), job(6, line)]) == [none, none, some(5)]
}

test "a job that the report wouldn't stop isn't spare" {
  later = each(job(5, "{line} -l fr"), job(5, line, [reading(7)]), job(5, line, [writing(7)]))
  expect answers([job(4, line, [writing(2)]), later]) == [none, none]
}

test "a copy isn't spare for a later one, which may be told to quit a moment after" {
  lead = each(reading(1, 10), writing(2))
  overtaken = [job(4, line), job(5, line, [lead])]
  expect Findings.of(overtaken).groups[0].keep.pid() == 5
  expect answers(overtaken) == [none, none]

  // The later copy ends its step, and closes the file.
  expect answers([job(4, line), job(5, line)]) == [none, some(4)]
}

test "no copy is spare for one that may have lost its output, even if it looks no better itself" {
  later = job(5, line, if each(false, true) { [scratch(7)] } else { [] })
  expect answers([job(4, line, [scratch(7)]), later]) == [none, none]
  expect answers([job(4, line, [scratch(7), writing(2)]), later]) == [none, some(4)]
}

data Stage { read_to: u8?, written_to: u8?, is_suspended: Bool }
type Start = Int where 0 <= it <= 2

fn copy_at(pid: Pid, start: Start, stage: Stage) -> Job {
  var open = List<Descriptor>()
  if stage.read_to is some(offset) { open.push(reading(1, offset)) }
  if stage.written_to is some(offset) { open.push(writing(2, offset)) }
  var seen = samples.sighting(pid, line, open)
  seen.leader.started = Duration.from_seconds(start)
  seen.leader.is_suspended = stage.is_suspended
  Job.new(seen)
}

test "one copy carries on, whatever stages each sees the others at" (
  starts: [Start; 3],
  views: [[Stage; 3]; 3],
) {
  expect [0, 1, 2].any(asker => {
    answers(List.filled_by(3, at => copy_at(at + 1, starts[at], views[asker][at])))[asker] is none
  })
}
