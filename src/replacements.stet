// A relaunch may replace an output that no argument names. The earlier job is left with a deleted
// file, which has no name to compare, so this decides whose output it was.
import ./files { Descriptor }
import ./jobs { Job, Work }
import ./rules { writes_a_deleted_file }

// Gives each job that has lost an output the outputs of the job that replaced it.
pub fn settle(jobs: [Job]) -> List<Job> {
  claim result.size == jobs.size
  claim every at, job in result { loses_nothing(jobs[at], job) }
  claim every at, job in result { job == jobs[at] or writes_a_deleted_file(job.seen) }

  writers = jobs.filter(job => job.doubt is none and not job.work.unnamed_outputs.is_empty())
  alike = writers.sorted_by(job => job.start_order()).group_by(job => without_outputs(job.work))
  jobs.map(job => {
    others = alike.get(without_outputs(job.work)) else return job
    settle_one(job, others)
  })
}

// What's compared changes only in the unnamed outputs, and only deleted files drop out of those.
spec fn loses_nothing(before: Job, after: Job) -> Bool {
  after.seen == before.seen
    and after.doubt == before.doubt
    and after.writing == before.writing
    and after.targets == before.targets
    and after.work == Work {
      ..before.work,
      unnamed_outputs: after.work.unnamed_outputs,
      read_back: after.work.read_back,
    }
    and every id in before.work.unnamed_outputs {
      after.work.unnamed_outputs.has(id)
        or any held in before.seen.open { held.file.id == id and held.file.is_deleted }
    }
}

fn without_outputs(work: Work) -> Work { Work { ..work, unnamed_outputs: [], read_back: [] } }

// `alike` is in the order in which its jobs started.
fn settle_one(job: Job, alike: [Job]) -> Job {
  claim loses_nothing(job, result)
  claim result == job or writes_a_deleted_file(job.seen)

  if not job.deletions.may_include_an_output() { return job }

  intact = job.work.unnamed_outputs.filter(id => not job.deletions.files.has(id))

  // The newest is taken, since no other can have replaced its outputs in turn.
  later = alike.last_where(other => {
    intact.all(id => other.work.unnamed_outputs.has(id)) and has_replaced(other, job)
  }) else return job

  job.with_outputs_of(later)
}

// Returns true if the later job has outputs of its own, and the earlier one has a deleted file in
// place of each.
fn has_replaced(later: Job, earlier: Job) -> Bool {
  if not later.started_after(earlier) { return false }
  own = later.seen.unnamed_outputs()
    .filter(output => not earlier.work.unnamed_outputs.has(output.file.id))

  own.any(output => output.is_of_a_lasting_file()) and own.all(output => {
    // Until it has been written, a file that's open both ways may be just a different input.
    may_be_an_input =
      later.work.read_back.has(output.file.id) and not later.may_have_changed(output.file)
    output.file.kind is :regular
      and not may_be_an_input
      and count_like(output, earlier) >= count_like(output, later)
  })
}

// Counts the files that a job writes in the same mode. One that's open both ways looks like a
// scratch file once it's deleted, so those count too.
fn count_like(output: Descriptor, job: Job) -> Int {
  written = job.seen.open.filter(held => {
    held.file.kind is :regular
      and held.reads == output.reads
      and (held.is_output(job.seen.open) or held.is_scratch())
  })

  Set.of(written.map(held => held.file.id)).size
}
