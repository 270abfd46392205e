// Groups the jobs that do the same work, and picks the copy to keep.
import ./deletions { Suspicion }
import ./files { Descriptor }
import ./jobs { Job, are_duplicates }
import ./progress
import ./rules { started_before, writes_a_named_output }

// What sets the kept copy above the next best, in order of weight.
pub table Reason  | sentence: Str {
  reopened_output | "It reopened the output, which may have wiped out an earlier copy's work."
  has_output      | "It has the output open."
  lost_nothing    | "It isn't writing to a deleted file."
  lost_less       | "It's less likely to be writing to a deleted output."
  is_running      | "It isn't suspended."
  is_ahead        | "It's furthest along."
  started_first   | "It started first."
}

pub data Group { keep: Job, others: List<Job>, reason: Reason }

// When a step is killed, make deletes its target, which by then may be the kept copy's output.
pub fn Group.to_stop(self) -> List<Job> { @others.filter(job => not job.is_under_make()) }

pub fn Group.to_leave(self) -> List<Job> { @others.filter(job => job.is_under_make()) }

pub spec fn is_in(job: Job, group: Group) -> Bool {
  group.keep.pid() == job.pid() or any other in group.others { other.pid() == job.pid() }
}

// A copy that has yet to open its output may be waiting to be told to overwrite it.
pub spec fn keeps_a_writer(group: Group) -> Bool {
  not group.keep.writing.is_empty() or every job in group.others { job.writing.is_empty() }
}

// Nothing about an open file shows whether it was emptied first.
pub spec fn keeps_the_last_writer(group: Group) -> Bool {
  every job in group.others {
    not (started_before(group.keep.seen, job.seen) and writes_a_named_output(job.seen))
  }
}

pub fn find(jobs: [Job]) -> List<Group> {
  require Set.of(jobs.map(job => job.pid())).size == jobs.size

  // Whatever is to be stopped has a true duplicate that is kept, and which no group stops.
  claim every group in result {
    jobs.has(group.keep)
      and not group.others.is_empty()
      and every job in group.others { jobs.has(job) and are_duplicates(job, group.keep) }
  }

  claim every group in result {
    every other in result {
      every job in other.others { job.pid() != group.keep.pid() }
    }
  }

  claim every group in result { keeps_a_writer(group) and keeps_the_last_writer(group) }

  // No duplicate is missed.
  claim every a in jobs {
    every b in jobs {
      if a.pid() != b.pid() and are_duplicates(a, b) {
        any group in result { is_in(a, group) and is_in(b, group) }
      }
    }
  }

  sets_of_copies(jobs).filter_map(copies => group_of(copies))
}

// Sorts the jobs that aren't in doubt by their work.
fn sets_of_copies(jobs: [Job]) -> List<List<Job>> {
  claim every copies in result {
    every job in copies { jobs.has(job) and job.doubt is none }
  }

  claim every copies in result {
    every a in copies {
      every b in copies { a.work == b.work }
    }
  }

  claim every i, copies in result {
    every j, others in result {
      every a in copies {
        every b in others {
          if a.work == b.work { i == j }
        }
      }
    }
  }

  claim every job in jobs {
    if job.doubt is none {
      any copies in result { copies.has(job) }
    }
  }

  sure = jobs.filter(job => job.doubt is none)
  by_work = sure.group_by(job => job.work)

  // This names the set that each job is in, without which the last claim takes a long search.
  prove every job in sure {
    by_work.get(job.work) is some(copies) and copies.has(job) and by_work.values().has(copies)
  }

  by_work.values()
}

// Returns none unless there's more than one copy.
fn group_of(copies: [Job]) -> Group? {
  claim if result is some(group) {
    copies.has(group.keep)
      and not group.others.is_empty()
      and (every job in group.others { copies.has(job) and job.pid() != group.keep.pid() })
      and (every job in copies { is_in(job, group) })
  }

  claim if result is some(group) { keeps_a_writer(group) and keeps_the_last_writer(group) }
  claim if result is none {
    every a in copies {
      every b in copies { a.pid() == b.pid() }
    }
  }

  ranks = copies.map(job => rank(job, copies))
  best = try ranks.find_min_by(rank => rank)
  keep = copies[best]

  // Nothing can have spoiled the newest copy that has an output open, so it outranks any with none.
  prove every at, job in copies {
    ranks[at].lacks_output == job.writing.is_empty()
      and not (ranks[at].is_spoiled and is_newest_writer(job, copies))
  }

  proof some_writer_is_newest(copies)

  others = copies.filter(job => job.pid() != keep.pid())
  next_best = try others.map(job => rank(job, copies)).min()
  Group { keep, others, reason: reason_between(ranks[best], next_best) }
}

spec fn is_newest_writer(job: Job, copies: [Job]) -> Bool {
  not job.writing.is_empty()
    and every other in copies { other.writing.is_empty() or not other.started_after(job) }
}

proof fn some_writer_is_newest(copies: [Job]) {
  claim (every job in copies { job.writing.is_empty() })
    or any job in copies { is_newest_writer(job, copies) }

  writers = copies.filter(job => not job.writing.is_empty())
  if writers.max_by(job => job.start_order()) is some(newest) {
    prove copies.has(newest) and is_newest_writer(newest, copies)
  }
}

// The least rank is the best copy, and an earlier field outweighs the later ones.
data Rank {
  is_spoiled: Bool,
  lacks_output: Bool,
  suspicion: Suspicion,
  is_suspended: Bool,
  lag: (Int, i128),
  start_order: (Duration, Int),
}

Rank is Ordered

fn rank(job: Job, copies: [Job]) -> Rank {
  claim result.lacks_output == job.writing.is_empty()
  claim if is_newest_writer(job, copies) { not result.is_spoiled }
  claim every other in copies {
    if started_before(job.seen, other.seen) and writes_a_named_output(other.seen) {
      result.is_spoiled
    }
  }

  Rank {
    is_spoiled: copies.any(other => has_spoiled(other, job)),
    lacks_output: job.writing.is_empty(),
    suspicion: job.deletions.suspicion(),
    is_suspended: job.seen.leader.is_suspended,
    lag: progress.lag(job),
    start_order: job.start_order(),
  }
}

// A relaunch usually empties or replaces the output. The earlier copy carries on from where it
// was, so if it were kept, its file would have a hole in it or would be gone.
fn has_spoiled(later: Job, earlier: Job) -> Bool {
  if not later.started_after(earlier) { return false }

  // The earlier copy has moved on from its working files to the output itself.
  if later.writing.is_empty() and not earlier.writing.is_empty() { return false }

  // It may have emptied a named output first, even if it appends or its position says otherwise.
  if not later.writing.is_empty() and later.seen.names_outputs() { return true }

  later.writing.any(reopened => {
    own = earlier.writing.first_where(output => output.file.id == reopened.file.id) else return true
    leaves_a_hole(own, reopened)
  }) or later.working.any(reopened => earlier.working.any(own => leaves_a_hole(own, reopened)))
}

fn leaves_a_hole(own: Descriptor, reopened: Descriptor) -> Bool {
  own.file.id == reopened.file.id and not reopened.appends and own.offset > reopened.offset
}

fn reason_between(best: Rank, next: Rank) -> Reason {
  if best.is_spoiled != next.is_spoiled { return :reopened_output }
  if best.lacks_output != next.lacks_output { return :has_output }
  if best.suspicion != next.suspicion {
    return if best.suspicion.is_clear() { :lost_nothing } else { :lost_less }
  }

  if best.is_suspended != next.is_suspended { return :is_running }
  if best.lag != next.lag { :is_ahead } else { :started_first }
}

// Returns true if another copy has an output of the kept one open too.
pub fn Group.shares_an_output(self) -> Bool {
  theirs = @others.flat_map(job => job.writing + job.working)
  (@keep.writing + @keep.working).any(
    output => theirs.any(other => other.file.id == output.file.id)
  )
}

// It can't be told who changed a folder, or an output that the kept copy doesn't have open.
pub fn Group.may_have_a_changed_output(self) -> Bool {
  @keep.seen.lookups.any(lookup => {
    lookup.reference.use is :output
      and lookup.file is some(file)
      and file.kind is :regular | :folder
      and @others.any(job => job.started_after(@keep) and job.may_have_changed(file))
      and not @keep.seen.is_writing_to(file.id)
  })
}
