// Decides whether a job can quit and leave its work to another copy.
import ./findings { Findings }
import ./jobs { Job }
import ./processes { Pid }
import ./rules {
  are_alike, finishes_the_files_of, named_output_may_be_deleted, runs_under_make, started_before,
  takes_over,
}

// Returns the copy that has the job's work in hand, or none if the job isn't spare.
//
// Each copy asks at a moment of its own, and the best copy changes as they go on. If a job could
// give way to a later one, two copies might each quit for the other.
pub fn kept_instead_of(found: Findings, pid: Pid) -> Pid? {
  // It's spare just if the report would stop it for an earlier copy that can't have lost its
  // output.
  claim if result is some(kept) {
    any group in found.groups {
      group.keep.pid() == kept and any job in group.to_stop() { job.pid() == pid }
    }
  } else {
    every group in found.groups {
      named_output_may_be_deleted(group.keep.seen) or every job in group.to_stop() {
        job.pid() != pid or not started_before(group.keep.seen, job.seen)
      }
    }
  }

  // A job that quits leaves the same work, and all of its results, to one that was there before it.
  claim if result is some(kept) {
    any job in found.jobs {
      any other in found.jobs {
        job.pid() == pid and other.pid() == kept and can_give_way(job, other)
      }
    }
  }

  own = try found.groups.first_where(group => {
    not group.keep.deletions.may_include_a_named_output()
      and group.to_stop().any(job => job.pid() == pid and job.started_after(group.keep))
  })

  prove found.jobs.has(own.keep) and not named_output_may_be_deleted(own.keep.seen)
  prove every job in own.to_stop() {
    found.jobs.has(job) and (can_give_way(job, own.keep) or not job.started_after(own.keep))
  }

  own.keep.pid()
}

spec fn can_give_way(job: Job, other: Job) -> Bool {
  are_alike(job.seen, other.seen)
    and takes_over(other.seen, job.seen)
    and finishes_the_files_of(other.seen, job.seen)
    and started_before(other.seen, job.seen)
    and not runs_under_make(job.seen)
    and not named_output_may_be_deleted(other.seen)
}

// Two jobs are never each told to quit for the other, whatever they do between their questions.
pub proof fn no_two_quit_for_each_other(first: Findings, second: Findings, a: Pid, b: Pid) {
  require every job in first.jobs {
    every again in second.jobs {
      if job.pid() == again.pid() { job.seen.leader.started == again.seen.leader.started }
    }
  }

  claim kept_instead_of(first, a) != b or kept_instead_of(second, b) != a
}
