// Decides all that the report says about the jobs.
import ./clashes { Clash, covers, is_contested, is_real }
import ./doubts { Risk }
import ./duplicates { Group, is_in, keeps_a_writer, keeps_the_last_writer }
import ./files { File }
import ./jobs { Job, are_duplicates }
import ./lookups { Place }
import ./replacements
import ./rules {
  are_alike, finishes_the_files_of, named_output_may_be_deleted, share_no_process, surely_aims_at,
  takes_over, writes_a_deleted_file, writes_a_stray_file,
}
import ./sightings { Sighting }

pub type Findings {
  pub readonly jobs: List<Job>,
  pub readonly groups: List<Group>,
  pub readonly clashes: List<Clash>,
}
  claim share_no_process(@jobs)

  // Each job to stop was seen doing the same as one that no group stops.
  claim every group in @groups {
    @jobs.has(group.keep)
      and every job in group.others { @jobs.has(job) and are_alike(job.seen, group.keep.seen) }
  }

  claim every group in @groups {
    every other in @groups {
      every job in other.others { job.pid() != group.keep.pid() }
    }
  }

  // Stopping them leaves a writer for each file that their results are going to.
  claim every group in @groups {
    every job in group.others {
      takes_over(group.keep.seen, job.seen) and finishes_the_files_of(group.keep.seen, job.seen)
    }
  }

  claim every group in @groups { keeps_a_writer(group) and keeps_the_last_writer(group) }

  // A copy that can still make all of its outputs never gives way to one that may have lost one.
  claim every group in @groups {
    every job in group.others {
      if named_output_may_be_deleted(group.keep.seen) { named_output_may_be_deleted(job.seen) }
    }
  }

  // No duplicate and no contested output is missed, and no output is contested without cause.
  claim every a in @jobs {
    every b in @jobs {
      if a.pid() != b.pid() and are_duplicates(a, b) {
        any group in @groups { is_in(a, group) and is_in(b, group) }
      }
    }
  }

  claim every place: Place {
    if is_contested(place, @jobs) {
      any clash in @clashes { covers(clash, place, @jobs) }
    }
  }

  claim every place: Place {
    every a in @jobs {
      every b in @jobs {
        if surely_aims_at(a.seen, place) and surely_aims_at(b.seen, place) and a.pid() != b.pid() {
          are_duplicates(a, b) or is_contested(place, @jobs)
        }
      }
    }
  }

  claim every clash in @clashes { is_real(clash) }

pub fn Findings.of(seen: [Job]) -> Findings {
  proved require share_no_process(seen)

  claim result.jobs.size == seen.size
  claim every at, job in result.jobs { job.seen == seen[at].seen }
  claim every at, job in result.jobs { job == seen[at] or writes_a_stray_file(job.seen) }

  var jobs = replacements.settle(seen)
  loop {
    invariant jobs.size == seen.size and every at, job in jobs {
      job.seen == seen[at].seen and (job == seen[at] or writes_a_stray_file(job.seen))
    }

    groups = duplicates.find(jobs)
    risky = groups.flat_map(group => risky_copies_in(group))
    if risky.is_empty() {
      prove every group in groups { risky_copies_in(group).is_empty() }
      return Findings { groups, clashes: clashes.find(jobs), jobs }
    }

    prove every found in risky { jobs.has(found.job) and writes_a_stray_file(found.job.seen) }
    prove every found in risky {
      every job in jobs {
        if found.job.pid() == job.pid() { writes_a_stray_file(job.seen) }
      }
    }

    // The other copies are then grouped without these.
    for edit job in jobs {
      if risky.first_where(found => found.job.pid() == job.pid()) is some(found) {
        job.set_aside(found.risk)
      }
    }
  }
}

// A copy that has to be left out of its group, or following the advice could lose a file.
data RiskyCopy { job: Job, risk: Risk }

fn risky_copies_in(group: Group) -> List<RiskyCopy> {
  claim every found in result {
    (found.job == group.keep or group.others.has(found.job)) and writes_a_stray_file(found.job.seen)
  }

  claim not result.is_empty() or every job in group.others {
    finishes_the_files_of(group.keep.seen, job.seen)
      and (takes_over(group.keep.seen, job.seen) or not are_duplicates(job, group.keep))
      and (named_output_may_be_deleted(job.seen)
        or not named_output_may_be_deleted(group.keep.seen))
  }

  if may_strand_an_output(group) {
    return [RiskyCopy { job: group.keep, risk: :may_strand_an_output }]
  }

  if has_a_sounder_copy(group) {
    return [RiskyCopy { job: group.keep, risk: :has_a_sounder_copy }]
  }

  group.others.filter_map(job => {
    file = try left_unfinished(job, group.keep.seen)
    RiskyCopy { job, risk: :writes_its_own_file(file.name else "another file") }
  })
}

fn left_unfinished(stopped: Job, kept: Sighting) -> File? {
  claim if result is none {
    finishes_the_files_of(kept, stopped.seen)
  } else {
    writes_a_stray_file(stopped.seen)
  }

  stopped.possible_results().first_where(held => not kept.is_writing_to(held.file.id))?.file
}

// A copy that hasn't got one of its outputs open may have yet to open it. But if it's writing to a
// deleted file, that may be the output, which only another copy can then finish.
fn may_strand_an_output(group: Group) -> Bool {
  claim if result { writes_a_deleted_file(group.keep.seen) }
  claim result or every job in group.others {
    if are_duplicates(job, group.keep) { takes_over(group.keep.seen, job.seen) }
  }

  kept = group.keep.seen
  group.keep.deletions.may_include_an_output()
    and group.others.any(job => job.writing.any(output => not kept.is_writing_to(output.file.id)))
}

// A copy can rank first for having one output open, though it may have lost another.
fn has_a_sounder_copy(group: Group) -> Bool {
  group.keep.deletions.may_include_a_named_output()
    and group.others.any(job => not job.deletions.may_include_a_named_output())
}
