// Decides all that the report says about the jobs.
import ./clashes { Clash }
import ./duplicates { Group }
import ./jobs { Job }
import ./replacements

pub type Findings {
  pub readonly jobs: List<Job>,
  pub readonly groups: List<Group>,
  pub readonly clashes: List<Clash>,
}

pub fn Findings.of(seen: [Job]) -> Findings {
  var jobs = replacements.settle(seen)
  loop {
    groups = duplicates.find(jobs)
    risky = groups.filter(group => may_strand_an_output(group)).map(group => group.keep.pid())
    if risky.is_empty() {
      return Findings { groups, clashes: clashes.find(jobs), jobs }
    }

    // The other copies are then grouped without these.
    for edit job in jobs {
      if risky.has(job.pid()) { job.doubt = :lost_output }
    }
  }
}

// A copy that hasn't got one of its outputs open may have yet to open it. But if it's writing to a
// deleted file, that may be the output, which only another copy can then finish.
fn may_strand_an_output(group: Group) -> Bool {
  kept = group.keep.seen
  kept.open.any(held => held.is_of_a_lost_file())
    and group.stop.any(job => job.writing.any(output => not kept.is_writing_to(output.file.id)))
}
