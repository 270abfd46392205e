// Decides whether a job can quit and leave its work to another copy.
import ./findings { Findings }
import ./processes { Pid }

// Returns the copy that has the job's work in hand, or none if the job isn't spare.
//
// Each copy asks at a moment of its own, and the best copy changes as they go on. If a job could
// give way to a later one, two copies might each quit for the other.
pub fn kept_instead_of(found: Findings, pid: Pid) -> Pid? {
  own = try found.groups.first_where(group => {
    group.stop.any(job => job.pid() == pid and job.seniority() < group.keep.seniority())
  })

  own.keep.pid()
}
