// How far a job has got.
import ./files { FileId }
import ./jobs { Job }

// It's less for the copy that's further along. CPU time comes first, since it compares copies at
// any stage. Less than a second of it may be only start-up.
pub fn lag(job: Job) -> (Int, i128) { (-cpu_time(job).seconds(), -bytes_done(job)) }

fn cpu_time(job: Job) -> Duration {
  var total = job.seen.leader.cpu_time
  for helper in job.seen.helpers { total += helper.cpu_time }
  total
}

// Returns how far it has got in its open files, with each file counted once.
fn bytes_done(job: Job) -> i128 {
  inputs = job.seen.open.filter(descriptor => {
    descriptor.file.kind is :regular and descriptor.is_input(job.seen.open)
  })

  var offsets = Map<FileId, Int>()
  for descriptor in inputs + job.writing {
    edit furthest = offsets.get_or_insert(descriptor.file.id, 0)
    furthest = max(furthest, descriptor.offset)
  }

  offsets.values().sum(offset => i128(offset))
}
