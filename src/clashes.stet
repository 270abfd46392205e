// Finds different jobs that aim at one output.
import ./jobs { Job, are_duplicates }
import ./lookups { Place }
import ./sightings { Target }

// The first thing that keeps two jobs from being duplicates.
pub table Difference | sentence: Str {
  program            | "They run different programs."
  inputs             | "They read different files."
  arguments          | "Their arguments differ."
  environment        | "Their environment variables differ."
  folder             | "Their working folders differ."
  outputs            | "Their other outputs differ."
  doubt              | "They look alike, but can't be shown to do the same work."
}

pub data Clash { target: Target, jobs: List<Job>, difference: Difference }

fn aims_at(job: Job, place: Place) -> Bool { job.targets.any(target => target.place == place) }

spec fn are_different(a: Job, b: Job) -> Bool { a.pid() != b.pid() and not are_duplicates(a, b) }

pub spec fn is_real(clash: Clash) -> Bool {
  (every job in clash.jobs { aims_at(job, clash.target.place) })
    and (any a in clash.jobs {
      any b in clash.jobs { are_different(a, b) }
    })
}

pub spec fn is_contested(place: Place, jobs: [Job]) -> Bool {
  any a in jobs {
    any b in jobs {
      aims_at(a, place) and aims_at(b, place) and are_different(a, b)
    }
  }
}

pub spec fn covers(clash: Clash, place: Place, jobs: [Job]) -> Bool {
  clash.target.place == place and every job in jobs {
    if aims_at(job, place) { clash.jobs.has(job) }
  }
}

pub fn find(jobs: [Job]) -> List<Clash> {
  require Set.of(jobs.map(job => job.pid())).size == jobs.size

  claim every clash in result { is_real(clash) }

  // No clash is missed.
  claim every place: Place {
    if is_contested(place, jobs) {
      any clash in result { covers(clash, place, jobs) }
    }
  }

  targets = distinct_targets(jobs)
  var clashes = List<Clash>()
  for target in targets {
    if clash_at(target, jobs) is some(clash) { clashes.push(clash) }
  }

  clashes
}

// A file with several names goes by the first that was met.
fn distinct_targets(jobs: [Job]) -> List<Target> {
  claim every job in jobs {
    every target in job.targets {
      any kept in result { kept.place == target.place }
    }
  }

  by_place = jobs.flat_map(job => job.targets).group_by(target => target.place)
  by_place.values().map(targets => targets[0])
}

fn clash_at(target: Target, jobs: [Job]) -> Clash? {
  proved require jobs.all_distinct(job => job.pid())

  claim if result is some(clash) { is_real(clash) and covers(clash, target.place, jobs) }
  claim if result is none { not is_contested(target.place, jobs) }

  aiming = jobs.filter(job => aims_at(job, target.place))
  first = try aiming.first()
  other = try aiming.first_where(job => job.pid() != first.pid() and not are_duplicates(first, job))
  Clash { target, difference: difference_between(first, other), jobs: aiming }
}

fn difference_between(a: Job, b: Job) -> Difference {
  (x, y) = (a.work, b.work)
  if x.program != y.program or x.executable != y.executable { return :program }
  if x.form != y.form { return :arguments }
  if x.all_read() != y.all_read() { return :inputs }
  if x.places != y.places { return :arguments }
  if x.environment != y.environment { return :environment }
  if x.folder != y.folder { return :folder }
  if x.unnamed_outputs != y.unnamed_outputs { :outputs } else { :doubt }
}
