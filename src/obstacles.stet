// Decides which jobs are in the way of a command that hasn't been launched.
import ./files { File }
import ./jobs { Job }
import ./launch_rules
import ./launches { Launch }
import ./likeness { Shortfall }
import ./lookups { Lookup, Place }
import ./sightings { Sighting }
import ./survey { Survey }

// A job goes under the first of these that fits.
pub type Conflict =
  | already_running
  | looks_the_same(Shortfall)
  | would_overwrite(path: Text)
  | not_finished(path: Text)
  | may_share_an_output

pub data Obstacle { job: Job, conflict: Conflict }

// The answer to --before.
pub data Clearance {
  job_count: Int,
  obstacles: List<Obstacle>,  // in the survey's order, which is by process id
  problems: List<Text>,       // a message for each job that had to be left out
}

pub fn Clearance.of(launch: Launch, seen: Survey) -> Clearance {
  // Every job that's in the way is listed, and each heading is true of its job.
  claim every job in seen.jobs {
    if launch_rules.is_in_the_way(launch, job.seen) {
      any obstacle in result.obstacles { obstacle.job == job }
    }
  }

  claim every obstacle in result.obstacles {
    seen.jobs.has(obstacle.job) and fits(obstacle.conflict, launch, obstacle.job)
  }

  // So nobody is told to launch a command that repeats or spoils a job's work, or may.
  claim if result.is_clear() {
    seen.problems.is_empty()
      and every job in seen.jobs { not launch_rules.is_in_the_way(launch, job.seen) }
  }

  Clearance {
    job_count: seen.jobs.size,
    obstacles: seen.jobs.filter_map(job => Obstacle {
      conflict: try conflict_with(launch, job),
      job,
    }),
    problems: seen.problems,
  }
}

pub fn Clearance.is_clear(self) -> Bool { @problems.is_empty() and @obstacles.is_empty() }

spec fn fits(conflict: Conflict, launch: Launch, job: Job) -> Bool {
  is_alike = launch_rules.has_the_same_command(launch, job.seen)
    and launch_rules.has_the_same_files(launch, job.seen)
  match conflict {
    :already_running => is_alike and launch_rules.leaves_no_doubt(launch, job.seen)
    :looks_the_same(_) => is_alike or launch_rules.may_hide_the_command(launch, job.seen)
    :would_overwrite(path) => any lookup in launch.lookups {
      lookup.name == path and is_overwritten(lookup, job)
    }
    :not_finished(path) => any lookup in launch.lookups {
      lookup.name == path and is_unfinished(lookup, job)
    }
    :may_share_an_output => launch_rules.may_share_an_output(launch, job.seen)
  }
}

spec fn is_overwritten(lookup: Lookup, job: Job) -> Bool {
  lookup.reference.use is :output
    and launch_rules.can_be_spoiled(lookup)
    and lookup.place is some(place)
    and (launch_rules.reads(job.seen, place) or any target in job.targets { target.place == place })
}

spec fn is_unfinished(lookup: Lookup, job: Job) -> Bool {
  launch_rules.is_an_input(lookup)
    and launch_rules.can_be_spoiled(lookup)
    and any target in job.targets { lookup.place == target.place }
}

fn conflict_with(launch: Launch, job: Job) -> Conflict? {
  claim if result is some(conflict) {
    fits(conflict, launch, job)
  } else {
    not launch_rules.is_in_the_way(launch, job.seen)
  }

  if job.work.program == launch.invocation.program and job.seen.hides_its_arguments() {
    return :looks_the_same(:doubt(:hidden_arguments))
  }

  if likeness.looks_the_same(launch, job) {
    return :looks_the_same(likeness.shortfall(launch, job) else return :already_running)
  }

  if overwritten(launch, job) is some(output) { return :would_overwrite(output.name) }
  if unfinished(launch, job) is some(input) { return :not_finished(input.name) }
  if may_share_an_output(launch, job.seen) { :may_share_an_output } else { none }
}

// Returns an output of the command's that the job aims at or reads.
fn overwritten(launch: Launch, job: Job) -> Lookup? {
  claim if result is some(output) {
    launch.lookups.has(output) and is_overwritten(output, job)
  } else {
    not launch_rules.would_overwrite(launch, job.seen)
  }

  needed = Set.of(job.targets.map(target => target.place) + places_read(job.seen))
  launch.lookups.first_where(lookup => lookup.reference.use is :output and is_among(lookup, needed))
}

// Returns something that the command reads and the job aims at.
fn unfinished(launch: Launch, job: Job) -> Lookup? {
  claim if result is some(input) {
    launch.lookups.has(input) and is_unfinished(input, job)
  } else {
    not launch_rules.would_read_too_soon(launch, job.seen)
  }

  targets = Set.of(job.targets.map(target => target.place))
  launch.lookups.first_where(lookup => is_read(lookup) and is_among(lookup, targets))
}

// A program that's given no output usually names one after its input.
fn may_share_an_output(launch: Launch, seen: Sighting) -> Bool {
  claim result == launch_rules.may_share_an_output(launch, seen)

  if launch.invocation.program != seen.invocation.program or seen.names_outputs() { return false }
  if launch.lookups.any(lookup => lookup.reference.use is :output) { return false }
  inputs = seen.lookups.filter(lookup => lookup.reference.use is :input)
  places = Set.of(inputs.filter_map(lookup => lookup.place))
  launch.lookups.any(lookup => lookup.reference.use is :input and is_among(lookup, places))
}

// /dev/null and terminals never count, since any number of jobs can use them.
fn is_among(lookup: Lookup, places: Set<Place>) -> Bool {
  lookup.file?.kind is not some(:null | :terminal)
    and lookup.place is some(place)
    and places.has(place)
}

// An absent name inside a value may be a file that's yet to be made, unless it's a plain word.
fn is_read(lookup: Lookup) -> Bool {
  match lookup.reference.use {
    :script | :input => true
    :mention =>
      lookup.file is not none or lookup.reference.path.has('.') or lookup.reference.path.has('/')
    :output | :folder => false
  }
}

fn places_read(seen: Sighting) -> List<Place> {
  named = seen.lookups.filter(lookup => is_read(lookup)).filter_map(lookup => lookup.place)
  opened = seen.open.filter(held => held.reads and not is_safe_to_share(seen, held.file))
  named + opened.map(held => Place.existing(held.file.id))
}

fn is_safe_to_share(seen: Sighting, file: File) -> Bool {
  file.kind is :folder
    and seen.lookups.any(lookup => lookup.reference.use is :folder and lookup.file?.id == file.id)
}
