// Decides which jobs are in the way of a command that hasn't been launched.
import ./files { File }
import ./jobs { Job, Lookup, Place, Sighting }
import ./launches { Launch }
import ./likeness { Shortfall }
import ./survey { Survey }

// A job goes under the first of these that fits.
pub type Conflict =
  | already_running
  | looks_the_same(Shortfall)
  | would_overwrite(path: Text)
  | not_finished(path: Text)
  | may_share_an_output

pub data Obstacle { job: Job, conflict: Conflict }

pub data Answer {
  job_count: Int,
  obstacles: List<Obstacle>,  // in the survey's order, which is by process id
  problems: List<Text>,       // a message for each job that had to be left out
}

pub fn Answer.of(launch: Launch, seen: Survey) -> Answer {
  Answer {
    job_count: seen.jobs.size,
    obstacles: seen.jobs.filter_map(job => Obstacle {
      conflict: try conflict_with(launch, job),
      job,
    }),
    problems: seen.problems,
  }
}

pub fn Answer.is_clear(self) -> Bool { @problems.is_empty() and @obstacles.is_empty() }

fn conflict_with(launch: Launch, job: Job) -> Conflict? {
  if likeness.looks_the_same(launch, job) {
    return :looks_the_same(likeness.shortfall(launch, job) else return :already_running)
  }

  if overwritten(launch, job) is some(output) { return :would_overwrite(output.name) }
  if unfinished(launch, job) is some(input) { return :not_finished(input.name) }
  if may_share_an_output(launch, job.seen) { :may_share_an_output } else { none }
}

// Returns an output of the command's that the job aims at or reads.
fn overwritten(launch: Launch, job: Job) -> Lookup? {
  needed = Set.of(job.targets.map(target => target.place) + places_read(job.seen))
  launch.lookups.first_where(lookup => lookup.reference.use is :output and is_among(lookup, needed))
}

// Returns something that the command reads and the job aims at.
fn unfinished(launch: Launch, job: Job) -> Lookup? {
  targets = Set.of(job.targets.map(target => target.place))
  launch.lookups.first_where(lookup => is_read(lookup) and is_among(lookup, targets))
}

// A program that's given no output usually names one after its input.
fn may_share_an_output(launch: Launch, seen: Sighting) -> Bool {
  if launch.invocation.program != seen.invocation.program or seen.names_outputs() { return false }
  if launch.lookups.any(lookup => lookup.reference.use is :output) { return false }
  inputs = seen.lookups.filter(lookup => lookup.reference.use is :input)
  places = Set.of(inputs.filter_map(lookup => lookup.place))
  launch.lookups.any(lookup => lookup.reference.use is :input and is_among(lookup, places))
}

// /dev/null and terminals never count, since any number of jobs can use them.
fn is_among(lookup: Lookup, places: Set<Place>) -> Bool {
  lookup.file?.kind is not some(:null | :terminal)
    and lookup.place is some(place)
    and places.has(place)
}

// An absent name inside a value may be a file that's yet to be made, unless it's a plain word.
fn is_read(lookup: Lookup) -> Bool {
  match lookup.reference.use {
    :script | :input => true
    :mention =>
      lookup.file is not none or lookup.reference.path.has('.') or lookup.reference.path.has('/')
    :output | :folder => false
  }
}

fn places_read(seen: Sighting) -> List<Place> {
  named = seen.lookups.filter(lookup => is_read(lookup)).filter_map(lookup => lookup.place)
  opened = seen.open.filter(held => held.reads and not is_safe_to_share(seen, held.file))
  named + opened.map(held => Place.existing(held.file.id))
}

fn is_safe_to_share(seen: Sighting, file: File) -> Bool {
  file.kind is :folder
    and seen.lookups.any(lookup => lookup.reference.use is :folder and lookup.file?.id == file.id)
}
