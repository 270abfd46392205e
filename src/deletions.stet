// What can be known of an output that has been deleted, and which answer goes by which part.
//
// A deleted file has no name, so it often can't be told from a log or a scratch file. Each answer
// allows for as much doubt as a mistake in it would cost.
import ./files { FileId }
import ./lookups { Lookup }
import ./rules
import ./sightings { Sighting }

// What the deleted files that a job is writing may be. Any of the last three can hold without the
// other two.
pub type Deletions {
  pub readonly files: List<FileId> = [],  // all of the regular ones, even logs and scratch files
  has_a_result: Bool = false,             // one would count as a result if it still existed
  has_a_likely_output: Bool = false,      // one looks like neither a log nor a scratch file
  suspects: Suspects? = none,             // some may be named outputs, whatever they look like
}

// Until a job has all of its named outputs open, any deleted file that it writes may be one of
// them, unless it's only its standard error.
data Suspects { count: Int, unopened_output: Text }

pub fn Deletions.of(seen: Sighting) -> Deletions {
  claim result.are_true_of(seen)

  if not seen.open.any(held => held.file.is_deleted) { return Deletions {} }
  lost = seen.open.filter(held => held.is_of_a_lost_file())
  Deletions {
    files: lost.map(held => held.file.id),
    has_a_result: seen.results().any(held => held.file.is_deleted),
    has_a_likely_output: lost.any(
      held => held.is_output(seen.open) and not held.may_be_a_log(seen.open)
    ),
    suspects: suspects_in(seen),
  }
}

pub spec fn Deletions.are_true_of(self, seen: Sighting) -> Bool {
  @may_include_an_output() == rules.writes_a_deleted_file(seen)
    and @may_include_a_named_output() == rules.named_output_may_be_deleted(seen)
    and (@may_include_an_output() or not @may_include_a_named_output())
    and (@has_a_likely_output
      or not any held in seen.open { rules.is_a_deleted_output(seen, held) })
    and every id in @files { rules.was_seen_deleted(seen, id) }
}

fn suspects_in(seen: Sighting) -> Suspects? {
  claim (result is not none) == rules.named_output_may_be_deleted(seen)
  claim result is none or rules.writes_a_deleted_file(seen)

  lost =
    seen.open.filter(held => held.is_of_a_lost_file() and not held.is_own_standard_error(seen.open))
  if lost.is_empty() { return none }
  unopened = try seen.lookups.first_where(lookup => is_an_unopened_output(seen, lookup))
  Suspects { count: Set.of(lost.map(held => held.file.id)).size, unopened_output: unopened.name }
}

// Only a file or a folder could have been deleted.
fn is_an_unopened_output(seen: Sighting, lookup: Lookup) -> Bool {
  if lookup.reference.use is not :output { return false }
  file = lookup.file else return true
  file.kind is :regular | :folder and (file.is_deleted or not seen.is_writing_to(file.id))
}

// Such a job may have had an output replaced by a relaunch. If it's the best copy, it's set aside
// unless it has every output open that the others have.
pub fn Deletions.may_include_an_output(self) -> Bool { not @files.is_empty() }

// No job is spare in favor of such a job. If it's the best copy, it's set aside unless this is true
// of the others too.
pub fn Deletions.may_include_a_named_output(self) -> Bool { @suspects is not none }

// Copies are ranked by this, and less is better.
pub type Suspicion { has_a_likely_output: Bool, suspect_count: Int }

pub Suspicion is Ordered

pub fn Suspicion.is_clear(self) -> Bool { not @has_a_likely_output and @suspect_count == 0 }

pub fn Deletions.suspicion(self) -> Suspicion {
  Suspicion { has_a_likely_output: @has_a_likely_output, suspect_count: @suspects?.count else 0 }
}

// What the user is told: that the job is writing to a deleted file, and perhaps in place of what.
pub type Loss = nameless | in_place_of(path: Text)

pub fn Deletions.loss_to_report(self) -> Loss? {
  if @has_a_result { :nameless } else { :in_place_of(try @suspects?.unopened_output) }
}

// --before takes more for a loss than the report does, since `Already running` leaves no doubt.
pub fn Deletions.loss_before_a_launch(self) -> Loss? {
  @loss_to_report() else if @has_a_likely_output { :nameless } else { none }
}
