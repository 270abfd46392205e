// The reasons why a job can't be compared, and so is nobody's duplicate.
import ./files { File, FileId }
import ./lookups { Lookup }
import ./rules
import ./sightings { Sighting }

// Why what a job looks like now may not be what it's doing. Each path is as the user knows it.
pub type Doubt =
  | hidden_arguments
  | forked_copy
  | missing(path: Text)
  | changed(path: Text)
  | swapped(path: Text)
  | stream(path: Text)
  | set_aside(Risk)

// Why following the advice could lose a file, if a copy were left in its group.
pub type Risk =
  | may_strand_an_output             // It's the best copy, but may have lost what another has open.
  | has_a_sounder_copy               // It's the best copy, but may have lost what another can make.
  | writes_its_own_file(path: Text)  // It would be stopped, but the best copy isn't writing this.

// Returns the first doubt that the job raises by itself.
pub fn about(seen: Sighting) -> Doubt? {
  claim if rules.is_unreliable(seen) { result is not none }
  claim if rules.is_beyond_doubt(seen) { result is none }

  if seen.hides_its_arguments() { return :hidden_arguments }
  if seen.is_forked_copy { return :forked_copy }
  for lookup in seen.lookups {
    if about_path(lookup, seen.started) is some(doubt) { return doubt }
  }

  prove every lookup in seen.lookups { about_path(lookup, seen.started) is none }
  files = seen.files_read()
  for at, file in files {
    invariant every done in files[..at] {
      about_file(seen, done) is none or may_be_an_output(seen, done.id)
    }

    if about_file(seen, file) is some(doubt) and not may_be_an_output(seen, file.id) {
      return doubt
    }
  }

  prove every file in files {
    about_file(seen, file) is none or may_be_an_output(seen, file.id)
  }

  prove every lookup in seen.lookups { not rules.is_unreliable_name(seen, lookup) }
  for lookup in seen.lookups {
    if swapped_folder(seen, lookup) is some(folder) {
      return :swapped(folder.name else "a folder on the way to {lookup.name}")
    }
  }

  none
}

fn about_path(lookup: Lookup, started: Moment) -> Doubt? {
  if lookup.redirected > started { return :changed(lookup.reference.path) }
  match lookup.reference.use {
    :input if lookup.file is some(file) and file.kind is :folder and file.changed > started =>
      :changed(lookup.name)
    :script | :input => match lookup.file?.kind {
      none => :missing(lookup.name)
      some(:pipe | :socket | :terminal) => :stream(lookup.reference.path)
      some(:regular | :folder | :device | :null | :bookkeeping) => none
    }
    :output | :folder => if lookup.place is none { :missing(lookup.name) } else { none }
    :mention => none
  }
}

fn about_file(seen: Sighting, file: File) -> Doubt? {
  // Relaunching an export after editing its input is new work, though the file is the same one.
  if file.kind is :regular and file.changed > seen.started {
    return :changed(file.name else "a deleted file")
  }

  // Two readers of a pipe each get a part of it. But one that neither the disk nor an argument
  // names may be just inherited, and never read.
  if file.kind is not :pipe { return none }
  naming = seen.lookups.first_where(lookup => lookup.file?.id == file.id)
  :stream(try (file.name else naming?.reference.path))
}

// Only a description can tell an input that's open for writing from an output, by naming either the
// input or the outputs.
fn may_be_an_output(seen: Sighting, id: FileId) -> Bool {
  seen.is_writing_to(id) and not seen.lookups.any(lookup => {
    lookup.file?.id == id and match lookup.reference.use {
      :script | :input => true
      :mention => reads_beside_its_outputs(seen, id)
      :output | :folder => false
    }
  })
}

fn reads_beside_its_outputs(seen: Sighting, id: FileId) -> Bool {
  seen.names_outputs()
    and not seen.is_named_output(id)
    and seen.open.any(held => held.file.id == id and held.is_input(seen.open))
}

// Returns the last folder on the way to a closed input that may have been swapped for another.
fn swapped_folder(seen: Sighting, lookup: Lookup) -> File? {
  claim (result is not none) == rules.may_have_been_swapped(seen, lookup)

  if lookup.reference.use is :output | :folder { return none }
  id = try lookup.file?.id
  folder = try lookup.suspect_folders.last_where(suspect => not has_a_hold_on(seen, suspect))
  if seen.open.any(held => held.file.id == id) { none } else { folder }
}

// What the job holds would have moved away with the old folder. A file that it writes shows
// nothing, since it may have been made after the swap.
fn has_a_hold_on(seen: Sighting, folder: File) -> Bool {
  seen.folder.is_within(folder) or seen.open.any(held => {
    held.reads and held.file.is_within(folder) and not seen.is_writing_to(held.file.id)
  })
}
