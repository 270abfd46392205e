// The terms in which the rules are claimed. They speak only of what was seen, and call none of the
// code that they judge.
import ./files { Descriptor, File, FileId }
import ./jobs { Job }
import ./lookups { Lookup, Place }
import ./processes { Pid }
import ./sightings { Sighting }

// What has to be true of two jobs that are called duplicates.
pub spec fn are_alike(a: Sighting, b: Sighting) -> Bool {
  opaque
  not is_unreliable(a)
    and not is_unreliable(b)
    and reads_nothing_more(a, b)
    and reads_nothing_more(b, a)
    and run_the_same_command(a, b)
    and name_the_same_files(a, b)
}

// The form has the described options and operands, and the unknown words in their order.
spec fn run_the_same_command(a: Sighting, b: Sighting) -> Bool {
  needs_one_folder = a.invocation.uses_working_folder or b.invocation.uses_working_folder
  a.executable.id == b.executable.id
    and a.invocation.program == b.invocation.program
    and a.invocation.form.known == b.invocation.form.known
    and a.invocation.form.unknown == b.invocation.form.unknown
    and a.environment == b.environment
    and (a.folder.id == b.folder.id or not needs_one_folder)
}

// Its program uses its working folder, or it's given no input and has to find one.
pub spec fn folder_counts(seen: Sighting) -> Bool {
  has_an_input = (any lookup in seen.lookups { lookup.reference.use is :input })
    or any held in seen.open { held.number == 0 and held.file.kind is :regular }
  seen.invocation.uses_working_folder or not has_an_input
}

// Their scripts, inputs, outputs and folders lead to the same places, in the same order.
pub spec fn name_the_same_files(a: Sighting, b: Sighting) -> Bool {
  a.lookups.size == b.lookups.size and every at, one in a.lookups {
    other = b.lookups[at]
    one.reference.use == other.reference.use
      and (one.place == other.place or not (place_matters(one) or place_matters(other)))
  }
}

// It doesn't for an output that's shown on a terminal, or a word that may not be a path at all.
pub spec fn place_matters(lookup: Lookup) -> Bool {
  match lookup.reference.use {
    :script | :input | :folder => true
    :output => lookup.file?.kind != :terminal
    :mention => lookup.file is not none
  }
}

// One of its inputs has changed since it started, may have been swapped, is missing or is a stream,
// or it's a forked copy, or its arguments are hidden.
pub spec fn is_unreliable(seen: Sighting) -> Bool {
  seen.is_forked_copy
    or hides_its_arguments(seen)
    or (any lookup in seen.lookups { is_unreliable_name(seen, lookup) })
    or (any lookup in seen.lookups { may_have_been_swapped(seen, lookup) })
    or (any held in seen.open { is_unreliable_descriptor(seen, held) })
}

// Its command line neither has an argument, nor is just the name of its executable.
pub spec fn hides_its_arguments(seen: Sighting) -> Bool {
  opaque
  words = seen.leader.words
  has_an_argument = any at, word in words { at > 0 and not word.is_blank() }
  is_bare = words.size == 1
    and seen.executable.name is some(path)
    and last_name_in(path) == last_name_in(words[0])
  not has_an_argument and not is_bare
}

spec fn last_name_in(path: Str) -> Str { path.cut_last('/').1 else path }

// It's a closed input, behind a suspect folder in which the job neither works nor reads.
pub spec fn may_have_been_swapped(seen: Sighting, lookup: Lookup) -> Bool {
  opaque
  lookup.reference.use is :script | :input | :mention
    and lookup.file is some(file)
    and (every held in seen.open { held.file.id != file.id })
    and any folder in lookup.suspect_folders {
      not is_or_contains(folder, seen.folder) and every held in seen.open {
        if held.reads and not writes(seen, held.file.id) { not is_or_contains(folder, held.file) }
      }
    }
}

spec fn is_or_contains(folder: File, file: File) -> Bool {
  folder.id == file.id
    or (folder.name is some(outer)
      and file.name is some(inner)
      and (outer == "/" or (inner.starts_with(outer) and inner.get(outer.size) == '/')))
}

pub spec fn is_unreliable_name(seen: Sighting, lookup: Lookup) -> Bool {
  lookup.redirected > seen.started or match (lookup.reference.use, lookup.file) {
    (:script | :input, none) => true
    (:input, some(file)) if file.kind is :folder => file.changed > seen.started
    (:script | :input, some(file)) =>
      was_edited(seen, file) or file.kind is :pipe | :socket | :terminal
    (:mention, some(file)) =>
      (was_edited(seen, file) or file.kind is :pipe) and not may_be_an_output(seen, file.id)
    (:mention, none) => false
    (:output | :folder, _) => lookup.place is none
  }
}

// A file that the job writes is let off, unless the job has named its outputs and reads this too.
spec fn may_be_an_output(seen: Sighting, id: FileId) -> Bool {
  is_read = any held in seen.open { held.file.id == id and is_open_to_read(seen, held) }
  writes(seen, id) and not (names_an_output(seen) and is_read)
}

spec fn is_unreliable_descriptor(seen: Sighting, held: Descriptor) -> Bool {
  is_named_pipe = is_fed_by_a_pipe(seen, held) and held.file.name is not none
  is_edited = is_open_to_read(seen, held) and was_edited(seen, held.file)
  (is_named_pipe or is_edited) and not writes(seen, held.file.id)
}

// The job has only the pipe's reading end.
pub spec fn is_fed_by_a_pipe(seen: Sighting, held: Descriptor) -> Bool {
  held.file.kind is :pipe
    and held.number is not 1 | 2
    and not names_as_output(seen, held.file.id)
    and every other in seen.open {
      if other.file.id == held.file.id { other.reads and not other.writes }
    }
}

// Nothing that it names or reads has been edited or is a pipe, and all that it needs is there.
pub spec fn is_beyond_doubt(seen: Sighting) -> Bool {
  not is_unreliable(seen)
    and (every lookup in seen.lookups {
      if lookup.reference.use is :mention and lookup.file is some(file) { is_steady(seen, file) }
    })
    and every held in seen.open {
      if held.reads { is_steady(seen, held.file) }
    }
}

spec fn is_steady(seen: Sighting, file: File) -> Bool {
  not was_edited(seen, file) and file.kind is not :pipe
}

spec fn was_edited(seen: Sighting, file: File) -> Bool {
  file.kind is :regular and file.changed > seen.started
}

pub spec fn writes(seen: Sighting, id: FileId) -> Bool {
  any held in seen.open { held.file.id == id and held.writes }
}

spec fn reads_nothing_more(seen: Sighting, other: Sighting) -> Bool {
  every id: FileId {
    if surely_reads(seen, id) { may_read(other, id) }
  }
}

// It names the file as its script, as an input or inside a value, or it has it open to read.
pub spec fn surely_reads(seen: Sighting, id: FileId) -> Bool {
  names_to_read(seen, id)
    or any held in seen.open { held.file.id == id and is_open_to_read(seen, held) }
}

pub spec fn may_read(seen: Sighting, id: FileId) -> Bool {
  names_to_read(seen, id) or any held in seen.open { held.file.id == id and held.reads }
}

spec fn names_to_read(seen: Sighting, id: FileId) -> Bool {
  any lookup in seen.lookups {
    lookup.reference.use is :script | :input | :mention and leads_to(lookup, id)
  }
}

// A file that's open both ways may be an unnamed output, or a scratch file if it's deleted.
pub spec fn is_open_to_read(seen: Sighting, held: Descriptor) -> Bool {
  held.reads
    and held.file.kind is :regular | :folder | :device
    and held.number is not 1 | 2
    and not (held.is_locked and held.file.is_empty)
    and not names_as_output(seen, held.file.id)
    and (not held.writes or (names_an_output(seen) and not held.file.is_deleted))
}

pub spec fn names_an_output(seen: Sighting) -> Bool {
  any lookup in seen.lookups { lookup.reference.use is :output }
}

pub spec fn names_as_output(seen: Sighting, id: FileId) -> Bool {
  any lookup in seen.lookups { lookup.reference.use is :output and leads_to(lookup, id) }
}

pub spec fn writes_a_named_output(seen: Sighting) -> Bool {
  any held in seen.open {
    held.writes
      and held.file.kind is :regular
      and not held.file.is_deleted
      and names_as_output(seen, held.file.id)
  }
}

// Each file that one job's result is going to is left with the other job to write it.
pub spec fn takes_over(kept: Sighting, stopped: Sighting) -> Bool {
  opaque
  every held in stopped.open {
    if is_result(stopped, held) { will_write(kept, held.file.id) }
  }
}

// A job that names the file may have yet to open it, unless it has opened it and lost it.
spec fn will_write(seen: Sighting, id: FileId) -> Bool {
  writes(seen, id) or (names_as_output(seen, id) and not writes_a_deleted_file(seen))
}

// Each file that may be a further result of one job is being written by the other too.
pub spec fn finishes_the_files_of(kept: Sighting, stopped: Sighting) -> Bool {
  opaque
  every held in stopped.open {
    if may_be_a_result(stopped, held) { writes(kept, held.file.id) }
  }
}

// A job with no real output may have been started for any file that it writes, but for a lock.
pub spec fn may_be_a_result(seen: Sighting, held: Descriptor) -> Bool {
  held.writes
    and held.file.kind is :regular
    and not held.file.is_deleted
    and not is_a_lock(held)
    and (not has_a_real_output(seen) or may_be_a_further_output(seen, held))
}

// An output may have been renamed, or be one of many that a folder or a pattern stands for. So any
// other file that the job writes may be one too, unless it's a log or temporary.
spec fn may_be_a_further_output(seen: Sighting, held: Descriptor) -> Bool {
  names_an_output(seen)
    and not names_as_output(seen, held.file.id)
    and held.file.purpose is :unknown
    and held.number is not 0 | 2
    and not held.appends
    and not is_standard_output(seen, held.file.id)
}

spec fn is_standard_output(seen: Sighting, id: FileId) -> Bool {
  any held in seen.open {
    held.number == 1 and not held.is_in_a_helper and held.file.id == id
  }
}

spec fn is_standard_error(seen: Sighting, id: FileId) -> Bool {
  any held in seen.open { held.number == 2 and held.file.id == id }
}

// It names an output that isn't /dev/null or a terminal, or names none and writes more than logs.
pub spec fn has_a_real_output(seen: Sighting) -> Bool {
  opaque
  if names_an_output(seen) {
    any lookup in seen.lookups {
      lookup.reference.use is :output and lookup.file?.kind is not some(:null | :terminal)
    }
  } else {
    any held in seen.open { is_more_than_a_log(seen, held) }
  }
}

// A lock, a scratch file and a pipe that the job reads itself are nothing to show for its work.
spec fn is_more_than_a_log(seen: Sighting, held: Descriptor) -> Bool {
  is_scratch = held.number > 2 and held.reads and held.file.is_deleted
  held.writes and held.number is not 0 | 2 and match held.file.kind {
    :regular => not (is_a_lock(held) or is_scratch or appends_both_streams(seen, held))
    :pipe => every other in seen.open { other.file.id != held.file.id or other.writes }
    :socket => held.number == 1
    :device => true
    :folder | :terminal | :null | :bookkeeping => false
  }
}

spec fn is_a_lock(held: Descriptor) -> Bool {
  held.number > 2 and held.is_locked and held.file.is_empty
}

spec fn appends_both_streams(seen: Sighting, held: Descriptor) -> Bool {
  held.number == 1 and held.appends and is_standard_error(seen, held.file.id)
}

// The job's result is surely going to this file, which still exists. If the job names its outputs,
// it's one of those. Any other job's results are all that it writes, but for messages and locks.
pub spec fn is_result(seen: Sighting, held: Descriptor) -> Bool {
  is_named = any lookup in seen.lookups {
    lookup.reference.use is :output
      and leads_to(lookup, held.file.id)
      and lookup.file?.kind == :regular
  }

  held.writes
    and held.file.kind is :regular
    and not was_seen_deleted(seen, held.file.id)
    and held.number is not 0 | 2
    and not is_a_lock(held)
    and not appends_both_streams(seen, held)
    and (is_named or not names_an_output(seen))
}

// It names the place as an output, which is a file, a folder, a channel or nothing yet, or its
// result is going to what's there, or may be.
pub spec fn surely_aims_at(seen: Sighting, place: Place) -> Bool {
  (any lookup in seen.lookups {
    lookup.reference.use is :output
      and lookup.place == place
      and (lookup.file?.kind is none | some(:regular | :folder)
        or (lookup.file is some(file) and is_channel(file)))
  })
    or any held in seen.open {
      (is_result(seen, held)
          or stands_in_for_an_output(seen, held)
          or prints_to_a_channel(seen, held))
        and place == :existing(held.file.id)
    }
}

// A job with no real output can only share a file that it appends to or prints its messages to.
spec fn stands_in_for_an_output(seen: Sighting, held: Descriptor) -> Bool {
  not has_a_real_output(seen)
    and may_be_a_result(seen, held)
    and not held.appends
    and not is_standard_output(seen, held.file.id)
    and not is_standard_error(seen, held.file.id)
}

spec fn is_channel(file: File) -> Bool { file.kind is :pipe | :device and file.name is not none }

// The job names no output, and its standard output is a channel that it doesn't read itself.
spec fn prints_to_a_channel(seen: Sighting, held: Descriptor) -> Bool {
  held.number == 1
    and is_channel(held.file)
    and not names_an_output(seen)
    and every other in seen.open {
      if other.file.id == held.file.id { other.writes }
    }
}

pub spec fn was_seen_deleted(seen: Sighting, id: FileId) -> Bool {
  any held in seen.open { held.file.id == id and held.file.is_deleted }
}

pub spec fn writes_a_deleted_file(seen: Sighting) -> Bool {
  any held in seen.open {
    held.writes and held.file.kind is :regular and held.file.is_deleted
  }
}

// It can't be taken for a standard stream, a scratch file, a lock or a log.
pub spec fn is_a_deleted_output(seen: Sighting, held: Descriptor) -> Bool {
  held.file.kind is :regular
    and held.file.is_deleted
    and held.writes
    and not (held.reads or held.is_locked or held.appends or held.file.purpose is :log)
    and every other in seen.open { other.file.id != held.file.id or other.number > 2 }
}

// Until a job has all of its named outputs open, any deleted file that it writes may be one of
// them, unless it's only its standard error.
pub spec fn named_output_may_be_deleted(seen: Sighting) -> Bool {
  opaque
  (any lookup in seen.lookups { is_an_unopened_output(seen, lookup) }) and any held in seen.open {
    held.writes
      and held.file.kind is :regular
      and held.file.is_deleted
      and not (held.number == 2 and is_own_standard_error(seen, held.file.id))
  }
}

spec fn is_an_unopened_output(seen: Sighting, lookup: Lookup) -> Bool {
  lookup.reference.use is :output and match lookup.file {
    some(file) => file.kind is :regular | :folder and (file.is_deleted or not writes(seen, file.id))
    none => true
  }
}

spec fn is_own_standard_error(seen: Sighting, id: FileId) -> Bool {
  any held in seen.open {
    held.number == 2 and not held.is_in_a_helper and held.file.id == id
  }
}

// Nothing else is a reason to set a copy aside.
pub spec fn writes_a_stray_file(seen: Sighting) -> Bool {
  writes_a_deleted_file(seen) or any held in seen.open { may_be_a_result(seen, held) }
}

spec fn leads_to(lookup: Lookup, id: FileId) -> Bool { lookup.file is some(file) and file.id == id }

// Linux gives starts in whole ticks, and a tie goes to the lower id.
pub spec fn started_before(a: Sighting, b: Sighting) -> Bool {
  a.leader.started < b.leader.started
    or (a.leader.started == b.leader.started and a.leader.pid < b.leader.pid)
}

pub spec fn runs_under_make(seen: Sighting) -> Bool {
  seen.programs_above.has("make") or seen.programs_above.has("gmake")
}

pub spec fn has_process(seen: Sighting, pid: Pid) -> Bool {
  seen.leader.pid == pid or any helper in seen.helpers { helper.pid == pid }
}

pub spec fn share_no_process(jobs: [Job]) -> Bool {
  every i, a in jobs {
    every j, b in jobs {
      every pid: Pid {
        if has_process(a.seen, pid) and has_process(b.seen, pid) { i == j }
      }
    }
  }
}
