// What each of a job's fields has to hold, given what was seen of it, for the claims in jobs.stet.
part of jobs

spec fn holds_the_command(seen: Sighting, work: Work) -> Bool {
  work.program == seen.invocation.program
    and work.executable == seen.executable.id
    and work.form == seen.invocation.form
    and work.environment == seen.environment
    and if rules.folder_counts(seen) { work.folder == seen.folder.id } else { work.folder is none }
}

spec fn lists_the_places(seen: Sighting, uses: [Use], places: [Place?]) -> Bool {
  opaque
  uses.size == seen.lookups.size
    and places.size == seen.lookups.size
    and every at, lookup in seen.lookups {
      uses[at] == lookup.reference.use
        and (places[at] == lookup.place or (places[at] is none and not rules.place_matters(lookup)))
    }
}

spec fn lists_the_results(seen: Sighting, writing: [Descriptor]) -> Bool {
  opaque
  (every held in seen.open {
    if rules.is_result(seen, held) { writing.has(held) }
  })
    and not (rules.writes_a_named_output(seen) and writing.is_empty())
    and every held in writing {
      seen.open.has(held)
        and held.writes
        and held.file.kind is :regular
        and not held.file.is_deleted
        and (rules.names_as_output(seen, held.file.id) or not rules.names_an_output(seen))
    }
}

spec fn lists_the_working_files(seen: Sighting, working: [Descriptor]) -> Bool {
  opaque
  (every held in seen.open {
    if rules.may_be_a_result(seen, held) { working.has(held) }
  })
    and every held in working {
      can_be_lost = rules.has_a_real_output(seen) and held.file.purpose is :temporary
      seen.open.has(held) and (rules.may_be_a_result(seen, held) or can_be_lost)
    }
}

// Only a job that writes a deleted file can have been given another's outputs.
spec fn lists_the_unnamed_outputs(seen: Sighting, outputs: [FileId]) -> Bool {
  opaque
  (rules.names_an_output(seen) or every held in seen.open {
    if rules.is_result(seen, held) { outputs.has(held.file.id) }
  }) and (rules.writes_a_deleted_file(seen) or every id in outputs { rules.writes(seen, id) })
}

spec fn lists_what_is_read(seen: Sighting, reads: [FileId]) -> Bool {
  opaque
  (every id: FileId {
    if rules.surely_reads(seen, id) { reads.has(id) }
  }) and every id in reads { rules.may_read(seen, id) }
}
