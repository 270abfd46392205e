// The terms in which the rules are claimed. They speak only of what was seen, and call none of the
// code that they judge.
import ./files { Descriptor, FileId }
import ./jobs { Lookup, Sighting }

// What has to be true of two jobs that are called duplicates.
pub spec fn are_alike(a: Sighting, b: Sighting) -> Bool {
  opaque
  reads_nothing_more(a, b)
    and reads_nothing_more(b, a)
    and a.invocation.form.unknown == b.invocation.form.unknown
}

spec fn reads_nothing_more(seen: Sighting, other: Sighting) -> Bool {
  every id: FileId {
    if surely_reads(seen, id) { may_read(other, id) }
  }
}

// It names the file as its script, as an input or inside a value, or it has it open to read.
pub spec fn surely_reads(seen: Sighting, id: FileId) -> Bool {
  names_to_read(seen, id)
    or any held in seen.open { held.file.id == id and is_open_to_read(seen, held) }
}

pub spec fn may_read(seen: Sighting, id: FileId) -> Bool {
  names_to_read(seen, id) or any held in seen.open { held.file.id == id and held.reads }
}

spec fn names_to_read(seen: Sighting, id: FileId) -> Bool {
  any lookup in seen.lookups {
    lookup.reference.use is :script | :input | :mention and leads_to(lookup, id)
  }
}

// A file that's open both ways may be an unnamed output, or a scratch file if it's deleted.
spec fn is_open_to_read(seen: Sighting, held: Descriptor) -> Bool {
  held.reads
    and held.file.kind is :regular | :folder | :device
    and held.number is not 1 | 2
    and not (held.is_locked and held.file.is_empty)
    and not names_as_output(seen, held.file.id)
    and (not held.writes or (names_an_output(seen) and not held.file.is_deleted))
}

spec fn names_an_output(seen: Sighting) -> Bool {
  any lookup in seen.lookups { lookup.reference.use is :output }
}

spec fn names_as_output(seen: Sighting, id: FileId) -> Bool {
  any lookup in seen.lookups { lookup.reference.use is :output and leads_to(lookup, id) }
}

spec fn leads_to(lookup: Lookup, id: FileId) -> Bool { lookup.file is some(file) and file.id == id }
