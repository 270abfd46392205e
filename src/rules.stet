// The terms in which the rules are claimed. They speak only of what was seen, and call none of the
// code that they judge.
import ./files { FileId }
import ./jobs { Lookup, Sighting }

// What has to be true of two jobs that are called duplicates.
pub spec fn are_alike(a: Sighting, b: Sighting) -> Bool {
  opaque
  reads_nothing_more(a, b)
    and reads_nothing_more(b, a)
    and a.invocation.form.unknown == b.invocation.form.unknown
}

spec fn reads_nothing_more(seen: Sighting, other: Sighting) -> Bool {
  every id: FileId {
    if surely_reads(seen, id) { touches(other, id) }
  }
}

// It names the file as an input, or has it open just to read, as neither an output nor a lock.
pub spec fn surely_reads(seen: Sighting, id: FileId) -> Bool {
  is_input = any lookup in seen.lookups { lookup.reference.use is :input and leads_to(lookup, id) }
  is_output = any lookup in seen.lookups {
    lookup.reference.use is :output and leads_to(lookup, id)
  }

  is_open = any descriptor in seen.open {
    descriptor.file.id == id
      and descriptor.file.kind is :regular
      and descriptor.reads
      and not descriptor.writes
      and descriptor.number is not 1 | 2
      and not (descriptor.is_locked and descriptor.file.is_empty)
  }

  is_input or (is_open and not is_output)
}

pub spec fn touches(seen: Sighting, id: FileId) -> Bool {
  (any lookup in seen.lookups { leads_to(lookup, id) })
    or (any descriptor in seen.open { descriptor.file.id == id })
}

spec fn leads_to(lookup: Lookup, id: FileId) -> Bool { lookup.file is some(file) and file.id == id }
