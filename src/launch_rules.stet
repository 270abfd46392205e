// The terms in which the rules for --before are claimed. Like those in rules.stet, they speak only
// of what was seen, and call none of the code that they judge.
import ./files { Descriptor, FileId }
import ./launches { Launch }
import ./lookups { Lookup, Place }
import ./rules
import ./sightings { Sighting }

// The job's arguments lead where the command's do, whatever executable and script it runs.
pub spec fn runs_the_same_on_the_same_files(launch: Launch, seen: Sighting) -> Bool {
  asked = arguments_of(launch.lookups)
  running = arguments_of(seen.lookups)
  has_the_same_command(launch, seen)
    and asked.size == running.size
    and every at, one in asked { leads_alike(one, running[at]) }
}

pub spec fn may_hide_the_command(launch: Launch, seen: Sighting) -> Bool {
  seen.invocation.program == launch.invocation.program and rules.hides_its_arguments(seen)
}

// Whether an absent name inside a value is compared depends on how it and its neighbors are
// spelled.
pub spec fn leads_alike(asked: Lookup, running: Lookup) -> Bool {
  is_one_file = asked.place == running.place and asked.file?.kind == running.file?.kind
  is_followed = asked.place is not none and asked.stream is none
  asked.reference.use == running.reference.use
    and (is_one_file or asked.stream is not none)
    and (is_followed or asked.reference.path == running.reference.path)
    and (asked.reference.use is not :mention
      or (asked.reference == running.reference and (asked.file is none) == (running.file is none)))
}

pub spec fn arguments_of(lookups: [Lookup]) -> [Lookup] {
  if lookups.size > 0 and lookups[0].reference.use is :script { lookups[1..] } else { lookups }
}

spec fn script_of(lookups: [Lookup]) -> Place? {
  if lookups.size > 0 and lookups[0].reference.use is :script { lookups[0].place } else { none }
}

pub spec fn has_the_same_command(launch: Launch, seen: Sighting) -> Bool {
  seen.invocation.program == launch.invocation.program
    and seen.invocation.form == launch.invocation.form
    and seen.environment == launch.environment
    and (seen.folder.id == launch.folder.id or not rules.folder_counts(seen))
}

// Each of the command's arguments that could be followed leads where the job's does.
pub spec fn has_the_same_files(launch: Launch, seen: Sighting) -> Bool {
  asked = arguments_of(launch.lookups)
  running = arguments_of(seen.lookups)
  asked.size == running.size and every at, one in asked { is_the_same_file(one, running[at]) }
}

pub spec fn is_the_same_file(asked: Lookup, running: Lookup) -> Bool {
  asked.reference.use == running.reference.use
    and (asked.place == running.place
      or asked.place is none
      or asked.stream is not none
      or not rules.place_matters(asked))
}

// With the same command and files, this is what `Already running` means.
pub spec fn leaves_no_doubt(launch: Launch, seen: Sighting) -> Bool {
  not rules.is_unreliable(seen)
    and seen.executable.id == launch.executable.id
    and script_of(seen.lookups) == script_of(launch.lookups)
    and (every lookup in launch.lookups { lookup.stream is none })
    and reads_only_what_is_named(launch, seen)
    and has_only_named_results(launch, seen)
    and not rules.named_output_may_be_deleted(seen)
    and not any held in seen.open { rules.is_a_deleted_output(seen, held) }
}

pub spec fn reads_only_what_is_named(launch: Launch, seen: Sighting) -> Bool {
  every id: FileId {
    if rules.surely_reads(seen, id) { names(launch, id) }
  }
}

pub spec fn has_only_named_results(launch: Launch, seen: Sighting) -> Bool {
  every held in seen.open {
    if rules.is_result(seen, held) or rules.may_be_a_result(seen, held) {
      names(launch, held.file.id)
    }
  }
}

spec fn names(launch: Launch, id: FileId) -> Bool {
  any lookup in launch.lookups { lookup.file?.id == id }
}

// The command names an output that the job aims at or reads.
pub spec fn would_overwrite(launch: Launch, seen: Sighting) -> Bool {
  any lookup in launch.lookups {
    lookup.reference.use is :output
      and can_be_spoiled(lookup)
      and lookup.place is some(place)
      and (rules.surely_aims_at(seen, place) or reads(seen, place))
  }
}

// The command reads something that the job aims at.
pub spec fn would_read_too_soon(launch: Launch, seen: Sighting) -> Bool {
  any lookup in launch.lookups {
    is_an_input(lookup)
      and can_be_spoiled(lookup)
      and lookup.place is some(place)
      and rules.surely_aims_at(seen, place)
  }
}

// Both run one program on a common described input, and neither names an output.
pub spec fn may_share_an_output(launch: Launch, seen: Sighting) -> Bool {
  launch.invocation.program == seen.invocation.program
    and not rules.names_an_output(seen)
    and (every lookup in launch.lookups { lookup.reference.use is not :output })
    and any one in launch.lookups {
      one.reference.use is :input
        and can_be_spoiled(one)
        and one.place is not none
        and any other in seen.lookups { other.reference.use is :input and other.place == one.place }
    }
}

pub spec fn can_be_spoiled(lookup: Lookup) -> Bool {
  lookup.file?.kind != :null and lookup.file?.kind != :terminal
}

pub spec fn is_an_input(lookup: Lookup) -> Bool {
  may_be_a_file =
    lookup.file is not none or lookup.reference.path.has('.') or lookup.reference.path.has('/')
  lookup.reference.use is :script | :input or (lookup.reference.use is :mention and may_be_a_file)
}

pub spec fn reads(seen: Sighting, place: Place) -> Bool {
  (any lookup in seen.lookups { is_an_input(lookup) and lookup.place == place })
    or any held in seen.open {
      held.reads and place == :existing(held.file.id) and not is_a_shared_folder(seen, held)
    }
}

spec fn is_a_shared_folder(seen: Sighting, held: Descriptor) -> Bool {
  held.file.kind is :folder and any lookup in seen.lookups {
    lookup.reference.use is :folder and lookup.file?.id == held.file.id
  }
}

// While such a job runs, it's never clear to launch.
pub spec fn is_in_the_way(launch: Launch, seen: Sighting) -> Bool {
  runs_the_same_on_the_same_files(launch, seen)
    or may_hide_the_command(launch, seen)
    or would_overwrite(launch, seen)
    or would_read_too_soon(launch, seen)
    or may_share_an_output(launch, seen)
}
