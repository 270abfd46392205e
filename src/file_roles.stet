// Which of a job's files are its inputs, its results and its targets.
part of sightings

pub fn Sighting.files_read(self) -> List<File> {
  claim every id: FileId {
    if rules.surely_reads(self, id) {
      any file in result { file.id == id }
    }
  }

  claim every file in result { rules.may_read(self, file.id) }
  claim has_each_look(self, result)

  @inputs() + @read_back()
}

// The named files count whether they're open or not, so copies at different stages still match.
pub fn Sighting.inputs(self) -> List<File> {
  claim every id: FileId {
    if rules.surely_reads(self, id) {
      any file in result { file.id == id }
    }
  }

  claim every file in result { rules.may_read(self, file.id) }
  claim has_each_look(self, result)

  named = @lookups.filter(lookup => lookup.reference.use is :script | :input | :mention)
  opened = @open.filter(descriptor => {
    is_read_back = descriptor.is_output(@open) and not @names_outputs()
    descriptor.is_input(@open) and not @is_named_output(descriptor.file.id) and not is_read_back
  })

  named.filter_map(lookup => lookup.file) + opened.map(descriptor => descriptor.file)
}

pub fn Sighting.read_back(self) -> List<File> {
  @unnamed_outputs().filter(output => output.is_input(@open)).map(output => output.file)
}

// A file may have changed between two looks at it, so each look counts, and not just each file.
spec fn has_each_look(seen: Sighting, files: [File]) -> Bool {
  (every lookup in seen.lookups {
    if lookup.reference.use is :script | :input | :mention and lookup.file is some(file) {
      files.has(file)
    }
  })
    and (every held in seen.open {
      if rules.is_open_to_read(seen, held) or rules.is_fed_by_a_pipe(seen, held) {
        files.has(held.file)
      }
    })
    and every file in files {
      (any lookup in seen.lookups {
        lookup.reference.use is :script | :input | :mention and lookup.file == file
      }) or any held in seen.open { held.reads and held.file == file }
    }
}

pub fn Sighting.names_outputs(self) -> Bool {
  @lookups.any(lookup => lookup.reference.use is :output)
}

pub fn Sighting.is_named_output(self, id: FileId) -> Bool {
  @lookups.any(lookup => lookup.reference.use is :output and lookup.file?.id == id)
}

fn Sighting.open_outputs(self) -> List<Descriptor> {
  @open.filter(descriptor => descriptor.is_output(@open))
}

pub fn Sighting.unnamed_outputs(self) -> List<Descriptor> {
  if @names_outputs() { [] } else { @open_outputs() }
}

// Returns the open outputs that the job was started for, without its logs and working files.
pub fn Sighting.results(self) -> List<Descriptor> {
  if not @names_outputs() { return @open_outputs() }
  @open.filter(descriptor => descriptor.writes and @is_named_output(descriptor.file.id))
}

// A first pass or a measurement has none, and is run for a file that looks like a log.
pub fn Sighting.has_a_real_output(self) -> Bool {
  claim result == rules.has_a_real_output(self)

  not @unnamed_outputs().is_empty() or @lookups.any(lookup => {
    lookup.reference.use is :output and lookup.file?.kind is not some(:null | :terminal)
  })
}

// Returns the existing files that it writes beside its outputs. Its logs are among them only if it
// has no real output.
pub fn Sighting.working_files(self) -> List<Descriptor> {
  if not @has_a_real_output() {
    return @open.filter(held => held.writes and held.is_of_a_lasting_file() and not held.is_lock())
  }

  if not @names_outputs() { return [] }
  @open_outputs().filter(held => {
    held.is_of_a_lasting_file()
      and not @is_named_output(held.file.id)
      and not held.may_be_a_log(@open)
  })
}

// A file or folder that a job writes or is going to, so that no other job should.
pub data Target { place: Place, name: Text }

// Jobs can safely share a log, a terminal or /dev/null, so those aren't targets.
pub fn Sighting.targets(self) -> List<Target> {
  claim lists_the_targets(self, result)

  named = @lookups.filter_map(lookup => {
    if lookup.reference.use is not :output { return none }
    if lookup.file is some(file) {
      if file.kind is not :regular | :folder and not file.is_named_pipe_or_device() { return none }
    }

    Target { place: try lookup.place, name: lookup.name }
  })

  outputs = @open_outputs().filter(held => not (@names_outputs() and held.may_be_a_log(@open)))
  written = if @has_a_real_output() {
    outputs.filter(held => held.is_of_a_lasting_file())
  } else {
    @working_files().filter(held => not held.can_be_shared(@open))
  }

  // Any other device that a job has open may be one to share, such as a graphics card.
  printed_to = outputs.filter(held => held.number == 1 and held.file.is_named_pipe_or_device())
  opened = (written + printed_to).map(held => {
    Target { place: :existing(held.file.id), name: held.file.name else "an open file" }
  })

  named + opened
}

pub spec fn lists_the_targets(seen: Sighting, targets: [Target]) -> Bool {
  opaque
  every place: Place {
    if rules.surely_aims_at(seen, place) {
      any target in targets { target.place == place }
    }
  }
}
