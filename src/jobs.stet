// Turns what was seen of a job into its work, which is the part that's compared.
part job_terms

import ./arguments { Form }
import ./commands { file_name }
import ./deletions { Deletions }
import ./doubts { Doubt, Risk }
import ./files { Descriptor, File, FileId }
import ./invocations { Invocation, Reference, Use }
import ./lookups { Lookup, Place, compared_places }
import ./processes { Pid, Process }
import ./rules

pub data Sighting {
  leader: Process,
  helpers: List<Process> = [],
  wrappers: List<Process> = [],
  programs_above: List<Text> = [],  // those of the leader's parent and all earlier ancestors
  started: Moment,
  is_forked_copy: Bool = false,
  invocation: Invocation,
  executable: File,
  folder: File,
  environment: List<Text?> = [],  // a value for each of the invocation's variables
  lookups: List<Lookup> = [],
  open: List<Descriptor> = [],
}

pub data Work {
  program: Text,
  executable: FileId,
  form: Form,
  uses: List<Use>,       // one for each reference
  places: List<Place?>,  // likewise
  folder: FileId?,       // none if the working folder makes no difference
  environment: List<Text?>,
  reads: List<FileId>,
  unnamed_outputs: List<FileId>,
  read_back: List<FileId>,  // the unnamed outputs that are open for reading too
}

pub type Job {
  pub readonly seen: Sighting,
  pub readonly work: Work,
  pub readonly doubt: Doubt?,
  pub readonly writing: List<Descriptor>,  // its open outputs, if they're files that still exist
  pub readonly working: List<Descriptor>,  // its other open files that may hold a result
  pub readonly targets: List<Target>,
  pub readonly deletions: Deletions,
}
  // These hold of every job, whether or not its lost outputs have been settled.
  claim lists_what_is_read(@seen, @work.reads)
  claim @doubt is not none or not rules.is_unreliable(@seen)
  claim holds_the_command(@seen, @work)
  claim lists_the_places(@seen, @work.uses, @work.places)
  claim lists_the_results(@seen, @writing)
  claim lists_the_working_files(@seen, @working)
  claim lists_the_unnamed_outputs(@seen, @work.unnamed_outputs)
  claim lists_the_targets(@seen, @targets)
  claim @deletions.are_true_of(@seen)

// A file or folder that a job writes or is going to, so that no other job should.
pub data Target { place: Place, name: Text }

pub fn Job.new(take seen: Sighting) -> Job {
  claim result.seen == old seen
  claim every id: FileId {
    if rules.surely_reads(old seen, id) { result.work.reads.has(id) }
  }

  claim every id in result.work.reads { rules.may_read(old seen, id) }
  claim if rules.is_beyond_doubt(old seen) { result.doubt is none }

  work = Work {
    program: seen.invocation.program,
    executable: seen.executable.id,
    form: seen.invocation.form,
    uses: seen.lookups.map(lookup => lookup.reference.use),
    places: compared_places(seen.lookups),
    folder: if seen.depends_on_folder() { seen.folder.id } else { none },
    environment: seen.environment,
    reads: id_set(seen.inputs()),
    unnamed_outputs: id_set(seen.unnamed_outputs().map(descriptor => descriptor.file)),
    read_back: id_set(seen.read_back()),
  }

  doubt = doubts.about(seen)
  writing = seen.results().filter(descriptor => descriptor.is_of_a_lasting_file())
  working = seen.working_files()
  targets = seen.targets()
  deleted = Deletions.of(seen)
  Job { seen, work, doubt, writing, working, targets, deletions: deleted }
}

// Returns the job as if it were writing the unnamed outputs of one that has replaced its own.
pub fn Job.with_outputs_of(self, later: Job) -> Job {
  proved require rules.writes_a_deleted_file(@seen)
  proved require every id in @work.unnamed_outputs {
    later.work.unnamed_outputs.has(id) or rules.was_seen_deleted(@seen, id)
  }

  work = Work {
    ..@work,
    unnamed_outputs: later.work.unnamed_outputs,
    read_back: later.work.read_back,
  }

  Job { ..self, work }
}

pub fn Job.set_aside(edit self, take risk: Risk) { @doubt = :set_aside(risk) }

pub fn Job.pid(self) -> Pid { @seen.leader.pid }

// Each comes before its children.
pub fn Job.processes(self) -> List<Process> { [@seen.leader] + @seen.helpers }

pub fn Job.is_under_make(self) -> Bool {
  @seen.programs_above.any(program => program is "make" | "gmake")
}

// It's greater for the job that started first.
pub fn Job.seniority(self) -> (Duration, Int) { (-@seen.leader.started, -@pid()) }

// A job's start is rounded up and a file's time is rounded down, each by as much as 10 ms.
const rounding = 20ms

pub fn Job.may_have_changed(self, file: File) -> Bool { file.changed >= @seen.started - rounding }

pub fn Job.cpu_time(self) -> Duration {
  var total = @seen.leader.cpu_time
  for helper in @seen.helpers { total += helper.cpu_time }
  total
}

// Returns how far it has got in its open files, with each file counted once.
pub fn Job.bytes_done(self) -> i128 {
  inputs = @seen.open.filter(descriptor => {
    descriptor.file.kind is :regular and descriptor.is_input(@seen.open)
  })

  var offsets = Map<FileId, Int>()
  for descriptor in inputs + @writing {
    edit furthest = offsets.get_or_insert(descriptor.file.id, 0)
    furthest = max(furthest, descriptor.offset)
  }

  offsets.values().sum(offset => i128(offset))
}

pub fn Work.all_read(self) -> Set<FileId> { Set.of(@reads + @read_back) }

pub fn are_duplicates(a: Job, b: Job) -> Bool {
  claim if result { rules.are_alike(a.seen, b.seen) }
  claim if result and not rules.writes_a_deleted_file(b.seen) { rules.takes_over(b.seen, a.seen) }

  a.doubt is none and b.doubt is none and a.work == b.work
}

// Two launches that differ only in their processes and their start are duplicates.
pub proof fn same_launches_match(a: Sighting, b: Sighting) {
  require b == Sighting {
    ..a,
    leader: b.leader,
    helpers: b.helpers,
    wrappers: b.wrappers,
    programs_above: b.programs_above,
    started: b.started,
  }

  require rules.is_beyond_doubt(a), rules.is_beyond_doubt(b)

  claim are_duplicates(Job.new(a), Job.new(b))
}

// Duplicates have the same unknown words, in the same order.
pub proof fn unknown_words_match(a: Sighting, b: Sighting) {
  claim if are_duplicates(Job.new(a), Job.new(b)) {
    a.invocation.form.unknown == b.invocation.form.unknown
  }
}

// If one job reads a file that the other neither names to read nor has open to read, they aren't
// duplicates.
pub proof fn different_files_differ(a: Sighting, b: Sighting, id: FileId) {
  require rules.surely_reads(a, id), not rules.may_read(b, id)

  claim not are_duplicates(Job.new(a), Job.new(b))
  claim not are_duplicates(Job.new(b), Job.new(a))
}

fn id_set(files: [File]) -> List<FileId> {
  claim every file in files { result.has(file.id) }
  claim every id in result {
    any file in files { file.id == id }
  }

  var ids = files.map(file => file.id).sorted()
  ids.dedup()
  ids
}

pub fn Sighting.names_outputs(self) -> Bool {
  @lookups.any(lookup => lookup.reference.use is :output)
}

pub fn Sighting.is_named_output(self, id: FileId) -> Bool {
  @lookups.any(lookup => lookup.reference.use is :output and lookup.file?.id == id)
}

fn Sighting.open_outputs(self) -> List<Descriptor> {
  @open.filter(descriptor => descriptor.is_output(@open))
}

pub fn Sighting.unnamed_outputs(self) -> List<Descriptor> {
  if @names_outputs() { [] } else { @open_outputs() }
}

// Returns the open outputs that the job was started for, without its logs and working files.
pub fn Sighting.results(self) -> List<Descriptor> {
  if not @names_outputs() { return @open_outputs() }
  @open.filter(descriptor => descriptor.writes and @is_named_output(descriptor.file.id))
}

// A first pass or a measurement has none, and is run for a file that looks like a log.
pub fn Sighting.has_a_real_output(self) -> Bool {
  claim result == rules.has_a_real_output(self)

  not @unnamed_outputs().is_empty() or @lookups.any(lookup => {
    lookup.reference.use is :output and lookup.file?.kind is not some(:null | :terminal)
  })
}

// Returns the existing files that it writes beside its outputs. Its logs are among them only if it
// has no real output.
fn Sighting.working_files(self) -> List<Descriptor> {
  if not @has_a_real_output() {
    return @open.filter(held => held.writes and held.is_of_a_lasting_file() and not held.is_lock())
  }

  if not @names_outputs() { return [] }
  @open_outputs().filter(held => {
    held.is_of_a_lasting_file()
      and not @is_named_output(held.file.id)
      and not held.may_be_a_log(@open)
  })
}

// Jobs can safely share a log, a terminal or /dev/null, so those aren't targets.
fn Sighting.targets(self) -> List<Target> {
  claim lists_the_targets(self, result)

  named = @lookups.filter_map(lookup => {
    if lookup.reference.use is not :output { return none }
    if lookup.file is some(file) {
      if file.kind is not :regular | :folder and not file.is_named_pipe_or_device() { return none }
    }

    Target { place: try lookup.place, name: lookup.name }
  })

  outputs = @open_outputs().filter(held => not (@names_outputs() and held.may_be_a_log(@open)))
  written = if @has_a_real_output() {
    outputs.filter(held => held.is_of_a_lasting_file())
  } else {
    @working_files().filter(held => not held.can_be_shared(@open))
  }

  // Any other device that a job has open may be one to share, such as a graphics card.
  printed_to = outputs.filter(held => held.number == 1 and held.file.is_named_pipe_or_device())
  opened = (written + printed_to).map(held => {
    Target { place: :existing(held.file.id), name: held.file.name else "an open file" }
  })

  named + opened
}

// A job that is given no input has to find one, and is taken to look in its working folder.
fn Sighting.depends_on_folder(self) -> Bool {
  has_input = @lookups.any(lookup => lookup.reference.use is :input)
    or @open.any(descriptor => descriptor.number == 0 and descriptor.file.kind is :regular)
  @invocation.uses_working_folder or not has_input
}

pub fn Sighting.files_read(self) -> List<File> {
  claim every id: FileId {
    if rules.surely_reads(self, id) {
      any file in result { file.id == id }
    }
  }

  claim every file in result { rules.may_read(self, file.id) }
  claim has_each_look(self, result)

  @inputs() + @read_back()
}

fn Sighting.read_back(self) -> List<File> {
  @unnamed_outputs().filter(output => output.is_input(@open)).map(output => output.file)
}

// The named files count whether they're open or not, so copies at different stages still match.
fn Sighting.inputs(self) -> List<File> {
  claim every id: FileId {
    if rules.surely_reads(self, id) {
      any file in result { file.id == id }
    }
  }

  claim every file in result { rules.may_read(self, file.id) }
  claim has_each_look(self, result)

  named = @lookups.filter(lookup => lookup.reference.use is :script | :input | :mention)
  opened = @open.filter(descriptor => {
    is_read_back = descriptor.is_output(@open) and not @names_outputs()
    descriptor.is_input(@open) and not @is_named_output(descriptor.file.id) and not is_read_back
  })

  named.filter_map(lookup => lookup.file) + opened.map(descriptor => descriptor.file)
}

// A program that sets its own name writes over its command line, and may leave blanks after it.
pub fn Sighting.hides_its_arguments(self) -> Bool {
  claim result == rules.hides_its_arguments(self)

  match @leader.words {
    [name] => file_name(name) != file_name(@executable.name else return true)
    words => words.find_last_where(word => not word.is_blank()) is none | some(0)
  }
}

pub fn Sighting.is_writing_to(self, id: FileId) -> Bool {
  @open.any(descriptor => descriptor.writes and descriptor.file.id == id)
}
