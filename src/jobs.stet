// Turns what was seen of a job into its work, which is the part that's compared.
part job_terms

import ./arguments { Form }
import ./deletions { Deletions }
import ./doubts { Doubt, Risk }
import ./files { Descriptor, File, FileId }
import ./invocations { Use }
import ./lookups { Place, compared_places }
import ./processes { Pid, Process }
import ./rules
import ./sightings { Sighting, Target, lists_the_targets }

pub data Work {
  program: Text,
  executable: FileId,
  form: Form,
  uses: List<Use>,       // one for each reference
  places: List<Place?>,  // likewise
  folder: FileId?,       // none if the working folder makes no difference
  environment: List<Text?>,
  reads: List<FileId>,
  unnamed_outputs: List<FileId>,
  read_back: List<FileId>,  // the unnamed outputs that are open for reading too
}

pub type Job {
  pub readonly seen: Sighting,
  pub readonly work: Work,
  pub readonly doubt: Doubt?,
  pub readonly writing: List<Descriptor>,  // its open outputs, if they're files that still exist
  pub readonly working: List<Descriptor>,  // its possible results and its temporary files
  pub readonly targets: List<Target>,
  pub readonly deletions: Deletions,
}
  // These hold of every job, whether or not its lost outputs have been settled.
  claim lists_what_is_read(@seen, @work.reads)
  claim @doubt is not none or not rules.is_unreliable(@seen)
  claim holds_the_command(@seen, @work)
  claim lists_the_places(@seen, @work.uses, @work.places)
  claim lists_the_results(@seen, @writing)
  claim lists_the_working_files(@seen, @working)
  claim lists_the_unnamed_outputs(@seen, @work.unnamed_outputs)
  claim lists_the_targets(@seen, @targets)
  claim @deletions.are_true_of(@seen)

pub fn Job.new(take seen: Sighting) -> Job {
  claim result.seen == old seen
  claim every id: FileId {
    if rules.surely_reads(old seen, id) { result.work.reads.has(id) }
  }

  claim every id in result.work.reads { rules.may_read(old seen, id) }
  claim if rules.is_beyond_doubt(old seen) { result.doubt is none }

  work = Work {
    program: seen.invocation.program,
    executable: seen.executable.id,
    form: seen.invocation.form,
    uses: seen.lookups.map(lookup => lookup.reference.use),
    places: compared_places(seen.lookups),
    folder: if seen.depends_on_folder() { seen.folder.id } else { none },
    environment: seen.environment,
    reads: id_set(seen.inputs()),
    unnamed_outputs: id_set(seen.unnamed_outputs().map(descriptor => descriptor.file)),
    read_back: id_set(seen.read_back()),
  }

  doubt = doubts.about(seen)
  writing = seen.results().filter(descriptor => descriptor.is_of_a_lasting_file())
  working = seen.working_files()
  targets = seen.targets()
  deleted = Deletions.of(seen)
  Job { seen, work, doubt, writing, working, targets, deletions: deleted }
}

// Returns the job as if it were writing the unnamed outputs of one that has replaced its own.
pub fn Job.with_outputs_of(self, later: Job) -> Job {
  proved require rules.writes_a_deleted_file(@seen)
  proved require every id in @work.unnamed_outputs {
    later.work.unnamed_outputs.has(id) or rules.was_seen_deleted(@seen, id)
  }

  work = Work {
    ..@work,
    unnamed_outputs: later.work.unnamed_outputs,
    read_back: later.work.read_back,
  }

  Job { ..self, work }
}

pub fn Job.set_aside(edit self, take risk: Risk) { @doubt = :set_aside(risk) }

pub fn Job.pid(self) -> Pid { @seen.leader.pid }

// Each comes before its children.
pub fn Job.processes(self) -> List<Process> { [@seen.leader] + @seen.helpers }

pub fn Job.is_under_make(self) -> Bool {
  @seen.programs_above.any(program => program is "make" | "gmake")
}

// Linux gives starts in whole ticks, so the lower id counts as the earlier in a tie.
pub fn Job.start_order(self) -> (Duration, Int) { (@seen.leader.started, @pid()) }

pub fn Job.started_after(self, other: Job) -> Bool {
  claim result == rules.started_before(other.seen, @seen)

  @start_order() > other.start_order()
}

// A job's start is rounded up and a file's time is rounded down, each by as much as 10 ms.
const rounding = 20ms

pub fn Job.may_have_changed(self, file: File) -> Bool { file.changed >= @seen.started - rounding }

// Returns the working files that mustn't be lost. A temporary one may be, if the job has a real
// output.
pub fn Job.possible_results(self) -> List<Descriptor> {
  claim every held in @seen.open {
    if rules.may_be_a_result(@seen, held) { result.has(held) }
  }

  claim every held in result { @seen.open.has(held) and rules.may_be_a_result(@seen, held) }

  has_a_real_output = @seen.has_a_real_output()
  @working.filter(held => not (has_a_real_output and held.file.purpose is :temporary))
}

pub fn Work.all_read(self) -> Set<FileId> { Set.of(@reads + @read_back) }

pub fn are_duplicates(a: Job, b: Job) -> Bool {
  claim if result { rules.are_alike(a.seen, b.seen) }
  claim if result and not rules.writes_a_deleted_file(b.seen) { rules.takes_over(b.seen, a.seen) }

  a.doubt is none and b.doubt is none and a.work == b.work
}

// Two launches that differ only in their processes and their start are duplicates.
pub proof fn same_launches_match(a: Sighting, b: Sighting) {
  require b == Sighting {
    ..a,
    leader: b.leader,
    helpers: b.helpers,
    wrappers: b.wrappers,
    programs_above: b.programs_above,
    started: b.started,
  }

  require rules.is_beyond_doubt(a), rules.is_beyond_doubt(b)

  claim are_duplicates(Job.new(a), Job.new(b))
}

// Duplicates have the same unknown words, in the same order.
pub proof fn unknown_words_match(a: Sighting, b: Sighting) {
  claim if are_duplicates(Job.new(a), Job.new(b)) {
    a.invocation.form.unknown == b.invocation.form.unknown
  }
}

// If one job reads a file that the other neither names to read nor has open to read, they aren't
// duplicates.
pub proof fn different_files_differ(a: Sighting, b: Sighting, id: FileId) {
  require rules.surely_reads(a, id), not rules.may_read(b, id)

  claim not are_duplicates(Job.new(a), Job.new(b))
  claim not are_duplicates(Job.new(b), Job.new(a))
}

fn id_set(files: [File]) -> List<FileId> {
  claim every file in files { result.has(file.id) }
  claim every id in result {
    any file in files { file.id == id }
  }

  var ids = files.map(file => file.id).sorted()
  ids.dedup()
  ids
}
