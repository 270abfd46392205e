// Decides whether a job is doing what a command would do if it were launched.
import ./deletions { Loss }
import ./doubts { Doubt }
import ./files { File, FileId }
import ./jobs { Job }
import ./launch_rules
import ./launches { Launch }
import ./lookups { Lookup, explained_fragments }

// Why a job that looks like the command may not be doing its work.
pub type Shortfall =
  | doubt(Doubt)
  | other_code(running: Text, asked: Text)  // the executables or the scripts
  | deleted_output(Loss)
  | unnamed_result(path: Text)
  | unnamed_input(path: Text)
  | stream(path: Text)

// The executables and the scripts may still differ.
pub fn looks_the_same(launch: Launch, job: Job) -> Bool {
  claim if launch_rules.runs_the_same_on_the_same_files(launch, job.seen) { result }
  claim if result { launch_rules.has_the_same_command(launch, job.seen) }
  claim if result { launch_rules.has_the_same_files(launch, job.seen) }

  job.work.program == launch.invocation.program
    and job.work.form == launch.invocation.form
    and job.work.environment == launch.environment
    and (job.work.folder is none or job.work.folder == launch.folder.id)
    and name_the_same_files(arguments_in(launch.lookups), arguments_in(job.seen.lookups))
}

// A script's lookup comes before those of its arguments.
fn script_in(lookups: [Lookup]) -> read Lookup? {
  first = try lookups.first()
  if first.reference.use is :script { first } else { none }
}

fn arguments_in(lookups: [Lookup]) -> [Lookup] {
  if script_in(lookups) is none { lookups } else { lookups[1..] }
}

fn name_the_same_files(asked: [Lookup], running: [Lookup]) -> Bool {
  claim if asked.size == running.size
      and (every at, one in asked { launch_rules.leads_alike(one, running[at]) }) {
    result
  }

  claim if result {
    asked.size == running.size
      and every at, one in asked { launch_rules.is_the_same_file(one, running[at]) }
  }

  if asked.size != running.size { return false }
  asked_fragments = explained_fragments(asked)
  running_fragments = explained_fragments(running)

  for at, lookup in asked {
    other = running[at]
    is_same_word = lookup.reference.path == other.reference.path
    is_same_file = if lookup.stream is none {
      lookup.compared_place(asked_fragments) == other.compared_place(running_fragments)
        and (lookup.place is not none or is_same_word)
    } else {
      is_same_word or lookup.stream == other.stream
    }

    if lookup.reference.use != other.reference.use or not is_same_file { return false }
  }

  true
}

// Returns none if a job that looks the same is surely doing the command's work.
pub fn shortfall(launch: Launch, job: Job) -> Shortfall? {
  claim if result is none { launch_rules.leaves_no_doubt(launch, job.seen) }

  if job.doubt is some(doubt) { return :doubt(doubt) }
  other_code(launch, job)
    else deleted_output(job)
    else unnamed_result(launch, job)
    else unnamed_input(launch, job)
    else unseen_stream(launch)
}

fn other_code(launch: Launch, job: Job) -> Shortfall? {
  running = job.seen.executable.name else "a deleted file"
  asked = launch.executable.name else "another file"
  if job.seen.executable.id != launch.executable.id { return :other_code(running, asked) }
  running_script = script_in(job.seen.lookups)
  asked_script = script_in(launch.lookups)
  if running_script?.place == asked_script?.place { return none }
  :other_code(running_script?.name else running, asked_script?.name else asked)
}

fn deleted_output(job: Job) -> Shortfall? {
  :deleted_output(try job.deletions.loss_before_a_launch())
}

fn unnamed_result(launch: Launch, job: Job) -> Shortfall? {
  file = try first_unnamed(launch, (job.writing + job.possible_results()).map(held => held.file))
  :unnamed_result(file.name else "another file")
}

fn unnamed_input(launch: Launch, job: Job) -> Shortfall? {
  file = try first_unnamed(launch, job.seen.files_read())
  :unnamed_input(file.name else "a pipe or a deleted file")
}

fn first_unnamed(launch: Launch, files: [File]) -> File? {
  named: Set<FileId> = Set.of(launch.lookups.filter_map(lookup => lookup.file?.id))
  files.first_where(file => not named.has(file.id))
}

fn unseen_stream(launch: Launch) -> Shortfall? {
  :stream((try launch.lookups.first_where(lookup => lookup.stream is not none)).name)
}
