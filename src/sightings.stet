// What was seen of a job: its processes, its command, and the files that it names or has open.
part file_roles

import ./commands { file_name }
import ./files { Descriptor, File, FileId }
import ./invocations { Invocation }
import ./lookups { Lookup, Place }
import ./processes { Process }
import ./rules

pub data Sighting {
  leader: Process,
  helpers: List<Process> = [],
  wrappers: List<Process> = [],
  programs_above: List<Text> = [],  // those of the leader's parent and all earlier ancestors
  started: Moment,
  is_forked_copy: Bool = false,
  invocation: Invocation,
  executable: File,
  folder: File,
  environment: List<Text?> = [],  // a value for each of the invocation's variables
  lookups: List<Lookup> = [],
  open: List<Descriptor> = [],
}

// A program that sets its own name writes over its command line, and may leave blanks after it.
pub fn Sighting.hides_its_arguments(self) -> Bool {
  claim result == rules.hides_its_arguments(self)

  match @leader.words {
    [name] => file_name(name) != file_name(@executable.name else return true)
    words => words.find_last_where(word => not word.is_blank()) is none | some(0)
  }
}

// A job that is given no input has to find one, and is taken to look in its working folder.
pub fn Sighting.depends_on_folder(self) -> Bool {
  has_input = @lookups.any(lookup => lookup.reference.use is :input)
    or @open.any(descriptor => descriptor.number == 0 and descriptor.file.kind is :regular)
  @invocation.uses_working_folder or not has_input
}

pub fn Sighting.is_writing_to(self, id: FileId) -> Bool {
  @open.any(descriptor => descriptor.writes and descriptor.file.id == id)
}
