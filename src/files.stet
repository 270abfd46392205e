// Files as the kernel knows them, and which of a job's open files are part of its work.

// The same under every name, link and mount that leads to the file.
pub data FileId { device: Int, inode: Int }

pub FileId is Ordered

pub type Kind =
  | regular
  | folder
  | pipe
  | socket
  | terminal
  | device
  | null         // /dev/null
  | bookkeeping  // what's in /proc and /sys, and the kernel's timers and counters

// What a file's name says that it's for.
pub type Purpose = unknown | temporary | log

pub fn purpose_of(path: Str) -> Purpose {
  name = path.cut_last('/').1 else path
  match name.cut_last('.').1 else "" {
    "log" => :log
    "temp" | "part" | "partial" => :temporary
    _ if name.starts_with(".") or name.starts_with("tmp") or name.contains(".tmp") => :temporary
    else => :unknown
  }
}

pub data File {
  id: FileId,
  kind: Kind = :regular,
  name: Text? = none,
  purpose: Purpose = :unknown,
  is_empty: Bool = false,
  is_deleted: Bool = false,
  changed: Moment = Moment.epoch(),
}

// A pipe with no name may be just inherited, by every job that one script has started.
pub fn File.is_named_pipe_or_device(self) -> Bool { @kind is :pipe | :device and @name is not none }

// A folder is within itself.
pub fn File.is_within(self, folder: File) -> Bool {
  if @id == folder.id { return true }
  name = @name else return false
  folder_name = folder.name else return false
  folder_name == "/" or (name.strip_prefix(folder_name) is some(rest) and rest.starts_with("/"))
}

// One of the open files of one of a job's processes.
pub data Descriptor {
  number: Int,
  file: File,
  reads: Bool = false,
  writes: Bool = false,
  appends: Bool = false,
  is_locked: Bool = false,
  offset: Int = 0,
  is_in_a_helper: Bool = false,
}

const standard_input = 0
const standard_output = 1
const standard_error = 2

// `open` is all that the job has open. Whatever might feed the job counts, since a file that's
// wrongly left out could make two different jobs look the same.
pub fn Descriptor.is_input(self, open: [Descriptor]) -> Bool {
  if not @reads or @number == standard_output or @number == standard_error { return false }
  match @file.kind {
    :regular => not @is_lock() and not @is_scratch()
    :folder | :device => true
    :pipe => not open.any(other => other.file.id == @file.id and not other.reads)
    :socket => @number == standard_input
    :terminal | :null | :bookkeeping => false
  }
}

// Standard error is taken for a log, wherever it goes.
pub fn Descriptor.is_output(self, open: [Descriptor]) -> Bool {
  if not @writes or @number == standard_input or @number == standard_error { return false }
  match @file.kind {
    :regular => not @is_lock() and not @is_scratch() and not @is_message_log(open)
    :device => true
    :pipe => not open.any(other => other.file.id == @file.id and not other.writes)
    :socket => @number == standard_output
    :folder | :terminal | :null | :bookkeeping => false
  }
}

pub fn Descriptor.is_of_a_lasting_file(self) -> Bool {
  @file.kind is :regular and not @file.is_deleted
}

pub fn Descriptor.is_of_a_lost_file(self) -> Bool {
  @file.kind is :regular and @file.is_deleted and @writes
}

// In a job that names its outputs, this is how the file of its messages looks.
pub fn Descriptor.may_be_a_log(self, open: [Descriptor]) -> Bool {
  @appends or @file.purpose is :log or @file.is_standard_output(open)
}

// A job with no real output needs any other file to itself, whatever it's called.
pub fn Descriptor.can_be_shared(self, open: [Descriptor]) -> Bool {
  @appends or @file.is_standard_output(open) or @file.is_standard_error(open)
}

fn File.is_standard_output(self, open: [Descriptor]) -> Bool {
  open.any(
    held => held.number == standard_output and not held.is_in_a_helper and held.file.id == @id
  )
}

fn File.is_standard_error(self, open: [Descriptor]) -> Bool {
  open.any(held => held.number == standard_error and held.file.id == @id)
}

// A child's may be the job's output, as in `measure "$1" 2> "$2"`, unless it's the leader's too.
pub fn Descriptor.is_own_standard_error(self, open: [Descriptor]) -> Bool {
  @number == standard_error and open.any(held => {
    held.number == standard_error and not held.is_in_a_helper and held.file.id == @file.id
  })
}

// nohup appends both streams to a file, in place of the terminal.
fn Descriptor.is_message_log(self, open: [Descriptor]) -> Bool {
  @number == standard_output and @appends and @file.is_standard_error(open)
}

// A wrapper such as flock hands its lock file down to the job.
pub fn Descriptor.is_lock(self) -> Bool {
  @number > standard_error and @is_locked and @file.is_empty
}

pub fn Descriptor.is_scratch(self) -> Bool {
  @number > standard_error and @reads and @writes and @file.is_deleted
}
