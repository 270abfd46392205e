// Follows a path as the job would, from its own working folder and its own root.
import file_details
import io
import system
import unix { Metadata }
import ./files { File, FileId, Kind }
import ./invocations { Reference }
import ./processes { Pid }
import ./procfs { path }

// Where a path leads. One that leads to nothing yet is the rest of a path below a folder.
pub type Place = existing(FileId) | planned(folder: FileId, rest: Text)

// What a reference leads to from the job's working folder. `place` is none if that can't be told.
// `redirected` is when a link or a folder on the way was last put in place. A folder on the way is
// suspect if it and the one that holds it have both changed since the job started. If the path
// leads through one of the process's descriptors, `stream` is the path from its number on.
pub data Lookup {
  reference: Reference,
  name: Text,
  place: Place? = none,
  file: File? = none,
  redirected: Moment = Moment.epoch(),
  suspect_folders: List<File> = [],
  stream: Text? = none,
}
  where if file is some(found) {
    place == :existing(found.id)
  } else {
    place is not some(:existing(_))
  }

pub fn compared_places(lookups: [Lookup]) -> List<Place?> {
  explained = explained_fragments(lookups)
  lookups.map(lookup => lookup.compared_place(explained))
}

pub fn explained_fragments(lookups: [Lookup]) -> Set<Text> {
  claim every text: Text {
    result.has(text) == any lookup in lookups {
      lookup.reference.use is :mention
        and lookup.file is not none
        and invocations.fragments_of(lookup.reference.path).has(text)
    }
  }

  found = lookups.filter(lookup => lookup.reference.use is :mention and lookup.file is not none)
  Set.of(found.flat_map(lookup => invocations.fragments_of(lookup.reference.path)))
}

// `explained` has the fragments of the names that were found, which aren't missing files.
pub fn Lookup.compared_place(self, explained: Set<Text>) -> Place? {
  is_explained = @reference.is_fragment and explained.has(@reference.path.trim_chars("\\"))
  is_only_a_word = @reference.use is :mention
    and @file is none
    and (is_explained or not @reference.looks_like_a_file())

  // Each window has a terminal of its own.
  is_shown = @reference.use is :output and @file?.kind == :terminal
  if is_only_a_word or is_shown { none } else { @place }
}

const max_links = 40  // Linux gives up here too.

// Returns none if nothing is there.
pub fn file_at(location: Str) -> File? {
  metadata = try file_details.metadata(path(location), true)
  name = name_of(location, metadata)
  File {
    id: FileId { device: metadata.device, inode: metadata.inode },
    kind: kind_of(metadata, name else ""),
    purpose: files.purpose_of(name else ""),
    is_empty: metadata.size == 0,
    is_deleted: metadata.links == 0,
    changed: metadata.changed.moment(),
    name,
  }
}

// A pipe or a deleted file has no name, and one in a sandbox may have none that works out here.
fn name_of(location: Str, metadata: Metadata) -> Text? {
  {
    name = io.real_path(path(location))
    named = try file_details.metadata(path(name), true)
    if named.is_same_file(metadata) { name } else { none }
  } catch io.Error { reason: :missing | :denied | :invalid | :not_folder, .. } {
    none
  }
}

fn kind_of(metadata: Metadata, name: Str) -> Kind {
  if name.starts_with("/proc/") or name.starts_with("/sys/") { return :bookkeeping }
  match metadata.kind {
    :file => :regular
    :folder => :folder
    :pipe => :pipe
    :socket => :socket
    :block_device => :device
    :char_device => match (metadata.major, metadata.minor) {
      (1, 3) => :null
      (4 | 5 | 136..=143, _) => :terminal
      else => :device
    }
    :link | :unknown => :bookkeeping
  }
}

// A mention needn't be a path at all, so a path that can't be followed isn't an error. It leads
// to no place.
pub fn look_up(pid: Pid, started: Moment, reference: Reference) -> Lookup {
  claim if succeeds { result.reference == reference }

  var lookup = Lookup { reference, name: reference.path }
  if reference.path.is_empty() { return lookup }
  walk(pid, started, edit lookup) catch io.Error { reason: :denied | :invalid, .. } {}
  lookup
}

// Links are followed by hand. The kernel would take /dev/stdin to mean this tool's own, and it
// wouldn't say when a link was made, or where a dangling one leads.
fn walk(pid: Pid, started: Moment, edit lookup: Lookup) {
  root = "/proc/{pid}/root"
  var reached = if lookup.reference.path.starts_with("/") { root } else { "/proc/{pid}/cwd" }
  var ahead = names_in(lookup.reference.path), links = 0
  while ahead.pop() is some(name) {
    if reached == root and name == "proc" {
      if ahead.last() == "self" { ahead[ahead.size - 1] = "{pid}" }
      lookup.stream = stream_at(pid, ahead.reversed())
      return walk_in_proc(edit lookup, ahead.reversed(), started)
    }

    next = "{reached}/{name}"
    metadata = file_details.metadata(path(next), false)
      else return plan(edit lookup, reached, ([name] + ahead.reversed()).join("/"))

    if was_put_in_place(metadata) {
      lookup.redirected = max(lookup.redirected, metadata.changed.moment())
    }

    if metadata.kind is :link {
      links += 1
      if links > max_links { return }
      target = system.decode_file_name(file_details.link_target(path(next)))
      if target.starts_with("/") { reached = root }
      ahead.extend(names_in(target))
    } else {
      if not ahead.is_empty() { pass_through(edit lookup, next, metadata, started) }
      reached = next
    }
  }

  arrive(edit lookup, reached)
}

// `names` is a path below /proc.
fn stream_at(pid: Pid, names: [Text]) -> Text? {
  [process, "fd", _, ..] = names else return none
  if process == "{pid}" or process == "thread-self" { names[2..].join("/") } else { none }
}

// Only the kernel can follow /proc's links, since they may lead to something with no name.
fn walk_in_proc(edit lookup: Lookup, names: [Text], started: Moment) {
  var reached = "/proc"
  for name in names {
    metadata = file_details.metadata(path(reached), true) else return
    pass_through(edit lookup, reached, metadata, started)
    reached.add("/{name}")
  }

  arrive(edit lookup, reached)
}

// A swap changes both the folder that's moved in and the one that holds it.
fn pass_through(edit lookup: Lookup, location: Str, metadata: Metadata, started: Moment) {
  if metadata.changed.moment() <= started { return }
  holder = file_details.metadata(path("{location}/.."), true) else return
  if holder.changed.moment() <= started { return }
  folder = file_at(location) else return
  if folder.kind is :folder { lookup.suspect_folders.push(folder) }
}

// The names are in reverse, so that the next one can be popped.
fn names_in(text: Str) -> List<Text> {
  text.split('/').filter(name => name != "" and name != ".").map(name => copy name).reversed()
}

// A new entry moves both of a folder's times, but renaming the folder moves only `changed`. The
// margin is for disks that round one of them.
fn was_put_in_place(metadata: Metadata) -> Bool {
  metadata.kind is :link
    or (metadata.kind is :folder and metadata.changed.moment() > metadata.modified.moment() + 2s)
}

fn arrive(edit lookup: Lookup, location: Str) {
  file = file_at(location) else return
  lookup = Lookup { ..lookup, name: file.name else lookup.name, place: :existing(file.id), file }
}

fn plan(edit lookup: Lookup, folder_location: Str, rest: Str) {
  folder = file_at(folder_location) else return
  if folder.name is some(name) { lookup.name = "{name.trim_suffix("/")}/{rest}" }
  lookup.place = :planned(folder.id, rest)
}
