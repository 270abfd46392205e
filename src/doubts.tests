import ./files { Descriptor }
import ./jobs { Job, are_duplicates }
import ./samples { at_second, file, job, reading, sighting, writing }

test "an input that has changed since the start is in doubt, even if the job could write it" {
  var seen = sighting(5, "export -i 1")
  seen.lookups[0].file = File { ..file(1), changed: at_second(5) }
  expect Job.new(seen).doubt is none
  seen.lookups[0].file = File { ..file(1), changed: at_second(6) }
  expect Job.new(seen).doubt == :changed("/1")
  expect not are_duplicates(Job.new(seen), Job.new(seen))
  seen.open.push(Descriptor { ..writing(1), reads: each(false, true) })
  expect Job.new(seen).doubt == :changed("/1")
}

test "a changed file that no description explains is in doubt, unless the job itself writes it" {
  var seen = sighting(5, "dub 1")
  seen.lookups[0].file = File { ..file(1), changed: at_second(6) }
  expect Job.new(seen).doubt == :changed("/1")
  seen.open.push(Descriptor { ..writing(1), reads: each(false, true) })
  expect Job.new(seen).doubt is none
}

test "the other doubts" {
  expect job(1, "export -i gone").doubt == :missing("/900/gone")
  var seen = sighting(5, "export -i 1")
  expect Job.new(Sighting { ..seen, is_forked_copy: true }).doubt == :forked_copy
  seen.lookups[0].file = File { ..file(1), kind: :pipe }
  expect Job.new(seen).doubt == :stream("1")
  seen.lookups[0].redirected = at_second(6)
  expect Job.new(seen).doubt == :changed("1")
}

test "an output that can't be looked up is in doubt" {
  var seen = sighting(5, "export -i 1 -o hidden")
  seen.lookups[1].place = none
  expect Job.new(seen).doubt == :missing("/900/hidden")
}

test "a pipe that an unknown word names is a stream, unless the job itself writes it" {
  var seen = sighting(5, "export -i 1 --terms=3")
  for edit lookup in seen.lookups {
    if lookup.reference.path == "3" { lookup.file = File { ..file(3), kind: :pipe, name: none } }
  }

  expect Job.new(seen).doubt == :stream("3")
  seen.open.push(Descriptor { ..writing(3), file: File { ..file(3), kind: :pipe } })
  expect Job.new(seen).doubt is none
}

test "an open pipe is a stream if it has a name, and may be just inherited if it has none" {
  var fed = Descriptor { ..reading(3), number: 0, file: File { ..file(3), kind: :pipe } }
  expect job(1, "export -o 2", [fed]).doubt == :stream("/3")
  fed.file.name = none
  expect are_duplicates(job(1, "export -o 2", [fed]), job(2, "export -o 2", [fed]))
}

fn doubt_behind_a_suspect_folder(line: Str, open: List<Descriptor>) -> Doubt? {
  var seen = sighting(5, line, open)
  for edit lookup in seen.lookups {
    lookup.suspect_folders = [File { ..file(70), kind: :folder }]
  }

  Job.new(seen).doubt
}

test doubt_behind_a_suspect_folder {
  "export -i 1", []                => :swapped("/70")
  "export -i 1", [reading(1)]      => none
  "export --terms=1", []           => :swapped("/70")
  "export --terms=1", [writing(1)] => none
  "export --terms=gone.tbx", []    => none
  "export -o 2", []                => none
  "export -i gone", []             => :missing("/900/gone")
}

fn is_hidden(executable: Text?, words: List<Text>) -> Bool {
  var seen = sighting(5, "export")
  seen.executable.name = executable
  seen.leader.words = words
  Job.new(seen).doubt == :hidden_arguments
}

test is_hidden {
  "/bin/perl", ["export"]             => true
  "/bin/perl", ["export", "   "]      => true
  "/bin/node", ["export", "", ""]     => true
  "/bin/export", ["export", "", ""]   => true
  "/bin/export", ["export: at work"]  => true
  none, ["export"]                    => true
  "/bin/export", ["./export"]         => false
  "/bin/perl", ["perl", "export"]     => false
  "/bin/perl", ["perl", "export", ""] => false
  "/bin/busybox", ["export", "", "a"] => false
}
