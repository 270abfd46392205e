import ./samples { file, job, reading, sighting, writing }

fn match_in_two_folders(a: Str, b: Str) -> Bool {
  are_duplicates(job(1, a), job(2, b, folder: 800))
}

test match_in_two_folders {
  "export -i 1 -o 2", "export -o ./2 -i ./1"             => true
  "export -i 1 -o 2", "export -i 3 -o 2"                 => false
  "export -i 1 -o 2", "export -i 1 -o 3"                 => false
  "export -i 1 -i 3", "export -i 3 -i 1"                 => false
  "export -i 1 -o new", "export -i 1 -o new"             => false
  "export -i 1 --x slow --y", "export --x slow --y -i 1" => true
  "export -i 1 --x --y", "export -i 1 --y --x"           => false
  "export -i 1 --x 3", "export -i 1 --x ./3"             => false
  "export -i 1 --x new.srt", "export -i 1 --x new.srt"   => false
  "export -o 2", "export -o 2"                           => false
  "dub 1", "dub 1"                                       => false
}

test "the same command with different files open isn't the same work" {
  line = each("export -i 1 -o 2", "dub 1 2")
  expect are_duplicates(job(1, line, [reading(5)]), job(2, line, [reading(5), reading(5)]))
  expect not are_duplicates(job(1, line, [reading(5)]), job(2, line, [reading(6)]))
  expect not are_duplicates(job(1, line, [reading(5)]), job(2, line))
}

test "copies at different stages match" {
  line = "export -i 1 -o 2"
  expect are_duplicates(job(1, line, [reading(1)]), job(2, line, [reading(2), writing(2)]))
}

test "a job's own files for writing count only if it names no output" {
  expect are_duplicates(job(1, "export -i 1 -o 2", [writing(5)]), job(2, "export -i 1 -o 2"))
  expect are_duplicates(job(1, "export -i 1", [writing(5)]), job(2, "export -i 1", [writing(5)]))
  expect not are_duplicates(
    job(1, "export -i 1", [writing(5)]),
    job(2, "export -i 1", [writing(6)]),
  )
}

test "another executable or another value of a variable is other work" {
  seen = sighting(1, "export -i 1")
  expect not are_duplicates(Job.new(seen), Job.new(Sighting { ..seen, executable: file(7) }))
  expect not are_duplicates(Job.new(seen), Job.new(Sighting { ..seen, environment: [some("de")] }))
}

test "a job that's fed a file doesn't depend on its working folder" {
  fed = Descriptor { ..reading(1), number: 0 }
  expect are_duplicates(job(1, "export -o 2", [fed]), job(2, "export -o 2", [fed], folder: 800))
}

test "copies that each show their output in their own window match" {
  [a, b] = [7, 8].map(terminal => {
    var seen = sighting(terminal, "export -i 1 -o {terminal}")
    seen.lookups[1].file = File { ..file(terminal), kind: :terminal }
    Job.new(seen)
  }) else panic("there are two")

  expect are_duplicates(a, b)
}
