import ./files { Descriptor }
import ./samples {
  at_second, file, job, launch, log, lost, reading, scratch, sighting, temporary, writing,
}
import ./sightings { Sighting }

fn look_alike_in_two_folders(asked: Str, running: Str) -> Bool {
  looks_the_same(launch(asked), job(5, running, folder: 800))
}

test look_alike_in_two_folders {
  "export -i 1 -o 2", "export -o ./2 -i ./1"   => true
  "export -i 1 -o -", "export -i 1 -o -"       => true
  "export -i 1", "python3 export -i 1"         => true
  "export -i 1 -o 2", "export -i 3 -o 2"       => false
  "export -i 1 -i 3", "export -i 3 -i 1"       => false
  "export -i 1 -l de", "export -i 1 -l fr"     => false
  "export -i 1 -o new", "export -i 1 -o new"   => false
  "export -i 1 -o -", "export -i 1 -o 2"       => false
  "export -i 1 -o -", "export -i 1 -o tty"     => false
  "export -i pipe:3", "export -i pipe:4"       => false
  "export -i 1 --x --y", "export -i 1 --y --x" => false
  "export -o 2", "export -o 2"                 => false
}

test "a job that's fed a file looks the same from any folder" {
  fed = job(5, "export -o 2", [Descriptor { ..reading(1), number: 0 }], folder: each(800, 900))
  expect looks_the_same(launch("export -o 2"), fed)
  expect shortfall(launch("export -o 2"), fed) == :unnamed_input("/1")
}

test "two paths that can't be followed are the same only if they're spelled alike" {
  name = each("hidden", "other")
  var asked = launch("export -i hidden"), seen = sighting(5, "export -i {name}")
  asked.lookups[0].place = none
  seen.lookups[0].place = none
  expect looks_the_same(asked, Job.new(seen)) == (name == "hidden")
}

fn shortfall_of_a_copy(line: Str, open: List<Descriptor>) -> Shortfall? {
  shortfall(launch("export -i 1 {line}"), job(5, "export -i 1 {line}", open))
}

test shortfall_of_a_copy {
  "-o new", []                     => none
  "-o 2", [reading(1), writing(2), log(7), temporary(8)] => none
  "-o 2 --terms=3 --also=4", [reading(3), writing(4)] => none
  "-o 2", [writing(2), scratch(7)] => none
  "-o new", [lost(log(7))]         => none
  "-o new", [scratch(7)]           => :deleted_output(:in_place_of("/900/new"))
  "-o new", [lost(log(7)), lost(Descriptor { ..log(7), number: 1 })] => :deleted_output(:in_place_of("/900/new"))
  "-o 2", [lost(writing(7))]       => :deleted_output(:in_place_of("/2"))
  "", [lost(writing(7))]           => :deleted_output(:nameless)
  "", [writing(7)]                 => :unnamed_result("/7")
  "-o new", [writing(7)]           => :unnamed_result("/7")
  "-o null", [log(7)]              => :unnamed_result("/7")
  "-o null", [temporary(7)]        => :unnamed_result("/7")
  "-o 2", [reading(7)]             => :unnamed_input("/7")
  "-i gone", []                    => :doubt(:missing("/900/gone"))
  "-o -", []                       => :stream("/dev/stdout")
}

test "a job that runs another executable, or whose input has changed, falls short" {
  asked = launch("export -i 1")
  var seen = sighting(5, "export -i 1")
  expect shortfall(asked, Job.new(Sighting { ..seen, executable: file(7) }))
    == :other_code("/7", "/901")
  seen.lookups[0].file = File { ..file(1), changed: at_second(6) }
  expect shortfall(asked, Job.new(seen)) == :doubt(:changed("/1"))
}
