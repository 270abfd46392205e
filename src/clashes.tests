import ./files { Descriptor, File }
import ./samples { file, job, reading, sighting, writing }
import ./sightings { Sighting }

fn summary(jobs: [Job]) -> Text {
  find(jobs)
    .map(clash => {
      "{clash.target.name} {clash.jobs.map(member => member.pid())} {clash.difference.name}"
    })
    .join("; ")
}

fn clash_of(a: Str, b: Str) -> Text { summary([job(1, a), job(2, b)]) }

test clash_of {
  "export -i 1 -o 2", "export -i 1 -o ./2"         => ""
  "export -i 1 -o 2", "export -i 3 -o 4"           => ""
  "export -i 1 -o 2", "export -i 2 -o 4"           => ""
  "export -i 1 -o 2", "export -i 3 -o ./2"         => "/2 [1, 2] inputs"
  "export -i 1 -o new", "export -i 1 -o new -l de" => "/900/new [1, 2] arguments"
  "export -i gone -o 2", "export -i gone -o 2"     => "/2 [1, 2] doubt"
  "export -i 1 -o 2 -o 4", "export -i 1 -o 4 -o 2" => "/2 [1, 2] arguments; /4 [1, 2] arguments"
}

test "a job doesn't clash with itself, even if it's in doubt" {
  expect summary([job(1, "export -i gone -o 2 -o 2", [writing(2)])]) == ""
}

test "duplicates are all listed when a third job aims at their output" {
  line = "export -i 1 -o 2"
  expect summary([job(1, line), job(2, line), job(3, line, [reading(5)])]) == "/2 [1, 2, 3] inputs"
}

test "a file that's open for writing is an output, though no argument names it" {
  redirected = Descriptor { ..writing(2), number: 1 }
  expect summary([job(1, "export -i 1 -o 2"), job(2, "dub", [redirected])]) == "/2 [1, 2] program"
}

test "jobs may share a log or /dev/null" {
  shared = each(
    Descriptor { ..writing(7), number: 1 },
    Descriptor { ..writing(7), number: 2 },
    Descriptor { ..writing(7), appends: true },
    Descriptor { ..writing(7), file: File { ..file(7), kind: :null } },
    Descriptor { ..writing(7), file: File { ..file(7), kind: :bookkeeping } },
  )
  expect summary([job(1, "export -i 1 -o 2", [shared]), job(2, "export -i 3 -o 4", [shared])]) == ""
}

test "jobs with no real output contest any file but one that's appended to or a standard stream" {
  log = File { ..file(7), purpose: each(files.Purpose.all) }
  held = Descriptor { ..writing(7), file: log, number: each(0..4), appends: each(false, true) }
  jobs = [job(1, "export -i 1 -o null", [held]), job(2, "export -i 3 -o tty", [held])]
  expect summary(jobs) == if held.appends or held.number is 1 | 2 { "" } else { "/7 [1, 2] inputs" }
}

test "jobs with no real output may share a lock, and a stream that they have open twice" {
  lock = Descriptor { ..writing(8), file: File { ..file(8), is_empty: true }, is_locked: true }
  open: List<Descriptor> = [Descriptor { ..writing(7), number: each(1, 2) }, writing(7), lock]
  expect summary([job(1, "export -i 1 -o null", open), job(2, "export -i 3 -o null", open)]) == ""
}

test "jobs may share a graphics card or an inherited pipe" {
  shared = each(
    Descriptor { ..writing(7), file: File { ..file(7), kind: :device } },
    Descriptor { ..writing(7), number: 1, file: File { ..file(7), kind: :pipe, name: none } },
  )
  expect summary([job(1, "dub 1", [shared]), job(2, "dub 3", [shared])]) == ""
}

test "an output that's named as /dev/null isn't contested" {
  var seen = sighting(1, "export -i 1 -o 2")
  seen.lookups[1].file = File { ..file(2), kind: each(:null, :bookkeeping) }
  expect Job.new(seen).targets.is_empty()
}

test "the other differences are named" {
  seen = sighting(2, "export -o 2")
  first = job(1, "export -o 2")
  expect summary([first, Job.new(Sighting { ..seen, environment: [none] })])
    == "/2 [1, 2] environment"
  expect summary([first, job(2, "export -o 2", folder: 800)]) == "/2 [1, 2] folder"
  expect summary([job(1, "dub", [writing(2)]), job(2, "dub", [writing(2), writing(3)])])
    == "/2 [1, 2] outputs"
}
