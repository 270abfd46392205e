import ./files { Descriptor }
import ./samples { file, job, launch, log, reading, writing }

fn conflict(asked: Str, running: Str, open: List<Descriptor>) -> Conflict? {
  conflict_with(launch(asked), job(5, running, open))
}

test conflict {
  "export -i 1 -o 2", "export -i 1 -o 2", [writing(2)]              => :already_running
  "export -i 1", "export -i 1", [writing(2)]                        => :looks_the_same(:unnamed_result("/2"))
  "export -i 1 -o 2", "export", [writing(2)]                        => :looks_the_same(:doubt(:hidden_arguments))
  "export -i 1 -o 2", "dub", []                                     => none
  "export -i 3 -o 2", "export -i 1 -o 2", []                        => :would_overwrite("/2")
  "export -i 3 -o new", "export -i 1 -o new", []                    => :would_overwrite("/900/new")
  "export -i 2 -o 1", "export -i 1 -o 2", []                        => :would_overwrite("/1")
  "export -o new", "export -i new", []                              => :would_overwrite("/900/new")
  "export -o 3", "dub --terms=3", []                                => :would_overwrite("/3")
  "export -o 3", "python3 3", []                                    => :would_overwrite("/3")
  "export -o 3", "dub", [reading(3)]                                => :would_overwrite("/3")
  "export -o 3", "dub", [writing(3)]                                => :would_overwrite("/3")
  "export -i 2", "export -i 1 -o 2", []                             => :not_finished("/2")
  "export -i new", "export -o new", []                              => :not_finished("/900/new")
  "export -i 1 --terms=2", "export -i 1", [writing(2)]              => :not_finished("/2")
  "export --terms=new.tbx", "export -o new.tbx", []                 => :not_finished("/900/new.tbx")
  "export -i 3 -i 1", "export -i 1 -l de", []                       => :may_share_an_output
  "export --speed=slow", "export -o slow", []                       => none
  "export -i 1 -o 3", "export -i 1 -o 2", [log(3)]                  => none
  "export -i 1 -o null -o tty", "export -i null -i tty -o null", [] => none
  "export -i null", "export -i null -l de", []                      => none
  "export -i 1", "export -i 1 -o 2", []                             => none
  "export -i 1 -o null", "export -i 1", []                          => none
  "export -i 1 --terms=3", "export -i 2 --terms=3", []              => none
  "export -i 1", "dub 1", []                                        => none
  "export -i - -o -", "export -i - -o - -l de", []                  => none
  "export -i -", "export -i - -l de", []                            => none
}

test "a folder that's safe to share is in nobody's way, even while it's open" {
  held = Descriptor { ..reading(7), file: File { ..file(7), kind: :folder } }
  expect conflict("export {each("-c", "-i", "-o")} 7", "export -i 1 -o 2 -c 7", [held]) is none
  expect conflict("export -c 7", "export -i 7 -o 7", [held]) is none
  expect conflict("export -o 7", "export -i 1 -o 2", [held]) == :would_overwrite("/7")
}

table Name | word: Str | inode: Int? | can_fit: Bool {
  one      | "1"       | 1           | true
  two      | "2"       | 2           | true
  absent   | "new"     | none        | true
  null     | "null"    | none        | false
  stream   | "-"       | none        | false
}

type Names = List<Name> where it.size <= 2
data Export { input: Name, outputs: Names, is_german: Bool }

fn Export.line(self) -> Text {
  outputs = @outputs.map(name => " -o {name.word}").join("")
  "export -i {@input.word}{outputs}{if @is_german { " -l de" } else { "" }}"
}

// Gives the ticket's number for the heading. `extra` is a further file that the job has open to
// read.
fn model(asked: Export, running: Export, extra: Name) -> Int? {
  reads: List<Name> = if extra.inode is none { [running.input] } else { [running.input, extra] }
  if asked == running {
    named = asked.outputs + [asked.input]
    is_sure =
      asked.input is not :absent and not named.has(:stream) and reads.all(name => named.has(name))
    return if is_sure { 1 } else { 2 }
  }

  if asked.outputs.any(name => name.can_fit and (running.outputs + reads).has(name)) { return 3 }
  if not asked.input.can_fit { return none }
  if running.outputs.has(asked.input) { return 4 }
  if asked.input == running.input and (asked.outputs + running.outputs).is_empty() {
    5
  } else {
    none
  }
}

test "a job goes under the first heading that fits" (asked: Export, other: Export?, extra: Name) {
  running = other else asked
  open: List<Descriptor> = if extra.inode is some(inode) { [reading(inode)] } else { [] }
  number = conflict(asked.line(), running.line(), open).map(found => match found {
    :already_running => 1
    :looks_the_same(_) => 2
    :would_overwrite(_) => 3
    :not_finished(_) => 4
    :may_share_an_output => 5
  })

  expect number == model(asked, running, extra)
}
