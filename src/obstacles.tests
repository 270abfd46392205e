import ./files { Descriptor }
import ./samples { file, job, launch, reading, writing }

fn conflict(asked: Str, running: Str, open: List<Descriptor>) -> Conflict? {
  conflict_with(launch(asked), job(5, running, open))
}

fn log(inode: Int) -> Descriptor { Descriptor { ..writing(inode), number: 2 } }

test conflict {
  "export -i 1 -o 2", "export -i 1 -o 2", [writing(2)]              => :already_running
  "export -i 1", "export -i 1", [writing(2)]                        => :looks_the_same(:unnamed_result("/2"))
  "export -i 3 -o 2", "export -i 1 -o 2", []                        => :would_overwrite("/2")
  "export -i 3 -o new", "export -i 1 -o new", []                    => :would_overwrite("/900/new")
  "export -i 2 -o 1", "export -i 1 -o 2", []                        => :would_overwrite("/1")
  "export -o new", "export -i new", []                              => :would_overwrite("/900/new")
  "export -o 3", "dub --terms=3", []                                => :would_overwrite("/3")
  "export -o 3", "python3 3", []                                    => :would_overwrite("/3")
  "export -o 3", "dub", [reading(3)]                                => :would_overwrite("/3")
  "export -o 3", "dub", [writing(3)]                                => :would_overwrite("/3")
  "export -i 2", "export -i 1 -o 2", []                             => :not_finished("/2")
  "export -i new", "export -o new", []                              => :not_finished("/900/new")
  "export -i 1 --terms=2", "export -i 1", [writing(2)]              => :not_finished("/2")
  "export --terms=new.tbx", "export -o new.tbx", []                 => :not_finished("/900/new.tbx")
  "export -i 3 -i 1", "export -i 1 -l de", []                       => :may_share_an_output
  "export --speed=slow", "export -o slow", []                       => none
  "export -i 1 -o 3", "export -i 1 -o 2", [log(3)]                  => none
  "export -i 1 -o null -o tty", "export -i null -i tty -o null", [] => none
  "export -i null", "export -i null -l de", []                      => none
  "export -i 1", "export -i 1 -o 2", []                             => none
  "export -i 1 -o null", "export -i 1", []                          => none
  "export -i 1 --terms=3", "export -i 2 --terms=3", []              => none
  "export -i 1", "dub 1", []                                        => none
  "export -i - -o -", "export -i - -o - -l de", []                  => none
  "export -i -", "export -i - -l de", []                            => none
}

test "a folder that's safe to share is in nobody's way, even while it's open" {
  held = Descriptor { ..reading(7), file: File { ..file(7), kind: :folder } }
  expect conflict("export {each("-c", "-i", "-o")} 7", "export -i 1 -o 2 -c 7", [held]) is none
  expect conflict("export -c 7", "export -i 7 -o 7", [held]) is none
  expect conflict("export -o 7", "export -i 1 -o 2", [held]) == :would_overwrite("/7")
}
