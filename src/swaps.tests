// Runs the report on jobs whose inputs are in a folder that may have been swapped.
import io
import tasks
import server/scenarios { run_command, write_file }
import ./fake_proc { OpenMode, hold_open, link }
import ./main { launch, one_contested, summary, with_studio }
import ./procfs { path }

// Each of these folders holds the next, and the last has the file that the job is given.
const nest: List<Text> = ["/studio", "/studio/a", "/studio/a/b", "/studio/a/b/c"]

type Depth = Int where 0 <= it <= 3

table Naming | before: Str              | after: Str {
  script     | "python3 "               | ""
  input      | "export -i "             | ""
  in_a_value | "export --filter terms=" | ":all"
}

table Route    | folder: Str {
  absolute     | "/studio/a/b/c"
  roundabout   | "/studio/a/b/../../a/./b//c"
  linked       | "/studio/ep2/current"
  through_proc | "/proc/self/root/studio/a/b/c"
}

table Mode | openings: List<OpenMode> {
  reading  | [:read_only]
  writing  | [:write_only]
  both     | [:read_write]
  each_way | [:read_only, :write_only]
}

type Held = nothing | the_named_file | logo(Depth, Mode) | folder(Depth)

// Makes the folders, and returns a command that names the file in the last of them.
fn deliver(naming: Naming, route: Route) -> Text {
  write_file("/studio/a/b/c/export", "old")
  for folder in nest { write_file("{folder}/logo", "") }
  link("/studio/ep2/current", "../a/b/c")
  _ = tasks.sleep(1s)
  "{naming.before}{route.folder}/export{naming.after} -o /studio/out.mp4"
}

fn hold(pid: Int, held: Held) {
  (name, mode): (Text, Mode) = match held {
    :nothing => return
    :the_named_file => ("{nest[3]}/export", :reading)
    :logo(depth, mode) => ("{nest[depth]}/logo", mode)
    :folder(depth) => (nest[depth], :reading)
  }

  for at, opening in mode.openings { hold_open(pid, name, opening, 3 + at) }
}

test "a relaunch after a swap is new work, at any depth and by any route" with scenarios {
  (naming, route, swapped) = (each(Naming.all), each(Route.all), nest[each(1..4)])
  with_studio(() => {
    write_file("{swapped}.new{nest[3].trim_prefix(swapped)}/export", "corrected")
    line = deliver(naming, route)
    launch(10, "ep1", line)
    io.rename(path(swapped), path("{swapped}.old"))
    io.rename(path("{swapped}.new"), path(swapped))
    write_file("{swapped}/notes", "")
    _ = tasks.sleep(1s)
    launch(20, "ep1", line)
    expect summary("-p programs") == one_contested
  })
}

test "a job is refused for just the folders that may have been swapped" (
  naming: Naming,
  route: Route,
  has_changed: [Bool; 4],
  works_in: Depth?,
  held: Held,
) with scenarios {
  // The job has a hold on the folders down to this depth.
  held_depth = max(works_in else 0, match held {
    :the_named_file => 3
    :logo(depth, :reading) | :folder(depth) => depth
    :nothing | :logo(_, _) => 0
  })

  var expected = List<Text>()
  for depth in held_depth + 1..4 {
    if has_changed[depth] and has_changed[depth - 1] { expected = [nest[depth]] }
  }

  with_studio(() => {
    launch(10, works_in.map(depth => "..{nest[depth]}") else "ep1", deliver(naming, route))
    hold(10, held)
    for depth, folder in nest {
      if has_changed[depth] { write_file("{folder}/notes", "") }
    }

    report = run_command("-p programs").stdout
    reasons = report.lines().filter_map(line => line.trim().strip_prefix("can't be compared: "))
    expect reasons.map(reason => copy reason.cut(' ').0) == expected
    expect report.contains("Checked 1 job:")
  })
}
