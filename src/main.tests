// These tests run the real main on a simulated machine, whose /proc they make by hand.
import file_details
import tasks
import unix
import server/scenarios { CommandResult, main_host, run_command, write_file }
import ./fake_proc { OpenMode, add_context, add_process, hold_open, link }
import ./procfs { path }

const programs = """
  program export
    input -i --input
    output -o --output
    value -l --lang
    ignored-flag -v
    environment VOICE
  """

pub fn with_studio(scene: fn()) {
  files: List<(Str, [u8])> = [
    ("programs", programs),
    ("/bin/tool", "code"),
    ("/studio/ep1/in.srt", "one"),
    ("/studio/ep2/in.srt", "two"),
  ]
  scenarios.run(main, autostart: false, files: files, () => {
    _ = tasks.sleep(1m)
    scene()
  })
}

// Starts a job in a folder of /studio, and lets just over a minute pass.
pub fn launch(pid: Int, folder: Str, line: Str, parent: Int = 1, environment: Str = "") {
  ticks = unix.Process.read_clock(:since_boot) / 10_000_000
  add_process(pid, line, parent, "/studio/{folder}", environment, start_tick: ticks)
  _ = tasks.sleep(70s)
}

pub const one_to_stop = "Checked 2 jobs: 1 copy to stop, 0 contested outputs."
pub const one_contested = "Checked 2 jobs: 0 copies to stop, 1 contested output."

pub fn summary(arguments: Str) -> Text { run_command(arguments).stdout.lines().last() else "" }

test "mistakes in the command line and the descriptions" with scenarios {
  with_studio(() => {
    write_file("bad", "program a\nswitch -x\n")
    expect run_command("-p bad")
      == CommandResult { exit_code: 2, stderr: "elsewhere: bad:2: unknown word switch\n" }
    expect run_command("-p gone")
      == CommandResult { exit_code: 2, stderr: "elsewhere: \"gone\": no such file or folder\n" }
    expect run_command("")
      == CommandResult { exit_code: 2, stderr: "elsewhere: \"/proc\": no such file or folder\n" }
    for pid in ["0", "x", "99999999999999999999"] { expect run_command(pid).exit_code == 2 }
    expect run_command("--help").stdout.contains("usage")
  })
}

// Each process is a child of an earlier one, or of none. Copies of one export read the same file.
table Role  | line: Str                 | episode: Int? {
  first     | "export -i in.srt"        | 1
  respelled | "export --input=in.srt"   | 1
  second    | "export -i ../ep2/in.srt" | 2
  shell     | "bash"                    | none
  helper    | "sleep 5"                 | none
  make      | "make -B"                 | none
  gmake     | "/usr/bin/gmake"          | none
}

type Forest = List<(u8, Role)> where 4 <= it.size <= 10

fn ids_to_kill(report: Str) -> List<Int> {
  lines = report.lines().filter_map(line => line.strip_prefix("  To stop the rest: kill -KILL "))
  lines.flat_map(line => line.words().map(word => word.to_int() else panic("it's an id")))
}

fn ids_to_leave(report: Str) -> List<Int> {
  report.lines().filter_map(line => (try line.strip_prefix("  leave ")).cut(' ').0.to_int())
}

test "the advice stops whole copies from the top, and leaves one of each and those under make" (
  forest: Forest,
) with scenarios {
  // Ids start again when they run out, so a child's may be lower than its parent's.
  ids = List.filled_by(forest.size, at => 10 + at * 7 % 10)
  with_studio(() => {
    // A process belongs to the topmost export at or above it, if there is one.
    var leader_of = List<Int?>(), parent_ids = List<Int>(), is_of_make = List<Bool>()
    for at, (drawn, role) in forest {
      parent = if at == 0 or drawn % 3 == 0 { none } else { some(at - 1 - Int(drawn) / 3 % at) }
      parent_ids.push(parent.map(index => ids[index]) else 1)
      launch(ids[at], "ep1", role.line, parent: parent_ids[at])
      inherited = if parent is some(index) { leader_of[index] } else { none }
      leader_of.push(inherited else if role.episode is none { none } else { some(at) })
      is_of_make.push(role is :make | :gmake or (parent is some(index) and is_of_make[index]))
    }

    // No copy is ahead, so the oldest is kept.
    var to_kill = List<Int>(), to_leave = List<Int>()
    for at, leader in leader_of {
      own = leader else continue
      has_older = leader_of.any(other => {
        other is some(index) and index < own and forest[index].1.episode == forest[own].1.episode
      })

      if has_older and not is_of_make[own] { to_kill.push(ids[at]) }
      if has_older and is_of_make[own] and at == own { to_leave.push(ids[at]) }
    }

    result = run_command("-p programs")
    killed = ids_to_kill(result.stdout)
    expect killed.sorted() == to_kill.sorted()
    expect ids_to_leave(result.stdout).sorted() == to_leave.sorted()
    expect result.exit_code == if to_kill.is_empty() and to_leave.is_empty() { 0 } else { 1 }
    for at, id in ids {
      if killed.find(id) is some(place) { expect not killed[place..].has(parent_ids[at]) }
    }

    for id in to_leave {
      expect run_command("-p programs --spare {id}") == not_spare()
    }
  })
}

// Each of these folders holds the next, and the last has the file that the job is given.
const nest: List<Text> = ["/studio", "/studio/a", "/studio/a/b", "/studio/a/b/c"]

type Depth = Int where 0 <= it <= 3

table Naming | before: Str              | after: Str {
  script     | "python3 "               | ""
  input      | "export -i "             | ""
  in_a_value | "export --filter terms=" | ":all"
}

table Route    | folder: Str {
  absolute     | "/studio/a/b/c"
  roundabout   | "/studio/a/b/../../a/./b//c"
  linked       | "/studio/ep2/current"
  through_proc | "/proc/self/root/studio/a/b/c"
}

// Makes the folders, and returns a command that names the file in the last of them.
fn deliver(naming: Naming, route: Route) -> Text {
  write_file("/studio/a/b/c/export", "old")
  for folder in nest { write_file("{folder}/logo", "") }
  link("/studio/ep2/current", "../a/b/c")
  _ = tasks.sleep(1s)
  "{naming.before}{route.folder}/export{naming.after} -o /studio/out.mp4"
}

test "a relaunch after a swap is new work, at any depth and by any route" with scenarios {
  (naming, route, swapped) = (each(Naming.all), each(Route.all), nest[each(1..4)])
  with_studio(() => {
    write_file("{swapped}.new{nest[3].trim_prefix(swapped)}/export", "corrected")
    line = deliver(naming, route)
    launch(10, "ep1", line)
    io.rename(path(swapped), path("{swapped}.old"))
    io.rename(path("{swapped}.new"), path(swapped))
    write_file("{swapped}/notes", "")
    _ = tasks.sleep(1s)
    launch(20, "ep1", line)
    expect summary("-p programs") == one_contested
  })
}

table Mode | openings: List<OpenMode> {
  reading  | [:read_only]
  writing  | [:write_only]
  both     | [:read_write]
  each_way | [:read_only, :write_only]
}

type Held = nothing | the_named_file | logo(Depth, Mode) | folder(Depth)

fn hold(pid: Int, held: Held) {
  (name, mode): (Text, Mode) = match held {
    :nothing => return
    :the_named_file => ("{nest[3]}/export", :reading)
    :logo(depth, mode) => ("{nest[depth]}/logo", mode)
    :folder(depth) => (nest[depth], :reading)
  }

  for at, opening in mode.openings { hold_open(pid, name, opening, 3 + at) }
}

test "a job is refused for just the folders that may have been swapped" (
  naming: Naming,
  route: Route,
  has_changed: [Bool; 4],
  works_in: Depth?,
  held: Held,
) with scenarios {
  // The job has a hold on the folders down to this depth.
  held_depth = max(works_in else 0, match held {
    :the_named_file => 3
    :logo(depth, :reading) | :folder(depth) => depth
    :nothing | :logo(_, _) => 0
  })

  var expected = List<Text>()
  for depth in held_depth + 1..4 {
    if has_changed[depth] and has_changed[depth - 1] { expected = [nest[depth]] }
  }

  with_studio(() => {
    launch(10, works_in.map(depth => "..{nest[depth]}") else "ep1", deliver(naming, route))
    hold(10, held)
    for depth, folder in nest {
      if has_changed[depth] { write_file("{folder}/notes", "") }
    }

    report = run_command("-p programs").stdout
    reasons = report.lines().filter_map(line => line.trim().strip_prefix("can't be compared: "))
    expect reasons.map(reason => copy reason.cut(' ').0) == expected
    expect report.contains("Checked 1 job:")
  })
}

// The tool's own entry in /proc is made by hand too, for each id that a run may be given.
fn ask_from(folder: Str, environment: Str = "") {
  for name in ["export", "ffmpeg", "pandoc", "xz"] { link("/bin/{name}", "tool") }
  file_details.chmod("/bin/tool", 0o755)
  for pid in 4_000_000..4_000_005 {
    add_context(pid, "/studio/{folder}", "PATH=/bin\0{environment}")
  }
}

test "each job that's in the way is listed once, in order, under the first heading that fits"
    with scenarios {
  with_studio(() => {
    ask_from("ep1", environment: "VOICE=a")
    launch(50, "ep1", "export -i in.srt -i ../next.srt -o out.mp4", environment: "VOICE=b")
    launch(40, "ep2", "export -i in.srt -o out.mp4")
    launch(9, "ep2", "export -i in.srt -o ../next.srt")
    launch(30, "ep1", "export -i in.srt -i ../next.srt -o out.mp4", environment: "VOICE=a")
    write_file("/studio/next.srt", "a")
    _ = tasks.sleep(1s)
    launch(20, "ep1", "export -i in.srt -i ../next.srt -o out.mp4", environment: "VOICE=a")
    report = """
      Not finished: /studio/next.srt
        job  9  export -i in.srt -o ../next.srt
             in /studio/ep2, started 3m ago

      Already running
        job  20  export -i in.srt -i ../next.srt -o out.mp4
             in /studio/ep1, started 1m ago

      Looks the same
        job  30  export -i in.srt -i ../next.srt -o out.mp4
             in /studio/ep1, started 2m ago
             can't be compared: /studio/next.srt has changed since the job started

      Would overwrite /studio/ep1/out.mp4
        job  50  export -i in.srt -i ../next.srt -o out.mp4
             in /studio/ep1, started 5m ago

      Checked 5 jobs: 4 in the way.

      """
    command = "--before nohup export --output=out.mp4 -vi in.srt -i /studio/next.srt"
    expect run_command("-p programs {command}") == CommandResult { exit_code: 1, stdout: report }
    expect run_command("40 -p programs {command}")
      == CommandResult { stdout: "Checked 1 job: clear to launch.\n" }
  })
}

test "a book whose chapters are in another order isn't already running" with scenarios {
  (line, heading) = each(
    ("-N body.md intro.md -o book.pdf", "Would overwrite"),
    ("-o book.pdf ./intro.md -N body.md", "Already running"),
  )
  with_studio(() => {
    ask_from("ep1")
    for name in ["intro.md", "body.md"] { write_file("/studio/ep1/{name}", name) }
    _ = tasks.sleep(1s)
    launch(10, "ep1", "pandoc intro.md -N body.md -o book.pdf")
    expect run_command("--before pandoc {line}").stdout.starts_with(heading)
  })
}

test "every word after --before belongs to the command" with scenarios {
  words = each("--help", "-h", "-p gone", "--before xz", "20", "-- -p", "--spare 10")
  with_studio(() => {
    ask_from("ep1")
    launch(10, "ep1", "export {words}")
    expect run_command("-p programs --before export {words}").stdout
      .starts_with("Already running\n")
  })
}

test "it isn't clear to launch if a job can't be seen, and the rest are still listed"
    with scenarios {
  with_studio(() => {
    ask_from("ep1")
    for pid in [10, 20] { launch(pid, "ep1", "xz -k in.srt") }
    main_host().edit_disk(disk => { disk.denied = ["/proc/10/fd"] })
    expect run_command("--before xz -k other") == CommandResult {
      exit_code: 2,
      stdout: "Checked 1 job: 0 in the way.\n",
      stderr: "elsewhere: can't inspect process 10: \"/proc/10/fd\": access is denied\n",
    }

    result = run_command("20 30 --before xz -ke in.srt")
    expect result.exit_code == 2 and result.stderr == "elsewhere: process 30 isn't running\n"
    expect result.stdout.starts_with("May share an output\n  job  20 ")
    expect result.stdout.ends_with("Checked 1 job: 1 in the way.\n")
  })
}

// Makes the job's output at one of the tool's looks at the clock, which come between its steps.
shared type OutputMaker { looks_left: Int }

OutputMaker is Clock {
  forward monotonic, monotonic_micros

  fn now(edit self) -> Moment {
    @looks_left -= 1
    if @looks_left == 0 {
      file_details.make_hard_link("/bin/ffmpeg", "/bin/out.mp4") catch _ { panic("the disk works") }
    }

    Clock.now()
  }
}

test "it isn't clear to launch if a job makes its output while the tool looks"
    with Fs, Disk, unix.FileInfo, unix.FileControl = system.FakeDisk.new(),
      Clock = OutputMaker { looks_left: 0 },
      unix.Process, unix.ProcessControl = unix.FakeProcess.new() {
  add_process(10, "ffmpeg out.mp4", program: "/bin/ffmpeg")
  file_details.chmod("/bin/ffmpeg", 0o755)
  add_context(unix.Process.pid(), "/bin")

  Clock.looks_left = each(1..=3)
  clearance =
    find_clearance(descriptions.built_in(), [], ["./ffmpeg", "-i", "out.mp4", "small.mp4"])
  expect clearance.obstacles.map(obstacle => obstacle.conflict) == [:not_finished("/bin/out.mp4")]
  expect io.exists("/bin/out.mp4")
}

fn spare_for(kept: Int) -> CommandResult {
  CommandResult { exit_code: 1, stdout: "Spare: {kept} is doing this work.\n" }
}

fn not_spare() -> CommandResult { CommandResult { stdout: "Not spare.\n" } }

fn refused(reason: Str) -> CommandResult {
  CommandResult { exit_code: 2, stderr: "elsewhere: {reason}\n" }
}

test "a relaunch is spare, by its own id, its wrapper's or its child's" with scenarios {
  with_studio(() => {
    launch(10, "ep1", "export -i in.srt -o out.mp4")
    launch(20, "ep1", "timeout 60 export --output=out.mp4 -vi ./in.srt")
    launch(21, "ep1", "export --output=out.mp4 -vi ./in.srt", parent: 20)
    launch(22, "ep1", "xz", parent: 21)
    launch(30, "ep1", "export -i in.srt -l fr -o out.mp4")
    launch(40, "ep2", "export -i in.srt -o ../ep1/out.mp4")
    for pid in [20, 21, 22] {
      expect run_command("-p programs --spare {pid}") == spare_for(10)
    }

    for pid in [10, 30, 40] {
      expect run_command("--spare {pid} -p programs") == not_spare()
    }
  })
}

test "--spare only says why if its id doesn't pick one job, or a job can't be seen" with scenarios {
  with_studio(() => {
    launch(10, "ep1", "bash")
    for pid in [11, 12] { launch(pid, "ep1", "xz -k in.srt", parent: 10) }
    launch(20, "ep1", "sleep 60")
    launch(30, "ep2", "pandoc in.srt")
    expect run_command("--spare 10") == refused("process 10 has 2 jobs, so give one of them")
    expect run_command("--spare 20")
      == refused("process 20 has no job that runs a described program")
    expect run_command("--spare 40") == refused("process 40 isn't running")
    expect run_command("--spare 12") == spare_for(11)

    hidden = each(11, 12, 30)
    main_host().edit_disk(disk => { disk.denied = ["/proc/{hidden}/fd"] })
    expect run_command("--spare 12")
      == refused("can't inspect process {hidden}: \"/proc/{hidden}/fd\": access is denied")
  })
}

test "--spare takes one id and no command" with scenarios {
  rest = each(
    "",
    "0",
    "20 10",
    "20 20",
    "10 --spare 20",
    "10 --spare=20",
    "20 --before xz -k reel",
    "--before xz",
  )
  with_studio(() => {
    ask_from("ep1")
    for pid in [10, 20] { launch(pid, "ep1", "xz -k in.srt") }
    result = run_command("--spare {rest}")
    expect result.exit_code == 2 and result.stdout == "" and result.stderr.contains("--spare")
  })
}
