// These tests run the real main on a simulated machine, whose /proc they make by hand.
import file_details
import tasks
import unix
import server/scenarios { CommandResult, main_host, run_command, write_file }
import ./fake_proc { OpenMode, add_context, add_process, hold_open, link }

const programs = """
  program export
    input -i --input
    output -o --output
    value -l --lang
    ignored-flag -v
    environment VOICE
  """

pub fn with_studio(scene: fn()) {
  files: List<(Str, [u8])> = [
    ("programs", programs),
    ("/bin/tool", "code"),
    ("/studio/ep1/in.srt", "one"),
    ("/studio/ep2/in.srt", "two"),
  ]
  scenarios.run(main, autostart: false, files: files, () => {
    _ = tasks.sleep(1m)
    scene()
  })
}

// Starts a job in a folder of /studio, and lets just over a minute pass.
pub fn launch(pid: Int, folder: Str, line: Str, parent: Int = 1, environment: Str = "") {
  ticks = unix.Process.read_clock(:since_boot) / 10_000_000
  add_process(pid, line, parent, "/studio/{folder}", environment, start_tick: ticks)
  _ = tasks.sleep(70s)
}

pub const one_to_stop = "Checked 2 jobs: 1 copy to stop, 0 contested outputs."
pub const one_contested = "Checked 2 jobs: 0 copies to stop, 1 contested output."

pub fn summary(arguments: Str) -> Text { run_command(arguments).stdout.lines().last() else "" }

pub fn not_spare() -> CommandResult { CommandResult { stdout: "Not spare.\n" } }

test "mistakes in the command line and the descriptions" with scenarios {
  with_studio(() => {
    write_file("bad", "program a\nswitch -x\n")
    expect run_command("-p bad")
      == CommandResult { exit_code: 2, stderr: "elsewhere: bad:2: unknown word switch\n" }
    expect run_command("-p gone")
      == CommandResult { exit_code: 2, stderr: "elsewhere: \"gone\": no such file or folder\n" }
    expect run_command("")
      == CommandResult { exit_code: 2, stderr: "elsewhere: \"/proc\": no such file or folder\n" }
    for pid in ["0", "x", "99999999999999999999"] { expect run_command(pid).exit_code == 2 }
    expect run_command("--help").stdout.contains("usage")
  })
}

// The tool's own entry in /proc is made by hand too, for each id that a run may be given.
fn ask_from(folder: Str, environment: Str = "") {
  for name in ["export", "ffmpeg", "pandoc", "xz"] { link("/bin/{name}", "tool") }
  file_details.chmod("/bin/tool", 0o755)
  for pid in 4_000_000..4_000_005 {
    add_context(pid, "/studio/{folder}", "PATH=/bin\0{environment}")
  }
}

test "each job that's in the way is listed once, in order, under the first heading that fits"
    with scenarios {
  with_studio(() => {
    ask_from("ep1", environment: "VOICE=a")
    launch(50, "ep1", "export -i in.srt -i ../next.srt -o out.mp4", environment: "VOICE=b")
    launch(40, "ep2", "export -i in.srt -o out.mp4")
    launch(9, "ep2", "export -i in.srt -o ../next.srt")
    launch(30, "ep1", "export -i in.srt -i ../next.srt -o out.mp4", environment: "VOICE=a")
    write_file("/studio/next.srt", "a")
    _ = tasks.sleep(1s)
    launch(20, "ep1", "export -i in.srt -i ../next.srt -o out.mp4", environment: "VOICE=a")
    report = """
      Not finished: /studio/next.srt
        job  9  export -i in.srt -o ../next.srt
             in /studio/ep2, started 3m ago

      Already running
        job  20  export -i in.srt -i ../next.srt -o out.mp4
             in /studio/ep1, started 1m ago

      Looks the same
        job  30  export -i in.srt -i ../next.srt -o out.mp4
             in /studio/ep1, started 2m ago
             can't be compared: /studio/next.srt has changed since the job started

      Would overwrite /studio/ep1/out.mp4
        job  50  export -i in.srt -i ../next.srt -o out.mp4
             in /studio/ep1, started 5m ago

      Checked 5 jobs: 4 in the way.

      """
    command = "--before nohup export --output=out.mp4 -vi in.srt -i /studio/next.srt"
    expect run_command("-p programs {command}") == CommandResult { exit_code: 1, stdout: report }
    expect run_command("40 -p programs {command}")
      == CommandResult { stdout: "Checked 1 job: clear to launch.\n" }
  })
}

test "a book whose chapters are in another order isn't already running" with scenarios {
  (line, heading) = each(
    ("-N body.md intro.md -o book.pdf", "Would overwrite"),
    ("-o book.pdf ./intro.md -N body.md", "Already running"),
  )
  with_studio(() => {
    ask_from("ep1")
    for name in ["intro.md", "body.md"] { write_file("/studio/ep1/{name}", name) }
    _ = tasks.sleep(1s)
    launch(10, "ep1", "pandoc intro.md -N body.md -o book.pdf")
    expect run_command("--before pandoc {line}").stdout.starts_with(heading)
  })
}

test "every word after --before belongs to the command" with scenarios {
  words = each("--help", "-h", "-p gone", "--before xz", "20", "-- -p", "--spare 10")
  with_studio(() => {
    ask_from("ep1")
    launch(10, "ep1", "export {words}")
    expect run_command("-p programs --before export {words}").stdout
      .starts_with("Already running\n")
  })
}

test "it isn't clear to launch if a job can't be seen, and the rest are still listed"
    with scenarios {
  with_studio(() => {
    ask_from("ep1")
    for pid in [10, 20] { launch(pid, "ep1", "xz -k in.srt") }
    main_host().edit_disk(disk => { disk.denied = ["/proc/10/fd"] })
    expect run_command("--before xz -k other") == CommandResult {
      exit_code: 2,
      stdout: "Checked 1 job: 0 in the way.\n",
      stderr: "elsewhere: can't inspect process 10: \"/proc/10/fd\": access is denied\n",
    }

    result = run_command("20 30 --before xz -ke in.srt")
    expect result.exit_code == 2 and result.stderr == "elsewhere: process 30 isn't running\n"
    expect result.stdout.starts_with("May share an output\n  job  20 ")
    expect result.stdout.ends_with("Checked 1 job: 1 in the way.\n")
  })
}

// Makes the job's output at one of the tool's looks at the clock, which come between its steps.
shared type OutputMaker { looks_left: Int }

OutputMaker is Clock {
  forward monotonic, monotonic_micros

  fn now(edit self) -> Moment {
    @looks_left -= 1
    if @looks_left == 0 {
      file_details.make_hard_link("/bin/ffmpeg", "/bin/out.mp4") catch _ { panic("the disk works") }
    }

    Clock.now()
  }
}

test "it isn't clear to launch if a job makes its output while the tool looks"
    with Fs, Disk, unix.FileInfo, unix.FileControl = system.FakeDisk.new(),
      Clock = OutputMaker { looks_left: 0 },
      unix.Process, unix.ProcessControl = unix.FakeProcess.new() {
  add_process(10, "ffmpeg out.mp4", program: "/bin/ffmpeg")
  file_details.chmod("/bin/ffmpeg", 0o755)
  add_context(unix.Process.pid(), "/bin")

  Clock.looks_left = each(1..=3)
  clearance =
    find_clearance(descriptions.built_in(), [], ["./ffmpeg", "-i", "out.mp4", "small.mp4"])
  expect clearance.obstacles.map(obstacle => obstacle.conflict) == [:not_finished("/bin/out.mp4")]
  expect io.exists("/bin/out.mp4")
}

fn spare_for(kept: Int) -> CommandResult {
  CommandResult { exit_code: 1, stdout: "Spare: {kept} is doing this work.\n" }
}

fn refused(reason: Str) -> CommandResult {
  CommandResult { exit_code: 2, stderr: "elsewhere: {reason}\n" }
}

test "a relaunch is spare, by its own id, its wrapper's or its child's" with scenarios {
  with_studio(() => {
    launch(10, "ep1", "export -i in.srt -o out.mp4")
    launch(20, "ep1", "timeout 60 export --output=out.mp4 -vi ./in.srt")
    launch(21, "ep1", "export --output=out.mp4 -vi ./in.srt", parent: 20)
    launch(22, "ep1", "xz", parent: 21)
    launch(30, "ep1", "export -i in.srt -l fr -o out.mp4")
    launch(40, "ep2", "export -i in.srt -o ../ep1/out.mp4")
    for pid in [20, 21, 22] {
      expect run_command("-p programs --spare {pid}") == spare_for(10)
    }

    for pid in [10, 30, 40] {
      expect run_command("--spare {pid} -p programs") == not_spare()
    }
  })
}

test "--spare only says why if its id doesn't pick one job, or a job can't be seen" with scenarios {
  with_studio(() => {
    launch(10, "ep1", "bash")
    for pid in [11, 12] { launch(pid, "ep1", "xz -k in.srt", parent: 10) }
    launch(20, "ep1", "sleep 60")
    launch(30, "ep2", "pandoc in.srt")
    expect run_command("--spare 10") == refused("process 10 has 2 jobs, so give one of them")
    expect run_command("--spare 20")
      == refused("process 20 has no job that runs a described program")
    expect run_command("--spare 40") == refused("process 40 isn't running")
    expect run_command("--spare 12") == spare_for(11)

    hidden = each(11, 12, 30)
    main_host().edit_disk(disk => { disk.denied = ["/proc/{hidden}/fd"] })
    expect run_command("--spare 12")
      == refused("can't inspect process {hidden}: \"/proc/{hidden}/fd\": access is denied")
  })
}

test "--spare takes one id and no command" with scenarios {
  rest = each(
    "",
    "0",
    "20 10",
    "20 20",
    "10 --spare 20",
    "10 --spare=20",
    "20 --before xz -k reel",
    "--before xz",
  )
  with_studio(() => {
    ask_from("ep1")
    for pid in [10, 20] { launch(pid, "ep1", "xz -k in.srt") }
    result = run_command("--spare {rest}")
    expect result.exit_code == 2 and result.stdout == "" and result.stderr.contains("--spare")
  })
}
