// Installs the real main in a studio on a simulated machine, for every test of the whole program.
import file_details
import tasks
import unix
import server/scenarios { CommandResult, run_command, write_file }
import ./fake_proc { add_context, add_process, link }

const programs = """
  program export
    input -i --input
    output -o --output
    value -l --lang
    ignored-flag -v
    environment VOICE
  """

pub fn with_studio(scene: fn()) {
  files: List<(Str, [u8])> = [
    ("programs", programs),
    ("/bin/tool", "code"),
    ("/studio/ep1/in.srt", "one"),
    ("/studio/ep2/in.srt", "two"),
  ]
  scenarios.run(main, autostart: false, files: files, () => {
    _ = tasks.sleep(1m)
    scene()
  })
}

// Starts a job in a folder of /studio, and lets just over a minute pass.
pub fn launch(pid: Int, folder: Str, line: Str, parent: Int = 1, environment: Str = "") {
  ticks = unix.Process.read_clock(:since_boot) / 10_000_000
  add_process(pid, line, parent, "/studio/{folder}", environment, start_tick: ticks)
  _ = tasks.sleep(70s)
}

// The tool's own entry in /proc is made by hand too, for each id that a run may be given.
pub fn ask_from(folder: Str, environment: Str = "") {
  for name in ["export", "ffmpeg", "pandoc", "xz"] { link("/bin/{name}", "tool") }
  file_details.chmod("/bin/tool", 0o755)
  for pid in 4_000_000..4_000_005 {
    add_context(pid, "/studio/{folder}", "PATH=/bin\0{environment}")
  }
}

pub const one_to_stop = "Checked 2 jobs: 1 copy to stop, 0 contested outputs."
pub const one_contested = "Checked 2 jobs: 0 copies to stop, 1 contested output."

pub fn summary(arguments: Str) -> Text { run_command(arguments).stdout.lines().last() else "" }

pub fn not_spare() -> CommandResult { CommandResult { stdout: "Not spare.\n" } }

// Makes the job's output at one of the tool's looks at the clock, which come between its steps.
shared type OutputMaker { looks_left: Int }

OutputMaker is Clock {
  forward monotonic, monotonic_micros

  fn now(edit self) -> Moment {
    @looks_left -= 1
    if @looks_left == 0 {
      file_details.make_hard_link("/bin/ffmpeg", "/bin/out.mp4") catch _ { panic("the disk works") }
    }

    Clock.now()
  }
}

test "it isn't clear to launch if a job makes its output while the tool looks"
    with Fs, Disk, unix.FileInfo, unix.FileControl = system.FakeDisk.new(),
      Clock = OutputMaker { looks_left: 0 },
      unix.Process, unix.ProcessControl = unix.FakeProcess.new() {
  add_process(10, "ffmpeg out.mp4", program: "/bin/ffmpeg")
  file_details.chmod("/bin/ffmpeg", 0o755)
  add_context(unix.Process.pid(), "/bin")

  Clock.looks_left = each(1..=3)
  clearance =
    find_clearance(descriptions.built_in(), [], ["./ffmpeg", "-i", "out.mp4", "small.mp4"])
  expect clearance.obstacles.map(obstacle => obstacle.conflict) == [:not_finished("/bin/out.mp4")]
  expect io.exists("/bin/out.mp4")
}

test "mistakes in the command line and the descriptions" with scenarios {
  with_studio(() => {
    write_file("bad", "program a\nswitch -x\n")
    expect run_command("-p bad")
      == CommandResult { exit_code: 2, stderr: "elsewhere: bad:2: unknown word switch\n" }
    expect run_command("-p gone")
      == CommandResult { exit_code: 2, stderr: "elsewhere: \"gone\": no such file or folder\n" }
    expect run_command("")
      == CommandResult { exit_code: 2, stderr: "elsewhere: \"/proc\": no such file or folder\n" }
    for pid in ["0", "x", "99999999999999999999"] { expect run_command(pid).exit_code == 2 }
    expect run_command("--help").stdout.contains("usage")
  })
}
