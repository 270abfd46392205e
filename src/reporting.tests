// Runs the report on the simulated machine.
import io
import tasks
import server/scenarios { CommandResult, main_host, run_command, write_file }
import ./fake_proc { OpenMode, hold_open, link }
import ./main { launch, one_contested, one_to_stop, summary, with_studio }

table Stream  | arguments: Str             | number: Int {
  dash_in     | "-i - out.mp4"             | 0
  pipe_in     | "-i pipe: out.mp4"         | 0
  fd_in       | "-i fd: out.mp4"           | 0
  numbered_in | "-i pipe:0 out.mp4"        | 0
  other_in    | "-i pipe:4 out.mp4"        | 4
  dash        | "-i in.srt -"              | 1
  device      | "-i in.srt /dev/stdout"    | 1
  pipe        | "-i in.srt pipe:"          | 1
  fd          | "-i in.srt fd:"            | 1
  numbered    | "-i in.srt out.mp4 pipe:1" | 1
  other       | "-i in.srt pipe:13"        | 13
  with_format | "-i in.srt -f mp4 pipe:7"  | 7
}

test "a relaunch is found through its wrapper, its spelling and its folder" with scenarios {
  with_studio(() => {
    launch(10, "ep1", "timeout 60 export -i in.srt -o out.mp4 -l de")
    launch(11, "ep1", "export -i in.srt -o out.mp4 -l de", parent: 10)
    launch(20, "ep2", "/bin/export -vlde --output=../ep1/out.mp4 --input /studio/ep1/in.srt")
    hold_open(11, "/studio/ep1/in.srt", offset: 2)
    report = """
      Duplicates: 2 copies of export
        keep 11  export -i in.srt -o out.mp4 -l de
             in /studio/ep1, started 2m ago, under timeout 10
        stop 20  /bin/export -vlde '--output=../ep1/out.mp4' --input /studio/ep1/in.srt
             in /studio/ep2, started 1m ago
        Keep 11. It's furthest along.
        To stop the rest: kill -KILL 20

      Checked 2 jobs: 1 copy to stop, 0 contested outputs.

      """
    for pids in ["", "10 20", "20 11 10 20"] {
      expect run_command("-p programs {pids}") == CommandResult { exit_code: 1, stdout: report }
    }

    expect run_command("-p programs 10 11")
      == CommandResult { stdout: "Checked 1 job: 0 copies to stop, 0 contested outputs.\n" }
  })
}

test "one command in two folders is two jobs, which may aim at one output" with scenarios {
  with_studio(() => {
    launch(10, "ep1", "export -i in.srt -o ../out.mp4")
    launch(20, "ep2", "export -i in.srt -o ../out.mp4")
    result = run_command("-p programs")
    expect result.exit_code == 1
    expect result.stdout.starts_with("Different jobs aiming at one output: /studio/out.mp4\n")
    expect result.stdout.ends_with("0 copies to stop, 1 contested output.\n")
  })
}

test "a child's open file and a described variable each set a job apart" with scenarios {
  with_studio(() => {
    for pid in [10, 20, 30] {
      launch(pid, "ep1", "export -i in.srt", environment: if pid == 30 { "VOICE=b" } else { "" })
    }

    expect summary("-p programs") == "Checked 3 jobs: 1 copy to stop, 0 contested outputs."
    launch(21, "ep1", "helper", parent: 20)
    hold_open(21, "/studio/ep2/in.srt")
    expect summary("-p programs") == "Checked 3 jobs: 0 copies to stop, 0 contested outputs."
  })
}

test "a job that can't be seen is reported, and the rest are still compared" with scenarios {
  with_studio(() => {
    for pid in [10, 20, 30] { launch(pid, "ep1", "export -i in.srt") }
    main_host().edit_disk(disk => { disk.denied = ["/proc/10/fd"] })
    result = run_command("-p programs 10 20 30 40")
    expect result.exit_code == 2 and result.stdout.contains("To stop the rest: kill -KILL 30\n")
    expect result.stderr == """
      elsewhere: process 40 isn't running
      elsewhere: can't inspect process 10: "/proc/10/fd": access is denied

      """
  })
}

test "inputs in another order are other work, though one follows an unknown option" with scenarios {
  (first, second, expected) =
    each(("-T1 -c a -9 b", "-T1 -c -9 b a", one_contested), ("-kf -9 a", "-kf a -9", one_to_stop))
  with_studio(() => {
    for name in ["a", "b", "all.xz"] { write_file("/studio/ep1/{name}", name) }
    _ = tasks.sleep(1s)
    for (pid, line) in [(10, first), (20, second)] {
      launch(pid, "ep1", "xz {line}")
      hold_open(pid, "/studio/ep1/all.xz", :write_only, 1)
    }

    expect summary("") == expected
  })
}

test "a descriptor stands for its file, however it's spelled" with scenarios {
  (stream, second) = (each(Stream.all), each("a", "b"))
  mode: OpenMode = if stream.number % 2 == 1 { :write_only } else { :read_only }
  with_studio(() => {
    io.make_folders("/dev")
    for (name, entry) in [("fd", "fd"), ("stdin", "fd/0"), ("stdout", "fd/1")] {
      link("/dev/{name}", "/proc/self/{entry}")
    }

    for name in ["a", "b"] { write_file("/studio/{name}", "") }
    for (pid, name) in [(10, "a"), (20, second)] {
      launch(pid, "ep1", "ffmpeg {stream.arguments}")
      hold_open(pid, "/studio/{name}", mode, stream.number)
    }

    expect (summary("") == one_to_stop) == (second == "a")
  })
}
