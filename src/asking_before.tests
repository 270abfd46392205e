// Runs --before on the simulated machine.
import tasks
import server/scenarios { CommandResult, main_host, run_command, write_file }
import ./main { ask_from, launch, with_studio }

test "each job that's in the way is listed once, in order, under the first heading that fits"
    with scenarios {
  with_studio(() => {
    ask_from("ep1", environment: "VOICE=a")
    launch(50, "ep1", "export -i in.srt -i ../next.srt -o out.mp4", environment: "VOICE=b")
    launch(40, "ep2", "export -i in.srt -o out.mp4")
    launch(9, "ep2", "export -i in.srt -o ../next.srt")
    launch(30, "ep1", "export -i in.srt -i ../next.srt -o out.mp4", environment: "VOICE=a")
    write_file("/studio/next.srt", "a")
    _ = tasks.sleep(1s)
    launch(20, "ep1", "export -i in.srt -i ../next.srt -o out.mp4", environment: "VOICE=a")
    report = """
      Not finished: /studio/next.srt
        job  9  export -i in.srt -o ../next.srt
             in /studio/ep2, started 3m ago

      Already running
        job  20  export -i in.srt -i ../next.srt -o out.mp4
             in /studio/ep1, started 1m ago

      Looks the same
        job  30  export -i in.srt -i ../next.srt -o out.mp4
             in /studio/ep1, started 2m ago
             can't be compared: /studio/next.srt has changed since the job started

      Would overwrite /studio/ep1/out.mp4
        job  50  export -i in.srt -i ../next.srt -o out.mp4
             in /studio/ep1, started 5m ago

      Checked 5 jobs: 4 in the way.

      """
    command = "--before nohup export --output=out.mp4 -vi in.srt -i /studio/next.srt"
    expect run_command("-p programs {command}") == CommandResult { exit_code: 1, stdout: report }
    expect run_command("40 -p programs {command}")
      == CommandResult { stdout: "Checked 1 job: clear to launch.\n" }
  })
}

test "a book whose chapters are in another order isn't already running" with scenarios {
  (line, heading) = each(
    ("-N body.md intro.md -o book.pdf", "Would overwrite"),
    ("-o book.pdf ./intro.md -N body.md", "Already running"),
  )
  with_studio(() => {
    ask_from("ep1")
    for name in ["intro.md", "body.md"] { write_file("/studio/ep1/{name}", name) }
    _ = tasks.sleep(1s)
    launch(10, "ep1", "pandoc intro.md -N body.md -o book.pdf")
    expect run_command("--before pandoc {line}").stdout.starts_with(heading)
  })
}

test "every word after --before belongs to the command" with scenarios {
  words = each("--help", "-h", "-p gone", "--before xz", "20", "-- -p", "--spare 10")
  with_studio(() => {
    ask_from("ep1")
    launch(10, "ep1", "export {words}")
    expect run_command("-p programs --before export {words}").stdout
      .starts_with("Already running\n")
  })
}

test "it isn't clear to launch if a job can't be seen, and the rest are still listed"
    with scenarios {
  with_studio(() => {
    ask_from("ep1")
    for pid in [10, 20] { launch(pid, "ep1", "xz -k in.srt") }
    main_host().edit_disk(disk => { disk.denied = ["/proc/10/fd"] })
    expect run_command("--before xz -k other") == CommandResult {
      exit_code: 2,
      stdout: "Checked 1 job: 0 in the way.\n",
      stderr: "elsewhere: can't inspect process 10: \"/proc/10/fd\": access is denied\n",
    }

    result = run_command("20 30 --before xz -ke in.srt")
    expect result.exit_code == 2 and result.stderr == "elsewhere: process 30 isn't running\n"
    expect result.stdout.starts_with("May share an output\n  job  20 ")
    expect result.stdout.ends_with("Checked 1 job: 1 in the way.\n")
  })
}
