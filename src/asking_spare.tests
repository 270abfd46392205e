// Runs --spare on the simulated machine.
import server/scenarios { CommandResult, main_host, run_command }
import ./main { ask_from, launch, not_spare, with_studio }

fn spare_for(kept: Int) -> CommandResult {
  CommandResult { exit_code: 1, stdout: "Spare: {kept} is doing this work.\n" }
}

fn refused(reason: Str) -> CommandResult {
  CommandResult { exit_code: 2, stderr: "elsewhere: {reason}\n" }
}

test "a relaunch is spare, by its own id, its wrapper's or its child's" with scenarios {
  with_studio(() => {
    launch(10, "ep1", "export -i in.srt -o out.mp4")
    launch(20, "ep1", "timeout 60 export --output=out.mp4 -vi ./in.srt")
    launch(21, "ep1", "export --output=out.mp4 -vi ./in.srt", parent: 20)
    launch(22, "ep1", "xz", parent: 21)
    launch(30, "ep1", "export -i in.srt -l fr -o out.mp4")
    launch(40, "ep2", "export -i in.srt -o ../ep1/out.mp4")
    for pid in [20, 21, 22] {
      expect run_command("-p programs --spare {pid}") == spare_for(10)
    }

    for pid in [10, 30, 40] {
      expect run_command("--spare {pid} -p programs") == not_spare()
    }
  })
}

test "--spare only says why if its id doesn't pick one job, or a job can't be seen" with scenarios {
  with_studio(() => {
    launch(10, "ep1", "bash")
    for pid in [11, 12] { launch(pid, "ep1", "xz -k in.srt", parent: 10) }
    launch(20, "ep1", "sleep 60")
    launch(30, "ep2", "pandoc in.srt")
    expect run_command("--spare 10") == refused("process 10 has 2 jobs, so give one of them")
    expect run_command("--spare 20")
      == refused("process 20 has no job that runs a described program")
    expect run_command("--spare 40") == refused("process 40 isn't running")
    expect run_command("--spare 12") == spare_for(11)

    hidden = each(11, 12, 30)
    main_host().edit_disk(disk => { disk.denied = ["/proc/{hidden}/fd"] })
    expect run_command("--spare 12")
      == refused("can't inspect process {hidden}: \"/proc/{hidden}/fd\": access is denied")
  })
}

test "--spare takes one id and no command" with scenarios {
  rest = each(
    "",
    "0",
    "20 10",
    "20 20",
    "10 --spare 20",
    "10 --spare=20",
    "20 --before xz -k reel",
    "--before xz",
  )
  with_studio(() => {
    ask_from("ep1")
    for pid in [10, 20] { launch(pid, "ep1", "xz -k in.srt") }
    result = run_command("--spare {rest}")
    expect result.exit_code == 2 and result.stdout == "" and result.stderr.contains("--spare")
  })
}
