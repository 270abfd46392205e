import cli
import io
import system
import ./descriptions { Description }
import ./findings { Findings }
import ./launches
import ./obstacles { Answer }
import ./processes { Pid }
import ./report
import ./spares
import ./survey

// Finds running jobs that do the same work or aim at one output, and says which copy to keep.
data Options {
  programs: cli.File?,  // a file that describes more programs than ffmpeg, pandoc and xz
  pids: List<Pid>,      // the jobs to compare (default: all of yours that run a described program)
  before: Bool,         // say whether it's clear to launch the command that follows
  spare: Pid?,          // say whether this job can quit, since another copy is doing its work
}

Options is cli.Cli {
  programs as "-p --programs FILE", pids as "PID", spare as "--spare PID"
}

// Hides the command after --before from cli, which would read its words as this tool's options.
data OwnArguments { count: Int }

OwnArguments is Env {
  forward get, get_hidden, get_any, names

  fn args(self) -> List<system.Setting> { copy Env.args()[..@count] }
}

const nothing_found: u8 = 0
const something_found: u8 = 1
const trouble: u8 = 2

fn complain(message: Str) -> u8 {
  io.report(trouble, "elsewhere: {system.unquoted_line(message)}")
}

fn run(described: [Description], pids: [Pid]) -> u8 {
  seen = survey.take_survey(described, pids) catch e { return complain("{e}") }
  found = Findings.of(seen.jobs)
  for problem in seen.problems { _ = complain(problem) }
  io.with_stdout(add => add(report.text(found, Clock.now()))) catch e {
    return complain("the report is incomplete: {e}")
  }

  if not seen.problems.is_empty() { return trouble }
  if found.groups.is_empty() and found.clashes.is_empty() { nothing_found } else { something_found }
}

fn find_answer(described: [Description], pids: [Pid], command: [Text]) -> Answer {
  claim if succeeds {
    any launches.foresee returned foreseen {
      any survey.take_survey returned surveyed { result == Answer.of(foreseen, surveyed) }
    }
  }

  first_look = launches.foresee(described, command)
  var seen = survey.take_survey(described, pids)

  // A file that a job has made meanwhile would have one place for it, and another for the command.
  launch = launches.foresee(described, command)
  if launch.places() != first_look.places() { seen = survey.take_survey(described, pids) }
  Answer.of(launch, seen)
}

fn ask(described: [Description], pids: [Pid], command: [Text]) -> u8 {
  claim if result == nothing_found {
    any find_answer returned found { found.is_clear() }
  }

  answer = find_answer(described, pids, command) catch e { return complain("{e}") }
  for problem in answer.problems { _ = complain(problem) }
  io.with_stdout(add => add(report.answer_text(answer, Clock.now()))) catch e {
    return complain("the report is incomplete: {e}")
  }

  if answer.is_clear() { return nothing_found }
  if answer.problems.is_empty() { something_found } else { trouble }
}

fn ask_if_spare(described: [Description], pid: Pid) -> u8 {
  claim if result == something_found {
    any survey.survey_around returned seen {
      spares.kept_instead_of(Findings.of(seen.1), seen.0) is not none
    }
  }

  (leader, jobs) = survey.survey_around(described, pid) catch e { return complain("{e}") }
  kept = spares.kept_instead_of(Findings.of(jobs), leader)
  io.write_stdout(report.spare_text(kept)) catch e { return complain("the answer was lost: {e}") }
  if kept is none { nothing_found } else { something_found }
}

fn main() -> u8 {
  // It only looks: it changes no file, and neither starts nor signals a process.
  claim never uses files except [files.read]
  claim never uses programs

  // A failure would exit with 1, which tells a script to quit.
  claim succeeds

  words: List<Text> = Env.args().map(word => "{word}")
  count = words.find("--before").map(at => at + 1) else words.size
  options = with Env = OwnArguments { count } {
    cli.read<Options>("elsewhere") catch e { return cli.report(e) }
  }

  var described = descriptions.built_in()
  if options.programs is some(file) {
    text = io.read_text(file.path()) catch e { return complain("{e}") }
    own = descriptions.parse(text) catch e {
      return complain("{file.text()}:{e.line_number}: {e.problem}")
    }

    described.extend(own)
  }

  if options.spare is some(pid) {
    // cli keeps just the last value of an option that's repeated.
    is_repeated = words.count(word => word.cut('=').0 == "--spare") > 1
    if is_repeated or not options.pids.is_empty() or options.before {
      return complain("--spare can't be used with other ids or with --before")
    }

    return ask_if_spare(described, pid)
  }

  if options.before { return ask(described, options.pids, words[count..]) }
  run(described, options.pids)
}
