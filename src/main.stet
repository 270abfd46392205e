import cli
import io
import system
import ./command_line
import ./descriptions { Description }
import ./findings { Findings }
import ./launches
import ./obstacles { Clearance }
import ./processes { Pid }
import ./refusals { Refusal }
import ./report
import ./spares
import ./survey

const nothing_found: u8 = 0
const something_found: u8 = 1
const trouble: u8 = 2

fn complain(message: Str) -> u8 {
  io.report(trouble, "elsewhere: {system.unquoted_line(message)}")
}

fn load_descriptions(programs_file: cli.File?) -> List<Description> {
  file = programs_file else return descriptions.built_in()
  text = io.read_text(file.path()) catch e { fail Refusal { message: "{e}" } }
  own = descriptions.parse(text) catch e {
    fail Refusal { message: "{file.text()}:{e.line_number}: {e.problem}" }
  }

  descriptions.built_in() + own
}

fn answer_report(described: [Description], pids: [Pid]) -> u8 {
  seen = survey.take_survey(described, pids) catch e { return complain("{e}") }
  found = Findings.of(seen.jobs)
  for problem in seen.problems { _ = complain(problem) }
  io.with_stdout(add => add(report.text(found, Clock.now()))) catch e {
    return complain("the report is incomplete: {e}")
  }

  if not seen.problems.is_empty() { return trouble }
  if found.groups.is_empty() and found.clashes.is_empty() { nothing_found } else { something_found }
}

fn find_clearance(described: [Description], pids: [Pid], command: [Text]) -> Clearance {
  claim if succeeds {
    any launches.foresee returned foreseen {
      any survey.take_survey returned surveyed { result == Clearance.of(foreseen, surveyed) }
    }
  }

  first_look = launches.foresee(described, command)
  var seen = survey.take_survey(described, pids)

  // A file that a job has made meanwhile would have one place for it, and another for the command.
  launch = launches.foresee(described, command)
  if launch.places() != first_look.places() { seen = survey.take_survey(described, pids) }
  Clearance.of(launch, seen)
}

fn answer_before(described: [Description], pids: [Pid], command: [Text]) -> u8 {
  claim if result == nothing_found {
    any find_clearance returned found { found.is_clear() }
  }

  clearance = find_clearance(described, pids, command) catch e { return complain("{e}") }
  for problem in clearance.problems { _ = complain(problem) }
  io.with_stdout(add => add(report.before_text(clearance, Clock.now()))) catch e {
    return complain("the report is incomplete: {e}")
  }

  if clearance.is_clear() { return nothing_found }
  if clearance.problems.is_empty() { something_found } else { trouble }
}

fn answer_spare(described: [Description], pid: Pid) -> u8 {
  claim if result == something_found {
    any survey.survey_around returned seen {
      spares.kept_instead_of(Findings.of(seen.jobs), seen.leader) is not none
    }
  }

  around = survey.survey_around(described, pid) catch e { return complain("{e}") }
  kept = spares.kept_instead_of(Findings.of(around.jobs), around.leader)
  io.write_stdout(report.spare_text(kept)) catch e { return complain("the answer was lost: {e}") }
  if kept is none { nothing_found } else { something_found }
}

fn main() -> u8 {
  // It only looks: it changes no file, and neither starts nor signals a process.
  claim never uses files except [files.read]
  claim never uses programs

  // A failure would exit with 1, which tells a script to quit.
  claim succeeds

  given = command_line.read() catch e { return cli.report(e) }
  described = load_descriptions(given.programs_file()) catch e { return complain(e.message) }
  question = given.question() catch e { return complain(e.message) }
  match question {
    :report(pids) => answer_report(described, pids)
    :before(pids, command) => answer_before(described, pids, command)
    :spare(pid) => answer_spare(described, pid)
  }
}
