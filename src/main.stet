import cli
import io
import system
import ./descriptions { Description }
import ./findings { Findings }
import ./processes { Pid }
import ./report
import ./survey

// Finds running jobs that do the same work or aim at one output, and says which copy to keep.
data Options {
  programs: cli.File?,  // a file that describes more programs than ffmpeg, pandoc and xz
  pids: List<Pid>,      // the jobs to compare (default: all of yours that run a described program)
}

Options is cli.Cli { programs as "-p --programs FILE", pids as "PID" }

const nothing_found: u8 = 0
const something_found: u8 = 1
const trouble: u8 = 2

fn complain(message: Str) -> u8 {
  io.report(trouble, "elsewhere: {system.unquoted_line(message)}")
}

fn run(described: [Description], pids: [Pid]) -> u8 {
  seen = survey.take_survey(described, pids) catch e { return complain("{e}") }
  found = Findings.of(seen.jobs)
  for problem in seen.problems { _ = complain(problem) }
  io.with_stdout(add => add(report.text(found, Clock.now()))) catch e {
    return complain("the report is incomplete: {e}")
  }

  if not seen.problems.is_empty() { return trouble }
  if found.groups.is_empty() and found.clashes.is_empty() { nothing_found } else { something_found }
}

fn main() -> u8 {
  // It only looks: it changes no file, and neither starts nor signals a process.
  claim never uses files except [files.read]
  claim never uses programs

  options = cli.read<Options>("elsewhere") catch e { return cli.report(e) }
  var described = descriptions.built_in()
  if options.programs is some(file) {
    text = io.read_text(file.path()) catch e { return complain("{e}") }
    own = descriptions.parse(text) catch e {
      return complain("{file.text()}:{e.line_number}: {e.problem}")
    }

    described.extend(own)
  }

  run(described, options.pids)
}
