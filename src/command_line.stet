// Reads the tool's own arguments, which ask one of three questions.
import cli
import system
import ./processes { Pid }
import ./refusals { Refusal }

pub type Question =
  | report(pids: List<Pid>)
  | before(pids: List<Pid>, command: List<Text>)
  | spare(Pid)

// Finds running jobs that do the same work or aim at one output, and says which copy to keep.
data Options {
  programs: cli.File?,  // a file that describes more programs than ffmpeg, pandoc and xz
  pids: List<Pid>,      // the jobs to compare (default: all of yours that run a described program)
  before: Bool,         // say whether it's clear to launch the command that follows
  spare: Pid?,          // say whether this job can quit, since another copy is doing its work
}

Options is cli.Cli {
  programs as "-p --programs FILE", pids as "PID", spare as "--spare PID"
}

// Hides the command after --before from cli, which would read its words as this tool's options.
data OwnArguments { count: Int }

OwnArguments is Env {
  forward get, get_hidden, get_any, names

  fn args(self) -> List<system.Setting> { copy Env.args()[..@count] }
}

pub type CommandLine { options: Options, own_words: List<Text>, command: List<Text> }

pub fn read() -> CommandLine {
  var words: List<Text> = Env.args().map(word => "{word}")
  count = words.find("--before").map(at => at + 1) else words.size
  options = with Env = OwnArguments { count } { cli.read<Options>("elsewhere") }
  command = words.split_off(count)
  CommandLine { options, own_words: words, command }
}

pub fn CommandLine.programs_file(self) -> cli.File? { @options.programs }

pub fn CommandLine.question(take self) -> Question {
  if @options.spare is some(pid) {
    // cli keeps just the last value of an option that's repeated.
    is_repeated = @own_words.count(word => word.cut('=').0 == "--spare") > 1
    if is_repeated or not @options.pids.is_empty() or @options.before {
      fail Refusal { message: "--spare can't be used with other ids or with --before" }
    }

    return :spare(pid)
  }

  if @options.before { :before(@options.pids, @command) } else { :report(@options.pids) }
}
