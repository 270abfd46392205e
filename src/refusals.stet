import system

// Why nothing can be said about a command or a job.
pub data Refusal { message: Text }

pub Refusal is Shown {
  fn text(self) -> LogLine { system.unquoted_line(@message) }
}
