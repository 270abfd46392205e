import ./samples { file, reading, writing }

fn of_a_pipe(held: Descriptor) -> Descriptor {
  Descriptor { ..held, file: File { id: held.file.id, kind: :pipe } }
}

fn run_below(parent: Pid?) -> ToolRun {
  ToolRun { pid: 30, parent, prints_to: [file(7).id, file(8).id] }
}

test "the pipes that a job or its child reads the tool's words from are left out, and no others" {
  others = [reading(1), writing(2), of_a_pipe(reading(9))]
  replies = [of_a_pipe(reading(7)), of_a_pipe(reading(8)), of_a_pipe(writing(8))]
  expect without_replies(replies[..] + others, [10, 11], [run_below(each(10, 11))]) == others
}

test "a pipe that the job prints to still counts when the tool inherits it" {
  open = [of_a_pipe(Descriptor { ..writing(7), number: 1, reads: each(false, true) })]
  expect without_replies(open, [10], [run_below(10)]) == open
}

test "a pipe still counts if the tool that writes it isn't the job's own" {
  open = [of_a_pipe(reading(7))]
  expect without_replies(open, [10], [run_below(each(none, some(5)))]) == open
}

test "a file or a named pipe still counts, though the tool prints to it" {
  open = [Descriptor { ..reading(7), file: File { ..file(7), kind: each(:regular, :pipe) } }]
  expect without_replies(open, [10], [run_below(10)]) == open
}
