import file_details
import system { FakeDisk }
import unix { FakeProcess, FileControl, FileInfo, ProcessControl }
import ./doubts { Doubt }
import ./fake_proc { add_process }

with Fs, Disk, FileInfo, FileControl = FakeDisk.new()
with unix.Process, ProcessControl = FakeProcess.new()

fn survey_of(given: [Pid]) -> Survey { take_survey(descriptions.parse("program export"), given) }

fn pids_in(survey: Survey) -> List<List<Int>> {
  survey.jobs.map(job => job.processes().map(process => Int(process.pid)))
}

// The process has to be the first in /proc, so that the next read is of its command line.
fn end_after_one_look(pid: Int) {
  Fs.read.answer_next(:ok(io.read("/proc/{pid}/cmdline")))
  Fs.files["/proc/{pid}/cmdline"] = []
}

test "a job that ends while it's inspected is left out, which is an error if it was given" {
  for pid in [10, 20] { add_process(pid, "export a") }
  is_given = each(false, true)
  end_after_one_look(10)
  survey = survey_of(if is_given { [10, 20] } else { [] })
  expect pids_in(survey) == [[20]]
  expect survey.problems == if is_given { ["process 10 isn't running any more"] } else { [] }
}

fn pids_around(pid: Pid) -> List<Pid> {
  survey_around(descriptions.parse("program export"), pid).jobs.map(job => job.pid())
}

test "any job may end during a survey around one, but for that one" {
  for pid in [10, 20] { add_process(pid, "export a") }
  end_after_one_look(10)
  if each(false, true) {
    expect pids_around(10) fails Refusal { message: "process 10 isn't running any more" }
  } else {
    expect pids_around(20) == [20]
  }
}

test "a child that ends while it's inspected is left out, and its own child isn't" {
  add_process(20, "export a")
  add_process(10, "helper", parent: 20)
  add_process(30, "helper", parent: 10)
  io.remove("/proc/10/fd")
  end_after_one_look(10)
  survey = survey_of([])
  expect pids_in(survey) == [[20, 30]] and survey.problems.is_empty()
}

test "a job isn't compared if a running child's files can't be seen" {
  add_process(10, "export a")
  add_process(11, "helper", parent: 10)
  Fs.denied = ["/proc/11/fd"]
  survey = survey_of([])
  expect survey.jobs.is_empty()
  expect survey.problems == [`can't inspect process 10: "/proc/11/fd": access is denied`]
}

test "another user's job is looked at only if it's given" {
  for pid in [10, 20] { add_process(pid, "export a") }
  file_details.set_metadata(io.Folder.open_to_edit("/proc/20"), user: 1000)
  expect pids_in(survey_of([])) == [[10]]
  expect pids_in(survey_of([10, 20])) == [[10], [20]]
  expect pids_around(10) == [10] and pids_around(20) == [10, 20]
}

test "the tool isn't part of the job that runs it" {
  add_process(10, "export a")
  add_process(unix.Process.pid(), "elsewhere", parent: 10)
  expect pids_in(survey_of([])) == [[10]]
}

test "a forked copy that's given without its parent is in doubt" {
  add_process(10, "dub a")
  add_process(11, "dub a", parent: 10)
  expect survey_of([11]).jobs.map(job => job.doubt) == [some(:forked_copy)]
  expect survey_of([10, 11]).jobs.map(job => job.doubt) == [none]
}

test "a process that hasn't run a program since it was forked is in doubt" (
  flags: u32,
  has_parent: Bool,
) {
  if has_parent { add_process(10, "systemd --user") }
  add_process(11, each("dub a", "export a"), flags: flags)

  // Linux's PF_FORKNOEXEC is the seventh bit.
  expected: Doubt? = if flags / 64 % 2 == 1 { some(:forked_copy) } else { none }
  expect survey_of([11]).jobs.map(job => job.doubt) == [expected]
}

test "two executables of one name do different work" {
  for pid in [10, 20] { add_process(pid, "export a") }
  add_process(30, "export a", program: "/opt/tool")
  [first, second, other] = survey_of([]).jobs else panic("there are three")
  expect jobs.are_duplicates(first, second) and not jobs.are_duplicates(first, other)
}
