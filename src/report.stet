// Words the findings for the person who launched the jobs.
import printf
import shlex
import ./advice { kill_line_for_jobs }
import ./clashes { Clash }
import ./deletions { Loss }
import ./doubts { Doubt }
import ./duplicates { Group }
import ./files
import ./findings { Findings }
import ./jobs { Job }
import ./likeness { Shortfall }
import ./obstacles { Clearance, Conflict, Obstacle }
import ./processes { Pid }

pub fn text(found: Findings, now: Moment) -> Text {
  var sections = found.groups.map(group => group_lines(group, now))
  sections.extend(found.clashes.map(clash => clash_lines(clash, now)))
  warnings = found.jobs.flat_map(job => warning_lines(job, now))
  if not warnings.is_empty() { sections.push(["Worth a look"] + warnings) }
  sections.push([summary(found)])
  join_sections(sections)
}

pub fn before_text(clearance: Clearance, now: Moment) -> Text {
  var sections = clearance.obstacles.map(obstacle => obstacle_lines(obstacle, now))
  verdict = if clearance.is_clear() {
    "clear to launch"
  } else {
    "{clearance.obstacles.size} in the way"
  }

  sections.push(["Checked {clearance.job_count.with_noun("job", "jobs")}: {verdict}."])
  join_sections(sections)
}

pub fn spare_text(kept: Pid?) -> Text {
  if kept is some(pid) { "Spare: {pid} is doing this work.\n" } else { "Not spare.\n" }
}

// Commands and file names are other programs' text, and mustn't fake a line of advice.
fn join_sections(sections: [List<Text>]) -> Text {
  sections
    .map(lines => lines.map(line => printf.replace_control_chars(line) + "\n").join(""))
    .join("\n")
}

fn summary(found: Findings) -> Text {
  checked = found.jobs.size.with_noun("job", "jobs")
  to_stop = found.groups.sum(group => group.to_stop().size).with_noun("copy", "copies")
  contested = found.clashes.size.with_noun("contested output", "contested outputs")
  "Checked {checked}: {to_stop} to stop, {contested}."
}

fn group_lines(group: Group, now: Moment) -> List<Text> {
  claim if not group.to_stop().is_empty() {
    result.last() == "  To stop the rest: {kill_line_for_jobs(group.to_stop())}"
  }

  (to_stop, to_leave) = (group.to_stop(), group.to_leave())
  count = group.others.size + 1
  var lines: List<Text> = ["Duplicates: {count} copies of {group.keep.work.program}"]
  lines.extend(job_lines("keep", group.keep, now))
  for job in to_stop { lines.extend(job_lines("stop", job, now)) }
  for job in to_leave { lines.extend(job_lines("leave", job, now)) }
  lines.push("  Keep {group.keep.pid()}. {group.reason.sentence}")
  for job in to_leave {
    lines.push(
      "  Leave {job.pid()}. It runs under make, which may delete the output if it's stopped."
    )
  }

  if group.shares_an_output() {
    lines.push("  More than one copy has the output open, so check it when the job is done.")
  } else if group.may_have_a_changed_output() {
    lines.push("  A later copy may have changed the output, so check it when the job is done.")
  }

  if not to_stop.is_empty() {
    lines.push("  To stop the rest: {kill_line_for_jobs(to_stop)}")
  }

  lines
}

fn clash_lines(clash: Clash, now: Moment) -> List<Text> {
  var readers = Map<files.FileId, Int>()
  for job in clash.jobs {
    for id in job.work.all_read() { readers.increment(id) }
  }

  var lines: List<Text> = ["Different jobs aiming at one output: {clash.target.name}"]
  for job in clash.jobs {
    lines.extend(job_lines("job", job, now))
    own = job.seen.files_read().filter(file => readers.get(file.id) != clash.jobs.size)
    for name in Set.of(own.map(file => file.name else "a pipe or a deleted file")) {
      lines.push("{indent}reads {name}")
    }
  }

  lines.push("  {clash.difference.sentence}")
  lines
}

fn warning_lines(job: Job, now: Moment) -> List<Text> {
  var warnings = List<Text>()
  if job.doubt is some(doubt) {
    warnings.push("{indent}can't be compared: {doubt_text(doubt)}")
  }

  if job.deletions.loss_to_report() is some(loss) { warnings.push("{indent}is {loss_text(loss)}") }

  if warnings.is_empty() { [] } else { job_lines("job", job, now) + warnings }
}

fn loss_text(loss: Loss) -> Text {
  match loss {
    :nameless => "writing to a file that has been deleted"
    :in_place_of(path) => "writing to a file that has been deleted, and not to {path}"
  }
}

fn doubt_text(doubt: Doubt) -> Text {
  match doubt {
    :hidden_arguments => "its arguments are hidden, as when a program sets its own name"
    :forked_copy => "it shows the command of its parent, so give that process if it's still running"
    :missing(path) => "{path} can't be found"
    :changed(path) => "{path} has changed since the job started"
    :swapped(path) => "{path} has changed since the job started, and may have been swapped"
    :stream(path) => "{path} is a stream, which no two jobs read alike"
    :set_aside(:may_strand_an_output) =>
      "it may have lost an output that another copy is still writing"
    :set_aside(:has_a_sounder_copy) => "it may have lost an output that another copy can still make"
    :set_aside(:writes_its_own_file(path)) =>
      "it's writing {path}, and a job that looks the same isn't"
  }
}

fn obstacle_lines(obstacle: Obstacle, now: Moment) -> List<Text> {
  var lines = [heading(obstacle.conflict)] + job_lines("job", obstacle.job, now)
  if obstacle.conflict is :looks_the_same(shortfall) {
    lines.push("{indent}{shortfall_text(shortfall)}")
  }

  lines
}

fn heading(conflict: Conflict) -> Text {
  match conflict {
    :already_running => "Already running"
    :looks_the_same(_) => "Looks the same"
    :would_overwrite(path) => "Would overwrite {path}"
    :not_finished(path) => "Not finished: {path}"
    :may_share_an_output => "May share an output"
  }
}

fn shortfall_text(shortfall: Shortfall) -> Text {
  match shortfall {
    :doubt(doubt) => "can't be compared: {doubt_text(doubt)}"
    :other_code(running, asked) => "it runs {running}, and the command would run {asked}"
    :deleted_output(loss) => "it's {loss_text(loss)}"
    :unnamed_result(path) => "it's writing {path}, which the command doesn't name"
    :unnamed_input(path) => "it reads {path}, which the command doesn't name"
    :stream(path) => "{path} is a stream, and the command's redirections can't be seen"
  }
}

const indent = "       "

fn job_lines(label: Str, job: Job, now: Moment) -> List<Text> {
  leader = job.seen.leader
  var details: List<Text> = ["in {job.seen.folder.name else "a folder that can't be found"}"]
  if leader.terminal is some(terminal) { details.push("on {terminal}") }
  details.push("started {age_text(now - job.seen.started)} ago")
  if leader.is_suspended { details.push("suspended") }
  for wrapper in job.seen.wrappers {
    details.push("under {wrapper.command().program} {wrapper.pid}")
  }

  command = leader.words.map(word => shlex.quote(word)).join(" ")
  ["  {label.pad_end(4)} {leader.pid}  {command}", "{indent}{details.join(", ")}"]
}

fn age_text(age: Duration) -> Text {
  seconds = max(age, 0s).seconds()  // A start is rounded up, so it can be just ahead of now.
  if age < 1m { return "{seconds}s" }
  if age < 1h { "{seconds / 60}m" } else { "{seconds / 3600}h {seconds / 60 % 60}m" }
}
