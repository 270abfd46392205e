import ./files { File }
import ./findings { Findings }
import ./jobs { are_duplicates }
import ./processes { Pid }
import ./samples { at_second, file, job, writing }

// Each word is an open file: its inode, after "rw" if it's read too. It has been written just now,
// unless it's "old", and it may be "gone" or a "pipe".
fn job_with(pid: Int, outputs: Str) -> Job {
  open = outputs.words().map(word => {
    inode = word.cut('-').0.trim_prefix("rw").to_int() else panic("expected an inode")
    file = File {
      ..file(inode),
      kind: if word.ends_with("pipe") { :pipe } else { :regular },
      is_deleted: word.ends_with("gone"),
      changed: at_second(if word.ends_with("old") { 0 } else { 100 }),
    }

    Descriptor { ..writing(inode), file, reads: word.starts_with("rw") }
  })

  job(pid, "export -i 1", open)
}

fn is_relaunch(earlier: Str, later: Str) -> Bool {
  settled = settle([job_with(4, earlier), job_with(5, later)])
  are_duplicates(settled[0], settled[1])
}

test is_relaunch {
  "2-gone", "3"                       => true
  "2-gone", "3-old"                   => true
  "2-gone 4-gone", "3 5"              => true
  "2-gone 4", "3 4"                   => true
  "2-gone", "3 rw4-gone"              => true
  "rw2-gone", "rw3"                   => true
  "rw2-gone rw4-gone", "rw3 rw5-gone" => true
  "2", "3"                            => false
  "2", "3-gone"                       => false
  "2-gone", "3-gone"                  => false
  "2-gone", ""                        => false
  "", "3"                             => false
  "2-gone 4", "3 5"                   => false
  "2-gone 4", "3"                     => false
  "2-gone", "3 5"                     => false
  "2-gone 4-pipe", "3 5-pipe"         => false
  "2-gone", "3 5-pipe"                => false
  "rw2-gone", "3"                     => false
  "rw2-gone", "rw3-old"               => false
  "rw2-gone", "rw3 rw4-gone"          => false
}

test "a lost output goes with the newest job, and doesn't join two that exist" {
  [lost, older, newest] = settle([job_with(4, "2-gone"), job_with(5, "3"), job_with(6, "7")])
    else panic("there are three")
  expect are_duplicates(lost, newest)
  expect not are_duplicates(lost, older) and not are_duplicates(older, newest)
}

// A made-up folder in which no argument names a job's output, as with `export -i 1 > a`.
type Source = one | two
type Name = a | b
type Step = replace(Source, Name) | reopen(Source, Name) | delete(Name)
type Steps = List<Step> where it.size <= 8
data Launch { pid: Int, source: Source, inode: Int }

// Returns the launches in order, and the inodes that still have a name.
fn play(steps: Steps) -> (List<Launch>, List<Int>) {
  var launches = List<Launch>(), folder = Map<Name, Int>()
  for at, step in steps {
    match step {
      :delete(name) => _ = folder.swap_remove(name)
      :replace(source, name) | :reopen(source, name) => {
        if step is :replace(_, _) or not folder.has(name) { folder[name] = 100 + at }
        inode = folder.get(name) else panic("it has been made")
        launches.push(Launch { pid: 10 + at, source, inode })
      }
    }
  }

  (launches, folder.values())
}

test "wasted copies are stopped, and every file that exists keeps its writer" (
  steps: Steps,
  reads_output: Bool,
  has_log: Bool,
) {
  (launches, existing) = play(steps)
  jobs = launches.map(launch => {
    output = File {
      ..file(launch.inode),
      is_deleted: not existing.has(launch.inode),
      changed: at_second(130),
    }

    // The earlier a job started, the further it has got.
    var open: List<Descriptor> = [
      Descriptor { ..writing(launch.inode, 100 - launch.pid), file: output, reads: reads_output },
    ]
    if has_log { open.push(Descriptor { ..writing(50), number: 1 }) }
    job(Pid(launch.pid), "export -i {Int(launch.source) + 1}", open)
  })

  groups = Findings.of(jobs).groups
  stopped = groups.flat_map(group => group.to_stop().map(job => Int(job.pid())))
  sound = launches.filter(launch => existing.has(launch.inode))
  for launch in launches {
    is_relaunched = sound.any(later => later.pid > launch.pid and later.source == launch.source)
    if sound.has(launch) {
      expect sound.any(other => {
        other.inode == launch.inode and other.source == launch.source and not stopped.has(other.pid)
      })
    } else if is_relaunched {
      expect stopped.has(launch.pid)
    }
  }

  for group in groups {
    kept = launches.first_where(launch => launch.pid == group.keep.pid()) else panic("it's a job")
    for launch in launches.filter(launch => group.to_stop().any(job => job.pid() == launch.pid)) {
      expect launch.source == kept.source
      expect launch.inode == kept.inode or not sound.has(launch)
    }
  }
}
