import ./files { File }
import ./jobs { are_duplicates }
import ./samples { at_second, file, job, writing }

// Each word is an open file: its inode, after "rw" if it's read too. It has been written just now,
// unless it's "old", and it may be "gone" or a "pipe".
fn job_with(pid: Int, outputs: Str) -> Job {
  open = outputs.words().map(word => {
    inode = word.cut('-').0.trim_prefix("rw").to_int() else panic("expected an inode")
    file = File {
      ..file(inode),
      kind: if word.ends_with("pipe") { :pipe } else { :regular },
      is_deleted: word.ends_with("gone"),
      changed: at_second(if word.ends_with("old") { 0 } else { 100 }),
    }

    Descriptor { ..writing(inode), file, reads: word.starts_with("rw") }
  })

  job(pid, "export -i 1", open)
}

fn is_relaunch(earlier: Str, later: Str) -> Bool {
  settled = settle([job_with(4, earlier), job_with(5, later)])
  are_duplicates(settled[0], settled[1])
}

test is_relaunch {
  "2-gone", "3"                       => true
  "2-gone", "3-old"                   => true
  "2-gone 4-gone", "3 5"              => true
  "2-gone 4", "3 4"                   => true
  "2-gone", "3 rw4-gone"              => true
  "rw2-gone", "rw3"                   => true
  "rw2-gone rw4-gone", "rw3 rw5-gone" => true
  "2", "3"                            => false
  "2", "3-gone"                       => false
  "2-gone", "3-gone"                  => false
  "2-gone", ""                        => false
  "", "3"                             => false
  "2-gone 4", "3 5"                   => false
  "2-gone 4", "3"                     => false
  "2-gone", "3 5"                     => false
  "2-gone 4-pipe", "3 5-pipe"         => false
  "2-gone", "3 5-pipe"                => false
  "rw2-gone", "3"                     => false
  "rw2-gone", "rw3-old"               => false
  "rw2-gone", "rw3 rw4-gone"          => false
}

test "a lost output goes with the newest job, and doesn't join two that exist" {
  [lost, older, newest] = settle([job_with(4, "2-gone"), job_with(5, "3"), job_with(6, "7")])
    else panic("there are three")
  expect are_duplicates(lost, newest)
  expect not are_duplicates(lost, older) and not are_duplicates(older, newest)
}
