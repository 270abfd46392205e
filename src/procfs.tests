import system { FakeDisk }
import unix { FileControl, FileInfo }

with Fs, Disk, FileInfo, FileControl = FakeDisk.new()

const stat = "7 (a) R (b) T 3 7 7 1083436 7 4194304 1 0 0 0 100 20 3 4 20 0 1 0 5000 8192 9\n"

fn add_process(pid: Int, cmdline: [u8]) {
  Fs.files["/proc/{pid}/stat"] = copy stat.bytes
  Fs.files["/proc/{pid}/cmdline"] = copy cmdline
}

test "a process is read, whatever its name holds" {
  add_process(7, "export\0\0a b\0")
  expect all_processes() == [
    Process {
      pid: 7,
      parent: 3,
      words: ["export", "", "a b"],
      started: 50s,
      cpu_time: 1270ms,
      is_suspended: true,
      terminal: "pts/300",
    },
  ]
}

test "what isn't a running program is left out" {
  add_process(7, "")
  add_process(8, "hidden\0")
  Fs.denied = ["/proc/8/cmdline"]
  Fs.files["/proc/9/cmdline"] = copy "ending\0".bytes
  Fs.files["/proc/uptime"] = []
  expect all_processes().is_empty()
}

test "arguments that aren't UTF-8 stay distinct" {
  expect split_at_nuls([0xe9, 0]) != split_at_nuls([0xe8, 0])
}

test "a damaged entry is an error" {
  add_process(7, "export\0")
  Fs.files["/proc/7/stat"] = copy "7 (a) R 3".bytes
  expect all_processes() fails Malformed { name: "/proc/7/stat" }
}

test "a process that has ended or been replaced isn't still running" {
  add_process(7, "export\0")
  earlier = all_processes()[0]
  expect is_still_running(earlier)
  expect not is_still_running(Process { ..earlier, started: 49s })
  add_process(7, each("", "other\0"))
  expect not is_still_running(earlier)
}

test "variables are found by their whole names" {
  Fs.files["/proc/7/environ"] = copy "LANGUAGE=de\0LANG=a=b\0".bytes
  expect variables(7, ["LANG", "LAN"]) == [some("a=b"), none]
}

test "a descriptor's access is read" {
  Fs.files["/proc/7/fdinfo/3"] = copy "pos:\t12\nflags:\t0102001\nmnt_id:\t32\n".bytes
  Fs.files["/proc/7/fdinfo/4"] = copy "pos:\t0\nflags:\t0100000\nlock:\t1: FLOCK\n".bytes
  expect access(7, 3)
    == Access { reads: false, writes: true, appends: true, is_locked: false, offset: 12 }
  expect access(7, 4)
    == Access { reads: true, writes: false, appends: false, is_locked: true, offset: 0 }
  expect access(7, 5) is none
}
