import system { FakeDisk }
import unix { FileControl, FileInfo }
import ./fake_proc { add_context, hold_open, link }

with Fs, Disk, FileInfo, FileControl = FakeDisk.new()

// Process 7 works in /studio/ep1, with ep1/in.srt as its standard input.
fn set_up() {
  for folder in ["/studio/ep1", "/studio/ep2"] { io.make_folders(path(folder)) }
  for name in ["/studio/ep1/in.srt", "/studio/ep2/in.srt"] { io.save(path(name), "text") }
  add_context(7, "/studio/ep1")
  hold_open(7, "/studio/ep1/in.srt", number: 0)
  link("/studio/stdin", "/proc/self/fd/0")
  link("/studio/ep1/next", "../ep2")
  link("/studio/ep1/dangling", "/studio/ep2/out.mp4")
  link("/studio/ep1/loop", "loop")
  io.make_folders("/studio/ep2/deep")
  link("/studio/ep1/deep", "../ep2/deep")
}

fn found(text: Str) -> Lookup {
  look_up(7, Moment.epoch(), Reference { use: :input, path: text })
}

test "every spelling of a file leads to one place" {
  set_up()
  lookup = found(
    each("./in.srt", "../ep1//in.srt", "/studio/ep1/in.srt", "next/../ep1/in.srt", "../stdin")
  )
  expect lookup.place is some(:existing(_)) and lookup.place == found("in.srt").place
  expect lookup.name == "/studio/ep1/in.srt"
}

test "a path through one of the process's own descriptors is a stream, even if that's closed" {
  (text, expected): (Str, Text?) = each(
    ("../stdin", some("0")),
    ("/proc/7/fd/9", some("9")),
    ("/proc/thread-self/fd/3/in.srt", some("3/in.srt")),
    ("/proc/8/fd/0", none),
    ("/proc/self/cwd/in.srt", none),
    ("in.srt", none),
  )
  set_up()
  expect found(text).stream == expected
}

test "a hard link is the same file, and an equal copy isn't" {
  set_up()
  file_details.make_hard_link("/studio/ep1/in.srt", "/studio/hard.srt")
  expect found("../hard.srt").place == found("in.srt").place
  expect found("../ep2/in.srt").place != found("in.srt").place
}

test ".. after a link goes up from where the link leads" {
  set_up()
  expect found("deep/../in.srt").name == "/studio/ep2/in.srt"
}

test "every spelling of a file that isn't there yet leads to one place" {
  set_up()
  lookup = found(each("next/out.mp4", "dangling", "/studio/ep2/./out.mp4"))
  expect lookup.place is some(:planned(_, _)) and lookup.place == found("../ep2/out.mp4").place
  expect lookup.name == "/studio/ep2/out.mp4" and lookup.place != found("out.mp4").place
}

test "what can't be followed leads nowhere" {
  set_up()
  expect found(each("", "loop", "/proc/self/fd/9")).place is none
  expect found("x".repeat(300)).place is none
}

test "the time at which a link or a folder on the way was put in place is found" {
  set_up()
  before = found("/studio/ep2/in.srt").redirected
  Fs.time += 60_000_000_000
  link("/studio/new", "ep2")
  link("/studio/ep1/out", "../ep2")
  expect found("/studio/ep2/in.srt").redirected == before
  expect found("/studio/new/in.srt").redirected > found("next/in.srt").redirected
  io.rename("/studio/ep2", "/studio/ep3")
  expect found("/studio/ep3/in.srt").redirected > before
}

test "a file is known by its disk too, and is empty only if it has no bytes" {
  set_up()
  io.save("/tmp/lock", "")
  (some(lock), some(subtitles)) =
    (file_at("/tmp/lock"), file_at("/studio/ep1/in.srt")) else panic("both are there")
  expect lock.id.device != subtitles.id.device
  expect lock.is_empty and not subtitles.is_empty
}

fn kind_with(kind: system.FileKind, major: Int, minor: Int, name: Str) -> Kind {
  root = file_details.metadata("/", true) else panic("there's a root")
  kind_of(Metadata { ..root, kind, major, minor }, name)
}

test kind_with {
  :file, 0, 0, "/studio/in.srt"          => :regular
  :file, 0, 0, "/studio/proc/sys/in.srt" => :regular
  :file, 0, 0, "/processed/in.srt"       => :regular
  :file, 0, 0, "/system.srt"             => :regular
  :file, 0, 0, "/proc/7/stat"            => :bookkeeping
  :file, 0, 0, "/sys/kernel/profiling"   => :bookkeeping
  :folder, 0, 0, "/studio"               => :folder
  :pipe, 0, 0, ""                        => :pipe
  :socket, 0, 0, ""                      => :socket
  :block_device, 11, 0, "/dev/sr0"       => :device
  :char_device, 81, 0, "/dev/video0"     => :device
  :char_device, 1, 5, "/dev/zero"        => :device
  :char_device, 1, 3, "/dev/null"        => :null
  :char_device, 4, 1, "/dev/tty1"        => :terminal
  :char_device, 5, 0, "/dev/tty"         => :terminal
  :char_device, 136, 3, "/dev/pts/3"     => :terminal
  :unknown, 0, 0, ""                     => :bookkeeping
}
