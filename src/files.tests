fn opened(number: Int, mode: Str, kind: Kind) -> Descriptor {
  Descriptor {
    number,
    file: File {
      id: FileId { device: 1, inode: 1 },
      kind,
      is_empty: mode.contains("empty"),
      is_deleted: mode.contains("deleted"),
    },
    reads: mode.contains("read"),
    writes: mode.contains("write"),
    is_locked: mode.contains("locked"),
  }
}

fn counts_as(number: Int, mode: Str, kind: Kind) -> Text {
  descriptor = opened(number, mode, kind)
  match (descriptor.is_input([descriptor]), descriptor.is_output([descriptor])) {
    (true, true) => "both"
    (true, false) => "input"
    (false, true) => "output"
    (false, false) => "neither"
  }
}

test counts_as {
  3, "read", :regular               => "input"
  3, "read empty", :regular         => "input"
  3, "read locked", :regular        => "input"
  3, "read deleted", :regular       => "input"
  3, "read write", :regular         => "both"
  3, "write", :regular              => "output"
  3, "read empty locked", :regular  => "neither"
  9, "write empty locked", :regular => "neither"
  3, "read write deleted", :regular => "neither"
  0, "read write deleted", :regular => "input"
  1, "read write deleted", :regular => "output"
  2, "write", :regular              => "neither"
  3, "read", :folder                => "input"
  0, "read", :pipe                  => "input"
  1, "write", :pipe                 => "output"
  0, "read write", :socket          => "input"
  1, "read write", :socket          => "output"
  1, "write", :device               => "output"
  3, "read write", :socket          => "neither"
  0, "read", :device                => "input"
  0, "read write", :terminal        => "neither"
  1, "read write", :terminal        => "neither"
  0, "read", :null                  => "neither"
  1, "write", :null                 => "neither"
  0, "read", :bookkeeping           => "neither"
}

test "a pipe with both of its ends in the job is the job's own business" {
  ends = [opened(0, "read", :pipe), opened(1, "write", :pipe)]
  expect not ends[0].is_input(ends) and not ends[1].is_output(ends)
}

test "a file that both streams are appended to is a log" {
  replaced = opened(1, "write", :regular)
  appended = Descriptor { ..replaced, appends: true }
  errors = Descriptor { ..appended, number: 2 }
  expect not appended.is_output([appended, errors])
  expect appended.is_output([appended]) and replaced.is_output([replaced, errors])
}

test purpose_of {
  "/studio/out.mp4"                => :unknown
  "/tmp/out.mp4"                   => :unknown
  "/studio/.exports/out"           => :unknown
  "/studio/temp mix.wav"           => :unknown
  "/studio/reel.part1"             => :unknown
  "/studio/ep1.log.mov"            => :unknown
  ""                               => :unknown
  "/studio/out.mp4.part"           => :temporary
  "/studio/out.partial"            => :temporary
  "/studio/out.tmp4711.mp4"        => :temporary
  "/studio/.out.mp4.Xa3f"          => :temporary
  "/tmp/tmpx8k2"                   => :temporary
  "/studio/ffmpeg2pass-0.log.temp" => :temporary
  "/studio/export-4711.log"        => :log
}

fn is_within(name: Text?, folder: Text?) -> Bool {
  File { id: FileId { device: 1, inode: 1 }, name }.is_within(File {
    id: FileId { device: 1, inode: 2 },
    kind: :folder,
    name: folder,
  })
}

test is_within {
  "/de/guide.md", "/de"     => true
  "/de/a/b/guide.md", "/de" => true
  "/de", "/"                => true
  "/de.old/guide.md", "/de" => false
  "/old/de/guide.md", "/de" => false
  "/de", "/de/a"            => false
  none, "/de"               => false
  "/de/guide.md", none      => false
}
