const described = """
  program export export.py
    input -i
    output -o
    folder --fonts
    value -l
    mixed-value -f
  """

fn invocation(line: Str) -> Invocation {
  Invocation.of(descriptions.parse(described), commands.parse(line.words().map(word => copy word)))
}

fn references(line: Str) -> Text {
  invocation(line).references.map(reference => "{reference.use.name}:{reference.path}").join(" ")
}

test references {
  "export -o b -l de -i a --fonts f" => "folder:f input:a output:b"
  "export -i - -o -"                 => "input:/dev/stdin output:/dev/stdout"
  "export -i pipe: -o pipe:07"       => "input:/dev/stdin output:/dev/fd/7"
  "export -i pipe:a -o pipe:7.mp4"   => "input:pipe:a output:pipe:7.mp4"
  "python3 bin/export.py -i a"       => "script:bin/export.py input:a"
  "export -gterms"                   => "mention:-gterms mention:terms"
  "export --terms=a,b"               => "mention:--terms=a,b mention:a,b mention:--terms mention:a mention:b"
  "export -f s=a -l b"               => "mention:s=a mention:a mention:s"
  "dub a"                            => "mention:a"
}

fn mentions(word: Str, name: Str) -> Bool { mentions_in(word).any(found => found.path == name) }

test mentions {
  "subtitles=My shows/'Ep 1'.srt", "My shows/Ep 1.srt"         => true
  "subtitles='filename=Ep 1, [de].srt:si=0'", "Ep 1, [de].srt" => true
  `subtitles='Ep\ 1.srt'`, "Ep 1.srt"                          => true
  `subtitles=Ep\\ 1\\:a.srt,hflip`, "Ep 1:a.srt"               => true
  `subtitles=Bob\\\'s 1.srt,hflip`, "Bob's 1.srt"              => true
  "subtitles=Bob's 1.srt,hflip", "Bob's 1.srt"                 => true
  "movie=logo 1@2x.png[logo]", "logo 1@2x.png"                 => true
  "--files=a.srt b.srt", "a.srt"                               => true
  "subtitles=Ep 1 [de].srt:si=0", "Ep 1 [de].srt"              => false
}

test "the spelling of a path is left out of the form, and that of a value isn't" {
  expect invocation("export -i a").form == invocation("export -i ./a").form
  expect invocation("export -l a").form != invocation("export -l ./a").form
}

test "a program goes by its first name" { expect invocation("export.py").program == "export" }

test "the working folder counts wherever it isn't known which words are files" {
  expect not invocation("export -i a --fast").uses_working_folder
  expect invocation("export -i a extra").uses_working_folder
  expect invocation("dub /a").uses_working_folder
}

fn looks_like_a_file(path: Str) -> Bool { Reference { use: :mention, path }.looks_like_a_file() }

test looks_like_a_file {
  "later.srt"          => true
  "out/log"            => true
  "slow"               => false
  "2.5"                => false
  "30000/1001"         => false
  "--dump=/logs/a.txt" => false
  "-d/logs/a.txt"      => false
}

fn built_in_match(a: Str, b: Str) -> Bool {
  [x, y] = [a, b].map(
    line => Invocation.of(
      descriptions.built_in(),
      commands.parse(line.words().map(word => copy word)),
    )
  ) else panic("there are two")
  x == y
}

test built_in_match {
  "ffmpeg -i a -c:v h264 -crf 20 b", "ffmpeg -y -v error -i a -crf 20 -vcodec h264 b" => true
  "ffmpeg -ss 5 -i a b", "ffmpeg -i a -ss 5 b"                     => false
  "ffmpeg -i a -c copy -c:v h264 b", "ffmpeg -i a -c:v h264 -c copy b" => false
  "ffmpeg -i a -vf x -filter:v y b", "ffmpeg -i a -filter:v y -vf x b" => false
  "ffmpeg -i a -vf x -vf y b", "ffmpeg -i a -vf y -vf x b"         => false
  "ffmpeg -i a -vf x -af y b", "ffmpeg -i a -vf y -af x b"         => false
  "ffmpeg -i a -vf hflip,vflip b", "ffmpeg -i a -vf vflip,hflip b" => false
  "pandoc -s a.md -t docx -o b", "pandoc --output=b --to docx --standalone a.md" => true
  "xz -9 -kc a", "xz -T2 --stdout --keep -9 a"                     => true
  "xz -1 -9 a", "xz -9 -1 a"                                       => false
}

table Setting | text: Str {
  video       | "-vf subtitles=de.srt"
  audio       | "-af arnndn=voice.rnnn"
  graph       | "-filter_complex movie=logo.png[a];[0][a]overlay"
  flags       | "-movflags +faststart"
  codec       | "-c:v libx264"
  quality     | "-crf 20"
  silent      | "-an"
}

type Side = input | first_output | second_output
data Position { side: Side, order: u8 }

fn command_with(placed: [(Setting, Position)]) -> Text {
  var line = "ffmpeg"
  for (side, file) in [(Side.input, "-i in"), (:first_output, "a"), (:second_output, "b")] {
    for (setting, position) in placed.sorted_by(((_, position)) => position.order) {
      if position.side == side { line.add(" {setting.text}") }
    }

    line.add(" {file}")
  }

  line
}

test "an ffmpeg option's file matters, and its place among that file's doesn't" (
  drawn: Map<Setting, (Position, u8, Side?)>,
) {
  before = drawn.map((setting, (position, _, _)) => (setting, position))
  after = drawn.map((setting, (position, order, side)) => {
    (setting, Position { side: side else position.side, order })
  })

  has_same_files = drawn.all((_, (position, _, side)) => side is none or side == position.side)
  expect built_in_match(command_with(before), command_with(after)) == has_same_files
}

fn mentions_a_stream(word: Str) -> Bool { mentions_in(word).any(name => name.mentions_a_stream()) }

test mentions_a_stream {
  "-"               => true
  "pipe:3"          => true
  "--log=-"         => true
  "title=One - Two" => false
  "pipe:dream"      => false
}
