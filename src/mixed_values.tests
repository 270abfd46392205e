// Runs the report on jobs that name files inside a value, as in -vf subtitles=de.srt.
import tasks
import server/scenarios { run_command, write_file }
import ./main { launch, one_contested, one_to_stop, summary, with_studio }

table Phrase | text: Str   | needs_quotes: Bool {
  word       | "Episode"   | false
  number     | "1.5"       | false
  accented   | "Grüße"     | false
  aside      | "(final)"   | false
  language   | "[de]"      | true
  listed     | "one, two"  | true
  subtitle   | "Part: a=b" | true
}

type Phrases = List<Phrase> where it.size <= 3
type Spelling = bare | quoted | escaped

table Context | before: Str                       | after: Str {
  alone       | "subtitles="                      | ""
  settings    | "subtitles=si=0:filename="        | ":charenc=UTF-8"
  chain       | "scale=1280:-2, subtitles="       | " , hflip"
  graph       | "[0:v]hflip[a];[a]subtitles="     | "[b];[b]null"
  quotes      | "drawtext=text='a, b',subtitles=" | ":force_style='Bold=1,Outline=2'"
  escapes     | `drawtext=text=It\'s,subtitles=`  | `,select=gt(n\,1)`
  apostrophes | "title=Bob's,terms="              | ",by=Ann"
  at_sign     | "@"                               | ""
}

fn spell(phrases: Phrases, spelling: Spelling) -> (Text, Text) {
  usable = phrases.filter(phrase => spelling is not :bare or not phrase.needs_quotes)
  name = "{usable.map(phrase => "{phrase.text} ").join("")}x.srt"
  written = match spelling {
    :bare => name
    :quoted => "'{name}'"
    :escaped =>
      name.char_list().map(c => if " [],:=".contains("{c}") { "\\{c}" } else { "{c}" }).join("")
  }

  (name, written)
}

// Two launches of the command are duplicates, until the file is edited between them.
fn expect_an_edit_to_count(name: Str, option: Str) {
  with_studio(() => {
    line = "ffmpeg -y -i in.srt {option} out.mp4"
    write_file("/studio/ep1/{name}", "a line\n")
    launch(10, "ep1", line)
    launch(20, "ep1", line)
    expect summary("10 20") == one_to_stop

    write_file("/studio/ep1/{name}", "a line\nand another\n")
    launch(30, "ep1", line)
    result = run_command("10 30")
    expect result.exit_code == 1
    expect result.stdout.ends_with(
      "/studio/ep1/{name} has changed since the job started\n\n{one_contested}\n"
    )
    expect result.stdout.contains("Worth a look\n  job  10 ")
  })
}

fn summary_from_two_folders(filter: Str) -> Text {
  for (pid, folder) in [(10, "ep1"), (20, "ep2")] {
    launch(pid, folder, "ffmpeg -i ../ep1/in.srt -vf {filter} ../out.mp4")
  }

  summary("")
}

fn report_on(first: Str, second: Str, second_folder: Str = "ep1") -> Text {
  for name in ["in.mp4", "ep1/in.mp4", "ep1/de.srt", "ep2/de.srt"] {
    write_file("/studio/{name}", "a")
  }

  _ = tasks.sleep(1s)
  launch(10, "ep1", "ffmpeg {first}")
  launch(20, second_folder, "ffmpeg {second}")
  result = run_command("")
  expect result.exit_code == 1
  result.stdout
}

test "corrected subtitles are new work, though their name has spaces" with scenarios {
  (name, filter) = each(
    ("Episode 1.srt", "subtitles='Episode~1.srt'"),
    ("Episode 1.srt", "subtitles=Episode~1.srt:charenc=UTF-8"),
    ("Episode 1.srt", `subtitles=Episode\~1.srt`),
    ("Episode 1 [de].srt", "scale=1280:-2,subtitles=filename='Episode~1~[de].srt'"),
  )
  expect_an_edit_to_count(name, "{each("-vf", "-af", "-filter_complex", "-filter:v")} {filter}")
}

test "a name with spaces is one file, from whichever folder it's named" with scenarios {
  with_studio(() => {
    for folder in ["", "/ep1", "/ep2"] { write_file("/studio{folder}/Ep v1.5 [de].srt", "a") }
    _ = tasks.sleep(1s)
    (filter, expected) = each(
      ("subtitles='../Ep~v1.5~[de].srt'", one_to_stop),
      (`subtitles=/studio/Ep\~v1.5\~\[de\].srt`, one_to_stop),
      ("subtitles='Ep~v1.5~[de].srt'", one_contested),
      ("subtitles='Ep~gone.srt'", one_contested),
      ("subtitles='../Ep~v1.5~[de].srt',subtitles=v1.5", one_contested),
    )
    expect summary_from_two_folders(filter) == expected
  })
}

test "an edit counts, however the file is named in a value" (
  phrases: Phrases,
  spelling: Spelling,
  context: Context,
  is_filter: Bool,
) with scenarios {
  (name, written) = spell(phrases, spelling)
  value = "{context.before}{written}{context.after}".replace(" ", "~")
  expect_an_edit_to_count(name, if is_filter { "-vf {value}" } else { "--unknown={value}" })
}

test "a filter may stand anywhere among the options for its file" with scenarios {
  (first, second, expected) = each(
    (
      "-y -i in.mp4 -vf subtitles=de.srt -c:v libx264 -crf 20 out.mp4",
      "-i in.mp4 -vcodec libx264 -crf 20 -vf subtitles=de.srt -y out.mp4",
      one_to_stop,
    ),
    (
      "-i in.mp4 -af loudnorm -b:a 192k -movflags +faststart out.mp4",
      "-i in.mp4 -movflags +faststart -b:a 192k -af loudnorm out.mp4",
      one_to_stop,
    ),
    (
      "-i in.mp4 -vf hflip -crf 20 a.mp4 b.mp4",
      "-i in.mp4 -crf 20 a.mp4 -vf hflip b.mp4",
      "Checked 2 jobs: 0 copies to stop, 2 contested outputs.",
    ),
    (
      "-i in.mp4 -c copy -c:v libx264 out.mp4",
      "-i in.mp4 -c:v libx264 -c copy out.mp4",
      one_contested,
    ),
  )
  with_studio(() => { expect report_on(first, second).ends_with("{expected}\n") })
}

test "a filter that has been moved still names its own folder's file" with scenarios {
  with_studio(() => {
    report = report_on(
      "-i ../in.mp4 -vf subtitles=de.srt -crf 20 ../out.mp4",
      "-i ../in.mp4 -crf 20 -vf subtitles=de.srt ../out.mp4",
      second_folder: "ep2",
    )
    expect report.ends_with("  They read different files.\n\n{one_contested}\n")
  })
}
