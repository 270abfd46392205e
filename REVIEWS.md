# Reviews

## 2027-01-07, of fd4ede1

Tried on real processes, with xz and stand-in scripts: `--spare` from bash, Perl and Node; outputs that are deleted, moved or reopened; linked inputs; delayed launches; pipelines; odd words and names (not UTF-8, 100 KB long, link loops); bad ids; closed streams; 60,000 inputs; and the limits below. Not tried: real ffmpeg or pandoc, which aren't installed, and another user's jobs.

Below, export.sh is a bash script that starts with README.md's lines, and is described with `operands input output`. A is the copy that's already at work, and B is the relaunch.

### Bugs, worst first

**1. A relaunch is told to quit for a copy whose output has been deleted, so nothing is exported.**
- Input: export.sh goes on with `exec > "$2"; cat "$1"; sleep 2; echo done`. Start `./export.sh in.srt out.mp4 &`, then `rm out.mp4`, and launch it again.
- Right answer: `Not spare.`, as it is with `exec 3> "$2"`. A can no longer make out.mp4, and following the advice mustn't lose work (NOTES.md, rule 4). README.md prefers the copy that "isn't writing to a deleted file other than a log".
- Seen: `Spare: A is doing this work.` B quits, A ends, and there's no out.mp4. It's the same with `{ ...; } > "$2"`, `exec 3>> "$2"` and `exec 3<> "$2"`.
- The other answers are wrong too. With a Python export that uses `open(output, "w+b")`, and a B that has yet to open it, the report keeps A and says to kill B, with no warning. With `exec > "$2"`, the report on A alone has no warning, and `--before` says `Already running`, which README.md rules out for a job that's "writing to a deleted output".

**2. A job is called spare in favor of one that makes a different file, if their inputs are linked.**
- Input: one.sh starts with README.md's lines, is described with `operands input`, and goes on with `sleep 2; cp "$1" "${1%.srt}.mp4"`. Do `ln -s de.srt de-AT.srt`, start `./one.sh de.srt &`, and then run `./one.sh de-AT.srt`.
- Right answer: `Not spare.` One makes de.mp4 and the other de-AT.mp4. A job is never spare in favor of one that does different work, and NOTES.md says that two exports of one input to different outputs aren't duplicates, nor are jobs of which it can't be told. No limit covers this.
- Seen: `Spare: A is doing this work.`, and de-AT.mp4 is never made. `--before ./one.sh de-AT.srt` says `Already running`. B is also spare with hard links, as de/in.srt and fr/in.srt.

**3. An exact relaunch is missed while the first copy reads the rest of its own pipeline, and it spoils the output.**
- Input: export.sh goes on with `cat "$1" | while read l; do echo $l; sleep .2; done > "$2"`, and in.srt is `seq 100`. Launch `./export.sh in.srt out.mp4` twice, half a second apart.
- Right answer: B is spare and leaves out.mp4 alone (the ticket's case 5), as it does with `done < "$1"` and no `cat`. NOTES.md says that a job's own pipes aren't compared. It isn't README.md's "instant" between steps, since it lasts for the whole step.
- Seen: B carried on in 20 tries of 20. It emptied out.mp4, which then had zero bytes in the middle. With both running, the report lists no duplicates, but `Different jobs aiming at one output` and `They read different files.`

**4. A delayed launch is taken for the earlier copy, so the advice can keep a corrupt file.**
- Input: reel is 30 MB of random bytes. Start `bash -c 'sleep 4; exec xz -T1 -c reel > reel.xz' &`, and just after it `xz -T1 -c reel > reel.xz &`. Run `elsewhere` after 5 seconds.
- Right answer: keep the delayed xz. It was launched last and reopened the output, which is README.md's first test.
- Seen: it keeps the other, as "furthest along", with the usual line about checking the output. After the advised `kill`, `xz -t reel.xz` says that the data is corrupt. A copy that starts first, but is slow to open its output, is ranked in the same way.
- It needs no `exec`. With `(sleep 2; xz -kf reel) &` and then `xz -kf reel &`, the report finds no duplicates and exits with 0. With `(sleep 1; ./export.sh in.srt out.mp4) &` and then a plain launch, the delayed one isn't spare, and empties the file that the other is writing.

**5. `--before` is clear while the same command runs, if its script has no `#!` line.**
- Input: export.sh is just `exec 3> "$2"; sleep 5`. Launch `./export.sh in.srt out.mp4` from bash, and ask `elsewhere -p programs --before ./export.sh in.srt out.mp4`.
- Right answer: not clear. A script whose `#!` line hides its running copies is refused with 2, and this one's are hidden just as well.
- Seen: `Checked 0 jobs: clear to launch.`, and exit code 0.

### Gaps for the owner to decide

Each of these was seen. Most of the limits were settled when a person read the report before stopping anything. With `--spare`, a script acts on them unasked.

B is told to quit, though its work differs or its file won't be made:
- A's output was moved away, as to the trash. A finishes it there, and there's no out.mp4. No limit names this.
- Each script had asked on its terminal which language to export, and got a different answer. Only NOTES.md says that terminals aren't compared.
- The scripts run in de/ and fr/ on one input, and have yet to open an out.mp4 there. Their description lacks `uses-working-folder`.
- A settings file that A has read and closed, and that no argument names, was changed from `de` to `fr`.
- A file was edited inside an input folder, added to an unexplained folder, or edited and deleted after being named inside a value. Or an unexplained file was edited, which jobs with no named output hold open for writing.
- The jobs read different files and then moved to one folder, or A opened a file in a folder that had been swapped in.
- The jobs name one output, and print to different files.
- A is suspended, with the output open.

B carries on, and may empty the file that A is writing:
- A has a font open that no argument names, or B has a pipe as its standard input.
- A's script has ended with `exec ./subexport.py ...`. No limit names this.
- A is busy with short steps. In a loop of small pipelines, 164 of 300 relaunches were missed.

`--before` is clear, though a job is in the way:
- The command reads out/de.srt while a job's output is the folder out/, or writes it while a job's input is that folder, and the job doesn't have the file open. No limit names this.
- The running copy was launched as `bash -o pipefail ./export.sh ...`.
- `xz -kf reel`, while a job reads reel.xz, or a described script runs `xz -k reel`.

The report:
- Two jobs that inherit one pipe are duplicates.
- `--suffix -v` and `--suffix -vv` are duplicates, if `--suffix` is unknown and `-v` is ignored, though NOTES.md says that the word after an unknown option is compared literally.
- Two copies that name 2,000 outputs take 1 second, and with 20,000 they take 3 minutes. That's not counted as a bug, since such a command is unlikely.
