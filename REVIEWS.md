# Reviews

The first review's bug 1 and the second's bugs 1 to 4 have been fixed. The rest are among README.md's limits.

## 2027-01-07, of fd4ede1

Tried on real processes, with xz and stand-in scripts: `--spare` from bash, Perl and Node; outputs that are deleted, moved or reopened; linked inputs; delayed launches; pipelines; odd words and names (not UTF-8, 100 KB long, link loops); bad ids; closed streams; 60,000 inputs; and the limits below. Not tried: real ffmpeg or pandoc, which aren't installed, and another user's jobs.

Below, export.sh is a bash script that starts with README.md's lines, and is described with `operands input output`. A is the copy that's already at work, and B is the relaunch.

### Bugs, worst first

**1. A relaunch is told to quit for a copy whose output has been deleted, so nothing is exported.**
- Input: export.sh goes on with `exec > "$2"; cat "$1"; sleep 2; echo done`. Start `./export.sh in.srt out.mp4 &`, then `rm out.mp4`, and launch it again.
- Right answer: `Not spare.`, as it is with `exec 3> "$2"`. A can no longer make out.mp4, and following the advice mustn't lose work (NOTES.md, rule 4). README.md prefers the copy that "isn't writing to a deleted file other than a log".
- Seen: `Spare: A is doing this work.` B quits, A ends, and there's no out.mp4. It's the same with `{ ...; } > "$2"`, `exec 3>> "$2"` and `exec 3<> "$2"`.
- The other answers are wrong too. With a Python export that uses `open(output, "w+b")`, and a B that has yet to open it, the report keeps A and says to kill B, with no warning. With `exec > "$2"`, the report on A alone has no warning, and `--before` says `Already running`, which README.md rules out for a job that's "writing to a deleted output".

**2. A job is called spare in favor of one that makes a different file, if their inputs are linked.**
- Input: one.sh starts with README.md's lines, is described with `operands input`, and goes on with `sleep 2; cp "$1" "${1%.srt}.mp4"`. Do `ln -s de.srt de-AT.srt`, start `./one.sh de.srt &`, and then run `./one.sh de-AT.srt`.
- Right answer: `Not spare.` One makes de.mp4 and the other de-AT.mp4. A job is never spare in favor of one that does different work, and NOTES.md says that two exports of one input to different outputs aren't duplicates, nor are jobs of which it can't be told. No limit covers this.
- Seen: `Spare: A is doing this work.`, and de-AT.mp4 is never made. `--before ./one.sh de-AT.srt` says `Already running`. B is also spare with hard links, as de/in.srt and fr/in.srt.

**3. An exact relaunch is missed while the first copy reads the rest of its own pipeline, and it spoils the output.**
- Input: export.sh goes on with `cat "$1" | while read l; do echo $l; sleep .2; done > "$2"`, and in.srt is `seq 100`. Launch `./export.sh in.srt out.mp4` twice, half a second apart.
- Right answer: B is spare and leaves out.mp4 alone (the ticket's case 5), as it does with `done < "$1"` and no `cat`. NOTES.md says that a job's own pipes aren't compared. It isn't README.md's "instant" between steps, since it lasts for the whole step.
- Seen: B carried on in 20 tries of 20. It emptied out.mp4, which then had zero bytes in the middle. With both running, the report lists no duplicates, but `Different jobs aiming at one output` and `They read different files.`

**4. A delayed launch is taken for the earlier copy, so the advice can keep a corrupt file.**
- Input: reel is 30 MB of random bytes. Start `bash -c 'sleep 4; exec xz -T1 -c reel > reel.xz' &`, and just after it `xz -T1 -c reel > reel.xz &`. Run `elsewhere` after 5 seconds.
- Right answer: keep the delayed xz. It was launched last and reopened the output, which is README.md's first test.
- Seen: it keeps the other, as "furthest along", with the usual line about checking the output. After the advised `kill`, `xz -t reel.xz` says that the data is corrupt. A copy that starts first, but is slow to open its output, is ranked in the same way.
- It needs no `exec`. With `(sleep 2; xz -kf reel) &` and then `xz -kf reel &`, the report finds no duplicates and exits with 0. With `(sleep 1; ./export.sh in.srt out.mp4) &` and then a plain launch, the delayed one isn't spare, and empties the file that the other is writing.

**5. `--before` is clear while the same command runs, if its script has no `#!` line.**
- Input: export.sh is just `exec 3> "$2"; sleep 5`. Launch `./export.sh in.srt out.mp4` from bash, and ask `elsewhere -p programs --before ./export.sh in.srt out.mp4`.
- Right answer: not clear. A script whose `#!` line hides its running copies is refused with 2, and this one's are hidden just as well.
- Seen: `Checked 0 jobs: clear to launch.`, and exit code 0.

### Gaps for the owner to decide

Each of these was seen. Most of the limits were settled when a person read the report before stopping anything. With `--spare`, a script acts on them unasked.

B is told to quit, though its work differs or its file won't be made:
- A's output was moved away, as to the trash. A finishes it there, and there's no out.mp4. No limit names this.
- Each script had asked on its terminal which language to export, and got a different answer. Only NOTES.md says that terminals aren't compared.
- The scripts run in de/ and fr/ on one input, and have yet to open an out.mp4 there. Their description lacks `uses-working-folder`.
- A settings file that A has read and closed, and that no argument names, was changed from `de` to `fr`.
- A file was edited inside an input folder, added to an unexplained folder, or edited and deleted after being named inside a value. Or an unexplained file was edited, which jobs with no named output hold open for writing.
- The jobs read different files and then moved to one folder, or A opened a file in a folder that had been swapped in.
- The jobs name one output, and print to different files.
- A is suspended, with the output open.

B carries on, and may empty the file that A is writing:
- A has a font open that no argument names, or B has a pipe as its standard input.
- A's script has ended with `exec ./subexport.py ...`. No limit names this.
- A is busy with short steps. In a loop of small pipelines, 164 of 300 relaunches were missed.

`--before` is clear, though a job is in the way:
- The command reads out/de.srt while a job's output is the folder out/, or writes it while a job's input is that folder, and the job doesn't have the file open. No limit names this.
- The running copy was launched as `bash -o pipefail ./export.sh ...`.
- `xz -kf reel`, while a job reads reel.xz, or a described script runs `xz -k reel`.

The report:
- Two jobs that inherit one pipe are duplicates.
- `--suffix -v` and `--suffix -vv` are duplicates, if `--suffix` is unknown and `-v` is ignored, though NOTES.md says that the word after an unknown option is compared literally.
- Two copies that name 2,000 outputs take 1 second, and with 20,000 they take 3 minutes. That's not counted as a bug, since such a command is unlikely.

## 2027-01-07, a second review, of 23833d0

The code is as it was for the review above, whose findings weren't tried again.

Tried on real processes, with xz, make, tmux and stand-in scripts: running the advised `kill` and then looking at the files; other ways to write an output; unknown options among the operands; programs that rename themselves; locks and shared logs; and one described script inside another. These showed nothing new: odd names after `--before`, `..` after a link, a deleted or very deep working folder, extreme file times, bad `-p` files, tight resource limits, `--spare` under dash and with traps, 8 launches at once, 500 copies, pools of 128 workers, and `java -jar`. Not tried: real ffmpeg or pandoc, and another user's jobs.

Below, export.sh is a bash script that's described with `operands input output`. It only asks `--spare` where that's said. A is the first launch, and B the second.

### Bugs, worst first

**1. Under make, the advised `kill` destroys the kept copy's output, and the input can go with it.**
- Input: reel is 20 MB of random bytes, and a Makefile makes reel.xz from it by `xz -T1 -f reel`. Start `make &`, and a second later `make -B &`. Run `elsewhere`, and then its `kill` line.
- Right answer: advice that leaves reel.xz, or at least a warning. "Following all of the advice loses no work" (NOTES.md, rule 4), and no limit covers this. If both copies are left alone, reel.xz is sound.
- Seen: it says to kill A's xz. A's make prints `Deleting file 'reel.xz'`, which by then is B's file. B finishes and removes reel, so **neither reel nor reel.xz is left**. With `-kf`, only reel.xz is lost.
- A script that cleans up after itself does the same. With `trap 'rm -f "$2"; exit 1' TERM` in export.sh, killing a B that has yet to open out.mp4 deletes the file that A is writing. That report has no warning of any kind.

**2. The report keeps the copy whose work was wiped out, and stops the one that would have made a good file.**
- Input: export.sh is `: > "$2"; for n in 1 2 3; do sh -c "sleep 1; echo part $n" >> "$2"; done`. Launch `./export.sh in.srt out.mp4` twice, 2.2 seconds apart. Run `elsewhere` 0.2 seconds later, and then its `kill` line.
- Right answer: keep B. README.md's first test is that "no later copy has reopened or replaced its output". If A is stopped instead, out.mp4 has all three parts.
- Seen: `Keep A. It started first.`, with the usual line about checking the output. out.mp4 ends up with only `part 3`.
- It's the same for a Python export that opens its output with `"wb"` and writes by `os.pwrite`: 15,000 of its 40,000 bytes were lost. With a plain `write`, B is kept and the file is whole.
- It's the same, with no line about checking, for a script that starts with `rm -rf "$2"; mkdir "$2"` and copies four files there, one a second. Only the last two are left.

**3. Jobs that read different files are duplicates if their program sets its own name.**
- Input: subexport.pl is described like README.md's subexport. It starts with Perl's common `$0 =~ s{.*/}{};`, asks `--spare`, reads and closes its input, works for two seconds, and writes its output. Start `./subexport.pl -i de.srt -o de.mp4 &`, and then run `./subexport.pl -i fr.srt -o fr.mp4`.
- Right answer: `Not spare.`, or an error. "Jobs reading different files are never duplicates" (SPEC.md), nor are jobs of which it can't be told (NOTES.md). Both commands name their files, and no limit says that this can be lost.
- Seen: `Spare: A is doing this work.`, and fr.mp4 is never made. `--before` with A's exact command says `Checked 1 job: clear to launch.`
- With Node's `process.title = 'subexport'`, the report lists those two exports as `2 copies of subexport`, shows each as `subexport '' '' '' ...`, and says to kill the French one.

**4. Commands that join their inputs in different orders are duplicates, if an unknown flag stands among them.**
- Input: a and b are different files of 20 MB. Start `xz -T1 -c a -9 b > all.xz &` and `xz -T1 -c -9 b a > all.xz &`, and run `elsewhere`.
- Right answer: different jobs that aim at one output, as it is without the `-9`. One writes a and then b, and the other b and then a.
- Seen: `Duplicates: 2 copies of xz`, a `kill` line, and 0 contested outputs.
- With the built-in description and a stand-in for pandoc, `pandoc -N body.md intro.md -o book.pdf` is `Already running`, and is spare, while `pandoc intro.md -N body.md -o book.pdf` runs. So a relaunch that corrects the chapters' order is told to quit.

**5. A job that's waiting for an empty lock file is taken to read or write it.**
- Input: export.sh is `exec 9< export.lock; flock 9; exec 3> "$2"; sleep 2; :`, and export.lock is empty. Launch `./export.sh in.srt out.mp4` twice.
- Right answer: duplicates, and B is spare. NOTES.md says that empty lock files aren't compared.
- Seen: `Different jobs aiming at one output` and `They read different files.` B is `Not spare.`, so it goes on to redo the export. It's the same with `9<>`, and with Python's `open(lock, "a+")` and `fcntl.flock`.
- With `exec 9> export.lock`, three exports of different inputs to different outputs, all safely queued, give `Different jobs aiming at one output: export.lock` and exit code 1.

**6. A log is taken for an output while a script redirects one of its steps.**
- Input: export.sh is `{ cat "$1"; sleep 2; } > "$2"`. Start `{ ./export.sh de.srt de.mp4 & ./export.sh fr.srt fr.mp4 & } > batch.out 2>&1`, and run `elsewhere`.
- Right answer: nothing, and exit code 0, as it is with `exec 3> "$2"`. NOTES.md says that standard error is a log, and so is the standard output of a job that names a real output.
- Seen: `Different jobs aiming at one output: batch.out`, and exit code 1. A step with `>&2` does the same to a shared `2> errors.txt`.
- True copies are missed too. With `> a.out 2>&1` for A and `> b.out 2>&1` for B, there's no copy to stop, since B is "writing b.out, and a job that looks the same isn't".

### Gaps for the owner to decide

Each of these was seen, and README.md's tables of limits don't warn of it.

B is told to quit, though its work differs or its file won't be made:
- The script asks, and then moves itself into a window of its own by `tmux new "$0" "$@"; exit`. The inner copy is spare in favor of its own launcher, so a single launch exports nothing. `setsid -f` does the same while the launcher lingers.
- The script's output is optional, though it's described with `operands input output`. In `./export.sh --glossary terms.tbx de.srt`, with `--glossary` unknown, de.srt is taken for the output. So a relaunch after correcting de.srt is spare. `operands input output...` avoids that.
- The outputs de/out.mp4 and at/out.mp4 are hard links, as after `cp -al`, and the script renames a new file over its output. at/out.mp4 keeps its old contents.
- The script is run from two Python virtual environments, which may have different packages.

B carries on, and may empty the file that A is writing:
- A is a step of a described batch.sh, and B is the same export launched by hand. Both ask, and neither is spare. The report says `They run different programs.`, or nothing until the output is open. README.md gives this limit for `--before` alone.
- A is in a step that has a here-document, as in `python3 - "$@" <<EOF`. This looks like bug 3 of the review above, but needs no pipeline.

`--before` is clear, though a job is in the way, since a file after an unknown flag loses its role:
- `xz -kf a`, while `xz -k -9 a b` is writing a.xz. Launching it replaces that file. Without the `-9`, the answer is `May share an output`.
- `ffmpeg -i b.mp4 -c copy -dn a.mp4`, while a job reads a.mp4. Without the `-dn`, it's `Would overwrite`. An unknown flag before the operands does the same to a program with `operands input... output`, and the report then misses two such jobs that name one output and have yet to open it.
