# Already Running Elsewhere

It's easy to launch a slow export again, forgetting the copy that's running in another window. `elsewhere` finds the Linux jobs that are doing the same work, despite different wrappers and argument spellings, and tells you which copy to keep. It also lists different jobs that aim at one output. It only looks, and leaves the stopping to you.

The first five sections cover everyday use. [The finer rules](#the-finer-rules), [the limits](#limits) and [the exact terms of the proofs](#the-exact-terms-of-the-proofs) come after them.

## Finding duplicates

Build the tool from this folder, and put it on your PATH:

    stet build -o tmp/elsewhere
    export PATH="$PWD/tmp:$PATH"

To try it, compress one file twice with differently spelled commands, and then ask for a report:

    head -c 40M /dev/urandom > tmp/reel
    xz -T1 -c tmp/reel > tmp/reel.xz &
    sleep 2
    (cd tmp && timeout 60 xz --stdout --threads=1 ./reel > reel.xz) &
    sleep 1
    elsewhere

It prints this, with your own process ids, folder, terminal and times:

    Duplicates: 2 copies of xz
      keep 4802  xz --stdout '--threads=1' ./reel
           in /studio/tmp, on pts/3, started 1s ago, under timeout 4801
      stop 4711  xz -T1 -c tmp/reel
           in /studio, on pts/3, started 3s ago
      Keep 4802. It reopened the output, which may have wiped out an earlier copy's work.
      More than one copy has the output open, so check it when the job is done.
      To stop the rest: kill -KILL 4711

    Checked 2 jobs: 1 copy to stop, 0 contested outputs.

Each copy has one of three labels.

| Label | What to do |
|-|-|
| `keep` | Let it finish. It's the best copy, and the line that starts with `Keep` says why. |
| `stop` | Run the `kill` line as it's given. Afterwards, remove any temporary files or locks that the copy has left. |
| `leave` | Let it run, though it's a duplicate. It runs under make, which may delete the output if it's stopped. |

The report may have two more headings. `Different jobs aiming at one output` lists jobs that aren't duplicates but may spoil each other's file, so you have to decide which should have that *contested* output. `Worth a look` lists each job that can't be compared or is writing to a deleted file, with the reason.

By itself, `elsewhere` looks at all of your jobs that run a described program. To compare just some jobs, whether they're described or not, give their process ids, as in `elsewhere 4711 4802`.

It exits with 1 if it finds duplicates or a contested output, and with 0 if it doesn't. It exits with 2 if you gave it something wrong, if it couldn't print, or if it couldn't inspect a job, in which case it still compares the rest.

## Describing your own program

A description tells the tool what a program's options mean. ffmpeg, pandoc and xz are already described, in src/programs.txt. Write yours in a file such as /studio/programs.txt, and pass it with `-p` or `--programs`, as in `elsewhere -p /studio/programs.txt`.

    program subexport subexport.py    # the names of the program or its script
      input          -i --input       # an option's spellings
      output         -o --output
      value          -l --lang
      value          --fps = 25       # with its default
      flag           -b --burn
      ignored-flag   -v --verbose
      ignored-value  -j --threads
      operands       input...
      environment    TARGET_LANG

    program export.sh
      operands       input output

`-l de`, `-lde`, `-vlde`, `--lang de` and `--lang=de` are then all the same, wherever they stand. An option that you leave out is compared literally and in order. A program with no description has all of its arguments compared in that way, and its working folder too. Your description replaces a built-in one of the same name.

| Line | Meaning |
|-|-|
| `flag`, `value` | An option without a value, or with one that isn't a file |
| `mixed-value` | An option whose value is compared as written, and may name files inside it, as ffmpeg's `-vf` does |
| `input`, `output` | An option that names a file to read or to write. `-`, `pipe:` and `fd:` are the standard stream, and `pipe:3` is descriptor 3 |
| `folder` | An option that names a folder which jobs can safely share |
| `ignored-flag`, `ignored-value` | An option that doesn't change the result |
| `operands` | The roles of the other arguments, as in `input... output`. One may have `...`, for none or more |
| `environment` | Variables that change the result. No others are compared |
| `per-file-options` | An option applies to the file that follows it, as in ffmpeg |
| `uses-working-folder` | The program uses files in its working folder that no argument names |

## Asking before you launch

`--before` says whether any running job is in a command's way:

    elsewhere --before xz -kf reel

Every word after `--before` belongs to the command, so put `-p` and any process ids first. The command has to run a described program or script that can be found. It's taken as if it were launched now, with the tool's own working folder, environment and PATH. Any number of `nohup`, `nice`, `nice -n N`, `timeout DURATION` and `env NAME=VALUE...` may stand in front of it, and the variables that `env` sets count.

Each job that's in the way is listed once, in order of process id, under the first heading that fits.

| Heading | Meaning |
|-|-|
| `Already running` | The job is doing the command's work. |
| `Looks the same` | The job may be doing the command's work, and the answer gives one reason for doubt. |
| `Would overwrite FILE` | The command names an output that the job aims at or reads. |
| `Not finished: FILE` | The command reads a file that the job aims at, even if it doesn't exist yet. |
| `May share an output` | Both run one program on a common described input, and neither names an output. |

The last line is `Checked 3 jobs: clear to launch.`, with exit code 0, or `Checked 3 jobs: 2 in the way.`, with 1. If a job couldn't be inspected, or a given id isn't running, the line has the second form even for 0, and the exit code is 2. If the command isn't one that the tool accepts, it only says why, and exits with 2.

This shell function asks, and launches only if it's clear, as in `launch xz -kf reel`:

    launch() { elsewhere --before "$@" >&2 && "$@"; }

## Asking from inside a script

`elsewhere --spare PID` says whether a job is *spare*, which means that it can quit and leave its work to an earlier copy. PID may be the job's own id, its wrapper's or its child's. The job is compared with all of yours that run a described program.

| Answer | Exit code | Meaning |
|-|-|-|
| `Spare: 4711 is doing this work.` | 1 | The report would stop this job and keep 4711, which started earlier and isn't suspected of writing a deleted output. |
| `Not spare.` | 0 | The job should carry on. This says nothing about contested outputs. |
| Only a reason, on standard error | 2 | PID isn't running, picks no described job or picks several, some job can't be inspected, or you gave other ids or `--before`. |

Describe your script, as export.sh is described above. Then start it with these lines, using the path of your own descriptions:

    quit_if_spare() {
      answer=$(elsewhere -p /studio/programs.txt --spare $$ 2>&1) && return
      code=$?
      printf '%s\n' "$answer" >&2
      if [ "$code" -eq 1 ]; then exit 1; fi
    }
    quit_if_spare

They quit on exit code 1 alone. After any error they print it and carry on, even under `set -e`. A spare script exits with 1 itself, so that `./export.sh in.srt out.mp4 && upload out.mp4` doesn't send an unfinished file. Call `quit_if_spare` again between steps.

**Ask before opening the output.** A relaunch that opens it may wipe out the first copy's work, and quitting won't undo that. A redirection on the launching line, as in `./export.sh > out.mp4`, opens it before the script can ask.

## What's proved and what's only tested

The proofs cover what the tool decides from what it has seen of the jobs:
- A job that's to be stopped has the same command and files as one that's kept.
- The kept copy writes or names every result that a job to be stopped has open. The tool checks that on every run.
- The `kill` line names every process of the copies to stop, and no other.
- Every duplicate and every contested output that the tool has recognized is listed.
- `--before` exits with 0 only if none of the jobs that it inspected is in the way.
- `--spare` exits with 1 only if the report would stop the job and keep an earlier one.

The compiler also checks that the tool changes no file, and neither starts nor signals a process.

Seeing the jobs is only tested. That includes finding them, reading their arguments and following their paths. Most of the choice of the best copy is only tested too, and so is the report's wording. Nothing proves that two copies would make the same files, or that the kept copy's file is undamaged. The descriptions of ffmpeg and pandoc haven't been tried against those programs.

## The finer rules

The [last section](#the-exact-terms-of-the-proofs) says exactly what a job *reads* and *aims at*, and which files are its *results*.

### What counts as a duplicate

A job is the topmost described program above or below a given process, with all of its descendants. So a wrapper and its child are one job, and a shell that has started two exports has two.

Two jobs are duplicates if they run the same executable and script with the same arguments in standard form, read the same files and aim at the same outputs. Paths are followed from each job's working folder, and files are compared by device and inode, along with those that the job and its children have open. An output that no argument names can't be compared until it's open. A job whose input has changed since it started, may have been swapped, is missing or is a stream is nobody's duplicate.

If the word after an unknown option could be one more operand, its place among the operands counts too. So `pandoc intro.md -N body.md` isn't `pandoc -N body.md intro.md`.

### Which copy is kept

The first of these tests that tells the copies apart picks the best one:

1. No later copy has reopened or replaced its output.
2. It has the output open.
3. It isn't writing to a deleted file, other than a log or a scratch file.
4. It writes the fewest deleted files that may be its named outputs.
5. It isn't suspended.
6. It's furthest along.
7. It started first.

A later copy that has a named output open for writing has reopened it, however it writes and wherever it has got to. But the tool can't tell who changed a folder or a closed output. So if a named output that the kept copy isn't writing has changed since a later copy started, the report only says to check it when the job is done.

Where the advice could lose a file, a copy is *set aside* with a warning, and the rest are compared without it. The next two sections give those cases.

### Deleted outputs

A deleted file has no name. So until a job has all of its named outputs open, any deleted file that it writes may be one of them, unless it's only its standard error. The report warns of each such job, and for `--before` it only `Looks the same`.

If that job is the best copy, it's set aside, unless every other copy may have lost a named output too. Then the report still keeps it, and none of them is spare. The best copy is also set aside if it's writing to any deleted file, even a log or a scratch file, and lacks an output that another copy has open.

A relaunch may replace an output that no argument names, as `xz -kf reel` does. The earlier job is left writing to a deleted file. It's taken for a copy of the newest job that started after it, is otherwise the same, and writes an existing file in place of the deleted one. Any other outputs have to be the same for both. With no such job, the report just says that it's writing to a deleted file.

### Other files that a job writes

A copy that's writing a *possible result* is stopped only if the kept copy is writing that file too. Otherwise it's set aside, and the report names the file.

If a job names a real output, its possible results are the other files that it writes, such as an output that you have renamed, or one of many that a folder or a pattern stands for. Logs and temporary files don't count. A file is temporary if its name starts with `.` or `tmp`, contains `.tmp`, or ends with `.temp`, `.part` or `.partial`.

A first pass or a measurement has *no real output*. Its named outputs are all /dev/null or terminals, or it names none and writes only logs, which here are its standard error and a file that both streams are appended to. Every existing regular file that such a job writes is a possible result, but for empty locks.

Different jobs with no real output contest a file that they both write, unless they append to it or it's their standard output or error. So first passes over two films contest `ffmpeg2pass-0.log`, and two measurements may share `2>> batch.log`.

### Stopping a copy

A stopped copy's cleanup could delete the kept copy's output. So the tool advises `kill -KILL`, which can't be caught, with parents before their children. It leaves out the job's wrappers, which may have other work.

A copy with `make` or `gmake` anywhere above it is never stopped or spare, since make deletes its target when a step is killed. A group with nothing to stop has no `kill` line, but the exit code is still 1.

### Files named inside a value

A job may have read a file and closed it, as ffmpeg does with `-vf subtitles=de.srt`. So the tool looks for names in each word that no description explains, and in each `mixed-value`. A file that it finds counts as an input: it has to be the same file for both jobs, and unchanged since each started.

A name can be the whole word, all that follows its first `=`, or all that follows a one-letter option, as in `-gterms.tbx`. Among other settings and filters, with any of `= : , ; @ [ ]` between them, it can be:

| Written | As in | The name may have |
|-|-|-|
| bare | `subtitles=Episode 1.srt:charenc=UTF-8` | spaces, but no backslash and none of those separators |
| in single quotes | `scale=1280:-2,subtitles='Episode 1 [de].srt'` | anything but a single quote |
| with backslashes | `subtitles=Episode\ 1\ \[de\].srt` | any character, if separators and backslashes are escaped |
| in ffmpeg's two levels of quoting | `subtitles='filename=Episode 1, de.srt:si=0'` | any character, if it's protected as ffmpeg asks and `=` is protected like `:` |

These are the words as the job received them, after the shell has removed its own quotes. A name with no spaces or separators is also found between spaces or double quotes. ffmpeg's `-vf`, `-af`, `-filter_complex` and `-movflags` are mixed values, and may stand anywhere among the described options for the same file.

### A folder that may have been swapped

After `mv de de.old; mv de.new de`, the path `de/guide.md` no longer leads to the file that a job has read and closed. A swap can't always be told from a harmless change, so the tool goes by one rule. It covers a script, a described input or a file named inside a value that the job doesn't have open.

If a folder on the way to that file, and the folder which holds that folder, have both changed since the job started, the job can't be compared, and the report names the inner folder. The exception is a folder that is, or contains at any depth, the job's working folder or a file that the job has open only for reading.

### Hidden arguments

A program that sets its own name, as by Perl's `$0` or Node's `process.title`, writes over its command line. A job's arguments count as hidden if it shows none that isn't blank, unless its command line is just its executable's file name, in any folder. A script's name counts as an argument of its interpreter.

Such a job is nobody's duplicate. For `--before`, it `Looks the same` as any command of its program.

### What `--before` and `--spare` compare

A job `Looks the same` if it has the command's program, arguments in standard form, described variables and named files, and its working folder where that counts. It's `Already running` if all of these hold too:
- It runs the same executable and script.
- It can be compared, and isn't writing to a deleted output.
- Its arguments name every file that it reads, and every result and possible result.
- The command names no stream, such as `-` or `pipe:7`, since the tool can't see its redirections.

The other three headings never apply to such a stream, or to /dev/null, a terminal or a folder that's safe to share.

For `--spare`, the pipes that only carry the tool's words back, as for `answer=$(...)`, aren't among the job's files.

## Limits

The tool can't always tell a harmful situation from an everyday one. Below, a file or folder is *unexplained* if no description gives it a role.

### Where following the advice could lose work

| Limit | Remedy |
|-|-|
| The kept copy may be suspended, or may fail later | Look at that job, and check its output when it's done |
| A launcher other than make may clean up after a stopped copy, as another build tool or `./export.sh in.srt out.mp4 \|\| rm out.mp4` does | Leave such a copy running, or kill its launcher first |
| If every copy may have lost a named output, the kept one may make nothing | Look for the output when that copy is done |
| A relaunch that has yet to open its output is stopped or spare, though the first copy's was moved, as to the trash, or was deleted while it was closed | Stop a job before you move or delete its output |
| An output that no argument names isn't seen to have been emptied by a relaunch that appends to it, or writes by `pwrite` | Name the output, or check it when the report says to |
| A job's start is its process's. So a delayed launch, as in `(sleep 60; xz -kf reel) &`, or one that's slow to open its output, may be taken for the earlier copy. The wrong one is then kept, or the relaunch is missed | Don't queue a launch as a shell's last command. If both copies have written the output, stop both and launch again |
| A job with a real output may lose its log or a temporary file. Its standard output can be a real output, even if it's a pipe | Run a measurement as a job of its own, with its output on /dev/null |
| Jobs that name one output and print to different files are duplicates, since what they print is taken for a log | Name every result as an `output` |
| Jobs in different folders may each make a file there that no argument names, and that isn't open yet | Describe the program with `uses-working-folder` |
| Links to one input are one input, though a program may name its output after each. Hard links to one output are one output, though it may replace just one | Name the output, and use copies in place of hard links |
| Paths are followed from a job's present working folder, though it may have read a file from an earlier one | Give such a program absolute paths |
| A swap can go unnoticed if the job has since moved into the new folder, or opened a file in it to read | Give each delivery a folder with a name of its own |
| In a job that names no output, an unexplained file that it writes is taken for its output, so an edit to it is ignored | Describe it as an `input` |
| An unexplained folder's entries aren't watched | Describe it as an `input` |
| A closed file that's edited in place inside an input or output folder isn't seen, and nor is what a job reads from the network | Name the file in an argument, after downloading it if need be |
| A file that no argument names isn't seen once the job has closed it. That goes for a settings file, and for one that the job has mapped into memory and closed | Name the file in an argument |
| A name inside a value isn't found in any way but those above, as when it's a pattern, is inside another file, or is bare with brackets and followed by another setting | Name each file in the command, in single quotes |
| An absent name inside a value isn't a missing input, though it may have been read, edited and deleted | Keep inputs until their jobs are done, or describe the option as an `input` |
| Jobs that inherit one unnamed pipe or socket may be duplicates, though each may read a part of it | Name the stream as a described input, as in `-i -` |
| Answers that were typed on a terminal aren't compared | Give them as arguments |
| Two Python virtual environments may run one executable, with different packages | Activate each, and describe `environment VIRTUAL_ENV` |
| A program that sets its own name is believed if it leaves some of its arguments, or just its executable's name. So different jobs may be called duplicates | Launch it through a described script, without `exec` |
| A description is believed. So described options of different names may stand in any order, and work that differs only in what it ignores counts as the same | Leave out options that override each other, and ignore only those that don't change the result |
| If an optional output is described as required, an input may be taken for it, so an edit to that is ignored | Write `operands input output...` |
| An unknown option's value is taken for a described option if it looks like one. So `--suffix -v` and `--suffix -vv` match if `-v` is ignored | Write `--suffix=-v`, or describe the option |
| A child that starts after the tool has looked isn't seen | Run the `kill` line at once, and then look for processes that are left |

### Where a true relaunch is missed

| Limit | Remedy |
|-|-|
| One copy has a pipe or a file as its standard input that it never reads, as under ssh or in a `while read` loop. They're taken to read different files | Launch it with `< /dev/null` |
| Copies of `xz -kf a b` have reached different files, and so have different outputs open | Launch a job for each file |
| In `xz -C sha256 < a`, the unknown option's value is taken for the operand, and reported as missing | Write `--check=sha256`, or describe the option |
| An undescribed script that's given by its id is running a described program. Only that step is compared, and not the script's own files | Describe the script |
| A step of a described script isn't compared with the same export launched by hand. Nor is a script compared with one that has gone on to `exec` another program | Launch an export in one way, and leave out the `exec` |
| A job that's reading a here-document, or the rest of its own pipeline after the writer has ended, is taken to read a different file | Feed that step from a file |
| An empty lock only counts as one while the job holds it. A job that's waiting for it is taken to read or write it, so the lock may also be listed as contested | Ask `--spare` before opening the lock, or wait outside the job, as in `flock export.lock ./export.sh` |
| While a script redirects a step, as in `{ ...; } > "$2"` or with `>&2`, its log may be taken for an output, and listed as contested | Append to the log, or end its name with `.log` |
| In a job that names no output, `> a.log 2>&1` counts as an output. So copies with different logs differ, and different jobs contest a shared one | Write `>> a.log 2>&1`, or just `2> a.log` |
| A deleted scratch file or log can look like a deleted output, so a sound copy may be passed over | Keep a job's log until it ends |
| A note in de/ and a new file beside de/, even the job's own output, look like a swap | Export to another folder |
| A program that's run with no arguments through a link of another name, as in `unxz < a.xz > a`, looks as if it hid them | Give it an argument |
| A program that takes a name which no description has isn't found at all | Launch it through a described script, without `exec` |
| Two builds of a program, or two files with equal contents, count as different | Launch both copies from the same ones |

### Limits of `--before`

| Limit | Remedy |
|-|-|
| Outputs that the command doesn't name aren't known. So `xz -kf reel` is clear while another job reads reel.xz | Name the output, if the program lets you |
| A redirection on the asking line empties its file at once, as in `launch xz -c reel > reel.xz` | Ask without it: `elsewhere --before xz -c reel && xz -c reel > reel.xz` |
| A job may start after the answer | Launch at once, and run `elsewhere` afterwards if in doubt |
| Only a job's own command is compared, and not the steps that a described script runs. Their open files do count. So while a script runs `xz -k reel`, `xz -kf reel` is clear, though it would replace reel.xz | Ask about the script |
| A described script is refused if its `#!` line hides its running copies, as `python3 -O` or `lua` does | Use python, perl, ruby, node, php or a common shell there, with no options |
| A running script isn't found if it has no `#!` line, or was launched as in `bash -o pipefail ./export.sh`. The report and `--spare` miss it too | Give it a `#!` line, and set its options inside it |
| A file that a job doesn't have open isn't covered by its input or output folder. So reading out/de.srt is clear while a job fills out/ | Name the file in the job's arguments, or wait for the job |
| A file after an unknown flag can lose its role, and so can the other operands. So `xz -kf a` is clear while `xz -k -9 a b` runs, and the report may miss a contested output that isn't open yet | Describe the flag, or put `--` before the operands |

### Limits of `--spare`

The report's limits apply too, and a script acts on the answer with nobody to check it.

| Limit | Remedy |
|-|-|
| If a later copy has got ahead, or has opened the output, both may carry on | Run `elsewhere`, and follow its advice |
| A relaunch may be missed when the first copy is starting, or is going from one step to the next. With short steps, that can be half of the time | Ask again between steps, or take a lock with `flock -n` |
| A relaunch isn't spare while the first copy reads a file that no argument names, such as a font. Nor is it if the first is writing an output, and they name none | Name the script's files in its arguments, and describe them |
| A script that relaunches itself, by `tmux new` or `setsid -f`, is spare in favor of its own launcher, so nothing is exported | Ask only once the launcher has ended, or launch it from another script |

### Speed

Copies that each name 20,000 outputs take minutes to compare, so name their folder instead.

## The exact terms of the proofs

The proofs are about the jobs as the tool saw them: their commands, the files that those name, and the files that they had open. So they say nothing of a job that wasn't recognized, of a file that's neither named nor open, of what's inside a folder, or of the other limits above. src/rules.stet and src/launch_rules.stet define their terms, of which these three matter most:
- A job *reads* its script, its described inputs and the files named inside its values. It also reads any file, folder or device that it has open to read, other than a named output, its standard output or error, or an empty lock. One that's open both ways counts only if it still exists and the job names its outputs.
- A job's *results* are the existing regular files that it has open for writing. If it names its outputs, only those count. Its standard input and error, an empty lock, and a log that both streams are appended to never do.
- A job *aims at* its results, and at its named outputs if they're files, folders, named pipes or devices, or don't exist yet. If it names no output, it also aims at a named pipe or device that it prints to and doesn't read. If it has no real output, it aims at each file that it would contest under "Other files that a job writes".

Each list below spells out a rule from [the short account](#whats-proved-and-whats-only-tested).

**The same command and files.** These hold of a job that's to be stopped and the one that's kept, even if an output was replaced.
- No group stops a job that any group keeps.
- The two have the same executable, described options, operands and variables, and the same unknown words in the same order.
- Their scripts, inputs, named outputs and folders lead to the same places, in the same order. So do the names inside a value that were found. Outputs that are terminals may differ.
- Whatever one reads, the other names to read or has open to read.
- Neither has hidden arguments, a script or described input that's missing or is a stream, or a closed input that may have been swapped.
- No regular file that either reads has been edited since it started, nor has the list of entries in a described input folder. No name inside a value leads to a pipe. A file or pipe that the job itself writes is let off, unless it's the script or a described input, or it's a file that's named inside a value and open to read in a job that names other outputs.

**The results of a job that's to be stopped.** The first four of these are checked on every run, and a copy that fails is set aside.
- The kept copy has each of those results open for writing, or names it as an output. If it's writing to a deleted file, it has to have them all open.
- The kept copy is also writing any other existing file that the job writes beside its named outputs. Locks, logs, temporary files, the standard streams and files that are appended to are excepted.
- If the job has no real output, the kept copy is writing every existing regular file that it writes, but for empty locks.
- If a named output of the kept copy may have been deleted, by the rule above, that's true of every copy in its group.
- If any copy has a result open, the kept one has an output open too.
- No copy in the group that started after the kept one is writing an existing regular file that it names as an output.

**The `kill -KILL` line.**
- It names no process of a job that has `make` or `gmake` anywhere above it, among the processes that could be seen.
- A job's processes leave out only those that ended or started another program while they were inspected.
- No process belongs to two jobs. So a wrapper and its child are never two, and the line touches no other job.

**What's always listed.**
- Two jobs are duplicates if they differ only in their processes and their start, and have the same files open at the same positions. That leaves out a forked copy, a job whose arguments are hidden, one that reads any pipe, and one with an input that's missing, changed, possibly swapped or a stream. It also leaves out a job that writes a deleted file, or a file that the kept copy has to be writing too, since that may be set aside.
- Any two duplicates are in one group.
- Any two jobs that aim at one output are listed together, as duplicates or as contesting it. An output is never contested by duplicates alone.

**The answer of `--before`.**
- It's never clear to launch if a job was reported as impossible to inspect.
- A job is in the way, and is listed, if it runs the same command on the same files.
- So is any job of that program whose arguments are hidden, and one that aims at or reads an output that the command names, aims at something that the command reads, or fits `May share an output`.
- A job that's `Already running` has the same command, executable and script, and the same files wherever the command's paths could be followed. Outputs that are terminals may differ. The command names no stream, and names every file that the job reads or may have as a result. The job's inputs pass the same checks as a duplicate's, and it writes no deleted file that may be a named output.
- A job that `Looks the same` has the same command and, streams aside, the same files, or else the same program and hidden arguments. Under the other headings, the job reads or was found to aim at the heading's file, or shares an input with the command.

**The answer of `--spare`.**
- The rules above for a job that's to be stopped hold of a spare job, and so do their gaps.
- No job is spare if it runs under make, or in favor of one whose named output may have been deleted, by the rule above.
- No job is spare if any was reported as impossible to inspect.
- Two jobs are never each spare in favor of the other, whatever they do between their questions.
- A file is taken to carry the tool's words back only if it's an unnamed pipe that the job can read, and a run of the tool below that job was found to print to it.

The rest is only tested, on a simulated machine and on real processes:
- Finding every running job, seeing through its wrappers, and reporting one that can't be inspected.
- Reading /proc, gathering the open files of a job and its children, following paths, reading times, and finding the folders that may have been swapped.
- Recognizing a script, putting arguments in a standard form that keeps the order of all that may be operands, and finding names inside a value. From there on, it's proved that the script and every argument in that form are compared, and that each described file is looked up by its own path, or as the stream that `-`, `pipe:`, `fd:` or `pipe:7` stands for.
- Recognizing copies that have different spellings or are at different stages, and the relaunch that replaced an output.
- Telling jobs apart by the unnamed pipes that they read or write, and leaving out a job's own.
- Telling a log or a temporary file by its name, and a deleted output that no argument names from a log or a scratch file.
- That a log or a lock which jobs may share isn't listed as contested, within the limits above.
- Choosing the best copy, beyond the above, and saying when to check its output.
- For `--before`: seeing through wrappers, finding the command's program and variables, telling which paths are streams, looking again if a file appears meanwhile, the order of the list, and giving a job the first heading that fits.
- For `--spare`: picking the job from its id, the errors, the printed line, that a spare job does get exit code 1, and finding the runs of the tool and leaving out their files.
- The report's text, and that it prints each group's `kill` line, with parents before their children.
