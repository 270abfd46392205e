# Notes

## Rules that must always hold
These hold of the jobs as the tool sees them. README.md's limits give the cases where that isn't what they're doing.

1. Jobs that read different files are never called duplicates, however alike their commands look.
2. A wrapper and its own child count as one job.
3. Unknown options are compared literally and in order, and jobs that may take their inputs in different orders are never duplicates.
4. Every group of duplicates keeps one member, so following all of the advice leaves a copy at work. That holds too if its members ask `--spare` at different moments, since a job is never spare in favor of a later copy.
5. Jobs that are seen to do the same work are always listed, and so are different jobs that are seen to aim at one output.
6. The tool only looks. It never starts or stops a job, or changes a file.
7. A job is nobody's duplicate if an input that it names was edited after it started, or is closed and may have been swapped. README.md lists the ways to name an input, and gives the rule on swaps.
8. Following all of the advice never stops the only job whose result is going to a file that still exists. If a job has nothing else to show for its work, that goes for every file that it writes, but for empty locks.
9. It's never clear to launch while an inspected job runs the same command on the same files, aims at or reads an output that the command names, or aims at one of its inputs.
10. `Already running` is never said of a job that reads a different file, or an input that has changed since it started.
11. A job is never called spare unless the report would stop it. Nor is it spare in favor of one that does different work, or whose named output may have been deleted, by the rule in README.md.
12. The advice never stops a job that runs under make, and such a job is never spare.

## Other rules
- When what was seen leaves a doubt whether two jobs do the same work, they aren't duplicates.
- Above an undescribed program, a wrapper is a shell with no script, a forked copy of its parent, or a command that ends with its child's, word by word or in a line after `-c`. A line that ends with a redirection or uses a variable isn't recognized. Any other script is a job of its own.
- A process that shows its parent's command line, and is given without that parent, is nobody's duplicate. That holds once the parent has ended too, and so for a program that forks to put itself in the background.
- A job with no arguments counts as hiding them if its executable has been deleted, as by an upgrade.
- make is known by the file name in its command, in any folder.
- A script is recognized after python, perl, ruby, node, php, `java -jar` and the common shells, with no options but harmless ones such as `-u`.
- The word after an unknown option is compared literally as its value, unless it's a described option or the command needs it as an operand. If the operands' roles would take a guess, they're all compared literally, and so is the working folder.
- With per-file options, the word after an unknown option may be a file. So moving `-vf` or `-crf` past `-tune film` makes a different job.
- A name inside a value that looks like a file's, but isn't there, has to lead to the same place from both jobs' folders.
- A piece of a longer name, such as the `1.srt` in `Episode 1.srt`, counts as an input too if there is such a file. If there isn't, and the longer name is found, the piece is ignored.
- A job that names no input, and has no file as its standard input, only matches jobs in the same working folder.
- A file that's open for both reading and writing counts as read, unless it's a named output, a deleted scratch file or has replaced a lost output. So copies with differently named temporary files of that kind aren't duplicates.
- An unnamed output can only have replaced a deleted file that was opened the same way. If that's for both reading and writing, it has to have changed since its job started, or it may be just a different input.
- For the rule on deleted outputs, an output folder never counts as open, and /dev/null, a terminal, a pipe or a device needn't be. A child's standard error is only excepted if it's the job's own too.
- Copies that are set aside aren't compared with each other. So if a first pass in de/ is the best copy, two in fr/ are both set aside, and listed as contesting their log.
- Terminals, /dev/null, /proc, /sys, empty files whose lock the job holds, pipes of which it has both ends, and sockets other than its standard input and output aren't compared.
- Standard error is a log, and so is a file that both streams are appended to, but not a copy of either on another descriptor. In a job that names a real output, so are its standard output, a `.log` file and any file that's appended to, but not a file that only a child has as its standard output. In a job that names no output, whatever else is open for writing is a real output, even a `.log` file, a pipe or a device. There, a deleted file that's open both ways is only a scratch file.
- Jobs with no real output may share a file that's a child's standard error, but contest one that only a child has as its standard output. They also contest a file with any other job that has it as an output.
- An input has changed if its status-change time is after the job's start, so `chmod` and a new hard link count too. So does a new link on the way to it, or a renamed folder in which nothing has been created since. A file that the job itself has open for writing is exempt, unless it's the script, is described as an input, or is named inside a value and open for reading in a job that names other outputs.
- A folder that's described as an input changes when an entry is added, replaced or removed, even by the job itself. So a job that makes its output in its input folder is nobody's duplicate.
- The rule on swaps goes by status-change times too, and also covers the way to a folder that's named inside a value. The report names the last folder on the way that may have been swapped, unless it has another reason to refuse the job. Once a path has entered /proc, a link counts only as the folder that it leads to.
- A stream is a pipe, socket or terminal that's the script or a described input. Any other pipe that a job names or reads is one too, unless the job itself writes it, or it has no name and no argument leads to it.
- An output that no argument names has been reopened if the later copy doesn't append to it, and is behind the earlier one in it. Reopening another file that both copies write in that way, such as `out.mp4.part`, counts as reopening the output. It doesn't if that's the log of a job with a real output, or if only the earlier copy has a named output open.
- Linux rounds its times, so the report may also say to check an output that changed up to 20 ms before a later copy started.
- Progress is whole seconds of CPU time, and then the offsets in the open files. The last tie goes to the lower process id.
- A process that has ended, or ends while it's inspected, is left out. That's an error only if ids were given, or it's the job that `--spare` asks about.

## Other rules for `--before`
- A wrapper is known by its file name, in any folder. `nice -n` needs an integer, and `timeout` a number with an optional `s`, `m`, `h` or `d`.
- The program is the first executable file of its name on PATH, which `env` may set, and which is /bin:/usr/bin if it's unset. A `#!` line may use `env` or `env -S`. If the interpreter is itself a script, as pyenv's is, a running copy only looks the same.
- A path that leads to one of the command's descriptors is a stream too, such as /dev/stdout or /dev/fd/63. So is a `-` or a `pipe:3` that no description explains. Two spellings of one descriptor look the same.
- A job that's fed a file as its standard input may look the same from any folder, since the command may be fed that file too.
- An absent name inside a value fits `Would overwrite` and `Not finished` if it has a dot or a slash. So `subtitles=de.srt` has to wait for a job that has yet to make de.srt.
- A stream or /dev/null in an output's place counts as naming an output, so two different measurements of one film don't fit `May share an output`.
- A folder that's described as safe to share still fits where it's also named as an input or an output.
- A job that prints to a pipe may be `Already running`, but one that has a pipe as its standard input only looks the same.
- A job with all of its named outputs open still only looks the same if it writes a deleted file that's neither a log nor a scratch file. A deleted output that no argument names has no name to give.

## Other rules for `--spare`
- Of two copies that started in the same 10 ms, the one with the lower process id counts as the earlier.
- Only a run's standard output and error can carry the tool's words back. A pipe that the job prints to still counts when the tool inherits it.
- Another job may be asking at the same time. Its pipes are left out in the same way, and so is whatever its run of the tool has open. A run of the tool is known by its executable and by `--spare`.
- A second `--spare` is an error, like any other id.
- Another user's job can be asked about, and is compared with the jobs of the user who asks.
