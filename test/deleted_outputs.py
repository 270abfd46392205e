#!/usr/bin/env python3
"""Tries the built program on a relaunch after a named output has been deleted."""
import re
import sys

sys.dont_write_bytecode = True
from studio import (
    ASKING_LINES, EXPORT_LINE, NOT_SPARE, SCRIPT_LINE, child_of, expect, spare_for, studio,
    take_turn, wait_until, wait_until_asleep)

SCRATCH = "import tempfile; scratch = tempfile.TemporaryFile()"
DELETED = "writing to a file that has been deleted, and not to"


def launch_sleeper(s, line):
    """Runs a script, and returns its id once it has got to its `sleep`."""
    pid = s.start(f"exec {line}").pid
    wait_until_asleep(child_of(pid, "sleep"))
    return pid


def warnings_of(report, pid):
    """Returns the job's lines under `Worth a look`, after its command and its folder."""
    section = report.partition("Worth a look\n")[2]
    lines = re.search(rf"^  job  {pid} .*\n.*\n((    .*\n)*)", section, re.M)[1]
    return [line.strip() for line in lines.splitlines()]


take_turn()

# The relaunch makes the output, however the first copy had opened it.
for opening, number in [('> "$2"', 1), ('> "$2" 2>&1', 1), ('3>> "$2"', 3), ('3<> "$2"', 3)]:
    with studio() as s:
        s.write_script(f'''{ASKING_LINES}exec {opening}
            cat "$1" >&{number}; echo $$ > "$READY"; : < ../gate; echo done >&{number}''')
        s.launch(SCRIPT_LINE)
        s.change("rm out.mp4")
        s.expect_before(SCRIPT_LINE, "Looks the same")
        output = s.top / "ep1/out.mp4"
        relaunch = s.start(f"READY=/dev/null {SCRIPT_LINE}")
        wait_until(lambda: output.exists() or relaunch.poll() is not None)
        with s.open_gate():
            assert [copy.wait() for copy in s.launched] == [0, 0]
        assert output.read_text() == (s.top / "ep1/in.srt").read_text() + "done\n"

# The report keeps a relaunch that has yet to open the output, even if both have a scratch file.
for mode in ["wb", "w+b", "ab"]:
    for start in ["pass", SCRATCH]:
        with studio() as s:
            a = s.launch(EXPORT_LINE, act=f"{start}; out = open(target, '{mode}')")
            s.change("rm out.mp4")
            b = s.launch(EXPORT_LINE, act=start)
            s.expect(2, 1, 0, f"keep {b} ", f"stop {a} ", f"{DELETED} {s.top}/ep1/out.mp4")

# Deleted files that can't be the output
for line, act in [
    (EXPORT_LINE, f"{SCRATCH}; out = open(target, 'w+b')"),
    (f"{EXPORT_LINE} 2> errors", "os.remove('errors')"),
]:
    with studio() as s:
        a = s.launch(line, act=act)
        b = s.launch(EXPORT_LINE, act="pass")
        s.expect_spare(b, spare_for(a))

# A relaunch has reopened one output, and the other that it opened isn't the file that exists.
with studio() as s:
    line = EXPORT_LINE + " -o extra"
    s.launch(line, act="held = [open(name, 'wb') for name in ['out.mp4', 'extra']]\n"
                       "os.write(held[0].fileno(), b'x')")
    s.launch(line, act="held = [open(name, 'wb') for name in ['out.mp4', 'gone']]\n"
                       "os.remove('gone')")
    s.expect(2, 0, 2, "it may have lost an output that another copy is still writing")

# --before names the output that has been deleted, however it was opened
for mode in ["wb", "w+b", "ab"]:
    with studio() as s:
        s.launch("ffmpeg -i in.srt out.mp4", act=f"out = open('out.mp4', '{mode}')")
        s.change("rm out.mp4")
        s.expect_before(
            "ffmpeg -i in.srt out.mp4", "Looks the same", reason="deleted, and not to out.mp4")

# If both copies have lost the output, the report keeps one and warns of each, and none is spare.
for appends, kept, reason in [
    ("false", 0, "It started first."),
    ("true", 1, "It's less likely to be writing to a deleted output."),
]:
    with studio() as s:
        s.write_script('if $APPENDS; then exec 3>> "$2"; else exec 3> "$2"; fi; sleep 60; :')
        pids = [launch_sleeper(s, f"env APPENDS={how} {SCRIPT_LINE}") for how in ["false", appends]]
        s.change("rm out.mp4")
        report = s.expect(2, 1, 0, f"Keep {pids[kept]}. {reason}\n", f"stop {pids[1 - kept]} ")
        for pid in pids:
            expect(warnings_of(report, pid), [f"is {DELETED} {s.top}/ep1/out.mp4"])
            s.expect_spare(pid, NOT_SPARE)

# A copy that has lost one of two outputs is set aside for one that has yet to open either.
with studio() as s:
    s.write_subexport()
    line = "./subexport.py -i in.srt -o a.mp4 -o b.mp4"
    a = s.launch(line, act="held = [open(name, 'wb') for name in ['a.mp4', 'b.mp4']]")
    s.change("rm b.mp4")
    b = s.launch(line, act="pass")
    report = s.expect(2, 0, 2, *[f"one output: {s.top}/ep1/{name}.mp4\n" for name in "ab"])
    expect(report.count("They look alike, but can't be shown to do the same work."), 2)
    expect(warnings_of(report, a), [
        "can't be compared: it may have lost an output that another copy can still make",
        f"is {DELETED} {s.top}/ep1/b.mp4",
    ])
    s.expect_spare(b, NOT_SPARE)

# The output is a step's standard error.
with studio() as s:
    s.write_script('sleep 60 2> "$2"; :')
    line = "./export.sh in.srt out.txt"
    a = launch_sleeper(s, line)
    s.expect_before(line, "Already running")
    s.change("rm out.txt")
    s.expect_before(line, "Looks the same", reason=f"it's {DELETED} out.txt\n")
    expect(warnings_of(s.expect(1, 0, 0), a), [f"is {DELETED} {s.top}/ep1/out.txt"])

# An output folder never counts as open, so a scratch file may have been in it.
for act in ["pass", SCRATCH]:
    with studio() as s:
        s.write_subexport()
        s.change("mkdir out")
        a, b = [s.launch("./subexport.py -i in.srt -o out", act=each) for each in [act, "pass"]]
        s.expect_spare(b, NOT_SPARE if act == SCRATCH else spare_for(a))
