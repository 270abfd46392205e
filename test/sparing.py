#!/usr/bin/env python3
"""Tries the built program's --spare on real processes."""
import json
import os
import sys

sys.dont_write_bytecode = True
from studio import (
    ASKING_LINES, HOLD, NOT_SPARE, SCRIPT_LINE, earliest, expect, spare_for, studio, take_turn,
    wait_until)

EXPORT = "./subexport.py -i in.srt -o out.mp4"
WRITE = HOLD + "; out = open(target, 'wb', 0); out.write(b'film')"

# The exporter asks about itself, and saves the exit code and whatever it has captured.
ASK_ITSELF = """
import json, subprocess
words = ['elsewhere', '-p', '../programs', '--spare', str(os.getpid())]
asked = subprocess.run({wrapper} + words, text=True, {streams})
with open('../answer', 'w') as saved:
    json.dump([asked.returncode, asked.stdout or '', asked.stderr or ''], saved)
"""

# Its one long step lasts until the test opens the gate, which is a named pipe.
EXPORT_STEPS = """
exec 3> "$2"
echo begun >&3
: < ../gate
quit_if_spare
echo finished >&3
"""


def launch_asker(s, line, streams="capture_output=True", wrapper=""):
    s.launch(line, act=ASK_ITSELF.format(wrapper=wrapper.split(), streams=streams))
    return json.loads((s.top / "answer").read_text())


def start_script(s):
    return s.start(f"exec {SCRIPT_LINE} 2> ../$$.txt")


def ending_of(s, script):
    return script.wait(), (s.top / f"{script.pid}.txt").read_text()


def wait_until_begun(output):
    wait_until(lambda: output.exists() and output.read_text() == "begun\n")


take_turn()

# Relaunches, a different export, and a relaunch after an edit
with studio() as s:
    s.write_subexport()
    a = s.launch(EXPORT, act=WRITE)
    b = s.launch("exec timeout 60 ./subexport.py --output=out.mp4 -vi ./in.srt", act="")
    for pid in [b, s.launched[-1].pid]:
        s.expect_spare(pid, spare_for(a))
    s.expect_spare(a, NOT_SPARE)
    for pid in [s.launch(EXPORT, act=""), b]:
        s.expect_spare(pid, spare_for(a))
    s.expect_spare(s.launch("./subexport.py -i in.srt -l fr -o out.mp4", act=""), NOT_SPARE)

    # A script quits on 1, so an answer that's lost has to be an error.
    expect(s.ask_spare(f"{a} > /dev/full")[0], 2)
    s.change("echo more >> in.srt")
    s.expect_spare(s.launch(EXPORT, act=""), NOT_SPARE)

# A job that asks about itself, and captures the answer
with studio() as s:
    s.write_subexport()
    a = s.launch(EXPORT, act=WRITE)
    for streams in ["capture_output=True", "stdout=subprocess.PIPE, stderr=subprocess.STDOUT"]:
        for wrapper in ["", "timeout 60"]:
            expect(launch_asker(s, EXPORT, streams, wrapper), spare_for(a))
    expect(launch_asker(s, f"cat terms.tbx | {EXPORT}"), NOT_SPARE)

# The tool inherits a pipe that's the job's output, and is all that sets it apart.
with studio() as s:
    s.write_subexport()
    line = "./subexport.py -i in.srt"
    s.launch(line)
    expect(launch_asker(s, line, streams=""), [1, "", ""])
    expect(launch_asker(s, f"{line} | cat", streams=""), [0, "", ""])

# The first copy is asking too. Its run of the tool is held up, reading a named pipe.
with studio() as s:
    s.write_subexport()
    os.mkfifo(s.top / "slow")
    a = s.launch(EXPORT, act=WRITE + """
import subprocess
words = ['elsewhere', '-p', '../slow', '--spare', str(os.getpid())]
asking = subprocess.Popen(words, stdout=subprocess.PIPE, stderr=subprocess.PIPE)
""")
    with open(s.top / "slow", "w"):
        expect(launch_asker(s, EXPORT), spare_for(a))

# A script with README.md's lines runs to its end when it's alone, or if the tool can't answer.
for shell in ["/bin/bash", "/bin/bash -eu", "/bin/sh -eu"]:
    with studio() as s:
        s.write_script(ASKING_LINES + EXPORT_STEPS, shell)
        output = s.top / "ep1/out.mp4"
        complaint = 'elsewhere: "../programs": no such file or folder\n'
        for change, errors in [("", ""), ("rm ../programs out.mp4", complaint * 2)]:
            s.change(change)
            with s.open_gate():
                expect(ending_of(s, start_script(s)), (0, errors))
            expect(output.read_text(), "begun\nfinished\n")

    # Its relaunches quit without touching the output, one at a time or several at once.
    with studio() as s:
        s.write_script(ASKING_LINES + EXPORT_STEPS, shell)
        output = s.top / "ep1/out.mp4"
        first = start_script(s)
        wait_until_begun(output)
        before = s.change_times()
        for count in [1, 5]:
            for relaunch in [start_script(s) for _ in range(count)]:
                expect(ending_of(s, relaunch), (1, f"Spare: {first.pid} is doing this work.\n"))
        expect(s.change_times(), before)
        with s.open_gate():
            expect(ending_of(s, first), (0, ""))
        expect(output.read_text(), "begun\nfinished\n")

# Of copies that start and ask all at once, the first never quits.
for _ in range(10):
    with studio() as s:
        s.write_script(ASKING_LINES + EXPORT_STEPS, "/bin/bash")
        copies = [start_script(s) for _ in range(5)]
        first = earliest(copies)
        wait_until_begun(s.top / "ep1/out.mp4")
        with s.open_gate():
            expect(ending_of(s, first), (0, ""))

# Mistakes
with studio() as s:
    s.write_subexport()
    ended = s.start("true")
    ended.wait()
    lone = s.start("exec sleep 60")
    os.mkfifo(s.top / "second")
    a = s.launch(f"{EXPORT} & READY=../second {EXPORT} & wait")
    b = int((s.top / "second").read_text())
    for words, reason in [
        ("", "needs a value"),
        (ended.pid, "isn't running"),
        (lone.pid, "has no job"),
        (s.launched[-1].pid, "has 2 jobs"),
        (f"{a} {b}", "other ids"),
        (f"{a} --before xz -k reel", "--before"),
    ]:
        code, output, errors = answer = s.ask_spare(words)
        assert (code, output, errors.count("\n")) == (2, "", 1) and reason in errors, answer
