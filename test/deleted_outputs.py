#!/usr/bin/env python3
"""Tries the built program on a relaunch after a named output has been deleted."""
import sys

sys.dont_write_bytecode = True
from studio import ASKING_LINES, EXPORT_LINE, SCRIPT_LINE, spare_for, studio, take_turn, wait_until

SCRATCH = "import tempfile; scratch = tempfile.TemporaryFile()"

take_turn()

# The relaunch makes the output, however the first copy had opened it.
for opening, number in [('> "$2"', 1), ('> "$2" 2>&1', 1), ('3>> "$2"', 3), ('3<> "$2"', 3)]:
    with studio() as s:
        s.write_script(f'''{ASKING_LINES}exec {opening}
            cat "$1" >&{number}; echo $$ > "$READY"; : < ../gate; echo done >&{number}''')
        s.launch(SCRIPT_LINE)
        s.change("rm out.mp4")
        s.expect_before(SCRIPT_LINE, "Looks the same")
        output = s.top / "ep1/out.mp4"
        relaunch = s.start(f"READY=/dev/null {SCRIPT_LINE}")
        wait_until(lambda: output.exists() or relaunch.poll() is not None)
        with s.open_gate():
            assert [copy.wait() for copy in s.launched] == [0, 0]
        assert output.read_text() == (s.top / "ep1/in.srt").read_text() + "done\n"

# The report keeps a relaunch that has yet to open the output, even if both have a scratch file.
for mode in ["wb", "w+b", "ab"]:
    for start in ["pass", SCRATCH]:
        with studio() as s:
            a = s.launch(EXPORT_LINE, act=f"{start}; out = open(target, '{mode}')")
            s.change("rm out.mp4")
            b = s.launch(EXPORT_LINE, act=start)
            s.expect(2, 1, 0, f"keep {b} ", f"stop {a} ", f"deleted, and not to {s.top}/ep1/out.mp4")

# Deleted files that can't be the output
for line, act in [
    (EXPORT_LINE, f"{SCRATCH}; out = open(target, 'w+b')"),
    (f"{EXPORT_LINE} 2> errors", "os.remove('errors')"),
]:
    with studio() as s:
        a = s.launch(line, act=act)
        b = s.launch(EXPORT_LINE, act="pass")
        s.expect_spare(b, spare_for(a))

# A relaunch has reopened one output, and the other that it opened isn't the file that exists.
with studio() as s:
    s.launch(EXPORT_LINE + " -o extra", act="held = [open(name, 'wb') for name in ['out.mp4', 'extra']]\n"
                                     "os.write(held[0].fileno(), b'x')")
    s.launch(EXPORT_LINE + " -o extra", act="held = [open(name, 'wb') for name in ['out.mp4', 'gone']]\n"
                                     "os.remove('gone')")
    s.expect(2, 0, 2, "it may have lost an output that another copy is still writing")

# --before names the output that has been deleted, however it was opened
for mode in ["wb", "w+b", "ab"]:
    with studio() as s:
        s.launch("ffmpeg -i in.srt out.mp4", act=f"out = open('out.mp4', '{mode}')")
        s.change("rm out.mp4")
        s.expect_before("ffmpeg -i in.srt out.mp4", "Looks the same", reason="deleted, and not to out.mp4")
