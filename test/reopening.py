#!/usr/bin/env python3
"""Tries the built program on relaunches that wipe out what the first copy has written."""
import os
import sys

sys.dont_write_bytecode = True
from studio import EXPORT_LINE, follow_advice, studio, take_turn, writes

SCRIPT = "./export.sh in.srt out"
CHECK_IT = "A later copy may have changed the output, so check it when the job is done."

# It waits at the gate if it has reached step $PAUSE.
PAUSE = 'if [ $n = $PAUSE ]; then echo $$ > "$READY"; : < ../gate; fi'

take_turn()

# The script empties its output, and each step appends to it.
for errors in ["", "2>&1"]:
    with studio() as s:
        s.write_script(f': > "$2"; for n in 1 2 3; do ({PAUSE}; echo part $n) >> "$2" {errors}; done')
        s.launch(f"PAUSE=2 {SCRIPT}")
        b = s.launch(f"PAUSE=1 {SCRIPT}")
        report = s.expect(2, 1, 0)
        follow_advice(report)
        with s.open_gate():
            for copy in s.launched:
                copy.wait()
        assert (s.top / "ep1/out").read_text() == "part 1\npart 2\npart 3\n", report
        assert f"Keep {b}. It reopened the output" in report, report

# pwrite leaves the position at 0.
with studio() as s:
    for size in [900, 10]:
        b = s.launch(EXPORT_LINE,
                     act=f"out = open(target, 'wb'); os.pwrite(out.fileno(), b'x' * {size}, 0)")
    s.expect(2, 1, 0, f"Keep {b}. It reopened the output")

# The script makes its output folder again, or has yet to.
for step, is_remade in [(1, True), (0, False)]:
    with studio() as s:
        s.write_script(f'''n=0; {PAUSE}; rm -rf "$2"; mkdir "$2"
            for n in 1 2 3 4; do {PAUSE}; cp "$1" "$2/$n"; done''')
        a = s.launch(f"PAUSE=3 {SCRIPT}")
        s.change("test -e out/2")
        s.launch(f"PAUSE={step} {SCRIPT}")
        report = s.expect(2, 1, 0, f"keep {a} ")
        assert (CHECK_IT in report) == is_remade, report

# The relaunch has emptied the output, or replaced it.
for relaunch in [writes(10), "os.remove(target); " + writes(10)]:
    with studio() as s:
        s.launch(EXPORT_LINE, act=writes(900))
        later = s.launch(EXPORT_LINE, act=relaunch)
        s.expect(2, 1, 0, f"Keep {later}. It reopened the output")

# The result is built under another name, and the relaunch has emptied that file.
with studio() as s:
    s.launch(EXPORT_LINE, act="target += '.part'; " + writes(900))
    later = s.launch(EXPORT_LINE, act="target += '.part'; " + writes(10))
    s.expect(2, 1, 0, f"Keep {later}. It reopened the output", "so check it when the job is done")

# The relaunch has emptied a file that the first copy had finished, and only it can fill that again.
with studio() as s:
    os.mkdir(s.top / "ep1/reels")
    for names in ["12", "1"]:
        s.launch("EXPORT -i in.srt -o reels",
                 act=f"for name in '{names}': target = f'reels/{{name}}.mp4'; {writes(10)}")
    s.expect(2, 0, 1, f"it's writing {s.top}/ep1/reels/1.mp4")
