#!/usr/bin/env python3
"""Tries the built program on relaunches that wipe out what the first copy has written."""
import sys

sys.dont_write_bytecode = True
from studio import follow_advice, studio, take_turn

SCRIPT = "./export.sh in.srt out"
CHECK_IT = "A later copy may have changed the output, so check it when the job is done."

# It waits at the gate if it has reached step $PAUSE.
PAUSE = 'if [ $n = $PAUSE ]; then echo $$ > "$READY"; : < ../gate; fi'

take_turn()

# The script empties its output, and each step appends to it.
for errors in ["", "2>&1"]:
    with studio() as s:
        s.write_script(f': > "$2"; for n in 1 2 3; do ({PAUSE}; echo part $n) >> "$2" {errors}; done')
        s.launch(f"PAUSE=2 {SCRIPT}")
        b = s.launch(f"PAUSE=1 {SCRIPT}")
        report = s.expect(2, 1, 0)
        follow_advice(report)
        with s.open_gate():
            for copy in s.launched:
                copy.wait()
        assert (s.top / "ep1/out").read_text() == "part 1\npart 2\npart 3\n", report
        assert f"Keep {b}. It reopened the output" in report, report

# pwrite leaves the position at 0.
with studio() as s:
    for size in [900, 10]:
        b = s.launch("EXPORT -i in.srt -o out.mp4",
                     act=f"out = open(target, 'wb'); os.pwrite(out.fileno(), b'x' * {size}, 0)")
    s.expect(2, 1, 0, f"Keep {b}. It reopened the output")

# The script makes its output folder again, or has yet to.
for step, is_remade in [(1, True), (0, False)]:
    with studio() as s:
        s.write_script(f'''n=0; {PAUSE}; rm -rf "$2"; mkdir "$2"
            for n in 1 2 3 4; do {PAUSE}; cp "$1" "$2/$n"; done''')
        a = s.launch(f"PAUSE=3 {SCRIPT}")
        s.change("test -e out/2")
        s.launch(f"PAUSE={step} {SCRIPT}")
        report = s.expect(2, 1, 0, f"keep {a} ")
        assert (CHECK_IT in report) == is_remade, report
