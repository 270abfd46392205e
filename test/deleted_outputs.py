#!/usr/bin/env python3
"""Tries the built program on a relaunch after a named output has been deleted."""
import sys

sys.dont_write_bytecode = True
from studio import ASKING_LINES, PROGRAM, studio, take_turn, wait_until

SCRIPT = "./export.sh in.srt out.mp4"
LINE = "EXPORT -i in.srt -o out.mp4"
SCRATCH = "import tempfile; scratch = tempfile.TemporaryFile()"

take_turn()

# The relaunch makes the output, however the first copy had opened it.
for opening, number in [('> "$2"', 1), ('> "$2" 2>&1', 1), ('3>> "$2"', 3), ('3<> "$2"', 3)]:
    with studio() as s:
        (s.top / "stand-ins/elsewhere").symlink_to(PROGRAM)
        s.write_script(f'''{ASKING_LINES}exec {opening}
            cat "$1" >&{number}; echo $$ > "$READY"; : < ../gate; echo done >&{number}''')
        s.launch(SCRIPT)
        s.change("rm out.mp4")
        asked = s.shell(f"elsewhere --before {SCRIPT}")
        output = s.top / "ep1/out.mp4"
        relaunch = s.start(f"READY=/dev/null {SCRIPT}")
        wait_until(lambda: output.exists() or relaunch.poll() is not None)
        with s.open_gate():
            assert [copy.wait() for copy in s.launched] == [0, 0]
        assert output.read_text() == (s.top / "ep1/in.srt").read_text() + "done\n"
        assert asked.stdout.startswith("Looks the same\n"), asked

# The report keeps a relaunch that has yet to open the output, even if both have a scratch file.
for mode in ["wb", "w+b", "ab"]:
    for start in ["pass", SCRATCH]:
        with studio() as s:
            a = s.launch(LINE, act=f"{start}; out = open(target, '{mode}')")
            s.change("rm out.mp4")
            b = s.launch(LINE, act=start)
            s.expect(2, 1, 0, f"keep {b} ", f"stop {a} ", f"deleted, and not to {s.top}/ep1/out.mp4")

# Deleted files that can't be the output
for line, act in [
    (LINE, f"{SCRATCH}; out = open(target, 'w+b')"),
    (f"{LINE} 2> errors", "os.remove('errors')"),
]:
    with studio() as s:
        a = s.launch(line, act=act)
        b = s.launch(LINE, act="pass")
        assert s.shell(f"elsewhere --spare {b}").stdout == f"Spare: {a} is doing this work.\n"
