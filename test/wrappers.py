#!/usr/bin/env python3
"""Tries the built program on jobs that have wrappers, steps and workers."""
import os
import signal
import sys

sys.dont_write_bytecode = True
from studio import EXPORT_LINE, child_of, running_in, studio, take_turn, wait_until_asleep

take_turn()

# Wrappers, spellings and folders
with studio() as s:
    os.link(s.top / "ep1/in.srt", s.top / "hard.srt")
    os.symlink("ep1", s.top / "current")
    (s.top / "retry.sh").write_text('"$@"\nexit $?\n')
    first = s.launch(EXPORT_LINE + " -l de --fast > first.log")
    s.launch("timeout --foreground 90 nice EXPORT --fast -vlde --output=./out.mp4 -i ../hard.srt")
    s.launch("flock ../lock sh ../retry.sh EXPORT -l de --fast -i ../current/in.srt "
             "-o ../current/out.mp4; true", folder="ep2")
    s.expect(3, 2, 0, f"keep {first} ", "under timeout", "under retry.sh")

# An undescribed program has taken the place of the shell that its wrapper started.
with studio() as s:
    (s.top / "dub.py").write_text((s.top / "export.py").read_text())
    line = f"{sys.executable} ../dub.py -i in.srt"
    s.launch(line)
    s.launch(f"timeout --foreground 90 bash -c '{line}'")
    s.expect(2, 1, 0, "2 copies of dub.py", "under timeout")

# Two runs of a script on different files, which happen to be at the same step
with studio() as s:
    (s.top / "dub.sh").write_text('(echo $$ > "$READY"; exec sleep 99)\nexit\n')
    for name in ["in.srt", "terms.tbx"]:
        script = s.launch(f"exec bash -o pipefail ../dub.sh -c {name}")
        wait_until_asleep(child_of(script, "sleep"))
    s.expect(2, 0, 0)

# Workers that outlive their job still show its command, and aren't copies of its relaunch.
with studio() as s:
    os.kill(s.launch(EXPORT_LINE, act="for _ in 'ab': os.fork() or time.sleep(100)"), signal.SIGTERM)
    s.launched[0].wait()
    report = s.run(*running_in(s.launched[0].pid), s.launch(EXPORT_LINE, act="pass")).stdout
    assert report.endswith("3 jobs: 0 copies to stop, 1 contested output.\n"), report
