#!/usr/bin/env python3
"""Tries the built program on telling what a job writes for its result from its logs."""
import os
import sys

sys.dont_write_bytecode = True
from studio import EXPORT_LINE, child_of, studio, take_turn, wait_until_asleep, writes

take_turn()

# The output is renamed, so that the relaunch won't overwrite it.
through_a_child = "import subprocess; subprocess.Popen(['sleep', '99'], stdout=open(target, 'w'))"
for act in [writes(900), through_a_child]:
    with studio() as s:
        first = s.launch(EXPORT_LINE, act=act)
        os.rename(s.top / "ep1/out.mp4", s.top / "ep1/first.mp4")
        second = s.launch(EXPORT_LINE, act=act)
        if act == through_a_child:
            for pid in [first, second]:
                wait_until_asleep(child_of(pid, "sleep"))
        s.expect(2, 0, 1, f"it's writing {s.top}/ep1/first.mp4")

# A copy's own temporary file or log is no reason to keep it.
for name in ["out.mp4.{}.tmp", "export-{}.log"]:
    with studio() as s:
        for _ in range(2):
            s.launch(EXPORT_LINE, act=f"held = open('{name}'.format(os.getpid()), 'w')")
        s.expect(2, 1, 0)

# Outputs that only the shell names
with studio() as s:
    s.launch("EXPORT -i in.srt > out.txt")
    s.launch("EXPORT -i in.srt > other.txt")
    s.expect(2, 0, 0)
    s.launch("EXPORT -i in.srt > ../ep1/out.txt", folder="ep2")
    s.expect(3, 0, 1, f"one output: {s.top}/ep1/out.txt\n")
    os.remove(s.top / "ep1/other.txt")
    s.expect(3, 0, 1, "is writing to a file that has been deleted")

# ffmpeg's name for standard output
with studio() as s:
    s.launch("EXPORT -i in.srt -o pipe:1 > a.mp4")
    s.launch("EXPORT -i in.srt -o pipe:1 > b.mp4")
    s.expect(2, 0, 0)

# Its name for any other descriptor
for second, to_stop in [("b.mp4", 0), ("a.mp4", 1)]:
    with studio() as s:
        for name in ["a.mp4", second]:
            s.launch(f"EXPORT -i in.srt -o pipe:7 7> {name}")
        assert "Worth a look" not in s.expect(2, to_stop, 0)

# The log that nohup makes isn't contested, and only saves a copy that writes nothing else.
for act, to_stop, text in [
    ("held = open(source + '.mp4', 'w')", 1, "2 copies"),
    ("pass", 0, "/ep1/nohup.out, and a job that looks the same isn't"),
]:
    with studio() as s:
        s.launch("EXPORT -i in.srt", act=act)
        s.launch("EXPORT -i in.srt >> nohup.out 2>&1", act=act)
        s.launch("EXPORT -i terms.tbx >> nohup.out 2>&1", act=act)
        s.expect(3, to_stop, 0, text)

# Two writers of one named pipe mix their results.
with studio() as s:
    os.mkfifo(s.top / "ep1/queue")
    with open(s.top / "ep1/queue", "r+b", 0):
        s.launch("EXPORT -i in.srt -o queue")
        s.launch("EXPORT -i terms.tbx > queue")
        s.expect(2, 0, 1, f"one output: {s.top}/ep1/queue\n")
