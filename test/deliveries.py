#!/usr/bin/env python3
"""Tries the built program on relaunches after a folder of inputs may have been swapped."""
import sys

sys.dont_write_bytecode = True
from studio import studio, take_turn

DELIVER = "mkdir de de.new; echo old > de/guide.md; echo corrected > de.new/guide.md"
SWAP = "mv de de.old; mv de.new de; touch de/notes.txt"
READ_THE_GUIDE = "open('de/guide.md').read()"


def relaunch_after(s, change, act=READ_THE_GUIDE):
    first = s.launch("pandoc de/guide.md -o guide.pdf", act=act)
    s.change(change)
    s.launch("pandoc de/guide.md -o guide.pdf", act=act)
    return first


def refusal(s):
    return f"can't be compared: {s.top}/ep1/de has changed since the job started"


take_turn()

# A corrected delivery is new work.
with studio() as s:
    s.change(DELIVER)
    first = relaunch_after(s, SWAP)
    report = s.expect(2, 0, 1, f"one output: {s.top}/ep1/guide.pdf\n", refusal(s))
    assert f"Worth a look\n  job  {first} " in report and report.count("compared:") == 1, report

# A note in the same delivery isn't.
with studio() as s:
    s.change(DELIVER)
    relaunch_after(s, "touch de/notes.txt")
    s.expect(2, 1, 0)

# An open file shows that its folder is the one that the job started with.
with studio() as s:
    s.change("touch in.mkv de.srt")
    line = "ffmpeg -y -i ep1/in.mkv -vf subtitles=ep1/de.srt ep1/out.mp4"
    act = "time.sleep(0.05); open('ep1/de.srt').read(); held = open(source), open('ep1/out.mp4', 'w')"
    s.launch(line, ".", act)
    s.change("mkdir ep3", ".")
    s.launch(line, ".", act)
    s.expect(2, 1, 0)

# It moves with the old delivery, even if the new one has a hard link to it.
with studio() as s:
    s.change(DELIVER + "; touch de/logo.png; ln de/logo.png de.new")
    relaunch_after(s, SWAP, READ_THE_GUIDE + "; held = open('de/logo.png')")
    s.expect(2, 0, 1, refusal(s))

# So does the working folder.
with studio() as s:
    s.change(DELIVER)
    s.launch("EXPORT -i ../de/guide.md -o ../guide.pdf", "ep1/de", "pass")
    s.change(SWAP)
    s.launch("EXPORT -i ../de/guide.md -o ../guide.pdf", "ep1/de", "pass")
    s.expect(2, 0, 1, refusal(s))
