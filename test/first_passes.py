#!/usr/bin/env python3
"""Tries the built program on jobs whose only result looks like a log."""
import sys

sys.dont_write_bytecode = True
from studio import HOLD, studio, take_turn

LOG = "ffmpeg2pass-0.log"


def first_pass(s, film, folder="ep1", log=LOG, size=10):
    return s.launch(f"ffmpeg -y -i {film} -pass 1 -f null /dev/null", folder,
                    act=f"{HOLD}; log = open('{log}', 'wb', 0); log.write(b'x' * {size})")


def loudness(film):
    return f"ffmpeg -i {film} -af loudnorm=print_format=json -f null -"


take_turn()

# Each folder's second pass needs that folder's log.
for log in [LOG, LOG + ".temp"]:
    with studio() as s:
        s.change("touch master.mkv; mkdir de fr", ".")
        for folder in ["de", "fr"]:
            first_pass(s, "../master.mkv", folder, log)
        report = s.expect(2, 0, 0, f"it's writing {s.top}/fr/{log},")
        assert "kill" not in report and report.count("can't be compared") == 1, report

# Two copies that are set aside are still reported for spoiling each other's log.
with studio() as s:
    s.change("touch master.mkv", ".")
    for folder, size in [("ep1", 900), ("ep2", 500), ("ep2", 10)]:
        first_pass(s, "../master.mkv", folder, size=size)
    s.expect(3, 0, 1, f"one output: {s.top}/ep2/{LOG}\n")

# A measurement is among the messages.
for line in [loudness("in.mkv") + " 2> {}", "check in.srt >> {} 2>&1"]:
    with studio() as s:
        s.change("touch in.mkv")
        for name in ["a.txt", "b.txt"]:
            s.launch(line.format(name), act="pass")
        s.expect(2, 0, 0, f"it's writing {s.top}/ep1/b.txt,")

# The same, with each job's standard output on its own terminal
with studio() as s:
    s.change("touch in.mkv")
    for name in ["a.txt", "b.txt"]:
        s.launch(f"{loudness('in.mkv')} 2> {name}", act="os.dup2(os.openpty()[1], 1)")
    s.expect(2, 0, 0, f"it's writing {s.top}/ep1/b.txt,")

# A relaunch in the same folder has emptied the log, so only it can make a whole one.
with studio() as s:
    s.change("touch ep1.mkv")
    first_pass(s, "ep1.mkv", size=900)
    relaunch = first_pass(s, "ep1.mkv")
    s.expect(2, 1, 0, f"Keep {relaunch}. It reopened the output", "so check it when the job is done")

# First passes over different films spoil each other's log.
for log in [LOG, LOG + ".temp"]:
    with studio() as s:
        s.change("touch ep1.mkv ep2.mkv")
        for film in ["ep1.mkv", "ep2.mkv"]:
            first_pass(s, film, log=log)
        s.expect(2, 0, 1, f"one output: {s.top}/ep1/{log}\n")

# Different measurements may share the file of their messages.
with studio() as s:
    s.change("touch ep1.mkv ep2.mkv")
    for film in ["ep1.mkv", "ep2.mkv"]:
        s.launch(loudness(film) + " 2>> batch.log")
    assert s.expect(2, 0, 0).startswith("Checked")

# An empty lock is no result.
with studio() as s:
    s.change("touch in.mkv")
    for name in ["a.lock", "b.lock"]:
        s.launch(f"exec 9> {name}; flock 9; {loudness('in.mkv')}")
    s.expect(2, 1, 0)

# A job with a real output may lose its log.
with studio() as s:
    s.change("touch in.mkv")
    for name in ["a.txt", "b.txt"]:
        s.launch(f"ffmpeg -y -i in.mkv out.mp4 2> {name}")
    s.expect(2, 1, 0)
