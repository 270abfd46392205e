#!/usr/bin/env python3
"""Tries the built program on jobs that read different files, edited files or streams."""
import os
import sys

sys.dont_write_bytecode = True
from studio import EXPORT_LINE, READ_AND_CLOSE, studio, take_turn

take_turn()

# One command, but different files
for line, act in [
    ("EXPORT -i in.srt -o ../out.mp4", READ_AND_CLOSE),
    ("EXPORT -i ../ep1/in.srt -o ../out.mp4", "held = open('terms.tbx')"),
    ("EXPORT -i ../ep1/in.srt -o ../out.mp4", "held = open('terms.tbx', 'r+')"),
    ("EXPORT -i ../ep1/in.srt -o ../out.mp4 --filter terms=terms.tbx:all", READ_AND_CLOSE),
    ("EXPORT -i - -o ../out.mp4 < in.srt", "pass"),
    ("cat in.srt | EXPORT -i /dev/stdin -o ../out.mp4", "pass"),
    ("EXPORT -i <(cat in.srt) -o ../out.mp4", "pass"),
]:
    with studio() as s:
        pids = [s.launch(line, folder, act) for folder in ["ep1", "ep2"]]
        report = s.run(*pids).stdout
        assert report.endswith("2 jobs: 0 copies to stop, 1 contested output.\n"), line + report
        assert "They read different files." in report, report

# Two readers of one named pipe each get a part of it.
for line in ["EXPORT -i queue", "EXPORT -i in.srt --terms=queue", "EXPORT < queue"]:
    with studio() as s:
        os.mkfifo(s.top / "ep1/queue")
        with open(s.top / "ep1/queue", "r+b", 0):
            for _ in range(2):
                s.launch(line + " -o out.mp4", act="pass")
            s.expect(2, 0, 1, "queue is a stream")

# An input that was edited, replaced or linked elsewhere before the relaunch
for change in [
    "echo more >> in.srt",
    "cp -p in.srt new && mv new in.srt",
    "ln -sf ../ep2/in.srt in.srt",
]:
    with studio() as s:
        s.launch(EXPORT_LINE, act=READ_AND_CLOSE)
        s.change(change)
        s.launch(EXPORT_LINE, act=READ_AND_CLOSE)
        s.expect(2, 0, 1, "in.srt has changed since the job started")

# An edit counts even if the job has its input open for writing too.
with studio() as s:
    s.launch(EXPORT_LINE, act="held = open(source, 'r+b', 0)")
    s.change("echo more >> in.srt")
    s.launch(EXPORT_LINE, act="held = open(source, 'r+b', 0)")
    s.expect(2, 0, 2, "in.srt has changed since the job started")

# That goes for a file that an unknown option names, if the job has named its output.
with studio() as s:
    s.launch(EXPORT_LINE + " --terms=terms.tbx", act="held = open('terms.tbx', 'r+b', 0)")
    s.change("echo more >> terms.tbx")
    s.launch(EXPORT_LINE + " --terms=terms.tbx", act="held = open('terms.tbx', 'r+b', 0)")
    s.expect(2, 0, 2, "terms.tbx has changed since the job started")

# An input folder in which a file was added, replaced or removed before the relaunch
for change in ["touch fr.srt", "sed -i s/same/new/ in.srt", "rm terms.tbx"]:
    with studio() as s:
        s.launch("EXPORT -i ../ep2 -o out.mp4", act="os.listdir(source)")
        s.change(change, "ep2")
        s.launch("EXPORT -i ../ep2 -o out.mp4", act="os.listdir(source)")
        s.expect(2, 0, 1, "ep2 has changed since the job started")

# Names that aren't UTF-8 and differ in one byte
with studio() as s:
    for name in [b"\xe8", b"\xe9"]:
        open(bytes(s.top / "ep1") + b"/" + name, "w").close()
    for name in ["xe8", "xe9", "xe9"]:
        s.launch(f"EXPORT -i $'\\{name}' -o out.mp4", act=READ_AND_CLOSE)
    s.expect(3, 1, 1)

# Terminals, timers, sockets and scratch files differ between any two runs.
with studio() as s:
    act = ("import pty, select, socket, tempfile; window = pty.openpty()[1]\n"
           "for number in range(3): os.dup2(window, number)\n"
           "held = [select.epoll(), socket.socket(), tempfile.TemporaryFile(), os.pipe(),"
           " open('/proc/self/stat')]")
    for _ in range(2):
        s.launch("EXPORT -i in.srt", act=act)
    s.expect(2, 1, 0)

# A socket that feeds a job sets it apart, and one that only feeds its child doesn't.
for child, to_stop in [("", 0), ("if os.fork(): time.sleep(100)\n", 1)]:
    with studio() as s:
        act = child + "import socket; held = socket.socket(); os.dup2(held.fileno(), 0)"
        for _ in range(2):
            s.launch(EXPORT_LINE, act=act)
        s.expect(2, to_stop, 1 - to_stop)
