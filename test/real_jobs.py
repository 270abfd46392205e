#!/usr/bin/env python3
"""Tries the built program on real processes, for what a made-up /proc can't show."""
import os
import signal
import sys

sys.dont_write_bytecode = True
from studio import (
    EXPORT_LINE, READ_AND_CLOSE, child_of, expect, follow_advice, running_in, studio, suspend,
    take_turn, wait_until, wait_until_asleep)


def writes(size):
    return f"held = open(target, 'wb', 0); held.write(b'x' * {size})"


take_turn()

# Wrappers, spellings and folders
with studio() as s:
    os.link(s.top / "ep1/in.srt", s.top / "hard.srt")
    os.symlink("ep1", s.top / "current")
    (s.top / "retry.sh").write_text('"$@"\nexit $?\n')
    first = s.launch(EXPORT_LINE + " -l de --fast > first.log")
    s.launch("timeout --foreground 90 nice EXPORT --fast -vlde --output=./out.mp4 -i ../hard.srt")
    s.launch("flock ../lock sh ../retry.sh EXPORT -l de --fast -i ../current/in.srt "
             "-o ../current/out.mp4; true", folder="ep2")
    s.expect(3, 2, 0, f"keep {first} ", "under timeout", "under retry.sh")

# An undescribed program has taken the place of the shell that its wrapper started.
with studio() as s:
    (s.top / "dub.py").write_text((s.top / "export.py").read_text())
    line = f"{sys.executable} ../dub.py -i in.srt"
    s.launch(line)
    s.launch(f"timeout --foreground 90 bash -c '{line}'")
    s.expect(2, 1, 0, "2 copies of dub.py", "under timeout")

# Two runs of a script on different files, which happen to be at the same step
with studio() as s:
    (s.top / "dub.sh").write_text('(echo $$ > "$READY"; exec sleep 99)\nexit\n')
    for name in ["in.srt", "terms.tbx"]:
        script = s.launch(f"exec bash -o pipefail ../dub.sh -c {name}")
        wait_until_asleep(child_of(script, "sleep"))
    s.expect(2, 0, 0)

# A job's forked workers are part of it, and following the advice leaves just the kept job.
with studio() as s:
    fork = "if os.fork() == 0: time.sleep(100)"
    kept, to_stop = s.launch(EXPORT_LINE, act=fork), s.launch(EXPORT_LINE, act=fork)
    suspend(to_stop)
    killed = follow_advice(s.expect(2, 1, 0, "isn't suspended"))
    expect(killed[:-1], [to_stop])
    s.launched[1].wait(timeout=30)
    assert s.launched[0].poll() is None
    assert s.run(kept, to_stop).stderr == f"elsewhere: process {to_stop} isn't running\n"

# Workers that outlive their job still show its command, and aren't copies of its relaunch.
with studio() as s:
    os.kill(s.launch(EXPORT_LINE, act="for _ in 'ab': os.fork() or time.sleep(100)"), signal.SIGTERM)
    s.launched[0].wait()
    report = s.run(*running_in(s.launched[0].pid), s.launch(EXPORT_LINE, act="pass")).stdout
    assert report.endswith("3 jobs: 0 copies to stop, 1 contested output.\n"), report

# Following the advice ends a copy's children at every depth, and leaves every other process.
with studio() as s:
    chain = ("for _ in range(5):\n"
             "    if os.fork(): time.sleep(100); os._exit(0)")
    for line in [EXPORT_LINE, "timeout --foreground 90 " + EXPORT_LINE, "EXPORT -i terms.tbx -o other.mp4"]:
        s.launch(line, act=chain)
    kept, to_stop, other = [running_in(process.pid) for process in s.launched]
    assert len(kept) == len(to_stop) - 1 == len(other) == 6
    wrapper = s.launched[1]
    expect(set(follow_advice(s.expect(3, 1, 0))), to_stop - {wrapper.pid})
    wrapper.wait(timeout=30)
    wait_until(lambda: not running_in(wrapper.pid))
    assert running_in(s.launched[0].pid) == kept and running_in(s.launched[2].pid) == other

# One command, but different files
for line, act in [
    ("EXPORT -i in.srt -o ../out.mp4", READ_AND_CLOSE),
    ("EXPORT -i ../ep1/in.srt -o ../out.mp4", "held = open('terms.tbx')"),
    ("EXPORT -i ../ep1/in.srt -o ../out.mp4", "held = open('terms.tbx', 'r+')"),
    ("EXPORT -i ../ep1/in.srt -o ../out.mp4 --filter terms=terms.tbx:all", READ_AND_CLOSE),
    ("EXPORT -i - -o ../out.mp4 < in.srt", "pass"),
    ("cat in.srt | EXPORT -i /dev/stdin -o ../out.mp4", "pass"),
    ("EXPORT -i <(cat in.srt) -o ../out.mp4", "pass"),
]:
    with studio() as s:
        pids = [s.launch(line, folder, act) for folder in ["ep1", "ep2"]]
        report = s.run(*pids).stdout
        assert report.endswith("2 jobs: 0 copies to stop, 1 contested output.\n"), line + report
        assert "They read different files." in report, report

# Two readers of one named pipe each get a part of it.
for line in ["EXPORT -i queue", "EXPORT -i in.srt --terms=queue", "EXPORT < queue"]:
    with studio() as s:
        os.mkfifo(s.top / "ep1/queue")
        with open(s.top / "ep1/queue", "r+b", 0):
            for _ in range(2):
                s.launch(line + " -o out.mp4", act="pass")
            s.expect(2, 0, 1, "queue is a stream")

# Two writers of one named pipe mix their results.
with studio() as s:
    os.mkfifo(s.top / "ep1/queue")
    with open(s.top / "ep1/queue", "r+b", 0):
        s.launch("EXPORT -i in.srt -o queue")
        s.launch("EXPORT -i terms.tbx > queue")
        s.expect(2, 0, 1, f"one output: {s.top}/ep1/queue\n")

# An input that was edited, replaced or linked elsewhere before the relaunch
for change in [
    "echo more >> in.srt",
    "cp -p in.srt new && mv new in.srt",
    "ln -sf ../ep2/in.srt in.srt",
]:
    with studio() as s:
        s.launch(EXPORT_LINE, act=READ_AND_CLOSE)
        s.change(change)
        s.launch(EXPORT_LINE, act=READ_AND_CLOSE)
        s.expect(2, 0, 1, "in.srt has changed since the job started")

# An edit counts even if the job has its input open for writing too.
with studio() as s:
    s.launch(EXPORT_LINE, act="held = open(source, 'r+b', 0)")
    s.change("echo more >> in.srt")
    s.launch(EXPORT_LINE, act="held = open(source, 'r+b', 0)")
    s.expect(2, 0, 2, "in.srt has changed since the job started")

# That goes for a file that an unknown option names, if the job has named its output.
with studio() as s:
    s.launch(EXPORT_LINE + " --terms=terms.tbx", act="held = open('terms.tbx', 'r+b', 0)")
    s.change("echo more >> terms.tbx")
    s.launch(EXPORT_LINE + " --terms=terms.tbx", act="held = open('terms.tbx', 'r+b', 0)")
    s.expect(2, 0, 2, "terms.tbx has changed since the job started")

# An input folder in which a file was added, replaced or removed before the relaunch
for change in ["touch fr.srt", "sed -i s/same/new/ in.srt", "rm terms.tbx"]:
    with studio() as s:
        s.launch("EXPORT -i ../ep2 -o out.mp4", act="os.listdir(source)")
        s.change(change, "ep2")
        s.launch("EXPORT -i ../ep2 -o out.mp4", act="os.listdir(source)")
        s.expect(2, 0, 1, "ep2 has changed since the job started")

# Names that aren't UTF-8 and differ in one byte
with studio() as s:
    for name in [b"\xe8", b"\xe9"]:
        open(bytes(s.top / "ep1") + b"/" + name, "w").close()
    for name in ["xe8", "xe9", "xe9"]:
        s.launch(f"EXPORT -i $'\\{name}' -o out.mp4", act=READ_AND_CLOSE)
    s.expect(3, 1, 1)

# Terminals, timers, sockets and scratch files differ between any two runs.
with studio() as s:
    act = ("import pty, select, socket, tempfile; window = pty.openpty()[1]\n"
           "for number in range(3): os.dup2(window, number)\n"
           "held = [select.epoll(), socket.socket(), tempfile.TemporaryFile(), os.pipe(),"
           " open('/proc/self/stat')]")
    for _ in range(2):
        s.launch("EXPORT -i in.srt", act=act)
    s.expect(2, 1, 0)

# A socket that feeds a job sets it apart, and one that only feeds its child doesn't.
for child, to_stop in [("", 0), ("if os.fork(): time.sleep(100)\n", 1)]:
    with studio() as s:
        act = child + "import socket; held = socket.socket(); os.dup2(held.fileno(), 0)"
        for _ in range(2):
            s.launch(EXPORT_LINE, act=act)
        s.expect(2, to_stop, 1 - to_stop)

# The best copy
with studio() as s:
    s.launch(EXPORT_LINE, act="held = open(source, 'rb', 0); held.read(10)")
    ahead = s.launch(EXPORT_LINE, act="held = open(source, 'rb', 0); held.read(900)")
    s.expect(2, 1, 0, f"Keep {ahead}. It's furthest along.")

for relaunch in [writes(10), "os.remove(target); " + writes(10)]:
    with studio() as s:
        s.launch(EXPORT_LINE, act=writes(900))
        later = s.launch(EXPORT_LINE, act=relaunch)
        s.expect(2, 1, 0, f"Keep {later}. It reopened the output")

# The result is built under another name, and the relaunch has emptied that file.
with studio() as s:
    s.launch(EXPORT_LINE, act="target += '.part'; " + writes(900))
    later = s.launch(EXPORT_LINE, act="target += '.part'; " + writes(10))
    s.expect(2, 1, 0, f"Keep {later}. It reopened the output", "so check it when the job is done")

# A relaunch has reopened one output, and the other that it opened isn't the file that exists.
with studio() as s:
    s.launch(EXPORT_LINE + " -o extra", act="held = [open(name, 'wb') for name in ['out.mp4', 'extra']]\n"
                                     "os.write(held[0].fileno(), b'x')")
    s.launch(EXPORT_LINE + " -o extra", act="held = [open(name, 'wb') for name in ['out.mp4', 'gone']]\n"
                                     "os.remove('gone')")
    s.expect(2, 0, 2, "it may have lost an output that another copy is still writing")

# The output is renamed, so that the relaunch won't overwrite it.
through_a_child = "import subprocess; subprocess.Popen(['sleep', '99'], stdout=open(target, 'w'))"
for act in [writes(900), through_a_child]:
    with studio() as s:
        first = s.launch(EXPORT_LINE, act=act)
        os.rename(s.top / "ep1/out.mp4", s.top / "ep1/first.mp4")
        second = s.launch(EXPORT_LINE, act=act)
        if act == through_a_child:
            for pid in [first, second]:
                wait_until_asleep(child_of(pid, "sleep"))
        s.expect(2, 0, 1, f"it's writing {s.top}/ep1/first.mp4")

# The relaunch has emptied a file that the first copy had finished, and only it can fill that again.
with studio() as s:
    os.mkdir(s.top / "ep1/reels")
    for names in ["12", "1"]:
        s.launch("EXPORT -i in.srt -o reels",
                 act=f"for name in '{names}': target = f'reels/{{name}}.mp4'; {writes(10)}")
    s.expect(2, 0, 1, f"it's writing {s.top}/ep1/reels/1.mp4")

# A copy's own temporary file or log is no reason to keep it.
for name in ["out.mp4.{}.tmp", "export-{}.log"]:
    with studio() as s:
        for _ in range(2):
            s.launch(EXPORT_LINE, act=f"held = open('{name}'.format(os.getpid()), 'w')")
        s.expect(2, 1, 0)

# Outputs that only the shell names
with studio() as s:
    s.launch("EXPORT -i in.srt > out.txt")
    s.launch("EXPORT -i in.srt > other.txt")
    s.expect(2, 0, 0)
    s.launch("EXPORT -i in.srt > ../ep1/out.txt", folder="ep2")
    s.expect(3, 0, 1, f"one output: {s.top}/ep1/out.txt\n")
    os.remove(s.top / "ep1/other.txt")
    s.expect(3, 0, 1, "is writing to a file that has been deleted")

# ffmpeg's name for standard output
with studio() as s:
    s.launch("EXPORT -i in.srt -o pipe:1 > a.mp4")
    s.launch("EXPORT -i in.srt -o pipe:1 > b.mp4")
    s.expect(2, 0, 0)

# Its name for any other descriptor
for second, to_stop in [("b.mp4", 0), ("a.mp4", 1)]:
    with studio() as s:
        for name in ["a.mp4", second]:
            s.launch(f"EXPORT -i in.srt -o pipe:7 7> {name}")
        assert "Worth a look" not in s.expect(2, to_stop, 0)

# The log that nohup makes isn't contested, and only saves a copy that writes nothing else.
for act, to_stop, text in [
    ("held = open(source + '.mp4', 'w')", 1, "2 copies"),
    ("pass", 0, "/ep1/nohup.out, and a job that looks the same isn't"),
]:
    with studio() as s:
        s.launch("EXPORT -i in.srt", act=act)
        s.launch("EXPORT -i in.srt >> nohup.out 2>&1", act=act)
        s.launch("EXPORT -i terms.tbx >> nohup.out 2>&1", act=act)
        s.expect(3, to_stop, 0, text)
