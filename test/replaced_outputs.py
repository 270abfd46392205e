#!/usr/bin/env python3
"""Tries the built program on relaunches that replace an output which no argument names."""
import lzma
import os
import signal
import sys

sys.dont_write_bytecode = True
from studio import expect, follow_advice, studio, take_turn, wait_until_asleep

take_turn()

# The last of three copies is kept, and finishes the work once the others have been stopped.
with studio() as s:
    s.make_reel()
    first, second, last = [s.launch_xz("xz -T1 -kf reel") for _ in range(3)]
    report = s.expect(3, 2, 0, "3 copies of xz", f"Keep {last}. It reopened the output")
    expect(set(follow_advice(report)), {first, second})
    os.kill(last, signal.SIGCONT)
    expect([copy.wait() for copy in s.launched], [-signal.SIGKILL, -signal.SIGKILL, 0])
    reel = (s.top / "ep1/reel").read_bytes()
    assert lzma.decompress((s.top / "ep1/reel.xz").read_bytes()) == reel

# Any program, whether it opens its output one way or both, and with a log that the copies share
for mode in ["wb", "w+b"]:
    with studio() as s:
        act = ("import pathlib; pathlib.Path('made').unlink(missing_ok=True)\n"
               f"held = open('made', '{mode}', 0); held.write(b'x')")
        pids = [s.launch("EXPORT -i in.srt > log 2>&1", act=act) for _ in range(3)]
        s.expect(3, 2, 0, f"Keep {pids[-1]}. ")

# A program that opens its output as soon as it starts, and has yet to write anything
with studio() as s:
    for _ in range(2):
        last = s.start("rm -f made.xz; exec sleep 100 3<> made.xz")
        wait_until_asleep(last.pid)
    s.expect(2, 1, 0, f"Keep {last.pid}. ")

# Two outputs that both exist
with studio() as s:
    s.make_reel()
    s.launch_xz("xz -T1 -c reel > a.xz")
    s.launch_xz("xz -T1 -c reel > b.xz")
    s.expect(2, 0, 0)

# Two reels, whether or not an output has been deleted
for folder in ["ep1", "ep2"]:
    with studio() as s:
        s.make_reel()
        s.change("cp reel ../ep2")
        s.launch_xz("xz -T1 -kf reel", "ep1")
        s.launch_xz("xz -T1 -kf reel", "ep2")
        s.expect(2, 0, 0)
        os.remove(s.top / folder / "reel.xz")
        s.expect(2, 0, 0, "is writing to a file that has been deleted")
