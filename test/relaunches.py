#!/usr/bin/env python3
"""Tries the built program on relaunches that replace an output which no argument names."""
import lzma
import os
import signal
import subprocess
import sys
import time

sys.dont_write_bytecode = True
from studio import files_open_in, studio, take_turn

REEL = os.urandom(12_000_000)


def outputs_of(pid):
    return [name for name in files_open_in(pid) if name.endswith(".xz")]


def wait_for_output(process):
    while os.readlink(f"/proc/{process.pid}/exe").endswith("bash") or not outputs_of(process.pid):
        time.sleep(0.01)


def xz(s, arguments, folder="ep1"):
    """Suspends xz once it has its output open, so that it can't finish early on a fast machine."""
    reel = s.top / folder / "reel"
    if not reel.exists():
        reel.write_bytes(REEL)
        time.sleep(0.05)
    process = s.start(f"exec xz -T1 {arguments}", folder)
    wait_for_output(process)
    process.send_signal(signal.SIGSTOP)
    os.waitpid(process.pid, os.WUNTRACED)
    return process


take_turn()

# The last of three copies is kept, and finishes the work once the others have been stopped.
with studio() as s:
    first, second, last = [xz(s, "-kf reel") for _ in range(3)]
    report = s.expect(3, 2, 0, "3 copies of xz", f"Keep {last.pid}. It reopened the output")
    advice = report.split("To stop the rest: ")[1].splitlines()[0]
    assert set(advice.split()) == {"kill", "-KILL", str(first.pid), str(second.pid)}, advice
    subprocess.run(["bash", "-c", f"{advice}; kill -CONT {last.pid}"], check=True)
    assert first.wait() != 0 and second.wait() != 0 and last.wait() == 0
    assert lzma.decompress((s.top / "ep1/reel.xz").read_bytes()) == REEL

# Any program, whether it opens its output one way or both, and with a log that the copies share
for mode in ["wb", "w+b"]:
    with studio() as s:
        act = ("import pathlib; pathlib.Path('made').unlink(missing_ok=True)\n"
               f"held = open('made', '{mode}', 0); held.write(b'x')")
        pids = [s.launch("EXPORT -i in.srt > log 2>&1", act=act) for _ in range(3)]
        s.expect(3, 2, 0, f"Keep {pids[-1]}. ")

# A program that opens its output as soon as it starts, and has yet to write anything
with studio() as s:
    for _ in range(2):
        last = s.start("rm -f made.xz; exec sleep 100 3<> made.xz")
        wait_for_output(last)
        time.sleep(0.1)  # The command line shows only once the program has been loaded.
    s.expect(2, 1, 0, f"Keep {last.pid}. ")

# Two outputs that both exist
with studio() as s:
    xz(s, "-c reel > a.xz")
    xz(s, "-c reel > b.xz")
    s.expect(2, 0, 0)

# Two reels, whether or not an output has been deleted
for folder in ["ep1", "ep2"]:
    with studio() as s:
        xz(s, "-kf reel", "ep1")
        xz(s, "-kf reel", "ep2")
        s.expect(2, 0, 0)
        os.remove(s.top / folder / "reel.xz")
        s.expect(2, 0, 0, "is writing to a file that has been deleted")
