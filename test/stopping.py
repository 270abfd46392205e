#!/usr/bin/env python3
"""Follows the built program's advice where a stopped copy would set off a cleanup."""
import os
import signal
import sys

sys.dont_write_bytecode = True
from studio import (
    child_of, files_open_in, follow_advice, studio, take_turn, wait_until, wait_until_asleep)

LEAVE = "Leave {}. It runs under make, which may delete the output if it's stopped."
EXPORT = "./export.sh in.srt out.mp4"
CLEANS_UP = """
trap 'rm -f "$2"; exit 1' TERM
sleep $DELAY; exec 3> "$2"; : < ../gate; echo done >&3
"""


def suspend_once_writing(s, xz):
    """xz could otherwise finish early on a fast machine."""
    wait_until(lambda: f"{s.top}/ep1/reel.xz" in files_open_in(xz))
    os.kill(xz, signal.SIGSTOP)
    return xz


take_turn()

# A relaunch through make, of a job that was launched through make or by hand
for launcher in ["make", None]:
    with studio() as s:
        (s.top / "ep1/Makefile").write_text("reel.xz: reel\n\txz -T1 -f reel\n")
        s.change("head -c 16M /dev/urandom > reel")
        first = s.start(f"exec {launcher or 'xz -T1 -f reel'}").pid
        a = suspend_once_writing(s, child_of(first, "xz") if launcher else first)
        b = suspend_once_writing(s, child_of(s.start("exec make -B").pid, "xz"))
        if launcher:
            report = s.expect(2, 0, 0, f"keep {b} ", f"leave {a} ", LEAVE.format(a), leave=1)
            assert "kill" not in report, report
        else:
            s.expect(2, 1, 0, f"keep {b} ", f"To stop the rest: kill -KILL {a}\n")

# A script that removes its output when it's told to stop
for is_under_make in [False, True]:
    with studio() as s:
        (s.top / "ep1/Makefile").write_text(f"all:\n\ttimeout --foreground 90 {EXPORT}; true\n")
        s.write_script(CLEANS_UP)
        a = s.start(f"DELAY=0 exec {EXPORT}")
        wait_until((s.top / "ep1/out.mp4").exists)
        b = s.start(f"DELAY=99 exec {'make' if is_under_make else EXPORT}").pid
        if is_under_make:
            b = child_of(child_of(child_of(b, "sh"), "timeout"), "export.sh")
        sleep = child_of(b, "sleep")
        wait_until_asleep(sleep)
        if is_under_make:
            s.expect(2, 0, 0, f"keep {a.pid} ", f"leave {b} ", LEAVE.format(b), leave=1)
            assert s.shell(f"elsewhere --spare {b}").stdout == "Not spare.\n"
        else:
            report = s.expect(2, 1, 0, f"keep {a.pid} ")
            follow_advice(report)
            s.launched[1].wait()
        with s.open_gate():
            a.wait()
        assert (s.top / "ep1/out.mp4").read_text() == "done\n"
        assert is_under_make or f"kill -KILL {b} {sleep}\n" in report, report
