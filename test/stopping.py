#!/usr/bin/env python3
"""Follows the built program's advice where a stopped copy would set off a cleanup."""
import sys

sys.dont_write_bytecode = True
from studio import (
    NOT_SPARE, SCRIPT_LINE, child_of, follow_advice, studio, suspend_xz, take_turn, wait_until,
    wait_until_asleep)

LEAVE = "Leave {}. It runs under make, which may delete the output if it's stopped."
CLEANS_UP = """
trap 'rm -f "$2"; exit 1' TERM
sleep $DELAY; exec 3> "$2"; : < ../gate; echo done >&3
"""


def launch_through_make(s, line):
    xz = child_of(s.start(f"exec {line}").pid, "xz")
    suspend_xz(xz)
    return xz


take_turn()

# A relaunch through make, of a job that was launched through make or by hand
for is_under_make in [True, False]:
    with studio() as s:
        (s.top / "ep1/Makefile").write_text("reel.xz: reel\n\txz -T1 -f reel\n")
        s.make_reel()
        a = launch_through_make(s, "make") if is_under_make else s.launch_xz("xz -T1 -f reel")
        b = launch_through_make(s, "make -B")
        if is_under_make:
            report = s.expect(2, 0, 0, f"keep {b} ", f"leave {a} ", LEAVE.format(a), leave=1)
            assert "kill" not in report, report
        else:
            s.expect(2, 1, 0, f"keep {b} ", f"To stop the rest: kill -KILL {a}\n")

# A script that removes its output when it's told to stop
for is_under_make in [False, True]:
    with studio() as s:
        (s.top / "ep1/Makefile").write_text(f"all:\n\ttimeout --foreground 90 {SCRIPT_LINE}; true\n")
        s.write_script(CLEANS_UP)
        a = s.start(f"DELAY=0 exec {SCRIPT_LINE}")
        wait_until((s.top / "ep1/out.mp4").exists)
        b = s.start(f"DELAY=99 exec {'make' if is_under_make else SCRIPT_LINE}").pid
        if is_under_make:
            b = child_of(child_of(child_of(b, "sh"), "timeout"), "export.sh")
        sleep = child_of(b, "sleep")
        wait_until_asleep(sleep)
        if is_under_make:
            s.expect(2, 0, 0, f"keep {a.pid} ", f"leave {b} ", LEAVE.format(b), leave=1)
            s.expect_spare(b, NOT_SPARE)
        else:
            report = s.expect(2, 1, 0, f"keep {a.pid} ")
            follow_advice(report)
            s.launched[1].wait()
        with s.open_gate():
            a.wait()
        assert (s.top / "ep1/out.mp4").read_text() == "done\n"
        assert is_under_make or f"kill -KILL {b} {sleep}\n" in report, report
