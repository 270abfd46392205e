#!/usr/bin/env python3
"""Follows the built program's advice, even where a stopped copy would set off a cleanup."""
import sys

sys.dont_write_bytecode = True
from studio import (
    EXPORT_LINE, NOT_SPARE, SCRIPT_LINE, child_of, expect, follow_advice, running_in, studio,
    suspend, suspend_xz, take_turn, wait_until, wait_until_asleep)

LEAVE = "Leave {}. It runs under make, which may delete the output if it's stopped."
CLEANS_UP = """
trap 'rm -f "$2"; exit 1' TERM
sleep $DELAY; exec 3> "$2"; : < ../gate; echo done >&3
"""


def launch_through_make(s, line):
    xz = child_of(s.start(f"exec {line}").pid, "xz")
    suspend_xz(xz)
    return xz


take_turn()

# A relaunch through make, of a job that was launched through make or by hand
for is_under_make in [True, False]:
    with studio() as s:
        (s.top / "ep1/Makefile").write_text("reel.xz: reel\n\txz -T1 -f reel\n")
        s.make_reel()
        a = launch_through_make(s, "make") if is_under_make else s.launch_xz("xz -T1 -f reel")
        b = launch_through_make(s, "make -B")
        if is_under_make:
            report = s.expect(2, 0, 0, f"keep {b} ", f"leave {a} ", LEAVE.format(a), leave=1)
            assert "kill" not in report, report
        else:
            s.expect(2, 1, 0, f"keep {b} ", f"To stop the rest: kill -KILL {a}\n")

# A script that removes its output when it's told to stop
for is_under_make in [False, True]:
    with studio() as s:
        (s.top / "ep1/Makefile").write_text(f"all:\n\ttimeout --foreground 90 {SCRIPT_LINE}; true\n")
        s.write_script(CLEANS_UP)
        a = s.start(f"DELAY=0 exec {SCRIPT_LINE}")
        wait_until((s.top / "ep1/out.mp4").exists)
        b = s.start(f"DELAY=99 exec {'make' if is_under_make else SCRIPT_LINE}").pid
        if is_under_make:
            b = child_of(child_of(child_of(b, "sh"), "timeout"), "export.sh")
        sleep = child_of(b, "sleep")
        wait_until_asleep(sleep)
        if is_under_make:
            s.expect(2, 0, 0, f"keep {a.pid} ", f"leave {b} ", LEAVE.format(b), leave=1)
            s.expect_spare(b, NOT_SPARE)
        else:
            report = s.expect(2, 1, 0, f"keep {a.pid} ")
            follow_advice(report)
            s.launched[1].wait()
        with s.open_gate():
            a.wait()
        assert (s.top / "ep1/out.mp4").read_text() == "done\n"
        assert is_under_make or f"kill -KILL {b} {sleep}\n" in report, report

# The copy that has read less is the one to stop.
with studio() as s:
    s.launch(EXPORT_LINE, act="held = open(source, 'rb', 0); held.read(10)")
    ahead = s.launch(EXPORT_LINE, act="held = open(source, 'rb', 0); held.read(900)")
    s.expect(2, 1, 0, f"Keep {ahead}. It's furthest along.")

# A job's forked workers are part of it, and following the advice leaves just the kept job.
with studio() as s:
    fork = "if os.fork() == 0: time.sleep(100)"
    kept, to_stop = s.launch(EXPORT_LINE, act=fork), s.launch(EXPORT_LINE, act=fork)
    suspend(to_stop)
    killed = follow_advice(s.expect(2, 1, 0, "isn't suspended"))
    expect(killed[:-1], [to_stop])
    s.launched[1].wait(timeout=30)
    assert s.launched[0].poll() is None
    assert s.run(kept, to_stop).stderr == f"elsewhere: process {to_stop} isn't running\n"

# Following the advice ends a copy's children at every depth, and leaves every other process.
with studio() as s:
    chain = ("for _ in range(5):\n"
             "    if os.fork(): time.sleep(100); os._exit(0)")
    wrapped = "timeout --foreground 90 " + EXPORT_LINE
    for line in [EXPORT_LINE, wrapped, "EXPORT -i terms.tbx -o other.mp4"]:
        s.launch(line, act=chain)
    kept, to_stop, other = [running_in(process.pid) for process in s.launched]
    assert len(kept) == len(to_stop) - 1 == len(other) == 6
    wrapper = s.launched[1]
    expect(set(follow_advice(s.expect(3, 1, 0))), to_stop - {wrapper.pid})
    wrapper.wait(timeout=30)
    wait_until(lambda: not running_in(wrapper.pid))
    assert running_in(s.launched[0].pid) == kept and running_in(s.launched[2].pid) == other
