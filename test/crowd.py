#!/usr/bin/env python3
"""Tries the built program on many jobs, on a very long command, and while processes come and go."""
import os
import shutil
import subprocess
import sys
import time

sys.dont_write_bytecode = True
from studio import PROGRAM, QUIET, earliest, take_turn

launched = []


def launch(words, executable, **streams):
    launched.append(subprocess.Popen(words, executable=shutil.which(executable), **QUIET | streams))
    return launched[-1]


def check(arguments, summary):
    start = time.monotonic()
    result = subprocess.run(
        [PROGRAM, "-p", "programs", *map(str, arguments)], capture_output=True, text=True)
    assert result.stdout.endswith(summary + "\n") and not result.stderr, result
    print(f"{summary} {time.monotonic() - start:.2f} s")


# The name is this run's own, since other scripts run beside it.
NAME = f"export{os.getpid()}"
with open("programs", "w") as programs:
    programs.write(f"program {NAME}\noperands value\n")

take_turn()
try:
    # Half are copies of one job, and the others all differ. All of them write one file.
    with open("out", "w") as out:
        jobs = [launch([NAME, str(100 + number % 2 * number)], "sleep", stdout=out)
                for number in range(600)]
    expected = "Checked 600 jobs: 299 copies to stop, 1 contested output."
    check([job.pid for job in jobs], expected)

    # With no ids given, only the described program is looked at, whatever else starts and ends.
    launch(["sh", "-c", "for _ in $(seq 20000); do env true; done"], "sh")
    for _ in range(5):
        check([], expected)
        check(["--spare", jobs[-2].pid], f"Spare: {earliest(jobs[::2]).pid} is doing this work.")

    # Every job aims at the last of a long command's inputs.
    inputs = [f"reel{number}" for number in range(50_000)] + ["out"]
    check(["--before", "xz", *inputs], "Checked 600 jobs: 600 in the way.")

    long = [launch(["dub", "100"] + ["0"] * 50_000, "sleep") for _ in range(2)]
    check([job.pid for job in long], "Checked 2 jobs: 1 copy to stop, 0 contested outputs.")
finally:
    for job in launched:
        job.kill()
        job.wait()
