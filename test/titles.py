#!/usr/bin/env python3
"""Tries the built program on programs that set their own name, and so hide their arguments."""
import os
import signal
import sys

sys.dont_write_bytecode = True
from studio import EXPORTER, SUBEXPORT, studio, take_turn, wait_until

PERL = r"""#!/usr/bin/env perl
$0 =~ s{.*/}{};
open(my $ready, '>', '../ready'); print $ready $$; close $ready;
sleep 100;
"""

# This fills the command line with a name and zeros, as Node's `process.title = 'subexport'` does.
SET_TITLE = """
import ctypes
start, end = map(int, open('/proc/self/stat').read().rpartition(')')[2].split()[45:47])
ctypes.memmove(start, b'subexport'.ljust(end - start, bytes(1)), end - start)
"""


def set_up(s, script):
    (s.top / "programs").write_text(SUBEXPORT.replace(".py", ".pl"))
    (s.top / "ep1/subexport.pl").write_text(script)
    s.change("chmod +x subexport.pl; touch de.srt fr.srt")


take_turn()

# With no variables after its command line, Perl leaves spaces in place of its arguments.
python = f"#!{sys.executable}{EXPORTER}"
for script, wrapper in [(PERL, ""), (PERL, "env -i"), (python, "")]:
    with studio() as s:
        set_up(s, script)
        lines = [f"./subexport.pl -i {name}.srt -o {name}.mp4" for name in ["de", "fr"]]
        a, b = [s.launch(f"{wrapper} {line}", act=SET_TITLE) for line in lines]
        report = s.expect(2, 0, 0)
        assert report.count("its arguments are hidden") == 2, report
        assert s.shell(f"elsewhere --spare {b}").stdout == "Not spare.\n"
        asked = s.shell(f"elsewhere --before {lines[0]}")
        assert (asked.returncode, asked.stdout.count("Looks the same\n")) == (1, 2), asked

# A script and a program that really have no arguments
with studio() as s:
    set_up(s, python)
    for _ in range(2):
        s.launch("./subexport.pl", act="pass")
    s.expect(2, 1, 0)

with studio() as s:
    s.change("head -c 16M /dev/urandom > reel")
    for _ in range(2):
        xz = s.start("exec xz < reel > reel.xz")
        wait_until(lambda: open(f"/proc/{xz.pid}/fdinfo/0").readline() != "pos:\t0\n")
        os.kill(xz.pid, signal.SIGSTOP)
    s.expect(2, 1, 0)
