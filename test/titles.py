#!/usr/bin/env python3
"""Tries the built program on programs that set their own name, and so hide their arguments."""
import os
import signal
import sys

sys.dont_write_bytecode = True
from studio import EXPORTER, NOT_SPARE, expect, offsets_in, studio, suspend, take_turn, wait_until

PERL = r"""#!/usr/bin/env perl
$0 =~ s{.*/}{};
open(my $ready, '>', '../ready'); print $ready $$; close $ready;
sleep 100;
"""

# This fills the command line with a name and zeros, as Node's `process.title = 'subexport'` does.
SET_TITLE = """
import ctypes
start, end = map(int, open('/proc/self/stat').read().rpartition(')')[2].split()[45:47])
ctypes.memmove(start, b'subexport'.ljust(end - start, bytes(1)), end - start)
"""

take_turn()

# With no variables after its command line, Perl leaves spaces in place of its arguments.
for script, wrapper in [(PERL, ""), (PERL, "env -i"), (EXPORTER, "")]:
    with studio() as s:
        s.write_subexport("subexport.pl", script)
        s.change("touch de.srt fr.srt")
        lines = [f"./subexport.pl -i {name}.srt -o {name}.mp4" for name in ["de", "fr"]]
        a, b = [s.launch(f"{wrapper} {line}", act=SET_TITLE) for line in lines]
        report = s.expect(2, 0, 0)
        assert report.count("its arguments are hidden") == 2, report
        s.expect_spare(b, NOT_SPARE)
        s.expect_before(lines[0], "Looks the same", "Looks the same", jobs=2)

# A script and a program that really have no arguments
with studio() as s:
    s.write_subexport()
    for _ in range(2):
        s.launch("./subexport.py", act="pass")
    s.expect(2, 1, 0)

with studio() as s:
    s.make_reel()
    for _ in range(2):
        s.launch_xz("xz < reel > reel.xz")
    s.expect(2, 1, 0)

# A program that's run through a link of another name looks hidden, unless it has an argument.
for argument in ["", "-T1"]:
    with studio() as s:
        s.make_reel()
        s.change('ln -s "$(command -v xz)" squeeze')
        a, b = [s.launch_xz(f"./squeeze {argument} < reel > reel.xz") for _ in range(2)]

        # The first copy is ahead in the output, as it would be if it hadn't been suspended.
        os.kill(a, signal.SIGCONT)
        wait_until(lambda: offsets_in(a)["reel.xz"] > offsets_in(b)["reel.xz"])
        suspend(a)
        if argument:
            s.expect(2, 1, 0, "2 copies of squeeze", f"Keep {b}. It reopened the output")
        else:
            expect(s.expect(2, 0, 1).count("its arguments are hidden"), 2)
