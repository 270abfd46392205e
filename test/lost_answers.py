#!/usr/bin/env python3
"""Tries the built program where it can't print. That has to be an error, whatever it found."""
import sys

sys.dont_write_bytecode = True
from studio import EXPORT_LINE, expect, studio, take_turn

take_turn()

with studio() as s:
    pid = s.launch(EXPORT_LINE)
    for arguments, complaint in [
        ("", "the report is incomplete"),
        ("--before xz -k in.srt", "the report is incomplete"),
        (f"--spare {pid}", "the answer was lost"),
    ]:
        expect(s.shell(f"elsewhere {arguments}").returncode, 0)
        result = s.shell(f"elsewhere {arguments} > /dev/full")
        assert result.returncode == 2 and result.stderr.startswith(f"elsewhere: {complaint}"), result
