#!/usr/bin/env python3
"""Tries the built program's --before on real processes."""
import re
import sys

sys.dont_write_bytecode = True
from studio import HOLD, README, studio, take_turn

BURN = "ffmpeg -y -i in.mkv -c:v libx264 -vf subtitles=de.srt out.mp4"
LOUDNESS = "ffmpeg -i in.mkv -af loudnorm -f null -"

take_turn()

# An export, whether or not it has made its output yet
for making in ["; out = open('out.mp4', 'wb', 0); out.write(b'film')", ""]:
    with studio() as s:
        s.change("touch in.mkv de.srt fr.srt de.ass")
        s.launch(BURN + " 2> a.log", act=HOLD + "; open('de.srt').read()" + making)
        respelled = "nice -n 5 timeout 2h ffmpeg -i ./in.mkv -vf subtitles=de.srt -vcodec libx264"
        s.expect_before(respelled + " ../ep1/out.mp4", "Already running")
        s.expect_before(respelled + " ../ep1/out2.mp4")
        s.expect_before("ffmpeg -i in.mkv -vf subtitles=fr.srt out.mp4", "Would overwrite out.mp4")
        s.expect_before("ffmpeg -i de.ass de.srt", "Would overwrite de.srt")
        s.expect_before("xz -k out.mp4", "Not finished: out.mp4")
        s.expect_before("xz -k absent.mp4")
        s.expect_before("xz -k in.mkv")
        s.expect_before("xz -k in.mkv/absent '' absent/absent")
        s.change("echo more >> de.srt")
        s.expect_before(BURN, "Looks the same", reason=" de.srt has changed since the job started")

# An output that no argument names.
with studio() as s:
    s.make_reel()
    s.launch_xz("xz -T1 -kf reel")
    s.expect_before("xz --keep ./reel", "Looks the same", reason="it's writing reel.xz,")
    s.expect_before("xz -ke reel", "May share an output")
    s.expect_before("env XZ_OPT=-9 xz -kf reel", "May share an output")
    s.expect_before("xz -t reel.xz", "Not finished: reel.xz")

    # README.md's shell function launches only if it's clear, and keeps the report out of the output.
    function = re.search(r"launch\(\) .*", README)[0]
    before = s.change_times()
    assert s.shell(f"{function}; launch xz -kf reel").returncode == 1 and s.change_times() == before
    assert s.shell(f"{function}; launch xz -c terms.tbx > t.xz; xz -dc t.xz").stdout == "ep1"

# Streams
with studio() as s:
    s.change("touch in.mkv other.mkv")
    s.launch(LOUDNESS + " 2> a.txt")
    s.expect_before(LOUDNESS, "Looks the same", reason="it's writing a.txt,")
    s.expect_before(LOUDNESS.replace("in.mkv", "other.mkv"))

with studio() as s:
    s.launch("ffmpeg -i in.srt pipe:7 7> out.mp4")
    for word in ["pipe:7", "/dev/fd/7"]:
        s.expect_before(f"ffmpeg -i in.srt {word} 7>> out.mp4", "Looks the same")
        s.expect_before(f"ffmpeg -i terms.tbx {word} 7>> out.mp4")
    s.expect_before("xz - < out.mp4")
    s.expect_before("ffmpeg -i terms.tbx out.mp4", "Would overwrite out.mp4")

with studio() as s:
    line = "ffmpeg -progress pipe:1 -i in.srt out.mp4"
    s.launch(line)
    s.expect_before(line, "Looks the same", reason="pipe:1 is a stream")

# A script, and its variable
with studio() as s:
    s.write_subexport()
    s.change("mkdir new; cp subexport.py new; cp /bin/true new/python3")
    pids = sorted(s.launch("TARGET_LANG=de ./subexport.py -i in.srt -o out.mp4") for _ in range(2))
    line = "./subexport.py --output=out.mp4 --fps 25 -vi in.srt"
    tool = "TARGET_LANG=de elsewhere"
    for command, heading, reason in [
        (line, "Already running", ""),
        (f"{sys.executable} -u {line}", "Already running", ""),
        (f"env TARGET_LANG=fr {line}", "Would overwrite out.mp4", ""),
        (f"new/{line}", "Looks the same", "subexport.py, and the command would run new/subexport.py"),
        (f"new/python3 {line}", "Looks the same", "the command would run new/python3"),
    ]:
        assert s.expect_before(command, heading, heading, jobs=2, tool=tool, reason=reason) == pids
    assert s.expect_before(line, "Already running", tool=f"{tool} {pids[1]}") == pids[1:]

# Mistakes
with studio() as s:
    for command in ["", "sleep 5", "timeout -s KILL 60 xz -k reel", "env PATH=. xz -k reel"]:
        result = s.shell(f"elsewhere --before {command}")
        assert (result.returncode, result.stdout, result.stderr.count("\n")) == (2, "", 1), result
    ended = s.start("true")
    ended.wait()
    result = s.shell(f"elsewhere {ended.pid} --before xz -k reel")
    assert (result.returncode, result.stdout) == (2, "Checked 0 jobs: 0 in the way.\n"), result
    assert result.stderr == f"elsewhere: process {ended.pid} isn't running\n", result
