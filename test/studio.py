"""What the scripts share: a stand-in for a slow export, and a way to launch it for real."""
import contextlib
import fcntl
import os
import pathlib
import re
import signal
import subprocess
import sys
import tempfile
import time

PROGRAM = os.path.abspath(os.environ["PROGRAM"])

PROGRAMS = """
program export.py
  input -i --input
  output -o --output
  value -l --lang
  ignored-flag -v
"""

SUBEXPORT = """
program subexport subexport.py
  input -i --input
  output -o --output
  value --fps = 25
  ignored-flag -v --verbose
  environment TARGET_LANG
"""

# It runs the Python in $ACT, with `source` and `target` from its options, says who it is, and waits.
EXPORTER = """
import argparse, os, time
parser = argparse.ArgumentParser(allow_abbrev=False)
parser.add_argument("-i", "--input")
parser.add_argument("-o", "--output")
options, _ = parser.parse_known_args()
source, target = options.input, options.output
exec(os.environ["ACT"])
with open(os.environ["READY"], "w") as ready:
    ready.write(str(os.getpid()))
time.sleep(100)
"""

README = (pathlib.Path(__file__).parent.parent / "README.md").read_text()
ASKING_LINES = re.search(r"^    quit_if_spare\(\).*\n(    .*\n)+", README, re.M)[0].replace(
    "/studio/programs.txt", "../programs")

HOLD = "held = open(source, 'rb', 0)"
READ_AND_CLOSE = "open(source, 'rb').read()"


def take_turn():
    """Scripts run side by side, and one that looks at all jobs mustn't meet another's."""
    fcntl.flock(os.open(os.path.dirname(__file__), os.O_RDONLY), fcntl.LOCK_EX)


def files_in(s):
    return {path: path.lstat().st_ctime_ns for path in (s.top / "ep1").iterdir()}


def earliest(processes):
    """Goes by Linux's own record, since ids start again from the bottom when they run out."""
    def start(process):
        stat = pathlib.Path(f"/proc/{process.pid}/stat").read_text()
        return int(stat.rpartition(")")[2].split()[19]), process.pid
    return min(processes, key=start)


def wait_until(find):
    """Returns the first answer that's true."""
    while not (found := find()):
        time.sleep(0.01)
    return found


def child_of(pid, name):
    """Waits until the process has a child of this name, and returns its id."""
    def find():
        for child in pathlib.Path(f"/proc/{pid}/task/{pid}/children").read_text().split():
            with contextlib.suppress(FileNotFoundError, ProcessLookupError):
                if pathlib.Path(f"/proc/{child}/comm").read_text() == name + "\n":
                    return int(child)
    return wait_until(find)


def wait_until_asleep(pid):
    """A program that's still being loaded has libraries open, which count as files that it reads."""
    wait_until(lambda: ") S " in pathlib.Path(f"/proc/{pid}/stat").read_text())


def files_open_in(pid):
    names = []
    for number in os.listdir(f"/proc/{pid}/fd"):
        with contextlib.suppress(FileNotFoundError):
            names.append(os.readlink(f"/proc/{pid}/fd/{number}"))
    return names


def follow_advice(report):
    """Runs the report's kill line, and returns it."""
    advice = report.split("To stop the rest: ")[1].splitlines()[0]
    subprocess.run(["bash", "-c", advice], check=True)
    return advice


class Studio:
    def __init__(self, top):
        self.top = pathlib.Path(top)
        self.launched = []
        for episode in ["ep1", "ep2"]:
            (self.top / episode).mkdir()
            (self.top / episode / "in.srt").write_text("the same words\n" * 100)
            (self.top / episode / "terms.tbx").write_text(episode)
        (self.top / "programs").write_text(PROGRAMS)
        (self.top / "export.py").write_text(EXPORTER)
        os.mkfifo(self.top / "ready")

        # The exporter also plays these programs.
        (self.top / "stand-ins").mkdir()
        for name in ["ffmpeg", "pandoc", "check"]:
            (self.top / "stand-ins" / name).write_text(f"#!{sys.executable}{EXPORTER}")
            (self.top / "stand-ins" / name).chmod(0o755)

    def write_script(self, steps, shell="/bin/bash"):
        """Makes and describes ep1/export.sh, in which `: < ../gate` waits for open_gate."""
        (self.top / "programs").write_text("program export.sh\noperands input output\n")
        (self.top / "ep1/export.sh").write_text(f"#!{shell}\n{steps}")
        self.change("chmod +x export.sh; mkfifo ../gate")

    def open_gate(self):
        return open(self.top / "gate", "r+b", 0)

    def start(self, line, folder="ep1", act=HOLD):
        """Runs a shell line, and returns the shell."""
        self.launched.append(subprocess.Popen(
            ["bash", "-c", line], cwd=self.top / folder, start_new_session=True,
            env=dict(os.environ, ACT=act, READY=self.top / "ready",
                     PATH=f"{self.top / 'stand-ins'}:{os.environ['PATH']}"),
            stdin=subprocess.DEVNULL, stdout=subprocess.DEVNULL, stderr=subprocess.DEVNULL))
        return self.launched[-1]

    def launch(self, line, folder="ep1", act=HOLD):
        """Runs a shell line in which EXPORT is the exporter, and returns the exporter's id."""
        self.start(line.replace("EXPORT", f"{sys.executable} {self.top}/export.py"), folder, act)
        return int((self.top / "ready").read_text())

    def change(self, line, folder="ep1"):
        """Runs a shell line to its end, well apart in time from any job's start."""
        time.sleep(0.05)
        subprocess.run(["bash", "-ec", line], cwd=self.top / folder, check=True)
        time.sleep(0.05)

    def run(self, *pids):
        """Compares these processes, or else the outermost one of each launch."""
        pids = pids or [process.pid for process in self.launched]
        return subprocess.run(
            [PROGRAM, "-p", self.top / "programs", *map(str, pids)], capture_output=True, text=True)

    def shell(self, line, folder="ep1"):
        """Runs a shell line in which `elsewhere` is the program, and returns how it ended."""
        return subprocess.run(
            ["bash", "-c", f'elsewhere() {{ "{PROGRAM}" -p "{self.top}/programs" "$@"; }}\n{line}'],
            cwd=self.top / folder, stdin=subprocess.DEVNULL, capture_output=True, text=True,
            env=dict(os.environ, PATH=f"{self.top / 'stand-ins'}:{os.environ['PATH']}"))

    def expect(self, jobs, stop, contested, *texts, leave=0):
        result = self.run()
        numbers = [int(word) for word in result.stdout.splitlines()[-1].split() if word.isdigit()]
        assert numbers == [jobs, stop, contested], result.stdout + result.stderr
        assert result.stdout.count("\n  leave ") == leave, result.stdout
        assert (result.returncode, result.stderr) == (int(stop + leave + contested > 0), ""), result
        for text in texts:
            assert text in result.stdout, f"expected {text!r} in:\n{result.stdout}"
        return result.stdout


@contextlib.contextmanager
def studio():
    signal.alarm(90)  # A launch that fails would otherwise be waited for forever.
    with tempfile.TemporaryDirectory(dir=".") as top:
        made = Studio(os.path.realpath(top))
        try:
            yield made
        finally:
            for process in made.launched:
                with contextlib.suppress(ProcessLookupError):
                    os.killpg(process.pid, signal.SIGKILL)
                process.wait()
