"""What the scripts share: stand-ins for slow exports, and ways to launch and ask about them."""
import contextlib
import fcntl
import os
import pathlib
import re
import signal
import subprocess
import sys
import tempfile
import time

PROGRAM = os.path.abspath(os.environ["PROGRAM"])
QUIET = dict(stdin=subprocess.DEVNULL, stdout=subprocess.DEVNULL, stderr=subprocess.DEVNULL)

PROGRAMS = """
program export.py
  input -i --input
  output -o --output
  value -l --lang
  ignored-flag -v
"""

SUBEXPORT = """
program subexport {name}
  input -i --input
  output -o --output
  value --fps = 25
  ignored-flag -v --verbose
  environment TARGET_LANG
"""

# It runs the Python in $ACT, with `source` and `target` from its options, says who it is, and waits.
EXPORTER = f"""#!{sys.executable}
import argparse, os, time
parser = argparse.ArgumentParser(allow_abbrev=False)
parser.add_argument("-i", "--input")
parser.add_argument("-o", "--output")
options, _ = parser.parse_known_args()
source, target = options.input, options.output
exec(os.environ["ACT"])
with open(os.environ["READY"], "w") as ready:
    ready.write(str(os.getpid()))
time.sleep(100)
"""

README = (pathlib.Path(__file__).parent.parent / "README.md").read_text()
ASKING_LINES = re.search(r"^    quit_if_spare\(\).*\n(    .*\n)+", README, re.M)[0].replace(
    "/studio/programs.txt", "../programs")

EXPORT_LINE = "EXPORT -i in.srt -o out.mp4"
SCRIPT_LINE = "./export.sh in.srt out.mp4"

HOLD = "held = open(source, 'rb', 0)"
READ_AND_CLOSE = "open(source, 'rb').read()"

# An answer of --spare is its exit code, standard output and standard error.
NOT_SPARE = [0, "Not spare.\n", ""]


def writes(size):
    """Returns an act that empties the output, writes this many bytes and keeps it open."""
    return f"held = open(target, 'wb', 0); held.write(b'x' * {size})"


def spare_for(kept):
    return [1, f"Spare: {kept} is doing this work.\n", ""]


def expect(answer, expected):
    assert answer == expected, f"expected {expected}, but got {answer}"


def take_turn():
    """Scripts run side by side, and one that looks at all jobs mustn't meet another's."""
    fcntl.flock(os.open(os.path.dirname(__file__), os.O_RDONLY), fcntl.LOCK_EX)


def wait_until(find):
    """Returns the first answer that's true."""
    while not (found := find()):
        time.sleep(0.01)
    return found


def status_of(pid):
    """Returns the fields of /proc/PID/stat that follow the program's name."""
    return pathlib.Path(f"/proc/{pid}/stat").read_bytes().rpartition(b")")[2].decode().split()


def earliest(processes):
    """Goes by Linux's own record, since ids start again from the bottom when they run out."""
    return min(processes, key=lambda process: (int(status_of(process.pid)[19]), process.pid))


def running_in(session):
    pids = set()
    for pid in map(int, filter(str.isdigit, os.listdir("/proc"))):
        with contextlib.suppress(FileNotFoundError, ProcessLookupError):
            state, _, _, own_session = status_of(pid)[:4]
            if state != "Z" and int(own_session) == session:
                pids.add(pid)
    return pids


def is_named(pid, name):
    return pathlib.Path(f"/proc/{pid}/comm").read_text() == name + "\n"


def child_of(pid, name):
    """Waits until the process has a child of this name, and returns its id."""
    def find():
        for child in pathlib.Path(f"/proc/{pid}/task/{pid}/children").read_text().split():
            with contextlib.suppress(FileNotFoundError, ProcessLookupError):
                if is_named(child, name):
                    return int(child)
    return wait_until(find)


def wait_until_asleep(pid):
    """A `sleep` that's still being loaded has libraries open, which count as files that it reads."""
    wait_until(lambda: is_named(pid, "sleep") and status_of(pid)[0] == "S")


def offsets_in(pid):
    """Returns how far the process has got in each of its open files, by the file's name."""
    offsets = {}
    for number in os.listdir(f"/proc/{pid}/fd"):
        with contextlib.suppress(FileNotFoundError):
            name = os.path.basename(os.readlink(f"/proc/{pid}/fd/{number}"))
            offsets[name] = int(pathlib.Path(f"/proc/{pid}/fdinfo/{number}").read_text().split()[1])
    return offsets


def suspend(pid):
    os.kill(pid, signal.SIGSTOP)
    wait_until(lambda: status_of(pid)[0] == "T")


def suspend_xz(pid):
    """Suspends xz once it's at work on the reel, so that it can't finish early on a fast machine."""
    def is_at_work():
        offsets = offsets_in(pid)
        return offsets.get("reel") and any(name.endswith(".xz") for name in offsets)
    wait_until(is_at_work)
    suspend(pid)


def follow_advice(report):
    """Runs the report's kill line, and returns the ids in it."""
    advice = re.search(r"^  To stop the rest: (kill -KILL( \d+)+)$", report, re.M)[1]
    subprocess.run(["bash", "-c", advice], check=True)
    return [int(word) for word in advice.split()[2:]]


class Studio:
    def __init__(self, top):
        self.top = pathlib.Path(top)
        self.launched = []
        for episode in ["ep1", "ep2"]:
            (self.top / episode).mkdir()
            (self.top / episode / "in.srt").write_text("the same words\n" * 100)
            (self.top / episode / "terms.tbx").write_text(episode)
        (self.top / "programs").write_text(PROGRAMS)
        (self.top / "export.py").write_text(EXPORTER)
        os.mkfifo(self.top / "ready")

        # The exporter also plays these programs.
        (self.top / "stand-ins").mkdir()
        for name in ["ffmpeg", "pandoc", "check"]:
            (self.top / "stand-ins" / name).write_text(EXPORTER)
            (self.top / "stand-ins" / name).chmod(0o755)
        (self.top / "stand-ins/elsewhere").symlink_to(PROGRAM)
        self.environment = dict(os.environ, PATH=f"{self.top / 'stand-ins'}:{os.environ['PATH']}")

    def write_subexport(self, name="subexport.py", script=EXPORTER):
        """Makes the script in ep1, and describes it as the program subexport."""
        (self.top / "programs").write_text(SUBEXPORT.format(name=name))
        (self.top / "ep1" / name).write_text(script)
        self.change(f"chmod +x {name}")

    def write_script(self, steps, shell="/bin/bash"):
        """Makes and describes ep1/export.sh, in which `: < ../gate` waits for open_gate."""
        (self.top / "programs").write_text("program export.sh\noperands input output\n")
        (self.top / "ep1/export.sh").write_text(f"#!{shell}\n{steps}")
        self.change("chmod +x export.sh; mkfifo ../gate")

    def make_reel(self):
        """Makes ep1/reel, which keeps xz busy for some seconds."""
        self.change("head -c 16M /dev/urandom > reel")

    def open_gate(self):
        return open(self.top / "gate", "r+b", 0)

    def start(self, line, folder="ep1", act=HOLD):
        """Runs a shell line, and returns the shell."""
        self.launched.append(subprocess.Popen(
            ["bash", "-c", line], cwd=self.top / folder, start_new_session=True,
            env=dict(self.environment, ACT=act, READY=self.top / "ready"), **QUIET))
        return self.launched[-1]

    def launch(self, line, folder="ep1", act=HOLD):
        """Runs a shell line in which EXPORT is the exporter, and returns the exporter's id."""
        self.start(line.replace("EXPORT", f"{sys.executable} {self.top}/export.py"), folder, act)
        return int((self.top / "ready").read_text())

    def launch_xz(self, line, folder="ep1"):
        """Runs a command that compresses the reel, and returns its id once it's suspended."""
        pid = self.start(f"exec {line}", folder).pid
        suspend_xz(pid)
        return pid

    def change(self, line, folder="ep1"):
        """Runs a shell line to its end, well apart in time from any job's start."""
        time.sleep(0.05)
        subprocess.run(["bash", "-ec", line], cwd=self.top / folder, check=True)
        time.sleep(0.05)

    def change_times(self):
        return {path: path.lstat().st_ctime_ns for path in (self.top / "ep1").iterdir()}

    def run(self, *pids):
        """Compares these processes, or else the outermost one of each launch."""
        pids = pids or [process.pid for process in self.launched]
        return subprocess.run(
            [PROGRAM, "-p", self.top / "programs", *map(str, pids)], capture_output=True, text=True)

    def shell(self, line, folder="ep1"):
        """Runs a shell line in which `elsewhere` is the program, and returns how it ended."""
        return subprocess.run(
            ["bash", "-c", f'elsewhere() {{ "{PROGRAM}" -p "{self.top}/programs" "$@"; }}\n{line}'],
            cwd=self.top / folder, stdin=subprocess.DEVNULL, capture_output=True, text=True,
            env=self.environment)

    def expect(self, jobs, stop, contested, *texts, leave=0):
        result = self.run()
        numbers = [int(word) for word in result.stdout.splitlines()[-1].split() if word.isdigit()]
        assert numbers == [jobs, stop, contested], result.stdout + result.stderr
        assert result.stdout.count("\n  leave ") == leave, result.stdout
        assert (result.returncode, result.stderr) == (int(stop + leave + contested > 0), ""), result
        for text in texts:
            assert text in result.stdout, f"expected {text!r} in:\n{result.stdout}"
        return result.stdout

    def expect_before(self, command, *headings, jobs=1, tool="elsewhere", reason=""):
        """Expects these headings, with paths from ep1, and that asking changes no file there."""
        before = self.change_times()
        result = self.shell(f"{tool} --before {command}")
        report = result.stdout.replace(f"{self.top}/ep1/", "")
        verdict = f"{len(headings)} in the way" if headings else "clear to launch"
        summary = f"Checked {jobs} job{'s' * (jobs != 1)}: {verdict}."
        assert re.findall(r"^\S.*", report, re.M) == [*headings, summary], result
        assert headings or report == summary + "\n", result
        assert (result.returncode, result.stderr) == (int(bool(headings)), ""), result
        assert reason in report and "kill" not in report and self.change_times() == before, result
        return [int(pid) for pid in re.findall(r"^  job  (\d+) ", report, re.M)]

    def ask_spare(self, words):
        """Asks from outside, and expects that to stop no job and change no file in ep1."""
        before = self.change_times(), [job.poll() for job in self.launched]
        result = self.shell(f"elsewhere --spare {words}")
        assert (self.change_times(), [job.poll() for job in self.launched]) == before
        return [result.returncode, result.stdout, result.stderr]

    def expect_spare(self, pid, answer):
        expect(self.ask_spare(pid), answer)


@contextlib.contextmanager
def studio():
    signal.alarm(90)  # A launch that fails would otherwise be waited for forever.
    with tempfile.TemporaryDirectory(dir=".") as top:
        made = Studio(os.path.realpath(top))
        try:
            yield made
        finally:
            for process in made.launched:
                with contextlib.suppress(ProcessLookupError):
                    os.killpg(process.pid, signal.SIGKILL)
                process.wait()
