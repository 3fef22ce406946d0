"""What the scripts share: ways to run the built $PROGRAM, each time in a folder of its own."""
import fcntl
import json
import os
import re
import select
import signal
import subprocess
import tempfile
import termios
import time
from concurrent.futures import ThreadPoolExecutor
from pathlib import Path

# How many seconds to wait for something that should happen.
PATIENCE = 30

USUAL_TERMS = {
    "prompts": ["Answer? "], "save_command": "SAVE", "saved_message": "Saved.",
    "session_limit": "1m"}

CONFIRMED = "sent, and the program confirmed it"


def two_sections(first_limit="20s", line="PASS", at_most=3):
    """Returns a plan's sections A and B, of which the first has a `move_on`."""
    move_on = {"line": line, "at_most": at_most}
    return [
        {"name": "A", "heading": "PART 1", "limit": first_limit, "move_on": move_on},
        {"name": "B", "heading": "PART 2", "limit": "1m"}]


def bash(script):
    return ["bash", "-c", script]


def sh(script):
    return ["sh", "-c", script]


class Session:
    """One run of the wrapper. Its plan has the usual terms, apart from those that are given."""

    patience = PATIENCE

    def __init__(self, terms, files=None):
        self.folder = Path(tempfile.mkdtemp(dir="."))
        self.write("plan", json.dumps({**USUAL_TERMS, **terms}))
        for name, text in (files or {}).items():
            self.write(name, text)

    def start(self, command, **options):
        self.command = command
        self.process = subprocess.Popen(
            [os.environ["PROGRAM"], "--plan", "plan", *command], cwd=self.folder, **options)

    def write(self, name, text=""):
        (self.folder / name).write_bytes(text.encode())

    def read(self, name):
        """Returns what a file in the session's folder holds so far."""
        path = self.folder / name
        return path.read_bytes().decode(errors="replace") if path.exists() else ""

    def lines(self, name):
        return self.read(name).split("\n")[:-1]

    def wait_until(self, what, is_true):
        deadline = time.monotonic() + self.patience
        while not is_true():
            assert time.monotonic() < deadline, f"timed out waiting for {what}: {self}"
            time.sleep(0.02)

    def finish(self, code):
        """Checks the exit code, and that any process that's named in the file `pid` is gone."""
        assert self.process.wait(self.patience) == code, (self.process.returncode, self)
        assert not any(os.path.exists(f"/proc/{pid}") for pid in self.lines("pid")), self


class PipedSession(Session):
    """A session with no terminal. By default, it writes to the files `out` and `err`."""

    def __init__(self, command, files=None, stdin=subprocess.PIPE, stdout=None, **terms):
        super().__init__(terms, files)
        with open(self.folder / "out", "w") as out, open(self.folder / "err", "w") as err:
            self.start(command, stdin=stdin, stdout=stdout or out, stderr=err)

    def __repr__(self):
        return f"{self.command}\n{self.read('out')[-1500:]}\n{self.read('err')}"

    def type(self, keys):
        self.process.stdin.write(keys.encode())
        self.process.stdin.flush()

    def wait_for(self, text):
        self.wait_until(repr(text), lambda: text in self.read("out"))

    def expect_shown(self, text):
        assert text in self.read("out"), f"expected {text!r}: {self}"


def run_to_end(command, answers, code, **options):
    """Runs a whole session on a file of answers, and checks its exit code."""
    with tempfile.TemporaryFile(dir=".") as file:
        file.write(answers.encode())
        file.seek(0)
        session = PipedSession(command, stdin=file, **options)
    session.finish(code)
    return session


class TerminalSession(Session):
    """A session at a real terminal."""

    def __init__(self, command, environment=None, **terms):
        super().__init__(terms)
        self.keyboard, self.terminal = os.openpty()
        self.screen = bytearray()
        self.seen = 0
        self.start(
            command, stdin=self.terminal, stdout=self.terminal, stderr=self.terminal,
            env=environment, start_new_session=True, preexec_fn=self.take_terminal)

    def __repr__(self):
        return f"{self.command}\n{bytes(self.screen[-800:])}"

    @staticmethod
    def take_terminal():
        fcntl.ioctl(0, termios.TIOCSCTTY, 0)
        for kind in signal.SIGINT, signal.SIGHUP:
            signal.signal(kind, signal.SIG_DFL)

    def type(self, keys):
        os.write(self.keyboard, keys.encode())

    def expect(self, text):
        """Reads the screen up to the next place that has this text."""
        self.expect_pattern(re.escape(text))

    def expect_pattern(self, pattern):
        """Reads the screen up to the next match, which has to be short, and returns it."""
        deadline = time.monotonic() + self.patience
        while not (found := re.compile(pattern.encode()).search(self.screen, self.seen)):
            assert time.monotonic() < deadline, f"expected {pattern!r}: {self}"
            self.seen = max(self.seen, len(self.screen) - 4096)
            if select.select([self.keyboard], [], [], 0.1)[0]:
                self.screen += os.read(self.keyboard, 65536)
        self.seen = found.end()
        return found


def run_case(case):
    """Runs a function, or a tuple of a function and its arguments."""
    function, *arguments = case if isinstance(case, tuple) else (case,)
    print(function.__name__, flush=True)
    function(*arguments)


def run_in_turn(cases):
    for case in cases:
        run_case(case)


def run_side_by_side(cases):
    with ThreadPoolExecutor(6) as pool:
        list(pool.map(run_case, cases))
