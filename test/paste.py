#!/usr/bin/env python3
"""Pastes into a program with line editing at a real terminal, under the built $PROGRAM."""
import json
import os
import select
import subprocess
import time
from pathlib import Path

EXERCISE = """
while read -erp 'Answer? ' line; do
  if [ "$line" = SAVE ]; then echo $all > saved; echo Saved.; else all="$all $line"; fi
done
"""
PATIENCE = 30


class Learner:
    def __init__(self, session_limit):
        Path("plan").write_text(json.dumps({
            "prompts": ["Answer? "], "save_command": "SAVE", "saved_message": "Saved.",
            "session_limit": session_limit, "save_wait": "3s"}))
        self.keyboard, terminal = os.openpty()
        self.screen = b""
        self.seen = 0
        self.process = subprocess.Popen(
            [os.environ["PROGRAM"], "--plan", "plan", "bash", "-c", EXERCISE],
            stdin=terminal, stdout=terminal, stderr=terminal, env={**os.environ, "TERM": "xterm"})

    def type(self, keys):
        os.write(self.keyboard, keys)

    def paste(self, text):
        """Marks the text if the terminal has been asked to."""
        is_marking = self.screen.rfind(b"\x1b[?2004h") > self.screen.rfind(b"\x1b[?2004l")
        self.type(b"\x1b[200~" + text + b"\x1b[201~" if is_marking else text)

    def expect(self, text):
        deadline = time.monotonic() + PATIENCE
        while text not in self.screen[self.seen:]:
            assert time.monotonic() < deadline, f"expected {text} in {self.screen}"
            if select.select([self.keyboard], [], [], 0.1)[0]:
                self.screen += os.read(self.keyboard, 65536)
            assert b"[200~" not in self.screen and b"[201~" not in self.screen, self.screen
        self.seen = self.screen.index(text, self.seen) + len(text)

    def finish(self, saved):
        self.expect(b"sent, and the program confirmed it")
        assert self.process.wait(PATIENCE) == 0
        assert Path("saved").read_text() == saved


def a_pasted_line_is_an_answer_and_the_clock_runs_on():
    learner = Learner(session_limit="5s")
    for enter, line in (learner.type, b"un"), (learner.paste, b"deux"), (learner.type, b"trois"):
        learner.expect(b"Answer? ")
        time.sleep(1)
        enter(line + b"\n")
    learner.expect(b"Thinking         0:05.0")
    learner.expect(b"Ended because    the session's time ran out")
    learner.finish("un deux trois\n")


def part_of_a_line_several_lines_and_a_request_can_be_pasted():
    learner = Learner(session_limit="1m")
    learner.expect(b"Answer? ")
    learner.type(b"c")
    learner.paste(b"hie")
    learner.type(b"n\n")
    learner.expect(b"Answer? ")
    learner.paste(b"/time\n")
    learner.expect(b"left in the session")
    learner.paste(b"un\ndeux\n/quit\n")
    learner.finish("chien un deux\n")


a_pasted_line_is_an_answer_and_the_clock_runs_on()
part_of_a_line_several_lines_and_a_request_can_be_pasted()
