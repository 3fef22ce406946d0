#!/usr/bin/env python3
"""Plays the learner at a real terminal, against the built program in $PROGRAM."""
import fcntl
import json
import os
import random
import re
import select
import signal
import subprocess
import termios
import time

# Appends each line that it gets to the file `received`. A line may make it slow or noisy.
EXERCISE = r"""
echo $$ > pid
while printf 'Answer? '; read -r line; do
  printf '%s\n' "$line" >> received
  case $line in
    slow) sleep 4 ;;
    long) sleep 1; seq 100000 ;;
    flood) yes ;;
    start) echo PART 1 ;;
    PASS) sleep 1; echo PART 2 ;;
    SAVE) echo Saved. ;;
  esac
done
"""
PATIENCE = 30


def wait_until(what, is_true):
    deadline = time.monotonic() + PATIENCE
    while not is_true():
        assert time.monotonic() < deadline, f"timed out waiting for {what}"
        time.sleep(0.01)


def received():
    with open("received", "rb") as file:
        return file.read().split(b"\n")[:-1]


class Learner:
    def __init__(self, exercise=EXERCISE, **limits):
        terms = {"prompts": ["Answer? "], "save_command": "SAVE", "saved_message": "Saved."}
        with open("plan", "w") as file:
            json.dump({**terms, **limits}, file)
        open("received", "w").close()
        self.keyboard, self.terminal = os.openpty()
        self.screen = b""
        self.process = subprocess.Popen(
            [os.environ["PROGRAM"], "--plan", "plan", "sh", "-c", exercise],
            stdin=self.terminal, stdout=self.terminal, stderr=self.terminal,
            start_new_session=True, preexec_fn=self.take_terminal)
        self.expect("Answer? ")

        # The prompt is repeated after a request only once the clock is running.
        self.type("/time\n")
        self.expect("left in the session")
        self.expect("Answer? ")

    @staticmethod
    def take_terminal():
        fcntl.ioctl(0, termios.TIOCSCTTY, 0)
        for kind in signal.SIGINT, signal.SIGHUP:
            signal.signal(kind, signal.SIG_DFL)

    def type(self, keys):
        os.write(self.keyboard, keys.encode())

    def expect(self, pattern):
        """Reads the screen up to the pattern, and returns the match."""
        deadline = time.monotonic() + PATIENCE
        while not (found := re.search(pattern.replace("?", r"\?").encode(), self.screen)):
            assert time.monotonic() < deadline, f"expected {pattern!r} in {self.screen[-800:]!r}"
            if select.select([self.keyboard], [], [], 0.1)[0]:
                self.screen = self.screen[-4096:] + os.read(self.keyboard, 65536)
        self.screen = self.screen[found.end():]
        return found

    def resume_in_fits(self):
        """Lets the wrapper run for a moment at a time, as on a machine that's badly overloaded."""
        for _ in range(300):
            self.process.send_signal(signal.SIGCONT)
            time.sleep(0)
            self.process.send_signal(signal.SIGSTOP)
            time.sleep(0.002)
        self.process.send_signal(signal.SIGCONT)

    def finish(self, code):
        assert self.process.wait(PATIENCE) == code, self.process.returncode
        with open("pid") as file:
            pid = file.read().strip()
        assert not os.path.exists(f"/proc/{pid}"), "the program is still running"


def delays_are_free_and_a_half_typed_line_is_dropped():
    learner = Learner(session_limit="3s")
    learner.type("slow\nahead\n")
    learner.expect("Kept for the next prompt")
    learner.expect("Answer? ahead")
    learner.expect("Answer? ")
    learner.type("rm -r half")
    learner.expect("Thinking +0:03.0 of")
    assert int(learner.expect(r"Program delays +0:(\d\d)")[1]) >= 4
    learner.finish(0)
    assert received() == [b"slow", b"ahead", b"SAVE"]

    modes = termios.tcgetattr(learner.terminal)
    assert modes[3] & termios.ICANON and modes[3] & termios.ECHO
    learner.type("\n")
    assert os.read(learner.terminal, 100) == b"\n"


def answers_get_through_though_the_wrapper_is_held_up():
    learner = Learner(session_limit="3s")
    learner.process.send_signal(signal.SIGSTOP)
    learner.type("un\ndeux\ntrois\n")
    time.sleep(3.5)
    learner.process.send_signal(signal.SIGCONT)
    learner.finish(0)
    assert received() == [b"un", b"deux", b"trois", b"SAVE"]


def an_answer_gets_through_though_the_wrapper_is_held_up_while_it_reads():
    learner = Learner(session_limit="2s")
    learner.process.send_signal(signal.SIGSTOP)
    # A terminal gives up one line at a time, so each request is a chance to miss the answer.
    learner.type("/time\n" * 600 + "un\n")
    time.sleep(2)
    learner.resume_in_fits()
    learner.expect("Statement of time")
    learner.finish(0)
    assert received() == [b"un", b"SAVE"], received()


def every_answer_before_any_end_gets_through_on_an_overloaded_machine():
    for ending in "deadline", signal.SIGTERM, signal.SIGINT, signal.SIGHUP:
        lines = [f"a{n}" if random.random() < 0.05 else "/time" for n in range(600)]
        learner = Learner(session_limit="2s" if ending == "deadline" else "1m")
        learner.process.send_signal(signal.SIGSTOP)
        learner.type("".join(f"{line}\n" for line in lines))
        if ending == "deadline":
            time.sleep(2)
        else:
            learner.process.send_signal(ending)
        learner.resume_in_fits()
        learner.expect("Statement of time")
        learner.finish(0 if ending == "deadline" else -ending)
        answers = [line.encode() for line in lines if line != "/time"]
        assert received() == answers + [b"SAVE"], (ending, answers, received())


def a_frozen_screen_does_not_hold_up_the_save():
    learner = Learner(session_limit="2s")
    learner.type("\x13")
    wait_until("the save", lambda: received() == [b"SAVE"])
    learner.type("\x11")
    learner.expect("Saved.")
    learner.expect("Statement of time")
    learner.finish(0)


def a_frozen_screen_does_not_hold_up_a_program_with_much_to_print_before_it_saves():
    learner = Learner(session_limit="1m", save_wait="10s")
    learner.type("\x13long\nun\n/quit\n")
    wait_until("the save", lambda: received() == [b"long", b"un", b"SAVE"])
    learner.type("\x11")
    learner.expect("\n100000\r\n")
    learner.expect("Statement of time")
    learner.finish(0)


def a_program_that_a_frozen_screen_holds_up_is_not_taken_for_silent():
    learner = Learner(session_limit="3s", save_wait="5s")
    learner.type("\x13long\nslow\n/send\n")
    time.sleep(7)
    learner.type("\x11")
    learner.expect("\n100000\r\nAnswer? slow\r\nAnswer? ")
    learner.type("/quit\n")
    learner.expect("Ended because +you quit")
    learner.finish(0)


def a_prompt_that_has_not_reached_the_screen_is_free():
    learner = Learner(session_limit="3s")
    learner.type("\x13un\n")
    time.sleep(3.5)
    learner.type("\x11")
    learner.expect("Answer? ")
    learner.type("deux\n/quit\n")
    learner.expect("Ended because +you quit")
    learner.finish(0)
    assert received() == [b"un", b"deux", b"SAVE"]


def control_keys_do_not_reach_the_program_as_signals():
    learner = Learner(session_limit="1m")
    learner.type("\x1a")
    learner.type("a\x16\x03b\n")
    learner.expect("Answer? ")
    learner.type("\x03")
    learner.expect("Ended because +it was interrupted")
    learner.finish(-signal.SIGINT)
    assert received() == [b"a\x03b", b"SAVE"]


def ctrl_d_drops_a_half_typed_line():
    learner = Learner(session_limit="1m")
    learner.type("un\nchi\x04\x04")
    learner.expect("Ended because +the input ended")
    learner.finish(0)
    assert received() == [b"un", b"SAVE"], received()


def a_closed_terminal_saves_the_program():
    learner = Learner(session_limit="1m")
    os.close(learner.keyboard)
    learner.finish(-signal.SIGHUP)
    assert received() == [b"SAVE"]


def a_runaway_program_that_ignores_sigterm_is_stopped():
    learner = Learner(
        "trap '' TERM\n" + EXERCISE, session_limit="1m", save_wait="1s", saved_message=None)
    learner.type("flood\n")
    learner.expect("y\r\ny\r\n")
    learner.process.terminate()
    learner.expect("NOT ACKNOWLEDGED")
    learner.finish(-signal.SIGTERM)


def in_a_section_that_moves_on():
    move_on = {"line": "PASS", "at_most": 1}
    learner = Learner(session_limit="5m", sections=[
        {"name": "A", "heading": "PART 1", "limit": "3s", "move_on": move_on},
        {"name": "B", "heading": "PART 2", "limit": "1m"}])
    learner.type("start\n")
    learner.expect("A: you have")
    return learner


def a_line_that_is_half_typed_when_a_move_ends_is_dropped():
    learner = in_a_section_that_moves_on()
    learner.type("de")
    learner.expect("A: time is up")
    learner.type("ux\ntr")
    learner.expect("after the section closed")
    learner.expect("B: you have")
    learner.type("avonx\x7fs\n/quit\n")
    learner.expect("Ended because +you quit")
    learner.finish(0)
    assert received() == [b"start", b"PASS", b"avons", b"SAVE"], received()


def answers_go_before_the_skip_though_the_wrapper_is_held_up():
    learner = in_a_section_that_moves_on()
    learner.process.send_signal(signal.SIGSTOP)
    learner.type("un\n" + "/time\n" * 600 + "deux\n")
    time.sleep(3)
    learner.resume_in_fits()
    learner.expect("B: you have")
    learner.type("/quit\n")
    learner.expect("Ended because +you quit")
    learner.finish(0)
    assert received() == [b"start", b"un", b"deux", b"PASS", b"SAVE"], received()


for case in [
    delays_are_free_and_a_half_typed_line_is_dropped,
    answers_get_through_though_the_wrapper_is_held_up,
    an_answer_gets_through_though_the_wrapper_is_held_up_while_it_reads,
    every_answer_before_any_end_gets_through_on_an_overloaded_machine,
    a_frozen_screen_does_not_hold_up_the_save,
    a_frozen_screen_does_not_hold_up_a_program_with_much_to_print_before_it_saves,
    a_program_that_a_frozen_screen_holds_up_is_not_taken_for_silent,
    a_prompt_that_has_not_reached_the_screen_is_free,
    control_keys_do_not_reach_the_program_as_signals,
    ctrl_d_drops_a_half_typed_line,
    a_closed_terminal_saves_the_program,
    a_runaway_program_that_ignores_sigterm_is_stopped,
    a_line_that_is_half_typed_when_a_move_ends_is_dropped,
    answers_go_before_the_skip_though_the_wrapper_is_held_up,
]:
    print(case.__name__, flush=True)
    case()
