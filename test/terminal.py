#!/usr/bin/env python3
"""Plays the learner at a real terminal."""
import os
import random
import signal
import termios
import time

from harness import TerminalSession, run_in_turn, sh, two_sections

# Appends each line that it gets to the file `received`. A line may make it slow or noisy.
EXERCISE = r"""
echo $$ > pid
while printf 'Answer? '; read -r line; do
  printf '%s\n' "$line" >> received
  case $line in
    slow) sleep 4 ;;
    long) sleep 1; seq 100000 ;;
    flood) yes ;;
    start) echo PART 1 ;;
    PASS) sleep 1; echo PART 2 ;;
    SAVE) echo Saved. ;;
  esac
done
"""


def at_first_prompt(exercise=EXERCISE, **terms):
    session = TerminalSession(sh(exercise), **terms)
    session.expect("Answer? ")
    assert session.lines("pid"), session

    # The prompt is repeated after a request only once the clock is running.
    session.type("/time\n")
    session.expect("left in the session")
    session.expect("Answer? ")
    return session


def expect_received(session, lines):
    assert session.lines("received") == lines, (session.lines("received"), lines, session)


def resume_in_fits(session):
    """Lets the wrapper run for a moment at a time, as on a machine that's badly overloaded."""
    for _ in range(300):
        session.process.send_signal(signal.SIGCONT)
        time.sleep(0)
        session.process.send_signal(signal.SIGSTOP)
        time.sleep(0.002)
    session.process.send_signal(signal.SIGCONT)


def delays_are_free_and_a_half_typed_line_is_dropped():
    session = at_first_prompt(session_limit="3s")
    session.type("slow\nahead\n")
    session.expect("Kept for the next prompt")
    session.expect("Answer? ahead")
    session.expect("Answer? ")
    session.type("rm -r half")
    session.expect("Thinking         0:03.0 of")
    assert int(session.expect_pattern(r"Program delays +0:(\d\d)")[1]) >= 4
    session.finish(0)
    expect_received(session, ["slow", "ahead", "SAVE"])

    modes = termios.tcgetattr(session.terminal)
    assert modes[3] & termios.ICANON and modes[3] & termios.ECHO
    session.type("\n")
    assert os.read(session.terminal, 100) == b"\n"


def answers_get_through_though_the_wrapper_is_held_up():
    session = at_first_prompt(session_limit="3s")
    session.process.send_signal(signal.SIGSTOP)
    session.type("un\ndeux\ntrois\n")
    time.sleep(3.5)
    session.process.send_signal(signal.SIGCONT)
    session.finish(0)
    expect_received(session, ["un", "deux", "trois", "SAVE"])


def an_answer_gets_through_though_the_wrapper_is_held_up_while_it_reads():
    session = at_first_prompt(session_limit="2s")
    session.process.send_signal(signal.SIGSTOP)
    # A terminal gives up one line at a time, so each request is a chance to miss the answer.
    session.type("/time\n" * 600 + "un\n")
    time.sleep(2)
    resume_in_fits(session)
    session.expect("Statement of time")
    session.finish(0)
    expect_received(session, ["un", "SAVE"])


def every_answer_before_any_end_gets_through_on_an_overloaded_machine():
    for ending in "deadline", signal.SIGTERM, signal.SIGINT, signal.SIGHUP:
        lines = [f"a{n}" if random.random() < 0.05 else "/time" for n in range(600)]
        session = at_first_prompt(session_limit="2s" if ending == "deadline" else "1m")
        session.process.send_signal(signal.SIGSTOP)
        session.type("".join(f"{line}\n" for line in lines))
        if ending == "deadline":
            time.sleep(2)
        else:
            session.process.send_signal(ending)
        resume_in_fits(session)
        session.expect("Statement of time")
        session.finish(0 if ending == "deadline" else -ending)
        answers = [line for line in lines if line != "/time"]
        expect_received(session, answers + ["SAVE"])


def a_frozen_screen_does_not_hold_up_the_save():
    session = at_first_prompt(session_limit="2s")
    session.type("\x13")
    session.wait_until("the save", lambda: session.lines("received") == ["SAVE"])
    session.type("\x11")
    session.expect("Saved.")
    session.expect("Statement of time")
    session.finish(0)


def a_frozen_screen_does_not_hold_up_a_program_with_much_to_print_before_it_saves():
    session = at_first_prompt(session_limit="1m", save_wait="10s")
    session.type("\x13long\nun\n/quit\n")
    session.wait_until("the save", lambda: session.lines("received") == ["long", "un", "SAVE"])
    session.type("\x11")
    session.expect("\n100000\r\n")
    session.expect("Statement of time")
    session.finish(0)


def a_program_that_a_frozen_screen_holds_up_is_not_taken_for_silent():
    session = at_first_prompt(session_limit="3s", save_wait="5s")
    session.type("\x13long\nslow\n/send\n")
    time.sleep(7)
    session.type("\x11")
    session.expect("\n100000\r\nAnswer? slow\r\nAnswer? ")
    session.type("/quit\n")
    session.expect("Ended because    you quit")
    session.finish(0)


def a_prompt_that_has_not_reached_the_screen_is_free():
    session = at_first_prompt(session_limit="3s")
    session.type("\x13un\n")
    time.sleep(3.5)
    session.type("\x11")
    session.expect("Answer? ")
    session.type("deux\n/quit\n")
    session.expect("Ended because    you quit")
    session.finish(0)
    expect_received(session, ["un", "deux", "SAVE"])


def control_keys_do_not_reach_the_program_as_signals():
    session = at_first_prompt(session_limit="1m")
    session.type("\x1a")
    session.type("a\x16\x03b\n")
    session.expect("Answer? ")
    session.type("\x03")
    session.expect("Ended because    it was interrupted")
    session.finish(-signal.SIGINT)
    expect_received(session, ["a\x03b", "SAVE"])


def ctrl_d_drops_a_half_typed_line():
    session = at_first_prompt(session_limit="1m")
    session.type("un\nchi\x04\x04")
    session.expect("Ended because    the input ended")
    session.finish(0)
    expect_received(session, ["un", "SAVE"])


def a_closed_terminal_saves_the_program():
    session = at_first_prompt(session_limit="1m")
    os.close(session.keyboard)
    session.finish(-signal.SIGHUP)
    expect_received(session, ["SAVE"])


def a_runaway_program_that_ignores_sigterm_is_stopped():
    session = at_first_prompt(
        "trap '' TERM\n" + EXERCISE, session_limit="1m", save_wait="1s", saved_message=None)
    session.type("flood\n")
    session.expect("y\r\ny\r\n")
    session.process.terminate()
    session.expect("NOT ACKNOWLEDGED")
    session.finish(-signal.SIGTERM)


def in_a_section_that_moves_on():
    session = at_first_prompt(session_limit="5m", sections=two_sections("3s", at_most=1))
    session.type("start\n")
    session.expect("A: you have")
    return session


def a_line_that_is_half_typed_when_a_move_ends_is_dropped():
    session = in_a_section_that_moves_on()
    session.type("de")
    session.expect("A: time is up")
    session.type("ux\ntr")
    session.expect("after the section closed")
    session.expect("B: you have")
    session.type("avonx\x7fs\n/quit\n")
    session.expect("Ended because    you quit")
    session.finish(0)
    expect_received(session, ["start", "PASS", "avons", "SAVE"])


def answers_go_before_the_skip_though_the_wrapper_is_held_up():
    session = in_a_section_that_moves_on()
    session.process.send_signal(signal.SIGSTOP)
    session.type("un\n" + "/time\n" * 600 + "deux\n")
    time.sleep(3)
    resume_in_fits(session)
    session.expect("B: you have")
    session.type("/quit\n")
    session.expect("Ended because    you quit")
    session.finish(0)
    expect_received(session, ["start", "un", "deux", "PASS", "SAVE"])


run_in_turn([
    delays_are_free_and_a_half_typed_line_is_dropped,
    answers_get_through_though_the_wrapper_is_held_up,
    an_answer_gets_through_though_the_wrapper_is_held_up_while_it_reads,
    every_answer_before_any_end_gets_through_on_an_overloaded_machine,
    a_frozen_screen_does_not_hold_up_the_save,
    a_frozen_screen_does_not_hold_up_a_program_with_much_to_print_before_it_saves,
    a_program_that_a_frozen_screen_holds_up_is_not_taken_for_silent,
    a_prompt_that_has_not_reached_the_screen_is_free,
    control_keys_do_not_reach_the_program_as_signals,
    ctrl_d_drops_a_half_typed_line,
    a_closed_terminal_saves_the_program,
    a_runaway_program_that_ignores_sigterm_is_stopped,
    a_line_that_is_half_typed_when_a_move_ends_is_dropped,
    answers_go_before_the_skip_though_the_wrapper_is_held_up,
])
