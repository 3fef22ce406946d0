#!/usr/bin/env python3
"""Pastes into a program with line editing, at a real terminal."""
import os
import time

from harness import CONFIRMED, TerminalSession, bash, run_in_turn

EXERCISE = """
while read -erp 'Answer? ' line; do
  if [ "$line" = SAVE ]; then echo $all > saved; echo Saved.; else all="$all $line"; fi
done
"""


def with_line_editing(session_limit):
    return TerminalSession(
        bash(EXERCISE), {**os.environ, "TERM": "xterm"},
        session_limit=session_limit, save_wait="3s")


def paste(session, text):
    """Marks the text if the terminal has been asked to."""
    is_marking = session.screen.rfind(b"\x1b[?2004h") > session.screen.rfind(b"\x1b[?2004l")
    session.type(f"\x1b[200~{text}\x1b[201~" if is_marking else text)


def expect_saved_without_marks(session, answers):
    session.expect(CONFIRMED)
    session.finish(0)
    assert session.read("saved") == answers, session
    assert b"[200~" not in session.screen and b"[201~" not in session.screen, session


def a_pasted_line_is_an_answer_and_the_clock_runs_on():
    session = with_line_editing(session_limit="5s")
    type_keys = TerminalSession.type
    for enter, line in (type_keys, "un\n"), (paste, "deux\n"), (type_keys, "trois\n"):
        session.expect("Answer? ")
        time.sleep(1)
        enter(session, line)
    session.expect("Thinking         0:05.0")
    session.expect("Ended because    the session's time ran out")
    expect_saved_without_marks(session, "un deux trois\n")


def part_of_a_line_several_lines_and_a_request_can_be_pasted():
    session = with_line_editing(session_limit="1m")
    session.expect("Answer? ")
    session.type("c")
    paste(session, "hie")
    session.type("n\n")
    session.expect("Answer? ")
    paste(session, "/time\n")
    session.expect("left in the session")
    paste(session, "un\ndeux\n/quit\n")
    expect_saved_without_marks(session, "chien un deux\n")


run_in_turn([
    a_pasted_line_is_an_answer_and_the_clock_runs_on,
    part_of_a_line_several_lines_and_a_request_can_be_pasted,
])
