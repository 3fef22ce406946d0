#!/usr/bin/env python3
"""Puts large amounts through the wrapper: of input, of output, of skips and of sections."""
import re
import subprocess
import time

from harness import PipedSession, Session, run_side_by_side, run_to_end, sh, two_sections

Session.patience = 180

# Defines `ask`, which prompts for a line and appends it to the file `received`.
ASK = r"""ask() { printf 'Answer? '; read -r line && printf '%s\n' "$line" >> received; }"""


def numbered_lines(count):
    return "".join(f"{number}\n" for number in range(1, count + 1))


# This is 25 MB, and its last line has no line break.
MUCH_OUTPUT = numbered_lines(3_000_000) + "b" * 2_000_000


def a_huge_answer_and_more_lines_than_are_ever_held_all_arrive():
    answers = "a" * 300_000 + "\n" + numbered_lines(1100)
    exercise = sh(f"{ASK}; while ask; do :; done")
    session = run_to_end(exercise, answers, 0, saved_message=None, save_wait="10s")
    assert session.read("received") == answers + "SAVE\n", session


def with_stuck_screen(command, **options):
    return PipedSession(command, files={"much": MUCH_OUTPUT}, stdout=subprocess.PIPE, **options)


def release_screen(session):
    session.write("out", session.process.stdout.read().decode())


def no_output_is_lost_or_moved_on_a_screen_that_is_slow_to_start():
    session = with_stuck_screen(["cat", "much"], saved_message=None, save_wait="10s")
    time.sleep(2)
    release_screen(session)
    session.finish(0)
    after_greeting = session.read("out").split("\n", 2)[2]
    assert after_greeting.startswith(MUCH_OUTPUT), session
    session.expect_shown("Thinking         0:00.0 ")
    session.expect_shown("exited with code 0")


def after_the_end_output_is_left_out_so_that_the_program_can_save():
    session = with_stuck_screen(
        sh(f"{ASK}; sleep 1; cat much; while ask; do :; done"),
        stdin=subprocess.DEVNULL, saved_message=None, save_wait="10s")
    session.wait_until("the save", lambda: session.lines("received") == ["SAVE"])
    release_screen(session)
    session.finish(0)
    assert len(session.read("out")) < 5_000_000, session
    session.expect_shown("Some output is left out here")
    session.expect_shown("sent, and the program prompted again")


def a_long_move_refuses_a_flood_of_lines():
    skip = "p" * 5000
    exercise = sh(f"""{ASK}
        echo 'PART 1'
        for _ in $(seq 500); do ask; done
        until test -f typed; do sleep 0.1; done
        echo 'PART 2'
        ask""")
    session = PipedSession(exercise, session_limit="5m", sections=two_sections("1m", skip, 500))
    session.wait_for("A: you have")
    session.type("/next\n" + numbered_lines(200_000) + "h" * 2_000_000)
    session.write("typed")
    session.wait_for("B: you have")
    session.type("avons\n")
    session.finish(0)
    assert session.lines("received") == [skip] * 500 + ["avons"], session
    assert session.read("out").count("after the section closed") == 200_000, session
    assert re.search("\n  A .* 500\n", session.read("out")), session


def time_is_given_back_from_100_sections_at_once_in_a_plan_of_5000():
    sections = [{"name": "A", "heading": "PART 0", "limit": "100m"}] + [
        {"name": f"S{part}", "heading": f"PART {part}", "limit": "1m", "carry_cap": "1m"}
        for part in range(1, 5000)]
    exercise = sh(f"""{ASK}
        until test -f typed; do sleep 0.1; done
        for part in $(seq 100); do echo PART 0; ask; echo PART $part; ask; done
        echo PART 0; ask""")
    session = PipedSession(exercise, session_limit="5h", give_back=True, sections=sections)

    # Lines that are typed ahead cost nothing, so all of the first section's time is carried out.
    session.type(numbered_lines(201))
    session.write("typed")
    session.finish(0)
    assert session.read("received") == numbered_lines(201), session
    notices = [line for line in session.lines("out") if "given back" in line]
    assert notices == [f"[A: 1:00 given back from S{part}.]" for part in range(1, 101)], session
    rows = [" ".join(line.split()) for line in session.lines("out")]
    assert "A 1:40:00.0 0:00.0 0:00.0 0:00.0 1:40:00.0" in rows, session
    restored = [row for row in rows if re.fullmatch(r"S\d+ 1:00.0( 0:00.0){3} 1:00.0", row)]
    assert len(restored) == 100, session


run_side_by_side([
    a_huge_answer_and_more_lines_than_are_ever_held_all_arrive,
    no_output_is_lost_or_moved_on_a_screen_that_is_slow_to_start,
    after_the_end_output_is_left_out_so_that_the_program_can_save,
    a_long_move_refuses_a_flood_of_lines,
    time_is_given_back_from_100_sections_at_once_in_a_plan_of_5000,
])
