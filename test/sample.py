#!/usr/bin/env python3
"""Runs the sample plan and exercise in example/."""
import re
from pathlib import Path

from harness import CONFIRMED, PipedSession, run_side_by_side, run_to_end, sh

PROJECT = Path(__file__).resolve().parent.parent
QUIZ = [PROJECT / "example/quiz.sh"]
PLAN = {"plan": (PROJECT / "example/plan.json").read_text()}


def without_times(statement):
    return re.sub(r"\d:\d\d\.\d", "TIME", statement)


def the_readme_shows_the_plan_and_the_statement():
    session = PipedSession(QUIZ, files=PLAN)
    for cue, line in ("Vocabulary: you", "chien"), ("'cat'", "chat"), ("Grammar: you", "/quit"):
        session.wait_for(cue)
        session.type(f"{line}\n")
    session.finish(0)
    statement = session.read("out").partition("Statement of time")[2]
    readme = (PROJECT / "README.md").read_text()
    assert PLAN["plan"] in readme
    assert statement and without_times(statement) in without_times(readme), session


def answers_from_a_file_are_free_and_saved():
    session = run_to_end(QUIZ, "chien\nchat\n", 0, files=PLAN)
    assert session.lines("quiz.saved") == ["score 2"], session
    session.expect_shown("Thinking         0:00.0 of 2:00.0 allowed")
    session.expect_shown(CONFIRMED)


def each_section_can_be_skipped():
    session = PipedSession(QUIZ, files=PLAN)
    for name in "Vocabulary", "Grammar":
        session.wait_for(f"{name}: you have")
        session.type("/next\n")
    session.finish(0)
    assert session.lines("out").count("Skipped.") == 4, session
    session.expect_shown("Ended because    the program ended")


def a_crash_is_reported_with_the_lines_that_were_left():
    # The program crashes only once the wrapper has read the lines. Later ones would be refused.
    crash = 'until grep -q "the input ended" out; do sleep 0.1; done; kill -SEGV $$'
    session = run_to_end(sh(crash), "chien\nchat\n", 1, files=PLAN)
    session.expect_shown("killed by signal 11")
    session.expect_shown("Never asked for  2 lines")


run_side_by_side([
    the_readme_shows_the_plan_and_the_statement,
    answers_from_a_file_are_free_and_saved,
    each_section_can_be_skipped,
    a_crash_is_reported_with_the_lines_that_were_left,
])
