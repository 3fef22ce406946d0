#!/usr/bin/env python3
"""Checks the command line, and the plans and programs with which no session can start."""
import os
import subprocess

from harness import bash, run_side_by_side, run_to_end, two_sections


def help_shows_the_usage():
    assert b"usage" in subprocess.check_output([os.environ["PROGRAM"], "--help"])


def arguments_after_the_name_reach_the_program_unchanged():
    arguments = ["--lead", "--", "", "a b", "--plan=x", "--help"]
    files = {"quiz.sh": r'printf "%s\n" "$@" > arguments'}
    session = run_to_end(["bash", "quiz.sh", *arguments], "", 0, files=files)
    assert session.lines("arguments") == arguments, session


def a_missing_program_is_refused_by_name():
    session = run_to_end(["./no_such_quiz"], "", 2)
    assert "no_such_quiz: no such file or folder" in session.read("err"), session
    assert session.read("out") == "", session


def a_bad_field_is_refused_by_name(name, terms):
    session = run_to_end(bash("exit 0"), "", 2, **terms)
    assert name in session.read("err") and session.read("out") == "", session


run_side_by_side([
    help_shows_the_usage,
    arguments_after_the_name_reach_the_program_unchanged,
    a_missing_program_is_refused_by_name,
    (a_bad_field_is_refused_by_name, "idle_limt", {"idle_limt": "30s"}),
    (a_bad_field_is_refused_by_name, "blank_answers", {"blank_answers": "no"}),
    (a_bad_field_is_refused_by_name, "move_on", {"sections": two_sections(line="SAVE")}),
    (a_bad_field_is_refused_by_name, "move_on",
     {"sections": two_sections(line=""), "blank_answers": False}),
    (a_bad_field_is_refused_by_name, "at_most", {"sections": two_sections(at_most=0)}),
])
