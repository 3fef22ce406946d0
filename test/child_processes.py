#!/usr/bin/env python3
"""Checks what becomes of the program's own process, and of the helpers that it starts."""
import itertools
import re
import signal
import time

from harness import PipedSession, bash, run_side_by_side, run_to_end

# The ways to start helper.sh: in the program's group, in another group, in another session, as an
# orphan, and below another helper.
STARTS = [
    "bash helper.sh &",
    "exec 3> >(cat; bash helper.sh)",
    "nohup bash helper.sh > /dev/null 2>&1 &",
    "set -m; bash helper.sh & set +m",
    "setsid bash helper.sh &",
    "(bash helper.sh &)",
    "(trap : TERM; bash helper.sh; :) &",
    "setsid bash -c 'trap : TERM; bash helper.sh; :' &",
]

# The ways for the program to end, each with the learner's input, the exit code and the statement's
# last row.
ENDS = [
    ("printf 'Answer? '; read -r _; echo Saved.", "/quit\n", 0, "exited with code 0"),
    ("printf 'Answer? '", "", 0, "exited with code 0"),
    ("exit 3", "", 1, "exited with code 3"),
    ("kill -KILL $$", "", 1, "killed by signal 9"),
]

# Notes each signal that it gets, and carries on. It says when it's ready for them.
HELPER = """
for kind in HUP INT QUIT TERM; do trap "echo $kind \\$EPOCHREALTIME >> signals" $kind; done
echo $$ > pid
"""


def start_session(script, typed="", work="", save_wait="2m"):
    session = PipedSession(bash(script), files={"helper.sh": HELPER + work}, save_wait=save_wait)
    session.type(typed)
    return session


def expect_end(session, code, outcome):
    session.finish(code)
    assert re.search(f"Program +{outcome}\n", session.read("out")), session


def exercise(start, end):
    return f"{start}\nexec 3>&-; until test -s pid; do sleep 0.01; done\n{end}"


def a_helper_finishes_undisturbed_and_for_free(start, end):
    last_step, typed, code, outcome = end
    work = "sleep 1; printf 'Answer? '; sleep 0.5; seq 30000 && echo done > results"
    session = start_session(exercise(start, last_step), typed, work)
    # That takes far less than save_wait.
    expect_end(session, code, outcome)
    assert session.read("results") == "done\n" and session.read("signals") == "", session
    assert re.search(r"Thinking +0:00\.0 .*\n +Program delays +0:(?!00)", session.read("out"))


def a_helper_that_goes_on_gets_sigterm_and_then_sigkill(start, typed=""):
    session = start_session(
        exercise(start, "printf 'Answer? '; sleep 0.3; echo $EPOCHREALTIME > ended"), typed,
        work="for _ in {1..600}; do sleep 0.1; done", save_wait="1s")
    expect_end(session, 0, "exited with code 0")
    ended_at = float(session.read("ended"))
    kind, signaled_at = session.read("signals").split()
    assert kind == "TERM" and float(signaled_at) >= ended_at + 1, session
    assert time.time() >= ended_at + 3, session


def a_helper_that_outlasts_save_wait_after_a_save_can_end_at_sigterm():
    script = """
        (trap "echo TERM > signal; exit" TERM; sleep 8 & wait) &
        printf "Answer? "; read -r line; echo Saved."""
    session = run_to_end(bash(script), "", 0, save_wait="1s")
    assert session.read("signal") == "TERM\n", session


def a_helper_of_a_program_that_is_stopped_gets_two_seconds(start):
    session = start_session(
        exercise(start, "while printf 'Answer? '; read -r _; do echo Saved.; done"), "/quit\n",
        "until test -s signals; do sleep 0.1; done; sleep 0.3; echo done > results; sleep 60")
    expect_end(session, 0, "stopped")
    assert session.read("signals").split()[::2] == ["TERM"], session
    assert session.read("results") == "done\n", session


def the_learner_cannot_cut_the_wait_short():
    work = "until test -f go; do sleep 0.1; done; sleep 0.5; echo done > results"
    session = start_session(exercise(STARTS[0], "seq 30000"), work=work)
    session.wait_for("\n30000\n[The session is over: the program ended.]")
    session.process.send_signal(signal.SIGTERM)
    session.type("/quit\nlate\n")
    session.wait_for("came after the session ended")
    session.write("go")
    expect_end(session, -signal.SIGTERM, "exited with code 0")
    assert session.read("results") == "done\n" and session.read("signals") == "", session


def the_wait_begins_at_the_exit_and_not_at_the_save_command():
    last_step = "printf 'Answer? '; read -r _; sleep 2; touch go; echo Saved."
    work = "until test -f go; do sleep 0.1; done; sleep 2.2; echo done > results"
    session = start_session(exercise(STARTS[0], last_step), "/quit\n", work, save_wait="4s")
    expect_end(session, 0, "exited with code 0")
    assert session.read("results") == "done\n" and session.read("signals") == "", session


def the_program_leads_a_group_that_has_its_terminal():
    ask = "printf 'Answer? ' > /dev/tty; read -r line < /dev/tty"
    session = start_session(f"{ask}; kill -0 -- -$$ && test $line = un", "un\n")
    expect_end(session, 0, "exited with code 0")


def the_program_is_not_held_up_by(step):
    expect_end(start_session(step), 0, "exited with code 0")


def a_suspended_program_can_act_on_sigterm():
    session = start_session(
        "trap 'echo done > results' TERM; printf 'Answer? '; read -r _; kill -STOP $$",
        "/quit\n", save_wait="1s")
    expect_end(session, 1, "stopped")
    assert session.read("results") == "done\n", session


run_side_by_side([
    *itertools.product([a_helper_finishes_undisturbed_and_for_free], STARTS, ENDS),
    *itertools.product([a_helper_that_goes_on_gets_sigterm_and_then_sigkill], STARTS),
    *itertools.product([a_helper_of_a_program_that_is_stopped_gets_two_seconds], STARTS),
    # The program leaves more unread than its terminal holds.
    (a_helper_that_goes_on_gets_sigterm_and_then_sigkill, STARTS[0], "a" * 300_000 + "\n"),
    a_helper_that_outlasts_save_wait_after_a_save_can_end_at_sigterm,
    the_learner_cannot_cut_the_wait_short,
    the_wait_begins_at_the_exit_and_not_at_the_save_command,
    the_program_leads_a_group_that_has_its_terminal,
    (the_program_is_not_held_up_by, "kill -TSTP 0"),
    (the_program_is_not_held_up_by, "orphan=$(sleep 0.2 & echo $!); tail -f --pid $orphan plan"),
    a_suspended_program_can_act_on_sigterm,
])
