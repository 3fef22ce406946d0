#!/usr/bin/env python3
"""Runs whole sessions whose input is all there from the start."""
from harness import CONFIRMED, PipedSession, bash, run_side_by_side, run_to_end, two_sections


def requests_never_reach_the_program_and_other_lines_do():
    exercise = bash(r"""
        while printf "Answer? "; IFS= read -r line; do
          printf "%s\n" "$line" >> received
          if [ "$line" = SAVE ]; then echo Saved.; fi
        done""")
    typed = "un\r\n/time\n/kæt/\n/break\n/resume\n /quit\ndeux"
    session = run_to_end(exercise, typed, 0, save_wait="3s", breaks={"count": 1, "length": "1m"})
    assert session.lines("received") == ["un", "/kæt/", " /quit", "deux", "SAVE"], session


def a_program_that_fails_before_it_prompts_is_reported():
    session = run_to_end(bash("sleep 1; exit 7"), "un\ndeux\n", 1, save_wait="5s")
    session.expect_shown("exited with code 7")
    session.expect_shown("Never asked for  2 lines")


def send_waits_for_a_prompt_that_comes_in_time():
    exercise = bash("""
        sleep 0.5
        if read -t 0; then exit 1; fi
        while printf "Answer? "; read -r line; do
          if [ "$line" = SAVE ]; then echo Saved.; fi
        done""")
    session = run_to_end(exercise, "un\n/send\n", 0, save_wait="5s")
    session.expect_shown(
        "[The program may be busy. The line goes in 0:05, unless it prompts first.]")
    session.expect_shown(CONFIRMED)


def blank_lines_that_are_turned_off_never_reach_the_program():
    exercise = bash("""
        while printf "Answer? "; read -r line; do
          case $line in "") exit 1;; SAVE) echo Saved.;; esac
        done""")
    session = run_to_end(exercise, "un\n\n \t\ndeux\n", 0, blank_answers=False)
    assert session.read("out").count("[A blank line isn't an answer.]") == 2, session
    session.expect_shown(CONFIRMED)


def next_is_refused_before_the_first_prompt():
    exercise = bash("""
        sleep 0.5
        echo "PART 1"
        while printf "Answer? "; read -r line; do
          case $line in /next|PASS) exit 1;; SAVE) echo Saved.;; esac
        done""")
    session = run_to_end(exercise, "un\n/next\ndeux\n", 0, sections=two_sections())
    session.expect_shown("[You can't move on now.]")
    session.expect_shown("Moving on        0:00.0 (not charged)")


def the_save_is_finished_though_a_false_prompt_put_the_wrapper_ahead():
    exercise = bash(r"""
        printf "Answer? "; sleep 0.3; echo
        while printf "Answer? "; read -r line; do
          all="$all $line"
          if [ "$line" = SAVE ]; then sleep 1; printf "%s\n" $all > saved; else sleep 0.2; fi
        done""")
    session = run_to_end(exercise, "un\ndeux\n/quit\n", 0, saved_message=None, save_wait="3s")
    assert session.read("saved") == "un\ndeux\nSAVE\n", session


def a_program_that_hangs_does_not_acknowledge_the_save():
    exercise = bash("printf 'Answer? '; read -r line; sleep 8")
    session = run_to_end(exercise, "", 1, saved_message=None, save_wait="1s")
    session.expect_shown("sent, but NOT ACKNOWLEDGED in time")


def always_replying(reply, first_step="true"):
    return bash(f"{first_step}; while printf 'Answer? '; read -r line; do echo -e '{reply}'; done")


def an_error_that_contains_the_saved_message_does_not_confirm_the_save():
    exercise = always_replying("DISK FULL: NOT SAVED")
    session = run_to_end(exercise, "", 1, saved_message="SAVED", save_wait="1s")
    session.expect_shown("sent twice, but NOT CONFIRMED")


def an_overdue_program_can_confirm_straight_after_its_first_prompt():
    exercise = always_replying("SAVED TO QUIZ.DAT", first_step="sleep 3")
    run_to_end(exercise, "", 0, saved_message="SAVED", save_wait="2s").expect_shown(CONFIRMED)


def a_saved_message_with_dots_is_found_inside_a_line():
    exercise = always_replying("Saving to quiz.dat: done")
    run_to_end(exercise, "", 0, saved_message="...done", save_wait="1s").expect_shown(CONFIRMED)


def the_saved_message_can_take_the_place_of_an_erased_line():
    exercise = always_replying(r"Saving...\e[2K\e[GSaved.")
    run_to_end(exercise, "", 0, save_wait="1s").expect_shown(CONFIRMED)


def a_pause_that_takes_the_save_command_for_enter_gets_a_second():
    exercise = bash("""
        while printf "Answer? "; read -r line; do
          all="$all $line"
          if [ "$line" = SAVE ]; then
            [ "$all" = " un SAVE SAVE" ] || exit 1
            echo Saved.
          else
            printf "Press Enter: "; read -r line; all="$all $line"
          fi
        done""")
    session = PipedSession(exercise, prompts=["Answer? ", "Press Enter: "], save_wait="1s")
    session.type("un\n")
    session.process.stdin.close()
    session.finish(0)
    session.expect_shown("sent twice, and the program confirmed it")


def there_is_no_third_save_command():
    exercise = bash("""
        while printf "Answer? "; read -r line; do
          all="$all $line"
          if [ "$all" = " SAVE SAVE SAVE" ]; then echo Saved.; else echo "Disk full"; fi
        done""")
    run_to_end(exercise, "", 1, save_wait="1s").expect_shown("sent twice, but NOT CONFIRMED")


def a_backlog_is_saved_though_no_prompt_stands_for_long():
    exercise = bash("""
        printf "Your name? "; read -r name
        while printf "Answer? "; read -r line; do
          all="$all $line"
          if [ "$line" = SAVE ]; then
            [ "$name$all" = "Ann 1 2 3 4 5 6 7 8 SAVE" ] || exit 1
            echo Saved.
          else
            echo Marking...; sleep 0.4; echo Right.
          fi
        done""")
    run_to_end(exercise, "Ann\n1\n2\n3\n4\n5\n6\n7\n8\n", 0, save_wait="1s").expect_shown(CONFIRMED)


def an_earlier_save_in_a_backlog_does_not_confirm_the_last():
    exercise = bash("""
        printf "Your name? "; read -r name
        reply=Saved.
        while printf "Answer? "; read -r line; do
          if [ "$line" = SAVE ]; then echo "$reply"; reply="Disk full"; else echo Right.; fi
        done""")
    session = run_to_end(exercise, "Ann\nSAVE\nun\n", 1, save_wait="1s")
    session.expect_shown("sent twice, but NOT CONFIRMED")


def a_helper_writes_the_answers_after_the_program_has_exited():
    exercise = bash("""
        exec 3> >(sorted=$(sort); sleep 0.3; echo "$sorted" > results)
        while printf "Answer? "; read -r line; do
          if [ "$line" = SAVE ]; then echo Saved.; exit; fi
          echo "$line" >&3
        done""")
    session = run_to_end(exercise, "chien\nchat\n", 0, save_wait="3s")
    assert session.read("results") == "chat\nchien\n", session


run_side_by_side([
    requests_never_reach_the_program_and_other_lines_do,
    a_program_that_fails_before_it_prompts_is_reported,
    send_waits_for_a_prompt_that_comes_in_time,
    blank_lines_that_are_turned_off_never_reach_the_program,
    next_is_refused_before_the_first_prompt,
    the_save_is_finished_though_a_false_prompt_put_the_wrapper_ahead,
    a_program_that_hangs_does_not_acknowledge_the_save,
    an_error_that_contains_the_saved_message_does_not_confirm_the_save,
    an_overdue_program_can_confirm_straight_after_its_first_prompt,
    a_saved_message_with_dots_is_found_inside_a_line,
    the_saved_message_can_take_the_place_of_an_erased_line,
    a_pause_that_takes_the_save_command_for_enter_gets_a_second,
    there_is_no_third_save_command,
    a_backlog_is_saved_though_no_prompt_stands_for_long,
    an_earlier_save_in_a_backlog_does_not_confirm_the_last,
    a_helper_writes_the_answers_after_the_program_has_exited,
])
