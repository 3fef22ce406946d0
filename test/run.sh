#!/bin/sh
# Runs the built program, $PROGRAM, on the example with piped input. It starts in an empty folder.
set -eu
example=$(dirname "$0")/../example

# Runs a command, saves what it prints in the files out and err, and checks its exit code.
expect_exit() {
  expected_code=$1
  shift
  code=0
  "$@" > out 2> err || code=$?
  if [ "$code" != "$expected_code" ]; then
    echo "$*: expected exit code $expected_code, but got $code: $(cat out err)"
    exit 1
  fi
}

expect_text() {
  grep -qF -- "$2" "$1" || { echo "expected '$2' in $1, but got: $(cat "$1")"; exit 1; }
}

printf 'chien\nchat\n' > answers
expect_exit 0 "$PROGRAM" --plan "$example/plan.json" "$example/quiz.sh" < answers
expect_text quiz.saved 'score 2'
expect_text out 'Thinking         0:00.0 of 2:00.0 allowed'
expect_text out 'sent, and the program confirmed it'

# The learner skips each of the example's sections as soon as it has begun.
skip_sections() {
  for name in Vocabulary Grammar; do
    timeout 30 sh -c "until grep -qs '$name: you have' out; do sleep 0.1; done"
    echo /next
  done
  timeout 30 sh -c 'until grep -q Statement out; do sleep 0.1; done'
}

rm out
skip_sections | expect_exit 0 "$PROGRAM" --plan "$example/plan.json" "$example/quiz.sh"
test "$(grep -c '^Skipped\.' out)" = 4
expect_text out 'Ended because    the program ended'

# The program crashes only once the wrapper has read the lines. Later ones would be refused.
crash='until grep -q "the input ended" out; do sleep 0.1; done; kill -SEGV $$'
expect_exit 1 "$PROGRAM" --plan "$example/plan.json" sh -c "$crash" < answers
expect_text out 'killed by signal 11'
expect_text out 'Never asked for  2 lines'

expect_exit 2 "$PROGRAM" --plan "$example/plan.json" ./missing
expect_text err 'no such file or folder'

expect_exit 0 "$PROGRAM" --help
expect_text out usage

# Runs the exercise in quiz.sh with an exit code to expect, more fields for the plan, and the input.
expect_session() {
  echo '{"prompts": ["Answer? "], "save_command": "SAVE", "session_limit": "1m", '"$2}" > plan.json
  printf '%b' "$3" > answers
  expect_exit "$1" "$PROGRAM" --plan plan.json bash quiz.sh < answers
}

# A false prompt puts the wrapper one prompt ahead, and the save is still finished.
cat > quiz.sh << 'END'
printf "Answer? "; sleep 0.3; echo
while printf "Answer? "; read -r line; do
  all="$all $line"
  if [ "$line" = SAVE ]; then sleep 1; printf "%s\n" $all > quiz.saved; else sleep 0.2; fi
done
END
expect_session 0 '"save_wait": "3s"' 'un\ndeux\n/quit\n'
printf 'un\ndeux\nSAVE\n' | cmp - quiz.saved

# Makes quiz.sh run a command, and then give the same reply to every line.
write_quiz() {
  echo "$1; while printf 'Answer? '; read -r line; do echo '$2'; done" > quiz.sh
}

write_quiz true 'DISK FULL: NOT SAVED'
expect_session 1 '"saved_message": "SAVED", "save_wait": "1s"' ''
expect_text out 'sent twice, but NOT CONFIRMED'

# The program is overdue, so its message comes straight after its first prompt.
write_quiz 'sleep 3' 'SAVED TO QUIZ.DAT'
expect_session 0 '"saved_message": "SAVED", "save_wait": "2s"' ''
expect_text out 'sent, and the program confirmed it'

write_quiz true 'Saving to quiz.dat: done'
expect_session 0 '"saved_message": "...done", "save_wait": "1s"' ''
expect_text out 'sent, and the program confirmed it'

# The program fails if the line comes before its first prompt.
cat > quiz.sh << 'END'
sleep 0.5
if read -t 0; then exit 1; fi
while printf "Answer? "; read -r line; do
  if [ "$line" = SAVE ]; then echo Saved.; fi
done
END
expect_session 0 '"saved_message": "Saved.", "save_wait": "5s"' 'un\n/send\n'
expect_text out '[The program may be busy. The line goes in 0:05, unless it prompts first.]'
expect_text out 'sent, and the program confirmed it'

# The program fails if it gets a blank line.
cat > quiz.sh << 'END'
while printf "Answer? "; read -r line; do
  case $line in "") exit 1;; SAVE) echo Saved.;; esac
done
END
expect_session 0 '"saved_message": "Saved.", "blank_answers": false' 'un\n\n \t\ndeux\n'
test "$(grep -cF "[A blank line isn't an answer.]" out)" = 2
expect_text out 'sent, and the program confirmed it'

expect_session 2 '"blank_answers": "no"' ''
expect_text err blank_answers
test ! -s out

# Prints a plan's sections, of which the first has a move_on with this line and count.
sections_with() {
  echo '"sections": [{"name": "A", "heading": "PART 1", "limit": "20s",
    "move_on": {"line": "'"$1"'", "at_most": '"$2"'}},
    {"name": "B", "heading": "PART 2", "limit": "20s"}]'
}

expect_refusal() {
  expect_session 2 "$2" ''
  expect_text err "$1"
  test ! -s out
}

expect_refusal move_on "$(sections_with SAVE 3)"
expect_refusal move_on "\"blank_answers\": false, $(sections_with '' 3)"
expect_refusal at_most "$(sections_with PASS 0)"

# /next comes before the first prompt, and the program fails if it gets that or PASS.
cat > quiz.sh << 'END'
sleep 0.5
echo "PART 1"
while printf "Answer? "; read -r line; do
  case $line in /next|PASS) exit 1;; SAVE) echo Saved.;; esac
done
END
expect_session 0 "\"saved_message\": \"Saved.\", $(sections_with PASS 3)" 'un\n/next\ndeux\n'
expect_text out "[You can't move on now.]"
expect_text out 'Moving on        0:00.0 (not charged)'

# A helper writes the answers after the program has exited.
cat > quiz.sh << 'END'
exec 3> >(sorted=$(sort); sleep 0.3; echo "$sorted" > results)
while printf "Answer? "; read -r line; do
  if [ "$line" = SAVE ]; then echo Saved.; exit; fi
  echo "$line" >&3
done
END
expect_session 0 '"saved_message": "Saved.", "save_wait": "3s"' 'chien\nchat\n'
printf 'chat\nchien\n' | cmp - results

# The input ends at a pause, which takes the first save command for Enter.
cat > quiz.sh << 'END'
while printf "Answer? "; read -r line; do
  all="$all $line"
  if [ "$line" = SAVE ]; then
    [ "$all" = " un SAVE SAVE" ] || exit 1
    echo Saved.
  else
    printf "Press Enter: "; read -r line; all="$all $line"
  fi
done
END
quick_save='"saved_message": "Saved.", "save_wait": "1s"'
echo '{"prompts": ["Answer? ", "Press Enter: "], "save_command": "SAVE", "session_limit": "1m",
  '"$quick_save}" > plan.json
echo un | expect_exit 0 "$PROGRAM" --plan plan.json bash quiz.sh
expect_text out 'sent twice, and the program confirmed it'

# This program would only save at a third.
cat > quiz.sh << 'END'
while printf "Answer? "; read -r line; do
  all="$all $line"
  if [ "$all" = " SAVE SAVE SAVE" ]; then echo Saved.; else echo "Disk full"; fi
done
END
expect_session 1 "$quick_save" ''
expect_text out 'sent twice, but NOT CONFIRMED'

# The saved message takes the place of a line that's erased.
cat > quiz.sh << 'END'
while printf "Answer? "; read -r line; do
  printf 'Saving...\e[2K\e[GSaved.\n'
done
END
expect_session 0 "$quick_save" ''
expect_text out 'sent, and the program confirmed it'

# All the lines go at once, and no prompt stands for long.
cat > quiz.sh << 'END'
printf "Your name? "; read -r name
while printf "Answer? "; read -r line; do
  all="$all $line"
  if [ "$line" = SAVE ]; then
    [ "$name$all" = "Ann 1 2 3 4 5 6 7 8 SAVE" ] || exit 1
    echo Saved.
  else
    echo Marking...; sleep 0.4; echo Right.
  fi
done
END
expect_session 0 "$quick_save" 'Ann\n1\n2\n3\n4\n5\n6\n7\n8\n'
expect_text out 'sent, and the program confirmed it'
