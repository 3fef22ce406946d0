#!/bin/sh
# Relays large amounts in both directions through the built program, $PROGRAM.
set -eu
echo '{"prompts": ["> "], "save_command": "SAVE", "session_limit": "1m", "save_wait": "10s"}' > plan

# The exercise is quoted so that its own shell expands it.
copy_lines='while printf "> "; read -r line; do printf "%s\n" "$line" >> received; done'

# One answer is far longer than a terminal's line, and there are more than are ever held at once.
{ head -c 300000 /dev/zero | tr '\0' a; echo; seq 1100; } > answers
"$PROGRAM" --plan plan sh -c "$copy_lines" < answers > out
{ cat answers; echo SAVE; } | cmp - received

# The screen is slow to start, and none of the program's 25 MB is lost or moved. The last line has
# no line break.
seq 3000000 > expected
head -c 2000000 /dev/zero | tr '\0' b >> expected
mkfifo keyboard
{ "$PROGRAM" --plan plan cat expected <> keyboard && touch succeeded; } | { sleep 2; cat; } > out
test -f succeeded
tail -n +3 out | head -c "$(wc -c < expected)" | cmp - expected
grep -q 'Thinking  *0:00.0 ' out
grep -q 'exited with code 0' out

# The session has ended and the screen is stuck, so the program saves and most of that is left out.
# The screen gives up waiting after a minute.
rm received
until_saved() { timeout 60 sh -c 'until grep -qs SAVE received; do sleep 0.1; done'; }
"$PROGRAM" --plan plan sh -c "sleep 1; cat expected; $copy_lines" < /dev/null \
  | { until_saved; cat; } > out
test "$(wc -c < out)" -lt 5000000
grep -q 'Some output is left out here' out
grep -q 'sent, and the program prompted again' out
