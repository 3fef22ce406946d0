#!/bin/sh
# Has the built program, $PROGRAM, give time back from 100 sections at once, in a plan of 5,000.
set -eu
{
  echo '{"prompts": ["> "], "save_command": "SAVE", "session_limit": "5h", "give_back": true,'
  echo '"sections": [{"name": "A", "heading": "PART 0", "limit": "100m"}'
  seq 4999 | sed 's/.*/, {"name": "S&", "heading": "PART &", "limit": "1m", "carry_cap": "1m"}/'
  echo ']}'
} > plan

# It goes back to the first part after each of the others.
cat > quiz.sh << 'END'
ask() { printf 'PART %s\n> ' "$1"; read -r line; printf '%s\n' "$line" >> received; }
until test -f typed; do sleep 0.1; done
for part in $(seq 100); do ask 0; ask "$part"; done
ask 0
END

# Lines that are typed ahead cost nothing, so all of the first section's time is carried out.
learner() {
  seq 201
  touch typed
  timeout 120 sh -c 'until grep -qs Statement out; do sleep 0.2; done'
}

learner | "$PROGRAM" --plan plan sh quiz.sh > out
seq 201 | cmp - received
grep 'given back' out > notices
seq 100 | sed 's/.*/[A: 1:00 given back from S&.]/' | cmp - notices
tr -s ' ' < out > squeezed
grep -qx ' A 1:40:00.0 0:00.0 0:00.0 0:00.0 1:40:00.0' squeezed
test "$(grep -cx ' S[0-9]* 1:00.0 0:00.0 0:00.0 0:00.0 1:00.0' squeezed)" = 100
