#!/bin/sh
# Makes a long move through the built program, $PROGRAM, while the learner floods it with lines.
set -eu
skip=$(head -c 5000 /dev/zero | tr '\0' p)
cat > plan << END
{"prompts": ["> "], "save_command": "SAVE", "session_limit": "5m", "sections": [
  {"name": "A", "heading": "PART 1", "limit": "1m", "move_on": {"line": "$skip", "at_most": 500}},
  {"name": "B", "heading": "PART 2", "limit": "1m"}]}
END

cat > quiz.sh << 'END'
ask() { printf '> '; read -r line; printf '%s\n' "$line" >> received; }
echo 'PART 1'
for _ in $(seq 500); do ask; done
until test -f typed; do sleep 0.1; done
echo 'PART 2'
ask
END

until_shown() { timeout 120 sh -c "until grep -qs '$1' out; do sleep 0.2; done"; }

learner() {
  until_shown 'A: you have'
  echo /next
  seq 200000
  head -c 2000000 /dev/zero | tr '\0' h
  touch typed
  until_shown 'B: you have'
  echo avons
  until_shown Statement
}

learner | "$PROGRAM" --plan plan sh quiz.sh > out
{ yes "$skip" | head -n 500; echo avons; } | cmp - received
test "$(grep -c 'after the section closed' out)" = 200000
grep -q '^  A .* 500$' out
