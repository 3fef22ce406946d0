#!/bin/sh
# A stand-in for the institute's old program. It has no clock, takes a second to mark each answer,
# skips a question when it's sent PASS, and writes its score to quiz.saved when it's sent SAVE.
score=0

ask() {
  while true; do
    printf '%s\nAnswer? ' "$1"
    read -r answer || exit 1
    [ "$answer" = SAVE ] || break
    echo "score $score" > quiz.saved
    echo "Saved."
  done

  if [ "$answer" = PASS ]; then
    echo "Skipped."
    return
  fi

  sleep 1
  if [ "$answer" = "$2" ]; then
    score=$((score + 1))
    echo "Right."
  else
    echo "No, it's '$2'."
  fi
}

echo "PART 1: VOCABULARY"
ask "What is 'dog' in French?" chien
ask "What is 'cat' in French?" chat
echo "PART 2: GRAMMAR"
ask "Nous ... (avoir)" avons
ask "Ils ... (aller)" vont
echo "You scored $score of 4."
