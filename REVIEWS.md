# Reviews

## 2027-01-07, at fe4d65e
I ran the built program through pipes, pseudo-terminals and tmux, and found five bugs.

These went as they should: the ticket's timed cases 5 to 8; giving back from two sections, one of
them closed, with a break and an idle limit; repeated signals during a save; a readline program;
CRLF input; odd arguments; closed or full input and output; the wrapper inside itself; and plans
that are cut short, linked, piped or out of range.

Unless a case says otherwise, the program is run by `bash`, and the plan is this one:

    {"prompts": ["Answer? "], "save_command": "SAVE", "saved_message": "Saved.",
     "session_limit": "1m", "save_wait": "3s"}

### Bugs, worst first
**1. A heading on a freshly cleared screen is missed, and an open section's questions are skipped.**
Add sections A (`PART 1`, 2 s) and B (`PART 2`, 1 minute), with a `move_on` for A of
`{"line": "PASS", "at_most": 5}`. Run this at a terminal, and type nothing:

    ask() { printf '%s\nAnswer? ' "$1"; read -r line; echo "$1=$line" >> got; }
    echo 'PART 1'; ask a1
    printf 'Loading...'; sleep 1; clear
    echo 'PART 2'; ask b1; ask b2

- Right: one `PASS`, and then B begins. The screen shows `PART 2` alone on its top line. README.md
  says that text written over a line starts one, and rule 7 forbids skipping in an open section.
- Seen: `got` has `a1=PASS`, `b1=PASS` and `b2=PASS`. The statement gives A 3 skips and shows that B
  never began. There's no warning, and the exit code is 0.
- A heading is also missed after `printf 'Loading...\e[2K\e[G'` or `printf '|\b'`, though not after
  `\r`. Without `move_on`, B's thinking is then charged to A, and A's limit ends the session.
- After `\e[2K\e[G`, a good save is `NOT CONFIRMED` (exit code 1), and a prompt of `"\n> "` never
  starts the clock.

**2. A program that takes 1 s a line is stopped before it saves, and every answer is lost.**
Pipe `printf 'Ann\n1\n2\n3\n4\n5\n6\n'` in, with this program, whose first prompt isn't in the plan:

    printf 'Your name? '; read -r name
    while printf 'Answer? '; read -r line; do
      if [ "$line" = SAVE ]; then echo $all > saved; echo Saved.; continue; fi
      all="$all $line"; echo Marking...; sleep 1; echo Right.
    done

- Right: `saved` has all six answers. README.md gives the program `save_wait` "over each line", and
  it prompts every second. The same program without `echo Marking...` does save. NOTES.md only makes
  an exception for lines that take under 20 ms.
- Seen: all the lines go at once after 3 s, and the program is stopped 3 s later, at its third
  answer. There's no `saved`. The statement says `sent, but NOT CONFIRMED`, and the exit code is 1.
  It's the same with the default `save_wait` and 40 answers.

**3. Ctrl-Z drops the first part of an answer.** At a prompt on a terminal, type `chi`, Ctrl-Z, `en`
and Enter.
- Right: the program gets `chien`, since NOTES.md says that Ctrl-Z does nothing.
- Seen: it gets `en`. The screen still shows `chi^Zen`, and there's no notice.

**4. With 1,000 piped lines, the end of the input doesn't end the session.** Pipe `seq 1000` in,
with a program that begins `printf 'Your name? '; read -r name`, and then answers at once.
- Right: NOTES.md says that the end of the input ends the session at once, even if lines are held.
  With 999 lines it does, and the program has saved after 6 s.
- Seen: nothing happened for a minute, until I sent SIGTERM.

**5. `/time` shows nothing if the program clears the screen on its prompt's line.** At a terminal,
type `/time` to `while clear; printf 'dog: Answer? '; read -r line; do echo Saved.; done`.
- Right: the learner sees what's left.
- Seen: the notice is wiped as soon as it's written, and tmux shows only `dog: Answer?`.

### For the owner to decide
Each of these could hurt a user, and I saw each one. Most are named in README.md or NOTES.md.

Going back:
- **Should `give_back` follow time that was carried further on?** A (4 s) carried 3 s to B. The
  learner spent 4 s of B's own 20, and 19 went on to C. Back in A, nothing was given back and the
  session ended, with 38 s unused in C. A section that closed because it ran out gives nothing
  either. The ticket says to take the time even from one that's closed or has been left. This is the
  open question in NOTES.md.
- **May a closed section take answers that were typed ahead?** After `/next` in A, the learner
  entered the program's line for going back, and an answer straight after it. The answer was
  delivered in A, free, although `/next` closes a section "for good".
- Without `give_back`, a return to a section that carried all its time on ends the session.
- `[A: 10:00 given back from B.]` was the last notice in a session with under 4 s left. Other
  entries say "until the session ends". Here only a warning would, and that plan had none to give.

Saving:
- With `"prompts": [": "]` and a `saved_message` of `Saved`, the line `Error: Saved work could not
  be written` confirms the save, with exit code 0, since the message follows "a prompt".
- Without a `saved_message`, the exit code is 0 for a program that prints `Disk full` and prompts,
  or prompts and then crashes. One that saves after a quick backlog gets 1.
- At a prompt that the plan doesn't list, the save command is taken for the answer, and the program
  is stopped unsaved. During a move, quitting is the only way out of such a prompt.
- A program that asks `Overwrite (y/n)?` is stopped unsaved, and the learner can't answer it.
- SIGKILL to the wrapper ends the program unsaved. So does SIGUSR1, which NOTES.md doesn't name.

Charging and skipping:
- A false prompt, or `/send` on a program that's silent for longer than `save_wait`, can use up the
  learner's time and end the session, though the spec says that delays never reduce it. In a plan
  without `move_on`, a heading that comes straight after the forced line's prompt is missed too.
- A false prompt during a move, or a section that the plan leaves out, gets questions skipped there.
- A menu of headings costs the last section its carried time. If the program echoes, a learner can
  type a heading to get that section's time.
- The clock stops if anything is printed after a real prompt, such as `[clip finished]` from a
  player in the background, or on Enter alone to a program that skips blank lines. It never starts
  at a Latin-1 `Réponse? `, which the plan's `"Réponse? "` doesn't match.
- After `/send`, `/next` can seem to do nothing for up to `save_wait`.
- At a terminal, a 5,000-byte answer is cut to 4,095, without a warning.
