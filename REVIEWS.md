# Reviews

Bugs 1 and 2 of each review below have since been fixed. The others are open.

## 2027-01-07, at fe4d65e
I ran the built program through pipes, pseudo-terminals and tmux, and found five bugs.

These went as they should: the ticket's timed cases 5 to 8; giving back from two sections, one of
them closed, with a break and an idle limit; repeated signals during a save; a readline program;
CRLF input; odd arguments; closed or full input and output; the wrapper inside itself; and plans
that are cut short, linked, piped or out of range.

Unless a case says otherwise, the program is run by `bash`, and the plan is this one:

    {"prompts": ["Answer? "], "save_command": "SAVE", "saved_message": "Saved.",
     "session_limit": "1m", "save_wait": "3s"}

### Bugs, worst first
**1. A heading on a freshly cleared screen is missed, and an open section's questions are skipped.**
Add sections A (`PART 1`, 2 s) and B (`PART 2`, 1 minute), with a `move_on` for A of
`{"line": "PASS", "at_most": 5}`. Run this at a terminal, and type nothing:

    ask() { printf '%s\nAnswer? ' "$1"; read -r line; echo "$1=$line" >> got; }
    echo 'PART 1'; ask a1
    printf 'Loading...'; sleep 1; clear
    echo 'PART 2'; ask b1; ask b2

- Right: one `PASS`, and then B begins. The screen shows `PART 2` alone on its top line. README.md
  says that text written over a line starts one, and rule 7 forbids skipping in an open section.
- Seen: `got` has `a1=PASS`, `b1=PASS` and `b2=PASS`. The statement gives A 3 skips and shows that B
  never began. There's no warning, and the exit code is 0.
- A heading is also missed after `printf 'Loading...\e[2K\e[G'` or `printf '|\b'`, though not after
  `\r`. Without `move_on`, B's thinking is then charged to A, and A's limit ends the session.
- After `\e[2K\e[G`, a good save is `NOT CONFIRMED` (exit code 1), and a prompt of `"\n> "` never
  starts the clock.

**2. A program that takes 1 s a line is stopped before it saves, and every answer is lost.**
Pipe `printf 'Ann\n1\n2\n3\n4\n5\n6\n'` in, with this program, whose first prompt isn't in the plan:

    printf 'Your name? '; read -r name
    while printf 'Answer? '; read -r line; do
      if [ "$line" = SAVE ]; then echo $all > saved; echo Saved.; continue; fi
      all="$all $line"; echo Marking...; sleep 1; echo Right.
    done

- Right: `saved` has all six answers. README.md gives the program `save_wait` "over each line", and
  it prompts every second. The same program without `echo Marking...` does save. NOTES.md only makes
  an exception for lines that take under 20 ms.
- Seen: all the lines go at once after 3 s, and the program is stopped 3 s later, at its third
  answer. There's no `saved`. The statement says `sent, but NOT CONFIRMED`, and the exit code is 1.
  It's the same with the default `save_wait` and 40 answers.

**3. Ctrl-Z drops the first part of an answer.** At a prompt on a terminal, type `chi`, Ctrl-Z, `en`
and Enter.
- Right: the program gets `chien`, since NOTES.md says that Ctrl-Z does nothing.
- Seen: it gets `en`. The screen still shows `chi^Zen`, and there's no notice.

**4. With 1,000 piped lines, the end of the input doesn't end the session.** Pipe `seq 1000` in,
with a program that begins `printf 'Your name? '; read -r name`, and then answers at once.
- Right: NOTES.md says that the end of the input ends the session at once, even if lines are held.
  With 999 lines it does, and the program has saved after 6 s.
- Seen: nothing happened for a minute, until I sent SIGTERM.

**5. `/time` shows nothing if the program clears the screen on its prompt's line.** At a terminal,
type `/time` to `while clear; printf 'dog: Answer? '; read -r line; do echo Saved.; done`.
- Right: the learner sees what's left.
- Seen: the notice is wiped as soon as it's written, and tmux shows only `dog: Answer?`.

### For the owner to decide
Each of these could hurt a user, and I saw each one. Most are named in README.md or NOTES.md.

Going back:
- **Should `give_back` follow time that was carried further on?** A (4 s) carried 3 s to B. The
  learner spent 4 s of B's own 20, and 19 went on to C. Back in A, nothing was given back and the
  session ended, with 38 s unused in C. A section that closed because it ran out gives nothing
  either. The ticket says to take the time even from one that's closed or has been left. This is the
  open question in NOTES.md.
- **May a closed section take answers that were typed ahead?** After `/next` in A, the learner
  entered the program's line for going back, and an answer straight after it. The answer was
  delivered in A, free, although `/next` closes a section "for good".
- Without `give_back`, a return to a section that carried all its time on ends the session.
- `[A: 10:00 given back from B.]` was the last notice in a session with under 4 s left. Other
  entries say "until the session ends". Here only a warning would, and that plan had none to give.

Saving:
- With `"prompts": [": "]` and a `saved_message` of `Saved`, the line `Error: Saved work could not
  be written` confirms the save, with exit code 0, since the message follows "a prompt".
- Without a `saved_message`, the exit code is 0 for a program that prints `Disk full` and prompts,
  or prompts and then crashes. One that saves after a quick backlog gets 1.
- At a prompt that the plan doesn't list, the save command is taken for the answer, and the program
  is stopped unsaved. During a move, quitting is the only way out of such a prompt.
- A program that asks `Overwrite (y/n)?` is stopped unsaved, and the learner can't answer it.
- SIGKILL to the wrapper ends the program unsaved. So does SIGUSR1, which NOTES.md doesn't name.

Charging and skipping:
- A false prompt, or `/send` on a program that's silent for longer than `save_wait`, can use up the
  learner's time and end the session, though the spec says that delays never reduce it. In a plan
  without `move_on`, a heading that comes straight after the forced line's prompt is missed too.
- A false prompt during a move, or a section that the plan leaves out, gets questions skipped there.
- A menu of headings costs the last section its carried time. If the program echoes, a learner can
  type a heading to get that section's time.
- The clock stops if anything is printed after a real prompt, such as `[clip finished]` from a
  player in the background, or on Enter alone to a program that skips blank lines. It never starts
  at a Latin-1 `Réponse? `, which the plan's `"Réponse? "` doesn't match.
- After `/send`, `/next` can seem to do nothing for up to `save_wait`.
- At a terminal, a 5,000-byte answer is cut to 4,095, without a warning.

## 2027-01-07, second review, at 9840c87
The code is the same as above, so I left those cases alone. I tried what lies between the wrapper
and Linux: the program's own children, both terminals, job control and slow screens. I found seven
more bugs, and didn't check README.md's list of what's proved.

These went as they should: the terminal's modes after a session; the program's environment and
signals; its two seconds after SIGTERM; Ctrl-Z and Ctrl-\ straight from a shell; a terminal with no
size; a program that uses /dev/tty or stops itself; endless output; a 50 MB answer; 5,000
sections; a Latin-1 argument; and plans with a byte order mark, a repeated field or odd times.

The plan is the one above, and the program is run by `bash` 5.2.

### Bugs, worst first
**1. Work that's still being written when the program exits is lost, and reported as saved.** Pipe
`printf 'chien\nchat\n'` in, or type those and `/quit`, with this program:

    exec 3> >(sort > results)
    while printf 'Answer? '; read -r line; do
      if [ "$line" = SAVE ]; then echo Saved.; exit; fi
      echo "$line" >&3
    done

- Right: `results` has both answers, as it does when the program is run from a shell. NOTES.md gives
  whatever the program started two seconds, even when it's stopped.
- Seen: `results` is empty, in 20 runs of 20. The statement says `sent, and the program confirmed
  it`, and the exit code is 0.
- A program that finishes by itself loses its work too. So does a `nohup` job that needs 0.3 s to
  hand in the answers. A job that traps SIGTERM gets none before it's killed.

**2. Pasting a line into a readline program stops the clock and loses the next answer.** Set
`session_limit` to 5 s, and run this in tmux. Enter `un`, paste `deux` with its line break
(`paste-buffer -p`), wait 8 s, and enter `trois` and `/quit`.

    while read -erp 'Answer? ' line; do
      if [ "$line" = SAVE ]; then echo $all > saved; echo Saved.; else all="$all $line"; fi
    done

- Right: the clock runs while the program waits for the learner, and every answer that's taken
  is saved (rule 2). Without the wrapper, the program takes that paste, an Enter and `trois` well.
- Seen: the screen shows `^[[200~deux` and `^[[201~`, no prompt comes, and the 8 s are free. `trois`
  is "kept for the next prompt", but `saved` has only `un deux`. The exit code is 0.
- If `/quit` comes straight after the paste, it's held as an answer. If Ctrl-C does, nothing is
  saved, and the statement says `NOT CONFIRMED`.

**3. Lines that are sent all at once are lost on a program that reads a line at a time.** Enter `un`,
`deux` and `/quit` within a second after this one says `Listen...`:

    echo 'Listen...'; sleep 4
    while printf 'Answer? '; line=$(head -n1); do
      if [ "$line" = SAVE ]; then echo $all > saved; echo Saved.; else all="$all $line"; fi
    done

- Right: `saved` has `un deux`. It does if the lines and `SAVE` are typed ahead at a plain terminal,
  and under the wrapper if the program uses `read`. It has time enough to save.
- Seen: the program gets `un`, and waits at its second prompt until it's stopped. `deux` and `SAVE`
  never reach it. There's no `saved`, and the exit code is 1.

**4. Under a start script, Ctrl-Z puts off the save, and a late answer is accepted.** Set
`session_limit` to 3 s. Put the wrapper's command and then `echo bye` in start.sh, and run
`sh start.sh` from a shell. At the prompt, type Ctrl-Z, and enter `jobs`. After 8 s, enter
`sleep 2; fg`, and then `chien`.
- Right: the program is saved after 3 s, without `chien`. NOTES.md says that Ctrl-Z does nothing.
- Seen: the learner gets their shell, and nothing is saved until `fg`. The program then gets `chien`,
  7 s late. The statement shows 0:03.0 of thinking, and calls the other 8 s the program's delays.

**5. On a slow screen, the time runs out before the prompt appears.** Set `session_limit` to 3 s.
The program prints 50 lines of 79 characters and prompts, on a pseudo-terminal that's read at 960
bytes a second, as a 9600-baud line would be.
- Right: NOTES.md says that a prompt counts once it has reached the screen.
- Seen: the prompt appears after 4.4 s. By then the session is over, with 0:03.0 of thinking.

**6. A no-break space, as French puts before `:` and `?`, hides a heading or a prompt.** Add a
section A (`PARTIE 1 : MOTS`, 2 s), written with plain spaces. The program runs
`printf 'PARTIE 1\xc2\xa0: MOTS\n'`, and prompts.
- Right: A begins. The screen shows the plan's heading, and README.md says that spacing is ignored.
- Seen: A never begins, so its limit doesn't apply, and there's no warning. It's the same for a
  heading that's indented with a full-width space (U+3000).
- With a no-break space in the program's `Réponse ? ` and a plain one in the plan's, the clock never
  starts, and a good save is `NOT CONFIRMED`.

**7. A window title in the form that screen and tmux use hides a heading.** Add a section A
(`PART 1`, 2 s). In tmux, the program runs `printf '\ekQuiz\e\\'; echo 'PART 1'`, and prompts.
- Right: A begins. The screen shows just `PART 1`, and README.md says that titles are ignored.
- Seen: A never begins, so its limit doesn't apply, and there's no warning.

### For the owner to decide
I saw each of these.
- **Should the last section save when it runs out?** With the sample, let Grammar run out. `PASS`
  takes the program to its end, the save command is `not sent`, there's no quiz.saved, and the exit
  code is 0. The spec says that the save command is sent when time ends.
- **What if time ends at a listed prompt that doesn't take the save command?** At `Press Enter to go
  on: `, `SAVE` is taken for Enter. The program then waits at `Answer? ` until it's stopped unsaved.
  Without a `saved_message`, the exit code is 0.
- **Ctrl-S gives unlimited time.** Pressed between a question and its prompt, it leaves the question
  on the screen. I took 8 s under session and idle limits of 2 s, and was charged 0.2 s.
- A learner's own `SAVE` confirms the wrapper's, if held lines go all at once. With the marking loop
  of the first review's bug 2, after `sleep 4`, the lines `1`, `SAVE` and `2` to `5` left only `1`
  saved. That makes that bug silent: the save is `confirmed`, and the exit code is 0.
- README.md doesn't say that these programs can't be used:
  - One that takes a single key (`read -n1`) gets a blank answer to every second question.
  - One that waits for a carriage return never gets a whole line, and is stopped unsaved.
  - A curses program's heading is missed, and a prompt that it needn't redraw starts no clock.
  - One that asks where the cursor is (`\e[6n`) gets the reply as part of the first answer.
- A password that the program reads without echo is shown on the screen.
- A break that's taken while the program is busy is used up by that delay. Mine was over before the
  prompt came.
- The program isn't told when the window changes size. One that hides the cursor or uses the
  alternate screen leaves the learner's shell that way when it's stopped.
- If the program ends while Ctrl-S holds the screen, its last lines come out as a staircase (9 runs
  of 10).
