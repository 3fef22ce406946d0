# practice

`practice` puts time limits on an old question-and-answer program that has no clock of its own, so
that a language institute can give timed practice with it. It's a *wrapper* for Linux: it starts the
program, and passes lines between it and the learner. The learner is charged only while the program
is waiting for an answer. When the time is up, the wrapper tells the program to save, stops it, and
prints a statement of where the time went.

## Running a timed session
Build the wrapper with `stet build`, which writes `tmp/main`. It needs a *plan*, which says how to
talk to the program and how much time the learner has. This is the sample's, in example/plan.json:

```json
{
  "prompts": ["Answer? "],
  "save_command": "SAVE",
  "saved_message": "Saved.",
  "session_limit": "2m",
  "idle_limit": "45s",
  "warnings": ["30s", "10s"],
  "breaks": {"count": 1, "length": "5m"},
  "sections": [
    {"name": "Vocabulary", "heading": "PART 1: VOCABULARY", "limit": "1m",
     "move_on": {"line": "PASS", "at_most": 2}},
    {"name": "Grammar", "heading": "PART 2: GRAMMAR", "limit": "1m", "carry_cap": "20s",
     "move_on": {"line": "PASS", "at_most": 2}}
  ]
}
```

To take the sample's four French questions yourself, run this from the project's top folder. Any
arguments after the program's name are passed on to it.

```sh
tmp/main --plan example/plan.json example/quiz.sh
```

Answers may also come from a pipe. This one plays a learner who answers twice and then quits:

```sh
(sleep 4; echo chien; sleep 4; echo chat; sleep 4; echo /quit) |
  tmp/main --plan example/plan.json example/quiz.sh
```

The quiz saves its score in `quiz.saved`, and the output ends with this statement. Your times may
differ by a tenth of a second or so.

```text
Statement of time
  Thinking         0:09.9 of 2:00.0 allowed
  Program delays   0:02.0 (not charged)
  Breaks           0:00.0 (not charged), 0 of 1 taken
  Moving on        0:00.0 (not charged)
  Total            0:12.0
  Ended because    you quit
  Save command     sent, and the program confirmed it
  Program          stopped

  Section      Limit  Carried in    Used  Carried out  Unused  Skipped
  Vocabulary  1:00.0      0:00.0  0:06.9       0:20.0  0:33.0
  Grammar     1:00.0      0:20.0  0:02.9       0:00.0  1:17.0
```

The quiz took a second to mark each answer, and the learner wasn't charged for that. They finished
Vocabulary early, so Grammar got 20 seconds of its time, which is all that the plan lets it take.

## How a session works
- A **prompt** is the text that the program prints when it's waiting, such as `Answer? `. The plan
  lists the prompts. The time from a prompt to its answer is **thinking**, and the time that the
  program takes is a **delay**. Only thinking is charged.
- A **false prompt** is output that looks like a prompt, though the program is still working.
- An **allowance** is how much thinking the plan permits. There's one for the session. There may be
  one for each section, and an **idle** allowance, which starts again whenever a line is entered.
- A **section** is a part of the exercise, which the program begins by printing a **heading**. On
  the first visit to a section, unused time can be **carried** into it from the one before.
- An answer that's typed while the program is busy is **held**: the wrapper keeps it until the next
  prompt.
- When an allowance runs out, the session ends. But if the plan gives a section a `move_on` line,
  that section is **closed** instead. The wrapper then sends that line at each of the section's
  remaining prompts, to skip them. This is a **move**, and it isn't charged.

## For the learner
These lines are *requests*, which are meant for the wrapper. Any other line is an answer, and pasted
text acts as if it were typed.

| Request | What it does |
|-|-|
| `/time` | It shows how much time is left. |
| `/break` | It stops the clock, if the plan has a break left. |
| `/resume` | It ends a break early. An answer ends one too. |
| `/send` | It delivers the first held line, for when the program is at a prompt that the plan doesn't list. The line goes once the program has gone the plan's `save_wait` without printing or being sent anything, or at a listed prompt that comes first. The wait is free. |
| `/next` | It closes this section for good and moves on, if the section has `move_on`. It works only while the program is waiting for you and no line is held. It ends a break, and unused time is carried as usual. |
| `/quit` | It saves and stops. So do Ctrl-C, Ctrl-D, SIGTERM and closing the terminal. |

If the plan turns off `blank_answers`, a blank line gets only a notice. Like `/time`, it restarts
the idle allowance, and doesn't stop the clock or end a break.

When a section closes because its time is up, you have 3 seconds to stop typing before its questions
are skipped. An answer that you complete during a move isn't sent, and a line that's half typed when
the move ends is dropped. The statement gives the time in moves, and how often each closed section's
line was sent.

If the plan has `give_back`, and you run out of an open section that you've come back to, the time
that was carried out of it is given back and the section goes on. It comes off the section that
received it, as far as that one has time left. `/time` and the warnings don't count it until then.

## The plan
A plan is a JSON file. Times are written like `"90s"` or `"1h30m"`, and may be up to a year.

| Field | Meaning | Default |
|-|-|-|
| `prompts` | The output ends with one of these when the program is waiting. Put `\n` before one to tie it to the start of a line, or after one that ends its line. | required |
| `save_command` | This line makes the program save. | required |
| `saved_message` | The program prints this once it has saved. Give it if you can. It has to begin a line or come straight after a prompt, and the line may go on. With three dots in front, as in `"...done"`, it's found anywhere in a line. `\n` ties either end, as for a prompt. | none |
| `save_wait` | The program may take this long over each line, before `/send` forces another on it or once the session has ended. Whatever it started may also go on this long after it exits. | `"30s"` |
| `blank_answers` | If this is `false`, a line that's empty, or has only spaces and tabs, is never sent. | `true` |
| `session_limit` | This is the thinking time for the whole session. | required |
| `idle_limit` | The learner may think this long without entering any line. | no limit |
| `breaks` | This gives the `count` of approved breaks, and the `length` of each. | no breaks |
| `warnings` | A warning is given when an allowance has each of these times left. | `["1m", "10s"]` |
| `sections` | Each section has a `name`, a `limit`, and the `heading` line with which the program begins it. | no sections |
| a section's `carry_cap` | This is the most unused time that it may take over from the section before. | `"0s"` |
| a section's `move_on` | Its `line` makes the program skip a question or the whole section, and may be sent `at_most` times (1 or more) for that section in a session. If it's due once more than that, the session ends and the program is saved. The line may be empty. It can't have a line break, be the save command, or be blank if `blank_answers` is `false`. | none |
| `give_back` | If this is `true`, an open section that runs out gets back the time that was carried out of it. Nothing is given back if the session's or the idle allowance runs out at the same moment. | `false` |

Colors, xterm's window titles, and extra spaces and tabs are ignored in prompts, headings and the
saved message. Text begins a line if nothing is left in front of it: after the screen is cleared or
the line is erased, or once the cursor has gone back over what was there, as by backspacing.

## Saving and stopping
When the session ends, the wrapper sends any held answers and then the save command, each at a
prompt. If no listed prompt comes within `save_wait`, they all go at once, as a **backlog**.

The plan's `saved_message` *confirms* the save. If `save_wait` runs out without it while the program
rests at a listed prompt, the save command is sent once more. The program then has all of
`save_wait` again, and the statement says `sent twice`. If the plan has no `saved_message`, the
program always gets all of `save_wait`, and a prompt after the save command *acknowledges* the save.

When the program exits by itself, whatever it started has up to `save_wait` to finish, at no cost to
the learner. Anything that's still running then gets SIGTERM, and SIGKILL two seconds later. To keep
Linux from hanging up on those, the wrapper runs the program under a second copy of itself.

The exit code is 0 if the program finished or saved, 1 if it failed or didn't acknowledge the save,
2 if the session couldn't start, and 3 if the statement couldn't be written. After a signal, the
wrapper saves, prints the statement and then ends by that signal.

## Limits for the institute to know
The wrapper knows the program only by the text that it prints.
- **False prompts.** Choose prompts that the program prints only when it's waiting. If it goes on
  printing after one, that time is refunded, unless an answer or a deadline came first. So a false
  prompt can cost the learner time, and even end the session. So can `/send`, if the program works
  in silence for longer than `save_wait`. Without a `saved_message`, a false prompt can also pass
  for an acknowledged save. Under any plan, one at which a line is sent can cut the save short.
  Choose a message that only a successful save command prints.
- **Pauses.** If time ends at a prompt such as `Press Enter: `, the program takes the save command
  for Enter, and only saves at the second one. That doesn't help without a `saved_message`, or at
  two pauses in a row.
- **Backlogs.** A backlog goes all at once. The program has `save_wait` from each listed prompt to
  the next, however briefly those stand. One that throws away input which it read ahead, as
  `head -n1` does, loses those answers, and may still confirm the second save command.
- **Moving on.** A move lasts until a prompt comes in a section that isn't closed, and no delay ends
  it. So every prompt on the way has to be in the plan. At one that isn't, the learner can only
  quit. Every section on the way has to be in the plan too, or its questions count as the closed
  one's and are skipped. A false prompt during a move can also get the next section's first question
  skipped.
- **Headings printed elsewhere.** A heading begins its section wherever it's printed as a whole
  line. A menu that lists the headings begins the last one, which then never gets carried time. If
  the program echoes answers, a learner can type a heading to get that section's time.
- **Going back.** Time that's carried on leaves the section that it came from. If learners return to
  a section that has none left, its time runs out at once. So where they can go back, set
  `give_back` to `true`. A section gives back no more than it has left, which may be less than it
  received if the learner used it up, or if its own time was carried further on. A closed section
  never opens again.
- **Blank lines.** Set `blank_answers` to `false` if the program skips a blank line without
  prompting again, as `scanf` does. Otherwise Enter alone stops the clock, and the real answer is
  held until `/send`. Leave it on if the program ever asks for Enter alone.
- **Long answers.** At a terminal, Linux cuts an answer at 4,095 bytes, without a warning. A pipe
  has no limit.
- **Many held lines.** With 1,000 lines held, the end of the input isn't noticed.
- **Text that isn't matched.** A no-break space isn't ignored as spacing, nor is a window title in
  the form that tmux uses. An accented prompt that's printed in Latin-1 isn't matched.
- **Very short prompts.** One such as `": "` can let an error pass for the saved message, as in
  `Error: Saved work could not be written`.
- **The last section.** `move_on` in the last section can take the program to its end unsaved, as it
  does in the sample.
- **Keys and signals.** Ctrl-Z drops a half-typed line, and suspends a script that started the
  wrapper. SIGUSR1 ends the session unsaved, as SIGKILL does.
- **The clock.** Ctrl-S before a prompt gives free time, as does output after a real prompt. On a
  slow line, the clock can start before the prompt shows.
- **Cleared screens.** A prompt whose line clears the screen wipes the reply to `/time`.
- **Programs that don't suit the wrapper** are those that take single keys, wait for a carriage
  return, lay out the whole screen, ask where the cursor is or read passwords.

## What's proved
`stet prove` shows that the session's rules keep these promises, in any order of events.

- **Only thinking is charged.** Delays, breaks and moves cost the learner nothing, and an approved
  break can be had in full. Every moment of a session, up to 30 years, is counted exactly once.
- **The limits are kept.** No allowance is overdrawn, and a session ends for lack of time only when
  an allowance is used up.
- **Time is neither made nor lost between sections.** It's carried once, within the cap, and out of
  unused time. It's given back only to the section that it came from, when that one runs out.
- **Answers come first.** Each one that's taken in is sent once, in order, and before the save
  command, unless the program ends first.
- **Only closed sections are skipped,** and no more often than the plan allows.
- **The program gets its time to save.** The save command goes at most twice, and no other line
  follows it. The wrapper stops the program only after that command, once the save is confirmed or
  `save_wait` has passed. What a program leaves running when it exits gets `save_wait` too.

The proofs leave two gaps:
- **They go by the prompts and headings that were recognized.** If a heading is missed, its
  questions count as the last section's, so they use that one's time or are skipped with it. If a
  line is sent at a false prompt, the wrapper runs one prompt ahead for as long as more lines are
  waiting, and the save command may go a prompt early.
- **"Sent" means queued for the program, which may not have read it yet.** That a program which
  works through a backlog gets as far as the save is only tested. Only a `saved_message` shows that
  it saved.

## What's only tested
Everything that feeds those rules or acts on them is only tested. That includes reading the plan and
the learner's lines, recognizing prompts, headings and the saved message, noticing that a prompt was
false, and telling which save a message is for. It also includes waking on time, writing to the
program, handling signals and processes, and the notices, the statement and the exit code. That an
index or a time stays in range is checked at run time.

`stet test` runs each module's tests, and the whole sessions in src/main.tests and src/scenes/,
which take place in simulated time. Some of those are drawn at random, and compared with the plain
model in src/model.tests. `stet test --scripts` also runs the Python scripts in test/, which try the
built wrapper with real terminals, signals and processes, and with large inputs.

## The code
| To change | Read, in src/ |
|-|-|
| The command line and the plan | main.stet and plan.stet |
| The rules of a session | session.stet, and then prompts.stet, outbox.stet and requests.stet |
| Allowances | accounts.stet, sections.stet, breaks.stet and warnings.stet |
| Saving | saving.stet and lag.stet |
| The loop that runs the rules | relay.stet |
| How the program is run | program.stet and leader.stet |
| How its output is read | watcher.stet, visible.stet and cursor.stet |
| What the learner sees | wording.stet, screen.stet, paste.stet and display.stet |

[NOTES.md](NOTES.md) has the rules that must always hold, and the finer ones that aren't given here.
