# practice

Runs an old question-and-answer program under session, section, idle and break allowances, on Linux.
The learner is charged only while the program is waiting at a prompt. When time ends, the program is
sent its save command and then stopped, and a statement of the time is printed. If the plan says
how, a learner who runs out of one section is moved on to the next.

Build it with `stet build`, and try it on the sample exercise, which saves to `quiz.saved`:

    tmp/main --plan example/plan.json example/quiz.sh

Arguments after the program's name are passed to it. Answers may also come from a pipe:

    printf 'chien\nchat\n' | tmp/main --plan example/plan.json example/quiz.sh

## For the learner
| Type | To |
|-|-|
| `/time` | see what's left |
| `/break` | stop the clock, if the plan has a break left |
| `/resume` | end a break early. An answer ends it too |
| `/send` | deliver the first held line at a prompt that the plan doesn't list. It goes once the program has gone `save_wait` without printing or being sent anything, or at a prompt that comes first. The wait is free |
| `/next` | close this section for good and move on, if it has `move_on`. It works only at an open prompt, with no line held. It ends a break, and unused time is carried as usual |
| `/quit` | save and stop. So do Ctrl-C, Ctrl-D, SIGTERM and closing the terminal |

Any other line is an answer. One that's typed while the program is busy is held for its next prompt.
If the plan turns off `blank_answers`, a blank line gets only a notice. Like `/time`, it restarts
the idle allowance, and doesn't stop the clock or end a break. Pasted text acts as if it were typed.

When the time of a section with `move_on` is up, it's closed, and after 3 seconds its remaining
questions are skipped. The move is free. An answer that's completed during it isn't sent, and a line
that's half typed when it ends is dropped. The statement gives the time in moves, and how often each
closed section's line was sent.

If the plan has `give_back`, and you run out of an open section that you've come back to, the time
that was carried out of it is given back and the section goes on. It comes off the section that
received it, as far as that one has time left. `/time` and the warnings don't count it until then.

## The plan
It's a JSON file like [example/plan.json](example/plan.json). Times are written as `"90s"` or
`"1h30m"`, up to a year.

| Field | Meaning | Default |
|-|-|-|
| `prompts` | what the output ends with when the program is waiting. Put `\n` before one to tie it to the start of a line, or after one that ends its line | required |
| `save_command` | the line that makes the program save | required |
| `saved_message` | what the program prints once it has saved. Give it if you can. It has to begin a line or come straight after a prompt, and the line may go on. With three dots in front, as in `"...done"`, it's found anywhere in a line. `\n` ties either end, as for a prompt | the program has all of `save_wait` after the save command, and a prompt counts as saved |
| `save_wait` | how long the program may take over each line, before `/send` forces another on it or once the session has ended. It's also how long whatever it started may go on after it exits | `"30s"` |
| `blank_answers` | whether a line that's empty, or only spaces and tabs, is an answer. If it's `false`, such a line is never sent | `true` |
| `session_limit` | thinking time for the whole session | required |
| `idle_limit` | thinking time without entering any line | no limit |
| `breaks` | the `count` of approved breaks, and the `length` of each | no breaks |
| `warnings` | how much is left of an allowance when a warning is given | `["1m", "10s"]` |
| `sections` | each has a `name`, a `limit`, and the `heading` line with which the program begins it. `carry_cap` is the most unused time that it may take over from the section before | no sections, and a cap of `"0s"` |
| `give_back` | whether an open section that runs out gets back the time that was carried out of it. Nothing is given back if the session's or the idle allowance runs out at the same moment | `false` |
| a section's `move_on` | the `line` that makes the program skip a question or the whole section, and how often it may be sent for that section in a session (`at_most`, 1 or more). The line may be empty. It can't have a line break, be the save command, or be blank if `blank_answers` is `false`. If it's due once more than `at_most` allows, the session ends and the program is saved | the session ends when the section's time does |

Colors, window titles and spacing are ignored in prompts, headings and the saved message. Text
begins a line if nothing is left in front of it: after the screen is cleared or the line is erased,
or once the cursor has gone back over what was there, as by backspacing.

If the plan has a `saved_message`, and `save_wait` runs out without it while the program rests at a
listed prompt, the save command is sent once more. The program then has all of `save_wait` again,
and the statement says `sent twice`.

When the program exits by itself, whatever it started has up to `save_wait` to finish, at no cost to
the learner. Anything that's still running then gets SIGTERM, and SIGKILL two seconds later. To keep
Linux from hanging up on those, the wrapper runs the program under a second copy of itself.

The exit code is 0 if the program finished or saved, 1 if it failed or didn't acknowledge the save,
2 if the session couldn't start, and 3 if the statement couldn't be written. After a signal, the
wrapper saves, prints the statement and then ends by that signal.

## Limits for the institute to know
The wrapper knows the program only by the text that it prints.
- **False prompts.** Choose prompts that the program prints only when it's waiting. If it goes on
  printing after one, that time is refunded, unless an answer or a deadline came first. So a false
  prompt can cost the learner time, and even end the session. So can `/send`, if the program works
  in silence for longer than `save_wait`. Without a `saved_message`, a false prompt can also pass
  for an acknowledged save. Under any plan, one at which a line is sent can cut the save short.
  Choose a message that only a successful save command prints.
- **Pauses.** If time ends at a prompt such as `Press Enter: `, the program takes the save command
  for Enter, and only saves at the second one. That doesn't help without a `saved_message`, or at
  two pauses in a row.
- **Backlogs.** If the session ends while lines are held and no listed prompt comes, they all go at
  once. The program has `save_wait` from each listed prompt to the next, however briefly those
  stand. One that throws away input which it read ahead, as `head -n1` does, loses those answers,
  and may still confirm the second save command.
- **Moving on.** A move lasts until a prompt comes in a section that isn't closed, and no delay ends
  it. So every prompt on the way has to be in the plan. At one that isn't, the learner can only
  quit. Every section on the way has to be in the plan too, or its questions count as the closed
  one's and are skipped. A false prompt during a move can also get the next section's first question
  skipped.
- **Headings printed elsewhere.** A heading begins its section wherever it's printed as a whole
  line. A menu that lists the headings begins the last one, which then never gets carried time. If
  the program echoes answers, a learner can type a heading to get that section's time.
- **Going back.** Time that's carried on leaves the section that it came from. If learners return to
  a section that has none left, its time runs out at once. So where they can go back, set
  `give_back` to `true`. A section gives back no more than it has left, which may be less than it
  received if the learner used it up, or if its own time was carried further on. A closed section
  never opens again.
- **Blank lines.** Set `blank_answers` to `false` if the program skips a blank line without
  prompting again, as `scanf` does. Otherwise Enter alone stops the clock, and the real answer is
  held until `/send`. Leave it on if the program ever asks for Enter alone.
- **Long answers.** At a terminal, Linux cuts an answer at 4,095 bytes, without a warning. A pipe
  has no limit.
- **Many held lines.** With 1,000 lines held, the end of the input isn't noticed.
- **Text that isn't matched.** A no-break space isn't ignored as spacing, nor is a window title in
  the form that tmux uses. An accented prompt that's printed in Latin-1 isn't matched.
- **Very short prompts.** One such as `": "` can let an error pass for the saved message, as in
  `Error: Saved work could not be written`.
- **The last section.** `move_on` in the last section can take the program to its end unsaved, as it
  does in the sample.
- **Keys and signals.** Ctrl-Z drops a half-typed line, and suspends a script that started the
  wrapper. SIGUSR1 ends the session unsaved, as SIGKILL does.
- **The clock.** Ctrl-S before a prompt gives free time, as does output after a real prompt. On a
  slow line, the clock can start before the prompt shows.
- **Cleared screens.** A prompt whose line clears the screen wipes the reply to `/time`.
- **Programs that don't suit the wrapper** are those that take single keys, wait for a carriage
  return, lay out the whole screen, ask where the cursor is or read passwords.

## What's proved
These hold for the session's rules, in any order of events.

Time:
- The learner starts with the plan's allowances, and is charged only while a prompt is open, no
  answer is waiting for it and no break or move is running. Nothing else reduces an allowance,
  except that time which is carried on or given back leaves the section that had it.
- No allowance is overdrawn. When the deadlines are checked, the session ends if an allowance is
  used up, and names one that is. But a section that's given time back goes on, and one with
  `move_on` is closed instead. The only other thing that ends a session then is a `move_on` line
  that's due again after `at_most` times.
- Every line restarts the idle allowance, whether it's an answer or a request. Time that's refunded
  after a false prompt no longer counts as idle. That the time is refunded is only tested.
- An approved break can be had in full, and no more breaks are taken than the plan approves.
- Every moment goes into exactly one account. The sections' used times add up to the thinking time,
  less what came before the first section.

Sections:
- A section gets carried time only on its first visit. It gets as much of the last section's own
  unused time as its cap admits. That section gives up the same amount, and no other changes.
- Under `give_back`, time is given back only to the open section that the learner is in, and only
  when it's used up and there's session and idle time left. That's done on a return to it, or when
  the deadlines are checked. Each section that got time from it returns that time, or all that it
  has left if that's less. A section's Carried out is always the sum of what others hold from it.
- Giving back changes no used time, and neither the session's nor the idle allowance.
- A section is closed only when its time is used up, or by `/next` at an open prompt with no line
  held, and it stays closed. Its `move_on` line is sent only at a prompt in it, once it's closed,
  after all earlier answers, and no more than `at_most` times.
- During a move, no new answer is accepted, and only the learner's own lines touch the idle
  allowance. Answers that were already held are still sent.

Answers and saving:
- Until the session ends, and outside a move, each line is accepted unchanged as an answer, unless
  it's a request or a blank line that the plan turns off. Those don't answer an open prompt.
- Answers are sent once each, in order. The save command is sent only after all of them, and no
  other line is sent after it. If the program ends first, the rest aren't sent.
- The save command goes at most twice. The second goes just when `save_wait` has run out without the
  plan's `saved_message`, while the program rests at a prompt. The wait then starts again.
- Until the session ends, a line goes without a prompt only after `/send`, one for each, and only
  once the program has gone `save_wait` without printing or being sent anything.
- The program is stopped only after the save command is sent. Then either `save_wait` has to pass,
  or the program has to confirm the save and prompt again after every line that it was sent.
- A save command gives the program time to catch up, which is `save_wait` for each line that it may
  not have come to. While that lasts and it's still behind, even a brief prompt restarts the wait.

The loop that runs those rules:
- It sends the program just the lines that the rules allow, and stops it only when they allow that.
- If the program ends by itself, what it left running isn't stopped until `save_wait` has passed.
- Once the session has ended, it never makes the program wait for a slow screen.
- The accounts grow by exactly the time between its readings of the clock, for the first 30 years.
- It looks for waiting answers before it acts on a deadline. What it finds is only tested.

The proofs leave two gaps:
- **They go by the prompts and headings that were recognized.** If a heading is missed, its
  questions count as the last section's, so they use that one's time or are skipped with it. If a
  line is sent at a false prompt, the wrapper runs one prompt ahead for as long as more lines are
  waiting, and the save command may go a prompt early.
- **"Sent" means queued for the program, which may not have read it yet.** That a program which
  works through a backlog gets as far as the save is only tested. Only a `saved_message` shows that
  it saved.

## What's only tested
Everything that feeds those rules or acts on them: recognizing prompts, headings, requests, blank
lines and the saved message, noticing output, splitting the input into lines, dropping what's typed
as a move ends, waking on time, writing the lines to the program, signals, keeping track of what
it started, notices, reading the plan, the exit code and wording the statement.

Whole sessions run in simulated time against a plain model, in src/model.tests. It draws the plan,
delays, breaks, moves, returns, blank lines, lines typed ahead, false prompts, pauses and early
ends. It checks what the program is sent, every row of the statement, and the total against the time
that passed. Other tests draw slow programs, backlogs, pauses, false prompts and forced lines to
check that the save is finished, and draw times for `/send` to check that it costs nothing if the
program takes less than `save_wait` over each line. They compare the times in notices with the real
cut-off, and prompts, headings and the saved message with what a terminal shows. The scripts in
test/ use real terminals, real signals, helper processes, pasted text, large inputs and a wrapper
that's held up again and again.

That an index or a time stays in range is checked at run time.
