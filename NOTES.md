# Notes

## Rules that must always hold
These are in the learner's words. They go by the prompts and headings that the wrapper recognizes,
and the limits in [README.md](README.md) say where those can mislead it.

1. I'm charged only while the program is waiting for me. Its delays, my approved breaks and moves
   never reduce my allowances, and a move doesn't restart my idle allowance either. If the program
   takes less than `save_wait` over each line, `/send` never gets me charged for its delay.
2. I'm never charged more than I was allowed. I'm never cut off while I still have time, unless the
   program doesn't move on from a closed section.
3. My statement accounts for the whole session: thinking, delays, breaks and moves add up to its
   length.
4. An answer that I gave in time, outside a move, is sent to the program once and in order, unless
   the program ends first. It goes before the save command, and before any line that skips its
   section.
5. Carried time is credited once, comes out of time that I didn't use, and never exceeds the
   section's cap.
6. Time is given back only to the section that it came from, and only when I run out there. That
   changes neither the time that I've used nor what's left of my session and idle allowances.
7. A section's `move_on` line is sent only at a prompt in that section, once it's closed, and no
   more than `at_most` times. It never skips a question in a section that's still open.
8. The wrapper sends the save command before it stops the program. That command goes at most twice,
   and no other line ever follows it. The program is never stopped until it has confirmed the save
   or had all of `save_wait`. One that prompts for each line, and takes less than `save_wait` over
   it, is never stopped before it has dealt with the save command.
9. If the program exits by itself, what it started has all of `save_wait` to finish undisturbed,
   and that costs me nothing.

## Other rules that a user would notice

### The clock
- A prompt counts once it has been written to the terminal and the program has been silent for
  20 ms. That time counts as a delay.
- Time at a prompt that the plan doesn't list counts as a delay. No delay ever ends a session.
- If the wrapper itself is held up past a deadline, the lines that are waiting for it (up to 64 KB)
  count as on time, and the time past the deadline counts as a delay.
- Even an answer that's refused during a move starts the idle allowance again.
- The plan approves breaks in advance, and no supervisor is asked. When a break runs out, the clock
  starts again, whether or not the learner is back. The unused part of a break is lost.
- A saved session doesn't keep its clock. Each run has the plan's full allowances.

### Sections and carried time
- A section begins at the first prompt after its heading. Of several headings before one prompt,
  the last counts. Time before the first heading counts against the session, but no section.
- Carried time is never carried again. A section spends it first, and passes on only what's left of
  its own. One that never begins passes nothing on. The cap counts the carried time alone, and
  carried time never lengthens the session's own limit.
- A closed section that the program comes back to is the one that's left for the next. So a section
  that begins then takes its carried time from that one.
- A section that carried time into several others gets it back from them all at once, with a notice
  for each, in the plan's order. What one of them couldn't give may still come the next time.
- Time that's given back is the section's own again, so it can be carried into a new one.
- Time that's given back at a false prompt stays given back. The charge is still refunded.
- If the idle allowance runs out along with a section that would have been given time back, the
  session ends for idleness.

### Moves
- `/next` is a request under every plan, so it never reaches the program. One that's refused doesn't
  end a break.
- Closing a section makes its charge final, even if the prompt turns out to be a false one. During a
  move, `/time` gives the section 0:00.
- Held answers don't sit out a move's 3 seconds. If they bring the program to an open section, the
  move ends there, and any that are left go to that section.
- A carriage return in a `move_on` line counts as a line break. The line counts as the save command
  only if it's exactly the same.

### Lines that `/send` forces
- While `/send` waits, any output starts the wait again with no new notice, even a control code. So
  does a screen that's so far behind that the program is made to wait. A break doesn't stop it.
- The end of the session drops a `/send` that's waiting. One that's typed after the end still works.
- The wrapper can't tell whether a forced line met a prompt or a busy program. So the program is
  given one more prompt for each such line, or `save_wait` if none comes, before it's stopped.
  That's so even if it has printed its `saved_message`.
- For the same reason, no `move_on` line goes after a forced line until the program has once rested
  at a prompt for `save_wait`, even after `/next`. There's no notice of that wait. Until then, under
  a plan with `move_on`, a heading also counts if it comes straight after a prompt.

### The end of the session
- An answer is received when its line is complete. A line that's half typed at the end is dropped,
  and doesn't reach the shell. A line that comes after the end is refused with a notice.
- The session ends as soon as the wrapper notices the end of the input, even if lines are still
  held, as they are when a file is piped in. Those lines are delivered, but cost nothing and begin
  no section.
- A failure to read the input ends it too. The statement says so, and the exit code still only tells
  whether the program saved.
- A slow or frozen screen makes the program wait, but only until the session ends. After that, what
  it prints is left out, with a notice, whenever the screen is 4 MB behind.
- A second Ctrl-C doesn't cut the save short. Ctrl-Z suspends neither the wrapper nor the program,
  though it has the effects that README.md lists.

### Saving and stopping
- Once the session has ended, held answers and the save command still wait for a prompt each, for up
  to `save_wait`, before they go as a backlog. A program that then prompts endlessly is stopped once
  it has had about `save_wait` for each of those lines.
- If a backlog has the learner's own save command and then another answer, the saved message for it
  doesn't confirm the wrapper's. The line has to be exactly the save command.
- A program that gets through a backlog in under 20 ms a line shows too few prompts to count.
  Without a `saved_message`, its save is then reported as not acknowledged.
- The save command is one line. A program that asks a question before it saves isn't answered,
  except by the second save command if the question ends like a listed prompt.
- Only the first three dots of a `saved_message` are dropped, so `"...."` finds any full stop. To
  look for a line that really begins with dots, write `"\n...done"`.
- If a prompt has acknowledged the save under a plan with no `saved_message`, and the program then
  fails during `save_wait`, the statement shows that, but the exit code is still 0.
- The program is stopped at its first prompt after its `saved_message`, or else after `save_wait`.
  It gets SIGTERM, and SIGKILL two seconds later, along with whatever it started.
- The wait for what the program left running counts as a delay, and neither a request nor a signal
  that the wrapper catches cuts it short. It follows a crash too. What's printed meanwhile is shown
  and can confirm the save, but isn't a prompt. The statement and the exit code don't say how those
  processes ended.

### Reading the output
- Text that overwrites only the end of a line is read as if it were added to the line. Text that's
  placed by row and column begins a line only if it's no further right than the last line began, or
  that line was erased.

### Notices and the statement
- On entering a section, the learner is told its time, or the session's if that's less.
- A warning is only given for the nearer of the session's and the section's limits, and for the idle
  limit when that's nearer still. There's none for a threshold that an allowance starts at or below.
- An idle warning that a section's limit hid is given when the move ends, with the time that's left.
  So is an idle or session warning when time is given back, if that limit is now the nearer.
- The statement rounds each time down to a tenth of a second, so its rows may add up to slightly
  less than its total.
