# Notes

## Open questions about the spec
- **Does a section's limit end the whole session?** Here it does: the program is saved and stopped.
  The spec names no command that would move the old program on to its next section.
- **Who approves a break?** Here the plan does, in advance, by giving a number of breaks and their
  length. No supervisor is asked.
- **Whose cap limits carried time, and what does the cap count?** Here it's stated on the section
  that receives the time, and it counts the carried time alone.
- **May carried time be carried again?** "Credited once" is read strictly, so it may not. A section
  spends its carried time first, and passes on only what's left of its own.
- **Does a saved session keep its clock?** Here it doesn't. Each run has the plan's full allowances.

## Rules that must always hold
1. I'm charged only while the program is waiting for me. Its delays and my approved breaks never
   reduce my allowance.
2. An answer that I gave before the deadline reaches the program once, in order, and before the save
   command. Nothing reaches it after that command.
3. I'm never cut off while I still have time, and I'm never charged more than I was allowed.
4. Carried time is credited once, comes out of time that I didn't use, and never exceeds the
   section's cap.
5. The program is sent its save command, and given time to act on it, before it's stopped.
6. My statement accounts for the whole session: thinking, delays and breaks add up to its length.
