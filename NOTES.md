# Notes

## Open questions about the spec
- **Should moves count in a window that's too small to draw the abacus?** It then asks for a larger
  window and shows no beads, so rule 7 would have moves ignored, but rule 6 has a hint's move pass.
  Rule 6 is kept: moves are judged on the beads that a larger window would show.

## Rules that must always hold
1. If the trainer passes all my moves, the beads end up showing the right answer.
2. The technique I'm asked for is the one that the beads on the rods call for, even when a carry
   runs into a nine or a borrow into a zero.
3. I can do the two halves of a complement in either order.
4. A lesson never sets me a problem that needs a technique from a later lesson.
5. A wrong move is explained and taken back. However it's taken back, I lose none of my work.
6. I'm never stuck: until the problem is solved there's a hint, and the move it shows passes.
7. A move of mine is only ever judged on the beads that I see on the rods when I press its key.

## Other rules
- The moves for one digit pass in any order, even where a half of a complement takes several, as in
  6 + 7 or 99 + 1.
- A number is worked from left to right.
- Unit beads that move together go in one stroke. Adding 3 as 1, 1 and 1 is a wrong move.
- An amount from 6 to 9 may be one stroke, or the five bead and the unit beads in either order.
- A key that asks for beads the rod doesn't have is a wrong move too. It slides nothing and shows
  nothing in red, so the next move is judged at once. Picking a rod is never a wrong move.
- A key does nothing while Alt is held. A terminal sends Alt as Esc, so Esc and a key that come
  within 50 ms of each other do nothing either.
- A wrong move stays on the rods in red for just under a second, or until a hint or a key that
  slides beads. Picking a rod or opening the list leaves it there.
- While beads are red, a key that slides beads takes the wrong move back and does nothing else,
  whichever rod is picked. It isn't judged, even if it would have been right. The explanation stays,
  and the problem still doesn't count as solved without help.
- A terminal doesn't say when a key was pressed, so a key counts from when it's read. One that a
  slow link or a stalled machine holds up until red beads are due back is judged as a move.
- In a short window the abacus narrows when the trainer's words need the room. If they still don't
  fit, their last line asks for a larger window.
- Every problem starts on a clear abacus, and the pupil sets its first number. No running total is
  negative, no answer is zero, and no number is both added and taken away.
- A carry onto a four, or a borrow from a five, counts as using ten and five together.
- Hints put a complement before its carry, a borrow before its complement, and the half of a
  complement of five that adds before the half that takes away. A rod that's half done comes first.
- A lesson opens with a fixed example, and its last three problems are larger. Except in the two
  review lessons at the end, every problem uses the lesson's own technique.
- The other problems are made up afresh in each sitting, and a lesson's six are all different.
- A lesson that isn't passed is offered again, but every lesson can be picked at any time. Picking
  one starts it afresh.
- Nothing is saved. The ticks for passed lessons last until the program ends.
