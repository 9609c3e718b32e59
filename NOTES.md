# Notes

## Open questions about the spec
- **May the halves of a complement be interleaved?** The spec asks for either order. A half can
  take several moves, as in 6 + 7 or 99 + 1, so the trainer accepts the moves for one digit in any
  order at all. It never refuses an order that some school teaches.
- **May a number be worked from the right?** The spec doesn't say. The trainer asks for left to
  right, as soroban schools do. The order decides which techniques a problem needs, so lessons
  could not keep their promise without a fixed one.
- **Which beads count while a wrong move is still shown in red?** The next move is judged as if the
  wrong one were already taken back, so a quick pupil needn't wait. But one who undoes it by hand
  makes a new move: in 3 + 4, `1` and at once `q` passes as half of the complement, and the rod goes
  from 4 to 2. The alternative is to ignore moves until the red beads are back.

## Rules that must always hold
1. If the trainer passes all my moves, the beads end up showing the right answer.
2. The technique I'm asked for is the one that the beads on the rods call for, even when a carry
   runs into a nine or a borrow into a zero.
3. I can do the two halves of a complement in either order.
4. A lesson never sets me a problem that needs a technique from a later lesson.
5. A wrong move is explained and taken back, and I lose none of my work.
6. I'm never stuck: until the problem is solved there's a hint, and the move it shows passes.

## Other rules
- Unit beads that move together go in one stroke. Adding 3 as 1, 1 and 1 is a wrong move.
- An amount from 6 to 9 may be one stroke, or the five bead and the unit beads in either order.
- A key that asks for beads the rod doesn't have is a wrong move too. Picking a rod never is.
- A key does nothing while Alt is held. A terminal sends Alt as Esc, so Esc and a key that come
  within 50 ms of each other do nothing either.
- A wrong move stays on the rods in red for just under a second, or until the next move or hint.
- In a short window the abacus narrows when the trainer's words need the room. If they still don't
  fit, their last line asks for a larger window.
- Every problem starts on a clear abacus, and the pupil sets its first number. No running total is
  negative, no answer is zero, and no number is both added and taken away.
- A carry onto a four, or a borrow from a five, counts as using ten and five together.
- Hints put a complement before its carry, a borrow before its complement, and the half of a
  complement of five that adds before the half that takes away. A rod that's half done comes first.
- A lesson opens with a fixed example, and its last three problems are larger. Except in the two
  review lessons at the end, every problem uses the lesson's own technique.
- The other problems are made up afresh in each sitting, and a lesson's six are all different.
- A lesson that isn't passed is offered again, but every lesson can be picked at any time. Picking
  one starts it afresh.
- Nothing is saved. The ticks for passed lessons last until the program ends.
