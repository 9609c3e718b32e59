# Notes

## Open questions about the spec
- **May the halves of a complement be interleaved?** The spec asks for either order. A half can
  take several moves, as in 6 + 7 or 99 + 1, so the trainer accepts the moves for one digit in any
  order at all. It never refuses an order that some school teaches.
- **May a number be worked from the right?** The spec doesn't say. The trainer asks for left to
  right, as soroban schools do. The order decides which techniques a problem needs, so lessons
  could not keep their promise without a fixed one.

## Rules that must always hold
1. If the trainer passes all my moves, the beads end up showing the right answer.
2. The technique I'm asked for is the one that the beads on the rods call for, even when a carry
   runs into a nine or a borrow into a zero.
3. I can do the two halves of a complement in either order.
4. A lesson never sets me a problem that needs a technique from a later lesson.
5. A wrong move is explained and taken back, and I lose none of my work.
6. I'm never stuck: until the problem is solved there's a hint, and the move it shows passes.
