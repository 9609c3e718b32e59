# Notes

## Open questions about the spec
None.

## Rules that must always hold
1. If the trainer passes all my moves, the beads end up showing the right answer.
2. The technique I'm asked for is the one that the beads on the rods call for, even when a carry
   runs into a nine or a borrow into a zero.
3. I can do the two halves of a complement in either order.
4. A lesson never sets me a problem that needs a technique from a later lesson.
5. A wrong move is explained and taken back. However it's taken back, I lose none of my work.
6. I'm never stuck while the abacus is drawn: until the problem is solved there's a hint, and the
   move it shows passes.
7. A move of mine is only ever judged on the beads that I see on the rods when I press its key.
8. Only my own wrong move or hint makes a skill weak, and only the skill that the beads called for.
9. A drill's problem always uses the skill that it names, and no technique from a later lesson than
   that skill's.
10. However the program stops, my record opens next time, lacking at most the last change if saves
    were working.
11. A problem that's said to bring a skill back really uses that skill.
12. A skill is only brought back if it's weak when the problem is set.
13. A save never overwrites other contents that were put in my record's file before that save began.
14. If I quit with progress that isn't saved, I'm told so, and why.
15. Left alone, a wrong move stays red for its full time once it's drawn.

## Other rules
These are the ones that neither SPEC.md nor README.md gives.

### Moves
- Unit beads that move together go in one stroke, so adding 3 as 1, 1 and 1 is a wrong move. An amount
  from 6 to 9 may be one stroke, or the five bead and the unit beads in either order.
- A key that asks for beads the rod doesn't have is a wrong move too. It slides nothing and shows
  nothing in red, so the next move is judged at once. Picking a rod is never a wrong move.
- Red beads go back early only for a hint or a key that slides beads, whichever rod is picked. Such a
  key isn't judged, even if it would have been right. The explanation stays, and the problem still
  doesn't count as solved without help.
- Hints put a complement before its carry, a borrow before its complement, and the half of a
  complement of five that adds before the half that takes away. A rod that's half done comes first.

### Keys and the screen
- A key does nothing while Alt is held. A terminal sends Alt as Esc, so Esc and a key that come
  within 50 ms of each other do nothing either.
- The `[` or `O` that makes the list ignore a capital counts even with Alt, but only in that same
  list. Coming back from the report starts a new list.
- In a short window the abacus narrows when the trainer's words need the room. If they still don't
  fit, their last line asks for a larger window.
- The report goes by lesson, and gives the total in each state. It fits 80 by 24, and needs no color.

### Lessons
- Every problem starts on a clear abacus, and the pupil sets its first number. No running total is
  negative, no answer is zero, and no number is both added and taken away.
- A carry onto a four, or a borrow from a five, counts as using ten and five together.
- A lesson opens with a fixed example. Its other problems are made up afresh in each sitting, the last
  three are larger, and all six are different.
- Except in the two review lessons at the end, every problem uses the lesson's own technique. One
  digit may serve both for that and for a skill that's brought back.
- "This one brings back lesson 3's +4." stands under the instruction, and above any "Good.", until
  the problem is solved, even if the skill turns sound on the way. It gives way to a correction or
  a hint.
- A lesson that isn't passed is offered again, but every lesson can be picked at any time. Picking
  one starts it afresh.
- The pupil's lesson is the one last begun, or the next once that round is passed (12 stays 12). A
  sitting opens on its first problem.

### Skills and drills
- Each digit of a problem counts once: as a miss at its first wrong move or hint, or as clean when
  it's finished with neither.
- Skills wait in line for a drill. The weak ones go from the one last counted longest ago, and the
  unmet ones by lesson, +1 to +9 and then −1 to −9. With an empty line, `d` only says that there's
  nothing to drill.
- A drill has no example, and its problems are all different. Each is made up when it's set, for the
  skill then first in line, which the heading names. It's the size of that skill's lesson's easier or
  harder problems, in any order, so it has two to four numbers.
- A drill ends early if the line is empty when a problem is solved. At its end the trainer gives the
  score and how many skills wait, and going on begins the pupil's lesson afresh.
- A drill passes no lesson. During one, the list opens at the pupil's lesson.

### The record
- A missing or empty file starts a new record.
- There's no home folder if HOME is unset or empty, or names a folder that isn't there. The program
  then refuses to start without `--record`. Otherwise `.soroban` opens as it would with `--record`,
  even if it's a link into a folder that isn't there.
- When it refuses to start, it says why in one line on standard error, exits with 1, and leaves the
  file as it was.
- A record that can be read but not written still opens, and so does a `--record` file that can't be
  created. Its saves fail, and it doesn't count as in use, until it can be written.
- The warning of a failed save stays until a later save works. If none has by the end, the line that
  says why goes to standard error once the terminal is put back, and Ctrl-C and signals keep their
  own exit status.
- If the file is removed during a sitting, the next save makes it again. But if every change was
  saved, stopping saves nothing and says nothing, even if the file has since been removed or replaced.
