# Notes

## Open questions about the spec
None.

## Rules that must always hold
1. If the trainer passes all my moves, the beads end up showing the right answer.
2. The technique I'm asked for is the one that the beads on the rods call for, even when a carry
   runs into a nine or a borrow into a zero.
3. I can do the two halves of a complement in either order.
4. A lesson never sets me a problem that needs a technique from a later lesson.
5. A wrong move is explained and taken back. However it's taken back, I lose none of my work.
6. I'm never stuck while the abacus is drawn: until the problem is solved there's a hint, and the
   move it shows passes.
7. A move of mine is only ever judged on the beads that I see on the rods when I press its key.
8. Only my own wrong move or hint makes a skill weak, and only the skill that the beads called for.
9. A drill's problem always uses the skill that it names, and no technique from a later lesson than
   that skill's.
10. However the program stops, my record opens next time, lacking at most the last change if saves
    were working.
11. A problem that's said to bring a skill back really uses that skill.
12. A skill is only brought back if it's weak when the problem is set.
13. A save never overwrites other contents that were put in my record's file before that save began.
14. If I quit with progress that isn't saved, I'm told so, and why.
15. Left alone, a wrong move stays red for its full time once it's drawn.

## Other rules
- The moves for one digit pass in any order, even where a half of a complement takes several, as in
  6 + 7 or 99 + 1.
- A number is worked from left to right.
- Unit beads that move together go in one stroke. Adding 3 as 1, 1 and 1 is a wrong move.
- An amount from 6 to 9 may be one stroke, or the five bead and the unit beads in either order.
- A key that asks for beads the rod doesn't have is a wrong move too. It slides nothing and shows
  nothing in red, so the next move is judged at once. Picking a rod is never a wrong move.
- A key does nothing while Alt is held. A terminal sends Alt as Esc, so Esc and a key that come
  within 50 ms of each other do nothing either.
- In the list, a capital letter does nothing if the key before it in that same list was `[` or `O`,
  even with Alt. Coming back from the report starts a new list.
- A wrong move stays on the rods in red for 0.9 s from when it's drawn, however long its save took,
  or until a hint or a key that slides beads. Picking a rod or opening the list leaves it there.
- While beads are red, a key that slides beads takes the wrong move back and does nothing else,
  whichever rod is picked. It isn't judged, even if it would have been right. The explanation stays,
  and the problem still doesn't count as solved without help.
- A terminal doesn't say when a key was pressed, so a key counts from when it's read. One that a
  slow link or a stalled machine holds up until red beads are due back is judged as a move.
- In a short window the abacus narrows when the trainer's words need the room. If they still don't
  fit, their last line asks for a larger window.
- While the window is too small to draw the abacus, bead keys and the hint key do nothing.
- Every problem starts on a clear abacus, and the pupil sets its first number. No running total is
  negative, no answer is zero, and no number is both added and taken away.
- A carry onto a four, or a borrow from a five, counts as using ten and five together.
- Hints put a complement before its carry, a borrow before its complement, and the half of a
  complement of five that adds before the half that takes away. A rod that's half done comes first.
- A lesson opens with a fixed example, and its last three problems are larger. Except in the two
  review lessons at the end, every problem uses the lesson's own technique.
- The other problems are made up afresh in each sitting, and a lesson's six are all different.
- A lesson that isn't passed is offered again, but every lesson can be picked at any time. Picking
  one starts it afresh.

### Skills and drills
- A skill is a signed digit with the lesson that teaches the technique which its beads call for,
  wherever it comes up. Lessons 1 to 10 have 80.
- Each digit of a problem counts once: as a miss at its first wrong move or hint, or as clean when
  it's finished with neither.
- A skill is unmet until it has counted, weak from any miss until three cleans in a row, and
  otherwise sound.
- The report shows each skill's state by lesson, and the total in each state. It fits 80 by 24, needs
  no color and leaves the work in hand alone.
- Skills wait in line: first the weak ones, from the one last counted longest ago, and then the unmet
  ones of passed lessons, by lesson, +1 to +9 and then −1 to −9.
- A drill has up to six different problems and no example. Each is made up when it's set, for the
  skill then first in line, which the heading names, and has two to four numbers.
- A drill ends early if the line is empty when a problem is solved. The trainer then gives the score
  and how many skills wait, and going on begins the pupil's lesson afresh. A drill passes no lesson.
- A drill's problems are the size of the skill's lesson's easier or harder ones, in any order. During
  a drill, the list opens at the pupil's lesson.
- With an empty line, `d` only says that there's nothing to drill.

### Bringing a skill back
- The fourth problem of a lesson's round brings back the weak skill that's first in line when it's
  set. It passes over those of later lessons, which keep their place in line, and takes the first
  that fits. With no such skill, it's an ordinary problem. A drill brings nothing back.
- It's one of the lesson's larger problems in every other way, and is marked and counted like them.
  One digit may serve for both the skill and the lesson's own technique.
- "This one brings back lesson 3's +4." stands under the instruction, and above any "Good.", until
  the problem is solved, even if the skill turns sound on the way. It gives way to a correction or
  a hint.

### The record
- It holds the ticks, all that's known of skills, and the pupil's lesson: the one last begun, or the
  next once that round is passed (12 stays 12). A sitting opens on that lesson's first problem.
- Each change is saved at once. A missing or empty file starts a new record.
- The program refuses to start if the file can't be read, isn't a whole record or is in use by
  another sitting, or if there's neither a home folder nor `--record`. It says why in one line on
  standard error, exits with 1, and leaves the file as it was.
- If a save fails, practice goes on, and the screen says that progress isn't saved until a later
  save works.
- A failed save is tried again at the next change, and when the program ends.
- If that last try fails, then once the terminal is put back, a line on standard error begins
  "soroban: your progress isn't saved" and gives the file and the reason. `q` then exits with 1.
  Ctrl-C and signals keep their own exit status.
- There's no last try if every change was saved, even if the file has since been removed or replaced.
- A record that can be read but not written still opens, and so does a `--record` file that can't be
  created. Its saves fail, and it doesn't count as in use, until it can be written.
- There's no home folder if HOME is unset or empty, or names a folder that isn't there. Otherwise
  `.soroban` opens as it would with `--record`, even if it's a link into a folder that isn't there.
- If the file is removed during a sitting, the next save makes it again. If other contents get into
  it in any way, whether or not they're a record, every save fails until the file is removed, is
  empty, or again holds what this sitting last read or wrote.
