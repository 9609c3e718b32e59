# Soroban
Practice on a Japanese abacus that fills the terminal. Numbers to add or subtract stand beside it,
and a trainer checks every move against the technique that the beads call for. A wrong move is
explained and taken back.

    stet build
    tmp/main

It looks best in a terminal of at least 80 by 24, with UTF-8 and 256 colors.

| Key | What it does |
|-|-|
| `←` `→`, or `z x c v b n m` | Pick a rod. `m` is the ones rod |
| `1 2 3 4 5 6 7 8 9` | Slide that amount to the bar. `5` is the five bead, and `7` is the five and two unit beads |
| `q w e r t y u i o` | Slide the amount on the key above away from the bar |
| `h` or `?` | Show the next move |
| Enter or Space | Go on, once the problem is solved |
| Esc | List the lessons. There, `q` quits |

To add four to three, press Esc, pick lesson 3 and type `3`. Then type `5` `q` to bring down the five
and take away one, or `q` `5`.

Twelve lessons climb from direct moves through complements of five, of ten and of both, to carries
that run into a nine, borrows from a zero and mixed sums. Each has six problems. Solve four with no
wrong move and no hint, and the next lesson follows.

## What's proved
- When the trainer calls a problem solved, the beads show the sum of its numbers.
- Each digit is judged from the beads that the digit before it left on the rods. A move passes
  exactly if the beads it slides land where that digit's result needs them, however far a carry or a
  borrow runs.
- Both halves of a complement of five or of ten pass in either order. Where a digit takes more
  moves, making one right move never spoils a right move of other beads.
- A wrong move changes nothing in the pupil's work.
- Until a problem is solved there's a next move for the hint, and that move passes.
- No problem needs the five bead, a complement or a long carry before the lesson that teaches it.
  The code gets there by checking: it works through every problem before setting it, and throws
  away any that goes too far.

## What's only tested
- That the moves which pass are the textbook's, against a separate model that tries every order.
- That numbers are worked from left to right, and that a fresh problem is always found.
- The trainer's words, the keys, the picture and the pacing of lessons.

## Where things are
| In src/ | What it has |
|-|-|
| abacus, step, judge | The beads, one digit's technique, and whether a move belongs to it |
| lesson, problem, setter | What each lesson allows, a checked problem, and making one up |
| attempt, round, app | The pupil's work on a problem, in a lesson and in a sitting |
| coach, keys, picture, view, main | The words, the keys and the screen |
