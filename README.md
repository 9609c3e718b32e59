# Soroban
Soroban teaches you to add and subtract on a Japanese abacus, which fills your terminal. The numbers
stand beside it, and you slide the beads with single keys. A trainer checks every move against the
technique that the beads call for. It explains a wrong move and takes it back, and shows you the next
move whenever you ask.

## Running it
In this folder, build the program and start it:

    stet build
    tmp/main

It looks best in a terminal of at least 80 by 24, with UTF-8 and 256 colors. To stop, press Esc and
then `q`. Your progress is saved as you go.

## A first sum
A bead counts when it's slid to the bar. On each rod, the bead above the bar is worth five, and the
four unit beads below it are worth one each. This is how to add four to three.

1. Press Esc. The list of lessons opens, with its cursor on your lesson, which at first is lesson 1.
2. Press `↓` twice to reach "3  Adding with five", and press Enter. If you've practiced before,
   press Home before the arrows. The sum 3 + 4 appears beside a clear abacus, and the trainer says
   "Add 3 on the ones rod."
3. Press `3`. Three unit beads go up on the rightmost rod, and the trainer says "Add 4 on the ones
   rod."
4. Only one unit bead is left, so you add five and take away one. Press `5`. The five bead comes
   down, the rod shows 8, and the trainer says "Good. Now the rest of it."
5. Press `q`, which takes away one. The rod shows 7, and the trainer says "That's it: 7."
6. Press Enter for the next problem.

The two halves pass in either order, so `q` and then `5` would have done as well.

## The keys
| Key | What it does |
|-|-|
| `←` `→`, or `z x c v b n m` | Pick a rod. `m` is the ones rod |
| `1 2 3 4 5 6 7 8 9` | Slide that amount to the bar. `5` is the five bead, and `7` is the five and two unit beads |
| `q w e r t y u i o` | Slide the amount on the key above away from the bar |
| `h` or `?` | Show the next move |
| Enter or Space | Go on, once the problem is solved |
| Esc | Open the list of lessons, or go back |

In the list, `↑` and `↓` move the cursor, and Enter begins that lesson. There, `r` shows the report,
`d` begins a drill and `q` quits.

The beads of a wrong move turn red, and go back after 0.9 s. To put them back sooner, press any key
that slides beads. That key does nothing else.

## Lessons
Twelve lessons climb from direct moves through complements of five, of ten and of both, to carries
that run into a nine, borrows from a zero and mixed sums. Each has six problems. Solve four with no
wrong move and no hint, and the lesson gets a tick in the list and the next one follows.

## Skills and drills
A skill is a signed digit with the lesson whose technique it calls for, in whichever lesson it comes
up. So 3 + 4 is lesson 3's +4, and 8 + 4 is lesson 5's +4. A skill is unmet (`·`) until it has
counted, weak (`✗`) from a wrong move or a hint until it's done cleanly three times in a row, and
otherwise sound (`✓`). The report shows all 80, and looking at it leaves your work as it was.

A drill sets up to six problems: for weak skills first, and then for the unmet ones of lessons that
you've passed.

Lessons help with weak skills too. The fourth problem of each round uses the weak skill that has gone
longest without coming up, and the trainer says so: "This one brings back lesson 3's +4." It still
practices the lesson's own technique, and counts toward the pass like any other. A lesson never brings
back a later lesson's skill, which keeps its place in line. It takes the next weak one, and with none
left sets an ordinary problem.

## Your record
Your ticks, skills and lesson are saved as they change, in `.soroban` in your home folder. To share a
machine, give each pupil a file:

    tmp/main --record ann

A save replaces the file whole, so its folder must be writable too.

The program won't start on a file that it can't read, that isn't a whole record or that another
sitting is using. If a save fails, practice goes on with a warning at the top right. It's tried again
at the next change, and when you stop. If that last try fails too, the program says why, and `q`
exits with 1:

    soroban: your progress isn't saved in no/such: no such file or folder

If you put other contents in the file during a sitting, as by restoring a backup, they're kept. Saves
then fail until the file is removed, is empty or is as the sitting left it. A copy that's made during
a save itself may go unnoticed, and be overwritten.

## Over a slow link
A slow link can split an arrow key into Esc and then, say, `[D` or `OD`. So in the list, a capital
letter straight after `[` or `O` does nothing. Other capitals work, in case Caps Lock is on. The
program still can't tell what you pressed: a split arrow opens the list, and Esc returns to your
work. If the list was open already, it closes, and the rest counts as keys for the abacus, where `O`
takes away 9.

## What's proved
- When the trainer calls a problem solved, the beads show the sum of its numbers.
- You work every digit of a problem but its zeros, from the top down and from left to right, each
  with its number's sign.
- Each digit is judged from the beads that the digit before it left. A move passes exactly if the
  technique for those beads calls for it and you haven't made it yet, however far a carry or a borrow
  runs. Together, those moves add or subtract the digit.
- Both halves of a complement of five or of ten pass in either order. Where a digit takes more
  moves, making one right move never spoils a right move of other beads.
- The letters and digits for rods and beads do what the table above says. But while beads are red, a
  key that slides beads only takes them back. No other key changes your beads or your place in an
  unsolved problem.
- A wrong move changes neither your beads nor your place, and the trainer has a mistake to explain.
  The abacus shows your own beads, except while it shows that move in red.
- A move is judged on the beads that the abacus shows when its key is read. Over a slow link, that
  may be later than when you pressed it.
- Until a problem is solved, `h` gives a move that passes, and a hint stays only while its move is
  right. Following the hints finishes the problem.
- While the window is too small for the abacus, the keys for beads and for a hint change nothing.
- Beginning a lesson sets a problem of that lesson on a clear abacus. Going on stays in the lesson
  until it's passed, and then leads to the next, if there is one. A drill leads to no lesson but yours.
- Only a wrong move or a hint makes a skill weak, and only the skill that the beads called for.
- Only a lesson's fourth problem brings a skill back, and only one that's weak when the problem is
  set. It does so whenever a skill of that lesson or an earlier one is weak.
- Of those weak skills, it takes the one that has waited longest according to your record. That the
  record keeps track of the waiting correctly is only tested.
- A record that's turned into bytes for saving reads back the same from those bytes.

These rules share some limits:
- They cover what the trainer does with a key, and what it decides to show. Reading the keyboard,
  drawing the screen, the trainer's words and the record's file are only tested.
- The rules about keys are for when the list of lessons is closed and, unless they say otherwise, the
  window is large enough for the abacus.
- They don't rule out a crash or a hang, though judging a move and finding a hint are proved not to
  crash.

## What's checked at run time
No problem needs the five bead, a complement or a long carry before the lesson that teaches it. The
code works through every problem before setting it, and throws away any that goes too far. It's
proved that this check is right, and that no problem gets past it. In the same way, a drill's problem
is checked to use the skill that it's set for, and nothing from after that skill's lesson. A problem
that brings a skill back is checked to use that skill and, in lessons 1 to 10, the lesson's technique.

## What's only tested
The rest is checked by tests, which try many cases but not all.

**The screen.** Tests read the drawn cells for the column of numbers with its signs, the digit that's
being worked, and the beads and their colors. At 80 by 24, a model pupil passes every lesson from
those cells alone. The trainer's words fit at that size, and in five smaller or shorter windows
they're shown whole or ask for more room.

**The trainer's words.** Tests check that the names of the rods, the reason for a step, the
corrections and the hints are true of the beads. Of the introductions, they check only the keys and
the examples.

**The keys.** Tests check that keys reach the trainer, act on the beads in the drawn cells, and do
nothing with Alt. They cover the arrows, the list of lessons and which capitals it ignores. They also
check that the keys for beads and hints are ignored in just those windows that don't draw the abacus.

**Red beads.** Tests check that a wrong move is red for 0.9 s once it's drawn, even on a slow disk,
and then goes back by itself. It stays red while a rod is picked or the list is opened.

**Lessons.** Tests check the pass mark and the pacing of lessons, and that a fresh problem is always
found.

**Skills.** Tests check that each digit counts once toward its skill, that a wrong move or a hint
always makes the skill weak, and that doing it cleanly three times makes it sound. They also cover
the order in which skills wait, and what the report shows.

**Drills.** Tests check which skill a drill picks and names, how large its problems are, and when it
ends.

**Bringing a skill back.** Tests check the sentence that names the skill, and when it's shown. They
check that the problem has the right size, that it differs from the round's others, and that one is
found for each skill that a lesson may bring back. How soon it's found was only timed by hand, at
some 6 ms on average for the rarest.

**The record's file.** Tests check that each change is saved, and that the file survives a kill or a
power cut. They check that a damaged record or a second sitting is refused, and that a save leaves
other contents alone, however they got there. They cover the warning while saves fail, the line and
the exit status when progress is left unsaved, and a `.soroban` that's a link to a drive that isn't
plugged in.

## Where things are
| In src/ | What it has |
|-|-|
| abacus, step, judge | The beads, one digit's technique, and whether a move belongs to it |
| lesson, problem, setter | What each lesson allows, a checked problem, and making one up |
| attempt, round, app | The pupil's work on a problem, in a lesson or a drill, and in a sitting |
| skill, record | The 80 skills, and what's remembered of a pupil |
| record_file, saver | The record's file and its lock, and when it's saved |
| keys, controls | The keys for rods and beads with their guide, and what each key does at the abacus |
| coach, trainer | The trainer's words, and which of them are said now |
| practice, picture, styles | The screen where the pupil works, the abacus on it, and the styles of text |
| lesson_list, report | The list of lessons and the report of skills, each with its own keys |
| view, main | Which screen is shown and how long beads are red, and starting and stopping |

A module's tests are beside it, in a .tests file of the same name. A subject that spans several
modules has a file of its own.

| Tests in src/ | What they cover |
|-|-|
| red_beads | How long a wrong move is shown, and what takes it back |
| pacing | How one lesson leads to the next |
| counting, drill, bring_back | How digits count toward skills, drills, and the fourth problem |
| opening | Which record a sitting opens, and when the program refuses to start |

Five more files only serve the tests. textbook.tests is a separate model of the technique,
screen.tests reads a drawn screen, and helpers.tests has short ways to write beads and moves.
pupil.tests types at the view with no terminal, and sitting.tests runs the real main on a simulated
machine. The script test/run.stet types into the built program.

To check everything, run `stet prove --thorough` and then `stet test --thorough --scripts`.
