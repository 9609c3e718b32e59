# Reviews

## 2027-01-06, at c6ca1dc

### Bugs, worst first
1. **A record that's copied over the one in use is overwritten, with no warning.**
   - Input: in `tmp/main --record backup`, pass lessons 3 and 8, press `h` in lesson 9, and stop.
     Start `tmp/main --record ann` on a new record. In another terminal, run `cp backup ann`. In the
     sitting, press `1`, Esc and `q`. Then open `ann` again.
   - Right: the save fails, the screen says "Your progress isn't saved", and `ann` keeps what was
     copied there. NOTES.md: "If a file with other contents takes its place, saves fail, so that
     nobody's progress is overwritten." That is what happens with `mv` in place of `cp`.
   - Seen: no warning, and exit 0. The copy had lesson 9, two ticks, 27 sound skills and a weak one.
     `ann` reopened on lesson 1, with no ticks and one sound skill. Text that was put there by
     `echo my notes > ann` was overwritten too.
2. **Minor: it says that there's no home folder when there is one.**
   - Input: `mkdir pupil; ln -s ../gone/r pupil/.soroban; HOME=pupil tmp/main`, with no folder `gone`,
     as when the record is linked to a drive that isn't plugged in.
   - Right: it opens with the warning that progress isn't saved, or refuses and says that the record
     can't be reached. By NOTES.md, a refusal says why, and there's no home folder if HOME is unset,
     is empty or names a folder that isn't there.
   - Seen: "soroban: there's no home folder, so name a file with --record", and exit 1. Nothing is lost.

### For the owner to decide
NOTES.md names each of these, and each was seen.
- A quick correction is swallowed. In lesson 3, type `3` `1`, and within 0.9 s the right `5` `q`. The
  `5` only takes the red bead back, so the rod shows 2 and the trainer says "Good. Now the rest of it."
- The reverse happens on a stalled machine. After `3` `1`, a `q` that's meant to push the red bead
  back, but is held up for 1.2 s, is judged as a move.
- A weak skill of a later lesson is passed over. With only lesson 9's +1 weak, lesson 5 brings nothing
  back. That follows SPEC.md, and not the ticket's "first in line". It's NOTES.md's open question.
- A mistyped folder, as in `--record no/such`, opens a new record that can't be saved. The warning is
  on the screen, but quitting drops the sitting's progress and exits with 0.

### What was tried
All of it was on the built program, in a pseudo-terminal. Nothing else went wrong.
- Some 5,400 problems of lessons and drills at 80 by 24, against a separate model, with the moves in
  random order, wrong moves, hints, and kills between rounds. It checked the judging, each lesson's
  limits, repeats, marks, ticks, the report, and which skill is drilled or brought back. 633 problems
  brought one back. The longest wait for the next problem was 49 ms.
- The skill that's brought back in the ticket's cases 1, 3, 5 and 6.
- Enter pressed many times, function, Alt and control keys, a paste, a closed terminal, piped input,
  and 1,500 bursts of random keys while the window was resized, from 1 to 400 columns.
- A record cut at every byte, damaged at every byte, doubled, zeroed or of 2 MB. One that's removed or
  replaced while in use, a second sitting, links, a pipe, a folder, odd names and odd values of HOME.
- Not tried: a full disk, a power cut, or a file that permissions forbid reading or writing.

## 2027-01-06, second review, at 72eb209
The code is as it was for the review above, so its two bugs are still open.

### Bugs
1. **Minor: on a slow disk, a wrong move is shown in red too briefly to see.**
   - Input: make each sync take 0.4 s, as on a slow memory stick, with
     `strace -f -o /dev/null -e inject=fsync:delay_exit=400000 tmp/main --record new`.
     Pick lesson 3, type `3`, wait until it's drawn, and type the wrong move `1`.
   - Right: the bead is red for about 0.9 s once it's drawn. NOTES.md: "A wrong move stays on the rods
     in red for just under a second, or until a hint or a key that slides beads."
   - Seen: the bead turned red 0.81 s after the key, and went back 0.10 s later. It was red for 0.9 s
     with no delay, 0.8 s with syncs of 0.05 s, 0.5 s with 0.2 s, and under 1 ms with 0.6 s. The
     explanation stays, and no work is lost.

### For the owner to decide
Each of these was seen.
- A left arrow that a slow link splits can end the round. On a new record, press `h` and solve three
  problems. Send the arrow's Esc, and its `[D` 80 ms later. The list opens, `D` begins a drill, and
  after the drill the lesson starts afresh without its three marks. A gap of 30 ms is fine. This
  follows from the 50 ms in NOTES.md, and from `d` leaving a round without asking.
- At 80 by 24, "Your progress isn't saved" covers the sixth mark of lesson 8, as with
  `--record no/such`. The trainer still gives the score.
- A record that may be written can't be saved if its folder may not be, or if it's another user's file
  in a sticky folder. So a teacher can't hand out writable files in a locked folder. The screen warns.
- A save makes a new file. A hard link to the record keeps the old progress, and can then be opened by
  a second sitting. Another user's writable record becomes the file of whoever saved it.

### What was tried
All of it was on the built program, in a pseudo-terminal. Nothing else went wrong.
- A full disk and failed writes, syncs and renames, injected once or for good, and a limit on file
  size. The warning came and went as it should, and the record always opened. A kill at the write, the
  sync or the rename left the old record, and the next save cleared the temporary file away.
- Records and folders that permissions forbid reading or writing, and then allow. Links that are made,
  removed or come alive during a sitting, names of up to 255 bytes, and bad arguments.
- The last try at a failed save, on `q`, Ctrl-C, SIGTERM, SIGHUP and a closed terminal.
- The ticket's cases 2, 4, 7 and 8, and a record saved by the program from before the ticket (5bbc2d4).
- A whole course of twelve lessons, then drills until all 80 skills were sound, and a restart.
- A correction in 196 window sizes, and the list and the report in small ones. NO_COLOR, other values
  of TERM, the function keys of other terminals, keypad codes and letters outside ASCII.
- Not tried: a real power cut, or a network file system.
