# Reviews

## 2027-01-06, at c6ca1dc

### Bugs, worst first
1. **A record that's copied over the one in use is overwritten, with no warning.**
   - Input: in `tmp/main --record backup`, pass lessons 3 and 8, press `h` in lesson 9, and stop.
     Start `tmp/main --record ann` on a new record. In another terminal, run `cp backup ann`. In the
     sitting, press `1`, Esc and `q`. Then open `ann` again.
   - Right: the save fails, the screen says "Your progress isn't saved", and `ann` keeps what was
     copied there. NOTES.md: "If a file with other contents takes its place, saves fail, so that
     nobody's progress is overwritten." That is what happens with `mv` in place of `cp`.
   - Seen: no warning, and exit 0. The copy had lesson 9, two ticks, 27 sound skills and a weak one.
     `ann` reopened on lesson 1, with no ticks and one sound skill. Text that was put there by
     `echo my notes > ann` was overwritten too.
2. **Minor: it says that there's no home folder when there is one.**
   - Input: `mkdir pupil; ln -s ../gone/r pupil/.soroban; HOME=pupil tmp/main`, with no folder `gone`,
     as when the record is linked to a drive that isn't plugged in.
   - Right: it opens with the warning that progress isn't saved, or refuses and says that the record
     can't be reached. By NOTES.md, a refusal says why, and there's no home folder if HOME is unset,
     is empty or names a folder that isn't there.
   - Seen: "soroban: there's no home folder, so name a file with --record", and exit 1. Nothing is lost.

### For the owner to decide
NOTES.md names each of these, and each was seen.
- A quick correction is swallowed. In lesson 3, type `3` `1`, and within 0.9 s the right `5` `q`. The
  `5` only takes the red bead back, so the rod shows 2 and the trainer says "Good. Now the rest of it."
- The reverse happens on a stalled machine. After `3` `1`, a `q` that's meant to push the red bead
  back, but is held up for 1.2 s, is judged as a move.
- A weak skill of a later lesson is passed over. With only lesson 9's +1 weak, lesson 5 brings nothing
  back. That follows SPEC.md, and not the ticket's "first in line". It's NOTES.md's open question.
- A mistyped folder, as in `--record no/such`, opens a new record that can't be saved. The warning is
  on the screen, but quitting drops the sitting's progress and exits with 0.

### What was tried
All of it was on the built program, in a pseudo-terminal. Nothing else went wrong.
- Some 5,400 problems of lessons and drills at 80 by 24, against a separate model, with the moves in
  random order, wrong moves, hints, and kills between rounds. It checked the judging, each lesson's
  limits, repeats, marks, ticks, the report, and which skill is drilled or brought back. 633 problems
  brought one back. The longest wait for the next problem was 49 ms.
- The skill that's brought back in the ticket's cases 1, 3, 5 and 6.
- Enter pressed many times, function, Alt and control keys, a paste, a closed terminal, piped input,
  and 1,500 bursts of random keys while the window was resized, from 1 to 400 columns.
- A record cut at every byte, damaged at every byte, doubled, zeroed or of 2 MB. One that's removed or
  replaced while in use, a second sitting, links, a pipe, a folder, odd names and odd values of HOME.
- Not tried: a full disk, a power cut, or a file that permissions forbid reading or writing.
