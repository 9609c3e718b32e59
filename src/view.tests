// Long runs through the whole view. The tests of one screen or one rule have files of their own.
import random { Rng }
import ./abacus { Direction, Move }
import ./coach
import ./helpers { keys_for, showing }
import ./lesson { Lesson }
import ./pupil { Pupil, down, escape, home, left, right }
import ./screen { green, red }
import ./textbook { Slide }
import ./round

test "README.md's first sum goes as it says, for a new pupil or one who has practiced" {
  var pupil = Pupil()
  has_practiced = each(false, true)
  if has_practiced { pupil.picks(9) }
  expect pupil.types(escape).contains("3  Adding with five")

  opened = pupil.sees(after: (if has_practiced { home } else { "" }) + down + down + "\r")
  expect opened.numbers() == [3, 4] and opened.beads() == 0
  expect opened.words().starts_with("Add 3 on the ones rod.")
  for (key, beads, words) in [
    ("3", 3, "Add 4 on the ones rod."),
    ("5", 8, "Good. Now the rest of it."),
    ("q", 7, "That's it: 7."),
    ("\r", 0, " on the ones rod."),
  ] {
    seen = pupil.sees(after: key)
    expect seen.beads() == beads and seen.words().contains(words)
  }
}

test "a pupil who knows the textbook passes any lesson from the screen alone" {
  number = each(1..=12)
  var pupil = Pupil(), rng = random.new(number)
  pupil.picks(number)
  for _ in 0..6 {
    seen = pupil.sees()
    expect seen.heading().starts_with("Lesson {number}: ") and seen.beads() == 0
    hardest = textbook.lessons_needed(seen.numbers()).max() else panic("there's nothing to do")
    expect hardest == number or hardest <= 10 < number
    pupil.works_from_the_screen(edit rng, (edit _, _, _) => {})
    _ = pupil.types("\r")
  }

  expect pupil.sees().heading().starts_with("Lesson {min(number + 1, 12)}: ")
  ticked = pupil.types(escape).lines().filter(line => line.contains("✓"))
  expect ticked.size == 1 and ticked[0].contains(" {number}  ")
}

// Makes a wrong move, more often than not on a rod that has work left, and sees it taken back.
fn Pupil.slips(edit self, edit rng: Rng, total: Int, due: [Slide]) {
  rod = if rng.chance(0.6) { due[0].rod } else { rng.below(7) }
  move = Move { rod, direction: Direction.all[rng.below(2)], amount: 1 + rng.below(9) }
  if textbook.slides_in(move).all(slide => due.has(slide)) { return }

  // A move that asks for beads which the rod doesn't have can't be shown.
  slipped = textbook.change_made(total, move)
  seen = @sees(after: keys_for(move))
  expect seen.beads() == total + slipped and seen.worth_in(red) == slipped.abs()

  :judged(_, :wrong(mistake)) = @app.remark else panic("a wrong move passed")
  step = @app.round.attempt.task()?.step else panic("a wrong move solved the problem")
  correction = coach.correction(step, showing(total), move, mistake)
  expect seen.words() == "{coach.instruction(step)} {correction} {coach.reason(step)}"

  // Half of the time the pupil doesn't wait, and pushes any red beads back by hand.
  if rng.chance(0.5) {
    if slipped == 0 { return }
    _ = @makes(Move { ..move, direction: move.direction.opposite() })
  } else {
    @waits(1s)
  }

  later = @sees()
  expect later.beads() == total and later.worth_in(red) == 0 and later.words() == seen.words()
}

// Asks for a hint, whose words and beads have to show the same move, and one that's due.
fn Pupil.reads_a_hint(edit self, total: Int, due: [Slide]) {
  selected = @app.selected
  seen = @sees(after: "h")
  expect seen.beads() == total and seen.worth_in(red) == 0 and seen.picked_rods() == [selected]

  :hint(move) = @app.remark else panic("there's no hint")
  expect textbook.slides_in(move).all(slide => due.has(slide))
  expect seen.words().contains(coach.hint(move, selected))
  expect seen.worth_in(green) == move.amount * 10.pow(move.rod)
}

test "wrong moves and hints are shown at any point of a problem, and cost none of the work" {
  lesson = each(Lesson.all)
  var pupil = Pupil(), orders = random.new(1), rng = random.new(lesson.number())
  pupil.picks(lesson.number())
  for _ in 0..round.problem_count {
    pupil.works_from_the_screen(edit orders, (edit working, total, due) => {
      for _ in 0..rng.below(3) { working.slips(edit rng, total, due) }
      if rng.chance(0.3) { working.reads_a_hint(total, due) }
    })

    _ = pupil.types("\r")
  }
}

type Action = key(u8) | next_move | list | wait | resize(u8, u8)

test "no keys or window size can break the trainer" (lesson: Lesson, actions: List<Action>) {
  typed = ["1", "4", "5", "9", "w", "t", "o", "n", "m", "z", "h", "r", "d", "\r", left, right, down]
  var pupil = Pupil()
  pupil.picks(lesson.number())
  for action in actions {
    match action {
      :key(choice) => pupil.session.send_keys(typed[choice % typed.size])
      :next_move => if pupil.app.page is :abacus and pupil.app.round.attempt.hint() is some(move) {
        _ = pupil.makes(move)
      }
      :list => pupil.session.send_keys(escape)
      :wait => pupil.waits(1s)
      :resize(columns, rows) => pupil.session.resize((columns, rows / 3))
    }

    _ = pupil.types("")
  }

  for _ in 0..2 {
    if pupil.app.page is not :abacus { _ = pupil.types(escape) }
  }

  if not pupil.types("").contains("▼") { pupil.session.resize((80, 24)) }
  _ = pupil.solves()
  expect practice.scene(pupil.app).beads.value() == pupil.app.round.attempt.problem.terms.sum()
}
