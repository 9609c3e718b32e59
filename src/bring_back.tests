// How a lesson's fourth problem brings back a weak skill.
import random
import ./helpers { skill_of }
import ./pupil { Pupil }
import ./screen { Screen }
import ./textbook

// Solves this many problems without help, none of which may bring a skill back, and goes on.
fn Pupil.solves_ordinary(edit self, count: Int) -> Screen {
  for _ in 0..count {
    expect not @sees().words().contains("brings back")
    _ = @solves()
    _ = @types("\r")
  }

  @sees()
}

fn Pupil.reaches_the_fourth(edit self, number: Int) -> Screen {
  @picks(number)
  @solves_ordinary(3)
}

// Leaves lesson 3's +4 weak, and one clean short of sound.
fn Pupil.nearly_mended() -> Pupil {
  var pupil = Pupil()
  for typed in ["3h", "35q", "35q"] { pupil.picks(3, then: typed) }
  expect pupil.skills(:weak) == [(3, 4)]
  pupil
}

// The sentence follows the instruction, and the textbook finds that skill in the numbers.
fn expect_brought_back(seen: Screen, number: Int, digit: Int) {
  signed = if digit > 0 { "+{digit}" } else { "−{-digit}" }
  expect seen.words().contains(" rod. This one brings back lesson {number}'s {signed}.")
  expect textbook.skills_needed(seen.numbers()).has((number, digit))
}

// Returns how many numbers there are, and how many digits the first has.
fn size_of_problem(seen: Screen) -> (Int, Int) { (seen.numbers().size, "{seen.numbers()[0]}".size) }

test "the fourth problem brings back a weak skill, and the other five don't" {
  var pupil = Pupil(seed: each(0..4))
  pupil.picks(3, then: "3h")
  fourth = pupil.reaches_the_fourth(5)
  expect_brought_back(fourth, 3, 4)
  expect size_of_problem(fourth) == (3, 2) and textbook.lessons_needed(fourth.numbers()).max() == 5
  expect fourth.heading() == "Lesson 5: Adding with ten   ● ● ● · · ·"

  _ = pupil.solves()
  expect not pupil.sees().words().contains("brings back")
  _ = pupil.types("\r")
  expect pupil.solves_ordinary(2).heading().starts_with("Lesson 6:")
}

test "the sentence gives way to a hint or a correction, and the problem is marked like any other" {
  var pupil = Pupil()
  pupil.picks(3, then: "3h")
  _ = pupil.reaches_the_fourth(5)
  (typed, said) = each(("h", "Press "), ("z1", "The millions rod doesn't change"))
  words = pupil.sees(after: typed).words()
  expect words.contains(said) and not words.contains("brings back")
  pupil.waits(1s)
  expect pupil.sees().words() == words

  _ = pupil.makes(pupil.app.round.attempt.hint() else panic("no hint"))
  expect_brought_back(pupil.sees(), 3, 4)
  for _ in 0..3 {
    _ = pupil.types("\r")
    _ = pupil.solves()
  }

  expect pupil.sees().heading().ends_with("● ● ● ○ ● ●")
  expect pupil.sees(after: "\r").heading().starts_with("Lesson 6:")
}

test "the skill that's first in line is brought back, even in another sitting" {
  subtracting = (4, "6h", -3)
  adding = (3, "3h", 4)
  (first, second) = each((subtracting, adding), (adding, subtracting))
  var pupil = Pupil()
  for (number, typed, _) in [first, second] { pupil.picks(number, then: typed) }

  var later = Pupil(record: pupil.app.record)
  expect_brought_back(later.reaches_the_fourth(5), first.0, first.2)
}

test "a skill that went wrong in this same round is brought back" {
  var pupil = Pupil(seed: each(0..4))
  pupil.picks(7, then: "6h")
  expect_brought_back(pupil.solves_ordinary(3), 7, 7)
}

test "a carry into a nine is brought back beside a borrow from a zero" {
  var pupil = Pupil()
  pupil.picks(9, then: "n9m9h")
  fourth = pupil.reaches_the_fourth(10)
  expect_brought_back(fourth, 9, 1)
  expect size_of_problem(fourth) == (3, 4) and textbook.lessons_needed(fourth.numbers()).has(10)
}

test "a review brings a skill back too, and the sentence stands whole at every move" {
  (number, size) = each((11, (5, 3)), (12, (3, 6)))
  var pupil = Pupil(), rng = random.new(1)
  pupil.picks(10, then: "b1h")
  expect size_of_problem(pupil.reaches_the_fourth(number)) == size
  pupil.works_from_the_screen(edit rng, (edit working, _, _) => {
    expect_brought_back(working.sees(), 10, -1)
  })
}

test "an unmet skill isn't brought back" {
  var pupil = Pupil()
  pupil.picks(7)
  _ = pupil.solves_ordinary(6)
  expect pupil.reaches_the_fourth(8).words().ends_with(" rod.")
  expect not pupil.app.record.line().is_empty() and pupil.skills(:weak).is_empty()
}

test "a later lesson's skill is passed over, and keeps its place in line" {
  var pupil = Pupil(), flawless = Pupil()
  pupil.picks(6, then: "n1m1h")
  fourth = pupil.reaches_the_fourth(5)
  expect fourth.words().ends_with(" rod.")
  expect fourth.numbers() == flawless.reaches_the_fourth(5).numbers()

  pupil.picks(3, then: "3h")
  expect_brought_back(pupil.reaches_the_fourth(5), 3, 4)
  expect pupil.app.record.line().first() == skill_of(6, -3)
}

test "a skill that turns sound earlier in the round isn't brought back" {
  var pupil = Pupil.nearly_mended()
  expect pupil.reaches_the_fourth(3).words().ends_with(" rod.")
}

test "a skill that's brought back counts as usual, and the sentence stays once it's sound" {
  var pupil = Pupil.nearly_mended(), rng = random.new(1), moves_once_sound = 0
  _ = pupil.reaches_the_fourth(5)
  pupil.works_from_the_screen(edit rng, (edit working, _, _) => {
    expect_brought_back(working.sees(), 3, 4)
    if working.skills(:sound).has((3, 4)) { moves_once_sound += 1 }
  })

  expect moves_once_sound > 0
}
