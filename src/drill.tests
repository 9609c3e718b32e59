// The drills that d begins.
import random
import ./helpers { keys_for, skill_of }
import ./pupil { Pupil, escape }
import ./record { Record }
import ./textbook

test "a drill takes the weak skills in turn, whether or not it needs help" (seed: Int) {
  var pupil = Pupil(seed: seed)
  pupil.picks(3, then: "3h")
  pupil.picks(9, then: "n9m9h")
  first = pupil.sees(after: escape + "d")
  expect first.heading() == "Drill: lesson 3's +4   · · · · · ·" and first.beads() == 0
  expect textbook.skills_needed(first.numbers()).has((3, 4))
  expect textbook.lessons_needed(first.numbers()).max() == 3
  expect first.words().ends_with(" rod.")

  (typed, mark) = each(("", "●"), ("h", "○"))
  _ = pupil.types(typed)
  _ = pupil.solves()
  second = pupil.sees(after: "\r")
  expect second.heading() == "Drill: lesson 9's +1   {mark} · · · · ·"
  expect textbook.skills_needed(second.numbers()).has((9, 1))
}

test "a drill ends with the third clean of its last skill" {
  var pupil = Pupil(seed: each(0..8)), rng = random.new(1), cleans = 0, solved = 0
  pupil.picks(7, then: "6h" + escape + "d")
  while cleans < 3 {
    seen = pupil.sees(after: "\r")
    expect seen.heading().starts_with("Drill: lesson 7's +7") and solved < 3
    cleans += textbook.skills_needed(seen.numbers()).count(needed => needed == (7, 7))
    solved += 1
    pupil.works_from_the_screen(edit rng, (edit _, _, _) => {})
    expect pupil.sees().words().contains("You solved") == (cleans >= 3)
  }

  ending = pupil.sees()
  expect ending.words()
    .contains("You solved {solved} of {solved} without help. 0 skills still wait.")
  expect not ending.heading().contains("·")
  back = pupil.sees(after: "\r")
  expect back.heading().starts_with("Lesson 7:") and back.numbers() == [6, 7]
  expect not pupil.types(escape).contains("✓")
}

test "a drill with a hint at every digit ends after six, and leads back to the pupil's lesson" {
  var pupil = Pupil()
  pupil.picks(7, then: "6h" + escape + "d")
  for _ in 0..6 {
    expect pupil.sees(after: "\r").heading().starts_with("Drill")
    while pupil.app.round.attempt.hint() is some(move) { _ = pupil.types("h" + keys_for(move)) }
  }

  waiting = pupil.skills(:weak).size
  expect pupil.sees()
    .words()
    .contains("You solved 0 of 6 without help. {waiting} skills still wait.")
  expect pupil.sees(after: each("", escape) + "\r").numbers() == [6, 7]
}

test "drills go through a passed lesson's unmet skills from the smallest, until all are sound" {
  var pupil = Pupil(seed: each(0..4))
  pupil.picks(7)
  for _ in 0..6 {
    _ = pupil.types("\r")
    _ = pupil.solves()
  }

  var later = Pupil(record: pupil.app.record)
  while later.skills(:unmet).first_where(known => known.0 == 7) is some((_, digit)) {
    if later.sees().heading().starts_with("Lesson 8:") { _ = later.types(escape + "d") }
    expect later.sees().heading().starts_with("Drill: lesson 7's +{digit}")
    _ = later.solves()
    _ = later.types("\r")
  }

  expect later.sees().heading().starts_with("Lesson 8:")
  expect later.skills(:sound).count(known => known.0 == 7) == 9
  listed = later.types(escape + "d")
  expect listed.contains("nothing to drill") and listed.count("✓") == 1 and listed.contains("✓  7")
}

test "six clean problems of a drill pass no lesson" {
  var known = Record.new()
  for number in 5..=10 {
    known.count(skill_of(number, if number % 2 == 1 { 1 } else { -1 }), :miss)
  }

  var pupil = Pupil(record: known)
  _ = pupil.types(escape + "d")
  for _ in 0..6 {
    _ = pupil.types("\r")
    _ = pupil.solves()
  }

  expect pupil.sees().heading() == "Drill: lesson 10's −1   ● ● ● ● ● ●"
  expect pupil.sees(after: "\r").heading().starts_with("Lesson 1:")
  expect not pupil.types(escape).contains("✓")
}

test "a drill's fourth problem brings nothing back" {
  var pupil = Pupil()
  pupil.picks(3, then: "3h" + escape + "d")
  for _ in 0..6 {
    seen = pupil.sees(after: "\r")
    expect seen.heading().starts_with("Drill") and seen.words().ends_with(" rod.")
    while pupil.app.round.attempt.hint() is some(move) { _ = pupil.types("h" + keys_for(move)) }
  }
}
