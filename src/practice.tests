import ./coach
import ./helpers { keys_for }
import ./lesson { Lesson }
import ./pupil { Pupil }
import ./screen { Screen }

test "the numbers stand beside the abacus, with the step to do" {
  var pupil = Pupil()
  screen = pupil.types("")
  first = pupil.app.round.attempt.problem.terms[0]
  expect screen.contains("Lesson 1: Unit beads") and screen.contains("[m]")
  expect screen.contains("▸   {first}") and screen.contains("Add {first} on the ones rod.")
}

test "the dots on the bar mark the ones, the thousands and the millions" {
  var pupil = Pupil()
  expect pupil.sees().dotted_rods() == [0, 3, 6]
}

test "a hint names the keys and lights the beads, but moves nothing" {
  var pupil = Pupil()
  first = pupil.app.round.attempt.problem.terms[0]
  _ = pupil.types("n")
  expect pupil.types("h").contains("On the ones rod, push up {first}")
  expect scene(pupil.app).highlight == Highlight { rod: 0, other: first, tone: :hinted }
  expect pupil.app.round.attempt.beads.value() == 0 and pupil.app.selected == 1

  _ = pupil.types("m{first}")
  expect scene(pupil.app).highlight is none
}

// The words are all there in their usual 28 columns, so the abacus hasn't narrowed to make room.
fn expect_to_fit(seen: Screen, words: Str) {
  expect seen.words().contains(words) and seen.first_column_of_words() == 80 - 28
}

test "all that the trainer says fits on a screen of 80 by 24" {
  lesson = each(Lesson.all)
  var pupil = Pupil()
  pupil.picks(lesson.number())
  for _ in 0..round.problem_count {
    while pupil.app.round.attempt.task() is some(task) {
      if pupil.app.round.is_on_example() { expect_to_fit(pupil.sees(), coach.introduction(lesson)) }

      expect_to_fit(pupil.sees(after: "zo"), coach.reason(task.step))
      expect_to_fit(pupil.sees(after: "h"), coach.reason(task.step))
      _ = pupil.makes(pupil.app.round.attempt.hint() else panic("no hint"))
    }

    expect_to_fit(pupil.sees(), "Press Enter to go on.")
    _ = pupil.types("\r")
  }
}

test "a short window shows the whole of an explanation" {
  var pupil = Pupil((80, 16))
  pupil.picks(11)
  expect pupil.sees(after: "n4m7n3").words().ends_with("and pull down 2 unit beads.")
}

// Types the same keys in both windows. The small one may leave words out only if it says so, and
// the abacus has already shrunk to 23 columns, which is the least that it can be drawn in.
fn compare_words(edit small: Pupil, edit roomy: Pupil, typed: Str) {
  (frame, whole) = (small.frame_after(typed), roomy.sees(after: typed))
  seen = Screen.of(frame)
  expect seen.numbers() == whole.numbers() and not frame.text().contains("Too small")
  if seen.words() != whole.words() {
    expect seen.words().ends_with("Enlarge the window for more.")
    expect seen.first_column_of_words() == 24
  }
}

test "in any window that holds the abacus, the trainer is heard out or asks for more room" {
  (lesson, size) = (each(Lesson.all), each((52, 15), (60, 18), (80, 15), (80, 20), (160, 15)))
  var small = Pupil(size), roomy = Pupil((80, 40))
  small.picks(lesson.number())
  roomy.picks(lesson.number())
  for _ in 0..round.problem_count {
    while roomy.app.round.attempt.hint() is some(move) {
      for typed in ["", "zo", "h", keys_for(move)] { compare_words(edit small, edit roomy, typed) }
    }

    compare_words(edit small, edit roomy, "\r")
  }
}
