// How one lesson leads to the next.
import ./lesson { Lesson }
import ./pupil { Pupil, escape }
import ./round

test "a pupil climbs through every lesson" {
  var pupil = Pupil()
  for lesson in Lesson.all {
    expect pupil.types("").contains("Lesson {lesson.number()}: {lesson.title}")
    for solved in 1..=round.problem_count {
      screen = pupil.solves()
      expect screen.count("●") == solved and screen.count("·") == 6 - solved
      expect screen.contains("You solved 6 of 6") == (solved == round.problem_count)
      _ = pupil.types("\r")
    }
  }

  expect pupil.app.round.lesson == :large_numbers
  expect pupil.types(escape).count("✓") == 12
}

test "a lesson that took a lot of help is offered again" {
  var pupil = Pupil(), screen = ""
  for _ in 0..round.problem_count {
    _ = pupil.types("\rh")
    screen = pupil.solves()
  }

  expect screen.count("○") == 6 and screen.contains("You solved 0 of 6")
  expect pupil.types("\r").contains("Lesson 1")
  expect not pupil.types(escape).contains("✓")
}

test "the pupil's lesson is the one last begun, or the next once it's passed" {
  (number, hints, expected) = each((3, 2, 4), (3, 3, 3), (12, 0, 12))
  var pupil = Pupil()
  pupil.picks(number)
  for position in 0..6 {
    expect pupil.app.record.lesson.number() == number
    _ = pupil.types(if position < hints { "\rh" } else { "\r" })
    _ = pupil.solves()
  }

  expect pupil.app.record.lesson.number() == expected
  pupil.picks(number)
  expect pupil.app.record.lesson.number() == number
}
