import random
import ./helpers { attempt_at, minus, plus, showing }
import ./lesson { Lesson }
import ./problem { Term }
import ./setter

test "three plus four is the five down and one away" {
  var work = attempt_at([3, 4])
  expect work.play(plus(3)) == :step_done
  expect work.play(plus(5)) == :step_goes_on
  expect work.play(minus(1)) == :solved
  expect work.beads == showing(7) and work.hint() is none
}

test "a wrong move in the middle of a complement keeps the first half" {
  var work = attempt_at([8, 3])
  _ = work.play(plus(8))
  _ = work.play(plus(1, rod: 1))
  expect work.play(minus(3)) == :wrong(:too_many_units)
  expect work.beads == showing(18)
  expect work.play(minus(7)) == :solved
}

// Returns the hints for the second number, after these moves toward it.
fn hints(terms: [Term], moves: [Move]) -> List<Move> {
  var work = attempt_at(terms), shown = List<Move>()
  while work.task()?.term == 0 { _ = work.play(work.hint() else panic("no hint")) }
  for move in moves { expect work.play(move) is :step_goes_on }
  while work.hint() is some(move) {
    shown.push(move)
    expect work.play(move) is not :wrong(_)
  }

  shown
}

test hints {
  [1, 7], []            => [plus(7)]
  [3, 4], []            => [plus(5), minus(1)]
  [3, 4], [minus(1)]    => [plus(5)]
  [6, -3], []           => [plus(2), minus(5)]
  [8, 3], []            => [minus(7), plus(1, 1)]
  [11, -3], []          => [minus(1, 1), plus(7)]
  [6, 7], []            => [plus(2), minus(5), plus(1, 1)]
  [49, 1], [plus(5, 1)] => [minus(4, 1), minus(9)]
  [499, 1], []          => [minus(9), minus(9, 1), plus(5, 2), minus(4, 2)]
  [100, -1], []         => [minus(1, 2), plus(9, 1), plus(9)]
}

test "hints finish any problem, whatever the pupil has tried" (
  seed: Int,
  chosen: Lesson,
  tries: List<Move>,
) {
  var rng = random.new(seed)
  var work = Attempt.new(setter.make_up_for_lesson(edit rng, chosen, :harder))
  for move in tries {
    if not work.is_solved() { _ = work.play(move) }
  }

  while work.hint() is some(move) { expect work.play(move) is not :wrong(_) }
  expect work.beads == showing(work.problem.terms.sum())
}
