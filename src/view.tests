// A Session runs the view with no terminal.
import ./abacus { Move }

const left = "\x1b[D"
const right = "\x1b[C"

type Pupil { app: App, session: ui.Session }

fn Pupil.new(size: (Int, Int) = (80, 24)) -> Pupil {
  Pupil { app: App.new(1), session: ui.Session.new(size) }
}

// Returns the screen after these keys.
fn Pupil.types(edit self, typed: Str) -> Text {
  @session.send_keys(typed, uses_alt: false)
  @session.render((edit provider) => with ui.View = edit provider { show(edit @app) }).text()
}

fn Pupil.makes(edit self, move: Move) -> Text {
  @types("{keys.for_rods[move.rod]}{keys.for_stroke(move)}")
}

fn Pupil.solves(edit self) -> Text {
  while @app.attempt.hint() is some(move) { _ = @makes(move) }
  @types("")
}

test "the numbers stand beside the abacus, with the step to do" {
  var pupil = Pupil()
  screen = pupil.types("")
  first = pupil.app.attempt.problem.terms[0]
  expect screen.contains("Lesson 1: Unit beads") and screen.contains("[m]")
  expect screen.contains("▸   {first}") and screen.contains("Add {first} on the ones rod.")
}

test "arrows and letters pick a rod, and the arrows stop at each end" {
  var pupil = Pupil()
  expect pupil.types(right).contains("[m]")
  expect pupil.types(left + left).contains("[b]")
  expect pupil.types("z" + left).contains("[z]")
  expect pupil.types("N").contains("[n]")
}

test "a wrong move is explained, shown for a moment and taken back" {
  var pupil = Pupil()
  screen = pupil.types("5")
  expect screen.contains("The five bead should stay") and screen.contains("is a direct move")
  expect scene(pupil.app).beads.value() == 5 and pupil.app.attempt.beads.value() == 0

  pupil.session.advance(slip_time)
  expect pupil.types("").contains("The five bead should stay")
  expect scene(pupil.app).beads.value() == 0
}

test "a quick pupil needn't wait for a wrong move to be taken back" {
  var pupil = Pupil()
  first = pupil.app.attempt.problem.terms[0]
  expect pupil.types("5{first}").contains("Good.")
  expect scene(pupil.app).beads.value() == first
}

test "Enter sets another problem, but only once this one is solved" {
  var pupil = Pupil()
  first = pupil.app.attempt.problem
  _ = pupil.types("\r")
  expect pupil.app.attempt.problem == first
  expect pupil.solves().contains("That's it: {first.terms.sum()}.")

  _ = pupil.types("1q")
  expect pupil.app.attempt.beads.value() == first.terms.sum()
  _ = pupil.types("\r")
  expect pupil.app.attempt.beads.value() == 0 and not pupil.app.attempt.is_solved()
}

test "a hint names the keys and lights the beads, but moves nothing" {
  var pupil = Pupil()
  first = pupil.app.attempt.problem.terms[0]
  _ = pupil.types("n")
  expect pupil.types("h").contains("On the ones rod, push up {first}")
  expect scene(pupil.app).highlight == Highlight { rod: 0, other: first, tone: :hinted }
  expect pupil.app.attempt.beads.value() == 0 and pupil.app.selected == 1

  _ = pupil.types("m{first}")
  expect scene(pupil.app).highlight is none
}
