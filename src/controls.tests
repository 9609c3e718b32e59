import ./helpers { keys_for }
import ./pupil { Pupil, down, left, right }

test "arrows and letters pick a rod, and the arrows stop at each end" {
  var pupil = Pupil()
  expect pupil.types(right).contains("[m]")
  expect pupil.types(left + left).contains("[b]")
  expect pupil.types("z" + left).contains("[z]")
  expect pupil.types("N").contains("[n]")
}

test "the rod stays picked for the next problem, but a lesson begins on the ones rod" {
  var pupil = Pupil()
  second = pupil.sees(after: "13wb\r")
  expect second.heading().ends_with("● · · · · ·") and second.answer() is none
  expect second.picked_rods() == [2]
  pupil.picks(1)
  expect pupil.sees().picked_rods() == [0]
}

test "each key makes the move that README.md gives it, even with Caps Lock on" {
  move = Move { rod: each(0..7), direction: each(Direction.all), amount: each(1..=9) }
  for typed in [keys_for(move), keys_for(move).upper_ascii()] {
    var pupil = Pupil()
    _ = pupil.types(typed)
    expect pupil.app.remark is :judged(made, _) and made == move
  }
}

test "each key for a hint, or for going on, works" {
  var pupil = Pupil()
  expect pupil.types(each("h", "H", "?")).contains("On the ones rod")
  _ = pupil.solves()
  expect not pupil.types(each("\r", " ")).contains("That's it")
}

test "Enter sets another problem, but only once this one is solved" {
  var pupil = Pupil()
  first = pupil.app.round.attempt.problem
  _ = pupil.types("\r")
  expect pupil.app.round.attempt.problem == first
  expect pupil.solves().contains("That's it: {first.terms.sum()}.")

  _ = pupil.types("1q")
  expect pupil.app.round.attempt.beads.value() == first.terms.sum()
  _ = pupil.types("\r")
  expect pupil.app.round.attempt.beads.value() == 0 and not pupil.app.round.attempt.is_solved()
}

test "a key with no meaning changes nothing" {
  var pupil = Pupil()
  before = pupil.types("n")
  expect pupil.types(each("0", "p", "a", "é", "\t", "\x7f", "\x17", down)) == before
}

test "bead keys and hints work in just those windows that draw the abacus" {
  size = (each(0, 20, 45, 51, 52, 53, 80, 200), each(0, 3, 14, 15, 24))
  var pupil = Pupil()
  before = pupil.types("1")
  pupil.session.resize(size)
  is_drawn = pupil.types(each("2", "3", "q", "h", "?")).contains("▼")
  expect is_drawn == (size.0 >= 52 and size.1 >= 15)

  pupil.session.resize((80, 24))
  expect (pupil.types("") != before) == is_drawn
}
