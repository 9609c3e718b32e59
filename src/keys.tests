import ./coach
import ./helpers { keys_for }
import ./pupil { Pupil }

test "the key guide lists those keys in the order of their amounts" {
  var pupil = Pupil()
  expect pupil.types("").lines()[22..24] == [
    " 1 2 3 4 5 6 7 8 9  add         ← → or z…m pick a rod",
    " q w e r t y u i o  take away   h hint   Esc lessons, quit",
  ]
}

test "a narrow window still lists every key" {
  var pupil = Pupil((60, 16))
  screen = pupil.types("")
  expect screen.contains("pick a rod") and screen.contains("Esc lessons, quit")
}

test "the keys that a hint names are that move's" {
  move = Move { rod: each(0..7), direction: each(Direction.all), amount: each(1..=9) }
  (for_rod, for_stroke) = (keys_for(move)[..1], keys_for(move)[1..])
  expect coach.hint(move, move.rod).ends_with(" Press {for_stroke}.")
  expect coach.hint(move, (move.rod + 1) % 7).ends_with(" Press {for_rod}, then {for_stroke}.")
}
