import ./helpers { minus, plus, showing, step_of }

fn reason_for(number: Int, change: Int) -> Text { reason(step_of(number, change)) }

test "each technique is explained from the beads that stand on the rods" {
  expect reason_for(1, 3) == "1 + 3 is a direct move: push up 3 unit beads."
  expect reason_for(80, -60) == "8 − 6 is a direct move: lift the five and pull down 1 unit bead."
  expect reason_for(3, 4)
    == "3 + 4 is short of unit beads, so use five: bring down the five, and pull down 1 unit bead."
  expect reason_for(6, -3)
    == "6 − 3 is short of unit beads, so use five: lift the five, and push up 2 unit beads."
  expect reason_for(8, 3) == "8 + 3 passes 9, so use ten: take away 7, and add 1 on the tens rod."
  expect reason_for(53, -7)
    == "3 − 7 is below 0, so use ten: add 3 (+5 −2), and take away 1 (+4 −5) on the tens rod."
  expect reason_for(4_996, 7)
    == "6 + 7 passes 9, so use ten: take away 3 (+2 −5). The carry runs into a 9: "
      + "clear each 9 on the way, and add 1 (+5 −4) on the thousands rod."
  expect reason_for(100, -1)
    == "0 − 1 is below 0, so use ten: add 9. The borrow runs into a 0: "
      + "make each 0 on the way a 9, and take away 1 on the hundreds rod."
}

fn correction_for(number: Int, change: Int, move: Move) -> Text {
  current = step_of(number, change)
  found = judge.mistake(current, current.before, move) else panic("the move is right")
  correction(current, current.before, move, found)
}

test correction_for {
  3, 4, plus(4)    => "This rod has only 1 unit bead to push up."
  5, -1, minus(1)  => "This rod has no unit beads to pull down."
  5, 5, plus(5)    => "The five bead is already down."
  12, -5, minus(5) => "The five bead is already up."
  3, 4, plus(1)    => "The unit beads go down here."
  1, 5, plus(1)    => "The unit beads should stay where they are."
  1, 3, plus(1)    => "Too few unit beads. Slide them all in one stroke."
  0, 1, plus(2)    => "Too many unit beads."
  3, 4, plus(1, 1) => "The tens rod doesn't change in this step."
  0, 20, plus(3)   => "Not the ones rod now: work from left to right."
}

test "a rod that's done is left alone" {
  expect correction(step_of(8, 3), showing(1), plus(1), :rod_is_done)
    == "The ones rod is already right. The rest is on another rod."
}

test hint {
  plus(5), 0     => "On the ones rod, bring down the five. Press 5."
  minus(7, 1), 0 => "On the tens rod, lift the five and pull down 2 unit beads. Press n, then u."
}
