import ./helpers { minus, plus, showing }

test "the rods are read as a decimal number" {
  number = each(0, 7, 905, 1_234_567, max_value)
  expect showing(number).value() == number
}

test "a move slides the beads of one rod" {
  expect showing(21).after(plus(3)) == showing(24)
  expect showing(21).after(plus(7, rod: 1)) == showing(91)
  expect showing(98).after(minus(5)) == showing(93)
}

test "a move can't use beads that aren't there" {
  expect showing(3).after(plus(4)) is none
  expect showing(5).after(plus(5)) is none
  expect showing(5).after(minus(1)) is none
  expect showing(14).after(minus(5)) is none
}

test "sliding the same beads back undoes a move" (beads: Abacus, rod: Rod, amount: Amount) {
  if beads.after(plus(amount, rod)) is some(moved) {
    expect moved.after(minus(amount, rod)) == beads
  }
}
