// Returns the first lesson that may set this column.
fn first_lesson(terms: [Term]) -> Lesson? {
  Lesson.all.first_where(candidate => Problem.of(candidate, terms) is not none)
}

test first_lesson {
  [1, 3, -2] => :unit_beads
  [6, -1]    => :five_bead
  [3, 4]     => :add_with_five
  [6, -3]    => :subtract_with_five
  [8, 3]     => :add_with_ten
  [11, -3]   => :subtract_with_ten
  [6, 7]     => :add_with_both
  [49, 1]    => :add_with_both
  [50, -1]   => :subtract_with_both
  [99, 1]    => :carry_into_nine
  [100, -1]  => :borrow_from_zero
}

test "a digit is judged on the beads that the digits to its left have just set" {
  // Neither number has a nine, but adding the 60 makes one, and then the carry runs into it.
  expect first_lesson([38, 63]) == :carry_into_nine
  expect first_lesson([121, -23]) == :borrow_from_zero

  // The tens go from 2 to 4, so the carry needs a complement of five.
  expect first_lesson([28, 23]) == :add_with_both
}

test "numbers are worked from left to right, and zeros are skipped" {
  problem = Problem.of(:long_sums, [305, -21]) else panic("it was refused")
  expect problem.tasks.map(task => (task.term, task.step.after.value()))
    == [(0, 300), (0, 305), (1, 285), (1, 284)]
}

test "no lesson sets a column that's empty, goes below zero or overflows" {
  expect first_lesson([]) is none
  expect first_lesson([0]) is none
  expect first_lesson([3, -4, 5]) is none
  expect first_lesson([abacus.max_value, 1]) is none
  expect first_lesson([abacus.max_value, -abacus.max_value]) == :five_bead
}
