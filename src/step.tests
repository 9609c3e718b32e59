import ./helpers { showing, step_of }

fn technique_for(number: Int, change: Int) -> Technique { step_of(number, change).technique() }

test technique_for {
  1, 3      => :unit_beads
  9, -4     => :unit_beads
  2, 5      => :five_bead
  8, -7     => :five_bead
  3, 4      => :five_complement
  6, -3     => :five_complement
  8, 3      => :ten_complement
  5, 5      => :ten_complement
  11, -3    => :ten_complement
  6, 7      => :ten_with_five
  13, -7    => :ten_with_five
  49, 1     => :ten_with_five
  50, -1    => :ten_with_five
  99, 1     => :long_carry
  496, 7    => :long_carry
  100, -1   => :long_carry
  9_950, 50 => :long_carry
  90, 9     => :five_bead
  909, 1    => :ten_complement
}

test "a carry runs through every nine, and a borrow through every zero" {
  expect step_of(999_999, 1).after == showing(1_000_000)
  expect step_of(5_000_003, -40).after == showing(4_999_963)
}

test "there's no step below zero, or past the last rod" {
  expect Step.on(showing(39), 1, :subtract, 4) is none
  expect Step.on(showing(abacus.max_value), 0, :add, 1) is none
}
