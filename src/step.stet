// A step adds or subtracts one digit on one rod. Its technique follows from the beads that stand
// on the rods when it begins.
import ./abacus {
  Abacus, Amount, Digit, Direction, Rod, can_slide, has_five, place_value, rod_count,
}

pub type Technique =
  | unit_beads       // a direct move that leaves the five bead alone
  | five_bead        // a direct move that uses it
  | five_complement  // 3 + 4 is + 5 - 1
  | ten_complement   // 8 + 3 is - 7 + 10
  | ten_with_five    // a complement of ten, with a complement of five in one half or both
  | long_carry       // a carry that runs into a nine, or a borrow into a zero

pub type Step {
  pub readonly rod: Rod,
  pub readonly direction: Direction,
  pub readonly amount: Amount,
  pub readonly before: Abacus,
  pub readonly after: Abacus,
}
  claim @after.value() == @before.value() + @direction.sign * @amount * place_value(@rod)
  claim every at in 0..rod_count {
    @after.digits[at] == (@before.digits[at] + @direction.sign * @amount_due(at)).floor_mod(10)
  }

// The step's own rod takes its amount. Each rod to the left takes one if its neighbor went round.
spec fn Step.amount_due(self, at: Rod) -> Int {
  if at < @rod { return 0 }
  if at == @rod { return @amount }
  if @direction.sign * (@after.digits[at - 1] - @before.digits[at - 1]) < 0 { 1 } else { 0 }
}

// Returns none if the result would be negative, or too large for the abacus.
pub fn Step.on(before: Abacus, rod: Rod, direction: Direction, amount: Amount) -> Step? {
  claim (result is not none)
    == (0 <= before.value() + direction.sign * amount * place_value(rod) <= abacus.max_value)
  claim if result is some(step) {
    step.before == before
      and step.rod == rod
      and step.direction == direction
      and step.amount == amount
  }

  var digits = before.digits, change = direction.sign * amount
  for at in 0..rod_count {
    if at < rod { continue }
    sum = digits[at] + change
    digits[at] = sum.floor_mod(10)
    change = sum.floor_div(10)
  }

  if change != 0 { return none }
  Step { rod, direction, amount, before, after: Abacus { digits } }
}

// Returns whether the rod can take the amount with no carry or borrow.
fn has_room(digit: Digit, direction: Direction, amount: Amount) -> Bool {
  0 <= digit + direction.sign * amount <= 9
}

pub fn Step.technique(self) -> Technique {
  // Each technique is known by the beads that it moves.
  claim (result is :unit_beads | :five_bead) == (@rods_moved() == 1 and not @swaps_a_five())
  claim (result is :unit_beads) == (@rods_moved() == 1 and not @moves_a_five())
  claim (result is :five_complement) == (@rods_moved() == 1 and @swaps_a_five())
  claim (result is :ten_complement) == (@rods_moved() == 2 and not @swaps_a_five())
  claim (result is :ten_with_five) == (@rods_moved() == 2 and @swaps_a_five())
  claim (result is :long_carry) == (@rods_moved() > 2)

  digit = @before.digits[@rod]
  if can_slide(digit, @direction, @amount) {
    return if has_five(@amount) { :five_bead } else { :unit_beads }
  }

  if has_room(digit, @direction, @amount) { return :five_complement }

  neighbor = @before.digits[@rod + 1]
  if not has_room(neighbor, @direction, 1) { return :long_carry }

  is_direct =
    can_slide(digit, @direction.opposite(), 10 - @amount) and can_slide(neighbor, @direction, 1)
  if is_direct { :ten_complement } else { :ten_with_five }
}

// These describe a step only by comparing the beads before it and after it.

pub spec fn Step.rods_moved(self) -> Int {
  range_list(0, rod_count).count(rod => @before.digits[rod] != @after.digits[rod])
}

pub spec fn Step.moves_a_five(self) -> Bool {
  any rod in 0..rod_count { @before.digits[rod] / 5 != @after.digits[rod] / 5 }
}

// On some rod, the five bead goes to the bar while unit beads leave it, or the reverse.
pub spec fn Step.swaps_a_five(self) -> Bool {
  any rod in 0..rod_count {
    (from, to) = (@before.digits[rod], @after.digits[rod])
    (to / 5 > from / 5 and to % 5 < from % 5) or (to / 5 < from / 5 and to % 5 > from % 5)
  }
}
