// The abacus itself: where its beads stand, and how they can slide. It knows nothing of technique.

pub const rod_count = 7
pub const max_value = 9_999_999

// Rods are counted from the right, so rod 0 holds the ones.
pub type Rod = Int where 0 <= it < rod_count

// What one rod shows. Its five bead is at the bar from 5 up, and so are `digit % 5` unit beads.
pub type Digit = Int where 0 <= it <= 9

pub type Amount = Int where 1 <= it <= 9

pub table Direction | sign: Int {
  add               | 1
  subtract          | -1
}

pub fn Direction.of(change: Int) -> Direction {
  if change < 0 { :subtract } else { :add }
}

pub table Direction.opposite(self) -> Direction {
  :add      => :subtract
  :subtract => :add
}

pub table place_value(rod: Rod) -> Int {
  0    => 1
  1    => 10
  2    => 100
  3    => 1_000
  4    => 10_000
  5    => 100_000
  else => 1_000_000
}

claim every rod: Rod {
  place_value(rod) == if rod == 0 { 1 } else { 10 * place_value(rod - 1) }
}

// One stroke on one rod. Adding slides beads to the bar, and subtracting slides them away. An
// amount from 6 up moves the five bead and some unit beads together.
pub data Move { rod: Rod, direction: Direction, amount: Amount }

pub data Abacus { digits: [Digit; rod_count] = [0; rod_count] }

pub fn has_five(digit: Digit) -> Bool { digit >= 5 }

pub fn units(digit: Digit) -> Int { digit % 5 }

// Returns whether a rod that shows `digit` has the beads to make this amount in one stroke.
pub fn can_slide(digit: Digit, direction: Direction, amount: Amount) -> Bool {
  // Afterward there are from none to four unit beads at the bar, and at most one five.
  claim result
    == (0 <= digit % 5 + direction.sign * (amount % 5) <= 4
      and 0 <= digit / 5 + direction.sign * (amount / 5) <= 1)

  match direction {
    :add => units(digit) + units(amount) <= 4 and not (has_five(amount) and has_five(digit))
    :subtract => units(digit) >= units(amount) and (has_five(digit) or not has_five(amount))
  }
}

pub fn Abacus.value(self) -> Int {
  claim 0 <= result <= max_value

  var total = 0
  for rod in 0..rod_count { total += @digits[rod] * place_value(rod) }
  total
}

// Returns the beads after the move, or none if the rod doesn't have the beads for it.
pub fn Abacus.after(self, move: Move) -> Abacus? {
  claim (result is not none) == can_slide(@digits[move.rod], move.direction, move.amount)
  claim if result is some(moved) {
    moved.value() == @value() + move.direction.sign * move.amount * place_value(move.rod)
  }

  if not can_slide(@digits[move.rod], move.direction, move.amount) { return none }
  var digits = @digits
  digits[move.rod] += move.direction.sign * move.amount
  Abacus { digits }
}
