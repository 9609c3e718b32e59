// The lessons, in the order that they're taught, and which steps each of them may set.
import ./abacus { Direction }
import ./step { Step, Technique }

pub table Lesson     | title: Str {
  unit_beads         | "Unit beads"
  five_bead          | "The five bead"
  add_with_five      | "Adding with five"
  subtract_with_five | "Subtracting with five"
  add_with_ten       | "Adding with ten"
  subtract_with_ten  | "Subtracting with ten"
  add_with_both      | "Adding with ten and five"
  subtract_with_both | "Subtracting with ten and five"
  carry_into_nine    | "Carrying into a nine"
  borrow_from_zero   | "Borrowing from a zero"
  long_sums          | "Long sums"
  large_numbers      | "Large numbers"
}

pub fn Lesson.number(self) -> Int { Int(self) + 1 }

// Returns the lesson that introduces a technique.
pub table teaching(technique: Technique, direction: Direction) -> Lesson {
  :unit_beads      | _         => :unit_beads
  :five_bead       | _         => :five_bead
  :five_complement | :add      => :add_with_five
  :five_complement | :subtract => :subtract_with_five
  :ten_complement  | :add      => :add_with_ten
  :ten_complement  | :subtract => :subtract_with_ten
  :ten_with_five   | :add      => :add_with_both
  :ten_with_five   | :subtract => :subtract_with_both
  :long_carry      | :add      => :carry_into_nine
  :long_carry      | :subtract => :borrow_from_zero
}

pub fn Lesson.allows(self, step: Step) -> Bool {
  claim result == @holds_no_surprise(step)

  teaching(step.technique(), step.direction).number() <= @number()
}

// What a pupil must not meet before its lesson, in terms of the beads that have to move.
pub spec fn Lesson.holds_no_surprise(self, step: Step) -> Bool {
  (for_fives, for_tens, for_both, for_long_carry) = match step.direction {
    :add => (3, 5, 7, 9)
    :subtract => (4, 6, 8, 10)
  }

  (if step.moves_a_five() { @number() >= 2 })
    and (if step.swaps_a_five() { @number() >= for_fives })
    and (if step.rods_moved() > 1 { @number() >= for_tens })
    and (if step.rods_moved() > 1 and step.swaps_a_five() { @number() >= for_both })
    and (if step.rods_moved() > 2 { @number() >= for_long_carry })
}
