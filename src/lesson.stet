// The lessons, in the order that they're taught, and which steps each of them may set.
import ./abacus { Direction }
import ./step { Step, Technique }

// `digits` and `terms` give the size of a lesson's easier problems. A review teaches nothing new.
pub table Lesson     | title: Str                      | digits: Int | terms: Int | is_review: Bool {
  unit_beads         | "Unit beads"                    | 1           | 3          | false
  five_bead          | "The five bead"                 | 1           | 3          | false
  add_with_five      | "Adding with five"              | 1           | 2          | false
  subtract_with_five | "Subtracting with five"         | 1           | 2          | false
  add_with_ten       | "Adding with ten"               | 1           | 2          | false
  subtract_with_ten  | "Subtracting with ten"          | 2           | 2          | false
  add_with_both      | "Adding with ten and five"      | 1           | 2          | false
  subtract_with_both | "Subtracting with ten and five" | 2           | 2          | false
  carry_into_nine    | "Carrying into a nine"          | 2           | 2          | false
  borrow_from_zero   | "Borrowing from a zero"         | 3           | 2          | false
  long_sums          | "Long sums"                     | 2           | 4          | true
  large_numbers      | "Large numbers"                 | 5           | 2          | true
}

pub fn Lesson.number(self) -> Int {
  // The claims about what a lesson may set go by this number, so it has to be the lesson's place.
  claim Lesson.all.get(result - 1) == self

  Int(self) + 1
}

pub fn Lesson.next(self) -> Lesson? { Lesson.all.get(Int(self) + 1) }

// Returns the lesson that introduces a technique.
pub table teaching(technique: Technique, direction: Direction) -> Lesson {
  :unit_beads      | _         => :unit_beads
  :five_bead       | _         => :five_bead
  :five_complement | :add      => :add_with_five
  :five_complement | :subtract => :subtract_with_five
  :ten_complement  | :add      => :add_with_ten
  :ten_complement  | :subtract => :subtract_with_ten
  :ten_with_five   | :add      => :add_with_both
  :ten_with_five   | :subtract => :subtract_with_both
  :long_carry      | :add      => :carry_into_nine
  :long_carry      | :subtract => :borrow_from_zero
}

// Returns whether the step practices what this lesson is about.
pub fn Lesson.is_practiced_by(self, step: Step) -> Bool {
  @is_review or teaching(step.technique(), step.direction) == self
}

pub fn Lesson.allows(self, step: Step) -> Bool {
  claim result == @holds_no_surprise(step)

  teaching(step.technique(), step.direction).number() <= @number()
}

// What a pupil must not meet before its lesson, in terms of the beads that have to move.
pub spec fn Lesson.holds_no_surprise(self, step: Step) -> Bool {
  (for_fives, for_tens, for_both, for_long_carry) = match step.direction {
    :add => (3, 5, 7, 9)
    :subtract => (4, 6, 8, 10)
  }

  (if step.moves_a_five() { @number() >= 2 })
    and (if step.swaps_a_five() { @number() >= for_fives })
    and (if step.rods_moved() > 1 { @number() >= for_tens })
    and (if step.rods_moved() > 1 and step.swaps_a_five() { @number() >= for_both })
    and (if step.rods_moved() > 2 { @number() >= for_long_carry })
}
