// Short ways to write beads and moves in tests.
import ./abacus { Abacus, Amount, Direction, Move, Rod }
import ./attempt { Attempt }
import ./lesson { Lesson }
import ./problem { Problem, Term }
import ./skill { Skill }
import ./step { Step }

pub fn showing(number: Int) -> Abacus {
  var beads = Abacus {}
  for rod in 0..abacus.rod_count { beads.digits[rod] = number / 10.pow(rod) % 10 }
  beads
}

pub fn plus(amount: Amount, rod: Rod = 0) -> Move { Move { rod, direction: :add, amount } }

pub fn minus(amount: Amount, rod: Rod = 0) -> Move { Move { rod, direction: :subtract, amount } }

// Returns the step that changes `number` by one signed digit, such as 4 or -300.
pub fn step_of(number: Int, change: Int) -> Step {
  rod = "{change.abs()}".size - 1
  direction = Direction.of(change)
  Step.on(showing(number), rod, direction, change.abs() / 10.pow(rod)) else panic("it doesn't fit")
}

pub fn attempt_at(terms: [Term]) -> Attempt {
  Attempt.new(Problem.of(:long_sums, terms) else panic("it isn't a problem"))
}

pub fn skill_of(lesson_number: Int, digit: Int) -> Skill {
  Skill { lesson: Lesson.all[lesson_number - 1], digit }
}

// The keys are copied from README.md, so that a slip in the program's own table shows.
pub fn keys_for(move: Move) -> Text {
  amounts = if move.direction is :add { "123456789" } else { "qwertyuio" }
  "{"zxcvbnm".char_list()[6 - move.rod]}{amounts.char_list()[move.amount - 1]}"
}
