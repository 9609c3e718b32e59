// A problem is a column of numbers to add and subtract, starting from a clear abacus. Each number
// is worked from left to right, with one step for each digit that isn't zero.
import ./abacus { Abacus, Amount, Direction, place_value, rod_count }
import ./lesson { Lesson }
import ./skill { Skill }
import ./step { Step }

// A number in the column, which is negative if it's to be subtracted.
pub type Term = Int where -abacus.max_value <= it <= abacus.max_value

// A step, and the position in the column of the term that it belongs to.
pub data Task { term: Size, step: Step }

pub type Problem {
  pub readonly lesson: Lesson,
  pub readonly terms: List<Term>,
  pub readonly tasks: List<Task>,
}
  claim @tasks.size > 0 and leads_to(@tasks, @tasks[@tasks.size - 1].step.after)
  claim @tasks[@tasks.size - 1].step.after.value() == @terms.sum()
  claim every task in @tasks { @lesson.holds_no_surprise(task.step) }
  // The steps are the column's digits in reading order, with none added, changed or left out.
  claim @tasks.map(task => task.digit()) == digits_of_column(@terms)

// A digit in the column. Its value is negative if its number is to be subtracted.
spec data ColumnDigit { term: Int, rod: Int, value: Int }

spec fn Task.digit(self) -> ColumnDigit {
  ColumnDigit { term: @term, rod: @step.rod, value: @step.direction.sign * @step.amount }
}

spec fn digits_of_column(terms: [Term]) -> [ColumnDigit] {
  last = terms.last() else return []
  digits_of_column(terms[..terms.size - 1]) + digits_down_to(0, terms.size - 1, last)
}

// Returns a number's digits from its left end as far as this rod, without its zeros.
spec fn digits_down_to(rod: Int, position: Int, term: Term) -> [ColumnDigit] {
  decreases rod_count - rod

  if not 0 <= rod < rod_count { return [] }
  value = term / place_value(rod) % 10
  to_the_left = digits_down_to(rod + 1, position, term)
  if value == 0 { to_the_left } else { to_the_left + [ColumnDigit { term: position, rod, value }] }
}

// The steps start on a clear abacus, each takes over the beads as the last one left them, and
// they end with `beads`.
spec fn leads_to(tasks: [Task], beads: Abacus) -> Bool {
  if tasks.size == 0 { return beads == Abacus {} }
  tasks[0].step.before == Abacus {}
    and (every at in 1..tasks.size { tasks[at].step.before == tasks[at - 1].step.after })
    and tasks[tasks.size - 1].step.after == beads
}

// Works the column through. Returns none if it needs a technique from a later lesson, if a
// running total doesn't fit on the abacus, or if there's nothing to do.
pub fn Problem.of(lesson: Lesson, terms: [Term]) -> Problem? {
  claim if result is some(problem) { problem.lesson == lesson and problem.terms == terms }

  var beads = Abacus {}, tasks = List<Task>()
  for position, term in terms {
    invariant leads_to(tasks, beads) and beads.value() == terms[..position].sum()
    invariant every task in tasks { lesson.holds_no_surprise(task.step) }
    invariant tasks.map(task => task.digit()) == digits_of_column(terms[..position])

    direction = Direction.of(term)
    var left = term.abs()
    for rod in reverse 0..rod_count {
      invariant beads.value() + direction.sign * left == terms[..position].sum() + term
      invariant 0 <= left < 10.pow(rod)
      invariant left == term.abs() % 10.pow(rod)
      invariant tasks.map(task => task.digit())
        == digits_of_column(terms[..position]) + digits_down_to(rod, position, term)

      prove direction.sign * (left / place_value(rod)) == term / place_value(rod) % 10 by {
        cases rod
      }

      amount = Amount.of(left / place_value(rod)) else continue
      step = try Step.on(beads, rod, direction, amount)
      if not lesson.allows(step) { return none }
      tasks.push(Task { term: position, step })
      beads = step.after
      left -= amount * place_value(rod)
    }
  }

  if tasks.is_empty() { return none }
  Problem { lesson, terms: copy terms, tasks }
}

pub fn Problem.calls_for(self, skill: Skill) -> Bool {
  @tasks.any(task => Skill.for_step(task.step) == skill)
}
