// A problem is a column of numbers to add and subtract, starting from a clear abacus. Each number
// is worked from left to right, with one step for each digit that isn't zero.
import ./abacus { Abacus, Amount, Direction, place_value, rod_count }
import ./lesson { Lesson }
import ./step { Step }

// A number in the column, which is negative if it's to be subtracted.
pub type Term = Int where -abacus.max_value <= it <= abacus.max_value

// A step, and the position in the column of the term that it belongs to.
pub data Task { term: Size, step: Step }

pub type Problem {
  pub readonly lesson: Lesson,
  pub readonly terms: List<Term>,
  pub readonly tasks: List<Task>,
}
  claim @tasks.size > 0 and leads_to(@tasks, @tasks[@tasks.size - 1].step.after)
  claim @tasks[@tasks.size - 1].step.after.value() == @terms.sum()
  claim every task in @tasks { @lesson.holds_no_surprise(task.step) }

// The steps start on a clear abacus, each takes over the beads as the last one left them, and
// they end with `beads`.
spec fn leads_to(tasks: [Task], beads: Abacus) -> Bool {
  if tasks.size == 0 { return beads == Abacus {} }
  tasks[0].step.before == Abacus {}
    and (every at in 1..tasks.size { tasks[at].step.before == tasks[at - 1].step.after })
    and tasks[tasks.size - 1].step.after == beads
}

// Works the column through. Returns none if it needs a technique from a later lesson, if a
// running total doesn't fit on the abacus, or if there's nothing to do.
pub fn Problem.of(lesson: Lesson, terms: [Term]) -> Problem? {
  claim if result is some(problem) { problem.lesson == lesson and problem.terms == terms }

  var beads = Abacus {}, tasks = List<Task>()
  for position, term in terms {
    invariant leads_to(tasks, beads) and beads.value() == terms[..position].sum()
    invariant every task in tasks { lesson.holds_no_surprise(task.step) }

    direction = Direction.of(term)
    var left = term.abs()
    for rod in reverse 0..rod_count {
      invariant beads.value() + direction.sign * left == terms[..position].sum() + term
      invariant 0 <= left < 10.pow(rod)

      amount = Amount.of(left / place_value(rod)) else continue
      step = try Step.on(beads, rod, direction, amount)
      if not lesson.allows(step) { return none }
      tasks.push(Task { term: position, step })
      beads = step.after
      left -= amount * place_value(rod)
    }
  }

  if tasks.is_empty() { return none }
  Problem { lesson, terms: copy terms, tasks }
}
