// A pupil's work on one problem. The beads change only by moves that the judge has passed.
import ./abacus { Abacus, Direction, Move, Rod, can_slide, rod_count }
import ./judge { Mistake, is_due, is_right, is_under_way, slides_left }
import ./problem { Problem, Task }
import ./step { Step }

pub type Attempt {
  pub readonly problem: Problem,
  pub readonly tasks_done: Size = 0,
  pub readonly beads: Abacus = Abacus {},
}
  claim @tasks_done <= @problem.tasks.size
  claim if @tasks_done == @problem.tasks.size { @beads.value() == @problem.terms.sum() }
  claim if @tasks_done < @problem.tasks.size {
    is_under_way(@problem.tasks[@tasks_done].step, @beads)
  }

pub type Verdict = step_goes_on | step_done | solved | wrong(Mistake)

pub fn Attempt.new(take problem: Problem) -> Attempt { Attempt { problem } }

pub spec fn Attempt.is_untouched(self) -> Bool { @tasks_done == 0 and @beads == Abacus {} }

// The move is one that the textbook calls for now.
pub spec fn Attempt.calls_for(self, move: Move) -> Bool {
  @task() is some(task) and is_due(task.step, @beads, move)
}

// This is what the move makes of the work in `before`. A wrong move changes nothing. A right one
// slides its beads, and leads to the next step exactly if it finishes this one.
pub spec fn Attempt.follows(self, before: Attempt, move: Move) -> Bool {
  if not before.calls_for(move) { return self == before }
  is_step_done = before.task()?.step.after == @beads
  @problem == before.problem
    and before.beads.after(move) == @beads
    and @tasks_done == before.tasks_done + if is_step_done { 1 } else { 0 }
}

// Returns the step that the pupil is on, or none once the problem is solved.
pub fn Attempt.task(self) -> Task? { @problem.tasks.get(@tasks_done) }

pub fn Attempt.is_solved(self) -> Bool { @tasks_done == @problem.tasks.size }

pub fn Attempt.play(edit self, move: Move) -> Verdict {
  require not @is_solved()

  claim (result is not :wrong(_))
    == is_right(@problem.tasks[old @tasks_done].step, old @beads, move)
  claim (result is not :wrong(_)) == (old self).calls_for(move)
  claim @follows(old self, move)
  claim (result is :solved) == @is_solved()
  claim (result is :step_done | :solved) == (@tasks_done > old @tasks_done)
  claim never panics

  // Right moves can't go round in circles, so following the hints always finishes a step.
  claim if result is :step_goes_on and @task() is some(task) {
    slides_left(task.step, @beads) < slides_left(task.step, old @beads)
  }

  // A step is judged on the beads that really stand on the rods when it begins.
  claim if result is :step_done { @task()?.step.before == @beads }

  step = @problem.tasks[@tasks_done].step
  proof judge.right_moves_are_the_textbooks(step, @beads, move)
  proof judge.right_move_makes_progress(step, @beads, move)
  if judge.mistake(step, @beads, move) is some(mistake) { return :wrong(mistake) }

  @beads = @beads.after(move) else panic("the judge passed an impossible move")
  if @beads != step.after { return :step_goes_on }

  @tasks_done += 1
  if @is_solved() { :solved } else { :step_done }
}

// Returns the next move to show the pupil.
pub fn Attempt.hint(self) -> Move? {
  claim (result is none) == @is_solved()
  claim if result is some(move) { is_right(@problem.tasks[@tasks_done].step, @beads, move) }
  claim if result is some(move) { @calls_for(move) }
  claim never panics

  step = (try @task()).step
  move = move_on(next_rod(step, @beads), step, @beads)
  proof judge.right_moves_are_the_textbooks(step, @beads, move)
  move
}

// A rod that's half done comes first. After that, hints follow the traditional order, in which a
// carry comes after its complement and a borrow comes before it.
fn next_rod(step: Step, beads: Abacus) -> Rod {
  require beads != step.after
  claim beads.digits[result] != step.after.digits[result]

  var chosen: Rod? = none
  for rod in 0..rod_count {
    digit = beads.digits[rod]
    if digit == step.after.digits[rod] { continue }
    if digit != step.before.digits[rod] { return rod }
    if chosen is none or step.direction is :subtract { chosen = rod }
  }

  chosen else panic("the step is already done")
}

// Returns the whole change to the rod if one stroke can make it. Otherwise it takes a complement
// of five, and this is the half that adds.
fn move_on(rod: Rod, step: Step, beads: Abacus) -> Move {
  require beads.digits[rod] != step.after.digits[rod]

  digit = beads.digits[rod]
  change = step.after.digits[rod] - digit
  direction = Direction.of(change)
  if can_slide(digit, direction, change.abs()) {
    return Move { rod, direction, amount: change.abs() }
  }

  Move { rod, direction: :add, amount: if direction is :add { 5 } else { 5 + change } }
}
