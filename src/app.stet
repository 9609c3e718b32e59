// The state of a sitting, and what the pupil can do to it. It knows nothing about the screen.
import random { Rng }
import ./abacus { Amount, Direction, Move, Rod }
import ./attempt { Attempt, Verdict }
import ./setter

// What the trainer last had to say.
pub type Remark = new_problem | judged(Move, Verdict) | hint(Move)

pub type App {
  rng: Rng,
  pub readonly attempt: Attempt,
  pub readonly selected: Rod = 0,
  pub readonly remark: Remark = :new_problem,
  pub readonly wrong_moves: Size = 0,
  // A wrong move that's shown for a moment before it's taken back. The attempt never includes it.
  pub readonly slip: Move? = none,
}

pub fn App.new(seed: Int) -> App {
  var rng = random.new(seed)
  first = setter.make_up(edit rng, :unit_beads, :easier)
  App { rng, attempt: Attempt.new(first) }
}

// Does nothing if there's no such rod, as at either end of the abacus.
pub fn App.select(edit self, rod: Int) {
  if Rod.of(rod) is some(found) { @selected = found }
}

pub fn App.slide(edit self, direction: Direction, amount: Amount) {
  if @attempt.is_solved() { return }
  move = Move { rod: @selected, direction, amount }
  verdict = @attempt.play(move)
  @remark = :judged(move, verdict)
  @slip = none
  if verdict is :wrong(_) {
    @wrong_moves += 1
    @slip = move
  }
}

pub fn App.ask_for_hint(edit self) {
  move = @attempt.hint() else return
  @remark = :hint(move)
  @slip = none
}

pub fn App.take_back(edit self) { @slip = none }

// Moves on once the problem is solved.
pub fn App.go_on(edit self) {
  if not @attempt.is_solved() { return }
  @attempt = Attempt.new(setter.make_up(edit @rng, @attempt.problem.lesson, :easier))
  @remark = :new_problem
}
