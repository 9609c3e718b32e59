// The state of a sitting, and what the pupil can do to it. It knows nothing about the screen.
import random { Rng }
import ./abacus { Amount, Direction, Move, Rod }
import ./attempt { Verdict }
import ./lesson { Lesson }
import ./round { Round }

// What the trainer last had to say.
pub type Remark = new_problem | judged(Move, Verdict) | hint(Move)

pub type App {
  rng: Rng,
  pub readonly round: Round,
  pub readonly selected: Rod = 0,
  pub readonly remark: Remark = :new_problem,
  pub readonly wrong_moves: Size = 0,
  // A wrong move that's shown for a moment before it's taken back. The attempt never includes it.
  pub readonly slip: Move? = none,
  pub readonly passed: Set<Lesson> = Set(),
  // The lesson under the cursor, while the list of lessons is open.
  pub menu: Lesson? = none,
}

pub fn App.new(seed: Int) -> App { App { rng: random.new(seed), round: Round.new(:unit_beads) } }

pub fn App.begin(edit self, lesson: Lesson) {
  @round = Round.new(lesson)
  @selected = 0
  @remark = :new_problem
  @slip = none
  @menu = none
}

// Does nothing if there's no such rod, as at either end of the abacus.
pub fn App.select(edit self, rod: Int) {
  if Rod.of(rod) is some(found) { @selected = found }
}

pub fn App.slide(edit self, direction: Direction, amount: Amount) {
  if @round.attempt.is_solved() { return }
  move = Move { rod: @selected, direction, amount }
  verdict = @round.play(move)
  @remark = :judged(move, verdict)
  @slip = none
  if verdict is :wrong(_) {
    @wrong_moves += 1
    @slip = move
  }

  if @round.is_passed() { @passed.add(@round.lesson()) }
}

pub fn App.ask_for_hint(edit self) {
  move = @round.take_hint() else return
  @remark = :hint(move)
  @slip = none
}

pub fn App.take_back(edit self) { @slip = none }

// Moves on once the problem is solved.
pub fn App.go_on(edit self) {
  if not @round.attempt.is_solved() { return }
  if @round.is_over() { return @begin(@round.next_lesson()) }
  @round.set_next_problem(edit @rng)
  @remark = :new_problem
}
