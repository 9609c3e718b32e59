// The state of a sitting, and what the pupil can do to it. It knows nothing about the screen.
import random { Rng }
import ./abacus { Amount, Direction, Move, Rod }
import ./attempt { Verdict }
import ./judge
import ./lesson { Lesson }
import ./record { Record }
import ./round { Round }
import ./skill { Skill }

// What the trainer last had to say.
pub type Remark = new_problem | judged(Move, Verdict) | hint(Move)

// The report remembers the list's cursor, and nothing else of it.
pub type Page = abacus | list(LessonList) | report(cursor: Lesson)

// The list of lessons, from when it's opened until it's left.
pub data LessonList {
  cursor: Lesson,
  says_nothing_to_drill: Bool = false,
  // The last key in this list was [ or O, which is how an arrow's bytes go on after their Esc.
  may_be_in_arrow: Bool = false,
}

pub type App {
  rng: Rng,
  pub readonly record: Record,
  pub readonly round: Round,
  pub readonly selected: Rod = 0,
  pub readonly remark: Remark = :new_problem,
  // A wrong move whose beads are shown in red until it's taken back. The attempt never includes it.
  pub readonly slip: Move? = none,
  // Tells each slip from the one before, so that the view can time it afresh.
  pub readonly slip_id: Size = 0,
  pub page: Page = :abacus,
}
  // What the trainer says is never stale: it's about the beads and the step as they are now.
  claim if @remark is :hint(move) { @round.attempt.calls_for(move) }
  claim if @remark is :judged(move, :wrong(mistake)) {
    @round.attempt.task() is some(task)
      and judge.mistake(task.step, @round.attempt.beads, move) == mistake
  }
  // The only wrong move that's ever on the rods is the one that's being explained.
  claim if @slip is some(move) {
    @remark is :judged(explained, :wrong(_)) and explained == move
  }
  // A key that asked for beads which the rod doesn't have leaves nothing to take back.
  claim if @slip is some(move) { @round.attempt.beads.after(move) is not none }
  // A drill leaves the pupil's lesson alone.
  claim if @round.is_drill() { @round.lesson == @record.lesson }
  // Only a move or a hint can make a skill weak.
  claim every method except [slide, ask_for_hint] { @record.blames_only(old @record, none) }
  // A skill is only brought back if it's weak when the problem is set.
  claim every method {
    if @round.brought_back() is some(skill) and @record.state(skill) is not :weak {
      (old @round).brought_back() == skill
        and (old @round).attempt.problem == @round.attempt.problem
    }
  }

pub fn App.new(seed: Int, take record: Record) -> App {
  App { rng: random.new(seed), round: Round.new(record.lesson), record }
}

pub fn App.begin(edit self, lesson: Lesson) {
  claim @round.lesson == lesson and @round.attempt.is_untouched() and @slip is none
  claim @record.lesson == lesson and not @round.is_drill()

  @start(Round.new(lesson))
  @record.begin(lesson)
}

// Returns false if there's nothing to drill.
pub fn App.begin_drill(edit self) -> Bool {
  claim if result {
    @round.is_drill() and @round.attempt.is_untouched()
  } else {
    identical(self, old self)
  }

  claim identical(@record, old @record)

  drill = Round.drill(edit @rng, @record) else return false
  @start(drill)
  true
}

fn App.start(edit self, take fresh: Round) {
  require fresh.brought_back() is none
  require if fresh.is_drill() { fresh.lesson == @record.lesson }

  @round = fresh
  @selected = 0
  @remark = :new_problem
  @slip = none
  @page = :abacus
}

// Does nothing if there's no such rod, as at either end of the abacus.
pub fn App.select(edit self, rod: Int) {
  claim @selected == if 0 <= rod < abacus.rod_count { rod } else { old @selected }
  claim @round == old @round

  if Rod.of(rod) is some(found) { @selected = found }
}

// If a slip was showing, it has been taken back and nothing else has changed. Otherwise the move
// has been made if it was right. If it was wrong, it's explained, any beads that it slid are shown
// as a slip, and the work is as it was. Once the problem is solved, a move does nothing to it.
pub spec fn App.answers(self, before: App, move: Move) -> Bool {
  if before.slip is not none { return identical(self, App { ..before, slip: none }) }
  work = before.round.attempt
  is_wrong = not work.is_solved() and not work.calls_for(move)
  @round.attempt.follows(work, move)
    and @selected == before.selected
    and (@remark is :judged(_, :wrong(_))) == is_wrong
    and if is_wrong and work.beads.after(move) is not none { @slip == move } else { @slip is none }
}

// The skill that the beads call for now.
pub spec fn App.skill_in_hand(self) -> Skill? { Skill.for_step((try @round.attempt.task()).step) }

// Returns none if the move is right, or only takes a slip back.
pub spec fn App.skill_missed_by(self, move: Move) -> Skill? {
  if @slip is none and not @round.attempt.calls_for(move) { @skill_in_hand() } else { none }
}

pub fn App.slide(edit self, direction: Direction, amount: Amount) {
  claim @answers(old self, Move { rod: old @selected, direction, amount })
  claim @record.blames_only(old @record, (old self).skill_missed_by(Move {
    rod: old @selected,
    direction,
    amount,
  }))

  // The pupil is looking at the slip's beads, and a move would be judged on other ones.
  if @slip is not none { return @take_back() }
  if @round.attempt.is_solved() { return }
  move = Move { rod: @selected, direction, amount }
  verdict = @round.play(edit @record, move)
  @remark = :judged(move, verdict)
  if verdict is :wrong(_) and @round.attempt.beads.after(move) is not none {
    @slip = move
    @slip_id += 1
  }

  if @round.is_passed() { @record.pass(@round.lesson) }
}

pub fn App.ask_for_hint(edit self) {
  claim @round.attempt == old @round.attempt
  claim @round.attempt.is_solved() or @remark is :hint(_)
  claim @record.blames_only(old @record, (old self).skill_in_hand())

  move = @round.take_hint(edit @record) else return
  @remark = :hint(move)
  @slip = none
}

pub fn App.take_back(edit self) {
  claim @slip is none and @round == old @round and @remark == old @remark

  @slip = none
}

// Moves on once the problem is solved.
pub fn App.go_on(edit self) {
  claim if (old @round).attempt.is_solved() {
    @round.attempt.is_untouched()
  } else {
    @round == old @round
  }

  // Nobody is moved to another lesson without passing this one, and then only to the next. A
  // drill leads back to the pupil's lesson.
  claim if (old @round).is_drill() {
    @round.is_drill() or @round.lesson == old @record.lesson
  } else if (old @round).is_passed() and (old @round).attempt.is_solved() {
    @round.lesson.number() == min((old @round).lesson.number() + 1, Lesson.all.size)
  } else {
    @round.lesson == (old @round).lesson
  }

  // A drill has the pupil's lesson too, so the claim above needs this one.
  claim if @round.is_drill() { (old @round).is_drill() }

  // A lesson's fourth problem brings a skill back whenever there's one to bring.
  claim if not (old @round).is_drill()
      and (old @round).attempt.is_solved()
      and (old @round).marks().size == 3 {
    @round.brought_back() == (old @record).skill_to_bring_back((old @round).lesson)
  }

  if not @round.attempt.is_solved() { return }
  if @round.is_over(@record) { return @begin(@round.next_lesson()) }
  @round.set_next_problem(edit @rng, @record)
  @remark = :new_problem
}
