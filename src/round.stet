// One run through a lesson: its worked example, two easier problems and three harder ones, the
// first of which may bring back a weak skill. Or a drill, in which each problem is set for one
// skill.
import random { Rng }
import ./abacus { Move }
import ./attempt { Attempt, Verdict }
import ./lesson { Lesson }
import ./problem { Problem, Term }
import ./record { Outcome, Record }
import ./setter { Level }
import ./skill { Skill }
import ./step { Step }

pub const problem_count = 6
const first_harder = 3
const brings_back_at = 3

// How many problems have to be solved with no wrong move and no hint.
pub const pass_mark = 4

data Solved { terms: List<Term>, is_clean: Bool }

// A lesson's problem may bring a skill back, and each of a drill's is set for one.
pub type Kind = lesson(brought_back: Skill?) | drill(Skill)

pub type Round {
  // The pupil's lesson when the round began, which a drill leads back to.
  pub readonly lesson: Lesson,
  pub readonly kind: Kind,
  pub readonly attempt: Attempt,
  earlier: List<Solved> = [],
  needed_help: Bool = false,
  // Whether the digit that's being worked has had a wrong move or a hint.
  is_digit_missed: Bool = false,
}
  // A lesson sets only its own problems.
  claim if @kind is :lesson(_) { @attempt.problem.lesson == @lesson }
  // A drill's problem uses its skill, and nothing from after that skill's lesson.
  claim if @kind is :drill(skill) {
    @attempt.problem.calls_for(skill)
      and every task in @attempt.problem.tasks { skill.lesson.holds_no_surprise(task.step) }
  }
  // A problem that brings a skill back uses both that skill and its lesson's own technique.
  claim if @brought_back() is some(skill) {
    @attempt.problem.calls_for(skill)
      and @attempt.problem.tasks.any(task => @attempt.problem.lesson.is_practiced_by(task.step))
  }
  // Only the fourth problem of a lesson brings a skill back.
  claim if @brought_back() is not none { @earlier.size == 3 }

// A lesson's first problem, which its introduction talks the pupil through.
table example_terms(lesson: Lesson) -> List<Term> {
  :unit_beads         => [1, 3, -2]
  :five_bead          => [2, 5, -6]
  :add_with_five      => [3, 4]
  :subtract_with_five => [6, -3]
  :add_with_ten       => [8, 3]
  :subtract_with_ten  => [11, -3]
  :add_with_both      => [6, 7]
  :subtract_with_both => [13, -7]
  :carry_into_nine    => [99, 1]
  :borrow_from_zero   => [100, -1]
  :long_sums          => [47, 38, -29, 56]
  :large_numbers      => [52_718, 47_395]
}

pub fn Round.new(lesson: Lesson) -> Round {
  claim result.lesson == lesson and result.attempt.is_untouched() and not result.is_drill()

  example =
    Problem.of(lesson, example_terms(lesson)) else panic("the example doesn't suit its lesson")
  Round { lesson, kind: :lesson(none), attempt: Attempt.new(example) }
}

// Returns none if no skill waits for a drill.
pub fn Round.drill(edit rng: Rng, record: Record) -> Round? {
  claim if result is some(drill) {
    drill.kind is :drill(skill)
      and record.line().first() == skill
      and drill.lesson == record.lesson
      and drill.attempt.is_untouched()
  }

  first = try record.line().first()
  attempt = Attempt.new(setter.make_up_for_drill(edit rng, first))
  Round { lesson: record.lesson, kind: :drill(first), attempt }
}

pub fn Round.is_drill(self) -> Bool { @kind is :drill(_) }

pub fn Round.brought_back(self) -> Skill? {
  if @kind is :lesson(skill) { skill } else { none }
}

pub fn Round.is_on_example(self) -> Bool { @earlier.is_empty() and not @is_drill() }

// Says of each problem that's been solved whether it was solved without help.
pub fn Round.marks(self) -> List<Bool> {
  var marks = @earlier.map(solved => solved.is_clean)
  if @attempt.is_solved() { marks.push(not @needed_help) }
  marks
}

pub fn Round.clean_count(self) -> Int { @marks().count(is_clean => is_clean) }

// A drill ends early if no skill waits when a problem is solved.
pub fn Round.is_over(self, record: Record) -> Bool {
  @marks().size == problem_count
    or (@is_drill() and @attempt.is_solved() and record.line().is_empty())
}

pub fn Round.is_passed(self) -> Bool {
  not @is_drill() and @marks().size == problem_count and @clean_count() >= pass_mark
}

// Returns the lesson to take once this round is over.
pub fn Round.next_lesson(self) -> Lesson {
  if @is_passed() and @lesson.next() is some(next) { next } else { @lesson }
}

pub fn Round.play(edit self, edit record: Record, move: Move) -> Verdict {
  proved require not @attempt.is_solved()

  claim @attempt.follows(old @attempt, move)
  claim (result is not :wrong(_)) == (old @attempt).calls_for(move)

  step = @attempt.problem.tasks[@attempt.tasks_done].step
  verdict = @attempt.play(move)
  match verdict {
    :wrong(_) => @count_digit(edit record, step, :miss)
    :step_done | :solved => @count_digit(edit record, step, :clean)
    :step_goes_on => {}
  }

  verdict
}

pub fn Round.take_hint(edit self, edit record: Record) -> Move? {
  claim @attempt == old @attempt and result == @attempt.hint()

  step = (try @attempt.task()).step
  @count_digit(edit record, step, :miss)
  @attempt.hint()
}

// Each digit counts once toward its skill: as a miss at its first wrong move or hint, or as clean
// when it's finished with neither.
fn Round.count_digit(edit self, edit record: Record, step: Step, outcome: Outcome) {
  if not @is_digit_missed { record.count(Skill.for_step(step), outcome) }
  match outcome {
    :miss => (@needed_help, @is_digit_missed) = (true, true)
    :clean => @is_digit_missed = false  // The digit is finished, so the next one may count.
  }
}

// The record says which skill is drilled next, or is brought back.
pub fn Round.set_next_problem(edit self, edit rng: Rng, record: Record) {
  require @attempt.is_solved() and not @is_over(record)
  claim @lesson == old @lesson and @attempt.is_untouched()
  claim if (old self).is_drill() {
    @kind == :drill(record.line()[0])
  } else if (old self).marks().size == 3 {
    @kind == :lesson(record.skill_to_bring_back(@lesson))
  } else {
    @kind == :lesson(none)
  }

  position = @earlier.size + 1
  level: Level = if position < first_harder { :easier } else { :harder }
  kind: Kind = match @kind {
    :lesson(_) if position == brings_back_at => :lesson(record.skill_to_bring_back(@lesson))
    :lesson(_) => :lesson(none)
    :drill(_) => :drill(record.line()[0])
  }

  @earlier.push(Solved { terms: @attempt.problem.terms, is_clean: not @needed_help })
  loop {
    next = match kind {
      :lesson(brought_back) => setter.make_up_for_lesson(edit rng, @lesson, level, brought_back)
      :drill(skill) => setter.make_up_for_drill(edit rng, skill)
    }

    if @earlier.all(solved => solved.terms != next.terms) {
      (@kind, @attempt, @needed_help) = (kind, Attempt.new(next), false)
      return
    }
  }
}
