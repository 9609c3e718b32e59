// One run through a lesson: its worked example, two easier problems and three harder ones, the
// first of which may bring back a weak skill. Or a drill, in which each problem is set for one
// skill.
import random { Rng }
import ./abacus { Move }
import ./attempt { Attempt, Verdict }
import ./lesson { Lesson }
import ./problem { Problem, Term }
import ./setter { Level }
import ./skill { Skill }

pub const problem_count = 6
const first_harder = 3
const brings_back_at = 3

// How many problems have to be solved with no wrong move and no hint.
pub const pass_mark = 4

data Solved { terms: List<Term>, is_clean: Bool }

pub type Round {
  pub readonly attempt: Attempt,
  // In a drill, the skill that this problem is for.
  pub readonly drilled: Skill? = none,
  // In a lesson, the skill that this problem brings back.
  pub readonly brought_back: Skill? = none,
  earlier: List<Solved> = [],
  needed_help: Bool = false,
  // Whether the digit that's being worked has had a wrong move or a hint.
  pub readonly is_digit_missed: Bool = false,
}
  // A drill's problem uses its skill, and nothing from after that skill's lesson.
  claim if @drilled is some(skill) {
    @attempt.problem.calls_for(skill)
      and every task in @attempt.problem.tasks { skill.lesson.holds_no_surprise(task.step) }
  }
  // A problem that brings a skill back uses both that skill and its lesson's own technique.
  claim if @brought_back is some(skill) {
    @attempt.problem.calls_for(skill)
      and @attempt.problem.tasks.any(task => @attempt.problem.lesson.drills(task.step))
  }
  // Only the fourth problem of a lesson brings a skill back.
  claim if @brought_back is not none { @earlier.size == 3 and @drilled is none }

// A lesson's first problem, which its introduction talks the pupil through.
table example_terms(lesson: Lesson) -> List<Term> {
  :unit_beads         => [1, 3, -2]
  :five_bead          => [2, 5, -6]
  :add_with_five      => [3, 4]
  :subtract_with_five => [6, -3]
  :add_with_ten       => [8, 3]
  :subtract_with_ten  => [11, -3]
  :add_with_both      => [6, 7]
  :subtract_with_both => [13, -7]
  :carry_into_nine    => [99, 1]
  :borrow_from_zero   => [100, -1]
  :long_sums          => [47, 38, -29, 56]
  :large_numbers      => [52_718, 47_395]
}

pub fn Round.new(lesson: Lesson) -> Round {
  claim result.lesson() == lesson and result.attempt.is_untouched() and not result.is_drill()

  example =
    Problem.of(lesson, example_terms(lesson)) else panic("the example doesn't suit its lesson")
  Round { attempt: Attempt.new(example) }
}

pub fn Round.drill(edit rng: Rng, skill: Skill) -> Round {
  claim result.drilled == skill and result.attempt.is_untouched()

  Round { attempt: Attempt.new(setter.make_up_for(edit rng, skill)), drilled: skill }
}

pub fn Round.is_drill(self) -> Bool { @drilled is not none }

pub fn Round.lesson(self) -> Lesson { @attempt.problem.lesson }

pub fn Round.is_on_example(self) -> Bool { @earlier.is_empty() and not @is_drill() }

// Says of each problem that's been solved whether it was solved without help.
pub fn Round.marks(self) -> List<Bool> {
  var marks = @earlier.map(solved => solved.is_clean)
  if @attempt.is_solved() { marks.push(not @needed_help) }
  marks
}

pub fn Round.clean_count(self) -> Int { @marks().count(is_clean => is_clean) }

pub fn Round.is_over(self) -> Bool { @marks().size == problem_count }

pub fn Round.is_passed(self) -> Bool {
  not @is_drill() and @is_over() and @clean_count() >= pass_mark
}

// Returns the lesson to take once this round is over.
pub fn Round.next_lesson(self) -> Lesson {
  if @is_passed() and @lesson().next() is some(next) { next } else { @lesson() }
}

pub fn Round.play(edit self, move: Move) -> Verdict {
  proved require not @attempt.is_solved()

  claim @attempt.follows(old @attempt, move)
  claim (result is not :wrong(_)) == (old @attempt).calls_for(move)

  verdict = @attempt.play(move)
  match verdict {
    :wrong(_) => (@needed_help, @is_digit_missed) = (true, true)
    :step_done | :solved => @is_digit_missed = false
    :step_goes_on => {}
  }

  verdict
}

pub fn Round.take_hint(edit self) -> Move? {
  claim @attempt == old @attempt and result == @attempt.hint()

  move = try @attempt.hint()
  (@needed_help, @is_digit_missed) = (true, true)
  move
}

// A drill has to be given the skill that its next problem is for. A lesson may be given a weak
// skill, which is brought back if the next problem is the one for that.
pub fn Round.set_next_problem(
  edit self,
  edit rng: Rng,
  drilled: Skill? = none,
  weak: Skill? = none,
) {
  require @attempt.is_solved() and not @is_over() and (drilled is not none) == @is_drill()
  require if weak is some(skill) { not @is_drill() and skill.is_allowed_in(@lesson()) }
  claim @brought_back == if (old self).marks().size == 3 { weak } else { none }
  claim @drilled == drilled and @attempt.is_untouched()
  claim @is_drill() or @lesson() == (old self).lesson()

  @earlier.push(Solved { terms: @attempt.problem.terms, is_clean: not @needed_help })
  (@needed_help, @brought_back) = (false, none)
  level: Level = if @earlier.size < first_harder { :easier } else { :harder }
  brought_back = if @earlier.size == brings_back_at { weak } else { none }
  loop {
    next = if drilled is some(skill) {
      setter.make_up_for(edit rng, skill)
    } else {
      setter.make_up(edit rng, @lesson(), level, brought_back)
    }

    if @earlier.all(solved => solved.terms != next.terms) {
      (@attempt, @drilled, @brought_back) = (Attempt.new(next), drilled, brought_back)
      return
    }
  }
}
