// Makes up problems. Nothing here is trusted to keep within a lesson, since `Problem.of` decides.
import random { Rng }
import ./abacus { Abacus, Direction, Rod, place_value }
import ./lesson { Lesson }
import ./problem { Problem, Term }
import ./skill { Skill }
import ./step { Step }

// A harder problem has one more number, and its numbers may have one more digit.
pub type Level = easier | harder

// How much likelier a step is to be picked if it practices the lesson's own technique.
const own_technique_weight = 5.0

// The same for a skill that the problem still lacks. The beads seldom call for some skills, such as
// lesson 7's +1, and letting those chances go by would make the search long enough to notice.
const lacking_weight = 100.0

// Returns a problem that uses the lesson's own technique at least once, and any skill that it's to
// bring back too. An easier problem may have no room for both.
pub fn make_up_for_lesson(
  edit rng: Rng,
  lesson: Lesson,
  level: Level,
  brought_back: Skill? = none,
) -> Problem {
  require if brought_back is some(skill) { level is :harder and skill.is_allowed_in(lesson) }
  claim result.lesson == lesson and result.tasks.any(task => lesson.is_practiced_by(task.step))
  claim if brought_back is some(skill) { result.calls_for(skill) }

  search(lesson, brought_back, () => propose(edit rng, lesson, level, brought_back))
}

// Returns a problem of the skill's lesson that uses the skill. It may be of either level, since
// some skills don't come up in easier problems. Lesson 7's +1 takes two rods, as in 49 + 1.
pub fn make_up_for_drill(edit rng: Rng, skill: Skill) -> Problem {
  claim result.lesson == skill.lesson and result.calls_for(skill)

  search(skill.lesson, skill, () => {
    level: Level = if rng.chance(0.5) { :easier } else { :harder }
    propose(edit rng, skill.lesson, level)
  })
}

// Returns the first proposal that suits the lesson, practices it and uses any wanted skill.
fn search(lesson: Lesson, wanted: Skill?, next_proposal: fn() -> List<Term>?) -> Problem {
  loop {
    terms = next_proposal() else continue
    problem = Problem.of(lesson, terms) else continue
    if wanted is some(skill) and not problem.calls_for(skill) { continue }
    is_practiced = problem.tasks.any(task => lesson.is_practiced_by(task.step))
    if is_practiced and not is_dull(terms) { return problem }
  }
}

fn is_dull(terms: [Term]) -> Bool { terms.sum() == 0 or terms.any(term => terms.has(-term)) }

// Returns none at a dead end, such as a full rod in a lesson that has no carries.
fn propose(edit rng: Rng, lesson: Lesson, level: Level, wanted: Skill? = none) -> List<Term>? {
  extra = if level is :harder { 1 } else { 0 }
  top_rod = lesson.digits + extra - 1
  var beads = Abacus {}, terms = List<Term>(), lacking = wanted
  for _ in 0..lesson.terms + extra {
    direction: Direction = if terms.is_empty() or rng.chance(0.5) { :add } else { :subtract }
    first_rod = if terms.is_empty() or rng.chance(0.7) { top_rod } else { max(top_rod - 1, 0) }
    var size = 0
    for rod in reverse 0..=first_rod {
      is_zero = rod < first_rod and rng.chance(0.1)
      if is_zero { continue }
      step = try pick_step(edit rng, lesson, beads, rod, direction, lacking)
      if lacking == Skill.for_step(step) { lacking = none }
      size += step.amount * place_value(rod)
      beads = step.after
    }

    terms.push(direction.sign * size)
  }

  terms
}

fn pick_step(
  edit rng: Rng,
  lesson: Lesson,
  beads: Abacus,
  rod: Rod,
  direction: Direction,
  lacking: Skill?,
) -> Step? {
  var steps = List<Step>()
  for amount in 1..=9 {
    if Step.on(beads, rod, direction, amount) is some(step) and lesson.allows(step) {
      steps.push(step)
    }
  }

  weights = steps.map(step => {
    if lacking == Skill.for_step(step) { return lacking_weight }
    if lesson.is_practiced_by(step) { own_technique_weight } else { 1.0 }
  })

  steps[try rng.weighted(weights)]
}
