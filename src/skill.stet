// A skill is a signed digit, with the lesson that teaches the technique which its beads call for.
import ./abacus { Amount, Direction }
import ./lesson { Lesson, teaching }
import ./step { Step }

pub data Skill { lesson: Lesson, digit: Int } where teaches(lesson, digit)

table teaches(lesson: Lesson, digit: Int) -> Bool {
  :unit_beads         | -4..=-1 or 1..=4                      => true
  :five_bead          | -9..=-5 or 5..=9                      => true
  :add_with_five      | 1..=4                                 => true
  :subtract_with_five | -4..=-1                               => true
  :add_with_ten or :add_with_both or :carry_into_nine | 1..=9 => true
  :subtract_with_ten or :subtract_with_both or :borrow_from_zero | -9..=-1 => true
  _                   | _                                     => false
}

// By lesson, and in each from +1 to +9 and then from −1 to −9.
pub const all: List<Skill> = list_all()

fn list_all() -> List<Skill> {
  var skills = List<Skill>()
  for lesson in Lesson.all {
    for direction in Direction.all {
      for amount in 1..=9 {
        digit = direction.sign * amount
        if teaches(lesson, digit) { skills.push(Skill { lesson, digit }) }
      }
    }
  }

  skills
}

pub fn Skill.for_step(step: Step) -> Skill {
  claim result.digit == step.direction.sign * step.amount

  // Its lesson is the first in which the beads may have to move as they do in this step.
  claim every lesson: Lesson {
    lesson.holds_no_surprise(step) == (lesson.number() >= result.lesson.number())
  }

  claim never panics

  Skill {
    lesson: teaching(step.technique(), step.direction),
    digit: step.direction.sign * step.amount,
  }
}

pub fn Skill.is_allowed_in(self, lesson: Lesson) -> Bool { @lesson.number() <= lesson.number() }

pub fn Skill.signed_digit(self) -> Text { "{if @digit < 0 { "−" } else { "+" }}{@digit.abs()}" }

pub fn Skill.title(self) -> Text { "lesson {@lesson.number()}'s {@signed_digit()}" }
