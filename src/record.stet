// All that's remembered of a pupil.
import bytes { Bytes }
import ./lesson { Lesson }
import ./skill { Skill }

// How many cleans in a row make a weak skill sound.
const cleans_to_mend = 3

pub type Outcome = clean | miss
pub type State = sound | weak | unmet

type CleansDue = Int where 0 <= it <= cleans_to_mend

// `counted_at` is how many digits had counted before this skill last did.
data Standing { cleans_due: CleansDue, counted_at: Size }

pub type Record {
  pub readonly lesson: Lesson,
  pub readonly passed: Set<Lesson>,
  standings: Map<Skill, Standing>,
  digits_counted: Size,
}
  claim every _, standing in @standings { standing.counted_at < @digits_counted }

pub Record is Bytes { is_saved = true }

claim every record: Record { bytes.try_decode<Record>(bytes.encode(record)) == record }

pub fn Record.new() -> Record {
  Record { lesson: :unit_beads, passed: Set(), standings: Map(), digits_counted: 0 }
}

pub fn Record.state(self, skill: Skill) -> State {
  standing = @standings.get(skill) else return :unmet
  if standing.cleans_due > 0 { :weak } else { :sound }
}

// No skill is weak that wasn't before, except perhaps this one.
pub spec fn Record.blames_only(self, before: Record, blamed: Skill?) -> Bool {
  every known: Skill {
    @state(known) != :weak or before.state(known) == :weak or blamed == known
  }
}

pub fn Record.count(edit self, skill: Skill, outcome: Outcome) {
  claim @state(skill) != :unmet
  claim if outcome is :miss { @state(skill) == :weak }
  claim if outcome is :clean and (old self).state(skill) != :weak { @state(skill) == :sound }
  claim every other: Skill { other == skill or @state(other) == (old self).state(other) }
  claim @lesson == old @lesson and @passed == old @passed

  cleans_due = match outcome {
    :miss => cleans_to_mend
    :clean => if @standings.get(skill) is some(was) and was.cleans_due > 0 {
      was.cleans_due - 1
    } else {
      0
    }
  }

  @standings[skill] = Standing { cleans_due, counted_at: @digits_counted }
  @digits_counted += 1
}

// Returns the skills that wait for a drill, in the order that they get one.
pub fn Record.line(self) -> List<Skill> {
  weak = @standings.keys().filter(known => @state(known) is :weak)
  unmet = skill.all.filter(known => @state(known) is :unmet and @passed.has(known.lesson))
  weak.sorted_by(known => @standings[known].counted_at) + unmet
}

// Returns the first weak skill in line that a problem of this lesson may use.
pub fn Record.skill_to_bring_back(self, lesson: Lesson) -> Skill? {
  claim if result is some(found) { @state(found) is :weak and found.is_allowed_in(lesson) }

  // No weak skill of this lesson or an earlier one is overlooked, or has waited longer.
  claim every known: Skill {
    if @state(known) is :weak and known.lesson.number() <= lesson.number() {
      result is some(found) and @standings[found].counted_at <= @standings[known].counted_at
    }
  }

  @line().first_where(known => @state(known) is :weak and known.is_allowed_in(lesson))
}

pub fn Record.begin(edit self, lesson: Lesson) { @lesson = lesson }

pub fn Record.pass(edit self, lesson: Lesson) {
  @passed.add(lesson)
  @lesson = lesson.next() else lesson
}
