import ./helpers { plus, skill_of }

// The digits count in a record that's thrown away, so that they don't change which skills wait.
fn Round.solve(edit self, with_hint: Bool = false) {
  var record = Record.new()
  if with_hint { _ = @take_hint(edit record) }
  while @attempt.hint() is some(move) { _ = @play(edit record, move) }
}

fn Round.columns(self) -> List<List<Term>> {
  @earlier.map(solved => solved.terms) + [@attempt.problem.terms]
}

fn record_with(weak: Skill?) -> Record {
  var record = Record.new()
  if weak is some(missed) { record.count(missed, :miss) }
  record
}

// Plays a whole round, and takes a hint in as many problems as `hints` says.
pub fn played(chosen: Lesson, hints: Int, seed: Int = 1, weak: Skill? = none) -> Round {
  var rng = random.new(seed), current = Round.new(chosen)
  for position in 0..problem_count {
    expect not current.is_over(record_with(weak)) and not current.is_passed()
    if position > 0 { current.set_next_problem(edit rng, record_with(weak)) }
    current.solve(with_hint: position < hints)
  }

  current
}

test "each lesson opens with an example of its own technique" {
  chosen = each(Lesson.all)
  expect Round.new(chosen).attempt.problem.tasks.any(task => chosen.is_practiced_by(task.step))
}

test "four problems without help lead to the next lesson, and three don't" {
  expect played(:add_with_five, hints: 2).next_lesson() == :subtract_with_five
  expect played(:add_with_five, hints: 3).next_lesson() == :add_with_five
  expect played(:large_numbers, hints: 0).next_lesson() == :large_numbers
}

test "a wrong move counts as help, but a hint after the answer doesn't" {
  var rng = random.new(1), current = Round.new(:unit_beads), record = Record.new()
  _ = current.play(edit record, plus(5))
  current.solve()
  current.set_next_problem(edit rng, Record.new())
  current.solve()
  _ = current.take_hint(edit record)
  expect current.marks() == [false, true]
}

test "no problem comes twice in a round" (chosen: Lesson, seed: Int) {
  done = played(chosen, 0, seed)
  expect done.is_passed() and Set.of(done.columns()).size == problem_count
}

test "the last three problems have one more number, and start with one more digit" (
  chosen: Lesson,
  seed: Int,
) {
  done = played(chosen, 0, seed)
  columns = done.earlier[1..].map(solved => solved.terms) + [done.attempt.problem.terms]
  sizes = columns.map(terms => (terms.size, "{terms[0]}".size))
  easier = sizes[0]
  harder = (easier.0 + 1, easier.1 + 1)
  expect sizes == [easier, easier, harder, harder, harder]
}

test "no problem comes twice in a drill, even of one skill" (seed: Int) {
  var rng = random.new(seed), columns = Set<List<Term>>()
  waiting = record_with(weak: skill_of(3, 1))
  var current = Round.drill(edit rng, waiting) else panic("there's nothing to drill")
  for position in 0..6 {
    if position > 0 { current.set_next_problem(edit rng, waiting) }
    columns.add(current.attempt.problem.terms)
    current.solve()
  }

  expect columns.size == 6 and current.is_over(waiting) and not current.is_passed()
}

test "a drill is over early only once a problem is solved, and leads to the pupil's lesson" {
  var rng = random.new(1), waiting = record_with(weak: skill_of(3, 1))
  waiting.begin(:add_with_both)
  var current = Round.drill(edit rng, waiting) else panic("there's nothing to drill")
  expect not current.is_over(Record.new())
  current.solve()
  expect current.is_over(Record.new()) and not current.is_over(waiting)
  expect current.next_lesson() == :add_with_both
}

test "a round that brings a skill back keeps its sizes, and has no problem twice" (
  chosen: Lesson,
  seed: Int,
) {
  var rng = random.new(seed)
  allowed = skill.all.filter(known => known.lesson.number() <= chosen.number())
  columns = played(chosen, 0, seed, allowed[rng.below(allowed.size)]).columns()
  ordinary = played(chosen, 0, seed).columns()
  expect Set.of(columns).size == 6 and columns[..3] == ordinary[..3]
  for position, terms in columns {
    expect terms.size == ordinary[position].size
    expect "{terms[0]}".size == "{ordinary[position][0]}".size
  }
}
