import ./textbook { lessons_needed, skills_needed }

test "a problem needs its own lesson's technique, and none from a later lesson" {
  (chosen, level) = (each(Lesson.all), each(Level.all))
  var rng = random.new(1)
  for _ in 0..100 {
    hardest =
      lessons_needed(make_up_for_lesson(edit rng, chosen, level).terms).max() else panic("no steps")
    expect hardest == chosen.number() or (chosen.is_review and hardest < chosen.number())
  }
}

test "every lesson has a good variety of problems" {
  (chosen, level) = (each(Lesson.all), each(Level.all))
  var rng = random.new(2), seen = Set<List<Term>>()
  for _ in 0..100 { seen.add(make_up_for_lesson(edit rng, chosen, level).terms) }
  expect seen.size >= 10
}

test "a problem is found from any seed" (seed: Int, chosen: Lesson, level: Level) {
  var rng = random.new(seed)
  expect make_up_for_lesson(edit rng, chosen, level).terms.size >= 2
}

test "no answer is zero, and no number is both added and taken away" (
  seed: Int,
  chosen: Lesson,
  level: Level,
) {
  var rng = random.new(seed)
  terms = make_up_for_lesson(edit rng, chosen, level).terms
  added = Set.of(terms.filter(term => term > 0))
  expect terms.sum() > 0 and not terms.any(term => term < 0 and added.has(term.abs()))
}

test "every skill has more than enough problems for a drill, and they keep the rules" {
  wanted = each(skill.all)
  var rng = random.new(3), seen = Set<List<Term>>()
  while seen.size < 12 {
    terms = make_up_for_drill(edit rng, wanted).terms
    expect skills_needed(terms).has((wanted.lesson.number(), wanted.digit))
    expect lessons_needed(terms).max() == wanted.lesson.number()
    expect 2 <= terms.size <= 4 and terms.sum() > 0 and not terms.any(term => terms.has(-term))
    seen.add(terms)
  }
}

// Three problems come before the one that brings a skill back, so four are enough for a fresh one.
test "a lesson's harder problems have room for any of its own or an earlier lesson's skills" {
  chosen = each(Lesson.all)
  wanted = each(skill.all.filter(known => known.lesson.number() <= chosen.number()))
  var rng = random.new(4), seen = Set<List<Term>>()
  ordinary = make_up_for_lesson(edit rng, chosen, :harder).terms
  while seen.size < 4 {
    terms = make_up_for_lesson(edit rng, chosen, :harder, wanted).terms
    expect skills_needed(terms).has((wanted.lesson.number(), wanted.digit))
    expect chosen.is_review or lessons_needed(terms).max() == chosen.number()
    expect terms.size == ordinary.size and "{terms[0]}".size == "{ordinary[0]}".size
    expect terms.sum() > 0 and not terms.any(term => terms.has(-term))
    seen.add(terms)
  }
}
