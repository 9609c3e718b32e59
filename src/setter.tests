// Works a column as a textbook would, on a plain list of digits, and returns the numbers of the
// lessons that it draws on. It shares no code with the trainer.
fn lessons_needed(terms: [Int]) -> List<Int> {
  var rods = List.filled(8, 0), needed = List<Int>()
  for term in terms {
    (sign, offset) = if term > 0 { (1, 0) } else { (-1, 1) }
    for rod in reverse 0..7 {
      digit = term.abs() / 10.pow(rod) % 10
      if digit == 0 { continue }

      var at = rod, change = sign * digit, uses_five = false
      loop {
        carries = not 0 <= rods[at] + change <= 9
        on_this_rod = if carries { change - sign * 10 } else { change }
        if not 0 <= rods[at] % 5 + on_this_rod % 5 <= 4 { uses_five = true }
        rods[at] += on_this_rod
        if not carries { break }
        (at, change) = (at + 1, sign)
      }

      needed.push(match (at - rod, uses_five) {
        (0, false) => if digit < 5 { 1 } else { 2 }
        (0, true) => 3 + offset
        (1, false) => 5 + offset
        (1, true) => 7 + offset
        else => 9 + offset
      })
    }
  }

  needed
}

test "a problem needs its own lesson's technique, and none from a later lesson" {
  (chosen, level) = (each(Lesson.all), each(Level.all))
  var rng = random.new(1)
  for _ in 0..100 {
    hardest = lessons_needed(make_up(edit rng, chosen, level).terms).max() else panic("no steps")
    expect hardest == chosen.number() or (chosen.is_review and hardest < chosen.number())
  }
}

test "every lesson has a good variety of problems" {
  (chosen, level) = (each(Lesson.all), each(Level.all))
  var rng = random.new(2), seen = Set<List<Term>>()
  for _ in 0..100 { seen.add(make_up(edit rng, chosen, level).terms) }
  expect seen.size >= 10
}

test "a problem is found from any seed" (seed: Int, chosen: Lesson, level: Level) {
  var rng = random.new(seed)
  expect make_up(edit rng, chosen, level).terms.size >= 2
}
