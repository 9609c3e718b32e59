import ./helpers { step_of }

fn lesson_and_digit(number: Int, change: Int) -> (Int, Int) {
  found = Skill.for_step(step_of(number, change))
  (found.lesson.number(), found.digit)
}

test lesson_and_digit {
  0, 40     => (1, 4)
  9, -7     => (2, -7)
  3, 4      => (3, 4)
  600, -300 => (4, -3)
  8, 4      => (5, 4)
  11, -3    => (6, -3)
  49, 1     => (7, 1)
  50, -1    => (8, -1)
  96, 4     => (9, 4)
  100, -9   => (10, -9)
}

test "the 80 skills are just those that some beads call for" {
  var met = Set<Skill>()
  for number in 0..110 {
    for change in -9..=9 {
      if change != 0 and number + change >= 0 { met.add(Skill.for_step(step_of(number, change))) }
    }
  }

  expect all.size == 80 and met == Set.of(all)
}
