import ./helpers { skill_of }

fn state_after(outcomes: [Outcome]) -> State {
  var record = Record.new()
  for outcome in outcomes { record.count(skill_of(3, 4), outcome) }
  record.state(skill_of(3, 4))
}

test state_after {
  []                                     => :unmet
  [:clean]                               => :sound
  [:clean, :clean, :clean, :miss]        => :weak
  [:miss, :clean, :clean]                => :weak
  [:miss, :miss, :clean, :clean, :clean] => :sound
  [:miss, :clean, :clean, :miss, :clean, :clean] => :weak
}

test "weak skills wait first, and then the unmet ones of passed lessons" {
  var record = Record.new()
  expect record.line().is_empty()
  record.pass(:subtract_with_five)
  record.pass(:unit_beads)
  record.pass(:long_sums)
  for missed in [skill_of(1, 2), skill_of(9, 1), skill_of(4, -3)] { record.count(missed, :miss) }
  for done in [skill_of(1, 2), skill_of(1, -2)] { record.count(done, :clean) }
  expect record.line().map(known => "{known.lesson.number()}{known.signed_digit()}").join(" ")
    == "9+1 4−3 1+2 1+1 1+3 1+4 1−1 1−3 1−4 4−1 4−2 4−4"
}

test "states and the line follow from the whole history" (counts: List<(u8, Outcome)>) {
  history = counts.map(((choice, outcome)) => (skill.all[Int(choice) % 4 * 20], outcome))
  var record = Record.new(), weak = List<Skill>()
  for (counted, outcome) in history { record.count(counted, outcome) }
  for position, (counted, _) in history {
    if history[position + 1..].any(later => later.0 == counted) { continue }
    is_weak = history.filter(past => past.0 == counted).last_items(3).any(past => past.1 is :miss)
    expect record.state(counted) == if is_weak { :weak } else { :sound }
    if is_weak { weak.push(counted) }
  }

  expect record.line() == weak
}
