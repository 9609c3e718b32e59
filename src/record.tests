import ./helpers { skill_of }

fn state_after(outcomes: [Outcome]) -> State {
  var record = Record.new()
  for outcome in outcomes { record.count(skill_of(3, 4), outcome) }
  record.state(skill_of(3, 4))
}

test state_after {
  []                                     => :unmet
  [:clean]                               => :sound
  [:clean, :clean, :clean, :miss]        => :weak
  [:miss, :clean, :clean]                => :weak
  [:miss, :miss, :clean, :clean, :clean] => :sound
  [:miss, :clean, :clean, :miss, :clean, :clean] => :weak
}
