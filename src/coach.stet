// The trainer's words.
import ./abacus { Abacus, Amount, Direction, Move, Rod, can_slide, rod_count, units }
import ./judge { Mistake }
import ./keys
import ./lesson { Lesson }
import ./record { Record }
import ./round { Round }
import ./skill { Skill }
import ./step { Step }

pub table introduction(lesson: Lesson) -> Str {
  :unit_beads         => "A bead counts when it's slid to the bar. Each one below the bar is worth 1. Press 1 to 4 to push that many up, and q w e r to pull them down."
  :five_bead          => "The bead above the bar is worth 5. Press 5 to bring it down, and t to lift it. For 6 to 9, move it together with unit beads."
  :add_with_five      => "When the unit beads run out, add 5 and take away what was too much. 4 is 5 − 1, so for 3 + 4 bring down the five and take away 1, in either order. The pairs are 1 and 4, and 2 and 3."
  :subtract_with_five => "With too few unit beads at the bar, take away 5 and give back what was too much. For 6 − 3, add 2 and lift the five, in either order."
  :add_with_ten       => "When a rod would pass 9, add 10 on the rod to its left, and take away what was too much. 3 is 10 − 7, so for 8 + 3 take away 7 and add 1 on the tens rod, in either order."
  :subtract_with_ten  => "When a rod holds too little, take 10 from the rod to its left, and give back what was too much. For 11 − 3, take away 1 on the tens rod and add 7 on the ones, in either order."
  :add_with_both      => "Either half of a carry may need the five. 6 + 7 is − 3 + 10, and to take 3 from 6 you add 2 and lift the five."
  :subtract_with_both => "Either half of a borrow may need the five. 13 − 7 is − 10 + 3, and to add 3 to 3 you bring down the five and take away 2."
  :carry_into_nine    => "A rod that shows 9 has no room for a carry, so clear it and pass the carry on. For 99 + 1, clear both nines and add 1 on the hundreds rod."
  :borrow_from_zero   => "A rod that shows 0 has nothing to lend, so borrow further left and make it a 9. For 100 − 1, take away 1 on the hundreds rod and add 9 on each of the other two."
  :long_sums          => "Now any technique may come up. Work each number from left to right, and let the beads tell you which one to use."
  :large_numbers      => "Every rod works the same way. The dots on the bar mark the ones, the thousands and the millions."
}

pub fn reminder(brought_back: Skill) -> Text { "This one brings back {brought_back.title()}." }

// Sums up a round that's over.
pub fn summary(finished: Round, record: Record) -> Text {
  outlook = match finished.kind {
    :lesson(_) => advice(finished)
    :drill(_) => "{record.line().size.with_noun("skill still waits", "skills still wait")}."
  }

  "You solved {finished.clean_count()} of {finished.marks().size} without help. {outlook}"
}

// Says what comes after a lesson's round.
fn advice(finished: Round) -> Text {
  next = finished.next_lesson()
  if not finished.is_passed() {
    "It takes {round.pass_mark} to pass, so let's go through it once more."
  } else if next == finished.lesson {
    "That was the last lesson. Well done! Stay on for more practice."
  } else {
    "Lesson passed! Next: {next.title}."
  }
}

table rod_name(rod: Rod) -> Str {
  0    => "ones"
  1    => "tens"
  2    => "hundreds"
  3    => "thousands"
  4    => "ten thousands"
  5    => "hundred thousands"
  else => "millions"
}

// Says what the step is, but not how to do it.
pub fn instruction(step: Step) -> Text {
  verb = if step.direction is :add { "Add" } else { "Subtract" }
  "{verb} {step.amount} on the {rod_name(step.rod)} rod."
}

// Says which technique the step calls for, and why.
pub fn reason(step: Step) -> Text {
  (digit, is_adding) = (step.before.digits[step.rod], step.direction is :add)
  sum = "{digit} {if is_adding { "+" } else { "−" }} {step.amount}"
  match step.technique() {
    :unit_beads | :five_bead => "{sum} is a direct move: {stroke(step.direction, step.amount)}."
    :five_complement => {
      (five, rest) = (stroke(step.direction, 5), stroke(step.direction.opposite(), 5 - step.amount))
      "{sum} is short of unit beads, so use five: {five}, and {rest}."
    }
    :ten_complement | :ten_with_five | :long_carry => {
      limit = if is_adding { "passes 9" } else { "is below 0" }
      "{sum} {limit}, so use ten: {change_on(step, step.rod)}{carry(step)}."
    }
  }
}

// The half of a complement of ten that's done on the rods to the left.
fn carry(step: Step) -> Text {
  var last = step.rod
  for rod in step.rod..rod_count {
    if step.before.digits[rod] != step.after.digits[rod] { last = rod }
  }

  ending = "{change_on(step, last)} on the {rod_name(last)} rod"
  if last == step.rod + 1 { return ", and {ending}" }
  match step.direction {
    :add => ". The carry runs into a 9: clear each 9 on the way, and {ending}"
    :subtract => ". The borrow runs into a 0: make each 0 on the way a 9, and {ending}"
  }
}

// One rod's part in the step, with its complement of five if it needs one.
fn change_on(step: Step, rod: Rod) -> Text {
  digit = step.before.digits[rod]
  change = step.after.digits[rod] - digit
  (direction, amount) = (Direction.of(change), change.abs())
  (verb, halves) = match direction {
    :add => ("add", "+5 −{5 - amount}")
    :subtract => ("take away", "+{5 - amount} −5")
  }

  if can_slide(digit, direction, amount) { "{verb} {amount}" } else { "{verb} {amount} ({halves})" }
}

// What the fingers do.
fn stroke(direction: Direction, amount: Amount) -> Text {
  beads = unit_beads(units(amount))
  (for_five, for_units) = match direction {
    :add => ("bring down the five", "push up {beads}")
    :subtract => ("lift the five", "pull down {beads}")
  }

  if amount < 5 { for_units } else if amount == 5 { for_five } else { "{for_five} and {for_units}" }
}

fn unit_beads(count: Int) -> Text { count.with_noun("unit bead", "unit beads") }

// Says how to make the move, starting from the rod that's selected.
pub fn hint(move: Move, selected: Rod) -> Text {
  pick = if move.rod == selected { "" } else { "{keys.for_rods[move.rod]}, then " }
  action = stroke(move.direction, move.amount)
  "On the {rod_name(move.rod)} rod, {action}. Press {pick}{keys.for_stroke(move)}."
}

// Says what was wrong with a move that was made on these beads. It names the rod, since the pupil
// may pick another while it's on the screen.
pub fn correction(step: Step, beads: Abacus, move: Move, mistake: Mistake) -> Text {
  (name, is_adding) = (rod_name(move.rod), move.direction is :add)
  match mistake {
    :wrong_rod if move.rod < step.rod => "Not the {name} rod now: work from left to right."
    :wrong_rod => "The {name} rod doesn't change in this step."
    :rod_is_done => "The {name} rod is already right. The rest is on another rod."
    :no_five =>
      "The five bead on the {name} rod is already {if is_adding { "down" } else { "up" }}."
    :no_units => {
      at_bar = units(beads.digits[move.rod])
      (free, verb) = if is_adding { (4 - at_bar, "push up") } else { (at_bar, "pull down") }
      left = if free == 0 { "no unit beads" } else { "only {unit_beads(free)}" }
      "The {name} rod has {left} to {verb}."
    }
    :five_stays => "The five bead on the {name} rod should stay where it is."
    :units_stay => "The unit beads on the {name} rod should stay where they are."
    :units_wrong_way =>
      "The unit beads on the {name} rod go {if is_adding { "down" } else { "up" }} here."
    :too_few_units => "Too few unit beads on the {name} rod. Slide them all in one stroke."
    :too_many_units => "Too many unit beads on the {name} rod."
  }
}
