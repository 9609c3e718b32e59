// Decides whether a move belongs to a step.
//
// In a step, each five bead and each group of unit beads moves at most once, straight to where it
// has to end up. So a move is right if it puts beads in their final places, and that doesn't depend
// on which of the other moves have been made. This is what lets the halves come in either order.
import ./abacus { Abacus, Move, Rod, can_slide, has_five, rod_count, units }
import ./step { Step }

pub type Mistake =
  | wrong_rod    // the step doesn't touch this rod
  | rod_is_done  // it did, but the rod is already right
  | no_five      // the five bead is already where it was to be slid
  | no_units     // there aren't that many unit beads to slide
  | five_stays
  | units_stay
  | units_wrong_way
  | too_few_units
  | too_many_units

// Returns what's wrong with making this move while the step is under way, or none if it's right.
pub fn mistake(step: Step, beads: Abacus, move: Move) -> Mistake? {
  claim (result is none) == is_right(step, beads, move)

  (digit, goal) = (beads.digits[move.rod], step.after.digits[move.rod])
  if digit == goal {
    return if step.before.digits[move.rod] == goal { :wrong_rod } else { :rod_is_done }
  }

  if has_five(move.amount) and not can_slide(digit, move.direction, 5) { return :no_five }
  if not can_slide(digit, move.direction, move.amount) { return :no_units }
  if has_five(move.amount) and has_five(digit) == has_five(goal) { return :five_stays }

  (slid, wanted) = (units(move.amount), move.direction.sign * (units(goal) - units(digit)))
  if slid == 0 or slid == wanted { return none }
  if wanted == 0 { return :units_stay }
  if wanted < 0 { return :units_wrong_way }
  if slid < wanted { :too_few_units } else { :too_many_units }
}

// The move can be made, and the beads that it slides are then where the step has to leave them.
pub spec fn is_right(step: Step, beads: Abacus, move: Move) -> Bool {
  moved = beads.after(move) else return false
  (from, to, goal) = (beads.digits[move.rod], moved.digits[move.rod], step.after.digits[move.rod])
  (to / 5 == from / 5 or to / 5 == goal / 5) and (to % 5 == from % 5 or to % 5 == goal % 5)
}

// The step isn't finished, and every bead is either where it began or where it has to end up.
pub spec fn is_under_way(step: Step, beads: Abacus) -> Bool {
  beads != step.after and every rod in 0..rod_count {
    (from, now, goal) = (step.before.digits[rod], beads.digits[rod], step.after.digits[rod])
    (now / 5 == from / 5 or now / 5 == goal / 5) and (now % 5 == from % 5 or now % 5 == goal % 5)
  }
}

// Counts the five beads and the groups of unit beads that aren't yet where they have to end up.
pub spec fn slides_left(step: Step, beads: Abacus) -> Int {
  range_list(0, rod_count).sum(rod => slides_between(beads.digits[rod], step.after.digits[rod]))
}

spec fn slides_between(from: Int, to: Int) -> Int {
  (if from / 5 == to / 5 { 0 } else { 1 }) + (if from % 5 == to % 5 { 0 } else { 1 })
}

pub proof fn right_move_makes_progress(step: Step, beads: Abacus, move: Move) {
  claim if is_right(step, beads, move) and beads.after(move) is some(moved) {
    slides_left(step, moved) < slides_left(step, beads)
  }
}

// The textbook works from the beads that stand on the rods when the step begins, and never looks at
// its result. A rod is asked for the step's amount, or for one if its neighbor has no room.
spec fn asked_of(step: Step, rod: Rod) -> Int {
  if rod < step.rod { return 0 }
  if rod == step.rod { return step.direction.sign * step.amount }
  has_room = 0 <= step.before.digits[rod - 1] + asked_of(step, rod - 1) <= 9
  if has_room { 0 } else { step.direction.sign }
}

// Returns what the five bead and the unit beads of a rod each have to add. A rod with no room takes
// the complement of ten, and one that's short of unit beads takes the complement of five.
spec fn slides_on(step: Step, rod: Rod) -> (Int, Int) {
  (digit, asked) = (step.before.digits[rod], asked_of(step, rod))
  change = if 0 <= digit + asked <= 9 { asked } else { asked - step.direction.sign * 10 }
  if 0 <= digit % 5 + change % 5 <= 4 { return (change / 5 * 5, change % 5) }
  if change > 0 { (5, change - 5) } else { (-5, change + 5) }
}

// Whatever the move slides is one of the textbook's slides, and hasn't been made yet.
pub spec fn is_due(step: Step, beads: Abacus, move: Move) -> Bool {
  (for_five, for_units) = slides_on(step, move.rod)
  (from, now) = (step.before.digits[move.rod], beads.digits[move.rod])
  change = move.direction.sign * move.amount
  (change / 5 == 0 or (change / 5 * 5 == for_five and now / 5 == from / 5))
    and (change % 5 == 0 or (change % 5 == for_units and now % 5 == from % 5))
}

// This holds on every rod, however far a carry or a borrow runs and whichever slides came first.
pub proof fn right_moves_are_the_textbooks(step: Step, beads: Abacus, move: Move) {
  require is_under_way(step, beads)

  claim is_right(step, beads, move) == is_due(step, beads, move)

  textbook_reaches_the_result(step, move.rod)
}

pub proof fn textbook_reaches_the_result(step: Step, rod: Rod) {
  claim step.after.digits[rod] == (step.before.digits[rod] + asked_of(step, rod)).floor_mod(10)
  claim step.after.digits[rod]
    == step.before.digits[rod] + slides_on(step, rod).0 + slides_on(step, rod).1

  if rod > 0 { textbook_reaches_the_result(step, rod - 1) }
}

// Both moves pass in this order, and they finish the step.
spec fn finishes(step: Step, first: Move, second: Move) -> Bool {
  halfway = step.before.after(first) else return false
  is_right(step, step.before, first)
    and is_right(step, halfway, second)
    and halfway.after(second) == step.after
}

pub proof fn five_complement_passes_in_either_order(step: Step, five: Move, complement: Move) {
  require step.technique() is :five_complement
  require five.rod == step.rod and five.direction == step.direction and five.amount == 5
  require complement.rod == step.rod and complement.direction != step.direction
  require complement.amount == 5 - step.amount

  claim finishes(step, five, complement) and finishes(step, complement, five)
}

pub proof fn ten_complement_passes_in_either_order(step: Step, ten: Move, complement: Move) {
  require step.technique() is :ten_complement
  require ten.rod == step.rod + 1 and ten.direction == step.direction and ten.amount == 1
  require complement.rod == step.rod and complement.direction != step.direction
  require complement.amount == 10 - step.amount

  claim finishes(step, ten, complement) and finishes(step, complement, ten)
}

// In any step, however long, a right move is still right after a move of other beads.
pub proof fn order_never_matters(step: Step, beads: Abacus, first: Move, second: Move) {
  require is_right(step, beads, first) and is_right(step, beads, second)
  require first.rod != second.rod
    or (first.amount == 5 and second.amount < 5)
    or (first.amount < 5 and second.amount == 5)

  claim beads.after(first) is some(halfway) and is_right(step, halfway, second)
}
