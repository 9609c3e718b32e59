import ./abacus { Amount, Direction }
import ./helpers { minus, plus, showing, step_of }

fn first_mistake(number: Int, change: Int, moves: [Move]) -> Mistake? {
  current = step_of(number, change)
  var beads = current.before
  for move in moves {
    if mistake(current, beads, move) is some(found) { return found }
    beads = beads.after(move) else panic("an impossible move passed")
  }

  expect beads == showing(number + change)
  none
}

test first_mistake {
  3, 4, [plus(5), minus(1)]                  => none
  3, 4, [minus(1), plus(5)]                  => none
  1, 7, [plus(7)]                            => none
  1, 7, [plus(2), plus(5)]                   => none
  99, 1, [minus(9), minus(9, 1), plus(1, 2)] => none
  99, 1, [plus(1, 2), minus(9, 1), minus(9)] => none
  3, 4, [plus(4, 1)]                         => :wrong_rod
  8, 3, [minus(7), plus(1)]                  => :rod_is_done
  5, 5, [plus(5)]                            => :no_five
  3, 4, [plus(4)]                            => :no_units
  99, 1, [minus(9), plus(1, 1)]              => :no_units
  1, 2, [plus(5)]                            => :five_stays
  1, 5, [plus(6)]                            => :units_stay
  3, 4, [plus(1)]                            => :units_wrong_way
  1, 3, [plus(1)]                            => :too_few_units
  3, 4, [minus(2)]                           => :too_many_units
}

// The textbook's rules, on a plain list of digits. Returns each slide of a five bead or of unit
// beads, as its rod and signed amount. It shares no code with the trainer.
fn textbook(rods: [Int], rod: Int, change: Int) -> List<(Int, Int)> {
  sign = change.sign()
  if not 0 <= rods[rod] + change <= 9 {
    return textbook(rods, rod, change - sign * 10) + textbook(rods, rod + 1, sign)
  }

  if not 0 <= rods[rod] % 5 + change % 5 <= 4 { return [(rod, sign * 5), (rod, change - sign * 5)] }
  [(rod, change / 5 * 5), (rod, change % 5)].filter(slide => slide.1 != 0)
}

// Tries every move on these beads, and then carries on after each slide that's still due.
fn check_every_order(current: Step, beads: Abacus, due: [(Int, Int)]) {
  expect due.is_empty() == (beads == current.after)
  for rod in 0..4 {
    for direction in Direction.all {
      for amount in 1..=9 {
        move = Move { rod, direction, amount }
        slides =
          [amount / 5 * 5, amount % 5].filter(n => n != 0).map(n => (rod, direction.sign * n))
        is_due = slides.all(slide => due.has(slide))
        expect (mistake(current, beads, move) is none) == is_due
        if is_due and amount <= 5 {
          moved = beads.after(move) else panic("the textbook's move is impossible")
          check_every_order(current, moved, due.filter(slide => slide != slides[0]))
        }
      }
    }
  }
}

test "exactly the textbook's moves pass, in every order" {
  hundreds = each(1, 4, 5)
  for number in hundreds * 100..(hundreds + 1) * 100 {
    for change in -9..=9 {
      if change == 0 { continue }
      rods = [number % 10, number / 10 % 10, hundreds]
      check_every_order(step_of(number, change), showing(number), textbook(rods, 0, change))
    }
  }
}
