import random
import ./abacus { Amount, Direction }
import ./helpers { minus, plus, showing, step_of }
import ./textbook { Slide }

fn first_mistake(number: Int, change: Int, moves: [Move]) -> Mistake? {
  current = step_of(number, change)
  var beads = current.before
  for move in moves {
    if mistake(current, beads, move) is some(found) { return found }
    beads = beads.after(move) else panic("an impossible move passed")
  }

  expect beads == showing(number + change)
  none
}

test first_mistake {
  3, 4, [plus(5), minus(1)]                  => none
  3, 4, [minus(1), plus(5)]                  => none
  1, 7, [plus(7)]                            => none
  1, 7, [plus(2), plus(5)]                   => none
  99, 1, [minus(9), minus(9, 1), plus(1, 2)] => none
  99, 1, [plus(1, 2), minus(9, 1), minus(9)] => none
  3, 4, [plus(4, 1)]                         => :wrong_rod
  8, 3, [minus(7), plus(1)]                  => :rod_is_done
  5, 5, [plus(5)]                            => :no_five
  3, 4, [plus(4)]                            => :no_units
  99, 1, [minus(9), plus(1, 1)]              => :no_units
  1, 2, [plus(5)]                            => :five_stays
  1, 5, [plus(6)]                            => :units_stay
  3, 4, [plus(1)]                            => :units_wrong_way
  1, 3, [plus(1)]                            => :too_few_units
  3, 4, [minus(2)]                           => :too_many_units
}

// Tries every move on every rod. Those that pass have to be the ones made of slides that are due.
fn check_every_move(current: Step, beads: Abacus, due: [Slide]) {
  expect due.is_empty() == (beads == current.after)
  for rod in 0..rod_count {
    for direction in Direction.all {
      for amount in 1..=9 {
        move = Move { rod, direction, amount }
        is_due = textbook.slides_in(move).all(slide => due.has(slide))
        expect (mistake(current, beads, move) is none) == is_due
      }
    }
  }
}

fn after_slide(beads: Abacus, slide: Slide) -> Abacus {
  beads.after(slide.move()) else panic("the textbook's move is impossible")
}

fn check_every_order(current: Step, beads: Abacus, due: [Slide]) {
  check_every_move(current, beads, due)
  for slide in due {
    check_every_order(current, after_slide(beads, slide), due.filter(other => other != slide))
  }
}

test "exactly the textbook's moves pass, in every order" {
  hundreds = each(1, 4, 5)
  for number in hundreds * 100..(hundreds + 1) * 100 {
    for change in -9..=9 {
      if change == 0 { continue }
      due = textbook.slides_for(number, 0, change)
      check_every_order(step_of(number, change), showing(number), due)
    }
  }
}

// A carry across the abacus has billions of orders, so each step here is made in one of them.
test "exactly the textbook's moves pass on any rod, however far a carry or a borrow runs" {
  (rod, last) = (each(0..rod_count), each(0..rod_count))
  if last < rod { return }

  var rng = random.new(rod * rod_count + last)
  for digit in 0..=9 {
    for change in -9..=9 {
      if change == 0 or (0 <= digit + change <= 9) != (last == rod) { continue }

      // The carry passes over nines, or the borrow over zeros, until it stops on the last rod.
      (passed, stop) = if change > 0 { (9, rng.below(9)) } else { (0, 1 + rng.below(9)) }
      var beads = showing(rng.below(10_000_000))
      for at in rod..=last {
        beads.digits[at] = if at == rod { digit } else if at < last { passed } else { stop }
      }

      current = step_of(beads.value(), change * 10.pow(rod))
      var due = textbook.slides_for(beads.value(), rod, change)
      expect due.any(slide => slide.rod == last)
      rng.shuffle(edit due)
      for done, slide in due {
        check_every_move(current, beads, due[done..])
        beads = after_slide(beads, slide)
      }

      check_every_move(current, beads, [])
    }
  }
}
