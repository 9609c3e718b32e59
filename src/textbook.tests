// The textbook's rules, on a plain number. They share no code with the trainer.
import ./abacus { Move }

// A five bead, or some unit beads, sliding on one rod. `change` is negative away from the bar.
pub data Slide { rod: Int, change: Int }

pub const rod_names: List<Text> = [
  "ones", "tens", "hundreds", "thousands", "ten thousands", "hundred thousands", "millions",
]

pub fn digit_of(number: Int, rod: Int) -> Int { number / 10.pow(rod) % 10 }

// Returns the slides that add one signed digit to `number` on this rod.
pub fn slides_for(number: Int, rod: Int, change: Int) -> List<Slide> {
  (digit, sign) = (digit_of(number, rod), change.sign())
  if not 0 <= digit + change <= 9 {
    return slides_for(number, rod, change - sign * 10) + slides_for(number, rod + 1, sign)
  }

  if not 0 <= digit % 5 + change % 5 <= 4 {
    return [Slide { rod, change: sign * 5 }, Slide { rod, change: change - sign * 5 }]
  }

  stroke(rod, change)
}

// Splits one stroke into its five bead and its unit beads.
pub fn stroke(rod: Int, change: Int) -> List<Slide> {
  [change / 5 * 5, change % 5].filter(part => part != 0).map(part => Slide { rod, change: part })
}

pub fn slides_in(move: Move) -> List<Slide> {
  stroke(move.rod, if move.direction is :add { move.amount } else { -move.amount })
}

// Returns what the move adds to `number`, which is nothing if the rod doesn't have the beads.
pub fn change_made(number: Int, move: Move) -> Int {
  change = if move.direction is :add { move.amount } else { -move.amount }
  digit = digit_of(number, move.rod)
  has_beads = 0 <= digit % 5 + change % 5 <= 4 and 0 <= digit / 5 + change / 5 <= 1
  if has_beads { change * 10.pow(move.rod) } else { 0 }
}

pub fn Slide.move(self) -> Move {
  Move { rod: @rod, direction: if @change > 0 { :add } else { :subtract }, amount: @change.abs() }
}

pub fn lessons_needed(terms: [Int]) -> List<Int> { skills_needed(terms).map(needed => needed.0) }

// Works a column as a textbook would, on a plain list of digits. For each digit it returns the
// number of the lesson that it draws on, and the digit with its sign.
pub fn skills_needed(terms: [Int]) -> List<(Int, Int)> {
  var rods = List.filled(8, 0), needed = List<(Int, Int)>()
  for term in terms {
    (sign, offset) = if term > 0 { (1, 0) } else { (-1, 1) }
    for rod in reverse 0..7 {
      digit = term.abs() / 10.pow(rod) % 10
      if digit == 0 { continue }

      var at = rod, change = sign * digit, uses_five = false
      loop {
        carries = not 0 <= rods[at] + change <= 9
        on_this_rod = if carries { change - sign * 10 } else { change }
        if not 0 <= rods[at] % 5 + on_this_rod % 5 <= 4 { uses_five = true }
        rods[at] += on_this_rod
        if not carries { break }
        (at, change) = (at + 1, sign)
      }

      lesson = match (at - rod, uses_five) {
        (0, false) => if digit < 5 { 1 } else { 2 }
        (0, true) => 3 + offset
        (1, false) => 5 + offset
        (1, true) => 7 + offset
        else => 9 + offset
      }

      needed.push((lesson, sign * digit))
    }
  }

  needed
}
