// The textbook's rules, on a plain number. They share no code with the trainer.
import ./abacus { Move }

// A five bead, or some unit beads, sliding on one rod. `change` is negative away from the bar.
pub data Slide { rod: Int, change: Int }

pub const rod_names: List<Text> = [
  "ones", "tens", "hundreds", "thousands", "ten thousands", "hundred thousands", "millions",
]

pub fn digit_of(number: Int, rod: Int) -> Int { number / 10.pow(rod) % 10 }

// Returns the slides that add one signed digit to `number` on this rod.
pub fn slides_for(number: Int, rod: Int, change: Int) -> List<Slide> {
  (digit, sign) = (digit_of(number, rod), change.sign())
  if not 0 <= digit + change <= 9 {
    return slides_for(number, rod, change - sign * 10) + slides_for(number, rod + 1, sign)
  }

  if not 0 <= digit % 5 + change % 5 <= 4 {
    return [Slide { rod, change: sign * 5 }, Slide { rod, change: change - sign * 5 }]
  }

  stroke(rod, change)
}

// Splits one stroke into its five bead and its unit beads.
pub fn stroke(rod: Int, change: Int) -> List<Slide> {
  [change / 5 * 5, change % 5].filter(part => part != 0).map(part => Slide { rod, change: part })
}

pub fn slides_in(move: Move) -> List<Slide> {
  stroke(move.rod, if move.direction is :add { move.amount } else { -move.amount })
}

pub fn Slide.move(self) -> Move {
  Move { rod: @rod, direction: if @change > 0 { :add } else { :subtract }, amount: @change.abs() }
}
