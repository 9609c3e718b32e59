// The keys for rods and beads. On a QWERTY keyboard the rods lie along the bottom row, and the key
// that takes an amount away is just below the one that adds it.
import ./abacus { Direction, Move, rod_count }

// From the ones rod up.
pub const for_rods: [Char; rod_count] = ['m', 'n', 'b', 'v', 'c', 'x', 'z']

// For the amounts from 1 to 9.
pub table for_amounts(direction: Direction) -> [Char; 9] {
  :add      => ['1', '2', '3', '4', '5', '6', '7', '8', '9']
  :subtract => ['q', 'w', 'e', 'r', 't', 'y', 'u', 'i', 'o']
}

pub fn for_stroke(move: Move) -> Char { for_amounts(move.direction)[move.amount - 1] }
