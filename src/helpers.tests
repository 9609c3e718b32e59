// Short ways to write beads and moves in tests.
import ./abacus { Abacus, Amount, Move, Rod }

pub fn showing(number: Int) -> Abacus {
  var beads = Abacus {}
  for rod in 0..abacus.rod_count { beads.digits[rod] = number / 10.pow(rod) % 10 }
  beads
}

pub fn plus(amount: Amount, rod: Rod = 0) -> Move { Move { rod, direction: :add, amount } }

pub fn minus(amount: Amount, rod: Rod = 0) -> Move { Move { rod, direction: :subtract, amount } }
