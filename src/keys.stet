// The keys for rods and beads. On a QWERTY keyboard the rods lie along the bottom row, and the key
// that takes an amount away is just below the one that adds it.
import extra/term_ui as ui
import extra/tui { Run }
import ./abacus { Direction, Move, rod_count }
import ./styles { muted, strong }

// From the ones rod up.
pub const for_rods: [Char; rod_count] = ['m', 'n', 'b', 'v', 'c', 'x', 'z']

// For the amounts from 1 to 9.
pub table for_amounts(direction: Direction) -> [Char; 9] {
  :add      => ['1', '2', '3', '4', '5', '6', '7', '8', '9']
  :subtract => ['q', 'w', 'e', 'r', 't', 'y', 'u', 'i', 'o']
}

pub fn for_stroke(move: Move) -> Char { for_amounts(move.direction)[move.amount - 1] }

// The two lines at the foot of the screen.
pub fn draw_guide() {
  ui.styled_text(
    runs: [
      Run { text: " 1 2 3 4 5 6 7 8 9", style: strong },
      Run { text: "  add         ", style: muted },
      Run { text: "← → or z…m", style: strong },
      Run { text: " pick a rod", style: muted },
    ],
    wraps: false,
  )
  ui.styled_text(
    runs: [
      Run { text: " q w e r t y u i o", style: strong },
      Run { text: "  take away   ", style: muted },
      Run { text: "h", style: strong },
      Run { text: " hint   ", style: muted },
      Run { text: "Esc", style: strong },
      Run { text: " lessons, quit", style: muted },
    ],
    wraps: false,
  )
}
