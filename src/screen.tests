// Reads a screen as a pupil would. It knows nothing of the program's state or layout, except that
// the words are to the right of the abacus. It reads the words at any size, and beads at 80 by 24.
import extra/tui { Color, Frame, Style }

data Cell { char: Char, style: Style }

pub type Screen { rows: List<List<Cell>> }

pub fn Screen.of(frame: Frame) -> Screen {
  var rows = List<List<Cell>>()
  for runs in frame.runs() {
    var row =
      runs.flat_map(run => run.text.char_list().map(char => Cell { char, style: run.style }))
    row.grow_to(frame.columns, Cell { char: ' ', style: Style {} })
    rows.push(row)
  }

  Screen { rows }
}

fn text_of(cells: [Cell]) -> Text { cells.map(cell => "{cell.char}").join("") }

pub fn Screen.heading(self) -> Text { text_of(@rows[0]).trim() }

// The rule below the numbers is indented by two.
pub fn Screen.first_column_of_words(self) -> Int {
  starts = @rows.filter_map(row => row.find_where(cell => cell.char == '─'))
  (starts.first() else panic("the column has no rule")) - 2
}

// The lines beside the abacus, between the heading and the key guide.
fn Screen.side(self) -> List<List<Cell>> {
  first = @first_column_of_words()
  @rows[1..@rows.size - 2].map(row => copy row[first..])
}

fn Screen.rule(self) -> Int {
  @side().find_where(line => text_of(line).contains("──")) else panic("the column has no rule")
}

// Returns the numbers above the rule, each with the sign that stands before it.
pub fn Screen.numbers(self) -> List<Int> {
  side = @side()
  last_column = text_of(side[@rule()]).trim_end().char_count()
  var numbers = List<Int>()
  for position, line in side[..@rule()] {
    written = text_of(line).replace("▸", "").replace(" ", "").replace("−", "-")
    expect text_of(line).trim_end().char_count() == last_column
    expect written[0].is_digit() == (position == 0)
    numbers.push(written.to_int() else panic("{written} isn't a number"))
  }

  numbers
}

// Returns the number's position and the rod, for each digit that's picked out.
pub fn Screen.picked_out(self) -> List<(Int, Int)> {
  var picked = List<(Int, Int)>()
  for position, line in @side()[..@rule()] {
    expect text_of(line).contains("▸") == line.any(cell => cell.style.reverse)
    ones = text_of(line).trim_end().char_count() - 1
    for column, cell in line {
      if cell.style.reverse { picked.push((position, ones - column)) }
    }
  }

  picked
}

// Returns how many numbers are dimmed, after checking that they're the first ones.
pub fn Screen.numbers_done(self) -> Int {
  dimmed = @side()[..@rule()].map(line => line.any(cell => cell.char.is_digit() and cell.style.dim))
  expect dimmed.reversed().is_sorted()
  dimmed.count(is_dim => is_dim)
}

pub fn Screen.answer(self) -> Int? { text_of(@side()[@rule() + 1]).trim().to_int() }

// Returns what the trainer says, as one line.
pub fn Screen.words(self) -> Text {
  @side()[@rule() + 2..].map(line => text_of(line)).join(" ").words().list().join(" ")
}

// Each rod stands above its key.
fn Screen.column_of(self, rod: Int) -> Int {
  key = "mnbvcxz".char_list()[rod]
  @rows[@rows.size - 3].find_where(cell => cell.char == key) else panic("no rod has that key")
}

// Returns the cells of a rod above the bar and below it, each starting from the bar.
fn Screen.decks(self, rod: Int) -> (List<Cell>, List<Cell>) {
  column = @column_of(rod)
  cells = @rows[2..@rows.size - 5].map(row => row[column])
  bar = @rows[2..].find_where(row => row.any(cell => cell.char == '•')) else panic("no bar")
  (cells[..bar].reversed(), copy cells[bar + 1..])
}

fn Cell.is_wire(self) -> Bool { @char is '│' | '┃' }

// Returns the number that the beads show, after checking that it's the one written below them.
pub fn Screen.beads(self) -> Int {
  var number = 0, written = ""
  for rod in reverse 0..7 {
    (above, below) = @decks(rod)
    bead_rows = above.count(cell => not cell.is_wire())
    expect below.count(cell => not cell.is_wire()) == 4 * bead_rows
    stacked = below.find_where(cell => cell.is_wire()) else panic("the beads can't slide")
    number = number * 10 + stacked / bead_rows + if above[0].is_wire() { 0 } else { 5 }
    written.push_char(@rows[@rows.size - 4][@column_of(rod)].char)
  }

  expect written == "{number}".pad_start(7)
  number
}

pub fn Screen.dotted_rods(self) -> List<Int> {
  [0, 1, 2, 3, 4, 5, 6].filter(rod => @rows.any(row => row[@column_of(rod)].char == '•'))
}

// Returns the rods that are drawn as picked.
pub fn Screen.picked_rods(self) -> List<Int> {
  [0, 1, 2, 3, 4, 5, 6].filter(rod => {
    is_picked = @decks(rod).0.any(cell => cell.char == '┃')
    expect (@rows[1][@column_of(rod)].char == '▼') == is_picked
    expect (@rows[@rows.size - 3][@column_of(rod) - 1].char == '[') == is_picked
    is_picked
  })
}

// The upper halves of beads that are out of place, and of those that a hint points to.
pub const red: Color = :numbered(203)
pub const green: Color = :numbered(84)

// Returns what the beads of this color are worth, each at its place on the abacus.
pub fn Screen.worth_in(self, color: Color) -> Int {
  var worth = 0
  for rod in 0..7 {
    (above, below) = @decks(rod)
    (fives, units) = (
      above.count(cell => cell.style.color == color),
      below.count(cell => cell.style.color == color),
    )
    worth += (5 * fives + units) * 10.pow(rod)
  }

  worth
}
