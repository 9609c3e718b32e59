import ./helpers { showing }

const labels: [Char; rod_count] = ['a', 'b', 'c', 'd', 'e', 'f', 'g']

fn drawn(scene: Scene, size: (Int, Int)) -> Frame {
  var frame = Frame.new(size)
  draw(edit frame, scene, labels)
  frame
}

// Reads a rod as a person would, by how much bead is stacked against each side of the bar.
fn read_rod(frame: Frame, layout: Layout, rod: Rod) -> Int {
  cells = frame.text().lines().map(line => line.char_list().get(layout.middle_of(rod)))
  is_wire = cells.map(cell => cell is some('│' | '┃'))
  stacked = is_wire[layout.bar() + 1..].find(true) else panic("the beads have no room to slide")
  stacked / layout.bead_rows + if is_wire[layout.bar() - 1] { 0 } else { 5 }
}

test "the beads that are drawn show the number, at any size" {
  size = each((23, 12), (38, 17), (52, 21), (60, 18), (150, 57))
  beads = showing(each(123_456, 9_876_543))
  frame = drawn(Scene { beads, selected: 2 }, size)
  layout = Layout.within(size.0, size.1) else panic("it doesn't fit")
  for rod in 0..rod_count { expect read_rod(frame, layout, rod) == beads.digits[rod] }
  expect frame.text().lines()[size.1 - 1].contains("[c]")
}

// Counts the beads in a picture whose beads are two rows tall.
fn beads_in_tone(scene: Scene, tone: Tone) -> Int {
  drawn(scene, (52, 21)).runs().sum(row => row.count(run => run.style.color == tone.light))
}

test "a highlight picks out just the beads that differ" {
  highlight = Highlight { rod: 0, other: 6, tone: :hinted }
  expect beads_in_tone(Scene { beads: showing(33), selected: 0, highlight }, :hinted) == 3
}

test "a space that's too small says so" {
  expect drawn(Scene { beads: Abacus {}, selected: 0 }, (40, 8)).text().contains("Too small")
}
