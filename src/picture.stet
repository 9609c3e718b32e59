// Draws the abacus as large as its part of the screen allows.
import extra/tui { Color, Frame, Style }
import ./abacus { Abacus, Digit, Rod, has_five, rod_count, units }

// The colors of a bead's upper and lower halves.
pub table Tone | light: Color   | dark: Color {
  idle         | :numbered(137) | :numbered(95)
  counted      | :numbered(220) | :numbered(172)
  wrong        | :numbered(203) | :numbered(160)
  hinted       | :numbered(84)  | :numbered(35)
}

// Picks out the beads that would have to slide for the rod to show `other`.
pub data Highlight { rod: Rod, other: Digit, tone: Tone }

pub data Scene { beads: Abacus, selected: Rod, highlight: Highlight? = none }

const wood = Style { color: :numbered(94) }
const wire = Style { color: :numbered(243) }
const selection = Style { color: :cyan, bold: true }

// Three rows for the frame and the bar, and two for the labels below them.
const fixed_rows = 5

// Two columns for the frame, and three for each rod.
pub const min_columns = 2 + 3 * rod_count

// `pitch` is the columns for each rod, and is odd so that the rod can run through its middle.
// `travel` is how many rows a bead slides.
data Layout { left: Int, top: Int, pitch: Int, bead_rows: Int, travel: Int }

fn Layout.within(columns: Int, rows: Int) -> Layout? {
  widest = (columns - 2) / rod_count
  pitch = if widest % 2 == 1 { widest } else { widest - 1 }
  rod_rows = rows - fixed_rows
  bead_rows = rod_rows * 2 / 13
  if columns < min_columns or bead_rows < 1 { return none }

  spare_rows = rod_rows - 5 * bead_rows
  left = (columns - 2 - pitch * rod_count) / 2
  Layout { left, top: spare_rows % 2, pitch, bead_rows, travel: spare_rows / 2 }
}

// Returns whether the abacus can be drawn in this much space.
pub fn fits(columns: Int, rows: Int) -> Bool { Layout.within(columns, rows) is not none }

fn Layout.bar(self) -> Int { @top + 1 + @bead_rows + @travel }

fn Layout.bottom(self) -> Int { @bar() + 1 + 4 * @bead_rows + @travel }

fn Layout.middle_of(self, rod: Rod) -> Int {
  @left + 1 + (rod_count - 1 - rod) * @pitch + @pitch / 2
}

// `labels` names the key for each rod, from the ones up.
pub fn draw(edit frame: Frame, scene: Scene, labels: [Char; rod_count]) {
  layout = Layout.within(frame.columns, frame.rows) else {
    for row, line in ["Too small:", "enlarge the", "window."] { frame.put(0, row, line, Style {}) }
    return
  }

  draw_case(edit frame, layout)
  for rod in 0..rod_count {
    draw_rod(edit frame, layout, rod, is_selected: rod == scene.selected)
    draw_beads(edit frame, layout, scene, rod)
    draw_labels(edit frame, layout, scene, rod, labels[rod])
  }
}

fn draw_case(edit frame: Frame, layout: Layout) {
  width = layout.pitch * rod_count
  for row in layout.top..layout.bottom() {
    frame.put(layout.left, row, "█{" ".repeat(width)}█", wood)
  }

  for row in [layout.top, layout.bar(), layout.bottom()] {
    frame.put(layout.left, row, "█".repeat(width + 2), wood)
  }
}

fn draw_rod(edit frame: Frame, layout: Layout, rod: Rod, is_selected: Bool) {
  column = layout.middle_of(rod)
  (line, style) = if is_selected { ("┃", selection) } else { ("│", wire) }
  for row in layout.top + 1..layout.bottom() {
    if row != layout.bar() { frame.put(column, row, line, style) }
  }

  // A real abacus has a dot on the bar at the ones, the thousands and the millions.
  on_wood = Style { color: :numbered(230), background: wood.color }
  if rod % 3 == 0 { frame.put(column, layout.bar(), "•", on_wood) }
  if is_selected {
    frame.put(column, layout.top, "▼", Style { ..on_wood, color: :numbered(51) })
  }
}

fn draw_beads(edit frame: Frame, layout: Layout, scene: Scene, rod: Rod) {
  // Bead 0 is the five, and the unit beads follow from the bar down.
  for bead in 0..5 {
    counts = is_counted(scene.beads.digits[rod], bead)
    away = if counts { 0 } else { layout.travel }
    row = if bead == 0 {
      layout.bar() - layout.bead_rows - away
    } else {
      layout.bar() + 1 + (bead - 1) * layout.bead_rows + away
    }

    var tone: Tone = if counts { :counted } else { :idle }
    if scene.highlight is some(mark)
        and mark.rod == rod
        and is_counted(mark.other, bead) != counts {
      tone = mark.tone
    }

    draw_bead(edit frame, layout, layout.middle_of(rod) - layout.pitch / 2, row, tone)
  }
}

fn is_counted(digit: Digit, bead: Int) -> Bool {
  if bead == 0 { has_five(digit) } else { bead <= units(digit) }
}

// Indexed by which quarters of a cell are filled: 1 and 2 along the top, 4 and 8 along the bottom.
const quadrants = [" ", "▘", "▝", "▀", "▖", "▌", "▞", "▛", "▗", "▚", "▐", "▜", "▄", "▙", "▟", "█"]

// A bead is two cones set base to base, drawn in quarters of a cell.
fn draw_bead(edit frame: Frame, layout: Layout, left: Int, top: Int, tone: Tone) {
  // One row is too few for cones, and full blocks would run together.
  if layout.bead_rows == 1 {
    return frame.put(left + 1, top, "▆".repeat(layout.pitch - 2), Style { color: tone.light })
  }

  for row in 0..layout.bead_rows {
    var line = ""
    for column in 0..layout.pitch {
      var filled = 0
      for quarter in 0..4 {
        if layout.is_in_bead(2 * column + quarter % 2, 2 * row + quarter / 2) {
          filled += 1 << quarter
        }
      }

      line.add(quadrants[filled])
    }

    color = if 2 * row < layout.bead_rows { tone.light } else { tone.dark }
    frame.put(left, top + row, line, Style { color })
  }
}

// `x` and `y` count half cells from the bead's top left.
fn Layout.is_in_bead(self, x: Int, y: Int) -> Bool {
  from_rim = min(y, 2 * @bead_rows - 1 - y)
  from_waist = @bead_rows - 1 - from_rim
  inset = 1 + from_waist * (@pitch / 2) / (@bead_rows - 1)
  inset <= x < 2 * @pitch - inset
}

fn draw_labels(edit frame: Frame, layout: Layout, scene: Scene, rod: Rod, key: Char) {
  (column, row) = (layout.middle_of(rod), layout.bottom() + 1)
  is_leading_zero = rod > 0 and scene.beads.digits[rod..].all(digit => digit == 0)
  if not is_leading_zero {
    frame.put(column, row, "{scene.beads.digits[rod]}", Style { bold: true })
  }

  if rod == scene.selected {
    frame.put(column - 1, row + 1, "[{key}]", selection)
  } else {
    frame.put(column, row + 1, "{key}", Style { dim: true })
  }
}
