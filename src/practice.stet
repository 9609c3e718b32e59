// Lays out the screen where the pupil works: the abacus, the numbers and the trainer's words.
import extra/term_ui as ui
import extra/tui { Run, Style }
import ./app { App }
import ./attempt { Attempt }
import ./keys
import ./picture { Highlight, Scene }
import ./round
import ./styles { Paragraph, muted, paragraph, praise, strong }
import ./trainer

// Returns whether there's room to draw the abacus.
pub fn draw(app: App) -> Bool {
  heading(app)
  var sees_beads = false
  ui.with_size((columns, rows) => ui.row(height: :fill, gap: 1, () => {
    words = column_of_numbers(app.round.attempt) + trainer.words(app)
    width = panel_width(words, columns, rows)
    sees_beads = picture.fits(columns - 1 - width, rows)
    ui.canvas((edit frame) => picture.draw(edit frame, scene(app), keys.for_rods))
    side_panel(words, width, rows)
  }))

  keys.draw_guide()
  sees_beads
}

// There's a mark for each problem: full if it was solved without help, and hollow if with it.
fn heading(app: App) {
  title = match app.round.kind {
    :lesson(_) => "Lesson {app.round.lesson.number()}: {app.round.lesson.title}"
    :drill(skill) => "Drill: {skill.title()}"
  }

  marks = app.round.marks().map(is_clean => if is_clean { " ●" } else { " ○" })
  to_come = if app.round.is_over(app.record) { 0 } else { round.problem_count - marks.size }
  ui.styled_text(
    [
      Run { text: " {title}  ", style: strong },
      Run { text: marks.join(""), style: praise },
      Run { text: " ·".repeat(to_come), style: muted },
    ],
    wraps: false,
  )
}

pub fn scene(app: App) -> Scene {
  spec work = app.round.attempt.beads

  // The pupil's own beads are drawn, except while a wrong move is shown.
  claim result.beads == if app.slip is some(move) { work.after(move) else work } else { work }
  claim result.selected == app.selected

  // Beads are marked as wrong exactly if they're out of place, with where they'll go back to.
  claim (result.highlight?.tone == :wrong) == (result.beads != work)
  claim (result.highlight?.tone == :wrong) == (app.slip is not none)
  claim if result.highlight is some(mark) and mark.tone is :wrong {
    result.beads.digits.with_item_at(mark.rod, mark.other) == work.digits
  }

  // A hint marks the beads that its move slides.
  claim (result.highlight?.tone == :hinted) == (app.remark is :hint(_))
  claim if app.remark is :hint(move) and result.highlight is some(mark) {
    mark.rod == move.rod and mark.other == work.digits[move.rod] + move.direction.sign * move.amount
  }

  (beads, selected) = (app.round.attempt.beads, app.selected)
  if app.slip is some(move) and beads.after(move) is some(slipped) {
    highlight = Highlight { rod: move.rod, other: beads.digits[move.rod], tone: :wrong }
    return Scene { beads: slipped, selected, highlight }
  }

  if app.remark is :hint(move) and beads.after(move) is some(moved) {
    highlight = Highlight { rod: move.rod, other: moved.digits[move.rod], tone: :hinted }
    return Scene { beads, selected, highlight }
  }

  Scene { beads, selected }
}

// `columns` and `rows` are the space that the words share with the abacus. If they need more than
// their usual width they take it, for as long as the abacus can still be drawn.
fn panel_width(paragraphs: [Paragraph], columns: Size, rows: Size) -> Size {
  var width = max(28, columns / 4)
  while height(paragraphs, width) > rows and columns - 1 - width > picture.min_columns {
    width += 1
  }

  width
}

fn side_panel(paragraphs: [Paragraph], width: Size, rows: Size) {
  ui.column(width: :fixed(width), () => {
    ui.column(height: :fill, () => for runs in paragraphs { ui.styled_text(runs) })
    if height(paragraphs, width) > rows { ui.label("Enlarge the window for more.", style: strong) }
  })
}

fn height(paragraphs: [Paragraph], width: Size) -> Int {
  paragraphs.sum(runs => tui.wrap(runs, width).size)
}

// The numbers are set out as on paper, with the digit that's being worked picked out.
fn column_of_numbers(attempt: Attempt) -> List<Paragraph> {
  (terms, task) = (attempt.problem.terms, attempt.task())
  width = 1 + (terms.map(term => "{term.abs()}".size).max() else panic("a problem has no terms"))
  var lines = List<Paragraph>()
  for position, term in terms {
    sign = if term < 0 { "−" } else if position > 0 { "+" } else { " " }
    digits = "{term.abs()}".pad_start(width)
    if task is some(current) and current.term == position {
      at = width - 1 - current.step.rod
      lines.push([
        Run { text: "▸ {sign}{digits[..at]}", style: strong },
        Run { text: digits[at..at + 1], style: Style { color: :cyan, bold: true, reverse: true } },
        Run { text: digits[at + 1..], style: strong },
      ])
    } else {
      is_done = task is some(current) and position < current.term
      lines.push(paragraph("  {sign}{digits}", Style { dim: is_done }))
    }
  }

  lines.push(paragraph("  {"─".repeat(width + 1)}", muted))
  answer = if attempt.is_solved() { "{attempt.beads.value()}" } else { "" }
  lines.push(paragraph("  {answer.pad_start(width + 1)}", praise))
  lines
}
