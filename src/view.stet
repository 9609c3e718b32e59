// What the screen shows, and what each key does.
import extra/term_ui as ui
import extra/tui { Key, Run, Style }
import ./abacus { Direction }
import ./app { App }
import ./attempt { Attempt }
import ./coach
import ./keys
import ./picture { Scene }

const muted = Style { dim: true }
const strong = Style { bold: true }

// This runs again after every key or timer, so the state changes only inside a handler.
pub fn show(edit app: App) {
  heading(app)
  ui.with_size((columns, _) => ui.row(height: :fill, gap: 1, () => {
    ui.canvas((edit frame) => picture.draw(edit frame, scene(app), keys.for_rods))
    ui.column(width: :fixed(max(28, columns / 4)), () => {
      column_of_numbers(app.attempt)
      trainer(app)
    })
  }))

  key_guide()

  ui.intercept_keys(event => event is :key(key, :plain) and press(edit app, key))
}

// Returns whether the key means anything.
fn press(edit app: App, key: Key) -> Bool {
  match key {
    :left => app.select(app.selected + 1)
    :right => app.select(app.selected - 1)
    :enter | :char(' ') => app.go_on()
    :escape => ui.quit()
    :char(letter) => return press_letter(edit app, letter.lower_ascii())
    else => return false
  }

  true
}

fn press_letter(edit app: App, letter: Char) -> Bool {
  if keys.for_rods.find(letter) is some(rod) {
    app.select(rod)
    return true
  }

  for direction in Direction.all {
    if keys.for_amounts(direction).find(letter) is some(position) {
      app.slide(direction, position + 1)
      return true
    }
  }

  false
}

fn heading(app: App) {
  lesson = app.attempt.problem.lesson
  ui.label(" Lesson {lesson.number()}: {lesson.title}", style: strong)
}

fn scene(app: App) -> Scene { Scene { beads: app.attempt.beads, selected: app.selected } }

// The numbers are set out as on paper, with the digit that's being worked picked out.
fn column_of_numbers(attempt: Attempt) {
  (terms, task) = (attempt.problem.terms, attempt.task())
  width = 1 + (terms.map(term => "{term.abs()}".size).max() else panic("a problem has no terms"))
  for position, term in terms {
    sign = if term < 0 { "−" } else if position > 0 { "+" } else { " " }
    digits = "{term.abs()}".pad_start(width)
    if task is some(current) and current.term == position {
      at = width - 1 - current.step.rod
      ui.styled_text([
        Run { text: "▸ {sign}{digits[..at]}", style: strong },
        Run { text: digits[at..at + 1], style: Style { color: :cyan, bold: true, reverse: true } },
        Run { text: digits[at + 1..], style: strong },
      ])
    } else {
      is_done = task is some(current) and position < current.term
      ui.label("  {sign}{digits}", style: Style { dim: is_done })
    }
  }

  ui.label("  {"─".repeat(width + 1)}", style: muted)
  answer = if attempt.is_solved() { "{attempt.beads.value()}" } else { "" }
  ui.label("  {answer.pad_start(width + 1)}", style: Style { color: :green, bold: true })
}

fn trainer(app: App) {
  ui.column(gap: 1, () => {
    if app.attempt.task() is some(task) { ui.text(coach.instruction(task.step), style: strong) }
    match app.remark {
      :new_problem => {}
      :judged(_, verdict) => {
        style = Style { color: if verdict is :wrong(_) { :red } else { :green } }
        ui.text(coach.on_verdict(app.attempt, verdict), style: style)
      }
    }

    if app.attempt.is_solved() { ui.text("Press Enter for the next problem.") }
  })
}

fn key_guide() {
  ui.styled_text(
    runs: [
      Run { text: " 1 2 3 4 5 6 7 8 9", style: strong },
      Run { text: "  add: slide to the bar       ", style: muted },
      Run { text: "← → or z…m", style: strong },
      Run { text: " pick a rod", style: muted },
    ],
    wraps: false,
  )
  ui.styled_text(
    runs: [
      Run { text: " q w e r t y u i o", style: strong },
      Run { text: "  take the same away          ", style: muted },
      Run { text: "Esc", style: strong },
      Run { text: " quit", style: muted },
    ],
    wraps: false,
  )
}
