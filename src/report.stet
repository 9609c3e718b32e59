// The report of every skill's state, which fills the screen.
import extra/term_ui as ui
import extra/tui { Run, Style }
import ./app { App, LessonList }
import ./lesson { Lesson }
import ./record { Record, State }
import ./skill
import ./styles { strong }

pub fn show(edit app: App, cursor: Lesson) {
  ui.label(" Skills", style: strong)
  ui.styled_text(totals(app.record))
  ui.separator()
  ui.scroll(
    "report",
    () => for lesson in Lesson.all.filter(listed => not listed.is_review) {
      ui.label(" Lesson {lesson.number()}: {lesson.title}")
      ui.styled_text(of_lesson(app.record, lesson))
    },
  )

  if ui.is_pressed(:escape, help: "back") { app.page = :list(LessonList { cursor }) }
  ui.key_help()
}

// The marks differ in shape, so that the report can be read without color.
table mark(state: State) -> Str {
  :sound => "✓"
  :weak  => "✗"
  :unmet => "·"
}

table style(state: State) -> Style {
  :sound => Style { color: :green }
  :weak  => Style { color: :red, bold: true }
  :unmet => Style { dim: true }
}

fn of_lesson(record: Record, lesson: Lesson) -> List<Run> {
  skill.all.filter(known => known.lesson == lesson).map(taught => {
    state = record.state(taught)
    Run { text: "    {taught.signed_digit()}{mark(state)}", style: style(state) }
  })
}

// The totals are also the key to the marks.
fn totals(record: Record) -> List<Run> {
  State.all.map(state => {
    total = skill.all.count(known => record.state(known) == state)
    Run { text: "    {mark(state)} {total} {state.name}", style: style(state) }
  })
}
