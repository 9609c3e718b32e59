// The list of lessons, which Esc opens over the abacus.
import extra/term_ui as ui
import extra/tui { Run }
import ./app { App, LessonList }
import ./lesson { Lesson }
import ./record { Record }
import ./styles { muted, strong }

pub fn show(edit app: App, take list: LessonList) {
  ui.dialog("menu", "Lessons", width: :fixed(42), gap: 1, () => {
    list.cursor = draw(app.record, list)
    ignore_rest_of_arrow(edit list)
    app.page = :list(list)
    handle_keys(edit app, list)
  })
}

// Returns where the cursor is now, since the widget moves it.
fn draw(record: Record, list: LessonList) -> Lesson {
  count = Lesson.all.size
  cursor = ui.list("lessons", count, Int(list.cursor), height: :at_most(count), position => {
    lesson = Lesson.all[position]
    mark = if record.passed.has(lesson) { "✓" } else { " " }
    ui.label("{mark} {"{lesson.number()}".pad_start(2)}  {lesson.title}")
  })

  if list.says_nothing_to_drill { ui.text("There's nothing to drill.", style: strong) }

  // All five keys don't fit on one line, and wrapping would part a key from its word.
  ui.column(() => {
    ui.key_help()
    ui.styled_text([
      Run { text: "r", style: strong },
      Run { text: " report  ", style: muted },
      Run { text: "d", style: strong },
      Run { text: " drill", style: muted },
    ])
  })

  Lesson.all[cursor]
}

// A slow link can split an arrow into Esc, which opens the list, and then [D, which mustn't begin
// a drill.
fn ignore_rest_of_arrow(edit list: LessonList) {
  ui.intercept_keys(event => {
    // Alt makes no difference here, since an arrow that's cut after its [ begins with Alt-[.
    :key(key, _) = event else return false
    ends_arrow = list.may_be_in_arrow and key is :char('A'..='Z')
    list.may_be_in_arrow = key is :char('[' | 'O')
    ends_arrow
  })
}

fn handle_keys(edit app: App, list: LessonList) {
  if ui.is_pressed(:enter, help: "begin") { app.begin(list.cursor) }
  if ui.is_pressed(:char('r')) or ui.is_pressed(:char('R')) { app.page = :report(list.cursor) }
  if ui.is_pressed(:char('d')) or ui.is_pressed(:char('D')) {
    if not app.begin_drill() {
      app.page = :list(LessonList { ..list, says_nothing_to_drill: true })
    }
  }

  if ui.is_pressed(:escape, help: "back") { app.page = :abacus }
  if ui.is_pressed(:char('q'), help: "quit") or ui.is_pressed(:char('Q')) { ui.quit() }
}
