// The list of lessons, which Esc opens over the abacus.
import extra/term_ui as ui
import extra/tui { Run }
import ./app { App, Menu }
import ./lesson { Lesson }
import ./styles { muted, strong }

pub fn show(edit app: App, menu: Menu) {
  ui.dialog("menu", "Lessons", width: :fixed(42), gap: 1, () => {
    count = Lesson.all.size
    chosen = Lesson.all[
      ui.list("lessons", count, Int(menu.cursor), height: :at_most(count), position => {
        lesson = Lesson.all[position]
        mark = if app.record.passed.has(lesson) { "✓" } else { " " }
        ui.label("{mark} {"{lesson.number()}".pad_start(2)}  {lesson.title}")
      })
    ]
    app.menu = Menu { ..menu, cursor: chosen }
    ui.intercept_keys(event => {
      // Alt makes no difference here, since an arrow that's cut after its [ begins with Alt-[.
      :key(key, _) = event else return false
      app.menu = Menu { ..menu, cursor: chosen, may_be_in_arrow: key is :char('[' | 'O') }
      menu.may_be_in_arrow and key is :char('A'..='Z')
    })

    if menu.page is :nothing_to_drill { ui.text("There's nothing to drill.", style: strong) }

    if ui.is_pressed(:enter, help: "begin") { app.begin(chosen) }
    if ui.is_pressed(:char('r')) or ui.is_pressed(:char('R')) {
      app.menu = Menu { cursor: chosen, page: :report }
    }

    if ui.is_pressed(:char('d')) or ui.is_pressed(:char('D')) {
      if not app.begin_drill() { app.menu = Menu { cursor: chosen, page: :nothing_to_drill } }
    }

    if ui.is_pressed(:escape, help: "back") { app.menu = none }
    if ui.is_pressed(:char('q'), help: "quit") or ui.is_pressed(:char('Q')) { ui.quit() }

    // All five keys don't fit on one line, and wrapping would part a key from its word.
    ui.column(() => {
      ui.key_help()
      ui.styled_text([
        Run { text: "r", style: strong },
        Run { text: " report  ", style: muted },
        Run { text: "d", style: strong },
        Run { text: " drill", style: muted },
      ])
    })
  })
}
