// Decides which screen is shown and gets the keys, and times a wrong move.
import bytes { encode_to, try_decode }
import extra/term_ui as ui
import ./app { App }
import ./controls
import ./lesson_list
import ./practice
import ./report
import ./styles { alarm }

// How long a wrong move stays on the rods.
const slip_time = 900ms

// This runs again after every key or timer, so the state changes only inside a handler.
pub fn show(edit app: App, is_saved: Bool) {
  match app.page {
    :abacus => {
      sees_beads = practice.draw(app)
      ui.intercept_keys(event => {
        event is :key(key, :plain) and controls.press(edit app, key, sees_beads)
      })
    }
    :list(list) => {
      _ = practice.draw(app)
      lesson_list.show(edit app, list)
    }
    :report(cursor) => report.show(edit app, cursor)
  }

  // The warning floats, so that it takes no room from the abacus and the list can't cover it.
  if not is_saved {
    ui.overlay(:top_right, () => ui.label(" Your progress isn't saved ", style: alarm))
  }

  // Each slip has a timer of its own, so that it gets its full time.
  if app.slip is not none and after_drawn("slip {app.slip_id}", slip_time) { app.take_back() }
}

// Like `ui.after`, but counts from when this frame has been drawn. The view's clock stands still
// from a key until its frame, however long a save takes in between. So a first, brief timer waits
// for the clock to be read again.
fn after_drawn(name: Str, delay: Duration) -> Bool {
  var is_due = false
  ui.with_state("timer", name, false, try_decode<Bool>, encode_to<Bool>, (edit is_drawn) => {
    if ui.after("drawn", 1ms) { is_drawn = true }
    is_due = is_drawn and ui.after("due", delay)
  })

  is_due
}
