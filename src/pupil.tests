// A pupil who types at the view, which a Session runs with no terminal and no record file.
import random { Rng }
import extra/term_ui as ui
import extra/tui
import ./abacus { Move }
import ./app { App }
import ./helpers { keys_for }
import ./record { Record, State }
import ./screen { Screen, green, red }
import ./skill
import ./textbook { Slide }
import ./view

pub const left = "\x1b[D"
pub const right = "\x1b[C"
pub const up = "\x1b[A"
pub const down = "\x1b[B"
pub const home = "\x1b[H"
pub const end = "\x1b[F"
pub const escape = "\x1b"

pub type Pupil { pub app: App, pub session: ui.Session }

pub fn Pupil.new(
  size: (Int, Int) = (80, 24),
  take record: Record = Record.new(),
  seed: Int = 1,
) -> Pupil {
  Pupil { app: App.new(seed, record), session: ui.Session.new(size) }
}

pub fn Pupil.frame_after(edit self, typed: Str) -> tui.Frame {
  // Here Esc and the key after it are two presses. main.tests has the tests of Alt.
  @session.send_keys(typed, uses_alt: false)
  @session.render((edit provider) => with ui.View = edit provider {
    view.show(edit @app, is_saved: true)
  })
}

// Returns the screen after these keys.
pub fn Pupil.types(edit self, typed: Str) -> Text { @frame_after(typed).text() }

pub fn Pupil.sees(edit self, after: Str = "") -> Screen { Screen.of(@frame_after(after)) }

// Lets time pass as the event loop does, which runs the view whenever a timer is due.
pub fn Pupil.waits(edit self, time: Duration) {
  var remaining = time
  while @session.next_timeout() is some(timeout) and timeout <= remaining {
    @session.advance(timeout)
    remaining -= timeout
    _ = @frame_after("")
  }

  @session.advance(remaining)
}

// Begins the lesson with this number, from the list, and then types these keys.
pub fn Pupil.picks(edit self, number: Int, then: Str = "") {
  _ = @types(escape + home + down.repeat(number - 1) + "\r" + then)
}

pub fn Pupil.makes(edit self, move: Move) -> Text { @types(keys_for(move)) }

pub fn Pupil.solves(edit self) -> Text {
  while @app.round.attempt.hint() is some(move) { _ = @makes(move) }
  @types("")
}

// Returns the lesson and the digit of each skill in this state.
pub fn Pupil.skills(self, state: State) -> List<(Int, Int)> {
  skill.all
    .filter(known => @app.record.state(known) == state)
    .map(known => (known.lesson.number(), known.digit))
}

// Works the problem as the textbook does, from nothing but the screen, and makes the slides for
// each digit in a random order. `before_slide` gets what the beads show and the slides that are
// due.
pub fn Pupil.works_from_the_screen(
  edit self,
  edit rng: Rng,
  before_slide: fn(edit Pupil, Int, [Slide]),
) {
  numbers = @sees().numbers()
  var total = 0
  for position, number in numbers {
    for rod in reverse 0..7 {
      digit = textbook.digit_of(number.abs(), rod)
      if digit == 0 { continue }
      verb = if number > 0 { "Add" } else { "Subtract" }
      var due = textbook.slides_for(total, rod, number.sign() * digit)
      rng.shuffle(edit due)
      for done, slide in due {
        before_slide(edit self, total, due[done..])
        seen = @sees()
        expect seen.numbers() == numbers and seen.picked_out() == [(position, rod)]
        expect seen.words().starts_with("{verb} {digit} on the {textbook.rod_names[rod]} rod.")
        expect seen.numbers_done() == position and seen.answer() is none

        moved = @sees(after: keys_for(slide.move()))
        total += slide.change * 10.pow(slide.rod)
        expect moved.beads() == total and moved.picked_rods() == [slide.rod]
        expect moved.worth_in(red) == 0 and moved.worth_in(green) == 0
        expect moved.words().contains("Good. Now the rest of it.") == (done < due.size - 1)
      }
    }
  }

  solved = @sees()
  expect solved.numbers() == numbers and solved.picked_out().is_empty()
  expect solved.beads() == numbers.sum() and solved.answer() == numbers.sum()
  expect solved.words().starts_with("That's it: {numbers.sum()}.")
}
