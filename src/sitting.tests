// Runs sittings of the real main on one simulated machine, and types into their terminals.
import io
import extra/tui
import server/scenarios { HostProcess, becomes_true, start_command, wait }
import ./helpers { keys_for }
import ./main
import ./textbook

pub fn at_home(scene: fn()) {
  scenarios.run(main.main, autostart: false, settings: ["HOME=/here", "TERM=xterm-256color"], scene)
}

pub fn on_disk(change: fn() fails io.Error) {
  scenarios.main_host().run_function(() => change() catch e { panic("{e}") })
}

pub fn frame_of(sitting: HostProcess, columns: Int = 80) -> tui.Frame {
  var pane = tui.Pane.new(columns, 24, 0)
  _ = pane.push(sitting.terminal_output().bytes)
  pane.frame(0)
}

pub fn shown(sitting: HostProcess) -> Text { frame_of(sitting).text() }

pub fn sit(arguments: Str = "") -> HostProcess {
  sitting = start_command(arguments, has_terminal: true)
  expect becomes_true(1s, () => shown(sitting).contains("Lesson"))
  sitting
}

// Types each of these, with a pause so that Esc isn't taken for Alt, and returns the screen.
pub fn press(sitting: HostProcess, typed: [Text]) -> Text {
  for keys in typed {
    sitting.type_text(keys)
    wait(200ms)
  }

  shown(sitting)
}

pub fn pick(sitting: HostProcess, number: Int, then: Str = "") -> Text {
  press(sitting, ["\x1b", "\x1b[H" + "\x1b[B".repeat(number - 1) + "\r" + then])
}

pub fn keys_to_solve(numbers: [Int]) -> Text {
  var keys = "", total = 0
  for number in numbers {
    for rod in reverse 0..7 {
      digit = textbook.digit_of(number, rod)
      for slide in textbook.slides_for(total, rod, digit) { keys.add(keys_for(slide.move())) }
      total += digit * 10.pow(rod)
    }
  }

  keys
}

pub fn report_of(sitting: HostProcess) -> Text {
  report = press(sitting, ["\x1b", "r"])
  _ = press(sitting, ["\x1b", "\x1b"])
  report
}

// The ways to stop a sitting, and the exit code of each with and without unsaved progress.
pub table Stop | if_saved: Int | if_unsaved: Int {
  quit         | 0             | 1
  ctrl_c       | 130           | 130
  term         | 143           | 143
  hang_up      | 129           | 129
}

// Returns the exit code, and what's left on the terminal once it has been put back.
pub fn stop(sitting: HostProcess, way: Stop) -> (Int, Text) {
  match way {
    :quit => _ = press(sitting, ["\x1b", "q"])
    :ctrl_c => sitting.type_text("\x03")
    :term => sitting.signal(:term)
    :hang_up => sitting.signal(:hup)
  }

  exit_code = sitting.wait_for_exit(10s) else panic("it didn't stop")
  (exit_code, frame_of(sitting, columns: 200).text().trim())  // At 80, a long line would wrap.
}

pub fn quit(sitting: HostProcess) { expect stop(sitting, :quit) == (0, "") }
