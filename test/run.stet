// Types into the built program, PROGRAM, on a terminal of its own, and checks what it draws.
import exec
import net
import settings
import tasks
import extra/tui

// Plays the program's output on `screen`, which is a terminal emulator, until that shows `text`.
fn wait_for(terminal: net.Conn, edit screen: tui.Pane, text: Str) {
  while not screen.frame(0).text().contains(text) {
    output = tasks.limit_waits(10s, () => terminal.next()) catch _ { none }
    _ = screen.push(output else panic("it didn't show {text}, but {screen.frame(0).text()}"))
  }
}

fn start() -> exec.Child {
  program = settings.program("PROGRAM") else panic("PROGRAM isn't set")
  options = exec.Start {
    input: :terminal,
    output: :terminal,
    error: :terminal,
    rows: 24,
    columns: 80,
    settings: [exec.EnvVar { name: "HOME", value: "." }],  // This keeps it off any real record.
    input_permit: exec.any_input(),
  }

  :started(child) = exec.start(program, options) else panic("it didn't start")
  child
}

fn main() {
  child = start()
  terminal = Exec.stream(child, :input) else panic("it has no terminal")
  var screen = tui.Pane.new(80, 24, 0)
  wait_for(terminal, edit screen, "Lesson 1")
  terminal.add("\x1b".bytes)
  wait_for(terminal, edit screen, "Large numbers")

  // Pick the third lesson, and add four to three, with two wrong moves on the way. The first slides
  // nothing, and the second is pushed back by hand.
  terminal.add("\x1b[B\x1b[B\r34".bytes)
  wait_for(terminal, edit screen, "The ones rod has only 1 unit")
  terminal.add("1q".bytes)
  wait_for(terminal, edit screen, "The unit beads on the ones")
  terminal.add("5q".bytes)
  wait_for(terminal, edit screen, "That's it: 7.")
  start_another("is in use by another sitting")
  terminal.add("\x1b".bytes)
  wait_for(terminal, edit screen, "Large numbers")
  terminal.add("q".bytes)

  // Read to the end, since it can't end while the terminal's buffer is full.
  while tasks.limit_waits(10s, () => terminal.next()) is not none {}
  if not exec.wait_for_end(child) is :exited(0) { panic("it didn't end cleanly") }
  start_another("Lesson 3")
}

// Starts a sitting on the same record, and kills it once it has shown `text`.
fn start_another(text: Str) {
  child = start()
  terminal = Exec.stream(child, :input) else panic("it has no terminal")
  var screen = tui.Pane.new(80, 24, 0)
  wait_for(terminal, edit screen, text)
  _ = take child
}
