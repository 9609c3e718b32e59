// Types into the built program, PROGRAM, on a terminal of its own, and checks what it draws.
import exec
import io
import net
import tasks
import extra/tui

// The program's output is played on `screen`, which is a terminal emulator. Dropping a sitting
// kills it.
type Sitting { child: exec.Child, terminal: net.ConnId, screen: tui.Pane }

// Starts the program, and waits until it shows `text`.
fn Sitting.start(command: exec.Command, text: Str) -> Sitting {
  options = exec.Start {
    input: :terminal,
    output: :terminal,
    error: :terminal,
    rows: 24,
    columns: 80,
    settings: [exec.EnvVar { name: "HOME", value: "." }],  // This keeps it off any real record.
    input_permit: exec.any_input(),
  }

  :started(child) = exec.start(command, options) else panic("it didn't start")
  terminal = Exec.stream(child, :input) else panic("it has no terminal")
  var sitting = Sitting { child, terminal, screen: tui.Pane.new(80, 24, 0) }
  sitting.wait_for(text)
  sitting
}

fn Sitting.wait_for(edit self, text: Str) {
  while not @screen.frame(0).text().contains(text) {
    output = tasks.limit_waits(10s, () => @terminal.next()) catch _ { none }
    _ = @screen.push(output else panic("it didn't show {text}, but {@screen.frame(0).text()}"))
  }
}

fn Sitting.press(edit self, keys: Str, expected: Str) {
  @terminal.add(keys.bytes)
  @wait_for(expected)
}

// Starts the program, and kills it once it has shown `text`.
fn glance_at(command: exec.Command, text: Str) {
  sitting = Sitting.start(command, text)
  _ = take sitting
}

fn main() {
  program = Env.get("PROGRAM") else panic("PROGRAM isn't set")
  work_a_sum("{program}")
  close_the_terminal("{program} --record late/r")
}

fn work_a_sum(program: exec.Command) {
  var sitting = Sitting.start(program, "Lesson 1")
  sitting.press("\x1b", "Large numbers")

  // Pick the third lesson, and add four to three, with two wrong moves on the way. The first slides
  // nothing, and the second is pushed back by hand.
  sitting.press("\x1b[B\x1b[B\r34", "The ones rod has only 1 unit")
  sitting.press("1q", "The unit beads on the ones")
  sitting.press("5q", "That's it: 7.")
  glance_at(program, "is in use by another sitting")
  sitting.press("\x1b", "Large numbers")
  sitting.terminal.add("q".bytes)

  // Read to the end, since it can't end while the terminal's buffer is full.
  while tasks.limit_waits(10s, () => sitting.terminal.next()) is not none {}
  if not exec.wait_for_end(sitting.child) is :exited(0) { panic("it didn't end cleanly") }
  glance_at(program, "Lesson 3")
}

// A save that failed gets its last try, even with no terminal left to put back.
fn close_the_terminal(command: exec.Command) {
  var sitting = Sitting.start(command, "Lesson 1")
  sitting.press("1", "Your progress isn't saved")
  io.make_folders("late")
  Net.close(sitting.terminal)
  if tasks.limit_waits(10s, () => exec.wait_for_end(sitting.child)) is :timed_out {
    panic("it outlived its terminal")
  }

  var next = Sitting.start(command, "Lesson 1")
  next.press("\x1b", "Large numbers")
  next.press("r", "✓ 1 sound")
}
