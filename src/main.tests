// These tests run the real main on a fake terminal. Time is simulated, so waiting takes no time.
import sockets { FakeSignals }
import system { FakeDisk, FakeEnv, FakeLog, FakeStdin, FakeStdout }
import unix { FakeTerminal, SignalKind }

with Env = FakeEnv { vars: Map.of_pairs([("HOME", "/here")]) },
  Fs, Disk, FileInfo, FileControl = FakeDisk.new(),
  Log = FakeLog.new(),
  Signals = FakeSignals.new(),
  Stdin = FakeStdin { input: [], stays_open: true },
  Stdout, Console = FakeStdout.new(),
  Terminal = FakeTerminal.new()

test "Esc and q quit, and the terminal is put back" {
  // If the q were lost, the program would rightly keep running.
  run_as_written()
  Stdin.after(1s, "n")
  Stdin.after(2s, "\x1b")
  Stdin.after(2100ms, "q")
  expect main() == 0 and Terminal.mode is :normal
  expect Stdout.out.contains("Lesson 1")
}

test "Ctrl-C isn't a success" {
  run_as_written()
  Stdin.after(1s, "\x03")
  expect main() == 130
}

test "the terminal is put back after SIGTERM or SIGHUP, and it ends by that signal" {
  run_as_written()  // If the signal were lost, the program would rightly keep running.
  signal: SignalKind = each(:term, :hup)
  Signals.after(1s, signal)
  _ = main()
  expect Terminal.mode is :normal and Signals.exit_signal == signal
}

test "it says so if there's no terminal" {
  Terminal.attached = false
  expect main() == 1 and Log.lines.any(line => line.contains("can't use the terminal"))
}

// Presses these keys a second apart, and then Ctrl-C, which is what has to end the program.
fn after_pressing(keys: [Text]) -> App {
  run_as_written()
  for position, key in keys { Stdin.after(1s * (position + 1), key) }
  Stdin.after(1s * (keys.size + 1), "\x03")
  var sitting = App.new(1, Record.new())
  (file, latest) = record_file.open("record")
  with Saving = Saver.new(file, latest) { expect run_on_screen(edit sitting) is :interrupted }
  sitting
}

// A terminal sends Alt and a key as Esc and that key, all at once.
test "Alt-Enter doesn't start the lesson again, and Alt-q doesn't quit" {
  expect after_pressing(["1", each("\x1b\r", "\x1bq")]).round.attempt.beads.value() == 1
}

test "a key does nothing while Alt is held, whether or not the list is open" {
  key = Char(u8(each(0x20..0x7f)))
  (pressed, is_listing) = ("\x1b{key}", each(false, true))
  sitting = after_pressing(if is_listing { ["1", "\x1b", pressed] } else { ["1", pressed] })
  expect sitting.round.attempt.beads.value() == 1 and sitting.selected == 0
  expect sitting.remark is :judged(_, :step_done)
  expect if is_listing {
    sitting.page is :list(list) and list.cursor is :unit_beads
  } else {
    sitting.page is :abacus
  }
}

test "each sitting makes up problems of its own" {
  run_as_written()
  var drawn = Set<List<u8>>()
  for _ in 0..8 {
    // These keys solve the fixed example, and go on to the first problem that's made up.
    start = Stdout.out.size
    Stdin.after(1s, "13w\r")
    Stdin.after(2s, "\x03")
    _ = main()
    drawn.add(copy Stdout.out[start..])
  }

  expect drawn.size > 1
}

// Esc and [ that come together are read as Alt-[.
test "in the list, an arrow whose last byte is late begins no drill" {
  sitting = after_pressing(["h", "\x1b", each("\x1b[", "\x1bO"), "D"])
  expect sitting.page is :list(_) and not sitting.round.is_drill()
}
