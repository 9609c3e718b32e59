// soroban [--record FILE]
//
// Practice on a Japanese abacus that fills the terminal.
import cli
import file_details
import io
import screen_io { ScreenIo }
import settings
import terminal
import extra/term_ui as ui
import ./app { App }
import ./record { Record }
import ./record_file { NotARecord }
import ./saver { Saver, Saving }
import ./view

// Practice on a Japanese abacus, with a trainer that checks each move.
data Options {
  record: cli.File?,  // keep the pupil's record in FILE, and not in .soroban in the home folder
}

Options is cli.Cli { record as "--record FILE" }

// How long the program has to finish after a signal such as SIGTERM.
const time_to_stop = 5s

// Leave `uses_alt` on. Without it, Alt and a key would open the list and then press the key there.
const screen_options = ui.Options { uses_mouse: false }

// Takes over the terminal, runs the view until it ends, and then puts the terminal back.
fn run_on_screen(edit app: App) -> ui.Ending {
  (ending, received) = terminal.full_screen(time_to_stop, screen => with ScreenIo = screen.io() {
    ui.run(edit app, screen_options, (edit draft, edit provider) => with ui.View = edit provider {
      // The view runs again after each key, so a change is saved before the next key or frame.
      is_saved = saver.save_if_changed(draft.record)
      view.show(edit draft, is_saved)
    })
  })

  // If a signal stopped the program, it exits by that signal once main has returned.
  if received is some(signal) { Signals.exit_with_signal(signal) }
  ending
}

// Returns none if HOME isn't set, or names a folder that isn't there.
fn record_at_home() -> Path? {
  path = try settings.path("HOME/.soroban")

  // The limits don't let it look at the folder itself. That's there if the record can be created,
  // or is a link that leads nowhere. Opening the record reports other failures.
  _ = io.open_to_write(path, durable: false) catch e {
    if e.reason is :missing and file_details.metadata(path, follow: false) is none { return none }
  }

  path
}

pub fn main() -> u8 {
  options = cli.read<Options>("soroban") catch e { return cli.report(e) }
  path = options.record?.path()
    else (record_at_home() catch e { return io.report(1, "soroban: {e}") })
    else return io.report(1, "soroban: there's no home folder, so name a file with --record")
  (file, record) = record_file.open(path) catch e {
    return io.report(1, match e {
      NotARecord(_) => "soroban: {path.display()} isn't a whole record"
      io.Error(failure) if failure.reason is :busy =>
        "soroban: {path.display()} is in use by another sitting"
      io.Error(failure) => "soroban: can't read the record: {failure}"
    })
  }

  var app = App.new(Random.below(Int.max_value()), record)
  with Saving = Saver.new(file, record) {
    exit_code = exit_code_for(run_on_screen(edit app)) catch e {
      io.report(1, "soroban: can't use the terminal: {e}")
    }

    // If the last save failed, this is its last chance.
    saver.catch_up() catch e {
      return io.report(
        if exit_code == 0 { 1 } else { exit_code },
        "soroban: your progress isn't saved in {path.display()}: {e.reason}",
      )
    }

    exit_code
  }
}

table exit_code_for(ending: ui.Ending) -> u8 {
  :quit        => 0
  :interrupted => 130  // as a shell reports Ctrl-C
}
