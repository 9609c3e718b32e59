// These tests run several sittings of the real main on one simulated machine.
import file_details
import io
import system
import extra/tui
import server/scenarios {
  CommandResult, HostProcess, becomes_true, read_file_bytes, run_command, set_disk_fault,
  start_command, wait, write_file,
}
import ./helpers { keys_for }
import ./main
import ./screen { Screen, red }
import ./textbook

fn at_home(scene: fn()) {
  scenarios.run(main.main, autostart: false, settings: ["HOME=/here", "TERM=xterm-256color"], scene)
}

fn frame_of(sitting: HostProcess, columns: Int = 80) -> tui.Frame {
  var pane = tui.Pane.new(columns, 24, 0)
  _ = pane.push(sitting.terminal_output().bytes)
  pane.frame(0)
}

fn shown(sitting: HostProcess) -> Text { frame_of(sitting).text() }

fn sit(arguments: Str = "") -> HostProcess {
  sitting = start_command(arguments, has_terminal: true)
  expect becomes_true(1s, () => shown(sitting).contains("Lesson"))
  sitting
}

// Types each of these, with a pause so that Esc isn't taken for Alt, and returns the screen.
fn press(sitting: HostProcess, typed: [Text]) -> Text {
  for keys in typed {
    sitting.type_text(keys)
    wait(200ms)
  }

  shown(sitting)
}

fn pick(sitting: HostProcess, number: Int, then: Str = "") -> Text {
  press(sitting, ["\x1b", "\x1b[H" + "\x1b[B".repeat(number - 1) + "\r" + then])
}

fn report_of(sitting: HostProcess) -> Text {
  report = press(sitting, ["\x1b", "r"])
  _ = press(sitting, ["\x1b", "\x1b"])
  report
}

fn quit(sitting: HostProcess) { expect stop(sitting, :quit) == (0, "") }

fn refusal(reason: Str) -> CommandResult {
  CommandResult { exit_code: 1, stderr: "soroban: {reason}\n" }
}

test "however a sitting stops, the next has its skills and opens on its lesson" with scenarios {
  ending = each(0..4)
  at_home(() => {
    first = sit()
    _ = pick(first, 11, then: "n4m7n5wh")
    report = report_of(first)
    expect report.contains("✓ 3 sound    ✗ 1 weak    · 76 unmet")
    match ending {
      0 => quit(first)
      1 => first.signal(:term)
      2 => first.signal(:kill)
      else => scenarios.power_loss()
    }

    wait(1s)
    second = sit()
    expect shown(second).contains("Lesson 11:") and shown(second).contains("Add 4 on the tens rod.")
    expect report_of(second) == report and read_file_bytes(".soroban") is not none
  })
}

test "a pass is saved with the last move, before Enter" with scenarios {
  at_home(() => {
    first = sit()
    _ = pick(first, 7)
    for _ in 0..6 {
      _ = press(first, ["\r"])
      _ = press(first, [keys_to_solve(Screen.of(frame_of(first)).numbers())])
    }

    quit(first)
    second = sit()
    expect shown(second).contains("Lesson 8:") and press(second, ["\x1b"]).contains("✓  7")
  })
}

fn keys_to_solve(numbers: [Int]) -> Text {
  var keys = "", total = 0
  for number in numbers {
    for rod in reverse 0..7 {
      digit = textbook.digit_of(number, rod)
      for slide in textbook.slides_for(total, rod, digit) { keys.add(keys_for(slide.move())) }
      total += digit * 10.pow(rod)
    }
  }

  keys
}

test "a file that isn't a whole record is refused and left alone" with scenarios {
  at_home(() => {
    ann = sit("--record ann")
    _ = pick(ann, 3, then: "3h")
    whole = read_file_bytes("ann") else panic("nothing was saved")
    for contents in [copy "hello".bytes, copy whole[..whole.size / 2]] {
      write_file("bad", contents)
      expect run_command("--record bad") == refusal("bad isn't a whole record")
      expect read_file_bytes("bad") == contents
    }
  })
}

test "a record that's in use is refused, but two records are used side by side" with scenarios {
  at_home(() => {
    (ann, ben) = (sit("--record ann"), sit("--record ben"))
    for keys in ["", "1", "h"] {
      _ = press(ann, [keys])
      before = read_file_bytes("ann")
      expect run_command("--record ./ann") == refusal("./ann is in use by another sitting")
      expect read_file_bytes("ann") == before
    }

    expect report_of(ben).contains("80 unmet")
    _ = press(ben, ["13w"])
    expect report_of(ben).contains("✓ 3 sound    ✗ 0 weak")
    expect report_of(ann).contains("✓ 1 sound    ✗ 1 weak") and read_file_bytes(".soroban") is none
  })
}

test "no sitting gets in while another is starting or saving" with scenarios {
  at_home(() => simulate(only: [], () => {
    rivals = List.filled_by(2, _ => start_command("", has_terminal: true))
    expect becomes_true(1m, () => rivals.any(rival => shown(rival).contains("Lesson")))
    winner = rivals.find_where(rival => shown(rival).contains("Lesson")) else panic("none started")
    rivals[winner].type_text("13w")
    latecomer = start_command("", has_terminal: true)
    expect latecomer.wait_for_exit(1m) == 1 and rivals[1 - winner].wait_for_exit(1m) == 1
    expect becomes_true(1m, () => shown(rivals[winner]).contains("That's it"))
    expect not rivals[winner].terminal_output().contains("isn't saved")
  }))
}

test "it refuses to start with no home folder, or a record that can't be read" with scenarios {
  home = each("UNRELATED=1", "HOME=", "HOME=/nowhere", "HOME=nobody")
  scenarios.run(main.main, autostart: false, settings: [home], () => {
    expect run_command("") == refusal("there's no home folder, so name a file with --record")
    write_file("class/ann", "")
    expect run_command("--record class")
      == refusal("can't read the record: \"class\": it's a folder")
    scenarios.main_host().edit_disk(disk => disk.denied = ["class/ann"])
    expect run_command("--record class/ann")
      == refusal("can't read the record: \"class/ann\": access is denied")
    quit(sit("--record ben"))
  })
}

test "--help gives the usage, wrong arguments are refused, and neither makes a record"
    with scenarios {
  at_home(() => {
    help = run_command("--help")
    expect help.exit_code == 0 and help.stdout.contains("--record FILE")
    expect run_command("--record").exit_code == 2 and run_command("ann").exit_code == 2
    expect read_file_bytes(".soroban") is none
  })
}

test "while saves fail the screen says so, and a later save has all that they missed"
    with scenarios {
  goes_on = each(true, false)
  at_home(() => {
    first = sit()
    expect not pick(first, 3).contains("isn't saved")
    set_disk_fault(each(:full, :error))
    hinted = press(first, ["3h"])
    expect hinted.contains("Press 5.") and hinted.contains("progress isn't saved")
    expect report_of(first).contains("progress isn't saved")

    set_disk_fault(:ok)
    solved = press(first, ["5q"])
    expect solved.contains("That's it: 7.") and solved.contains("progress isn't saved")
    if goes_on { expect not pick(first, 4).contains("isn't saved") }
    quit(first)

    second = sit()
    expect shown(second).contains(if goes_on { "Lesson 4:" } else { "Lesson 3:" })
    report = report_of(second)
    lines = report.lines()
    expect lines[4].contains("+3✓") and lines[8].contains("+4✗") and lines[1].contains("78 unmet")
  })
}

const warning = "Your progress isn't saved"

// Returns a record on lesson 9, with one sound skill and one weak one.
fn make_backup() -> List<u8> {
  sitting = sit("--record backup")
  _ = pick(sitting, 9, then: "n9m9h")
  quit(sitting)
  read_file_bytes("backup") else panic("nothing was saved")
}

test "a backup that's copied over the record in use is kept" with scenarios {
  (before, after) = each(("", "1"), ("1", "3"))
  at_home(() => {
    (backup, ann) = (make_backup(), sit("--record ann"))
    _ = press(ann, [before])
    write_file("ann", backup)
    expect press(ann, [after]).contains(warning)
    expect stop(ann, :quit)
      == (1, "soroban: your progress isn't saved in ann: it has changed since it was read")
    expect read_file_bytes("ann") == backup and shown(sit("--record ann")).contains("Lesson 9:")
  })
}

test "notes that are written over the record are kept until the file is emptied" with scenarios {
  is_same_size = each(false, true)
  at_home(() => {
    ann = sit("--record ann")
    _ = press(ann, ["1"])
    saved = read_file_bytes("ann") else panic("nothing was saved")
    notes = if is_same_size { "x".repeat(saved.size) } else { "my notes\n" }
    write_file("ann", notes)
    expect press(ann, ["3"]).contains(warning) and scenarios.read_file("ann") == notes

    write_file("ann", "")
    expect not press(ann, ["w"]).contains(warning)
    quit(ann)
    expect report_of(sit("--record ann")).contains("✓ 3 sound")
  })
}

// The ways to stop a sitting, and the exit code of each with and without unsaved progress.
table Stop | if_saved: Int | if_unsaved: Int {
  quit     | 0             | 1
  ctrl_c   | 130           | 130
  term     | 143           | 143
  hang_up  | 129           | 129
}

// Returns the exit code, and what's left on the terminal once it has been put back.
fn stop(sitting: HostProcess, way: Stop) -> (Int, Text) {
  match way {
    :quit => _ = press(sitting, ["\x1b", "q"])
    :ctrl_c => sitting.type_text("\x03")
    :term => sitting.signal(:term)
    :hang_up => sitting.signal(:hup)
  }

  exit_code = sitting.wait_for_exit(10s) else panic("it didn't stop")
  (exit_code, frame_of(sitting, columns: 200).text().trim())  // At 80, a long line would wrap.
}

const no_such = "soroban: your progress isn't saved in no/such: no such file or folder"

test "stopping with unsaved progress names the file and the reason" with scenarios {
  way = each(Stop.all)
  at_home(() => {
    expect stop(sit("--record no/such"), way) == (way.if_saved, "")

    lost = sit("--record no/such")
    _ = press(lost, ["1"])
    expect stop(lost, way) == (way.if_unsaved, no_such)

    rescued = sit("--record no/such")
    expect press(rescued, ["1"]).contains(warning)
    write_file("no/other", "")
    expect stop(rescued, way) == (way.if_saved, "")
    expect report_of(sit("--record no/such")).contains("✓ 1 sound")
  })
}

table Trouble     | reason: Str {
  full_disk       | "the disk is full"
  failing_disk    | "the system reported an error"
  read_only_file  | "access is denied"
  locked_folder   | "access is denied"
  no_folder       | "no such file or folder"
  folder_in_place | "it's a folder"
  other_contents  | "it has changed since it was read"
  other_sitting   | "it's busy"
}

fn on_disk(change: fn() fails io.Error) {
  scenarios.main_host().run_function(() => change() catch e { panic("{e}") })
}

// Makes saves to class/ann fail.
fn Trouble.cause(self) {
  match self {
    :full_disk => set_disk_fault(:full, optional: true)
    :failing_disk => set_disk_fault(:error, optional: true)
    :read_only_file => on_disk(() => file_details.chmod("class/ann", 0o444))
    :locked_folder => on_disk(() => file_details.chmod("class", 0o555))
    :no_folder => on_disk(() => io.remove_tree("class"))
    :folder_in_place => on_disk(() => {
      io.remove("class/ann")
      io.make_folders("class/ann")
    })
    :other_contents => write_file("class/ann", "my notes")
    :other_sitting => {
      on_disk(() => io.remove("class/ann"))
      _ = sit("--record class/ann")
    }
  }
}

test "whatever fails and however a sitting stops, it speaks exactly if progress is lost"
    with scenarios {
  (trouble, way, keys) = (each(Trouble.all), each(Stop.all), each("n", "3"))
  at_home(() => {
    on_disk(() => io.make_folders("class"))
    ann = sit("--record class/ann")
    _ = press(ann, ["1"])
    trouble.cause()
    _ = press(ann, [keys])

    // Picking a rod changes nothing in the record.
    line = "soroban: your progress isn't saved in class/ann: {trouble.reason}"
    expect stop(ann, way) == if keys == "n" { (way.if_saved, "") } else { (way.if_unsaved, line) }
  })
}

test "a move that comes together with Ctrl-C isn't lost without a word" with scenarios {
  at_home(() => {
    sitting = sit("--record no/such")
    sitting.type_text("1\x03")
    expect sitting.wait_for_exit(1s) == 130 and shown(sitting).trim() == no_such
  })
}

test "a save that SIGTERM cuts into is finished, and nothing is said" with scenarios {
  delay = each(100ms, 700ms)
  at_home(() => {
    sitting = sit()
    set_disk_fault(:slow(600ms))
    sitting.type_text("1")
    wait(delay)
    expect stop(sitting, :term) == (143, "")
    expect report_of(sit()).contains("✓ 1 sound")
  })
}

test "a left arrow that a slow link splits only opens the list" with scenarios {
  rest = each("[D", "OD")
  at_home(() => {
    sitting = sit()
    _ = pick(sitting, 3, then: "3h")
    _ = pick(sitting, 1)
    for _ in 0..3 {
      _ = press(sitting, [keys_to_solve(Screen.of(frame_of(sitting)).numbers()), "\r"])
    }

    fourth = shown(sitting)
    sitting.type_text("\x1b")
    wait(80ms)
    listed = press(sitting, [rest])
    expect listed.contains("Large numbers") and not listed.contains("Drill")
    expect press(sitting, ["\x1b"]) == fourth and fourth.contains("● ● ● · · ·")
  })
}

// Waits until beads are red, or until none is, and returns how long that took, to within 5 ms.
fn time_until(sitting: HostProcess, is_red: Bool) -> Duration {
  start = scenarios.now()
  while (Screen.of(frame_of(sitting)).worth_in(red) > 0) != is_red {
    drawn = sitting.terminal_output().size
    while sitting.terminal_output().size == drawn {
      expect scenarios.now() - start < 30_000
      wait(5ms)
    }
  }

  Duration.from_ms(scenarios.now() - start)
}

// Makes a wrong move while each sync takes 0.6 s, and returns as soon as it's drawn.
fn slip_on_a_slow_disk() -> HostProcess {
  sitting = sit()
  set_disk_fault(:slow(600ms))
  _ = pick(sitting, 3, then: "3")
  expect becomes_true(5s, () => shown(sitting).contains("Add 4"))
  sitting.type_text("1")
  _ = time_until(sitting, is_red: true)
  expect Screen.of(frame_of(sitting)).beads() == 4
  sitting
}

test "on a slow disk, a wrong move is red for its usual time" with scenarios {
  at_home(() => {
    sitting = slip_on_a_slow_disk()
    expect 895ms <= time_until(sitting, is_red: false) <= 910ms
    expect Screen.of(frame_of(sitting)).beads() == 3
  })
}

test "on a slow disk, a bead key or a hint still takes red beads back early" with scenarios {
  key = each("q", "h")
  at_home(() => {
    sitting = slip_on_a_slow_disk()
    wait(300ms)
    expect not press(sitting, [key]).contains("Good.")
    expect Screen.of(frame_of(sitting)).beads() == 3
  })
}

test "a wrong move is red for 0.9 s once it's drawn, whatever was saved first" with scenarios {
  sync_time = each(1ms, 50ms, 400ms, 2s)

  // The wrong move comes alone, after other changes, before a key that picks a rod, or twice.
  keys = each("5", "135", "5n", "5t5")
  at_home(() => {
    sitting = sit()
    set_disk_fault(:slow(sync_time))
    sitting.type_text(keys)
    _ = time_until(sitting, is_red: true)
    saved = read_file_bytes(".soroban") else panic("there's no record")
    expect 895ms <= time_until(sitting, is_red: false) <= 910ms

    // The miss was saved before it was drawn.
    write_file("copy", saved)
    expect report_of(sit("--record copy")).contains("✗ 1 weak")
  })
}

// The pupil's .soroban is a link into a folder that isn't there.
fn with_drive_unplugged(scene: fn()) {
  scenarios.run(main.main, autostart: false, settings: ["HOME=pupil"], () => {
    on_disk(() => {
      io.make_folders("pupil")
      file_details.make_symlink("../gone/r", "pupil/.soroban")
    })

    scene()
  })
}

test "a record that's linked to a missing drive is new, and is saved once that's there"
    with scenarios {
  with_drive_unplugged(() => {
    sitting = sit()
    expect shown(sitting).contains("Lesson 1:") and press(sitting, ["1"]).contains(warning)
    on_disk(() => io.make_folders("gone"))
    expect not press(sitting, ["3"]).contains(warning)
    quit(sitting)
    on_disk(() => {
      expect file_details.link_target("pupil/.soroban") == "../gone/r".bytes
    })

    expect report_of(sit("--record gone/r")).contains("✓ 2 sound")
  })
}

test "a record that comes with the missing drive is kept" with scenarios {
  with_drive_unplugged(() => {
    (backup, sitting) = (make_backup(), sit())
    _ = press(sitting, ["1"])
    write_file("gone/r", backup)
    expect press(sitting, ["3"]).contains(warning)
    expect stop(sitting, :quit).0 == 1 and read_file_bytes("gone/r") == backup
  })
}

test "in a home folder that's there, .soroban opens just as it does with --record" with scenarios {
  target = each("new", "notes", "../pupil", "../gone/r", "/gone/r", "link", "notes/r", ".soroban")
  scenarios.run(main.main, autostart: false, settings: ["HOME=pupil"], () => {
    write_file("pupil/notes", "my notes")
    on_disk(() => {
      file_details.make_symlink("../gone/r", "pupil/link")
      file_details.make_symlink(system.any_path(target), "pupil/.soroban")
    })

    // With no terminal, a sitting ends as soon as it has opened its record.
    expect run_command("") == run_command("--record pupil/.soroban")
  })
}
