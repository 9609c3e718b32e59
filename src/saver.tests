// When a sitting's record is saved, and what happens when a save fails.
import file_details
import io
import server/scenarios { read_file_bytes, set_disk_fault, wait, write_file }
import ./main
import ./screen { Screen }
import ./sitting {
  Stop, at_home, frame_of, keys_to_solve, on_disk, pick, press, quit, report_of, shown, sit, stop,
}

const warning = "Your progress isn't saved"

test "however a sitting stops, the next has its skills and opens on its lesson" with scenarios {
  ending = each(0..4)
  at_home(() => {
    first = sit()
    _ = pick(first, 11, then: "n4m7n5wh")
    report = report_of(first)
    expect report.contains("✓ 3 sound    ✗ 1 weak    · 76 unmet")
    match ending {
      0 => quit(first)
      1 => first.signal(:term)
      2 => first.signal(:kill)
      else => scenarios.power_loss()
    }

    wait(1s)
    second = sit()
    expect shown(second).contains("Lesson 11:") and shown(second).contains("Add 4 on the tens rod.")
    expect report_of(second) == report and read_file_bytes(".soroban") is not none
  })
}

test "a pass is saved with the last move, before Enter" with scenarios {
  at_home(() => {
    first = sit()
    _ = pick(first, 7)
    for _ in 0..6 {
      _ = press(first, ["\r"])
      _ = press(first, [keys_to_solve(Screen.of(frame_of(first)).numbers())])
    }

    quit(first)
    second = sit()
    expect shown(second).contains("Lesson 8:") and press(second, ["\x1b"]).contains("✓  7")
  })
}

test "a save that SIGTERM cuts into is finished, and nothing is said" with scenarios {
  delay = each(100ms, 700ms)
  at_home(() => {
    sitting = sit()
    set_disk_fault(:slow(600ms))
    sitting.type_text("1")
    wait(delay)
    expect stop(sitting, :term) == (143, "")
    expect report_of(sit()).contains("✓ 1 sound")
  })
}

test "while saves fail the screen says so, and a later save has all that they missed"
    with scenarios {
  goes_on = each(true, false)
  at_home(() => {
    first = sit()
    expect not pick(first, 3).contains("isn't saved")
    set_disk_fault(each(:full, :error))
    hinted = press(first, ["3h"])
    expect hinted.contains("Press 5.") and hinted.contains("progress isn't saved")
    expect report_of(first).contains("progress isn't saved")

    set_disk_fault(:ok)
    solved = press(first, ["5q"])
    expect solved.contains("That's it: 7.") and solved.contains("progress isn't saved")
    if goes_on { expect not pick(first, 4).contains("isn't saved") }
    quit(first)

    second = sit()
    expect shown(second).contains(if goes_on { "Lesson 4:" } else { "Lesson 3:" })
    report = report_of(second)
    lines = report.lines()
    expect lines[4].contains("+3✓") and lines[8].contains("+4✗") and lines[1].contains("78 unmet")
  })
}

// Returns a record on lesson 9, with one sound skill and one weak one.
fn make_backup() -> List<u8> {
  sitting = sit("--record backup")
  _ = pick(sitting, 9, then: "n9m9h")
  quit(sitting)
  read_file_bytes("backup") else panic("nothing was saved")
}

test "a backup that's copied over the record in use is kept" with scenarios {
  (before, after) = each(("", "1"), ("1", "3"))
  at_home(() => {
    (backup, ann) = (make_backup(), sit("--record ann"))
    _ = press(ann, [before])
    write_file("ann", backup)
    expect press(ann, [after]).contains(warning)
    expect stop(ann, :quit)
      == (1, "soroban: your progress isn't saved in ann: it has changed since it was read")
    expect read_file_bytes("ann") == backup and shown(sit("--record ann")).contains("Lesson 9:")
  })
}

test "notes that are written over the record are kept until the file is emptied" with scenarios {
  is_same_size = each(false, true)
  at_home(() => {
    ann = sit("--record ann")
    _ = press(ann, ["1"])
    saved = read_file_bytes("ann") else panic("nothing was saved")
    notes = if is_same_size { "x".repeat(saved.size) } else { "my notes\n" }
    write_file("ann", notes)
    expect press(ann, ["3"]).contains(warning) and scenarios.read_file("ann") == notes

    write_file("ann", "")
    expect not press(ann, ["w"]).contains(warning)
    quit(ann)
    expect report_of(sit("--record ann")).contains("✓ 3 sound")
  })
}

// The pupil's .soroban is a link into a folder that isn't there.
fn with_drive_unplugged(scene: fn()) {
  scenarios.run(main.main, autostart: false, settings: ["HOME=pupil"], () => {
    on_disk(() => {
      io.make_folders("pupil")
      file_details.make_symlink("../gone/r", "pupil/.soroban")
    })

    scene()
  })
}

test "a record that's linked to a missing drive is new, and is saved once that's there"
    with scenarios {
  with_drive_unplugged(() => {
    sitting = sit()
    expect shown(sitting).contains("Lesson 1:") and press(sitting, ["1"]).contains(warning)
    on_disk(() => io.make_folders("gone"))
    expect not press(sitting, ["3"]).contains(warning)
    quit(sitting)
    on_disk(() => {
      expect file_details.link_target("pupil/.soroban") == "../gone/r".bytes
    })

    expect report_of(sit("--record gone/r")).contains("✓ 2 sound")
  })
}

test "a record that comes with the missing drive is kept" with scenarios {
  with_drive_unplugged(() => {
    (backup, sitting) = (make_backup(), sit())
    _ = press(sitting, ["1"])
    write_file("gone/r", backup)
    expect press(sitting, ["3"]).contains(warning)
    expect stop(sitting, :quit).0 == 1 and read_file_bytes("gone/r") == backup
  })
}

const no_such = "soroban: your progress isn't saved in no/such: no such file or folder"

test "stopping with unsaved progress names the file and the reason" with scenarios {
  way = each(Stop.all)
  at_home(() => {
    expect stop(sit("--record no/such"), way) == (way.if_saved, "")

    lost = sit("--record no/such")
    _ = press(lost, ["1"])
    expect stop(lost, way) == (way.if_unsaved, no_such)

    rescued = sit("--record no/such")
    expect press(rescued, ["1"]).contains(warning)
    write_file("no/other", "")
    expect stop(rescued, way) == (way.if_saved, "")
    expect report_of(sit("--record no/such")).contains("✓ 1 sound")
  })
}

table Trouble     | reason: Str {
  full_disk       | "the disk is full"
  failing_disk    | "the system reported an error"
  read_only_file  | "access is denied"
  locked_folder   | "access is denied"
  no_folder       | "no such file or folder"
  folder_in_place | "it's a folder"
  other_contents  | "it has changed since it was read"
  other_sitting   | "it's busy"
}

// Makes saves to class/ann fail.
fn Trouble.cause(self) {
  match self {
    :full_disk => set_disk_fault(:full, optional: true)
    :failing_disk => set_disk_fault(:error, optional: true)
    :read_only_file => on_disk(() => file_details.chmod("class/ann", 0o444))
    :locked_folder => on_disk(() => file_details.chmod("class", 0o555))
    :no_folder => on_disk(() => io.remove_tree("class"))
    :folder_in_place => on_disk(() => {
      io.remove("class/ann")
      io.make_folders("class/ann")
    })
    :other_contents => write_file("class/ann", "my notes")
    :other_sitting => {
      on_disk(() => io.remove("class/ann"))
      _ = sit("--record class/ann")
    }
  }
}

test "whatever fails and however a sitting stops, it speaks exactly if progress is lost"
    with scenarios {
  (trouble, way, keys) = (each(Trouble.all), each(Stop.all), each("n", "3"))
  at_home(() => {
    on_disk(() => io.make_folders("class"))
    ann = sit("--record class/ann")
    _ = press(ann, ["1"])
    trouble.cause()
    _ = press(ann, [keys])

    // Picking a rod changes nothing in the record.
    line = "soroban: your progress isn't saved in class/ann: {trouble.reason}"
    expect stop(ann, way) == if keys == "n" { (way.if_saved, "") } else { (way.if_unsaved, line) }
  })
}

test "a move that comes together with Ctrl-C isn't lost without a word" with scenarios {
  at_home(() => {
    sitting = sit("--record no/such")
    sitting.type_text("1\x03")
    expect sitting.wait_for_exit(1s) == 130 and shown(sitting).trim() == no_such
  })
}
