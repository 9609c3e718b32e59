// Which record a sitting opens, and when the program refuses to start.
import file_details
import system
import server/scenarios {
  CommandResult, becomes_true, read_file_bytes, run_command, start_command, write_file,
}
import ./main
import ./sitting { at_home, on_disk, pick, press, quit, report_of, shown, sit }

fn refusal(reason: Str) -> CommandResult {
  CommandResult { exit_code: 1, stderr: "soroban: {reason}\n" }
}

test "--help gives the usage, wrong arguments are refused, and neither makes a record"
    with scenarios {
  at_home(() => {
    help = run_command("--help")
    expect help.exit_code == 0 and help.stdout.contains("--record FILE")
    expect run_command("--record").exit_code == 2 and run_command("ann").exit_code == 2
    expect read_file_bytes(".soroban") is none
  })
}

test "it refuses to start with no home folder, or a record that can't be read" with scenarios {
  home = each("UNRELATED=1", "HOME=", "HOME=/nowhere", "HOME=nobody")
  scenarios.run(main.main, autostart: false, settings: [home], () => {
    expect run_command("") == refusal("there's no home folder, so name a file with --record")
    write_file("class/ann", "")
    expect run_command("--record class")
      == refusal("can't read the record: \"class\": it's a folder")
    scenarios.main_host().edit_disk(disk => disk.denied = ["class/ann"])
    expect run_command("--record class/ann")
      == refusal("can't read the record: \"class/ann\": access is denied")
    quit(sit("--record ben"))
  })
}

test "in a home folder that's there, .soroban opens just as it does with --record" with scenarios {
  target = each("new", "notes", "../pupil", "../gone/r", "/gone/r", "link", "notes/r", ".soroban")
  scenarios.run(main.main, autostart: false, settings: ["HOME=pupil"], () => {
    write_file("pupil/notes", "my notes")
    on_disk(() => {
      file_details.make_symlink("../gone/r", "pupil/link")
      file_details.make_symlink(system.any_path(target), "pupil/.soroban")
    })

    // With no terminal, a sitting ends as soon as it has opened its record.
    expect run_command("") == run_command("--record pupil/.soroban")
  })
}

test "a file that isn't a whole record is refused and left alone" with scenarios {
  at_home(() => {
    ann = sit("--record ann")
    _ = pick(ann, 3, then: "3h")
    whole = read_file_bytes("ann") else panic("nothing was saved")
    for contents in [copy "hello".bytes, copy whole[..whole.size / 2]] {
      write_file("bad", contents)
      expect run_command("--record bad") == refusal("bad isn't a whole record")
      expect read_file_bytes("bad") == contents
    }
  })
}

test "a record that's in use is refused, but two records are used side by side" with scenarios {
  at_home(() => {
    (ann, ben) = (sit("--record ann"), sit("--record ben"))
    for keys in ["", "1", "h"] {
      _ = press(ann, [keys])
      before = read_file_bytes("ann")
      expect run_command("--record ./ann") == refusal("./ann is in use by another sitting")
      expect read_file_bytes("ann") == before
    }

    expect report_of(ben).contains("80 unmet")
    _ = press(ben, ["13w"])
    expect report_of(ben).contains("✓ 3 sound    ✗ 0 weak")
    expect report_of(ann).contains("✓ 1 sound    ✗ 1 weak") and read_file_bytes(".soroban") is none
  })
}

test "no sitting gets in while another is starting or saving" with scenarios {
  at_home(() => simulate(only: [], () => {
    rivals = List.filled_by(2, _ => start_command("", has_terminal: true))
    expect becomes_true(1m, () => rivals.any(rival => shown(rival).contains("Lesson")))
    winner = rivals.find_where(rival => shown(rival).contains("Lesson")) else panic("none started")
    rivals[winner].type_text("13w")
    latecomer = start_command("", has_terminal: true)
    expect latecomer.wait_for_exit(1m) == 1 and rivals[1 - winner].wait_for_exit(1m) == 1
    expect becomes_true(1m, () => shown(rivals[winner]).contains("That's it"))
    expect not rivals[winner].terminal_output().contains("isn't saved")
  }))
}
