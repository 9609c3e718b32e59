// How long a wrong move's beads stay red, and what takes them back.
import server/scenarios {
  HostProcess, becomes_true, read_file_bytes, set_disk_fault, wait, write_file,
}
import ./abacus { Direction, Move, Rod }
import ./helpers { keys_for }
import ./lesson { Lesson }
import ./practice
import ./pupil { Pupil, escape }
import ./screen { Screen, red }
import ./sitting { at_home, frame_of, pick, press, report_of, shown, sit }
import ./textbook

// The beads show this number, none of them is red, and the trainer says these words.
fn expect_at_rest(seen: Screen, beads: Int, words: Str) {
  expect seen.beads() == beads and seen.worth_in(red) == 0
  expect seen.words().contains(words)
}

test "a wrong move is explained, shown for a moment and taken back" {
  var pupil = Pupil()
  correction = "The five bead on the ones rod should stay"
  words = pupil.sees(after: "5").words()
  expect words.contains(correction) and words.contains("is a direct move")
  expect practice.scene(pupil.app).beads.value() == 5 and pupil.app.round.attempt.beads.value() == 0

  // Its time counts from a millisecond after the key, when the view knows that it was drawn.
  pupil.waits(900ms)
  expect pupil.sees().beads() == 5
  pupil.waits(1ms)
  expect pupil.sees().words().contains(correction)
  expect practice.scene(pupil.app).beads.value() == 0
}

test "each wrong move stays on the rods for just under a second" {
  var pupil = Pupil()
  _ = pupil.types("5")
  pupil.waits(800ms)
  expect pupil.sees().beads() == 5
  expect pupil.sees(after: "t3").beads() == 3
  pupil.waits(800ms)
  expect pupil.sees().beads() == 3
  pupil.waits(199ms)
  expect pupil.sees().beads() == 0
}

test "once red beads have gone back by themselves, the next move is judged" {
  var pupil = Pupil()
  pupil.picks(3, then: "31")
  pupil.waits(1s)
  expect pupil.sees().beads() == 3
  expect_at_rest(pupil.sees(after: "q"), 2, "Good. Now the rest of it.")
}

test "red beads go back on time behind the report" {
  var pupil = Pupil()
  _ = pupil.types("5" + escape + "r")
  pupil.waits(1s)
  _ = pupil.types(escape)
  expect pupil.sees(after: escape).beads() == 0
}

test "a look at the list or the report doesn't change how long beads are red" {
  (there, back) = each((escape, escape), (escape + "r", escape + escape))
  var pupil = Pupil()
  for typed in ["5", there] {
    _ = pupil.types(typed)
    pupil.waits(440ms)
  }

  expect pupil.sees(after: back).beads() == 5
  pupil.waits(30ms)
  expect pupil.sees().beads() == 0
}

test "a quick pupil can take a wrong move back with any bead key, and needn't wait" {
  var pupil = Pupil()
  first = pupil.app.round.attempt.problem.terms[0]
  words = pupil.sees(after: "5").words()
  move = Move { rod: each(0..7), direction: each(Direction.all), amount: each(1..=9) }
  expect_at_rest(pupil.sees(after: keys_for(move)), 0, words)
  expect pupil.types("m{first}").contains("Good.")
  expect practice.scene(pupil.app).beads.value() == first
}

test "pushing a red bead back isn't half of a complement, and the mistake still counts" {
  var pupil = Pupil()
  pupil.picks(3)
  expect pupil.sees(after: "31").beads() == 4
  expect_at_rest(pupil.sees(after: "q"), 3, "The unit beads on the ones rod go down here.")

  solved = pupil.sees(after: "5q")
  expect_at_rest(solved, 7, "That's it: 7.")
  expect solved.heading().contains("○") and not solved.heading().contains("●")
}

test "pushing red beads back isn't a second mistake" {
  var pupil = Pupil()
  pupil.picks(1)
  expect pupil.sees(after: "12").beads() == 3
  expect_at_rest(pupil.sees(after: "w"), 1, "Too few unit beads on the ones rod.")
  expect_at_rest(pupil.sees(after: "3"), 4, "Good.")
}

test "even the right key only takes red beads back, and passes the second time" {
  var pupil = Pupil()
  pupil.picks(3)
  seen = pupil.sees(after: "315")
  expect_at_rest(seen, 3, "The unit beads on the ones rod go down here.")
  expect not seen.words().contains("Good.")
  expect_at_rest(pupil.sees(after: "5"), 8, "Good. Now the rest of it.")
}

test "taking red beads back keeps the half of a complement that's done" {
  var pupil = Pupil()
  pupil.picks(3)
  expect pupil.sees(after: "35t").beads() == 3
  correction = "The five bead on the ones rod should stay where it is."
  expect_at_rest(pupil.sees(after: "5"), 8, correction)
  expect_at_rest(pupil.sees(after: "q"), 7, "That's it: 7.")
}

test "a key takes red beads back whichever rod is picked" {
  var pupil = Pupil()
  pupil.picks(5)
  expect pupil.sees(after: "8e").beads() == 5
  seen = pupil.sees(after: "n1")
  expect_at_rest(seen, 8, "Too many unit beads on the ones rod.")
  expect seen.picked_rods() == [1]
  expect_at_rest(pupil.sees(after: "1"), 18, "Good. Now the rest of it.")
  expect_at_rest(pupil.sees(after: "mu"), 11, "That's it: 11.")
}

test "a hint takes red beads back, so the next move is judged" {
  var pupil = Pupil()
  pupil.picks(3)
  expect_at_rest(pupil.sees(after: "31h5"), 8, "Good. Now the rest of it.")
}

test "after a wrong key that slid nothing, the next move is judged at once" {
  var pupil = Pupil()
  pupil.picks(3)
  expect_at_rest(pupil.sees(after: "34"), 3, "The ones rod has only 1 unit bead to push up.")
  expect_at_rest(pupil.sees(after: "5"), 8, "Good. Now the rest of it.")
}

// Makes a move, and checks it against nothing but the screen that the pupil was looking at. `work`
// is what the beads last showed with none of them red.
fn Pupil.slides_what_it_sees(edit self, move: Move, work: Int) {
  before = @sees()
  after = @sees(after: keys_for(move))
  expect after.picked_rods() == [move.rod]
  if before.worth_in(red) > 0 {
    expect after.beads() == work and after.worth_in(red) == 0
    expect after.words() == before.words() and after.heading() == before.heading()
  } else {
    expect after.beads() == before.beads() + textbook.change_made(before.beads(), move)
    expect @app.remark is :judged(made, _) and made == move
  }
}

fn expect_same_beads(before: Screen, after: Screen) {
  expect after.beads() == before.beads() and after.worth_in(red) == before.worth_in(red)
}

type Choice = any_move(Move) | right_move | pick(Rod) | hint | glance_at_list | wait

test "keys act on the beads that are drawn, and no way of taking a move back loses work" (
  lesson: Lesson,
  choices: List<Choice>,
) {
  var pupil = Pupil(), work = 0
  pupil.picks(lesson.number())
  for choice in choices {
    before = pupil.sees()
    if before.answer() is not none { return }
    if before.worth_in(red) == 0 { work = before.beads() }

    match choice {
      :any_move(move) => pupil.slides_what_it_sees(move, work)
      :right_move =>
        pupil.slides_what_it_sees(pupil.app.round.attempt.hint() else panic("no hint"), work)
      :pick(rod) => expect_same_beads(before, pupil.sees(after: "mnbvcxz"[rod..rod + 1]))
      :glance_at_list => {
        expect pupil.types(escape).contains("Large numbers")
        expect_same_beads(before, pupil.sees(after: escape))
      }
      :hint => expect_at_rest(pupil.sees(after: "h"), work, "Press ")
      :wait => {
        pupil.waits(1s)
        expect_at_rest(pupil.sees(), work, before.words())
      }
    }
  }
}

// Waits until beads are red, or until none is, and returns how long that took, to within 5 ms.
fn time_until(sitting: HostProcess, is_red: Bool) -> Duration {
  start = scenarios.now()
  while (Screen.of(frame_of(sitting)).worth_in(red) > 0) != is_red {
    drawn = sitting.terminal_output().size
    while sitting.terminal_output().size == drawn {
      expect scenarios.now() - start < 30_000
      wait(5ms)
    }
  }

  Duration.from_ms(scenarios.now() - start)
}

// Makes a wrong move while each sync takes 0.6 s, and returns as soon as it's drawn.
fn slip_on_a_slow_disk() -> HostProcess {
  sitting = sit()
  set_disk_fault(:slow(600ms))
  _ = pick(sitting, 3, then: "3")
  expect becomes_true(5s, () => shown(sitting).contains("Add 4"))
  sitting.type_text("1")
  _ = time_until(sitting, is_red: true)
  expect Screen.of(frame_of(sitting)).beads() == 4
  sitting
}

test "on a slow disk, a wrong move is red for its usual time" with scenarios {
  at_home(() => {
    sitting = slip_on_a_slow_disk()
    expect 895ms <= time_until(sitting, is_red: false) <= 910ms
    expect Screen.of(frame_of(sitting)).beads() == 3
  })
}

test "on a slow disk, a bead key or a hint still takes red beads back early" with scenarios {
  key = each("q", "h")
  at_home(() => {
    sitting = slip_on_a_slow_disk()
    wait(300ms)
    expect not press(sitting, [key]).contains("Good.")
    expect Screen.of(frame_of(sitting)).beads() == 3
  })
}

test "a wrong move is red for 0.9 s once it's drawn, whatever was saved first" with scenarios {
  sync_time = each(1ms, 50ms, 400ms, 2s)

  // The wrong move comes alone, after other changes, before a key that picks a rod, or twice.
  keys = each("5", "135", "5n", "5t5")
  at_home(() => {
    sitting = sit()
    set_disk_fault(:slow(sync_time))
    sitting.type_text(keys)
    _ = time_until(sitting, is_red: true)
    saved = read_file_bytes(".soroban") else panic("there's no record")
    expect 895ms <= time_until(sitting, is_red: false) <= 910ms

    // The miss was saved before it was drawn.
    write_file("copy", saved)
    expect report_of(sit("--record copy")).contains("✗ 1 weak")
  })
}
