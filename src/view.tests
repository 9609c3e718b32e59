// A Session runs the view with no terminal.
import random { Rng }
import ./abacus { Direction, Move }
import ./coach
import ./helpers { keys_for, showing }
import ./lesson { Lesson }
import ./picture { Highlight }
import ./pupil { Pupil, down, escape, left, right }
import ./round
import ./screen { Screen, green, red }
import ./textbook { Slide }

test "the numbers stand beside the abacus, with the step to do" {
  var pupil = Pupil()
  screen = pupil.types("")
  first = pupil.app.round.attempt.problem.terms[0]
  expect screen.contains("Lesson 1: Unit beads") and screen.contains("[m]")
  expect screen.contains("▸   {first}") and screen.contains("Add {first} on the ones rod.")
}

test "arrows and letters pick a rod, and the arrows stop at each end" {
  var pupil = Pupil()
  expect pupil.types(right).contains("[m]")
  expect pupil.types(left + left).contains("[b]")
  expect pupil.types("z" + left).contains("[z]")
  expect pupil.types("N").contains("[n]")
}

test "the rod stays picked for the next problem, but a lesson begins on the ones rod" {
  var pupil = Pupil()
  second = pupil.sees(after: "13wb\r")
  expect second.heading().ends_with("● · · · · ·") and second.answer() is none
  expect second.picked_rods() == [2]
  pupil.picks(1)
  expect pupil.sees().picked_rods() == [0]
}

test "each key makes the move that README.md gives it, even with Caps Lock on" {
  move = Move { rod: each(0..7), direction: each(Direction.all), amount: each(1..=9) }
  for typed in [keys_for(move), keys_for(move).upper_ascii()] {
    var pupil = Pupil()
    _ = pupil.types(typed)
    expect pupil.app.remark is :judged(made, _) and made == move
  }
}

test "the key guide lists those keys in the order of their amounts" {
  var pupil = Pupil()
  expect pupil.types("").lines()[22..24] == [
    " 1 2 3 4 5 6 7 8 9  add         ← → or z…m pick a rod",
    " q w e r t y u i o  take away   h hint   Esc lessons, quit",
  ]
}

test "the keys that a hint names are that move's" {
  move = Move { rod: each(0..7), direction: each(Direction.all), amount: each(1..=9) }
  (for_rod, for_stroke) = (keys_for(move)[..1], keys_for(move)[1..])
  expect coach.hint(move, move.rod).ends_with(" Press {for_stroke}.")
  expect coach.hint(move, (move.rod + 1) % 7).ends_with(" Press {for_rod}, then {for_stroke}.")
}

test "each key for a hint, or for going on, works" {
  var pupil = Pupil()
  expect pupil.types(each("h", "H", "?")).contains("On the ones rod")
  _ = pupil.solves()
  expect not pupil.types(each("\r", " ")).contains("That's it")
}

test "a key with no meaning changes nothing" {
  var pupil = Pupil()
  before = pupil.types("n")
  expect pupil.types(each("0", "p", "a", "é", "\t", "\x7f", "\x17", down)) == before
}

test "a correction is still true once the pupil has picked the next rod for the carry" {
  var pupil = Pupil()
  pupil.picks(5)
  expect pupil.sees(after: "83n").words().contains("The ones rod has only 1 unit bead to push up.")
}

test "Enter sets another problem, but only once this one is solved" {
  var pupil = Pupil()
  first = pupil.app.round.attempt.problem
  _ = pupil.types("\r")
  expect pupil.app.round.attempt.problem == first
  expect pupil.solves().contains("That's it: {first.terms.sum()}.")

  _ = pupil.types("1q")
  expect pupil.app.round.attempt.beads.value() == first.terms.sum()
  _ = pupil.types("\r")
  expect pupil.app.round.attempt.beads.value() == 0 and not pupil.app.round.attempt.is_solved()
}

test "a hint names the keys and lights the beads, but moves nothing" {
  var pupil = Pupil()
  first = pupil.app.round.attempt.problem.terms[0]
  _ = pupil.types("n")
  expect pupil.types("h").contains("On the ones rod, push up {first}")
  expect practice.scene(pupil.app).highlight == Highlight { rod: 0, other: first, tone: :hinted }
  expect pupil.app.round.attempt.beads.value() == 0 and pupil.app.selected == 1

  _ = pupil.types("m{first}")
  expect practice.scene(pupil.app).highlight is none
}

test "the introduction stays up for the example, and then goes" {
  var pupil = Pupil()
  expect pupil.types("1").contains("A bead counts")
  _ = pupil.solves()
  expect not pupil.types("\r").contains("A bead counts")
}

test "a pupil climbs through every lesson" {
  var pupil = Pupil()
  for lesson in Lesson.all {
    expect pupil.types("").contains("Lesson {lesson.number()}: {lesson.title}")
    for solved in 1..=round.problem_count {
      screen = pupil.solves()
      expect screen.count("●") == solved and screen.count("·") == 6 - solved
      expect screen.contains("You solved 6 of 6") == (solved == round.problem_count)
      _ = pupil.types("\r")
    }
  }

  expect pupil.app.round.lesson() == :large_numbers
  expect pupil.types(escape).count("✓") == 12
}

test "a lesson that took a lot of help is offered again" {
  var pupil = Pupil(), screen = ""
  for _ in 0..round.problem_count {
    _ = pupil.types("\rh")
    screen = pupil.solves()
  }

  expect screen.count("○") == 6 and screen.contains("You solved 0 of 6")
  expect pupil.types("\r").contains("Lesson 1")
  expect not pupil.types(escape).contains("✓")
}

// The words are all there in their usual 28 columns, so the abacus hasn't narrowed to make room.
fn expect_to_fit(seen: Screen, words: Str) {
  expect seen.words().contains(words) and seen.first_column_of_words() == 80 - 28
}

test "all that the trainer says fits on a screen of 80 by 24" {
  lesson = each(Lesson.all)
  var pupil = Pupil()
  pupil.picks(lesson.number())
  for _ in 0..round.problem_count {
    while pupil.app.round.attempt.task() is some(task) {
      if pupil.app.round.is_on_example() { expect_to_fit(pupil.sees(), coach.introduction(lesson)) }

      expect_to_fit(pupil.sees(after: "zo"), coach.reason(task.step))
      expect_to_fit(pupil.sees(after: "h"), coach.reason(task.step))
      _ = pupil.makes(pupil.app.round.attempt.hint() else panic("no hint"))
    }

    expect_to_fit(pupil.sees(), "Press Enter to go on.")
    _ = pupil.types("\r")
  }
}

test "nothing that was said of one problem stays up for the next" {
  var pupil = Pupil()
  _ = pupil.solves()
  expect pupil.sees(after: "\r").words().ends_with("on the ones rod.")
}

test "the dots on the bar mark the ones, the thousands and the millions" {
  var pupil = Pupil()
  expect pupil.sees().dotted_rods() == [0, 3, 6]
}

type Action = key(u8) | next_move | list | wait | resize(u8, u8)

test "no keys or window size can break the trainer" (lesson: Lesson, actions: List<Action>) {
  typed = ["1", "4", "5", "9", "w", "t", "o", "n", "m", "z", "h", "r", "d", "\r", left, right, down]
  var pupil = Pupil()
  pupil.picks(lesson.number())
  for action in actions {
    match action {
      :key(choice) => pupil.session.send_keys(typed[choice % typed.size])
      :next_move => if pupil.app.page is :abacus and pupil.app.round.attempt.hint() is some(move) {
        _ = pupil.makes(move)
      }
      :list => pupil.session.send_keys(escape)
      :wait => pupil.waits(1s)
      :resize(columns, rows) => pupil.session.resize((columns, rows / 3))
    }

    _ = pupil.types("")
  }

  for _ in 0..2 {
    if pupil.app.page is not :abacus { _ = pupil.types(escape) }
  }

  if not pupil.types("").contains("▼") { pupil.session.resize((80, 24)) }
  _ = pupil.solves()
  expect practice.scene(pupil.app).beads.value() == pupil.app.round.attempt.problem.terms.sum()
}

test "bead keys and hints work in just those windows that draw the abacus" {
  size = (each(0, 20, 45, 51, 52, 53, 80, 200), each(0, 3, 14, 15, 24))
  var pupil = Pupil()
  before = pupil.types("1")
  pupil.session.resize(size)
  is_drawn = pupil.types(each("2", "3", "q", "h", "?")).contains("▼")
  expect is_drawn == (size.0 >= 52 and size.1 >= 15)

  pupil.session.resize((80, 24))
  expect (pupil.types("") != before) == is_drawn
}

test "a narrow window still lists every key" {
  var pupil = Pupil((60, 16))
  screen = pupil.types("")
  expect screen.contains("pick a rod") and screen.contains("Esc lessons, quit")
}

test "a short window shows the whole of an explanation" {
  var pupil = Pupil((80, 16))
  pupil.picks(11)
  expect pupil.sees(after: "n4m7n3").words().ends_with("and pull down 2 unit beads.")
}

// Types the same keys in both windows. The small one may leave words out only if it says so, and
// the abacus has already shrunk to 23 columns, which is the least that it can be drawn in.
fn compare_words(edit small: Pupil, edit roomy: Pupil, typed: Str) {
  (frame, whole) = (small.frame_after(typed), roomy.sees(after: typed))
  seen = Screen.of(frame)
  expect seen.numbers() == whole.numbers() and not frame.text().contains("Too small")
  if seen.words() != whole.words() {
    expect seen.words().ends_with("Enlarge the window for more.")
    expect seen.first_column_of_words() == 24
  }
}

test "in any window that holds the abacus, the trainer is heard out or asks for more room" {
  (lesson, size) = (each(Lesson.all), each((52, 15), (60, 18), (80, 15), (80, 20), (160, 15)))
  var small = Pupil(size), roomy = Pupil((80, 40))
  small.picks(lesson.number())
  roomy.picks(lesson.number())
  for _ in 0..round.problem_count {
    while roomy.app.round.attempt.hint() is some(move) {
      for typed in ["", "zo", "h", keys_for(move)] { compare_words(edit small, edit roomy, typed) }
    }

    compare_words(edit small, edit roomy, "\r")
  }
}

test "a pupil who knows the textbook passes any lesson from the screen alone" {
  number = each(1..=12)
  var pupil = Pupil(), rng = random.new(number)
  pupil.picks(number)
  for _ in 0..6 {
    seen = pupil.sees()
    expect seen.heading().starts_with("Lesson {number}: ") and seen.beads() == 0
    hardest = textbook.lessons_needed(seen.numbers()).max() else panic("there's nothing to do")
    expect hardest == number or hardest <= 10 < number
    pupil.works_from_the_screen(edit rng, (edit _, _, _) => {})
    _ = pupil.types("\r")
  }

  expect pupil.sees().heading().starts_with("Lesson {min(number + 1, 12)}: ")
  ticked = pupil.types(escape).lines().filter(line => line.contains("✓"))
  expect ticked.size == 1 and ticked[0].contains(" {number}  ")
}

// Makes a wrong move, more often than not on a rod that has work left, and sees it taken back.
fn Pupil.slips(edit self, edit rng: Rng, total: Int, due: [Slide]) {
  rod = if rng.chance(0.6) { due[0].rod } else { rng.below(7) }
  move = Move { rod, direction: Direction.all[rng.below(2)], amount: 1 + rng.below(9) }
  if textbook.slides_in(move).all(slide => due.has(slide)) { return }

  // A move that asks for beads which the rod doesn't have can't be shown.
  slipped = textbook.change_made(total, move)
  seen = @sees(after: keys_for(move))
  expect seen.beads() == total + slipped and seen.worth_in(red) == slipped.abs()

  :judged(_, :wrong(mistake)) = @app.remark else panic("a wrong move passed")
  step = @app.round.attempt.task()?.step else panic("a wrong move solved the problem")
  correction = coach.correction(step, showing(total), move, mistake)
  expect seen.words() == "{coach.instruction(step)} {correction} {coach.reason(step)}"

  // Half of the time the pupil doesn't wait, and pushes any red beads back by hand.
  if rng.chance(0.5) {
    if slipped == 0 { return }
    _ = @makes(Move { ..move, direction: move.direction.opposite() })
  } else {
    @waits(1s)
  }

  later = @sees()
  expect later.beads() == total and later.worth_in(red) == 0 and later.words() == seen.words()
}

// Asks for a hint, whose words and beads have to show the same move, and one that's due.
fn Pupil.reads_a_hint(edit self, total: Int, due: [Slide]) {
  selected = @app.selected
  seen = @sees(after: "h")
  expect seen.beads() == total and seen.worth_in(red) == 0 and seen.picked_rods() == [selected]

  :hint(move) = @app.remark else panic("there's no hint")
  expect textbook.slides_in(move).all(slide => due.has(slide))
  expect seen.words().contains(coach.hint(move, selected))
  expect seen.worth_in(green) == move.amount * 10.pow(move.rod)
}

test "wrong moves and hints are shown at any point of a problem, and cost none of the work" {
  lesson = each(Lesson.all)
  var pupil = Pupil(), orders = random.new(1), rng = random.new(lesson.number())
  pupil.picks(lesson.number())
  for _ in 0..round.problem_count {
    pupil.works_from_the_screen(edit orders, (edit working, total, due) => {
      for _ in 0..rng.below(3) { working.slips(edit rng, total, due) }
      if rng.chance(0.3) { working.reads_a_hint(total, due) }
    })

    _ = pupil.types("\r")
  }
}

test "the pupil's lesson is the one last begun, or the next once it's passed" {
  (number, hints, expected) = each((3, 2, 4), (3, 3, 3), (12, 0, 12))
  var pupil = Pupil()
  pupil.picks(number)
  for position in 0..6 {
    expect pupil.app.record.lesson.number() == number
    _ = pupil.types(if position < hints { "\rh" } else { "\r" })
    _ = pupil.solves()
  }

  expect pupil.app.record.lesson.number() == expected
  pupil.picks(number)
  expect pupil.app.record.lesson.number() == number
}
