// A Session runs the view with no terminal.
import random { Rng }
import ./abacus { Direction, Move }
import ./coach
import ./helpers { keys_for, showing, skill_of }
import ./lesson { Lesson }
import ./picture { Highlight }
import ./pupil { Pupil, down, escape, left, right }
import ./record { Record }
import ./round
import ./screen { Screen, green, red }
import ./textbook { Slide }

test "the numbers stand beside the abacus, with the step to do" {
  var pupil = Pupil()
  screen = pupil.types("")
  first = pupil.app.round.attempt.problem.terms[0]
  expect screen.contains("Lesson 1: Unit beads") and screen.contains("[m]")
  expect screen.contains("▸   {first}") and screen.contains("Add {first} on the ones rod.")
}

test "arrows and letters pick a rod, and the arrows stop at each end" {
  var pupil = Pupil()
  expect pupil.types(right).contains("[m]")
  expect pupil.types(left + left).contains("[b]")
  expect pupil.types("z" + left).contains("[z]")
  expect pupil.types("N").contains("[n]")
}

test "the rod stays picked for the next problem, but a lesson begins on the ones rod" {
  var pupil = Pupil()
  second = pupil.sees(after: "13wb\r")
  expect second.heading().ends_with("● · · · · ·") and second.answer() is none
  expect second.picked_rods() == [2]
  pupil.picks(1)
  expect pupil.sees().picked_rods() == [0]
}

test "each key makes the move that README.md gives it, even with Caps Lock on" {
  move = Move { rod: each(0..7), direction: each(Direction.all), amount: each(1..=9) }
  for typed in [keys_for(move), keys_for(move).upper_ascii()] {
    var pupil = Pupil()
    _ = pupil.types(typed)
    expect pupil.app.remark is :judged(made, _) and made == move
  }
}

test "the key guide lists those keys in the order of their amounts" {
  var pupil = Pupil()
  expect pupil.types("").lines()[22..24] == [
    " 1 2 3 4 5 6 7 8 9  add         ← → or z…m pick a rod",
    " q w e r t y u i o  take away   h hint   Esc lessons, quit",
  ]
}

test "the keys that a hint names are that move's" {
  move = Move { rod: each(0..7), direction: each(Direction.all), amount: each(1..=9) }
  (for_rod, for_stroke) = (keys_for(move)[..1], keys_for(move)[1..])
  expect coach.hint(move, move.rod).ends_with(" Press {for_stroke}.")
  expect coach.hint(move, (move.rod + 1) % 7).ends_with(" Press {for_rod}, then {for_stroke}.")
}

test "each key for a hint, or for going on, works" {
  var pupil = Pupil()
  expect pupil.types(each("h", "H", "?")).contains("On the ones rod")
  _ = pupil.solves()
  expect not pupil.types(each("\r", " ")).contains("That's it")
}

test "a key with no meaning changes nothing" {
  var pupil = Pupil()
  before = pupil.types("n")
  expect pupil.types(each("0", "p", "a", "é", "\t", "\x7f", "\x17", down)) == before
}

test "a correction is still true once the pupil has picked the next rod for the carry" {
  var pupil = Pupil()
  pupil.picks(5)
  expect pupil.sees(after: "83n").words().contains("The ones rod has only 1 unit bead to push up.")
}

test "Enter sets another problem, but only once this one is solved" {
  var pupil = Pupil()
  first = pupil.app.round.attempt.problem
  _ = pupil.types("\r")
  expect pupil.app.round.attempt.problem == first
  expect pupil.solves().contains("That's it: {first.terms.sum()}.")

  _ = pupil.types("1q")
  expect pupil.app.round.attempt.beads.value() == first.terms.sum()
  _ = pupil.types("\r")
  expect pupil.app.round.attempt.beads.value() == 0 and not pupil.app.round.attempt.is_solved()
}

test "a hint names the keys and lights the beads, but moves nothing" {
  var pupil = Pupil()
  first = pupil.app.round.attempt.problem.terms[0]
  _ = pupil.types("n")
  expect pupil.types("h").contains("On the ones rod, push up {first}")
  expect practice.scene(pupil.app).highlight == Highlight { rod: 0, other: first, tone: :hinted }
  expect pupil.app.round.attempt.beads.value() == 0 and pupil.app.selected == 1

  _ = pupil.types("m{first}")
  expect practice.scene(pupil.app).highlight is none
}

test "the introduction stays up for the example, and then goes" {
  var pupil = Pupil()
  expect pupil.types("1").contains("A bead counts")
  _ = pupil.solves()
  expect not pupil.types("\r").contains("A bead counts")
}

test "a pupil climbs through every lesson" {
  var pupil = Pupil()
  for lesson in Lesson.all {
    expect pupil.types("").contains("Lesson {lesson.number()}: {lesson.title}")
    for solved in 1..=round.problem_count {
      screen = pupil.solves()
      expect screen.count("●") == solved and screen.count("·") == 6 - solved
      expect screen.contains("You solved 6 of 6") == (solved == round.problem_count)
      _ = pupil.types("\r")
    }
  }

  expect pupil.app.round.lesson() == :large_numbers
  expect pupil.types(escape).count("✓") == 12
}

test "a lesson that took a lot of help is offered again" {
  var pupil = Pupil(), screen = ""
  for _ in 0..round.problem_count {
    _ = pupil.types("\rh")
    screen = pupil.solves()
  }

  expect screen.count("○") == 6 and screen.contains("You solved 0 of 6")
  expect pupil.types("\r").contains("Lesson 1")
  expect not pupil.types(escape).contains("✓")
}

// The words are all there in their usual 28 columns, so the abacus hasn't narrowed to make room.
fn expect_to_fit(seen: Screen, words: Str) {
  expect seen.words().contains(words) and seen.first_column_of_words() == 80 - 28
}

test "all that the trainer says fits on a screen of 80 by 24" {
  lesson = each(Lesson.all)
  var pupil = Pupil()
  pupil.picks(lesson.number())
  for _ in 0..round.problem_count {
    while pupil.app.round.attempt.task() is some(task) {
      if pupil.app.round.is_on_example() { expect_to_fit(pupil.sees(), coach.introduction(lesson)) }

      expect_to_fit(pupil.sees(after: "zo"), coach.reason(task.step))
      expect_to_fit(pupil.sees(after: "h"), coach.reason(task.step))
      _ = pupil.makes(pupil.app.round.attempt.hint() else panic("no hint"))
    }

    expect_to_fit(pupil.sees(), "Press Enter to go on.")
    _ = pupil.types("\r")
  }
}

test "nothing that was said of one problem stays up for the next" {
  var pupil = Pupil()
  _ = pupil.solves()
  expect pupil.sees(after: "\r").words().ends_with("on the ones rod.")
}

test "the dots on the bar mark the ones, the thousands and the millions" {
  var pupil = Pupil()
  expect pupil.sees().dotted_rods() == [0, 3, 6]
}

type Action = key(u8) | next_move | list | wait | resize(u8, u8)

test "no keys or window size can break the trainer" (lesson: Lesson, actions: List<Action>) {
  typed = ["1", "4", "5", "9", "w", "t", "o", "n", "m", "z", "h", "r", "d", "\r", left, right, down]
  var pupil = Pupil()
  pupil.picks(lesson.number())
  for action in actions {
    match action {
      :key(choice) => pupil.session.send_keys(typed[choice % typed.size])
      :next_move => if pupil.app.page is :abacus and pupil.app.round.attempt.hint() is some(move) {
        _ = pupil.makes(move)
      }
      :list => pupil.session.send_keys(escape)
      :wait => pupil.waits(1s)
      :resize(columns, rows) => pupil.session.resize((columns, rows / 3))
    }

    _ = pupil.types("")
  }

  for _ in 0..2 {
    if pupil.app.page is not :abacus { _ = pupil.types(escape) }
  }

  if not pupil.types("").contains("▼") { pupil.session.resize((80, 24)) }
  _ = pupil.solves()
  expect practice.scene(pupil.app).beads.value() == pupil.app.round.attempt.problem.terms.sum()
}

test "bead keys and hints work in just those windows that draw the abacus" {
  size = (each(0, 20, 45, 51, 52, 53, 80, 200), each(0, 3, 14, 15, 24))
  var pupil = Pupil()
  before = pupil.types("1")
  pupil.session.resize(size)
  is_drawn = pupil.types(each("2", "3", "q", "h", "?")).contains("▼")
  expect is_drawn == (size.0 >= 52 and size.1 >= 15)

  pupil.session.resize((80, 24))
  expect (pupil.types("") != before) == is_drawn
}

test "a narrow window still lists every key" {
  var pupil = Pupil((60, 16))
  screen = pupil.types("")
  expect screen.contains("pick a rod") and screen.contains("Esc lessons, quit")
}

test "a short window shows the whole of an explanation" {
  var pupil = Pupil((80, 16))
  pupil.picks(11)
  expect pupil.sees(after: "n4m7n3").words().ends_with("and pull down 2 unit beads.")
}

// Types the same keys in both windows. The small one may leave words out only if it says so, and
// the abacus has already shrunk to 23 columns, which is the least that it can be drawn in.
fn compare_words(edit small: Pupil, edit roomy: Pupil, typed: Str) {
  (frame, whole) = (small.frame_after(typed), roomy.sees(after: typed))
  seen = Screen.of(frame)
  expect seen.numbers() == whole.numbers() and not frame.text().contains("Too small")
  if seen.words() != whole.words() {
    expect seen.words().ends_with("Enlarge the window for more.")
    expect seen.first_column_of_words() == 24
  }
}

test "in any window that holds the abacus, the trainer is heard out or asks for more room" {
  (lesson, size) = (each(Lesson.all), each((52, 15), (60, 18), (80, 15), (80, 20), (160, 15)))
  var small = Pupil(size), roomy = Pupil((80, 40))
  small.picks(lesson.number())
  roomy.picks(lesson.number())
  for _ in 0..round.problem_count {
    while roomy.app.round.attempt.hint() is some(move) {
      for typed in ["", "zo", "h", keys_for(move)] { compare_words(edit small, edit roomy, typed) }
    }

    compare_words(edit small, edit roomy, "\r")
  }
}

test "a pupil who knows the textbook passes any lesson from the screen alone" {
  number = each(1..=12)
  var pupil = Pupil(), rng = random.new(number)
  pupil.picks(number)
  for _ in 0..6 {
    seen = pupil.sees()
    expect seen.heading().starts_with("Lesson {number}: ") and seen.beads() == 0
    hardest = textbook.lessons_needed(seen.numbers()).max() else panic("there's nothing to do")
    expect hardest == number or hardest <= 10 < number
    pupil.works_from_the_screen(edit rng, (edit _, _, _) => {})
    _ = pupil.types("\r")
  }

  expect pupil.sees().heading().starts_with("Lesson {min(number + 1, 12)}: ")
  ticked = pupil.types(escape).lines().filter(line => line.contains("✓"))
  expect ticked.size == 1 and ticked[0].contains(" {number}  ")
}

// Makes a wrong move, more often than not on a rod that has work left, and sees it taken back.
fn Pupil.slips(edit self, edit rng: Rng, total: Int, due: [Slide]) {
  rod = if rng.chance(0.6) { due[0].rod } else { rng.below(7) }
  move = Move { rod, direction: Direction.all[rng.below(2)], amount: 1 + rng.below(9) }
  if textbook.slides_in(move).all(slide => due.has(slide)) { return }

  // A move that asks for beads which the rod doesn't have can't be shown.
  slipped = textbook.change_made(total, move)
  seen = @sees(after: keys_for(move))
  expect seen.beads() == total + slipped and seen.worth_in(red) == slipped.abs()

  :judged(_, :wrong(mistake)) = @app.remark else panic("a wrong move passed")
  step = @app.round.attempt.task()?.step else panic("a wrong move solved the problem")
  correction = coach.correction(step, showing(total), move, mistake)
  expect seen.words() == "{coach.instruction(step)} {correction} {coach.reason(step)}"

  // Half of the time the pupil doesn't wait, and pushes any red beads back by hand.
  if rng.chance(0.5) {
    if slipped == 0 { return }
    _ = @makes(Move { ..move, direction: move.direction.opposite() })
  } else {
    @waits(1s)
  }

  later = @sees()
  expect later.beads() == total and later.worth_in(red) == 0 and later.words() == seen.words()
}

// Asks for a hint, whose words and beads have to show the same move, and one that's due.
fn Pupil.reads_a_hint(edit self, total: Int, due: [Slide]) {
  selected = @app.selected
  seen = @sees(after: "h")
  expect seen.beads() == total and seen.worth_in(red) == 0 and seen.picked_rods() == [selected]

  :hint(move) = @app.remark else panic("there's no hint")
  expect textbook.slides_in(move).all(slide => due.has(slide))
  expect seen.words().contains(coach.hint(move, selected))
  expect seen.worth_in(green) == move.amount * 10.pow(move.rod)
}

test "wrong moves and hints are shown at any point of a problem, and cost none of the work" {
  lesson = each(Lesson.all)
  var pupil = Pupil(), orders = random.new(1), rng = random.new(lesson.number())
  pupil.picks(lesson.number())
  for _ in 0..round.problem_count {
    pupil.works_from_the_screen(edit orders, (edit working, total, due) => {
      for _ in 0..rng.below(3) { working.slips(edit rng, total, due) }
      if rng.chance(0.3) { working.reads_a_hint(total, due) }
    })

    _ = pupil.types("\r")
  }
}

test "a wrong move leaves a skill weak until its third clean, even in another sitting" {
  var pupil = Pupil()
  pupil.picks(3, then: "31q5q")
  expect pupil.skills(:sound) == [(1, 3)] and pupil.skills(:weak) == [(3, 4)]
  expect pupil.skills(:unmet).size == 78
  for _ in 0..2 { pupil.picks(3, then: "35q") }
  expect pupil.skills(:weak) == [(3, 4)]

  var later = Pupil(record: pupil.app.record)
  expect later.sees(after: "35q").numbers() == [3, 4]
  expect later.skills(:sound) == [(1, 3), (3, 4)] and later.skills(:weak).is_empty()
}

test "two wrong moves and two hints in one digit take just three cleans to mend" {
  var pupil = Pupil()
  for typed in ["34h4h5q", "35q", "35q"] {
    pupil.picks(3, then: typed)
    expect pupil.types(escape + "r").contains("✓ 1 sound    ✗ 1 weak")
    _ = pupil.types(escape + escape)
  }

  pupil.picks(3, then: "35q")
  expect pupil.types(escape + "r").contains("✓ 2 sound    ✗ 0 weak")
}

test "in a review, each digit counts for the lesson that its beads call for" {
  var pupil = Pupil()
  pupil.picks(11)
  expect pupil.sees(after: "n4m7n5wh").beads() == 77
  expect pupil.skills(:sound) == [(1, 4), (2, 7), (3, 3)] and pupil.skills(:weak) == [(5, 8)]
  expect pupil.skills(:unmet).size == 76
}

test "a miss spoils only its own digit, and half a digit doesn't count" {
  var pupil = Pupil()
  pupil.picks(3, then: each("h35", "q35", "n11m35"))
  expect pupil.skills(:weak) == [(1, 3)] and pupil.skills(:sound).is_empty()

  // Once the problem is solved, neither a hint nor a move counts.
  _ = pupil.types("qh1")
  expect pupil.skills(:weak) == [(1, 3)] and pupil.skills(:sound) == [(3, 4)]
}

test "the pupil's lesson is the one last begun, or the next once it's passed" {
  (number, hints, expected) = each((3, 2, 4), (3, 3, 3), (12, 0, 12))
  var pupil = Pupil()
  pupil.picks(number)
  for position in 0..6 {
    expect pupil.app.record.lesson.number() == number
    _ = pupil.types(if position < hints { "\rh" } else { "\r" })
    _ = pupil.solves()
  }

  expect pupil.app.record.lesson.number() == expected
  pupil.picks(number)
  expect pupil.app.record.lesson.number() == number
}

test "a drill takes the weak skills in turn, whether or not it needs help" (seed: Int) {
  var pupil = Pupil(seed: seed)
  pupil.picks(3, then: "3h")
  pupil.picks(9, then: "n9m9h")
  first = pupil.sees(after: escape + "d")
  expect first.heading() == "Drill: lesson 3's +4   · · · · · ·" and first.beads() == 0
  expect textbook.skills_needed(first.numbers()).has((3, 4))
  expect textbook.lessons_needed(first.numbers()).max() == 3
  expect first.words().ends_with(" rod.")

  (typed, mark) = each(("", "●"), ("h", "○"))
  _ = pupil.types(typed)
  _ = pupil.solves()
  second = pupil.sees(after: "\r")
  expect second.heading() == "Drill: lesson 9's +1   {mark} · · · · ·"
  expect textbook.skills_needed(second.numbers()).has((9, 1))
}

test "a drill ends with the third clean of its last skill" {
  var pupil = Pupil(seed: each(0..8)), rng = random.new(1), cleans = 0, solved = 0
  pupil.picks(7, then: "6h" + escape + "d")
  while cleans < 3 {
    seen = pupil.sees(after: "\r")
    expect seen.heading().starts_with("Drill: lesson 7's +7") and solved < 3
    cleans += textbook.skills_needed(seen.numbers()).count(needed => needed == (7, 7))
    solved += 1
    pupil.works_from_the_screen(edit rng, (edit _, _, _) => {})
    expect pupil.sees().words().contains("You solved") == (cleans >= 3)
  }

  ending = pupil.sees()
  expect ending.words()
    .contains("You solved {solved} of {solved} without help. 0 skills still wait.")
  expect not ending.heading().contains("·")
  back = pupil.sees(after: "\r")
  expect back.heading().starts_with("Lesson 7:") and back.numbers() == [6, 7]
  expect not pupil.types(escape).contains("✓")
}

test "a drill with a hint at every digit ends after six, and leads back to the pupil's lesson" {
  var pupil = Pupil()
  pupil.picks(7, then: "6h" + escape + "d")
  for _ in 0..6 {
    expect pupil.sees(after: "\r").heading().starts_with("Drill")
    while pupil.app.round.attempt.hint() is some(move) { _ = pupil.types("h" + keys_for(move)) }
  }

  waiting = pupil.skills(:weak).size
  expect pupil.sees()
    .words()
    .contains("You solved 0 of 6 without help. {waiting} skills still wait.")
  expect pupil.sees(after: each("", escape) + "\r").numbers() == [6, 7]
}

test "drills go through a passed lesson's unmet skills from the smallest, until all are sound" {
  var pupil = Pupil(seed: each(0..4))
  pupil.picks(7)
  for _ in 0..6 {
    _ = pupil.types("\r")
    _ = pupil.solves()
  }

  var later = Pupil(record: pupil.app.record)
  while later.skills(:unmet).first_where(known => known.0 == 7) is some((_, digit)) {
    if later.sees().heading().starts_with("Lesson 8:") { _ = later.types(escape + "d") }
    expect later.sees().heading().starts_with("Drill: lesson 7's +{digit}")
    _ = later.solves()
    _ = later.types("\r")
  }

  expect later.sees().heading().starts_with("Lesson 8:")
  expect later.skills(:sound).count(known => known.0 == 7) == 9
  listed = later.types(escape + "d")
  expect listed.contains("nothing to drill") and listed.count("✓") == 1 and listed.contains("✓  7")
}

test "six clean problems of a drill pass no lesson" {
  var known = Record.new()
  for number in 5..=10 {
    known.count(skill_of(number, if number % 2 == 1 { 1 } else { -1 }), :miss)
  }

  var pupil = Pupil(record: known)
  _ = pupil.types(escape + "d")
  for _ in 0..6 {
    _ = pupil.types("\r")
    _ = pupil.solves()
  }

  expect pupil.sees().heading() == "Drill: lesson 10's −1   ● ● ● ● ● ●"
  expect pupil.sees(after: "\r").heading().starts_with("Lesson 1:")
  expect not pupil.types(escape).contains("✓")
}

// Solves this many problems without help, none of which may bring a skill back, and goes on.
fn Pupil.solves_ordinary(edit self, count: Int) -> Screen {
  for _ in 0..count {
    expect not @sees().words().contains("brings back")
    _ = @solves()
    _ = @types("\r")
  }

  @sees()
}

fn Pupil.reaches_the_fourth(edit self, number: Int) -> Screen {
  @picks(number)
  @solves_ordinary(3)
}

// The sentence follows the instruction, and the textbook finds that skill in the numbers.
fn expect_brought_back(seen: Screen, number: Int, digit: Int) {
  signed = if digit > 0 { "+{digit}" } else { "−{-digit}" }
  expect seen.words().contains(" rod. This one brings back lesson {number}'s {signed}.")
  expect textbook.skills_needed(seen.numbers()).has((number, digit))
}

// Returns how many numbers there are, and how many digits the first has.
fn size_of_problem(seen: Screen) -> (Int, Int) { (seen.numbers().size, "{seen.numbers()[0]}".size) }

test "the fourth problem brings back a weak skill, and the other five don't" {
  var pupil = Pupil(seed: each(0..4))
  pupil.picks(3, then: "3h")
  fourth = pupil.reaches_the_fourth(5)
  expect_brought_back(fourth, 3, 4)
  expect size_of_problem(fourth) == (3, 2) and textbook.lessons_needed(fourth.numbers()).max() == 5
  expect fourth.heading() == "Lesson 5: Adding with ten   ● ● ● · · ·"

  _ = pupil.solves()
  expect not pupil.sees().words().contains("brings back")
  _ = pupil.types("\r")
  expect pupil.solves_ordinary(2).heading().starts_with("Lesson 6:")
}

test "the sentence gives way to a hint or a correction, and the problem is marked like any other" {
  var pupil = Pupil()
  pupil.picks(3, then: "3h")
  _ = pupil.reaches_the_fourth(5)
  (typed, said) = each(("h", "Press "), ("z1", "The millions rod doesn't change"))
  words = pupil.sees(after: typed).words()
  expect words.contains(said) and not words.contains("brings back")
  pupil.waits(1s)
  expect pupil.sees().words() == words

  _ = pupil.makes(pupil.app.round.attempt.hint() else panic("no hint"))
  expect_brought_back(pupil.sees(), 3, 4)
  for _ in 0..3 {
    _ = pupil.types("\r")
    _ = pupil.solves()
  }

  expect pupil.sees().heading().ends_with("● ● ● ○ ● ●")
  expect pupil.sees(after: "\r").heading().starts_with("Lesson 6:")
}

test "the skill that's first in line is brought back, even in another sitting" {
  subtracting = (4, "6h", -3)
  adding = (3, "3h", 4)
  (first, second) = each((subtracting, adding), (adding, subtracting))
  var pupil = Pupil()
  for (number, typed, _) in [first, second] { pupil.picks(number, then: typed) }

  var later = Pupil(record: pupil.app.record)
  expect_brought_back(later.reaches_the_fourth(5), first.0, first.2)
}

test "a skill that went wrong in this same round is brought back" {
  var pupil = Pupil(seed: each(0..4))
  pupil.picks(7, then: "6h")
  expect_brought_back(pupil.solves_ordinary(3), 7, 7)
}

test "a carry into a nine is brought back beside a borrow from a zero" {
  var pupil = Pupil()
  pupil.picks(9, then: "n9m9h")
  fourth = pupil.reaches_the_fourth(10)
  expect_brought_back(fourth, 9, 1)
  expect size_of_problem(fourth) == (3, 4) and textbook.lessons_needed(fourth.numbers()).has(10)
}

test "a review brings a skill back too, and the sentence stands whole at every move" {
  (number, size) = each((11, (5, 3)), (12, (3, 6)))
  var pupil = Pupil(), rng = random.new(1)
  pupil.picks(10, then: "b1h")
  expect size_of_problem(pupil.reaches_the_fourth(number)) == size
  pupil.works_from_the_screen(edit rng, (edit working, _, _) => {
    expect_brought_back(working.sees(), 10, -1)
  })
}

test "an unmet skill isn't brought back" {
  var pupil = Pupil()
  pupil.picks(7)
  _ = pupil.solves_ordinary(6)
  expect pupil.reaches_the_fourth(8).words().ends_with(" rod.")
  expect not pupil.app.record.line().is_empty() and pupil.skills(:weak).is_empty()
}

test "a drill's fourth problem brings nothing back" {
  var pupil = Pupil()
  pupil.picks(3, then: "3h" + escape + "d")
  for _ in 0..6 {
    seen = pupil.sees(after: "\r")
    expect seen.heading().starts_with("Drill") and seen.words().ends_with(" rod.")
    while pupil.app.round.attempt.hint() is some(move) { _ = pupil.types("h" + keys_for(move)) }
  }
}

test "a later lesson's skill is passed over, and keeps its place in line" {
  var pupil = Pupil(), flawless = Pupil()
  pupil.picks(6, then: "n1m1h")
  fourth = pupil.reaches_the_fourth(5)
  expect fourth.words().ends_with(" rod.")
  expect fourth.numbers() == flawless.reaches_the_fourth(5).numbers()

  pupil.picks(3, then: "3h")
  expect_brought_back(pupil.reaches_the_fourth(5), 3, 4)
  expect pupil.app.record.line().first() == skill_of(6, -3)
}

// Leaves lesson 3's +4 weak, and one clean short of sound.
fn Pupil.nearly_mended() -> Pupil {
  var pupil = Pupil()
  for typed in ["3h", "35q", "35q"] { pupil.picks(3, then: typed) }
  expect pupil.skills(:weak) == [(3, 4)]
  pupil
}

test "a skill that turns sound earlier in the round isn't brought back" {
  var pupil = Pupil.nearly_mended()
  expect pupil.reaches_the_fourth(3).words().ends_with(" rod.")
}

test "a skill that's brought back counts as usual, and the sentence stays once it's sound" {
  var pupil = Pupil.nearly_mended(), rng = random.new(1), moves_once_sound = 0
  _ = pupil.reaches_the_fourth(5)
  pupil.works_from_the_screen(edit rng, (edit working, _, _) => {
    expect_brought_back(working.sees(), 3, 4)
    if working.skills(:sound).has((3, 4)) { moves_once_sound += 1 }
  })

  expect moves_once_sound > 0
}
