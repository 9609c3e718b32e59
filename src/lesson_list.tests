import random
import server/scenarios { wait }
import ./pupil { Pupil, down, escape, up }
import ./screen { Screen }
import ./sitting { at_home, frame_of, keys_to_solve, pick, press, shown, sit }

test "the list names each lesson after its technique" {
  var pupil = Pupil()
  listed = pupil.types(escape)
  titles = [
    "Unit beads",
    "The five bead",
    "Adding with five",
    "Subtracting with five",
    "Adding with ten",
    "Subtracting with ten",
    "Adding with ten and five",
    "Subtracting with ten and five",
    "Carrying into a nine",
    "Borrowing from a zero",
    "Long sums",
    "Large numbers",
  ]
  for position, title in titles { expect listed.contains(" {position + 1}  {title}  ") }
}

test "any lesson can be picked from the list, and three plus four passes in either order" {
  var pupil = Pupil()
  _ = pupil.types("n1")
  expect pupil.types(escape).contains("12  Large numbers")
  expect pupil.types(down + down + "\r").contains("Lesson 3: Adding with five")
  expect pupil.types(each("35q", "3q5")).contains("That's it: 7.")
}

test "Up and Down move the cursor by one lesson, and stop at each end" {
  (typed, number) = each((up, 4), (down, 6), (up.repeat(11), 1), (down.repeat(11), 12))
  var pupil = Pupil()
  pupil.picks(5)
  expect pupil.sees(after: escape + typed + "\r").heading().starts_with("Lesson {number}:")
}

test "the list opens at the current lesson, and picking it starts it afresh" {
  var pupil = Pupil()
  pupil.picks(3)
  fresh = pupil.types("")
  _ = pupil.solves()
  _ = pupil.types("\rhn9")
  expect pupil.types(escape + "\r") == fresh
}

test "the list leaves the problem alone, and q quits only from there" {
  var pupil = Pupil()
  _ = pupil.types("1q")
  expect not pupil.session.has_quit()

  _ = pupil.types(escape)
  _ = pupil.types("3" + down)
  expect not pupil.types(escape).contains("Large numbers")
  expect pupil.app.round.lesson == :unit_beads and pupil.app.round.attempt.beads.value() == 1

  _ = pupil.types(escape + "q")
  expect pupil.session.has_quit()
}

test "with an empty line d only says so, and blind keys put nothing in line" {
  var pupil = Pupil()
  working = pupil.types("1")
  listed = pupil.types(escape)
  expect listed.contains("d drill") and not listed.contains("nothing to drill")
  expect pupil.types(each("d", "D")).contains("There's nothing to drill.")
  expect pupil.types(escape) == working

  pupil.session.resize((45, 24))
  _ = pupil.types("2h")
  pupil.session.resize((80, 24))
  expect pupil.sees().beads() == 1 and pupil.skills(:weak).is_empty()
  expect pupil.types(escape) == listed
}

test "that there's nothing to drill is said until the list is left, and the cursor is kept" {
  var pupil = Pupil()
  for typed in [escape + "d", down] {
    expect pupil.types(typed).contains("There's nothing to drill.")
  }

  listed = pupil.types("r" + escape)
  expect listed.contains("Large numbers") and not listed.contains("nothing to drill")
  expect pupil.sees(after: "\r").heading().starts_with("Lesson 2:")
}

// Opens the list with a skill waiting, so that d would begin a drill.
fn Pupil.in_the_list() -> Pupil {
  var pupil = Pupil()
  pupil.picks(3, then: "3h" + escape)
  pupil
}

test "in the list, no capital does anything straight after [ or O" {
  var pupil = Pupil.in_the_list()
  listed = pupil.types("")
  opener = each("[", "O", "[O", "OO")
  for capital in "ABCDEFGHIJKLMNOPQRSTUVWXYZ".chars {
    expect pupil.types("{opener}{capital}") == listed and not pupil.session.has_quit()
  }
}

test "a capital works once any other key has followed the [, or in another list" {
  between = each("D", "x", down, "\t", "\x17", escape + escape, "r" + escape, "r[" + escape)
  var pupil = Pupil.in_the_list()
  _ = pupil.types("[" + between)
  expect pupil.sees(after: "D").heading().starts_with("Drill: lesson 3's +4")
}

test "D alone begins a drill, as d does after [, and Q alone quits" {
  var pupil = Pupil.in_the_list()
  expect pupil.sees(after: each("D", "[d")).heading().starts_with("Drill: lesson 3's +4")
  _ = pupil.types("O" + escape + "Q")
  expect pupil.session.has_quit()
}

// The second pupil types no capitals, and leaves out those that should do nothing.
test "a capital acts like its small letter, unless it follows [ or O in the same list" {
  typed = ["[", "O", "D", "R", "Q", "d", "r", down, escape, escape]
  var rng = random.new(each(0..20))
  var pupil = Pupil.in_the_list(), plain = Pupil.in_the_list(), previous = ""
  for _ in 0..30 {
    key = typed[rng.below(typed.size)]
    is_listing = plain.types("").contains("Large numbers")
    is_dropped = previous is "[" | "O" and key is "O" | "D" | "R" | "Q"
    small = if key == down { down } else { key.lower_ascii() }
    expect pupil.types(key) == plain.types(if is_dropped { "" } else { small })
    expect pupil.session.has_quit() == plain.session.has_quit()
    if plain.session.has_quit() { return }
    previous = if is_listing { key } else { "" }
  }
}

test "a left arrow that a slow link splits only opens the list" with scenarios {
  rest = each("[D", "OD")
  at_home(() => {
    sitting = sit()
    _ = pick(sitting, 3, then: "3h")
    _ = pick(sitting, 1)
    for _ in 0..3 {
      _ = press(sitting, [keys_to_solve(Screen.of(frame_of(sitting)).numbers()), "\r"])
    }

    fourth = shown(sitting)
    sitting.type_text("\x1b")
    wait(80ms)
    listed = press(sitting, [rest])
    expect listed.contains("Large numbers") and not listed.contains("Drill")
    expect press(sitting, ["\x1b"]) == fourth and fourth.contains("● ● ● · · ·")
  })
}
