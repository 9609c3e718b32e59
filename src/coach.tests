import ./helpers { minus, plus, showing, step_of }
import ./round { played }
import ./textbook { Slide, rod_names }

fn reason_for(number: Int, change: Int) -> Text { reason(step_of(number, change)) }

test "each technique is explained from the beads that stand on the rods" {
  expect reason_for(1, 3) == "1 + 3 is a direct move: push up 3 unit beads."
  expect reason_for(80, -60) == "8 − 6 is a direct move: lift the five and pull down 1 unit bead."
  expect reason_for(3, 4)
    == "3 + 4 is short of unit beads, so use five: bring down the five, and pull down 1 unit bead."
  expect reason_for(6, -3)
    == "6 − 3 is short of unit beads, so use five: lift the five, and push up 2 unit beads."
  expect reason_for(8, 3) == "8 + 3 passes 9, so use ten: take away 7, and add 1 on the tens rod."
  expect reason_for(53, -7)
    == "3 − 7 is below 0, so use ten: add 3 (+5 −2), and take away 1 (+4 −5) on the tens rod."
  expect reason_for(4_996, 7)
    == "6 + 7 passes 9, so use ten: take away 3 (+2 −5). The carry runs into a 9: "
      + "clear each 9 on the way, and add 1 (+5 −4) on the thousands rod."
  expect reason_for(100, -1)
    == "0 − 1 is below 0, so use ten: add 9. The borrow runs into a 0: "
      + "make each 0 on the way a 9, and take away 1 on the hundreds rod."
}

fn correction_for(number: Int, change: Int, move: Move) -> Text {
  current = step_of(number, change)
  found = judge.mistake(current, current.before, move) else panic("the move is right")
  correction(current, current.before, move, found)
}

test correction_for {
  3, 4, plus(4)    => "The ones rod has only 1 unit bead to push up."
  5, -1, minus(1)  => "The ones rod has no unit beads to pull down."
  5, 5, plus(5)    => "The five bead on the ones rod is already down."
  12, -5, minus(5) => "The five bead on the ones rod is already up."
  3, 4, plus(1)    => "The unit beads on the ones rod go down here."
  6, -3, minus(1)  => "The unit beads on the ones rod go up here."
  1, 2, plus(5)    => "The five bead on the ones rod should stay where it is."
  1, 5, plus(1)    => "The unit beads on the ones rod should stay where they are."
  1, 3, plus(1)    => "Too few unit beads on the ones rod. Slide them all in one stroke."
  0, 1, plus(2)    => "Too many unit beads on the ones rod."
  3, 4, plus(1, 1) => "The tens rod doesn't change in this step."
  0, 20, plus(3)   => "Not the ones rod now: work from left to right."
}

test "a rod that's done is left alone" {
  expect correction(step_of(8, 3), showing(1), plus(1), :rod_is_done)
    == "The ones rod is already right. The rest is on another rod."
}

test hint {
  plus(5), 0     => "On the ones rod, bring down the five. Press 5."
  minus(7, 1), 0 => "On the tens rod, lift the five and pull down 2 unit beads. Press n, then u."
}

test "each rod is called by its own name" {
  rod = each(0..rod_count)
  (name, place) = (rod_names[rod], 10.pow(rod))
  expect instruction(step_of(0, 2 * place)) == "Add 2 on the {name} rod."
  expect instruction(step_of(9 * place, -7 * place)) == "Subtract 7 on the {name} rod."
  expect hint(plus(5, rod), rod) == "On the {name} rod, bring down the five. Press 5."
}

// A correction stays up while the pupil picks other rods, so it can't leave its rod unsaid.
test "every correction names the rod of the wrong move, and no other" {
  move = Move { rod: each(0..rod_count), direction: each(Direction.all), amount: 1 }
  current = step_of(0, each(1, 1_000_000))
  words = correction(current, current.before, move, each(Mistake.all)).lower_ascii()
  expect rod_names.filter(name => words.contains("the {name} rod")) == [rod_names[move.rod]]
}

// Returns the amounts that these words say to slide, with a five bead and unit beads apart.
fn amounts_named(text: Str) -> List<Int> {
  words = text.replace("−", "-").words().map(word => word.trim_chars(ascii_set("(),.:")))
  var amounts = List<Int>()
  for at, word in words {
    sign = match word {
      "bring" | "push" | "add" => 1
      "lift" | "pull" | "take" => -1
      else => continue
    }

    if word is "bring" | "lift" {
      amounts.push(sign * 5)
      continue
    }

    // An amount may be followed by its two halves, as in "add 3 (+5 −2)".
    numbers = words[at + if word == "add" { 1 } else { 2 }..].map(each => each.to_int())
    match numbers {
      [some(whole), some(first), some(second), ..] => {
        expect first + second == sign * whole
        amounts.extend([first, second])
      }
      [some(whole), ..] => amounts.extend(textbook.stroke(0, sign * whole).map(part => part.change))
      else => panic("there's no amount after {word}")
    }
  }

  amounts.sorted()
}

fn amounts_on(rod: Int, slides: [Slide]) -> List<Int> {
  slides.filter(slide => slide.rod == rod).map(slide => slide.change).sorted()
}

test "the words of a hint slide the beads that its move does" {
  move = Move { rod: 0, direction: each(Direction.all), amount: each(1..=9) }
  expect amounts_named(hint(move, 0)) == amounts_on(0, textbook.slides_in(move))
}

test "the reason that's given for a step is the textbook's" {
  // The rods to the left pass a carry or a borrow on for every distance, or stop it at once.
  (rod, on_the_left) = (each(0, 3), each(0, 1, 4, 5, 9, 10, 49, 50, 199, 500))
  for digit in 0..=9 {
    for change in -9..=9 {
      number = (on_the_left * 10 + digit) * 10.pow(rod)
      if change == 0 or number + change * 10.pow(rod) < 0 { continue }
      words = reason(step_of(number, change * 10.pow(rod)))
      slides = textbook.slides_for(number, rod, change)
      last = slides.map(slide => slide.rod).max() else panic("nothing slides")

      why = if digit + change > 9 {
        "passes 9, so use ten:"
      } else if digit + change < 0 {
        "is below 0, so use ten:"
      } else if slides.any(slide => slide.change * change < 0) {
        "is short of unit beads, so use five:"
      } else {
        "is a direct move:"
      }

      expect words.starts_with("{digit} {if change > 0 { "+" } else { "−" }} {change.abs()} {why} ")
      expect words.contains("clear each 9") == (last > rod + 1 and change > 0)
      expect words.contains("make each 0") == (last > rod + 1 and change < 0)

      // A carry or a borrow is told last, as the slides on the rod where it stops.
      (first_half, second_half) = if last == rod {
        (words[..], none)
      } else {
        words.cut_text(", and ")
      }

      expect amounts_named(first_half) == amounts_on(rod, slides)
      if last > rod {
        expect amounts_named(second_half else "") == amounts_on(last, slides)
        expect words.ends_with(" on the {rod_names[last]} rod.")
      }
    }
  }
}

// Returns every correction that's true of this move, given the slides that are due on its rod.
fn true_corrections(digit: Int, due: [Int], is_part_of_step: Bool, move: Move) -> List<Text> {
  (name, is_adding) = (rod_names[move.rod], move.direction is :add)
  (slid, units_due) = (move.amount % 5, due.first_where(change => change.abs() < 5) else 0)
  (wanted, free) = if is_adding { (units_due, 4 - digit % 5) } else { (-units_due, digit % 5) }
  left = ["no unit beads", "only 1 unit bead", "only 2 unit beads", "only 3 unit beads", ""][free]
  corrections: List<(Text, Bool)> = [
    ("The {name} rod doesn't change in this step.", not is_part_of_step),
    (
      "The {name} rod is already right. The rest is on another rod.",
      is_part_of_step and due.is_empty(),
    ),
    (
      "The five bead on the {name} rod is already down.",
      move.amount >= 5 and is_adding and digit >= 5,
    ),
    (
      "The five bead on the {name} rod is already up.",
      move.amount >= 5 and not is_adding and digit < 5,
    ),
    ("The {name} rod has {left} to push up.", is_adding and slid > free),
    ("The {name} rod has {left} to pull down.", not is_adding and slid > free),
    (
      "The five bead on the {name} rod should stay where it is.",
      move.amount >= 5 and not due.has(5) and not due.has(-5),
    ),
    ("The unit beads on the {name} rod should stay where they are.", slid > 0 and units_due == 0),
    ("The unit beads on the {name} rod go up here.", slid > 0 and not is_adding and units_due > 0),
    ("The unit beads on the {name} rod go down here.", slid > 0 and is_adding and units_due < 0),
    ("Too few unit beads on the {name} rod. Slide them all in one stroke.", 0 < slid < wanted),
    ("Too many unit beads on the {name} rod.", 0 < wanted < slid),
  ]
  corrections.filter(((_, is_true)) => is_true).map(((words, _)) => words)
}

test "what's said about a wrong move is true of the beads" {
  (rod, direction, amount) = (each(0, 5), each(Direction.all), each(1..=9))
  for digit in 0..=9 {
    for change in -9..=9 {
      if change == 0 { continue }
      number = (40 + digit) * 10.pow(rod)
      current = step_of(number, change * 10.pow(rod))
      slides = textbook.slides_for(number, rod, change)

      // The move is tried at the start of the step, and after each one of its slides.
      for made in 0..=slides.size {
        var beads = current.before, due = copy slides
        if made < slides.size {
          beads = beads.after(due.remove(made).move()) else panic("the slide is impossible")
        }

        for on in [rod, rod + 1] {
          move = Move { rod: on, direction, amount }
          found = judge.mistake(current, beads, move) else continue
          is_part_of_step = slides.any(slide => slide.rod == on)
          expect true_corrections(beads.digits[on], amounts_on(on, due), is_part_of_step, move)
            .has(correction(current, beads, move, found))
        }
      }
    }
  }
}

test "an introduction talks through the example that's on the screen" {
  lesson = Lesson.all[each(2..10)]
  [first, second] = Round.new(lesson).attempt.problem.terms else panic("it isn't one sum")
  sum = "{first} {if second > 0 { "+" } else { "−" }} {second.abs()}"
  (_, some(working)) = introduction(lesson).cut_text(" {sum}") else panic("it doesn't name {sum}")
  expect not working[0].is_digit()

  // The later introductions don't list their moves one by one.
  if lesson.number() <= 6 {
    expect amounts_named(working)
      == textbook.slides_for(first, 0, second).map(slide => slide.change).sorted()
  }
}

test "the first introductions name the keys" {
  expect introduction(:unit_beads).contains("1 to 4 to push that many up, and q w e r to pull")
  expect introduction(:five_bead).contains("Press 5 to bring it down, and t to lift it.")
}

test "the summary gives the score, and what comes next" {
  expect summary(played(:add_with_ten, hints: 2), Record.new())
    == "You solved 4 of 6 without help. Lesson passed! Next: Subtracting with ten."
  expect summary(played(:add_with_ten, hints: 3), Record.new())
    == "You solved 3 of 6 without help. It takes 4 to pass, so let's go through it once more."
  expect summary(played(:large_numbers, hints: 0), Record.new())
    == "You solved 6 of 6 without help. That was the last lesson. Well done! Stay on for more practice."
}
