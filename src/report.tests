import ./pupil { Pupil, down, end, escape, home }

test "the report shows all 80 skills at 80 by 24, in plain characters" {
  var pupil = Pupil()
  expect pupil.types(escape + each("r", "R")).contains("✓ 0 sound    ✗ 0 weak    · 80 unmet")

  pupil = Pupil()
  pupil.picks(11)
  lines = pupil.types("n4m7n5wh" + escape + "r").lines()
  expect lines[1] == "    ✓ 3 sound    ✗ 1 weak    · 76 unmet"
  expect lines[3..23] == [
    " Lesson 1: Unit beads",
    "    +1·    +2·    +3·    +4✓    −1·    −2·    −3·    −4·",
    " Lesson 2: The five bead",
    "    +5·    +6·    +7✓    +8·    +9·    −5·    −6·    −7·    −8·    −9·",
    " Lesson 3: Adding with five",
    "    +1·    +2·    +3✓    +4·",
    " Lesson 4: Subtracting with five",
    "    −1·    −2·    −3·    −4·",
    " Lesson 5: Adding with ten",
    "    +1·    +2·    +3·    +4·    +5·    +6·    +7·    +8✗    +9·",
    " Lesson 6: Subtracting with ten",
    "    −1·    −2·    −3·    −4·    −5·    −6·    −7·    −8·    −9·",
    " Lesson 7: Adding with ten and five",
    "    +1·    +2·    +3·    +4·    +5·    +6·    +7·    +8·    +9·",
    " Lesson 8: Subtracting with ten and five",
    "    −1·    −2·    −3·    −4·    −5·    −6·    −7·    −8·    −9·",
    " Lesson 9: Carrying into a nine",
    "    +1·    +2·    +3·    +4·    +5·    +6·    +7·    +8·    +9·",
    " Lesson 10: Borrowing from a zero",
    "    −1·    −2·    −3·    −4·    −5·    −6·    −7·    −8·    −9·",
  ]
}

test "in a short window the report scrolls, and its totals stay in sight" {
  var pupil = Pupil((80, 15))
  top = pupil.types(escape + "r")
  expect top.contains("Lesson 1:") and not top.contains("Lesson 10:")
  (lower, bottom) = (pupil.types(down), pupil.types(end))
  expect not lower.contains("Lesson 1:") and bottom.contains("Lesson 10:")
  expect pupil.types(home) == top
  for shown in [top, lower, bottom] { expect shown.contains("80 unmet") }
}

test "Esc returns from the report to the list, and the work in hand is untouched" {
  var pupil = Pupil()
  pupil.picks(3)
  working = pupil.types("35n")
  listed = pupil.types(escape + down)
  expect listed.contains("r report") and listed.contains("enter begin  escape back  q quit")
  shown = pupil.types("r")
  expect pupil.types("mq1hd\r") == shown and not pupil.session.has_quit()
  expect pupil.types(escape) == listed and pupil.types(escape) == working
}
