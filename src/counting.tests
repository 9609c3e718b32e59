// How a pupil's digits count toward their skills.
import ./pupil { Pupil, escape }

test "a wrong move leaves a skill weak until its third clean, even in another sitting" {
  var pupil = Pupil()
  pupil.picks(3, then: "31q5q")
  expect pupil.skills(:sound) == [(1, 3)] and pupil.skills(:weak) == [(3, 4)]
  expect pupil.skills(:unmet).size == 78
  for _ in 0..2 { pupil.picks(3, then: "35q") }
  expect pupil.skills(:weak) == [(3, 4)]

  var later = Pupil(record: pupil.app.record)
  expect later.sees(after: "35q").numbers() == [3, 4]
  expect later.skills(:sound) == [(1, 3), (3, 4)] and later.skills(:weak).is_empty()
}

test "two wrong moves and two hints in one digit take just three cleans to mend" {
  var pupil = Pupil()
  for typed in ["34h4h5q", "35q", "35q"] {
    pupil.picks(3, then: typed)
    expect pupil.types(escape + "r").contains("✓ 1 sound    ✗ 1 weak")
    _ = pupil.types(escape + escape)
  }

  pupil.picks(3, then: "35q")
  expect pupil.types(escape + "r").contains("✓ 2 sound    ✗ 0 weak")
}

test "in a review, each digit counts for the lesson that its beads call for" {
  var pupil = Pupil()
  pupil.picks(11)
  expect pupil.sees(after: "n4m7n5wh").beads() == 77
  expect pupil.skills(:sound) == [(1, 4), (2, 7), (3, 3)] and pupil.skills(:weak) == [(5, 8)]
  expect pupil.skills(:unmet).size == 76
}

test "a miss spoils only its own digit, and half a digit doesn't count" {
  var pupil = Pupil()
  pupil.picks(3, then: each("h35", "q35", "n11m35"))
  expect pupil.skills(:weak) == [(1, 3)] and pupil.skills(:sound).is_empty()

  // Once the problem is solved, neither a hint nor a move counts.
  _ = pupil.types("qh1")
  expect pupil.skills(:weak) == [(1, 3)] and pupil.skills(:sound) == [(3, 4)]
}
