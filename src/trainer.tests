import ./pupil { Pupil }

test "the introduction stays up for the example, and then goes" {
  var pupil = Pupil()
  expect pupil.types("1").contains("A bead counts")
  _ = pupil.solves()
  expect not pupil.types("\r").contains("A bead counts")
}

test "a correction is still true once the pupil has picked the next rod for the carry" {
  var pupil = Pupil()
  pupil.picks(5)
  expect pupil.sees(after: "83n").words().contains("The ones rod has only 1 unit bead to push up.")
}

test "nothing that was said of one problem stays up for the next" {
  var pupil = Pupil()
  _ = pupil.solves()
  expect pupil.sees(after: "\r").words().ends_with("on the ones rod.")
}
