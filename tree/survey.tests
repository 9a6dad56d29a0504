import ./helpers { reading }

test "readings are put in order, and those that touch make one run" {
  survey = Survey([reading(30, 40, 1), reading(10, 20, 2), reading(0, 10, 3)])
  expect survey.readings == [reading(0, 10, 3), reading(10, 20, 2), reading(30, 40, 1)]
  expect survey.runs == [Stretch(0, 20), Stretch(30, 40)]
}

test "readings that overlap are refused" {
  expect Survey([reading(9, 12, 1), reading(0, 10, 2)]) fails Overlap { position: 9 }
  expect Survey([reading(0, 10, 2), reading(0, 10, 2)]) fails Overlap { position: 0 }
}
