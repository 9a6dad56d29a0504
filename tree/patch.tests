import ./helpers { entry, reading }

test "a survey's patch has an entry for each of its readings, or for each of its runs" {
  survey = Survey([reading(0, 10, 3), reading(10, 20, 2), reading(30, 40, 1)])
  (measured, uniform) = (Patch.measured(survey), Patch.uniform(survey, 7))
  expect measured.runs == survey.runs and uniform.runs == survey.runs
  expect measured.get(1) == entry(10, 20, 2) and measured.get(3) is none
  expect uniform.get(0) == entry(0, 20, 7) and uniform.get(1) == entry(30, 40, 7)
  expect uniform.get(2) is none
}

test "an erasure's patch has its stretch, and nothing to put there" {
  stretches = [Stretch(3, 9)]
  erasure = Patch.erasing(stretches)
  expect erasure.runs == [Stretch(3, 9)] and erasure.get(0) is none
}
