import ./helpers { reading }

expect Stretch.checked(3, 4) == Stretch(3, 4)
expect Stretch.checked(3, 3) is none and Stretch.checked(4, 3) is none
expect "{Stretch(-2, 5)}" == "-2..5"

test "a stretch has its start and not its end" {
  expect Stretch(2, 5).has(2) and not Stretch(2, 5).has(5)
  expect Stretch(2, 5).overlaps(Stretch(4, 9)) and not Stretch(2, 5).overlaps(Stretch(5, 9))
  expect Stretch(2, 5).covers(Stretch(2, 5)) and not Stretch(2, 5).covers(Stretch(2, 6))
}

test "a reading is trimmed at either end" {
  expect reading(0, 10, 7).trimmed_to(Stretch(3, 20)) == reading(3, 10, 7)
  expect reading(0, 10, 7).trimmed_to(Stretch(-5, 4)) == reading(0, 4, 7)
}
