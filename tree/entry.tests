import ./helpers { entry, reading }

test "a reading is kept as an entry, and comes back the same" (drawn: Reading) {
  expect Entry.of_reading(drawn).as_reading() == drawn
}

expect Entry.of_reading(reading(0, 10, 7)) == entry(0, 10, 7)

test "an entry is trimmed at either end" {
  expect entry(0, 10, 7).trimmed_to(Stretch(3, 20)) == entry(3, 10, 7)
  expect entry(0, 10, 7).trimmed_to(Stretch(-5, 4)) == entry(0, 4, 7)
}
