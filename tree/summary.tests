import ./helpers { reading }

fn summary_of(readings: [Reading]) -> Summary? { summarize(readings, Summary.of_reading) }

test "a summary has the extent, the first of the thinnest readings, and a ceiling" {
  expect summary_of([reading(0, 5, 9), reading(5, 6, 4), reading(6, 8, 7), reading(8, 9, 4)])
    == Summary { extent: Stretch(0, 9), thinnest: reading(5, 6, 4), has_gaps: false, ceiling: 9 }
}

test "a gap is remembered, wherever it is" {
  gappy = summary_of([reading(0, 5, 9), reading(6, 7, 4)]) else panic("they're in order")
  expect gappy.has_gaps
  expect gappy.followed_by(Summary.of_reading(reading(7, 8, 1))).has_gaps
  expect Summary.of_reading(reading(-1, 0, 1)).followed_by(gappy).has_gaps
}

test "readings that no page could hold have no summary" {
  expect summary_of([]) is none
  expect summary_of([reading(0, 5, 9), reading(4, 6, 4)]) is none
}
