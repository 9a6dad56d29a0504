import ./helpers { entry }

fn summary_of(entries: [Entry]) -> Summary? { summarize(entries, Summary.of_entry) }

test "a summary has the extent, the first of the lowest entries, and a ceiling" {
  expect summary_of([entry(0, 5, 9), entry(5, 6, 4), entry(6, 8, 7), entry(8, 9, 4)])
    == Summary { extent: Stretch(0, 9), lowest: entry(5, 6, 4), has_gaps: false, ceiling: 9 }
}

test "a gap is remembered, wherever it is" {
  gappy = summary_of([entry(0, 5, 9), entry(6, 7, 4)]) else panic("they're in order")
  expect gappy.has_gaps
  expect gappy.followed_by(Summary.of_entry(entry(7, 8, 1))).has_gaps
  expect Summary.of_entry(entry(-1, 0, 1)).followed_by(gappy).has_gaps
}

test "entries that no page could hold have no summary" {
  expect summary_of([]) is none
  expect summary_of([entry(0, 5, 9), entry(4, 6, 4)]) is none
}
