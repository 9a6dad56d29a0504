// A caller's readings, checked and put in order.

import ./stretch { Reading, Stretch }

// Two readings of one survey both have this position, so neither is the later one.
pub data Overlap { position: Int }

pub Overlap is Shown {
  fn text(self) -> Text { "two readings of the survey overlap at {@position}" }
}

pub type Survey {
  // In order of position, with no overlaps.
  pub readonly readings: List<Reading>,
  // The longest stretches that the readings cover without a hole, in order.
  pub readonly runs: List<Stretch>,
}

pub fn Survey.new(readings: [Reading]) -> Survey fails Overlap {
  var ordered = copy readings
  if not ordered.is_sorted_by(reading => reading.stretch.start) {
    ordered.sort_by_int(reading => reading.stretch.start)
  }

  var runs = List<Stretch>()
  for reading in ordered {
    next = reading.stretch
    if runs.last() is some(run) and next.start <= run.end {
      if next.start < run.end { fail Overlap { position: next.start } }
      runs[runs.size - 1] = Stretch(run.start, next.end)
    } else {
      runs.push(next)
    }
  }

  Survey { readings: ordered, runs }
}
