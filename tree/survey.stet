// A caller's readings, checked and put in order, and what they do to the line of thicknesses.

import ./entry { Entry, is_ordered }
import ./line { is_joined, reads }
import ./stretch { Reading, Stretch, Thickness, are_apart }

// Two readings of one survey both have this position, so neither is the later one.
pub data Overlap { position: Int }

pub Overlap is Shown {
  fn text(self) -> Text { "two readings of the survey overlap at {@position}" }
}

pub type Survey {
  // In order of position, with no overlaps.
  pub readonly readings: List<Reading>,
  // The longest stretches that it covers without a hole, in order.
  pub readonly runs: List<Stretch>,
}
  claim are_apart(@runs)
  claim every position: Int {
    @runs.any(run => run.has(position)) == is_surveyed(@readings, position)
  }

pub spec fn is_surveyed(survey: [Reading], position: Int) -> Bool {
  any reading in survey { reading.stretch.has(position) }
}

// Whether the survey has this thickness at this position.
pub spec fn measures(survey: [Reading], position: Int, thickness: Thickness) -> Bool {
  any reading in survey {
    reading.stretch.has(position) and reading.thickness == thickness
  }
}

// A survey gives its own positions their thickness, and leaves every other as it was.
spec fn reads_after(
  survey: [Reading],
  earlier: [Entry],
  position: Int,
  thickness: Thickness,
) -> Bool {
  if is_surveyed(survey, position) {
    measures(survey, position, thickness)
  } else {
    reads(earlier, position, thickness)
  }
}

// Whether `later` is the line of thicknesses that a survey makes of `earlier`. Only one line is.
pub spec fn is_overwrite(later: [Entry], survey: [Reading], earlier: [Entry]) -> Bool {
  is_ordered(later) and is_joined(later) and every position: Int {
    every thickness: Thickness {
      reads(later, position, thickness) == reads_after(survey, earlier, position, thickness)
    }
  }
}

pub fn Survey.new(take readings: List<Reading>) -> Survey fails Overlap {
  claim if fails Overlap(overlap) {
    (old readings).count(each => each.stretch.has(overlap.position)) >= 2
  }

  claim if succeeds { is_permutation(result.readings, old readings) }
  claim if succeeds {
    every i in 1..result.readings.size {
      result.readings[i - 1].stretch.end <= result.readings[i].stretch.start
    }
  }

  // The runs are what a survey replaces, so a position beside it is never in one.
  claim if succeeds {
    every position: Int {
      result.runs.any(run => run.has(position))
        == (old readings).any(each => each.stretch.has(position))
    }
  }

  var ordered = readings
  if not ordered.is_sorted_by(reading => reading.stretch.start) {
    ordered.sort_by_int(reading => reading.stretch.start)
  }

  var runs = List<Stretch>()
  for at, reading in ordered {
    invariant is_permutation(ordered, old readings)
    invariant (at == 0) == runs.is_empty()
    invariant if at > 0 { runs[runs.size - 1].end == ordered[at - 1].stretch.end }
    invariant every i in 1..at { ordered[i - 1].stretch.end <= ordered[i].stretch.start }
    invariant every position: Int {
      runs.any(run => run.has(position)) == ordered[..at].any(each => each.stretch.has(position))
    }

    next = reading.stretch
    if runs.last() is some(run) and next.start <= run.end {
      if next.start < run.end { fail Overlap { position: next.start } }
      runs[runs.size - 1] = Stretch(run.start, next.end)
    } else {
      runs.push(next)
    }
  }

  Survey { readings: ordered, runs }
}
