// A caller's readings, checked and put in order. An erasure is a survey that has a run, and no
// readings to put there.

import ./line { is_joined, is_surveyed, reads }
import ./stretch { Reading, Stretch, Thickness, are_apart, is_ordered }

// Two readings of one survey both have this position, so neither is the later one.
pub data Overlap { position: Int }

pub Overlap is Shown {
  fn text(self) -> Text { "two readings of the survey overlap at {@position}" }
}

pub type Survey {
  // In order of position, with no overlaps.
  pub readonly readings: List<Reading>,
  // The longest stretches that it replaces without a hole, in order.
  pub readonly runs: List<Stretch>,
}
  claim are_apart(@runs)
  claim @readings.is_empty() or every position: Int {
    @runs.any(run => run.has(position)) == is_surveyed(@readings, position)
  }

pub spec fn Survey.replaces(self, position: Int) -> Bool { @runs.any(run => run.has(position)) }

// Whether the line has this thickness at this position, once the survey is laid over `earlier`.
pub spec fn Survey.leaves_reading(
  self,
  earlier: [Reading],
  position: Int,
  thickness: Thickness,
) -> Bool {
  reads(@readings, position, thickness)
    or (not @replaces(position) and reads(earlier, position, thickness))
}

// Whether `later` is the line that the survey makes of `earlier`.
pub spec fn Survey.makes(self, later: [Reading], earlier: [Reading]) -> Bool {
  is_ordered(later) and is_joined(later) and every position: Int {
    every thickness: Thickness {
      reads(later, position, thickness) == @leaves_reading(earlier, position, thickness)
    }
  }
}

pub fn Survey.new(take readings: List<Reading>) -> Survey fails Overlap {
  claim if fails Overlap(overlap) {
    (old readings).count(each => each.stretch.has(overlap.position)) >= 2
  }

  claim if succeeds { is_permutation(result.readings, old readings) }
  claim if succeeds {
    every i in 1..result.readings.size {
      result.readings[i - 1].stretch.end <= result.readings[i].stretch.start
    }
  }

  // The runs are what a survey erases, so a position beside it is never in one.
  claim if succeeds {
    every position: Int {
      result.runs.any(run => run.has(position))
        == (old readings).any(each => each.stretch.has(position))
    }
  }

  var ordered = readings
  if not ordered.is_sorted_by(reading => reading.stretch.start) {
    ordered.sort_by_int(reading => reading.stretch.start)
  }

  var runs = List<Stretch>()
  for at, reading in ordered {
    invariant is_permutation(ordered, old readings)
    invariant (at == 0) == runs.is_empty()
    invariant if at > 0 { runs[runs.size - 1].end == ordered[at - 1].stretch.end }
    invariant every i in 1..at { ordered[i - 1].stretch.end <= ordered[i].stretch.start }
    invariant every position: Int {
      runs.any(run => run.has(position)) == ordered[..at].any(each => each.stretch.has(position))
    }

    next = reading.stretch
    if runs.last() is some(run) and next.start <= run.end {
      if next.start < run.end { fail Overlap { position: next.start } }
      runs[runs.size - 1] = Stretch(run.start, next.end)
    } else {
      runs.push(next)
    }
  }

  Survey { readings: ordered, runs }
}

pub fn Survey.erasing(stretch: Stretch) -> Survey { Survey { readings: [], runs: [stretch] } }

// Returns a survey of the same positions, with one thickness for them all. An erasure stays one.
pub fn Survey.filled_with(self, thickness: Thickness) -> Survey {
  claim every position: Int {
    every other: Thickness {
      reads(result.readings, position, other)
        == (is_surveyed(@readings, position) and other == thickness)
    }
  }

  if @readings.is_empty() { return self }
  Survey { readings: @runs.map(run => Reading { stretch: run, thickness }), runs: @runs }
}
