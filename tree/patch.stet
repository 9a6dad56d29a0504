// What one pass lays over a tree. A patch clears its runs, and then puts its readings in them.

import ./line { is_joined, is_surveyed, reads }
import ./stretch { Reading, Stretch, Thickness, are_apart, is_ordered }
import ./survey { Survey }

// What goes in the runs. A patch only borrows a survey, which may have millions of readings.
type Fill = measured([Reading]) | uniform(Thickness) | erased

pub type Patch { pub readonly runs: [Stretch], fill: Fill }
  claim are_apart(@runs)
  claim every position: Int {
    if is_surveyed(@readings(), position) { @replaces(position) }
  }

// Gives a survey's positions their thicknesses.
pub fn Patch.measured(survey: Survey) -> Patch {
  claim result.runs == survey.runs and result.readings() == survey.readings

  Patch { runs: survey.runs, fill: :measured(survey.readings) }
}

// Gives all of a survey's positions one thickness.
pub fn Patch.uniform(survey: Survey, thickness: Thickness) -> Patch {
  claim result.runs == survey.runs
  claim every position: Int {
    every other: Thickness {
      reads(result.readings(), position, other)
        == (is_surveyed(survey.readings, position) and other == thickness)
    }
  }

  Patch { runs: survey.runs, fill: :uniform(thickness) }
}

// Leaves these stretches with nothing in them.
pub fn Patch.erasing(stretches: [Stretch]) -> Patch {
  proved require are_apart(stretches)
  claim result.runs == stretches and result.readings().is_empty()

  Patch { runs: stretches, fill: :erased }
}

// Returns one of the readings that it puts in, in order, or none past the last.
pub fn Patch.get(self, index: Size) -> Reading? {
  claim result == @readings().get(index)

  match @fill {
    :measured(readings) => try readings.get(index)
    :uniform(thickness) => Reading { stretch: try @runs.get(index), thickness }
    :erased => none
  }
}

// All the readings that it puts in.
pub spec fn Patch.readings(self) -> [Reading] {
  match @fill {
    :measured(readings) => readings
    :uniform(thickness) => @runs.map(run => Reading { stretch: run, thickness })
    :erased => []
  }
}

pub spec fn Patch.replaces(self, position: Int) -> Bool { @runs.any(run => run.has(position)) }

// Whether the line has this thickness at this position, once the patch is laid over `earlier`.
pub spec fn Patch.leaves_reading(
  self,
  earlier: [Reading],
  position: Int,
  thickness: Thickness,
) -> Bool {
  reads(@readings(), position, thickness)
    or (not @replaces(position) and reads(earlier, position, thickness))
}

// Whether `later` is the line that the patch makes of `earlier`.
pub spec fn Patch.makes(self, later: [Reading], earlier: [Reading]) -> Bool {
  is_ordered(later) and is_joined(later) and every position: Int {
    every thickness: Thickness {
      reads(later, position, thickness) == @leaves_reading(earlier, position, thickness)
    }
  }
}
