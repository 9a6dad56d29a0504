// What one pass lays over a tree. A patch clears its runs, and then puts its entries in them.

import ./entry { Entry, Value, is_ordered }
import ./line { is_covered, is_joined, reads }
import ./stretch { Reading, Stretch, are_apart }
import ./survey { Survey, is_surveyed, measures }

// What goes in the runs. A patch only borrows a survey, which may have millions of readings.
type Fill = measured([Reading]) | uniform(Value) | erased

pub type Patch { pub readonly runs: [Stretch], fill: Fill }
  claim are_apart(@runs)
  claim every position: Int {
    if is_covered(@entries(), position) { @replaces(position) }
  }

// Gives a survey's positions their thicknesses.
pub fn Patch.measured(survey: Survey) -> Patch {
  claim result.runs == survey.runs
  claim every position: Int {
    every value: Value {
      reads(result.entries(), position, value) == measures(survey.readings, position, value)
    }
  }

  Patch { runs: survey.runs, fill: :measured(survey.readings) }
}

// Gives all of a survey's positions one value.
pub fn Patch.uniform(survey: Survey, value: Value) -> Patch {
  claim result.runs == survey.runs
  claim every position: Int {
    every other: Value {
      reads(result.entries(), position, other)
        == (is_surveyed(survey.readings, position) and other == value)
    }
  }

  Patch { runs: survey.runs, fill: :uniform(value) }
}

// Leaves these stretches with nothing in them.
pub fn Patch.erasing(stretches: [Stretch]) -> Patch {
  proved require are_apart(stretches)
  claim result.runs == stretches and result.entries().is_empty()

  Patch { runs: stretches, fill: :erased }
}

// Returns one of the entries that it puts in, in order, or none past the last.
pub inline fn Patch.get(self, index: Size) -> Entry? {
  claim result == @entries().get(index)

  match @fill {
    :measured(readings) => Entry.of_reading(try readings.get(index))
    :uniform(value) => Entry { stretch: try @runs.get(index), value }
    :erased => none
  }
}

// All the entries that it puts in.
pub spec fn Patch.entries(self) -> [Entry] {
  match @fill {
    :measured(readings) => readings.map(Entry.of_reading)
    :uniform(value) => @runs.map(run => Entry { stretch: run, value })
    :erased => []
  }
}

pub spec fn Patch.replaces(self, position: Int) -> Bool { @runs.any(run => run.has(position)) }

// Whether the line has this value at this position, once the patch is laid over `earlier`.
pub spec fn Patch.leaves_entry(self, earlier: [Entry], position: Int, value: Value) -> Bool {
  reads(@entries(), position, value)
    or (not @replaces(position) and reads(earlier, position, value))
}

// Whether `later` is the line that the patch makes of `earlier`.
pub spec fn Patch.makes(self, later: [Entry], earlier: [Entry]) -> Bool {
  is_ordered(later) and is_joined(later) and every position: Int {
    every value: Value {
      reads(later, position, value) == @leaves_entry(earlier, position, value)
    }
  }
}
