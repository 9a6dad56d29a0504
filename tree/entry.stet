// What a leaf holds, in either of a map's trees.

import ./stretch { Reading, Stretch }

// A thickness in the tree of thicknesses, and a day's stamp in the tree of days. The code that
// they share only compares values.
pub type Value = u32

// Every entry has this value or more.
pub const min_value: Value = 0

// Each position of the stretch has this value.
pub data Entry { stretch: Stretch, value: Value }

pub fn Entry.of_reading(reading: Reading) -> Entry {
  Entry { stretch: reading.stretch, value: reading.thickness }
}

// The entries of the tree of thicknesses leave the package as readings.
pub fn Entry.as_reading(self) -> Reading { Reading { stretch: @stretch, thickness: @value } }

// Returns the part of this entry that lies in `window`.
pub fn Entry.trimmed_to(self, window: Stretch) -> Entry {
  require @stretch.overlaps(window)
  claim result.value == @value
  claim every position: Int {
    result.stretch.has(position) == (@stretch.has(position) and window.has(position))
  }

  Entry {
    stretch: Stretch(max(@stretch.start, window.start), min(@stretch.end, window.end)),
    value: @value,
  }
}

// Each entry ends before any later one starts.
pub spec fn is_ordered(entries: [Entry]) -> Bool {
  every j in 0..entries.size {
    every i in 0..j { entries[i].stretch.end <= entries[j].stretch.start }
  }
}
