// Stretches of pipe and their readings. Units are the caller's choice.

pub type Thickness = u32

// The positions from `start` up to `end`, which is left out.
pub data Stretch { start: Int, end: Int } where start < end

pub data Reading { stretch: Stretch, thickness: Thickness }

pub const everywhere = Stretch { start: Int.min_value(), end: Int.max_value() }

pub fn Stretch.new(start: Int, end: Int) -> Stretch {
  require start < end

  Stretch { start, end }
}

// Returns none if the stretch would be empty or backward. Use this for numbers from outside.
pub fn Stretch.checked(start: Int, end: Int) -> Stretch? {
  if start < end { Stretch { start, end } } else { none }
}

pub fn Stretch.has(self, position: Int) -> Bool { @start <= position < @end }

pub fn Stretch.covers(self, other: Stretch) -> Bool { @start <= other.start and other.end <= @end }

pub fn Stretch.overlaps(self, other: Stretch) -> Bool {
  claim result == any position: Int { @has(position) and other.has(position) }

  @start < other.end and other.start < @end
}

pub Stretch is Shown {
  fn text(self) -> Text { "{@start}..{@end}" }
}

// Each stretch ends before any later one starts, and doesn't touch it.
pub spec fn are_apart(stretches: [Stretch]) -> Bool {
  every j in 0..stretches.size {
    every i in 0..j { stretches[i].end < stretches[j].start }
  }
}

// Returns the part of this reading that lies in `window`.
pub fn Reading.trimmed_to(self, window: Stretch) -> Reading {
  require @stretch.overlaps(window)
  claim result.thickness == @thickness
  claim every position: Int {
    result.stretch.has(position) == (@stretch.has(position) and window.has(position))
  }

  Reading {
    stretch: Stretch(max(@stretch.start, window.start), min(@stretch.end, window.end)),
    thickness: @thickness,
  }
}
