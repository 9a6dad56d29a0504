// Where a model's cells lie on the line, so that a small model can stand for huge positions.

import ../tree/model { Step }
import ../wallmap { Late, Reading, Stretch, Surveyed, everywhere }

// A plain cell is one position. Spread cells share out evenly every position that there is.
pub type Scale = plain | spread

// How many cells a spread model has.
pub const spread_length = 1285

fn Scale.position(self, cell: Int) -> Int {
  if self is :plain { return cell }
  Int(everywhere.start + i128(u64.max_value()) / spread_length * cell)
}

pub fn Scale.stretch(self, cells: Stretch) -> Stretch {
  Stretch(@position(cells.start), @position(cells.end))
}

// The model's thicknesses are under 24, so spread ones lie on both sides of a u32's top bit.
pub fn Scale.reading(self, small: Reading) -> Reading {
  if self is :plain { return small }
  Reading { stretch: @stretch(small.stretch), thickness: small.thickness * (u32.max_value() / 23) }
}

pub fn Scale.surveyed(self, small: Surveyed) -> Surveyed {
  Surveyed { ..small, stretch: @stretch(small.stretch) }
}

pub fn Scale.late(self, small: Late) -> Late {
  Late { ..small, position: @position(small.position) }
}

pub fn Scale.step(self, small: Step) -> Step {
  match small {
    :survey(readings, day) => :survey(readings.map(reading => @reading(reading)), day)
    :erasure(cells) => :erasure(@stretch(cells))
  }
}

expect Scale.spread.stretch(Stretch(0, spread_length)) == everywhere
