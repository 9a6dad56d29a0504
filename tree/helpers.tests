import ./stretch { Reading, Stretch, Thickness }

pub fn reading(start: Int, end: Int, thickness: Thickness) -> Reading {
  Reading { stretch: Stretch(start, end), thickness }
}
