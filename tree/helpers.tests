import ./node { Node }
import ./stretch { Reading, Stretch, Thickness }

pub fn reading(start: Int, end: Int, thickness: Thickness) -> Reading {
  Reading { stretch: Stretch(start, end), thickness }
}

// Writes two leaves to pages 2 and 3, and their branch to page 5, on a disk with 256-byte pages.
pub fn small_tree() -> Node {
  var buffer = List.filled(256, u8(0))
  left = node.write_leaf([reading(0, 10, 5), reading(10, 20, 3)], 2, edit buffer)
  right = node.write_leaf([reading(25, 30, 3)], 3, edit buffer)
  node.write_branch([left, right], 5, edit buffer)
}
