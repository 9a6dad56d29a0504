// Queries on a tree. Each answers from the branches' summaries where it can, and reads a leaf only
// where it can't.

import ../disk { PageSize }
import ./node { Node }
import ./problem { Problem }
import ./stretch { Reading, Stretch }

// Visits the readings that overlap `window`, in order and untrimmed.
pub fn each_reading<E>(
  subtree: Node,
  window: Stretch,
  page_size: PageSize,
  visit: fn(Reading) fails E,
) fails E | Problem {
  if subtree.children is some(children) {
    for child in overlapping(children.value, window) {
      each_reading(child, window, page_size, visit)
    }
  } else {
    for reading in node.read_leaf(subtree, window, page_size) { visit(reading) }
  }
}

fn overlapping(children: [Node], window: Stretch) -> [Node] {
  rest = children[children.partition_point(child => child.extent().end <= window.start)..]
  rest[..rest.partition_point(child => child.extent().start < window.end)]
}
