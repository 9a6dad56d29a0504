// How a change to some rows affects the entries in all of them.

part of builder

proof fn same_from(rows: [List<Node>], others: [List<Node>], height: Int) {
  require height >= 0
  require every h in height..max(rows.size, others.size) { row_at(rows, h) == row_at(others, h) }
  decreases max(rows.size, others.size) - height
  claim every leaves: Leaves {
    line_from(rows, height, leaves) == line_from(others, height, leaves)
  }

  if height < max(rows.size, others.size) { same_from(rows, others, height + 1) }
}

proof fn same_below(rows: [List<Node>], others: [List<Node>], height: Int) {
  require height >= 0, every h in 0..height { row_at(rows, h) == row_at(others, h) }
  claim every leaves: Leaves {
    if line_from(rows, height, leaves) == line_from(others, height, leaves) {
      line_from(rows, 0, leaves) == line_from(others, 0, leaves)
    }
  }

  if height > 0 { same_below(rows, others, height - 1) }
}

proof fn empty_below(rows: [List<Node>], height: Int) {
  require height >= 0, every h in 0..height { row_at(rows, h).is_empty() }
  claim every leaves: Leaves {
    line_from(rows, 0, leaves) == line_from(rows, height, leaves)
  }

  if height > 0 { empty_below(rows, height - 1) }
}

proof fn line_splits(trees: [Node], at: Int) {
  require 0 <= at < trees.size
  claim every leaves: Leaves {
    line_of_all(trees[..at + 1], leaves)
        == line_of_all(trees[..at], leaves) + line_of(trees[at], leaves)
      and line_of_all(trees, leaves)
        == line_of_all(trees[..at + 1], leaves) + line_of_all(trees[at + 1..], leaves)
  }
}
