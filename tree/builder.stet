// Builds a balanced tree from left to right, out of readings and whole subtrees of the old tree.
//
// Each level has a row of items that are waiting for a page. A page is written once, when its
// contents are settled. It's at least half full unless it's on the tree's right edge, so a
// subtree from that edge has to be the last thing that's added.

import ../disk { PageSize }
import ./node { Node }
import ./page { Height }
import ./problem { Problem }
import ./space { Space }
import ./stretch { Reading, Stretch }

pub type Builder {
  page_size: PageSize,
  leaf_capacity: Size,
  branch_capacity: Size,
  buffer: List<u8>,
  readings: List<Reading> = [],
  // The nodes of each height. A higher row lies further left, and the highest is never empty.
  rows: List<List<Node>> = [],
}

pub fn Builder.new(page_size: PageSize) -> Builder {
  Builder {
    page_size,
    leaf_capacity: page.leaf_capacity(page_size),
    branch_capacity: page.branch_capacity(page_size),
    buffer: List.filled(page_size, u8(0)),
  }
}

// Adds a reading, or extends the one before if they touch and are equally thick.
pub fn Builder.add_reading(edit self, reading: Reading, edit space: Space) fails Problem {
  if edit @readings.last() is some(last)
      and last.stretch.end == reading.stretch.start
      and last.thickness == reading.thickness {
    last.stretch = Stretch(last.stretch.start, reading.stretch.end)
    return
  }

  @readings.push(reading)
  if can_spare_page(@readings.size, @leaf_capacity) { @write_leaf(@leaf_capacity, edit space) }
}

// Adds a subtree as it is, unless too few items come before it to fill half a page. Those are
// joined with the pages on its left edge. Nothing beside a subtree may be part of the same stretch.
pub fn Builder.add_subtree(edit self, subtree: Node, edit space: Space) fails Problem {
  if @close_rows_below(subtree.height, edit space) { return @add_node(subtree, edit space) }

  space.retire(subtree.link.page)
  if subtree.children is some(children) {
    for child in children.value { @add_subtree(child, edit space) }
  } else {
    for reading in node.read_whole_leaf(subtree, @page_size) { @add_reading(reading, edit space) }
  }
}

// Writes what's still waiting, and returns the root. Here the pages are filled from the left, so
// that a map which grows at its end is tightly packed.
pub fn Builder.finish(edit self, edit space: Space) -> Node? fails Problem {
  while @readings.size > 0 { @write_leaf(min(@readings.size, @leaf_capacity), edit space) }

  var height = 0
  while height < @rows.size {
    if height == @rows.size - 1 and @rows[height].size == 1 { return @rows[height].pop() }
    while @rows[height].size > 0 {
      @write_branch(height, min(@rows[height].size, @branch_capacity), edit space)
    }

    height += 1
  }

  none
}

// Writes out the rows under `height`, from the bottom. Returns false at one that's too short.
fn Builder.close_rows_below(edit self, height: Height, edit space: Space) -> Bool fails Problem {
  while @readings.size > 0 {
    @write_leaf(next_page_count(@readings.size, @leaf_capacity) else return false, edit space)
  }

  for below in 0..height {
    while @rows.get(below) is some(row) and row.size > 0 {
      count = next_page_count(row.size, @branch_capacity) else return false
      @write_branch(below, count, edit space)
    }
  }

  true
}

fn Builder.add_node(edit self, take added: Node, edit space: Space) fails Problem {
  height = added.height
  @rows.grow_to(height + 1, [])
  @rows[height].push(added)
  if can_spare_page(@rows[height].size, @branch_capacity) {
    // allow(may-not-terminate): each call is one row higher, and a new row has just one node.
    @write_branch(height, @branch_capacity, edit space)
  }
}

fn Builder.write_leaf(edit self, count: Size, edit space: Space) fails Problem {
  leaf = node.write_leaf(@readings[..count], space.allocate(), edit @buffer)
  @readings.remove_range(0, count)
  @add_node(leaf, edit space)
}

fn Builder.write_branch(edit self, row: Size, count: Size, edit space: Space) fails Problem {
  rest = @rows[row].split_off(count)
  children = replace(edit @rows[row], rest)
  @add_node(node.write_branch(children, space.allocate(), edit @buffer), edit space)
}

// Whether a row would still have half a page of items after a full page was taken from it.
fn can_spare_page(row_size: Size, capacity: Size) -> Bool { row_size >= capacity + capacity / 2 }

// How many items go in the next page when a row is closed, or none if it's too short for one. A
// row never has enough for three.
fn next_page_count(row_size: Size, capacity: Size) -> Size? {
  if row_size < capacity / 2 {
    none
  } else if row_size <= capacity {
    row_size
  } else {
    row_size / 2
  }
}
