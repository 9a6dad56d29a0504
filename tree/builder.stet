// Builds a balanced tree from left to right, out of readings and whole subtrees of the old tree.
//
// Each level has a row of items that are waiting for a page. A page is written once, when its
// contents are settled. It's at least half full unless it's on the tree's right edge, so a
// subtree from that edge has to be the last thing that's added.

import ../disk { PageDisk, PageNumber, PageSize }
import ./node { Node, times_used, times_used_by }
import ./page { Height }
import ./problem { Problem }
import ./space { Space }
import ./stretch { Reading, Stretch }

pub type Builder {
  page_size: PageSize,
  leaf_capacity: Size,
  branch_capacity: Size,
  buffer: List<u8>,
  readings: List<Reading> = [],
  // The nodes of each height. A higher row lies further left, and the highest is never empty.
  rows: List<List<Node>> = [],
}
  claim every height, row in @rows {
    every waiting in row { waiting.height == height }
  }

// How many times a page is in the new tree so far, or is spare, or has been given up.
pub spec fn Builder.accounts_for(self, at: PageNumber, space: Space) -> Int {
  @rows.sum(row => times_used(row, at)) + space.times_spare(at) + space.times_given_up(at)
}

// Whether no page has been lost or doubled since `earlier`, and those of `added` have been gained.
pub spec fn Builder.keeps_pages(
  self,
  space: Space,
  earlier: Builder,
  earlier_space: Space,
  added: [Node],
) -> Bool {
  every at: PageNumber {
    @accounts_for(at, space) == earlier.accounts_for(at, earlier_space) + times_used(added, at)
  }
}

spec fn Builder.row(self, height: Int) -> [Node] { @rows.get(height) else [] }

// Whether the rows under `height` are as they were.
spec fn Builder.keeps_below(self, height: Int, earlier: Builder) -> Bool {
  every below in 0..height { @row(below) == earlier.row(below) }
}

pub fn Builder.new(page_size: PageSize) -> Builder {
  claim result.readings.is_empty() and result.rows.is_empty()

  Builder {
    page_size,
    leaf_capacity: page.leaf_capacity(page_size),
    branch_capacity: page.branch_capacity(page_size),
    buffer: List.filled(page_size, u8(0)),
  }
}

// Adds a reading, or extends the one before if they touch and are equally thick.
pub fn Builder.add_reading(edit self, reading: Reading, edit space: Space) fails Problem {
  claim space.follows(old space)
  claim if succeeds { @keeps_pages(space, old self, old space, []) }

  if edit @readings.last() is some(last)
      and last.stretch.end == reading.stretch.start
      and last.thickness == reading.thickness {
    last.stretch = Stretch(last.stretch.start, reading.stretch.end)
    return
  }

  @readings.push(reading)
  if can_spare_page(@readings.size, @leaf_capacity) { @write_leaf(@leaf_capacity, edit space) }
}

// Adds a subtree as it is, unless too few items come before it to fill half a page. Those are
// joined with the pages on its left edge. Nothing beside a subtree may be part of the same stretch.
pub fn Builder.add_subtree(edit self, subtree: Node, edit space: Space) fails Problem {
  claim space.follows(old space)
  claim before PageDisk.write(at, _) { (old space).times_spare(at) > 0 }
  claim if succeeds { @keeps_pages(space, old self, old space, [subtree]) }

  if @close_rows_below(subtree.height, edit space) { return @add_node(subtree, edit space) }

  space.retire(subtree.link.page)
  spec (opened, opened_space) = (self, space)
  if subtree.children is some(children) {
    for done, child in children.value {
      invariant space.follows(old space)
      invariant @keeps_pages(space, opened, opened_space, children.value[..done])

      @add_subtree(child, edit space)
    }
  } else {
    for reading in node.read_whole_leaf(subtree, @page_size) {
      invariant space.follows(old space)
      invariant @keeps_pages(space, opened, opened_space, [])

      @add_reading(reading, edit space)
    }
  }
}

// Writes what's still waiting, and returns the root. Here the pages are filled from the left, so
// that a map which grows at its end is tightly packed.
pub fn Builder.finish(edit self, edit space: Space) -> Node? fails Problem {
  claim space.follows(old space)
  claim if succeeds {
    every page: PageNumber {
      times_used_by(result, page) + space.times_spare(page) + space.times_given_up(page)
        == (old self).accounts_for(page, old space)
    }
  }

  while @readings.size > 0 {
    invariant space.follows(old space)
    invariant @keeps_pages(space, old self, old space, [])

    @write_leaf(min(@readings.size, @leaf_capacity), edit space)
  }

  var height = 0
  while height < @rows.size {
    invariant space.follows(old space)
    invariant @keeps_pages(space, old self, old space, [])
    invariant every below in 0..height { @row(below).is_empty() }

    if height == @rows.size - 1 and @rows[height].size == 1 { return @rows[height].pop() }
    while @rows[height].size > 0 {
      invariant space.follows(old space)
      invariant @keeps_pages(space, old self, old space, [])
      invariant every below in 0..height { @row(below).is_empty() }

      @write_branch(height, min(@rows[height].size, @branch_capacity), edit space)
    }

    height += 1
  }

  none
}

// Writes out the rows under `height`, from the bottom. Returns false at one that's too short.
fn Builder.close_rows_below(edit self, height: Height, edit space: Space) -> Bool fails Problem {
  claim space.follows(old space)
  claim if succeeds { @keeps_pages(space, old self, old space, []) }

  while @readings.size > 0 {
    @write_leaf(next_page_count(@readings.size, @leaf_capacity) else return false, edit space)
  }

  for below in 0..height {
    invariant space.follows(old space)

    while @rows.get(below) is some(row) and row.size > 0 {
      count = next_page_count(row.size, @branch_capacity) else return false
      @write_branch(below, count, edit space)
    }
  }

  true
}

fn Builder.add_node(edit self, take added: Node, edit space: Space) fails Problem {
  claim space.follows(old space)
  claim before PageDisk.write(at, _) { (old space).times_spare(at) > 0 }
  claim if succeeds { @keeps_pages(space, old self, old space, [added]) }
  claim @keeps_below(added.height, old self) and @readings == old @readings

  height = added.height
  @rows.grow_to(height + 1, [])
  @rows[height].push(added)
  if can_spare_page(@rows[height].size, @branch_capacity) {
    // allow(may-not-terminate): each call is one row higher, and a new row has just one node.
    @write_branch(height, @branch_capacity, edit space)
  }
}

fn Builder.write_leaf(edit self, count: Size, edit space: Space) fails Problem {
  claim space.follows(old space)
  claim if succeeds { @keeps_pages(space, old self, old space, []) }

  leaf = node.write_leaf(@readings[..count], space.allocate(), edit @buffer)
  @readings.remove_range(0, count)
  @add_node(leaf, edit space)
}

fn Builder.write_branch(edit self, row: Size, count: Size, edit space: Space) fails Problem {
  claim space.follows(old space)
  claim before PageDisk.write(at, _) { (old space).times_spare(at) > 0 }
  claim if succeeds { @keeps_pages(space, old self, old space, []) }
  claim @keeps_below(row, old self) and @readings == old @readings

  rest = @rows[row].split_off(count)
  children = replace(edit @rows[row], rest)
  @add_node(node.write_branch(children, space.allocate(), edit @buffer), edit space)
}

// Whether a row would still have half a page of items after a full page was taken from it.
fn can_spare_page(row_size: Size, capacity: Size) -> Bool { row_size >= capacity + capacity / 2 }

// How many items go in the next page when a row is closed, or none if it's too short for one. A
// row never has enough for three.
fn next_page_count(row_size: Size, capacity: Size) -> Size? {
  if row_size < capacity / 2 {
    none
  } else if row_size <= capacity {
    row_size
  } else {
    row_size / 2
  }
}
