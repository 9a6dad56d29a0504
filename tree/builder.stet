// Builds a balanced tree from left to right, out of entries and whole subtrees of the old tree.
//
// Each level has a row of items that are waiting for a page. A page is written once, when its
// contents are settled. It's at least half full unless it's on the tree's right edge, so a
// subtree from that edge has to be the last thing that's added.

part lemmas/builder

import ../disk { PageDisk, PageNumber, PageSize }
import ./entry { Entry }
import ./line {
  are_sound, extended, is_continued_by, is_joined, is_sound, is_sound_root, line_of, line_of_all,
  line_of_root,
}
import ./node { Leaves, Node, disk_holds, times_used, times_used_by }
import ./page { Height, Kind }
import ./problem { Problem }
import ./space { Space }
import ./stretch { Stretch }

// How many items a page holds. With two or more, `can_spare_page` always leaves one waiting.
type Capacity = Int where 2 <= it <= 65_535

pub type Builder {
  kind: Kind,
  page_size: PageSize,
  leaf_capacity: Capacity,
  branch_capacity: Capacity,
  buffer: List<u8>,
  entries: List<Entry> = [],
  // The nodes of each height. A higher row lies further left, and the highest is never empty.
  rows: List<List<Node>> = [],
}
  claim every height, row in @rows {
    every waiting in row { waiting.height == height }
  }

// How many times a page is in the new tree so far, or is spare, or has been given up.
pub spec fn Builder.accounts_for(self, at: PageNumber, space: Space) -> Int {
  @rows.sum(row => times_used(row, at)) + space.times_spare(at) + space.times_given_up(at)
}

// Whether no page has been lost or doubled since `earlier`, and those of `added` have been gained.
pub spec fn Builder.keeps_pages(
  self,
  space: Space,
  earlier: Builder,
  earlier_space: Space,
  added: [Node],
) -> Bool {
  every at: PageNumber {
    @accounts_for(at, space) == earlier.accounts_for(at, earlier_space) + times_used(added, at)
  }
}

spec fn row_at(rows: [List<Node>], height: Int) -> [Node] { rows.get(height) else [] }

// Whether nothing is waiting under `height`.
spec fn Builder.is_closed_below(self, height: Int) -> Bool {
  @entries.is_empty() and every below in 0..height { row_at(@rows, below).is_empty() }
}

// Whether the rows under `height` are as they were.
spec fn Builder.keeps_below(self, height: Int, earlier: Builder) -> Bool {
  every below in 0..height { row_at(@rows, below) == row_at(earlier.rows, below) }
}

// The entries that have been added so far.
pub spec fn Builder.line(self, leaves: Leaves) -> [Entry] { line_from(@rows, 0, leaves) + @entries }

// Whether the last entry is still waiting, and so can be joined to the next.
pub spec fn Builder.can_extend(self) -> Bool { @entries.size > 0 }

pub spec fn Builder.is_sound(self, leaves: Leaves) -> Bool {
  every row in @rows { are_sound(row, leaves) }
}

pub spec fn Builder.has_line(self, expected: [Entry], leaves: Leaves) -> Bool {
  @is_sound(leaves) and @line(leaves) == expected
}

// Whether the entries are those of `earlier`, though more of them may be in pages.
spec fn Builder.keeps_line(self, earlier: Builder) -> Bool {
  every leaves: Leaves {
    if disk_holds(leaves) and earlier.is_sound(leaves) { @has_line(earlier.line(leaves), leaves) }
  }
}

// The entries in the rows from `height` up.
spec fn line_from(rows: [List<Node>], height: Int, leaves: Leaves) -> [Entry] {
  require height >= 0
  decreases rows.size - height

  if height >= rows.size { return [] }
  line_from(rows, height + 1, leaves) + line_of_all(rows[height], leaves)
}

pub fn Builder.new(kind: Kind, page_size: PageSize) -> Builder {
  claim result.entries.is_empty() and result.rows.is_empty()

  Builder {
    kind,
    page_size,
    leaf_capacity: page.leaf_capacity(page_size),
    branch_capacity: page.branch_capacity(kind, page_size),
    buffer: List.filled(page_size, u8(0)),
  }
}

// Adds an entry, or extends the one before if they touch and have the same value.
pub fn Builder.add_entry(edit self, entry: Entry, edit space: Space) fails Problem {
  claim space.follows(old space)
  claim if succeeds { @keeps_pages(space, old self, old space, []) }
  claim if succeeds { @can_extend() }
  claim every leaves: Leaves {
    earlier = (old self).line(leaves)
    if succeeds
        and disk_holds(leaves)
        and (old self).is_sound(leaves)
        and ((old self).can_extend() or not is_continued_by(earlier, entry)) {
      @has_line(extended(earlier, entry), leaves)
    }
  }

  if edit @entries.last() is some(last)
      and last.stretch.end == entry.stretch.start
      and last.value == entry.value {
    last.stretch = Stretch(last.stretch.start, entry.stretch.end)
    return
  }

  @entries.push(entry)
  if can_spare_page(@entries.size, @leaf_capacity) { @write_leaf(@leaf_capacity, edit space) }
}

// Adds a subtree as it is, unless too few items come before it to fill half a page. Those are
// joined with the pages on its left edge. Nothing beside a subtree may be part of the same stretch.
pub fn Builder.add_subtree(edit self, subtree: Node, edit space: Space) fails Problem {
  claim space.follows(old space)
  claim before PageDisk.write(at, _) { (old space).times_spare(at) > 0 }
  claim if succeeds { @keeps_pages(space, old self, old space, [subtree]) }
  claim every leaves: Leaves {
    whole = (old self).line(leaves) + line_of(subtree, leaves)
    if succeeds
        and disk_holds(leaves)
        and (old self).is_sound(leaves)
        and is_sound(subtree, leaves)
        and is_joined(whole) {
      @has_line(whole, leaves)
    }
  }

  if not @would_be_lone_root(subtree) and @close_rows_below(subtree.height, edit space) {
    proof empty_below(@rows, subtree.height)
    @add_node(subtree, edit space)
    proof empty_below(@rows, subtree.height)
    return
  }

  space.retire(subtree.link.page)
  spec (opened, opened_space) = (self, space)
  if subtree.children is some(children) {
    for done, child in children.value {
      invariant space.follows(old space)
      invariant @keeps_pages(space, opened, opened_space, children.value[..done])
      invariant every leaves: Leaves {
        earlier = (old self).line(leaves)
        if disk_holds(leaves)
            and (old self).is_sound(leaves)
            and is_sound(subtree, leaves)
            and is_joined(earlier + line_of(subtree, leaves)) {
          @has_line(earlier + line_of_all(children.value[..done], leaves), leaves)
        }
      }

      proof line_splits(children.value, done)
      @add_subtree(child, edit space)
    }
  } else {
    entries = node.read_whole_leaf(subtree, @kind, @page_size)
    for done, entry in entries {
      invariant space.follows(old space)
      invariant @keeps_pages(space, opened, opened_space, [])
      invariant every leaves: Leaves {
        earlier = (old self).line(leaves)
        if disk_holds(leaves) and (old self).is_sound(leaves) and is_joined(earlier + entries) {
          @has_line(earlier + entries[..done], leaves)
        }
      }

      @add_entry(entry, edit space)
    }
  }
}

// A branch with one child is from the right edge, so nothing will follow it. If all that came
// before it has been erased, it would be the root, and its child makes a better one.
fn Builder.would_be_lone_root(self, subtree: Node) -> Bool {
  @rows.is_empty() and @entries.is_empty() and subtree.children?.value.size == 1
}

// Writes what's still waiting, and returns the root. Here the pages are filled from the left, so
// that a map which grows at its end is tightly packed.
pub fn Builder.finish(edit self, edit space: Space) -> Node? fails Problem {
  claim space.follows(old space)
  claim if succeeds {
    every page: PageNumber {
      times_used_by(result, page) + space.times_spare(page) + space.times_given_up(page)
        == (old self).accounts_for(page, old space)
    }
  }

  claim every leaves: Leaves {
    if succeeds and disk_holds(leaves) and (old self).is_sound(leaves) {
      is_sound_root(result, leaves) and line_of_root(result, leaves) == (old self).line(leaves)
    }
  }

  while @entries.size > 0 {
    invariant @keeps_line(old self)
    invariant space.follows(old space)
    invariant @keeps_pages(space, old self, old space, [])

    @write_leaf(min(@entries.size, @leaf_capacity), edit space)
  }

  var height = 0
  while height < @rows.size {
    invariant @keeps_line(old self)
    invariant space.follows(old space)
    invariant @keeps_pages(space, old self, old space, [])
    invariant @is_closed_below(height)

    proof empty_below(@rows, height)
    if height == @rows.size - 1 and @rows[height].size == 1 { return @rows[height].pop() }
    while @rows[height].size > 0 {
      invariant @keeps_line(old self)
      invariant space.follows(old space)
      invariant @keeps_pages(space, old self, old space, [])
      invariant @is_closed_below(height)

      @write_branch(height, min(@rows[height].size, @branch_capacity), edit space)
    }

    height += 1
  }

  proof empty_below(@rows, height)
  none
}

// Writes out the rows under `height`, from the bottom. Returns false at one that's too short.
fn Builder.close_rows_below(edit self, height: Height, edit space: Space) -> Bool fails Problem {
  claim space.follows(old space)
  claim before PageDisk.write(at, _) { (old space).times_spare(at) > 0 }
  claim if succeeds { @keeps_pages(space, old self, old space, []) }
  claim if succeeds and result { @is_closed_below(height) }
  claim if succeeds { @keeps_line(old self) }

  while @entries.size > 0 {
    invariant @keeps_line(old self)

    @write_leaf(next_page_count(@entries.size, @leaf_capacity) else return false, edit space)
  }

  for below in 0..height {
    invariant @is_closed_below(below)
    invariant @keeps_line(old self)
    invariant space.follows(old space)

    while @rows.get(below) is some(row) and row.size > 0 {
      invariant @is_closed_below(below)
      invariant @keeps_line(old self)

      count = next_page_count(row.size, @branch_capacity) else return false
      @write_branch(below, count, edit space)
    }
  }

  true
}

fn Builder.add_node(edit self, take added: Node, edit space: Space) fails Problem {
  claim space.follows(old space)
  claim before PageDisk.write(at, _) { (old space).times_spare(at) > 0 }
  claim if succeeds { @keeps_pages(space, old self, old space, [added]) }
  claim @keeps_below(added.height, old self) and @entries == old @entries
  claim every leaves: Leaves {
    if succeeds and (old self).is_sound(leaves) and is_sound(added, leaves) {
      @is_sound(leaves)
        and line_from(@rows, added.height, leaves)
          == line_from(old @rows, added.height, leaves) + line_of(added, leaves)
    }
  }

  height = added.height
  @rows.grow_to(height + 1, [])
  @rows[height].push(added)
  if can_spare_page(@rows[height].size, @branch_capacity) {
    // allow(may-not-terminate): each call is one row higher, and a new row has just one node.
    @write_branch(height, @branch_capacity, edit space)
  }
}

fn Builder.write_leaf(edit self, count: Size, edit space: Space) fails Problem {
  claim space.follows(old space)
  claim before PageDisk.write(at, _) { (old space).times_spare(at) > 0 }
  claim if succeeds { @keeps_pages(space, old self, old space, []) }
  claim if succeeds { @entries == (old @entries)[count..] }
  claim if succeeds { @keeps_line(old self) }

  leaf = node.write_leaf(@entries[..count], @kind, space.allocate(), edit @buffer)
  @entries.remove_range(0, count)
  @add_node(leaf, edit space)
}

fn Builder.write_branch(edit self, row: Size, count: Size, edit space: Space) fails Problem {
  claim space.follows(old space)
  claim before PageDisk.write(at, _) { (old space).times_spare(at) > 0 }
  claim if succeeds { @keeps_pages(space, old self, old space, []) }
  claim @keeps_below(row, old self) and @entries == old @entries
  claim every leaves: Leaves {
    if succeeds and (old self).is_sound(leaves) {
      @has_line((old self).line(leaves), leaves)
        and line_from(@rows, row, leaves) == line_from(old @rows, row, leaves)
    }
  }

  rest = @rows[row].split_off(count)
  children = replace(edit @rows[row], rest)
  proof same_from(@rows, old @rows, row + 1)
  @add_node(node.write_branch(children, @kind, space.allocate(), edit @buffer), edit space)
  proof same_below(@rows, old @rows, row)
}

// Whether a row would still have half a page of items after a full page was taken from it.
fn can_spare_page(row_size: Size, capacity: Size) -> Bool { row_size >= capacity + capacity / 2 }

// How many items go in the next page when a row is closed, or none if it's too short for one. A
// row never has enough for three.
fn next_page_count(row_size: Size, capacity: Size) -> Size? {
  if row_size < capacity / 2 {
    none
  } else if row_size <= capacity {
    row_size
  } else {
    row_size / 2
  }
}
