// What a tree means: the line of entries that a scan of its leaves would find.
//
// Leaves aren't in memory, so a claim about entries is made for every `Leaves`, on the conditions
// that the tree `is_sound` with those leaves and that the disk holds them (`node.disk_holds`).

import ./entry { Entry, Value, is_ordered }
import ./node { Leaves, Node, stored_at }
import ./stretch { Stretch, are_apart, everywhere }
import ./summary { Summary, are_in_order, sums_up }

pub spec fn line_of(tree: Node, leaves: Leaves) -> [Entry] {
  children = tree.children else return stored_at(tree.link.page, leaves)
  children.value.flat_map(child => line_of(child, leaves))
}

pub spec fn line_of_root(root: Node?, leaves: Leaves) -> [Entry] {
  if root is some(tree) { line_of(tree, leaves) } else { [] }
}

pub spec fn line_of_all(trees: [Node], leaves: Leaves) -> [Entry] {
  trees.flat_map(tree => line_of(tree, leaves))
}

// Each leaf's link sums up that leaf. Node's own claims say the same of every branch.
pub spec fn is_sound(tree: Node, leaves: Leaves) -> Bool {
  if tree.children is some(children) {
    every child in children.value { is_sound(child, leaves) }
  } else {
    parts = stored_at(tree.link.page, leaves).map(Summary.of_entry)
    are_in_order(parts) and sums_up(tree.link.summary, parts)
  }
}

pub spec fn is_sound_root(root: Node?, leaves: Leaves) -> Bool {
  if root is some(tree) { is_sound(tree, leaves) } else { true }
}

pub spec fn are_sound(trees: [Node], leaves: Leaves) -> Bool {
  every tree in trees { is_sound(tree, leaves) }
}

pub spec fn is_covered(line: [Entry], position: Int) -> Bool {
  any entry in line { entry.stretch.has(position) }
}

// Whether the line has this value at this position.
pub spec fn reads(line: [Entry], position: Int, value: Value) -> Bool {
  any entry in line {
    entry.stretch.start <= position < entry.stretch.end and entry.value == value
  }
}

// Whether the line has at least this value at this position.
pub spec fn reaches(line: [Entry], position: Int, least: Value) -> Bool {
  any entry in line { entry.stretch.has(position) and entry.value >= least }
}

// Whether `later` has no entry in the erased stretch, and is `earlier` everywhere else.
pub spec fn is_erasure(later: [Entry], erased: Stretch, earlier: [Entry]) -> Bool {
  is_ordered(later) and is_joined(later) and every position: Int {
    every value: Value {
      reads(later, position, value)
        == (not erased.has(position) and reads(earlier, position, value))
    }
  }
}

// Whether `next` starts where `entry` ends, and has the same value.
pub spec fn continues(entry: Entry, next: Entry) -> Bool {
  entry.stretch.end == next.stretch.start and entry.value == next.value
}

// No two neighbors should have been one entry.
pub spec fn is_joined(line: [Entry]) -> Bool {
  every i in 1..line.size { not continues(line[i - 1], line[i]) }
}

// Whether the line's last entry and `next` should be one.
pub spec fn is_continued_by(line: [Entry], next: Entry) -> Bool {
  line.last() is some(last) and continues(last, next)
}

// The line with one more entry, which is joined to the last if it continues that.
pub spec fn extended(line: [Entry], next: Entry) -> [Entry] {
  if line.last() is some(last) and continues(last, next) {
    stretch = Stretch { start: last.stretch.start, end: next.stretch.end }
    line[..line.size - 1] + [Entry { stretch, value: next.value }]
  } else {
    line + [next]
  }
}

// The gaps have just the window's positions that have no entry, in order, and each is as long as
// it can be.
pub spec fn are_gaps_of(gaps: [Stretch], line: [Entry], window: Stretch) -> Bool {
  are_apart(gaps) and every position: Int {
    (any gap in gaps { gap.has(position) })
      == (window.has(position) and not is_covered(line, position))
  }
}

// Whether `entry` has a lower value than `other`, or the same and is further back.
pub spec fn is_lower(entry: Entry, other: Entry) -> Bool {
  entry.value < other.value
    or (entry.value == other.value and entry.stretch.start < other.stretch.start)
}

// A summary is right about every entry below it, however deep the tree is.
pub proof fn summary_is_right(tree: Node, leaves: Leaves) {
  about is_sound(tree, leaves)

  require is_sound(tree, leaves)

  spec line = line_of(tree, leaves)
  spec total = tree.link.summary

  claim is_ordered(line)
  claim every entry in line { total.extent.covers(entry.stretch) }
  claim every entry in line { entry.value <= total.ceiling }
  claim line.has(total.lowest)
  claim every entry in line { not is_lower(entry, total.lowest) }
  claim total.has_gaps
    or every position in total.extent.start..total.extent.end { is_covered(line, position) }

  line_is_ordered(tree, leaves)
  lowest_is_right(tree, leaves)
  if not total.has_gaps {
    prove every position in total.extent.start..total.extent.end { is_covered(line, position) } by {
      gapless_is_right(tree, leaves, position)
    }
  }
}

// No entry fits outside `everywhere`, and every tree has one.
pub proof fn erasing_everywhere_leaves_no_tree(root: Node?, earlier: [Entry], leaves: Leaves) {
  about is_erasure(line_of_root(root, leaves), everywhere, earlier)

  require is_sound_root(root, leaves), is_erasure(line_of_root(root, leaves), everywhere, earlier)

  claim root is none

  if root is some(tree) {
    lowest = tree.link.summary.lowest
    prove reads(line_of(tree, leaves), lowest.stretch.start, lowest.value)
  }
}

// Joining an entry to a line changes no position's value, and keeps the line joined.
pub proof fn joining_is_harmless(line: [Entry], next: Entry) {
  about extended(line, next)
  claim if is_joined(line) { is_joined(extended(line, next)) }
  claim every position: Int {
    every value: Value {
      reads(extended(line, next), position, value)
        == (reads(line, position, value) or reads([next], position, value))
    }
  }
}

proof fn extent_is_right(tree: Node, leaves: Leaves) {
  require is_sound(tree, leaves)
  claim every entry in line_of(tree, leaves) { tree.extent().covers(entry.stretch) }

  if tree.children is some(children) {
    prove every child in children.value {
      every entry in line_of(child, leaves) { tree.extent().covers(entry.stretch) }
    } by {
      extent_is_right(child, leaves)
    }
  }
}

proof fn line_is_ordered(tree: Node, leaves: Leaves) {
  require is_sound(tree, leaves)
  claim is_ordered(line_of(tree, leaves))

  if tree.children is some(children) {
    prove every child in children.value { is_ordered(line_of(child, leaves)) } by {
      line_is_ordered(child, leaves)
    }

    lines_join_in_order(children.value, leaves)
  }
}

proof fn lines_join_in_order(trees: [Node], leaves: Leaves) {
  require every tree in trees { is_sound(tree, leaves) and is_ordered(line_of(tree, leaves)) }
  require are_in_order(trees.map(tree => tree.link.summary))
  claim is_ordered(line_of_all(trees, leaves))

  if trees.last() is some(last) {
    earlier = trees[..trees.size - 1]
    lines_join_in_order(earlier, leaves)
    extent_is_right(last, leaves)

    prove every entry in line_of_all(earlier, leaves) { entry.stretch.end <= last.extent().start }
  }
}

proof fn lowest_is_right(tree: Node, leaves: Leaves) {
  require is_sound(tree, leaves)

  spec lowest = tree.link.summary.lowest

  claim line_of(tree, leaves).has(lowest)
  claim every entry in line_of(tree, leaves) { not is_lower(entry, lowest) }

  if tree.children is some(children) {
    prove every child in children.value {
      line_of(child, leaves).has(child.link.summary.lowest)
        and child.extent().covers(child.link.summary.lowest.stretch)
        and every entry in line_of(child, leaves) { not is_lower(entry, child.link.summary.lowest) }
    } by {
      lowest_is_right(child, leaves)
      extent_is_right(child, leaves)
    }

    prove every child in children.value { not is_lower(child.link.summary.lowest, lowest) }
  }
}

proof fn gapless_is_right(tree: Node, leaves: Leaves, position: Int) {
  require is_sound(tree, leaves), not tree.link.summary.has_gaps
  require tree.extent().start <= position < tree.extent().end
  claim is_covered(line_of(tree, leaves), position)

  if tree.children is some(children) {
    at = part_with(children.value.map(child => child.link.summary), position)
    gapless_is_right(children.value[at], leaves, position)
  } else {
    line = stored_at(tree.link.page, leaves)
    prove line[part_with(line.map(Summary.of_entry), position)].stretch.has(position)
  }
}

// Which of some parts, with no gaps between them, has a position.
spec fn part_with(parts: [Summary], position: Int) -> Int {
  require parts.size > 0, parts[0].extent.start <= position < parts[parts.size - 1].extent.end
  require every i in 1..parts.size { parts[i - 1].extent.end == parts[i].extent.start }
  claim 0 <= result < parts.size and parts[result].extent.has(position)

  last = parts.size - 1
  if parts[last].extent.has(position) { last } else { part_with(parts[..last], position) }
}
