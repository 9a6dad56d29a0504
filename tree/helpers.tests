import bitset { BitSet }
import ../disk { PageDisk, PageNumber }
import ./days { Day, Surveyed }
import ./entry { Entry, Value }
import ./node { Node }
import ./page { Kind }
import ./stretch { Reading, Stretch, Thickness }

// These sizes have every remainder by the size of a reading or a link, and odd and even capacities.
pub type SmallPageSize = Int where 256 <= it <= 440

pub fn reading(start: Int, end: Int, thickness: Thickness) -> Reading {
  Reading { stretch: Stretch(start, end), thickness }
}

pub fn entry(start: Int, end: Int, value: Value) -> Entry {
  Entry { stretch: Stretch(start, end), value }
}

pub fn surveyed(start: Int, end: Int, day: Day?) -> Surveyed {
  Surveyed { stretch: Stretch(start, end), day }
}

// Writes two leaves to pages 2 and 3, and their branch to page 5, on a disk with 256-byte pages.
pub fn small_tree() -> Node {
  var buffer = List.filled(256, u8(0))
  left = node.write_leaf([entry(0, 10, 5), entry(10, 20, 3)], :thicknesses, 2, edit buffer)
  right = node.write_leaf([entry(25, 30, 3)], :thicknesses, 3, edit buffer)
  node.write_branch([left, right], :thicknesses, 5, edit buffer)
}

// Readings two units long that touch, from position 0, no two neighbors being equal.
pub fn stripes(count: Size) -> List<Reading> {
  List.filled_by(count, i => reading(2 * i, 2 * i + 2, u32(100 + i * 37 % 61)))
}

// A run from position 0, in which each foot p is 455 + (p mod 15) thick.
pub fn foot_by_foot(feet: Size) -> List<Reading> {
  List.filled_by(feet, p => reading(p, p + 1, u32(455 + p % 15)))
}

// Readings of every other foot, from position 0.
pub fn spots(count: Size) -> List<Reading> {
  List.filled_by(count, i => reading(2 * i, 2 * i + 1, 300))
}

// The disk around it, except that each read of one page ends in `outcome`.
pub data BadPage { page: PageNumber, outcome: PageDisk.read = :failed }

pub BadPage is PageDisk {
  forward shape, write, sync

  fn read(self, page: PageNumber, edit into: [u8]) -> PageDisk.read {
    if page == @page { @outcome } else { PageDisk.read(page, edit into) }
  }
}

// Returns a tree's entries as readings, after checking that it's balanced, that the disk has the
// same tree, and that each branch remembers what a scan finds.
pub fn audit(root: Node, kind: Kind = :thicknesses) -> List<Reading> {
  var used = BitSet()
  expect node.load(root.link, root.height, kind, PageDisk.shape(), edit used) == root
  if root.children is some(children) { expect children.value.size >= 2 }
  audit_below(root, kind, true).map(found => found.as_reading())
}

pub fn count_pages(root: Node) -> Int {
  children = root.children else return 1
  1 + children.value.sum(child => count_pages(child))
}

fn audit_below(at: Node, kind: Kind, is_on_right_edge: Bool) -> List<Entry> {
  page_size = PageDisk.shape().page_size
  var found = List<Entry>()
  if at.children is some(children) {
    count = children.value.size
    expect is_on_right_edge or count >= page.branch_capacity(kind, page_size) / 2
    for i, child in children.value {
      expect child.height == at.height - 1
      found.append(audit_below(child, kind, is_on_right_edge and i == count - 1))
    }
  } else {
    found = node.read_whole_leaf(at, kind, page_size)
    expect is_on_right_edge or found.size >= page.leaf_capacity(page_size) / 2
  }

  var lowest = found[0], has_gaps = false
  for i in 1..found.size {
    if found[i].value < lowest.value { lowest = found[i] }
    if found[i].stretch.start != found[i - 1].stretch.end { has_gaps = true }
  }

  summary = at.link.summary
  expect summary.extent == Stretch(found[0].stretch.start, found[found.size - 1].stretch.end)
  expect summary.lowest == lowest and summary.has_gaps == has_gaps
  highest = found.map(each => each.value).max()
  expect summary.ceiling == if kind is :days { highest } else { u32.max_value() }
  found
}
