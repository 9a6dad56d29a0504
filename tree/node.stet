// The tree as it's held in memory. Every branch is here, and a leaf is read when it's needed.
// Versions of the tree share what they have in common, so a commit that fails has nothing to undo.

import bitset { BitSet }
import crc
import ../disk { PageDisk, PageNumber, PageSize, Shape }
import ./device
import ./entry { Entry, is_ordered }
import ./header { first_tree_page }
import ./page { Height, Kind, Link, is_branch_of, is_leaf_of }
import ./problem { Problem }
import ./stretch { Stretch, everywhere }
import ./summary { Summary, are_in_order, summarize, sums_up }

// A leaf has no `children`.
pub type Node {
  pub readonly link: Link,
  pub readonly height: Height,
  pub readonly children: Frozen<List<Node>>?,
}
  // Every branch remembers what a scan of its children would find.
  claim if @children is some(children) {
    sums_up(@link.summary, children.value.map(child => child.link.summary))
  }

  claim if @children is some(children) {
    are_in_order(children.value.map(child => child.link.summary))
  }

// The entries of each leaf on a disk, by page number. Only claims use this.
pub type Leaves = List<List<Entry>>

pub spec fn stored_at(at: PageNumber, leaves: Leaves) -> [Entry] { leaves.get(at) else [] }

// What's assumed of the disk: a leaf that has been written, or read with the right checksum, is the
// one in `leaves`.
pub spec fn disk_holds(leaves: Leaves) -> Bool {
  (every read_linked(link, _) returned bytes { is_leaf_of(bytes, stored_at(link.page, leaves)) })
    and every write_leaf(entries, _, at, _) returned _ { entries == stored_at(at, leaves) }
}

pub fn Node.extent(self) -> Stretch { @link.summary.extent }

// How many of this tree's nodes are on that page.
pub spec fn Node.times_used(self, at: PageNumber) -> Int {
  claim result >= 0

  below = if @children is some(children) {
    children.value.sum(child => child.times_used(at))
  } else {
    0
  }

  Int(@link.page == at) + below
}

pub spec fn times_used(trees: [Node], at: PageNumber) -> Int {
  claim result >= 0

  trees.sum(tree => tree.times_used(at))
}

pub spec fn times_used_by(root: Node?, at: PageNumber) -> Int {
  if root is some(tree) { tree.times_used(at) } else { 0 }
}

// Writes entries, which are in order, to a free page. `buffer` is one page long.
pub fn write_leaf(entries: [Entry], kind: Kind, at: PageNumber, edit buffer: [u8]) -> Node
    fails Problem {
  spec parts = entries.map(Summary.of_entry)

  claim if succeeds { are_in_order(parts) and sums_up(result.link.summary, parts) }
  claim if succeeds {
    result.link.page == at and result.children is none and result.height == 0
  }

  claim if succeeds { PageDisk.write returned :done }
  claim before PageDisk.write(to, bytes) { to == at and is_leaf_of(bytes, entries) }

  summary = summarize(entries, Summary.of_entry) else panic("a leaf's entries are in order")
  page.encode_leaf(entries, edit buffer)
  Node { link: write_linked(buffer, at, kind.kept(summary)), height: 0, children: none }
}

pub fn write_branch(
  take children: List<Node>,
  kind: Kind,
  at: PageNumber,
  edit buffer: [u8],
) -> Node fails Problem {
  claim if succeeds {
    result.link.page == at and result.height == children[0].height + 1
  }

  claim if succeeds { result.children is some(kept) and kept.value == children }
  claim if succeeds { PageDisk.write returned :done }
  claim before PageDisk.write(to, bytes) {
    to == at and is_branch_of(bytes, kind, children.map(child => child.link))
  }

  summary = summarize(children, child => child.link.summary) else panic("children are in order")
  page.encode_branch(children, kind, edit buffer, child => child.link)
  Node {
    link: write_linked(buffer, at, summary),
    height: children[0].height + 1,
    children: Frozen.of(children),
  }
}

// Returns a leaf's entries that overlap `window`, untrimmed.
pub fn read_leaf(leaf: Node, window: Stretch, page_size: PageSize) -> List<Entry> fails Problem {
  claim never uses PageDisk except [read_linked]
  claim succeeds or (fails Problem.disk_failed) or (fails Problem.damaged(_))
  claim every leaves: Leaves {
    stored = stored_at(leaf.link.page, leaves)
    if succeeds and disk_holds(leaves) and is_ordered(stored) {
      result == stored.filter(each => each.stretch.overlaps(window))
    }
  }

  // A leaf that passes its checksum is never refused.
  claim every leaves: Leaves {
    if fails and disk_holds(leaves) and is_ordered(stored_at(leaf.link.page, leaves)) {
      read_linked failed _
    }
  }

  page.decode_leaf(read_linked(leaf.link, page_size), window) else fail :damaged(leaf.link.page)
}

// Returns all of a leaf's entries, checked well enough that new pages can be built from them.
pub fn read_whole_leaf(leaf: Node, kind: Kind, page_size: PageSize) -> List<Entry> fails Problem {
  claim every leaves: Leaves {
    stored = stored_at(leaf.link.page, leaves)
    if succeeds and disk_holds(leaves) and is_ordered(stored) { result == stored }
  }

  entries = read_leaf(leaf, everywhere, page_size)
  found = summarize(entries, Summary.of_entry) else fail :damaged(leaf.link.page)
  if kind.kept(found) != leaf.link.summary { fail :damaged(leaf.link.page) }
  entries
}

// Reads every branch from `link` down, and adds each page of that tree to `used`.
pub fn load(link: Link, height: Height, kind: Kind, shape: Shape, edit used: BitSet) -> Node
    fails Problem {
  decreases height
  claim never uses PageDisk except [read_linked]
  claim succeeds or (fails Problem.disk_failed) or (fails Problem.damaged(_))
  claim if succeeds { result.link == link and result.height == height }
  claim if succeeds {
    every at: PageNumber {
      result.times_used(at) == Int(used.has(at)) - Int((old used).has(at))
        and (result.times_used(at) == 0 or first_tree_page <= at < shape.page_count)
    }
  }

  claim every at: Int {
    if used.has(at) and not (old used).has(at) { first_tree_page <= at < shape.page_count }
  }

  if not first_tree_page <= link.page < shape.page_count { fail :damaged(link.page) }
  if not used.add(link.page) { fail :damaged(link.page) }
  if height == 0 { return Node { link, height, children: none } }

  links = page.decode_branch(read_linked(link, shape.page_size), kind) else fail :damaged(link.page)
  if summarize(links, child => child.summary) != link.summary { fail :damaged(link.page) }
  var children = List<Node>()
  children.reserve_exact(links.size)
  for done, child in links {
    invariant children.map(each => each.link) == links[..done]
    invariant every at: PageNumber {
      Int(link.page == at) + times_used(children, at) == Int(used.has(at)) - Int((old used).has(at))
        and (times_used(children, at) == 0 or first_tree_page <= at < shape.page_count)
    }

    children.push(load(child, height - 1, kind, shape, edit used))
  }

  spec loaded = children
  branch = Node { link, height, children: Frozen.of(children) }
  prove every at: PageNumber {
    branch.times_used(at) == Int(link.page == at) + times_used(loaded, at)
  }

  branch
}

fn write_linked(bytes: [u8], at: PageNumber, summary: Summary) -> Link fails Problem {
  device.write_page(at, bytes)
  Link { page: at, checksum: crc.crc32c(0, bytes), summary }
}

fn read_linked(link: Link, page_size: PageSize) -> List<u8> fails Problem {
  claim if succeeds {
    crc.crc32c(0, result) == link.checksum
      and last PageDisk.read(from, filled) returned :done
      and from == link.page
      and filled == result
  }

  bytes = device.read_page(link.page, page_size)
  if crc.crc32c(0, bytes) != link.checksum { fail :damaged(link.page) }
  bytes
}
