import ../disk { PageDisk }
import ../simulated_disk { SimulatedDisk }
import ./helpers { entry, small_tree }

with PageDisk = SimulatedDisk(8, 256)

fn reload(link: Link, height: Height) -> Node {
  var used = BitSet()
  load(link, height, :thicknesses, PageDisk.shape(), edit used)
}

test "a tree that was written is loaded again, without entry its leaves" {
  root = small_tree()
  var used = BitSet()
  expect load(root.link, 1, :thicknesses, PageDisk.shape(), edit used) == root
  expect used.list() == [2, 3, 5] and PageDisk.counts.reads == 1
  expect root.link.summary
    == Summary { extent: Stretch(0, 30), lowest: entry(10, 20, 3), has_gaps: true }
}

test "a leaf is read back, until its page is damaged or replaced" {
  var buffer = List.filled(256, u8(0))
  leaf = write_leaf([entry(0, 1, 5), entry(1, 2, 6)], :thicknesses, 2, edit buffer)
  expect read_whole_leaf(leaf, :thicknesses, 256) == [entry(0, 1, 5), entry(1, 2, 6)]
  expect read_leaf(leaf, Stretch(1, 9), 256) == [entry(1, 2, 6)]

  if each(true, false) {
    PageDisk.flip_bit(2, 2000)
  } else {
    _ = write_leaf([entry(0, 1, 5), entry(1, 2, 7)], :thicknesses, 2, edit buffer)
  }

  expect read_leaf(leaf, everywhere, 256) fails :damaged(2)
}

test "a link is refused if it's wrong about its page, even with the right checksum" {
  root = small_tree()
  gapless = Summary { ..root.link.summary, has_gaps: false }
  expect reload(Link { ..root.link, summary: gapless }, 1) fails :damaged(5)
  expect reload(Link { ..root.link, page: 1 }, 0) fails :damaged(1)
  expect reload(Link { ..root.link, page: 8 }, 0) fails :damaged(8)

  var buffer = List.filled(256, u8(0))
  leaf = write_leaf([entry(0, 1, 5)], :thicknesses, 6, edit buffer)
  mislabeled = Node { ..leaf, link: Link { ..leaf.link, summary: gapless } }
  expect read_whole_leaf(mislabeled, :thicknesses, 256) fails :damaged(6)
}

test "a tree that uses one page twice is refused" {
  var buffer = List.filled(256, u8(0))
  left = write_leaf([entry(0, 1, 5)], :thicknesses, 2, edit buffer)
  right = write_leaf([entry(1, 2, 6)], :thicknesses, 2, edit buffer)
  expect reload(write_branch([left, right], :thicknesses, 3, edit buffer).link, 1) fails :damaged(2)
}
